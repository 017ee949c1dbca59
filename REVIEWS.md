# Reviews
## 2027-01-06, at 7c02319
I found two bugs, both of time. I found no wrong answer, lost edit or panic where the package is used as README.md says. Times are from `stet build`, and those over a minute were taken side by side on four cores.

### What I tried
- 1,500 more group sessions of 300 events, with lost and late messages, undo, redo, restarts and eager forgetting, judged by the models in tests/server.tests. All passed.
- A server that forgets as it goes, with five steady clients or five that take turns, and a new attribute key in every edit. It took under 0.5 MB for both a thousand entries and a million.
- A client from before the oldest revision. It's refused, and its edit lands once it's given the saved entries.
- The smallest and largest revisions and numbers, and steps of over 2^56 elements, in `submit` and `receive`.
- Optional elements and values, bytes, Int keys, NaN, infinity and -0.0, through JSON.
- Both of README.md's programs, from another project after `stet add`. They print what they say.
- Changing one argument to compare times, and the gaps that README.md names.

### Bugs
**1. A restart takes minutes for a long formatted document.**
- Input: `Server.rebuild` from an empty sequence and 300,000 entries. Each appends one character, and bold goes on or off every 50, which makes 6,000 runs.
- Right answer: the server, in a few seconds. Composing those same entries in pairs and applying the result gives an equal sequence in 0.3 s. README.md does say that `rebuild` copies the sequence for each entry. But it's the only way to restart, it needs even the forgotten entries, and the ticket's busy document has a million.
- What it did: took 285 s. It's quadratic, at 1.1 s for 20,000 entries and 4.1 s for 40,000.

**2. `compose` takes quadratic time to cut up an insertion that comes just after a deleted element.**
- Input: `first.compose(second)`, where `attributes` has n keys.
  ```stet
  first = Edit().retain(1).insert(List.filled(2 * n, 'x'), attributes)
  var second = Edit().delete(1)
  for _ in 0..n { second = second.retain(1).delete(1) }
  ```
- Right answer: two steps, in time proportional to n. SPEC.md, README.md's "Time" and rule 6 of NOTES.md all promise that, attributes included. The result has just one copy of the attributes, so README.md's warning about large results doesn't apply. If `second` starts with `retain(1)` in place of `delete(1)`, n = 50,000 takes 20 ms.
- What it did: gave two steps, after 0.19 s for n = 2,000, 0.77 s for 4,000, 3.1 s for 8,000 and 147 s for 50,000. One large value does it too: with n = 10,000 and a single attribute of 1 MB, it took 1.5 s against 4 ms.

### For the owner to decide
These follow the tickets, or README.md names them, but each could hurt a user.
- **One undo can take minutes.** Ann types 5,000 characters as separate steps. Bob types 40,000, and then deletes all of hers. Her next `undo` took 157 s to say that there's nothing to undo. With 1,000 each it took 0.7 s.
- **A restart that loses an entry splits the group without a word.** From "ab", Ann appends "X" and is confirmed. The server is rebuilt without that entry, and Bob inserts "Y" at the start. Settled, the server has "Yab", and Ann has "abX" and is confirmed. The only warning is a comment in README.md's example, to save each entry before anyone is told of it.
- **Two people who type at one place get their words mixed.** From "", Ann sends "h" and Bob sends "W". Before either hears back, they go on with "ello" and "ORLD", joined. Settled, it's "hWelloORLD". That follows from entries winning ties.
- **My undo can take away someone else's.** Bob types "secret". Ann deletes it and undoes that, before sending either. Settled, Bob has nothing to undo and the word stays, since it came back as new elements.
- **Forgetting does nothing for a client's memory.** A client that made one edit and then received a million entries, for 1,000 elements, took 398 MB. One that had made no edit took 0.4 MB.
- **A server's memory grows with its ids.** A million entries from a million ids took 159 MB, though it forgot as it went. Every restart of a client needs a new id, and so does README.md's cure for a client's memory.
- **One small submission can fill a server's memory.** A single step that sets 3,000 attributes, on a sequence of 3,000 runs, took 572 MB. README.md leaves that limit to the app.

Two more gaps are already settled by the owner. A reused id can lose an edit, which I saw again, and what two people deleted comes back twice.

### What's called proved
In a scratch copy I made two slips at once, and `stet prove proved.stet` still proved all 173 claims. README.md now says that both rules are only tested.
- `submit` threw away each submission's edits, and landed an entry that changes nothing.
- `receive` emptied the sequence whenever someone else's entry met an unconfirmed edit.

## 2027-01-06, at 05b355d
This second review looked where the first didn't. I found one new bug, also of time, and no wrong answer or panic. The code hasn't changed, so the two bugs above still stand. Times are from `stet build`, and those over a minute were taken side by side on four cores.

### What I tried
- 100,000 random sessions of four people, with late messages, joins and eager forgetting, judged without the project's models. Only Ann undoes, and at the end she undoes everything. None of her elements or settings stayed, nobody else's element was lost or doubled, and the first elements were in their order. Redoing it all gave back the same sequence.
- The time of `compose`, `transform` and `invert` for 6,000 random pairs of shapes, with many attributes, a long value or a long key. Five were out of proportion, and all five were like bug 2 above.
- The time of joined edits, of a large offline edit, and of building a change in a record's field.
- Sessions with sequences as elements and as values, a recursive element, `Frozen` values, keys that are tuples, variants or empty, and empty or odd ids. That caller prints the same when it runs as JavaScript, and passes `stet release`.
- Submissions in hand-written JSON, with negative and huge counts, empty steps and a repeated key.

### Bugs
**3. Joined edits take minutes once other people have made many edits.**
- Input: Ann has 1,000 elements, and makes one edit. She then receives a million entries from Bob, which each set one attribute of the first element. She appends 6,000 characters one at a time, with `join: true` for all but the first. Each of her edits is confirmed before the next, and nothing else arrives while she types.
- Right answer: a few milliseconds for the typing. It takes 35 ms without `join`, and 7 ms with it if she hadn't made that one early edit. Bob's entries all came before the step that she's joining, and README.md's "Time" gives no such cost for an edit.
- What it did: took 230 s, which is 38 ms for each keystroke. On an idle machine, 1,000 characters took 23 s.
- It's quadratic if the entries arrive as she works. After one early edit, Ann sets an attribute n times as one joined step, and Bob sets one between each two. That session took 0.9 s for n = 10,000, 3.5 s for 20,000 and 266 s for 150,000. Without `join`, or without the early edit, 150,000 takes about 1 s.

**Another input for bug 2,** in which no insertion is cut up. `first` retains one element, and then inserts n whose colors alternate. `second` deletes that one element, and gives the other n one color of 100 * n bytes. `first.compose(second)` has two steps, and took 0.16 s for n = 5,000 and 6.4 s for 20,000. If `second` retains the element, 20,000 takes 5 ms.

### For the owner to decide
These follow the tickets, or README.md names them, but each could hurt a user.
- **Deleting and undoing at once wipes out other people's work.** From "pay 10 now", Ann deletes everything and undoes that, before sending either. Meanwhile Bob makes "pay" blue and replaces "10" with "25", and his edit lands first. Settled, it's "pay 10 now25" with no color. It's settled that elements come back as new ones, but here Ann's edits cancel out, and Bob loses his deletion, his formatting and his insertion's place.
- **A setting that I took back still beats someone else's.** From "a", Ann makes it red and undoes that, before sending either. Bob makes it blue, and hers lands first. Settled, it has no color, though nobody else ever saw her red.
- **Insertions on the two sides of a deleted element can swap.** From "abc", Ann deletes "b", Bob inserts ")" after it, and Cyd inserts "(" before it. Landing in that order, they give "a)(c".
- **One late submission can hold up a server for minutes.** Offline, Ann replaces every tenth of 200,000 characters, while Bob types 20,000. His entries took 2 s in all. Her one `submit` took 133 s, and her catching up 66 s more.
- **A submission under my id can leave me different from the server without a word.** From "ab", Ann appends "X". Someone else first submits number 1 under her id, inserting "Y" at the start. Settled, the server has "Yab", and Ann has "abX" and is confirmed. It's settled that reuse needn't be caught, but README.md warns only that an edit can be lost.
- **Building a change in a record's field is quadratic.** `@change = @change.retain(1).delete(1)` took 7.8 s for 20,000 calls, against 3 ms in a local variable. The compiler warns of the copy, but the package has no call that adds a step in place.
