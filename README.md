# changeset
This package lets several people edit one sequence at the same time and end up with the same result. The sequence could be the characters of a document with their formatting, or the tracks of a playlist with their labels. Its elements, attribute keys and attribute values are your own types.

An edit is described by a *changeset*, or *change* for short. A change is a list of *steps* that walk along the sequence. Each step retains, inserts or deletes some elements, and a step that retains them can also set or clear their attributes. You can apply, compose, invert and merge changes yourself. Or you can use the package's server and client, which do that for a whole group and give each person their own undo.

It's proved that two merged changes agree and lose nobody's work. That a whole group loses nobody's edits is only tested.

- [Merging two edits](#merging-two-edits)
- [Editing as a group](#editing-as-a-group), and [what you must do to keep a group safe](#what-you-must-do-to-keep-a-group-safe)
- [Limits](#limits)
- [What's proved](#whats-proved), and [what's only tested](#whats-only-tested)

## Merging two edits
Add the package to your project with `stet add PATH_TO_THIS_FOLDER local/changeset`. In this program, Ann and Bob edit one playlist at the same time, and then each takes in the other's change.

```stet
import local/changeset { Changeset, Sequence }

type Label = rating | mood
type Playlist = Sequence<Text, Label, Int>
type Edit = Changeset<Text, Label, Int>

fn main() {
  start = Playlist.of(["Intro", "Tide", "Outro"])

  // A change covers the whole sequence, so it ends by retaining whatever is left.
  ann = Edit().retain(1).insert(["Ember"]).retain(1, Map.of_pairs([(:rating, :set(5))])).retain(1)
  bob = Edit().retain(1).insert(["Drift"]).retain(1).delete(1)

  // Each applies the other's change as it was transformed. Here Ann wins ties.
  after = ann.transform(bob, :ours)
  for_ann = start.apply(ann).apply(after.theirs)
  for_bob = start.apply(bob).apply(after.ours)
  Console.print(for_ann.elements().join(", "))  // Intro, Ember, Drift, Tide
  Console.print("{for_ann == for_bob}")  // true

  undo = ann.compose(after.theirs).invert(start)
  Console.print("{for_ann.apply(undo) == start}")  // true
}
```

demo/main.stet does the same for formatted text, with a cursor.

### Ties
Where both sides insert at one place, the winner's elements come first. Where both set or clear one attribute of an element, the winner's setting stands. Everyone has to agree on who wins, so if Ann calls `ann.transform(bob, :ours)`, Bob calls `bob.transform(ann, :theirs)`.

### Using your own types
Elements don't need a comparison. A key can be anything that a Map takes. A value needs `==`, which its type can define with `is Equal`.

Values that are `==` are treated as interchangeable, so a merge, an undo or a restart may leave either one. That makes "close enough" an unsafe test, and it goes for 0.0 and -0.0 too. If the sign of zero matters, or a value may be NaN, wrap the float in a type that compares its `bits()`.

Attributes are Maps, and their order can differ between two equal sequences. Sort the keys before you render or hash them.

### Calls on changes and sequences
| Call | What it does |
|-|-|
| `Changeset()`, then `.retain(count, patch)`, `.insert(elements, attributes)`, `.delete(count)` | Builds a change. The patch and the attributes are Maps, and can be left out. A patch's values are `:set(value)` or `:clear`. |
| `change.steps`, `Changeset.of(steps)` | Takes a change apart and rebuilds it. Steps are plain data, so you can put them in a JSON message. |
| `change.size_before`, `change.size_after` | Gives the lengths of the sequences that it goes between. |
| `Sequence()`, `Sequence.of(elements, attributes)` | Makes a sequence. |
| `sequence.size()`, `.get(index)`, `.elements()`, `.runs()` | Reads a sequence. A run is a stretch of elements with the same attributes. |
| `sequence.as_change()` | Returns the change that makes it from an empty one, for saving or sending. |
| `sequence.apply(change)` | Returns the changed sequence. |
| `first.compose(second)` | Returns one change that does both. |
| `change.invert(original)` | Returns the change that undoes it, given the sequence that it was applied to. |
| `ours.transform(theirs, winner)` | Returns both changes, each rewritten to apply after the other. `winner` is `:ours` or `:theirs`. |
| `change.map_position(position, anchor)` | Returns where a cursor goes. It stays next to the nearest retained element on its `:left` or its `:right`. |

A call fails with `LengthMismatch` if the lengths don't fit, with `TooLong` if a sequence would have over 2^56 elements, and with `BadPosition` if a cursor is outside the sequence.

## Editing as a group
More than two people need one agreed order of changes. A `Server` gives that order, and each person has a `Client`.

A client sends its edits to the server as a `Submission`. The server applies them and records the result as an `Entry`, which takes the sequence to its next *revision*. The package does no networking, so your app carries each submission to the server and each entry to every client. Both are plain data that can go in a JSON message, and they may be lost, repeated, delayed or reordered.

### What you must do to keep a group safe
1. **Give every client a new id.** Never reuse one, even for the same person after a restart, since reuse isn't always caught. The server takes an id on trust, so also check that each submission comes from its id's owner.
2. **Save each entry before you tell anyone of it.** It has to be saved durably before anyone is given it, or a sequence that includes it. After a restart, rebuild the server from all the saved entries.
3. **Forget only what's saved, and what every client has had.** That includes clients that are offline or still joining.

Breaking either of the first two can [split the group without any refusal](#a-group-can-split). If you break the third, the server can't catch up a client from before its oldest revision. Give that client the entries that you've saved, or start a new one and lose any edits that haven't landed.

### A session
This program is demo/group.stet.

```stet
import local/changeset { Changeset, Client, Entry, Sequence, Server }

type Label = rating | mood
type Playlist = Sequence<Text, Label, Int>
type Edit = Changeset<Text, Label, Int>
type Host = Server<Text, Label, Int>
type Editor = Client<Text, Label, Int>
type Saved = List<Entry<Text, Label, Int>>

// This stands for your network. It's safe to do again whenever a message may have been lost.
fn sync(edit client: Editor, edit server: Host, edit saved: Saved) {
  while client.to_send() is some(submission) {
    _ = server.submit(submission)
    save(server, edit saved)
    catch_up(edit client, server)
  }

  catch_up(edit client, server)
}

// This stands for your disk. Save each entry before anyone is told of it.
fn save(server: Host, edit saved: Saved) { saved.append(server.entries_after(saved.size)) }

fn catch_up(edit client: Editor, server: Host) {
  for entry in server.entries_after(client.revision) {
    _ = client.receive(entry)  // For someone else's entry, this returns the change to redraw.
  }
}

fn show(playlist: Playlist) { Console.print(playlist.elements().join(", ")) }

fn main() {
  first = Playlist.of(["Intro", "Outro"])
  var server = Host(first), saved = Saved()

  // Every client needs an id that has never been used, so a real app would make a random one.
  var ann = Editor("ann-1", server.sequence, server.revision())
  var bob = Editor("bob-1", server.sequence, server.revision())

  // Ann adds two tracks as one action, while Bob adds one at the same place.
  ann.apply(Edit().retain(1).insert(["Ember"]).retain(1))
  ann.apply(Edit().retain(2).insert(["Tide"]).retain(1), join: true)
  bob.apply(Edit().retain(1).insert(["Drift"]).retain(1))
  sync(edit bob, edit server, edit saved)

  // Her submission lands, but its entry is lost. Sending it again doesn't add her tracks twice.
  if ann.to_send() is some(submission) { _ = server.submit(submission) }
  sync(edit ann, edit server, edit saved)
  show(ann.sequence)  // Intro, Drift, Ember, Tide, Outro

  // The server forgets the entries that every client has had. Bob has had only the first.
  server.forget_up_to(min(ann.revision, bob.revision))
  Console.print("{server.oldest_revision()} to {server.revision()}")  // 1 to 2

  // It restarts from all the saved entries. Ann's undo takes back only her own work.
  server = Host.rebuild(first, saved)
  _ = ann.undo()
  sync(edit ann, edit server, edit saved)
  sync(edit bob, edit server, edit saved)
  show(bob.sequence)  // Intro, Drift, Outro

  _ = ann.redo()
  sync(edit ann, edit server, edit saved)
  show(server.sequence)  // Intro, Drift, Ember, Tide, Outro
}
```

### Calls on a server
| Call | What it does |
|-|-|
| `Server(sequence)` | Starts a server at revision 0. |
| `server.sequence`, `server.revision()` | Says where it stands now. |
| `server.submit(submission)` | Transforms the submission past the later entries, which win ties. It then applies it and returns its entry. A repeat changes nothing, and gets the same entry if that's kept. |
| `server.entries_after(revision)` | Returns what a client at that revision has missed. |
| `server.forget_up_to(revision)` | Forgets the entries up to and including a revision, and frees their memory. The sequence, the revision and later entries stay as they are. |
| `server.oldest_revision()` | Returns the lowest revision that it can give the entries after. That's 0 until it first forgets. |
| `Server.rebuild(first_sequence, entries)` | Makes a server that carries on from all of an earlier one's entries, even those that were forgotten. It has them all until it's told to forget. |

### Calls on a client
| Call | What it does |
|-|-|
| `Client(id, sequence, revision)` | Starts a client from the server's sequence at that revision. The id is a Text. |
| `client.id`, `.sequence`, `.revision` | Gives its id, its own sequence, and the revision of the last entry that it has had. |
| `client.is_confirmed()` | Says whether the server is known to have all its edits. |
| `client.apply(change, join)` | Makes an edit at once, and empties redo. |
| `client.to_send()` | Returns all the unsent edits as one submission, or none if there's nothing to send. It then returns the same edits under the same number until they're confirmed. A submission is always against the client's revision, so call this again for each resend. |
| `client.receive(entry)` | Applies someone else's entry, and returns the change as applied, for redrawing and for `map_position`. It returns none for the client's own entry, which confirms its submission, and for one that it has had. |
| `client.undo()`, `client.redo()` | Reverses the latest action, or the latest undo, and returns the change as applied. It returns none if there's nothing left to reverse. |

### Undo and redo
An *action* is what one undo takes back. Each edit is a new action, unless you pass `join: true` to add it to the action before. An edit can't join just after an undo or a redo.

Other people's later changes win ties against an undo or a redo. If an action has nothing left to insert, delete or alter, it's dropped, and the one before it is taken instead.

A slip leaves no trace if it's undone in time. That means before `to_send` has given out any of the action, and with nobody else's entry applied since the action began. The client's own entry and resending make no difference. What's sent is then as if neither the action nor its undo had happened. The same goes for redoing an undo, and for several in a row. Other unsent edits are kept, and if there are none, the client sends a submission that changes nothing.

### Why a call is refused
A refusal changes nothing.

| Failure | Why |
|-|-|
| `UnknownRevision` | The server has had no such revision. |
| `Forgotten` | The call needs an entry that's forgotten, and `oldest` is the server's oldest revision. A late copy of a submission can get this, and is safe to drop. It doesn't say whether that submission has landed, so never make its edits again. |
| `BadNumber` | A submission's number is below 1, or skips one. In `rebuild`, an entry's number isn't its client's next. |
| `IdTaken` | Two clients have used one id. The server got an old number that was made against its own entry's revision or later, or a client got an entry with its id that can't be its submission. |
| `OutOfOrder` | An entry is too early, or out of place in `rebuild`. Its `needed` is the revision that has to come next, so ask for `entries_after(client.revision)`. |
| `LengthMismatch`, `TooLong` | A change doesn't fit the sequence at its revision, or counts over 2^56 elements. |

## Limits
### Results that may surprise you
- **Two people who type at one place can get their words mixed.** From "", Ann submits "h" and Bob submits "W", and they land in that order. Before either gets an entry, Ann appends "ello" and Bob appends "ORLD". If hers lands first again, everyone ends up with "hWelloORLD".
- **Insertions on the two sides of a deleted element can swap.** From "abc", Ann deletes "b", while Bob inserts ")" after it and Cyd inserts "(" before it. If they land in that order, everyone ends up with "a)(c".
- **A late undo is sent like a new edit.** Unless it's [in time to leave no trace](#undo-and-redo), what it brings back misses other people's concurrent deletions and formatting, and its settings can beat theirs.
- **What two people deleted at once comes back with each one's undo.** If both delete the "b" of "abc" and both undo, they get "abbc". An element comes back as a new one, with the attributes that its deleter last saw.

### A group can split
Two mistakes can leave a confirmed client different from the server for good, and lose its edit. The messages can't always show it, so there may be no refusal.
- **A restart loses an entry.** From "ab", Ann appends "X" and is confirmed. The server is rebuilt without that entry, and Bob inserts "Y" at the start. The server has "Yab", while Ann has "abX".
- **Someone submits under another's id.** Ann and the server end the same way if someone first submits that "Y" as number 1 under her id.

To find such a client, compare a confirmed one's sequence with the server's at the same revision.

To recover, replace the client with a new one that has a new id and the server's sequence and revision, and drop the old one's messages. That loses its undo history and any edits that the server lacks, so first keep its sequence, for its user to make those again. If a restart may have lost an entry, replace every client, and drop all messages from before it.

### Time
- `compose`, `transform` and `invert` take time in proportion to the steps, inserted elements and attributes that they read and return. It doesn't matter how many elements those retain or delete.
- A result can be much larger than its inputs. A step with m attributes that's cut into n pieces can become n steps with m each. So limit the attributes on a step from someone you don't trust.
- `apply` also copies the sequence, so to catch up on many changes, compose them first. In a group, every edit, submission, entry and undo copies it.
- A submission is transformed past the entries after its revision, and takes no longer for those before.
- Joining, undoing or redoing an action takes no longer for the entries that arrived before it began. An undo transforms each action that it takes or drops past the changes that have arrived since. A joined edit transforms its action past only those since the edit before. Each transform costs the size of the action, which grows if others keep cutting it in pieces.
- The first `to_send` or `receive` after many unsent edits gathers them up, which takes tens of milliseconds for 100,000.
- `rebuild` takes about n log n in the first sequence plus the entries, wherever they edit. Large attributes on a range that many other entries cut up can cost more. It takes about n√n if entries keep naming new keys there, and makes a comparison for each piece if a key or a value is large and isn't a Text.

### Memory
- A server keeps each entry until it's told to forget it. It also keeps a small record of every id that has submitted, so that nothing lands twice.
- A client keeps every action that it can undo, and the changes that have arrived since the oldest. Until n actions are sent, it also keeps about log n copies of each. To let those go, wait until it's confirmed, and start a new client from its sequence and revision.

## What's proved
For a group, the proofs cover the order of entries, the refusals, and each client's keeping in step with the server. **That a group loses nobody's edits is only tested.** No claim says that an entry has its submission's edits, or that a client's unconfirmed edits survive when an entry arrives.

### Merging
- Two changes to one sequence, once transformed, give equal sequences in either order, whoever wins ties. That holds whether one side calls `transform` or each does.
- The merge has what either side inserted and the old elements that neither deleted, and nothing else.
- Each insertion stays at its place among the old elements. Where both sides insert at one place, the winner's elements come first. Elements that one side inserted together stay together.
- An old element gets both sides' settings, and the winner's where they name the same attribute. An inserted element has just the attributes that it was given.
- A transformed change sets or clears only what its author did.

### Applying, composing and undoing
- `apply` puts each element where the change's steps say, with the attributes that they say.
- Applying a composition equals applying its parts in turn.
- Applying a change and then its inverse gives a sequence equal to the original.
- An inverse does no more than that. It keeps each element that the change kept, and touches only the attributes whose values the change altered.

### Building and reading
- A change built by `retain`, `insert` and `delete`, or by `Changeset.of` from any steps, does what those steps say.
- Every changeset is in the normal form: no step is empty, neighbors that could be one step are joined, and an insertion comes before a deletion at the same place.
- `Changeset.of(change.steps)` equals the change, and a sequence rebuilt from `as_change` equals the sequence.
- `Sequence.of` holds what it was given. `get` and `runs` return exactly a sequence's elements and attributes, and `elements` its elements. No run is empty, and neighboring runs have different attributes.
- A cursor passes no retained element, and ends up next to the nearest one on its anchor's side, or at that end if there's none.

### The server
- No submission lands twice, even if its entry is forgotten. A repeat, which has the same client and number, changes nothing. If it's accepted, it gets the entry that's already there.
- Accepting a new submission adds one entry, and applies that entry's change to the sequence.
- `submit` refuses an unknown revision, a skipped or impossible number, and the wrong length. It also refuses an old number that's made against its own entry's revision or later. That's the only reuse of an id that it catches.
- Against a revision before the oldest, `submit` accepts only a repeat whose entry is kept, and doesn't check its length.
- It refuses nothing else, except with `TooLong`.
- `entries_after` returns exactly the entries after any revision from the oldest to the current one. It fails with `Forgotten` for an older one, and with `UnknownRevision` for one that the server never had.
- A rebuilt server has all the entries that it was given. That it has the right sequence is only tested.
- `forget_up_to` refuses exactly the unknown revisions. It raises the oldest revision to the one that it's given, or changes nothing if that's no higher. It never alters the sequence, the revision or an entry that's kept, and `submit` forgets nothing.
- If the server has forgotten nothing after a client's revision, what `to_send` then gives isn't refused as `Forgotten`.

### A client
- A client keeps in step: its sequence is the server's at its revision, plus its own unconfirmed edits. So once those are all confirmed, it has the server's sequence at that revision. That still holds when an action and its undo are left out of what's sent. This assumes that the server transforms its submission just as the client did, which is only tested.
- `to_send` gives all the unsent edits under the next number, in that the client stays in step with none left unsent. It then gives the sent edits under that number, until the client gets its own entry. What it gives is always against the client's revision.
- `receive` ignores an entry that it has had, and fails with `OutOfOrder` exactly when one is too early. It fails with `LengthMismatch` only if the entry doesn't fit the server's sequence, and with `IdTaken` only if it has the client's id without its submission's number and lengths.
- When `receive`, `undo` or `redo` returns a change, that's what it did to the sequence.
- A client records other people's changes for its undo and redo. Transforming an action's reversal past those keeps all that they inserted, and overrides none of their settings. Recording the right changes, and the rest of undo, are only tested.

### Refusals
- `apply`, `compose`, `invert` and `transform` fail with `LengthMismatch` exactly when the lengths don't fit. Only `transform` can fail otherwise, and only if the two results together have over 2^56 elements.
- Building fails exactly when a length would be over 2^56, and `map_position` exactly when the cursor is outside the sequence.
- A refusal by a server or a client changes nothing.
- No call on a changeset or a sequence panics, short of running out of memory. Nor do the calls that take messages: `submit`, `entries_after`, `forget_up_to`, `rebuild` and `receive`.

The claims are on the functions, the laws that take several calls are in proved.stet, and meaning.stet defines their terms. The terms for a group are at the ends of client.stet, history.stet, chain.stet, server.stet and ledger.stet.

### Where the proofs stop
The proofs are checked for `Char` elements with `Text` keys and `Int` values, and not for all types at once. They don't cover values that can be `==` without being identical, such as floats or a type with its own `==`. In your build, a few internal conditions are checked at run time instead, which `stet add` lists as guards and panics.

`stet prove` proves each program in this folder in turn, and prints "Not proved, since this program doesn't build their code" for loops that one of them doesn't use. The same run proves those for proved.stet.

## What's only tested
- **A whole group agrees.** Three clients edit, join, undo and redo while messages are lost, repeated and reordered, and the server forgets and is rebuilt. All end with the server's sequence. Each edit lands exactly once, with the entry that its first submission gets from a server that never forgets (tests/group.tests).
- **Undo and redo spare other people's work.** In those sessions each one agrees with a plain model, no undo removes what someone else inserted, and neither overrides a setting of theirs (tests/undo_model.tests).
- **A client sends the right edits.** In those sessions each submission agrees with a plain model (tests/outbox_model.tests). Actions that are undone in time, and undos that are redone in time, leave every entry as an empty edit would (tests/group.tests).
- **A restart gives the right sequence.** It agrees with a plain model, and the first bad entry is the one that's refused (tests/rebuilding.tests).
- **Values can have their own `==`.** Merging, composing and undoing are compared with a plain model, for names that ignore case and for floats with NaNs and both zeros (tests/comparisons.tests).
- **Large changes stay quick.** For every pair of 16 shapes of change, with and without a deletion before them, the counted work of `compose`, `transform` and `invert` stays in proportion to their inputs and results (test/proportion.stet). For pairs with few attributes or few steps, doubling the changes multiplies the work of the first two by at most 2.2 (test/growth.stet). test/large.stet runs changes of a million steps under a loose time limit, and test/stalls.stet does the same for long sessions, a restart and large attributes.
- **Long sessions stay quick.** The counted work of a submission or an entry doesn't grow with what came before, and nor does that of forgetting an entry, on average (test/sessions.stet). That of joining, undoing and redoing doesn't grow with the entries from before the action (test/backlogs.stet).
- **Restarts stay quick.** For 17 kinds of session, eight times the sequence and the entries at most doubles the counted work for each entry (test/restarts.stet).
- **Forgetting frees memory.** With five clients and 1,000 elements, a server that keeps its last ten entries peaks at the same 38 KB of heap over a million entries as over a thousand. One that forgets a backlog gives back its room (test/memory.stet).

These smaller rules are only tested too.
- Entries win ties, and `rebuild` accepts a server's own entries and carries on as before.
- A client's `apply`, `to_send`, `undo` and `redo` never panic.
- Changes, submissions and entries survive being sent as JSON.
- A merge near 2^56 elements is accepted if it fits, and a server or a client fails with `TooLong` only for a change that's too long. A server would also fail with it after 2^56 entries, which no test reaches.
- `submit` gives the right failure for each fault, and each failure has the right numbers in it.
