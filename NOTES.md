# Notes
An *action* is what one undo takes back: an edit, and any edits that were joined to it.

## Rules that must always hold
1. Two people who edit the same sequence at once end up with the same elements and attributes, whichever change each applies first. Neither loses work: what either inserted is there, what either deleted is gone, and the side that the caller names wins each tie.
2. Applying a composition gives what applying its parts in turn gives.
3. A change's inverse gives back exactly the sequence that I had, attributes included, and touches nothing that the change left alone.
4. A change whose length doesn't fit is refused, and one that fits is accepted. Every refusal, for this or any other fault, says why and changes nothing.
5. Once every message has got through, everyone has the server's sequence, and each edit has landed exactly once, however messages were lost, repeated or reordered. That still holds if the server forgets entries that every client has had, and forgetting never alters the sequence or an entry that's kept.
6. My undo never removes what someone else inserted, or overrides a setting of theirs that has reached me since my edit. If I undo an action before any of it is sent, with nobody else's entry in between, it leaves no trace on anyone's work.
7. Composing and transforming take time in proportion to the changes that go in and come out, attributes included.
8. Earlier entries don't slow a call down. A submission takes no longer for those before its revision. Joining, undoing or redoing an action takes no longer for those that arrived before it began.
9. A restart's time grows with the sequence plus the entries, and not with the one times the other.
10. A server that forgets as it goes needs no more memory after a million entries than after a thousand, for the same clients and a sequence of the same size.

## Other rules
**Changes**
- Inserted elements have only the attributes that they're given. They don't inherit their neighbors', or get those that a concurrent change sets on the range around them.
- An insertion survives inside a range that a concurrent change deletes. A deletion beats a concurrent change to the element's attributes, whoever wins ties.
- A replacement counts as an insertion at the start of the range that it replaces.
- A NaN is kept like any other value, but a sequence or a change that holds one isn't `==` to anything, even itself.
- Only lengths are checked. A change that was made for another sequence of the same length is accepted.

**Submissions**
- A submission with an old number is still refused if its revision is unknown or its length doesn't fit, since a true repeat has neither fault. But the length at a revision before the oldest isn't known, so there a repeat whose entry is kept gets that entry whatever its length.
- A skipped number or a taken id is refused as that, even against a revision before the oldest. If the number's own entry is forgotten, `IdTaken` names that id's latest forgotten entry, and a submission against an earlier revision than that is refused as `Forgotten`.
- Edits that change nothing, or that cancel out, are still sent and get an entry. Such an edit also empties redo.

**Undo**
- An action that undo drops, such as making a red letter red, isn't undone. So it's still sent, unless that undo makes an unsent action before it vanish.
- A redo begins its action anew, so undoing it before it's sent leaves no trace, whatever arrived before the redo. An unsent action that's undone and redone, with nobody else's entry in between, is sent as it was first made.
- An edit that asks to join goes into the latest action even if others have wiped that out, or a redo has just found nothing to redo.
- Undoing an insertion removes the element even if someone else has formatted it, and redo brings it back with their formatting.
