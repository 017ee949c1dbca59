# Notes
## Open questions
- **Does a step that undo drops count as undone?** Say Ann makes a red letter red again, and undoes before sending. That step alters nothing, so undo drops it and takes the one before. I took it that a dropped step isn't undone, so its setting is still sent, and can beat someone else's. But if the step before it vanishes by rule 13, the dropped one goes too, since its settings may rest on that step's. The alternative is for every unsent step that's dropped to vanish, even when undo says that there's nothing to undo.

## Rules that must always hold
1. Two people who edit the same sequence at once end up with the same elements and attributes, whichever change each of them applies first.
2. Merging loses nobody's work. What either person inserted is there, what either deleted is gone, and the side that the caller names wins each tie.
3. Applying a composition gives what applying its parts in turn gives.
4. Undoing a change gives back exactly the sequence that I had, attributes included, and touches nothing that the change left alone.
5. A change whose length doesn't fit is refused, and one that fits is accepted.
6. Composing and transforming stay quick as changes grow: the time is in proportion to the changes that go in and come out, attributes included.
7. Once every message has got through, everyone has the server's sequence, and each edit has landed exactly once, however messages were lost, repeated or reordered. That still holds if the server forgets entries that every client has had.
8. My undo never removes what someone else inserted, or overrides a setting of theirs that has reached me since my edit.
9. A refusal says why, and changes nothing.
10. A submission takes no longer for the entries that came before its revision.
11. A server that forgets as it goes needs no more memory after a million entries than after a thousand, for the same clients and a sequence of the same size.
12. Forgetting never alters the sequence, or an entry that's kept.
13. A step that I undo before any of it is sent, with nobody else's entry in between, leaves no trace on anyone's work.
14. Joining, undoing or redoing a step takes no longer for the entries that arrived before it began.
15. A restart's time grows with the sequence plus the entries, and not with the one times the other.

## Other rules
- Inserted elements have only the attributes that they're given. They don't inherit their neighbors', or get those that a concurrent change sets on the range around them.
- An insertion survives inside a range that a concurrent change deletes. A deletion beats a concurrent change to the element's attributes, whoever wins ties.
- A replacement counts as an insertion at the start of the range that it replaces.
- A NaN is kept like any other value, but a sequence or a change that holds one isn't `==` to anything, even itself.
- Only lengths are checked. A change that was made for another sequence of the same length is accepted.
- A submission with an old number is still refused if its revision is unknown or its length doesn't fit, since a true repeat has neither fault. But the length at a revision before the oldest isn't known, so there a repeat whose entry is kept gets that entry whatever its length.
- A skipped number or a taken id is refused as that, even against a revision before the oldest. If the number's own entry is forgotten, `IdTaken` names that id's latest forgotten entry, and a submission against an earlier revision than that is refused as `Forgotten`.
- Edits that change nothing, or that cancel out, are still sent and get an entry. Such an edit also empties redo.
- A redo begins its step anew, so undoing it before it's sent leaves no trace, whatever arrived before the redo. An unsent step that's undone and redone, with nobody else's entry in between, is sent as it was first made.
- An edit that joins a step which others have wiped out doesn't join the step before that one.
- A redo that finds nothing to redo doesn't stop the next edit from joining.
- Undoing an insertion removes the element even if someone else has formatted it, and redo brings it back with their formatting.
