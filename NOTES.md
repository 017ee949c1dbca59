# Notes
## Open questions
- **Does a setting "reach me" if I've already deleted its element?** I took it that it doesn't. If Ann deletes "b" while Bob makes it blue, her deletion beats his setting, as in any merge. Her undo is the step's inverse, so it brings "b" back as she last saw it, without the blue. The alternative is for an undo to remember which element it restores, which a changeset can't say.
- **Should a reused id always be caught?** It's caught only where the ticket says, and where a client gets an entry with its id that can't be its submission. If a new client takes an old id and starts from before that id's first entry, its number 1 looks like a repeat. If the lengths match too, it takes the old entry for its own, and its edit is lost. Catching that needs more in an entry than the ticket lists, since elements can't be compared.

## Rules that must always hold
1. Two people who edit the same sequence at once end up with the same elements and attributes, whichever change each of them applies first.
2. Merging loses nobody's work. What either person inserted is there, what either deleted is gone, and the side that the caller names wins each tie.
3. Applying a composition gives what applying its parts in turn gives.
4. Undoing a change gives back exactly the sequence that I had, attributes included, and touches nothing that the change left alone.
5. A change whose length doesn't fit is refused, and one that fits is accepted.
6. Composing and transforming stay quick as changes grow: the time is in proportion to the changes that go in and come out, attributes included.
7. Once every message has got through, everyone has the server's sequence, and each edit has landed exactly once, however messages were lost, repeated or reordered.
8. My undo never removes what someone else inserted, or overrides a setting of theirs that has reached me since my edit.
9. A refusal says why, and changes nothing.
10. A submission takes no longer for the entries that came before its revision.

## Other rules
- Inserted elements have only the attributes that they're given. They don't inherit their neighbors', or get those that a concurrent change sets on the range around them.
- An insertion survives inside a range that a concurrent change deletes. A deletion beats a concurrent change to the element's attributes, whoever wins ties.
- A replacement counts as an insertion at the start of the range that it replaces.
- A NaN is kept like any other value, but a sequence or a change that holds one isn't `==` to anything, even itself.
- Only lengths are checked. A change that was made for another sequence of the same length is accepted.
- A submission with an old number is still refused if its revision is unknown or its length doesn't fit, since a true repeat has neither fault.
- Edits that change nothing, or that cancel out, are still sent and get an entry. Such an edit also empties redo.
- An edit that joins a step which others have wiped out doesn't join the step before that one.
- A redo that finds nothing to redo doesn't stop the next edit from joining.
- Undoing an insertion removes the element even if someone else has formatted it, and redo brings it back with their formatting.
