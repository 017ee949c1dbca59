# Notes
## Open questions
- **Which comparisons need passing in?** I took it that none has to be an argument. Elements are never compared. Keys and values are compared by their own types' `==`, and a value's type can supply its own test for that. A key has to be usable in a Map, which rules out a float.
- **Does "exactly" mean more than `==`?** I took it that it doesn't. If a value's type says that "teal" equals "TEAL", then undoing a change from one to the other leaves "TEAL", and two people's merges may spell it differently. Neighbors with equal values share the first one's, so deleting what lies between two elements can respell the second. Plain floats do the same with 0.0 and -0.0. Stet gives generic code no finer test than `==`, so the alternative is to take one from the caller, or never to join steps.
- **Does the result count among "the changes' sizes"?** I took it that it does. If one change sets m attributes on a range, and the other cuts that range into n pieces that can't be joined, the result has n steps with m attributes each. So two small changes can make a very large one, and a server has to limit what it accepts. The alternative is for steps to share their attributes, which would change the public `Step`, and wouldn't make them any smaller to send.

## Rules that must always hold
1. Two people who edit the same sequence at once end up with the same elements and attributes, whichever change each of them applies first.
2. Merging loses nobody's work. What either person inserted is there, what either deleted is gone, and the side that the caller names wins each tie.
3. Applying a composition gives what applying its parts in turn gives.
4. Undoing a change gives back exactly the sequence that I had, attributes included, and touches nothing that the change left alone.
5. A change whose length doesn't fit is refused, and one that fits is accepted.
6. Composing and transforming stay quick as changes grow: the time is in proportion to the changes that go in and come out, attributes included.

## Other rules
- Inserted elements have only the attributes that they're given. They don't inherit their neighbors', or get those that a concurrent change sets on the range around them.
- An insertion survives inside a range that a concurrent change deletes. A deletion beats a concurrent change to the element's attributes, whoever wins ties.
- A replacement counts as an insertion at the start of the range that it replaces.
- A NaN is kept like any other value, but a sequence or a change that holds one isn't `==` to anything, even itself.
- Only lengths are checked. A change that was made for another sequence of the same length is accepted.
