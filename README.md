# changeset
Changesets for concurrent editing. A changeset walks along a sequence, retaining, inserting and deleting elements, and setting or clearing their attributes. This package applies, composes, inverts and transforms them, so that two people who edit at the same time end up with the same result.

Elements, attribute keys and attribute values are your own types: characters with formatting, say, or tracks with labels.

## Getting started
Add the package to your project with `stet add PATH_TO_THIS_FOLDER local/changeset`.

```stet
import local/changeset { Changeset, Sequence }

type Label = rating | mood
type Playlist = Sequence<Text, Label, Int>
type Edit = Changeset<Text, Label, Int>

fn main() {
  start = Playlist.of(["Intro", "Tide", "Outro"])

  // A change covers the whole sequence, so it ends by retaining whatever is left.
  ann = Edit().retain(1).insert(["Ember"]).retain(1, Map.of_pairs([(:rating, :set(5))])).retain(1)
  bob = Edit().retain(1).insert(["Drift"]).retain(1).delete(1)

  // Each applies the other's change as it was transformed. Here Ann wins ties.
  after = ann.transform(bob, :ours)
  for_ann = start.apply(ann).apply(after.theirs)
  for_bob = start.apply(bob).apply(after.ours)
  Console.print(for_ann.elements().join(", "))  // Intro, Ember, Drift, Tide
  Console.print("{for_ann == for_bob}")  // true

  undo = ann.compose(after.theirs).invert(start)
  Console.print("{for_ann.apply(undo) == start}")  // true
}
```

demo/main.stet does the same for formatted text, with a cursor.

## The calls
| Call | What it does |
|-|-|
| `Changeset()`, then `.retain(count, patch)`, `.insert(elements, attributes)`, `.delete(count)` | Builds a change. The patch and the attributes are Maps, and can be left out. A patch's values are `:set(value)` or `:clear`. |
| `change.steps`, `Changeset.of(steps)` | Takes a change apart and rebuilds it. Steps are plain data, so you can put them in a JSON message. |
| `change.size_before`, `change.size_after` | The lengths of the sequences that it goes between. |
| `Sequence()`, `Sequence.of(elements, attributes)` | Makes a sequence. |
| `sequence.size()`, `.get(index)`, `.elements()`, `.runs()` | Reads one. A run is a stretch of elements with the same attributes. |
| `sequence.as_change()` | The change that makes it from an empty one, for saving or sending. |
| `sequence.apply(change)` | Returns the changed sequence. |
| `first.compose(second)` | Returns one change that does both. |
| `change.invert(original)` | Returns the change that undoes it, given the sequence that it was applied to. |
| `ours.transform(theirs, winner)` | Returns both changes, each rewritten to apply after the other. `winner` is `:ours` or `:theirs`. |
| `change.map_position(position, anchor)` | Returns where a cursor goes. It stays next to the nearest retained element on its `:left` or its `:right`. |

Lengths that don't fit fail with `LengthMismatch`, a sequence of over 2^56 elements with `TooLong`, and a cursor outside the sequence with `BadPosition`.

## Good to know
- **Ties.** Where both sides insert at one place, the winner's elements come first. Where both set or clear one attribute of an element, the winner's setting stands. Everyone has to agree on who wins, so if Ann calls `ann.transform(bob, :ours)`, Bob calls `bob.transform(ann, :theirs)`.
- **More than two people** need one agreed order of changes, such as a server gives. tests/server.tests has a small server and its clients.
- **Comparisons** come from your types. Elements needn't have one, a key can be anything that a Map takes, and a value needs `==`, which its type can define with `is Equal`. Values that are `==` are treated as interchangeable, so a merge or an undo may leave either one, and "close enough" isn't a safe test. That goes for 0.0 and -0.0 too, so if the sign of zero matters, or a value may be NaN, wrap the float in a type that compares its `bits()`. Attributes are Maps whose order can differ between two equal sequences, so sort the keys before you render or hash them.
- **Time.** `compose`, `transform` and `invert` take time in proportion to the steps, inserted elements and attributes that they read and return, however many elements those retain or delete. A result can be much larger than its inputs: a step with m attributes that's cut into n pieces can become n steps with m each. So limit the attributes on a step from someone you don't trust. `apply` also copies the sequence, so to catch up on many changes, compose them first.

## What's proved
**Merging**
- Two changes to one sequence, once transformed, give equal sequences in either order, whoever wins ties. That holds whether one side calls `transform` or each does.
- The merge has what either side inserted and the old elements that neither deleted, and nothing else.
- Each insertion stays at its place among the old elements. Where both sides insert at one place, the winner's elements come first. Elements that one side inserted together stay together.
- An old element gets both sides' settings, and the winner's where they name the same attribute. An inserted element has just the attributes that it was given.
- A transformed change sets or clears only what its author did.

**Applying, composing and undoing**
- `apply` puts each element where the change's steps say, with the attributes that they say.
- Applying a composition equals applying its parts in turn.
- Applying a change and then its inverse gives a sequence equal to the original.
- An inverse does no more than that. It keeps each element that the change kept, and touches only the attributes whose values the change altered.

**Building and reading**
- A change built by `retain`, `insert` and `delete`, or by `Changeset.of` from any steps, does what those steps say.
- Every changeset is in the normal form: no step is empty, neighbors that could be one step are joined, and an insertion comes before a deletion at the same place.
- `Changeset.of(change.steps)` equals the change, and a sequence rebuilt from `as_change` equals the sequence.
- `Sequence.of` holds what it was given. `get` and `runs` return exactly a sequence's elements and attributes, and `elements` its elements. No run is empty, and neighboring runs have different attributes.
- A cursor passes no retained element, and ends up next to the nearest one on its anchor's side, or at that end if there's none.

**Refusals**
- `apply`, `compose`, `invert` and `transform` fail with `LengthMismatch` exactly when the lengths don't fit. Only `transform` can fail otherwise, and only if the two results together have over 2^56 elements.
- Building fails exactly when a length would be over 2^56, and `map_position` exactly when the cursor is outside the sequence.
- No call panics, short of running out of memory.

The claims are on the functions, the laws that take several calls are in proved.stet, and meaning.stet defines their terms.

**Where the proofs stop.** They're checked for `Char` elements with `Text` keys and `Int` values, and not for all types at once. They don't cover values that can be `==` without being identical, such as floats or a type with its own `==`. In your build, a few internal conditions are checked at run time instead, which `stet add` lists as guards and panics.

`stet prove` proves each program in this folder in turn, and prints "Not proved, since this program doesn't build their code" for loops that one of them doesn't use. The same run proves those for proved.stet.

## What's only tested
- **Values with their own `==`.** Merging, composing and undoing are compared with a plain model, for names that ignore case and for floats with NaNs and both zeros (tests/comparisons.tests).
- **Time.** For every pair of 16 shapes of change, the counted work of `compose`, `transform` and `invert` stays in proportion to their inputs and results (test/proportion.stet). For pairs with few attributes or few steps, doubling the changes multiplies the work of the first two by at most 2.2 (test/growth.stet). test/large.stet runs changes of a million steps under a loose time limit.
- That three clients converge under a server, and that a change survives being sent as JSON.
- That a merge near 2^56 elements is accepted if it fits, and the numbers in a failure.
