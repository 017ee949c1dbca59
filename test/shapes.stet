// Large changes for the scripts beside this file, in the shapes that would be slow if a step were
// copied whenever it's split or joined. Each leaves a sequence's size as it was, so any two of one
// size can be both composed and transformed.
import changeset { Patch }
import ./types { Edit }

pub type Shape =
  | uniform            // One setting for all the elements.
  | striped            // A different setting for each.
  | spotted            // A setting of a different attribute for each.
  | flickering         // Every other element is cleared of an attribute that it doesn't have.
  | scattered          // Every other element is replaced.
  | replacing          // All of them are replaced, by one insertion.
  | replacing_by_runs  // The same, by insertions that each have different attributes.
  | numbered_runs      // The same, with an attribute that no other shape sets.
  | wide               // One step that sets as many attributes as there are elements.
  | overlapping        // One that clears as many, of which half are those.
  | wide_insertion     // A replacement of them all, by one insertion with as many attributes.
  | heavy              // One setting for all the elements, whose value is longer than they are.
  | heavy_insertion    // A replacement of them all, by one insertion with such a value.
  | thinned            // Every other element is deleted, and as many are added at the end.
  | cleared            // An insertion that had as many attributes, until a change cleared them.
  | emptied            // Two settings, in a Map that used to hold as many.

pub fn Shape.change(self, size: Size) -> Edit {
  match self {
    :uniform => Edit().retain(size, setting(0, -1))
    :striped => repeated(size, (change, index) => change.retain(1, setting(0, index)))
    :spotted => repeated(size, (change, index) => change.retain(1, setting(index, 1)))
    :flickering =>
      repeated(size / 2, (change, _) => change.retain(1).retain(1, Map.of_pairs([(-2, :clear)])))
    :scattered => repeated(size / 2, (change, index) => change.retain(1).insert([index]).delete(1))
    :replacing => repeated(size, (change, index) => change.delete(1).insert([index]))
    :replacing_by_runs => runs(size, 0)
    :numbered_runs => runs(size, -1)
    :wide => Edit().retain(size, Map.of(numbers(size), key => (key, :set("1"))))
    :overlapping => Edit().retain(size, Map.of(numbers(size), key => (2 * key, :clear)))
    :wide_insertion => wide_insertion(size)
    :heavy => Edit().retain(size, Map.of_pairs([(0, :set("x".repeat(64 * size)))]))
    :heavy_insertion =>
      Edit().insert(numbers(size), Map.of_pairs([(0, "x".repeat(64 * size))])).delete(size)
    :thinned =>
      repeated(size / 2, (change, _) => change.delete(1).retain(1)).insert(numbers(size / 2))
    :cleared =>
      wide_insertion(size).compose(Edit().retain(size, Map.of(numbers(size), key => (key, :clear))))
    :emptied => {
      var patch: Patch<Int, Text> = Map.of(numbers(size), key => (key, :set("1")))
      for key in 2..size { patch.swap_remove(key) }
      Edit().retain(size, patch)
    }
  }
}

pub fn numbers(size: Size) -> List<Int> { List.filled_by(size, index => index) }

fn repeated(times: Size, add: fn(take Edit, Int) -> Edit fails changeset.TooLong) -> Edit {
  var change = Edit()
  for index in 0..times { change = add(change, index) }
  change
}

fn wide_insertion(size: Size) -> Edit {
  Edit().insert(numbers(size), Map.of(numbers(size), key => (key, "1"))).delete(size)
}

fn runs(size: Size, key: Int) -> Edit {
  repeated(size, (change, index) => change.delete(1)
    .insert([index], Map.of_pairs([(key, "{index}")])))
}

pub fn setting(key: Int, value: Int) -> Patch<Int, Text> { Map.of_pairs([(key, :set("{value}"))]) }
