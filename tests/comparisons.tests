// A user supplies a comparison by giving a value's type its own `==`. The proofs don't reach such
// types, where values can be `==` without being identical, so the laws are tested for them here.
import changeset { Changeset, Client, Patch, Sequence, Server, Setting, Side, Step, Submission }
import ./model { Cell, Label, Labels, Move, cells_with, change_for, steps_for }

type Shade { name: Text }

Shade is Equal {
  fn equals(self, other: Self) -> Bool { @name.equals_no_case_ascii(other.name) }
}

type Swatches = Sequence<Int, Label, Shade>
type Edit = Changeset<Int, Label, Shade>

fn shaded(name: Str) -> Map<Label, Shade> { Map.of_pairs([(:mood, Shade { name })]) }
fn shading(name: Str) -> Patch<Label, Shade> { Map.of_pairs([(:mood, :set(Shade { name }))]) }

// A Path has no `==`, so neither does a Track.
data Track { file: Path }
data Tag { owner: Text, name: Text }

test "elements needn't be comparable, and values can have their own comparison" {
  tag = Tag { owner: "Ann", name: "color" }
  playlist = Sequence<Track, Tag, Shade>.of([Track { file: "a.ogg" }, Track { file: "b.ogg" }])
  change = Changeset<Track, Tag, Shade>()
    .retain(1, Map.of_pairs([(tag, :set(Shade { name: "Teal" }))]))
    .retain(1, Map.of_pairs([(tag, :set(Shade { name: "TEAL" }))]))
  expect playlist.apply(change).runs().size == 1
}

test "values can be floats, even one that doesn't equal itself" {
  playlist = Sequence<Int, Text, F64>.of([1, 2], Map.of_pairs([("gain", 0.0 / 0.0)]))
  change = Changeset<Int, Text, F64>().retain(2, Map.of_pairs([("gain", :set(0.5))]))
  restored = playlist.apply(change).apply(change.invert(playlist))
  expect restored.elements() == [1, 2]
  expect restored.runs().all(run => run.attributes["gain"].is_nan())
}

test "a group can edit elements that aren't comparable, with a value that doesn't equal itself" {
  start = Sequence<Track, Text, F64>()
  var server = Server(start), ann = Client("ann", start, 0)
  gain = Map<Text, F64>.of_pairs([("gain", 0.0 / 0.0)])
  ann.apply(Changeset<Track, Text, F64>().insert([Track { file: "a.ogg" }], gain))
  _ = ann.receive(server.submit(ann.to_send() else panic("she has made an edit")))
  expect ann.is_confirmed() and server.sequence.size() == 1
  expect ann.undo() is not none and ann.sequence.size() == 0
  expect ann.redo() is not none and ann.sequence.runs()[0].attributes["gain"].is_nan()
}

test "neighbors are joined if their values are equal by the type's own test" {
  expect Edit().retain(1, shading("teal")).retain(1, shading("TEAL")).steps.size == 1
  expect Edit().insert([1], shaded("teal")).insert([2], shaded("TEAL")).steps.size == 1
  expect Edit().retain(1, shading("teal")).retain(1, shading("plum")).steps.size == 2
}

test "an inverse leaves out a setting that equals the old value" {
  original = Swatches.of([1], shaded("teal"))
  expect Edit().retain(1, shading("TEAL")).invert(original) == Edit().retain(1)
}

test "the winner's setting stands even if it equals the old value" {
  start = Swatches.of([1], shaded("teal"))
  ours = Edit().retain(1, shading("TEAL"))
  theirs = Edit().retain(1, shading("plum"))
  (winner, name) = each((Side.ours, "Teal"), (Side.theirs, "Plum"))
  after = ours.transform(theirs, winner)
  expect start.apply(ours).apply(after.theirs) == Swatches.of([1], shaded(name))
  expect start.apply(theirs).apply(after.ours) == Swatches.of([1], shaded(name))
}

// README.md recommends this for floats whose sign of zero matters, or which may be NaN.
type Gain { value: F64 }

Gain is Equal {
  fn equals(self, other: Self) -> Bool { @value.bits() == other.value.bits() }
}

fn gains(sequence: Sequence<Int, Label, Gain>) -> List<u64> {
  sequence.runs().flat_map(run => run.elements.map(_ => run.attributes[:mood].value.bits()))
}

test "floats that are compared by their bits are merged and restored exactly" {
  values = List.filled_by(3, _ => each(0.0, -0.0, 1.0, 0.0 / 0.0))
  start = Sequence<Int, Label, Gain>()
    .apply(Changeset.of(values.map(value => :insert([1], Map.of_pairs([(:mood, Gain { value })])))))
  ours = Changeset<Int, Label, Gain>()
    .retain(1, Map.of_pairs([(:mood, :set(Gain { value: -0.0 }))]))
    .delete(1)
    .retain(1)
  theirs = Changeset<Int, Label, Gain>().delete(1).retain(2)
  after = ours.transform(theirs, each(Side.all))

  expect gains(start.apply(ours).apply(after.theirs)) == [values[2].bits()]
  expect gains(start.apply(theirs).apply(after.ours)) == [values[2].bits()]
  expect gains(start.apply(ours).apply(ours.invert(start))) == values.map(value => value.bits())
}

// The tests below put such values in place of the model's Bools. They turn each result back into
// Bools too, so that they don't rely on `==` alone to judge it.
trait StandIn: Equal + Copy + Owned {
  // Values for the same Bool differ in the ways that `spelling` picks.
  for_bool(value: Bool, spelling: Size) -> Self uses nothing
  as_bool(self) -> Bool uses nothing
}

Shade is StandIn {
  fn for_bool(value: Bool, spelling: Size) -> Shade {
    names = if value { ["teal", "Teal", "TEAL"] } else { ["plum", "Plum", "PLUM"] }
    Shade { name: names[spelling % 3] }
  }

  fn as_bool(self) -> Bool { @name.lower_ascii() == "teal" }
}

// A float's `==` is odd both ways: 0.0 equals -0.0, and a NaN doesn't equal itself.
F64 is StandIn {
  fn for_bool(value: Bool, spelling: Size) -> F64 {
    if value { 0.0 / 0.0 } else if spelling % 2 == 0 { 0.0 } else { -0.0 }
  }

  fn as_bool(self) -> Bool { @is_nan() }
}

fn respelled<V: StandIn>(
  steps: [Step<Int, Label, Bool>],
  author: Size,
) -> Changeset<Int, Label, V> {
  var made = List<Step<Int, Label, V>>()
  for index, step in steps {
    spelling = author + index
    made.push(match step {
      :retain(count, patch) => :retain(
        count,
        Map.of_pairs(
          patch.map((label, setting) => (label, respelled_setting<V>(setting, spelling)))
        ),
      )
      :insert(ids, labels) => :insert(
        ids,
        Map.of_pairs(labels.map((label, value) => (label, V.for_bool(value, spelling)))),
      )
      :delete(count) => :delete(count)
    })
  }

  Changeset.of(made)
}

fn respelled_setting<V: StandIn>(setting: Setting<Bool>, spelling: Size) -> Setting<V> {
  if setting is :set(value) { :set(V.for_bool(value, spelling)) } else { :clear }
}

fn sequence_of<V: StandIn>(cells: [Cell]) -> Sequence<Int, Label, V> {
  Sequence<Int, Label, V>()
    .apply(respelled<V>(cells.map(cell => :insert([cell.id], cell.labels)), 0))
}

fn cells_of<V: StandIn>(sequence: Sequence<Int, Label, V>) -> List<Cell> {
  sequence.runs().flat_map(run => {
    labels = Map.of_pairs(run.attributes.map((label, value) => (label, value.as_bool())))
    run.elements.map(id => Cell { id, labels })
  })
}

test "concurrent changes converge on what the model expects" (
  start: List<Labels>,
  a: List<Move>,
  b: List<Move>,
  winner: Side,
) {
  cells = cells_with(start)
  ours = change_for(cells.size, a, 1).steps
  theirs = change_for(cells.size, b, 2).steps
  expected = if winner == :ours {
    model.merge(ours, theirs, cells)
  } else {
    model.merge(theirs, ours, cells)
  }

  (here, there) = merged_both_ways<Shade>(cells, a, b, winner)
  expect here == there and cells_of(here) == expected and cells_of(there) == expected

  (floats_here, floats_there) = merged_both_ways<F64>(cells, a, b, winner)
  expect cells_of(floats_here) == expected and cells_of(floats_there) == expected
}

fn merged_both_ways<V: StandIn>(
  cells: [Cell],
  a: [Move],
  b: [Move],
  winner: Side,
) -> (Sequence<Int, Label, V>, Sequence<Int, Label, V>) {
  start = sequence_of<V>(cells)
  ours = respelled<V>(steps_for(cells.size, a, 1), 1)
  theirs = respelled<V>(steps_for(cells.size, b, 2), 2)
  after = ours.transform(theirs, winner)
  (start.apply(ours).apply(after.theirs), start.apply(theirs).apply(after.ours))
}

test "a composition does what its parts do in turn" (
  start: List<Labels>,
  a: List<Move>,
  b: List<Move>,
) {
  cells = cells_with(start)
  first = steps_for(cells.size, a, 1)
  between = model.apply(first, cells)
  second = steps_for(between.size, b, 2)
  expected = model.apply(second, between)

  shades = sequence_of<Shade>(cells)
  at_once = shades.apply(respelled<Shade>(first, 1).compose(respelled<Shade>(second, 2)))
  expect at_once == shades.apply(respelled<Shade>(first, 1)).apply(respelled<Shade>(second, 2))
  expect cells_of(at_once) == expected

  both = respelled<F64>(first, 1).compose(respelled<F64>(second, 2))
  expect cells_of(sequence_of<F64>(cells).apply(both)) == expected
}

test "an inverse restores the original" (start: List<Labels>, moves: List<Move>) {
  cells = cells_with(start)
  restored = undone<Shade>(cells, moves)
  expect restored == sequence_of<Shade>(cells) and cells_of(restored) == cells
  expect cells_of(undone<F64>(cells, moves)) == cells
}

fn undone<V: StandIn>(cells: [Cell], moves: [Move]) -> Sequence<Int, Label, V> {
  original = sequence_of<V>(cells)
  change = respelled<V>(steps_for(cells.size, moves, 1), 1)
  original.apply(change).apply(change.invert(original))
}

test "a rebuilt server has what its entries make in turn" (
  start: List<Labels>,
  edits: List<List<Move>>,
) {
  check_restart<Shade>(cells_with(start), edits)
  check_restart<F64>(cells_with(start), edits)
}

fn check_restart<V: StandIn>(take cells: List<Cell>, edits: [List<Move>]) {
  first = sequence_of<V>(cells)
  var server = Server(first)
  for revision, moves in edits {
    number = revision + 1
    plain = steps_for(cells.size, moves, number)
    cells = model.apply(plain, cells)
    steps = respelled<V>(plain, number).steps
    _ = server.submit(Submission { client: "ann", number, revision, steps })
  }

  expect cells_of(Server.rebuild(first, server.entries_after(0)).sequence) == cells
}
