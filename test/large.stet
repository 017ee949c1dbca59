// Runs each operation on changes of a million steps, in the shapes that would be slow if a step
// were copied whenever it's split or joined. Linear time is well under a second for each, and
// quadratic time would be many minutes, so the limit leaves room for a slow machine.
import changeset { Changeset, Patch, Sequence }
import error

const size = 1_000_000
const time_limit = 20s

type Edit = Changeset<Int, Int, Int>
type Numbers = Sequence<Int, Int, Int>

fn timed<R, E>(name: Str, work: fn() -> R fails E) -> R {
  start = Clock.monotonic()
  outcome = work()
  taken = Clock.monotonic() - start
  Console.print("{name}: {taken}")
  if taken > time_limit { fail error.other("{name} took more than {time_limit}") }
  outcome
}

fn check_laws(shape: Str, start: Numbers, ours: Edit, theirs: Edit) {
  after = timed("{shape}, transform", () => ours.transform(theirs, :theirs))
  both = timed("{shape}, compose", () => ours.compose(after.theirs))
  merged = timed("{shape}, apply", () => start.apply(both))
  undo = timed("{shape}, invert", () => both.invert(start))
  if merged != start.apply(theirs).apply(after.ours) { fail error.other("{shape}: no convergence") }
  if merged.apply(undo) != start { fail error.other("{shape}: the undo isn't exact") }
}

fn repeated(times: Size, add: fn(take Edit, Int) -> Edit fails changeset.TooLong) -> Edit {
  var change = Edit()
  for index in 0..times { change = add(change, index) }
  change
}

fn setting(key: Int, value: Int) -> Patch<Int, Int> { Map.of_pairs([(key, :set(value))]) }

fn main() {
  numbers = List.filled_by(size, index => index)
  start = Numbers.of(numbers)
  striped = repeated(size, (change, index) => change.retain(1, setting(0, index)))
  scattered = repeated(size / 2, (change, index) => change.retain(1).insert([index]).delete(1))
  check_laws("many small steps", start, striped, scattered)
  check_laws("many conflicts", start.apply(striped), striped, Edit().retain(size, setting(0, -1)))

  replacing = timed("building one insertion", () => {
    repeated(size, (change, index) => change.delete(1).insert([index]))
  })

  check_laws("one long replacement", start, replacing, scattered)
  _ = timed("splitting one insertion", () => replacing.compose(striped))
  _ = timed("joining one insertion", () => {
    start.apply(striped).apply(Edit().retain(size, setting(0, 0)))
  })

  wide = Edit().retain(size, Map.of(numbers, key => (key, :set(1))))
  overlapping = Edit().retain(size, Map.of(numbers, key => (2 * key, :clear)))
  check_laws("a million attributes", start, wide, overlapping)
}
