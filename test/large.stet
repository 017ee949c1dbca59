// Runs each operation on changes of a million steps. Linear time is well under a second for each,
// and quadratic time would be many minutes, so the limit leaves room for a slow machine.
// growth.stet has the closer check, which doesn't depend on a clock.
import changeset { Sequence }
import error
import ./shapes { Edit, Shape, numbers }

const size = 1_000_000
const time_limit = 20s

type Numbers = Sequence<Int, Int, Text>

fn timed<R, E>(name: Str, work: fn() -> R fails E) -> R {
  start = Clock.monotonic()
  outcome = work()
  taken = Clock.monotonic() - start
  Console.print("{name}: {taken}")
  if taken > time_limit { fail error.other("{name} took more than {time_limit}") }
  outcome
}

fn check_laws(shape: Str, start: Numbers, ours: Edit, theirs: Edit) {
  after = timed("{shape}, transform", () => ours.transform(theirs, :theirs))
  both = timed("{shape}, compose", () => ours.compose(after.theirs))
  merged = timed("{shape}, apply", () => start.apply(both))
  undo = timed("{shape}, invert", () => both.invert(start))
  if merged != start.apply(theirs).apply(after.ours) { fail error.other("{shape}: no convergence") }
  if merged.apply(undo) != start { fail error.other("{shape}: the undo isn't exact") }
}

fn main() {
  start = Numbers.of(numbers(size))
  uniform = Shape.uniform.change(size)
  striped = Shape.striped.change(size)
  scattered = Shape.scattered.change(size)
  check_laws("many small steps", start, striped, scattered)
  check_laws("many conflicts", start.apply(striped), striped, uniform)

  replacing = timed("building one insertion", () => Shape.replacing.change(size))
  check_laws("one long replacement", start, replacing, scattered)
  _ = timed("splitting one insertion", () => replacing.compose(striped))
  _ = timed("joining one insertion", () => start.apply(striped).apply(uniform))

  check_laws("a million attributes", start, Shape.wide.change(size), Shape.overlapping.change(size))
}
