// Runs each operation on changes of a million steps. Linear time is well under a second for each,
// and quadratic time would be many minutes, so the limit leaves room for a slow machine.
// growth.stet has the closer check, which doesn't depend on a clock.
import changeset { Client, Server }
import error
import ./shapes { Shape, numbers }
import ./types { Edit, Numbers }
import ./work

const size = 1_000_000
const time_limit = 20s

fn timed<R, E>(name: Str, job: fn() -> R fails E) -> R { work.timed(name, time_limit, job) }

fn check_laws(shape: Str, start: Numbers, ours: Edit, theirs: Edit) {
  after = timed("{shape}, transform", () => ours.transform(theirs, :theirs))
  both = timed("{shape}, compose", () => ours.compose(after.theirs))
  merged = timed("{shape}, apply", () => start.apply(both))
  undo = timed("{shape}, invert", () => both.invert(start))
  if merged != start.apply(theirs).apply(after.ours) { fail error.other("{shape}: no convergence") }
  if merged.apply(undo) != start { fail error.other("{shape}: the undo isn't exact") }
}

// Ann's and Bob's edits cross, and then she undoes and redoes hers.
fn check_session(start: Numbers, ours: Edit, theirs: Edit) {
  var server = Server(start), ann = Client("ann", start, 0), bob = Client("bob", start, 0)
  timed("a client's edit", () => ann.apply(ours))
  bob.apply(theirs)
  first = server.submit(bob.to_send() else panic("he has made an edit"))
  submission = ann.to_send() else panic("she has made an edit")
  second = timed("a late submission", () => server.submit(submission))
  _ = timed("someone else's entry", () => ann.receive(first))
  _ = ann.receive(second)
  if timed("undo", () => ann.undo()) is none { fail error.other("there was nothing to undo") }
  _ = timed("redo", () => ann.redo())
  rebuilt = timed("rebuilding", () => Server.rebuild(start, server.entries_after(0)))
  timed("forgetting", () => server.forget_up_to(server.revision()))
  if ann.sequence != rebuilt.sequence { fail error.other("Ann differs from the server") }
}

fn main() {
  start = Numbers.of(numbers(size))
  uniform = Shape.uniform.change(size)
  striped = Shape.striped.change(size)
  scattered = Shape.scattered.change(size)
  check_laws("many small steps", start, striped, scattered)
  check_laws("many conflicts", start.apply(striped), striped, uniform)
  check_session(start, striped, scattered)

  replacing = timed("building one insertion", () => Shape.replacing.change(size))
  check_laws("one long replacement", start, replacing, scattered)
  _ = timed("splitting one insertion", () => replacing.compose(striped))
  _ = timed("joining one insertion", () => start.apply(striped).apply(uniform))

  check_laws("a million attributes", start, Shape.wide.change(size), Shape.overlapping.change(size))
}
