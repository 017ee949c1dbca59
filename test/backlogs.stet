// Checks that joining, undoing and redoing do no more work for entries that arrived earlier.
import exec
import json
import ./peers { confirm, hear }
import ./shapes { numbers, setting }
import ./types { Edit, Editor, Numbers }
import ./work { Measurement, Report, check_growth }

const sizes = [100, 800]
const length = 1601
const calls = 10

// Work that grew with the backlog would be up to 8 times as much at the larger size.
const max_growth = 1.1

pub type Job =
  | joining     // Joined edits, in an action that began after the backlog.
  | joining_on  // The same, where the backlog came in the action, before its last joined edit.
  | undoing     // Undos of actions that began after the backlog.
  | redoing     // Redos of undos that were made after it, with one from before it still to redo.

// What happens between one call and the next. With `never_sent`, not even her early actions were
// sent.
pub type Pause = nothing | never_sent | confirmation | entry

// Sets up a backlog of this size, and then does the job or leaves it out.
pub fn perform(job: Job, pause: Pause, size: Size, does_job: Bool) {
  var ann = Editor("ann", Numbers.of(numbers(length)), 0)
  for at in 0..calls { ann.apply(marking(0, 1, at)) }
  ann.apply(Edit().retain(length, setting(0, 0)))
  if pause != :never_sent { confirm(edit ann) }
  job.set_up(edit ann, pause, size)

  if not does_job { return }
  for at in 0..calls {
    pause.happen(edit ann, at)
    job.call(edit ann, at)
  }
}

// Brings Ann the backlog, and then gives her something to join, undo or redo.
fn Job.set_up(self, edit ann: Editor, pause: Pause, size: Size) {
  match self {
    :joining => {
      hear_scattered(edit ann, size)
      for at in 0..calls { ann.apply(marking(0, 2, at), join: at > 0) }
    }
    :joining_on => {
      // A new entry has to pass each piece of the action that's joined, as README.md's limits say.
      if pause == :entry {
        hear_at_one_place(edit ann, size)
      } else {
        hear_scattered(edit ann, size)
      }

      for at in 0..calls { ann.apply(marking(0, 2, at), join: true) }
    }
    :undoing => {
      hear_scattered(edit ann, size)
      for at in 0..calls { ann.apply(marking(0, 2, at)) }
    }
    :redoing => {
      _ = ann.undo()
      if pause != :never_sent { confirm(edit ann) }
      hear_at_one_place(edit ann, size)
      for _ in 0..calls { _ = ann.undo() }
    }
  }
}

fn Job.call(self, edit ann: Editor, at: Int) {
  match self {
    :joining | :joining_on => ann.apply(marking(0, 2, at), join: true)
    :undoing => _ = ann.undo() else panic("she has made as many actions")
    :redoing => _ = ann.redo() else panic("she has made as many undos")
  }
}

fn Pause.happen(self, edit ann: Editor, at: Int) {
  match self {
    :nothing | :never_sent => {}
    :confirmation => confirm(edit ann)
    :entry => hear(edit ann, marking(0, 3, at))
  }
}

// Each entry takes one element's setting out of her latest action, which cuts it in pieces, and
// leaves the sequence as it was.
fn hear_scattered(edit ann: Editor, count: Size) {
  for at in 0..count { hear(edit ann, marking(2 * at + 1, 0, 0)) }
}

// These are all for the same element, so they cut it only once.
fn hear_at_one_place(edit ann: Editor, count: Size) {
  for _ in 0..count { hear(edit ann, marking(1, 0, 0)) }
}

// Sets one attribute of one element.
fn marking(index: Size, key: Int, value: Int) -> Edit {
  Edit().retain(index).retain(1, setting(key, value)).retain(length - index - 1)
}

fn main() {
  report = json.decode<Report>(exec.output("""
    stet eval test/backlogs.stet --cost --json --for 5m
    perform(each(Job.all),each(Pause.all),each(sizes),each(false,true))
    """))

  var measurements = List<Measurement>()
  for job in Job.all {
    for pause in Pause.all {
      units = sizes.map(size => F64(report.job_work([job.name, pause.name, "{size}"])))
      measurements.push(Measurement { name: "{(job, pause)}", units })
    }
  }

  check_growth(measurements, max_growth)
}
