// Checks that the work of a server's and a client's calls doesn't grow with the session's length.
import changeset { Submission }
import exec
import json
import ./peers { hear }
import ./types { Edit, Editor, Host, Numbers }
import ./work { Measurement, Report, check_growth }

const sizes = [300, 2400]
const calls = 50

// Work that grew with the session would be 8 times as much at the larger size.
const max_growth = 1.5

pub type Job =
  | submitting     // New submissions and old repeats, after many entries from one client.
  | crowded        // The same, where those entries are each from a different client.
  | forgetting     // Forgetting many entries, one at a time.
  | receiving      // Entries, for a client that has many actions to undo.
  | after_wiping   // An undo, after someone deleted every action's element at once and typed on.
  | after_erasing  // An undo, after they deleted those one at a time from the end.

// Sets up a session of this size, and then does the job or leaves it out.
pub fn perform(job: Job, size: Size, does_job: Bool) {
  match job {
    :submitting | :crowded => {
      var server = Host(Numbers.of([0]))
      for at in 0..size {
        _ = server.submit(if job == :crowded { nth("{at}", 1, at) } else { nth("0", at + 1, at) })
      }

      if not does_job { return }
      first = if job == :crowded { 2 } else { size + 1 }
      for at in 0..calls {
        _ = server.submit(nth("0", first + at, server.revision() - 3))
        _ = server.submit(nth("0", 1, 0))
      }
    }
    :forgetting => {
      var server = Host(Numbers.of([0]))
      for at in 0..size { _ = server.submit(nth("0", at + 1, at)) }
      if not does_job { return }
      for revision in 1..=size { server.forget_up_to(revision) }
    }
    :receiving => {
      var client = Editor("ann", Numbers.of([0]), 0)
      for at in 0..size { client.apply(Edit().insert([at]).delete(1)) }
      if not does_job { return }
      for _ in 0..calls { hear(edit client, Edit().retain(client.sequence.size())) }
    }
    :after_wiping | :after_erasing => {
      var client = Editor("ann", Numbers(), 0)
      for at in 0..size { client.apply(Edit().retain(at).insert([at])) }
      var server = Host(Numbers())
      _ = client.receive(server.submit(client.to_send() else panic("it has made edits")))
      for at in 0..size {
        hear(
          edit client,
          if job == :after_erasing {
            Edit().retain(size - at - 1).delete(1)
          } else {
            Edit().insert([at]).delete(client.sequence.size())
          },
        )
      }

      if does_job and client.undo() is not none { panic("every action was wiped out") }
    }
  }
}

fn nth(client: Str, number: Int, revision: Int) -> Submission<Int, Int, Text> {
  Submission { client, number, revision, steps: Edit().retain(1).steps }
}

fn main() {
  report = json.decode<Report>(exec.output("""
    stet eval test/sessions.stet --cost --json --for 5m
    perform(each(Job.all),each(sizes),each(false,true))
    """))

  var measurements = List<Measurement>()
  for job in Job.all {
    units = sizes.map(size => {
      work = report.job_work([job.name, "{size}"])

      // These drop every entry or action, so their work is counted for each.
      F64(if job is :forgetting | :after_wiping | :after_erasing { work / size } else { work })
    })

    measurements.push(Measurement { name: job.name, units })
  }

  check_growth(measurements, max_growth)
}
