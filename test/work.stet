// A clock is too noisy to show how time grows, so the scripts beside this file have
// `stet eval --cost` count the work of their calls, and their memory.
import error
import json { Json }

// The parts of `stet eval --json` that are needed here.
pub data Report is Json { lines: List<Line> }
pub data Line { cases: List<Case> }
pub data Case { choices: List<Text>, ending: Text, work: Int, peak_bytes: Int }

// The work of a job, leaving out that of setting it up. `each` made these choices for two calls,
// and then a last one, which was `job` for the call that did the job and `no_job` for the other.
pub fn Report.job_work(
  self,
  choices: List<Text>,
  job: Text = "true",
  no_job: Text = "false",
) -> Int {
  @case(0, choices + [job]).work - @case(0, choices + [no_job]).work
}

// The most heap that the call with these choices held at once, on this line of those that were
// evaluated.
pub fn Report.peak_bytes(self, line: Size, choices: List<Text>) -> Int {
  @case(line, choices).peak_bytes
}

fn Report.case(self, line: Size, choices: List<Text>) -> Case {
  @lines[line].cases.first_where(each => each.choices == choices and each.ending == "finished")
    else fail error.other("the call for {choices} didn't finish")
}

// One job's units of work at each size, from the smallest size up.
pub data Measurement { name: Text, units: List<F64> }

// Prints the measurements. It fails, and names each one that's at fault, unless all their work was
// counted, and none is multiplied by more than `max_growth` from one size to the next.
pub fn check_growth(measurements: [Measurement], max_growth: F64) {
  var faults = List<Text>()
  for measurement in measurements {
    Measurement { name, units } = measurement
    summary = "{name} takes {units.map(each => each.round())} units of work"
    Console.print(summary)
    if units.any(each => each <= 0.0) {
      faults.push("{summary}, so it wasn't counted")
    } else if any at in 1..units.size { units[at] > max_growth * units[at - 1] } {
      faults.push("{summary}, which grows more than {max_growth} times")
    }
  }

  for fault in faults { Console.print("FAILED: {fault}") }
  if not faults.is_empty() { fail error.other("{faults.size} of the measurements failed") }
}

// A clock will do for a loose limit on one large call.
pub fn timed<R, E>(name: Str, limit: Duration, job: fn() -> R fails E) -> R {
  start = Clock.monotonic()
  outcome = job()
  taken = Clock.monotonic() - start
  Console.print("{name}: {taken}")
  if taken > limit { fail error.other("{name} took more than {limit}") }
  outcome
}
