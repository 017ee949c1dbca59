// A clock is too noisy to show how time grows, so the scripts beside this file have
// `stet eval --cost` count the work of their calls, and their memory.
import error
import json { Json }

// The parts of `stet eval --json` that are needed here.
pub data Report is Json { lines: List<Line> }
pub data Line { cases: List<Case> }
pub data Case { choices: List<Text>, ending: Text, work: Int, peak_bytes: Int }

// The work of the call for which `each` made these choices.
pub fn Report.work(self, choices: List<Text>) -> Int { @case(0, choices).work }

// The most heap that such a call held at once, on this line of those that were evaluated.
pub fn Report.peak_bytes(self, line: Size, choices: List<Text>) -> Int {
  @case(line, choices).peak_bytes
}

fn Report.case(self, line: Size, choices: List<Text>) -> Case {
  @lines[line].cases.first_where(each => each.choices == choices and each.ending == "finished")
    else fail error.other("the call for {choices} didn't finish")
}

// A clock will do for a loose limit on one large call.
pub fn timed<R, E>(name: Str, limit: Duration, job: fn() -> R fails E) -> R {
  start = Clock.monotonic()
  outcome = job()
  taken = Clock.monotonic() - start
  Console.print("{name}: {taken}")
  if taken > limit { fail error.other("{name} took more than {limit}") }
  outcome
}
