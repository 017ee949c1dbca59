// Checks that composing and transforming changes of twice the size takes about twice the work.
// A clock is too noisy for that, so this has `stet eval --cost` count the work of `perform`.
import error
import exec
import json { Json }
import ./shapes { Shape }

const sizes = [2048, 4096, 8192]
const max_growth = 2.2

// Each shape is tried against the others in its group. Many attributes against many steps isn't
// linear, as NOTES.md explains.
const few_attributes: List<Shape> = [
  :uniform,
  :striped,
  :scattered,
  :replacing,
  :replacing_by_runs,
  :cleared,
  :emptied,
]

const few_steps: List<Shape> = [:uniform, :replacing, :wide, :overlapping]

// These have many attributes and many steps, but their results are no larger than they are.
const small_results: List<(Shape, Shape)> = [(:wide_insertion, :thinned)]
const pairs = pairs_of(few_attributes) + pairs_of(few_steps) + small_results

fn pairs_of(group: [Shape]) -> List<(Shape, Shape)> {
  group.flat_map(first => group.map(second => (first, second)))
}

pub type Operation = nothing | compose | transform

pub fn perform(pair: Size, operation: Operation, size: Size) {
  first = pairs[pair].0.change(size)
  second = pairs[pair].1.change(size)
  match operation {
    :nothing => {}
    :compose => _ = first.compose(second)
    :transform => _ = first.transform(second, :ours)
  }
}

// The parts of `stet eval --json` that are needed here.
data Report is Json { lines: List<Line> }
data Line { cases: List<Case> }
data Case { choices: List<Text>, ending: Text, work: Int }

// The work of one call of `perform`, including that of building its changes.
fn Report.work(self, pair: Size, operation: Operation, size: Size) -> Int {
  choices: List<Text> = ["{pair}", operation.name, "{size}"]
  case = @lines[0].cases.first_where(each => each.choices == choices and each.ending == "finished")
    else fail error.other("{operation.name} of {pairs[pair]} didn't finish at size {size}")
  case.work
}

fn main() {
  report = json.decode<Report>(exec.output("""
    stet eval test/growth.stet --cost --json --for 5m
    perform(each(0..pairs.size),each(Operation.all),each(sizes))
    """))

  for pair in 0..pairs.size {
    for operation in [Operation.compose, :transform] {
      work =
        sizes.map(size => report.work(pair, operation, size) - report.work(pair, :nothing, size))
      summary = "{operation.name} of {pairs[pair]} takes {work} units of work"
      Console.print(summary)
      for at in 1..work.size {
        if work[at - 1] <= 0 { fail error.other("{summary}, so it wasn't counted") }
        if F64(work[at]) > max_growth * F64(work[at - 1]) {
          fail error.other("{summary}, which isn't linear")
        }
      }
    }
  }
}
