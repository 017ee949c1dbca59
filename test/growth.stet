// Checks that composing and transforming changes of twice the size takes about twice the work.
import error
import exec
import json
import ./shapes { Shape }
import ./work { Report }

const sizes = [2048, 4096, 8192]
const max_growth = 2.2

// Each shape is tried against the others in its group. Many attributes against many steps can
// have a result that isn't linear, so proportion.stet checks those.
const few_attributes: List<Shape> = [
  :uniform,
  :striped,
  :scattered,
  :replacing,
  :replacing_by_runs,
  :cleared,
  :emptied,
]

const few_steps: List<Shape> = [:uniform, :replacing, :wide, :overlapping]

// These have many attributes and many steps, but their results are no larger than they are.
const small_results: List<(Shape, Shape)> = [(:wide_insertion, :thinned)]
const pairs = pairs_of(few_attributes) + pairs_of(few_steps) + small_results

fn pairs_of(group: [Shape]) -> List<(Shape, Shape)> {
  group.flat_map(first => group.map(second => (first, second)))
}

pub type Operation = nothing | compose | transform

pub fn perform(pair: Size, operation: Operation, size: Size) {
  first = pairs[pair].0.change(size)
  second = pairs[pair].1.change(size)
  match operation {
    :nothing => {}
    :compose => _ = first.compose(second)
    :transform => _ = first.transform(second, :ours)
  }
}

fn main() {
  report = json.decode<Report>(exec.output("""
    stet eval test/growth.stet --cost --json --for 5m
    perform(each(0..pairs.size),each(Operation.all),each(sizes))
    """))

  for pair in 0..pairs.size {
    for operation in [Operation.compose, :transform] {
      units = sizes.map(size => {
        building = report.work(["{pair}", "nothing", "{size}"])
        report.work(["{pair}", operation.name, "{size}"]) - building
      })

      summary = "{operation.name} of {pairs[pair]} takes {units} units of work"
      Console.print(summary)
      for at in 1..units.size {
        if units[at - 1] <= 0 { fail error.other("{summary}, so it wasn't counted") }
        if F64(units[at]) > max_growth * F64(units[at - 1]) {
          fail error.other("{summary}, which isn't linear")
        }
      }
    }
  }
}
