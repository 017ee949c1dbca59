// Checks that composing and transforming changes of twice the size takes about twice the work.
import exec
import json
import ./shapes { Shape }
import ./work { Measurement, Report, check_growth }

const sizes = [2048, 4096, 8192]
const max_growth = 2.2

// Each shape is tried against the others in its group. Many attributes against many steps can
// have a result that isn't linear, so proportion.stet checks those.
const few_attributes: List<Shape> = [
  :uniform,
  :striped,
  :scattered,
  :replacing,
  :replacing_by_runs,
  :cleared,
  :emptied,
]

const few_steps: List<Shape> = [:uniform, :replacing, :wide, :overlapping]

// These have many attributes and many steps, but their results are no larger than they are.
const small_results: List<(Shape, Shape)> = [(:wide_insertion, :thinned)]
const pairs = pairs_of(few_attributes) + pairs_of(few_steps) + small_results

fn pairs_of(group: [Shape]) -> List<(Shape, Shape)> {
  group.flat_map(first => group.map(second => (first, second)))
}

pub type Operation = nothing | compose | transform

pub fn perform(pair: Size, size: Size, operation: Operation) {
  first = pairs[pair].0.change(size)
  second = pairs[pair].1.change(size)
  match operation {
    :nothing => {}
    :compose => _ = first.compose(second)
    :transform => _ = first.transform(second, :ours)
  }
}

fn main() {
  report = json.decode<Report>(exec.output("""
    stet eval test/growth.stet --cost --json --for 5m
    perform(each(0..pairs.size),each(sizes),each(Operation.all))
    """))

  var measurements = List<Measurement>()
  for at, pair in pairs {
    for operation in [Operation.compose, :transform] {
      units = sizes.map(size => F64(report.job_work(["{at}", "{size}"], operation.name, "nothing")))
      measurements.push(Measurement { name: "{operation.name} of {pair}", units })
    }
  }

  check_growth(measurements, max_growth)
}
