// Checks that, for every pair of shapes, the work of an operation is in proportion to what it's
// given and what it returns. The sizes are small, since some results grow as their square.
import exec
import json
import ./shapes { Shape, numbers }
import ./types { Edit, Numbers }
import ./work { Measurement, Report, check_growth }

const sizes = [256, 1024]

// Quadratic work would be 4 times the rate at the larger size. Linear work varies by up to a
// quarter from size to size, where it's spent on large Maps.
const max_growth = 1.5

pub type Operation = nothing | compose | transform | invert

// Insertions go before a deletion at the same place, so it matters whether a result has just had
// one when the shapes begin.
pub type Opening = plain | deletion

// Returns the changes that the operation reads and makes.
pub fn perform(
  opening: Opening,
  one: Shape,
  other: Shape,
  size: Size,
  operation: Operation,
) -> List<Edit> {
  var first = one.change(size), second = other.change(size)
  if opening == :deletion {
    first = Edit.of(Edit().retain(1).steps + first.steps)
    second = Edit.of(Edit().delete(1).steps + second.steps).insert([0])
  }

  original = Numbers.of(numbers(first.size_before)).apply(first)
  match operation {
    :nothing => []
    :compose => {
      both = first.compose(second)
      [first, second, both]
    }
    :transform => {
      after = first.transform(second, :ours)
      [first, second, after.ours, after.theirs]
    }
    :invert => {
      inverse = second.invert(original)
      [original.as_change(), second, inverse]
    }
  }
}

// Counts a change's steps, inserted elements and attributes, and the bytes of their values.
fn weight(change: Edit) -> Int {
  change.steps.sum(step => match step {
    :retain(_, patch) =>
      1 + patch.size + patch.values().sum(each => if each is :set(value) { value.size } else { 0 })
    :insert(elements, attributes) =>
      1 + elements.size + attributes.size + attributes.values().sum(value => value.size)
    :delete(_) => 1
  })
}

// The work for each unit of weight, leaving out that of building the changes.
fn rate(
  report: Report,
  opening: Opening,
  one: Shape,
  other: Shape,
  size: Size,
  operation: Operation,
) -> F64 {
  choices: List<Text> = [opening.name, one.name, other.name, "{size}"]
  units = report.job_work(choices, operation.name, "nothing")
  F64(units) / F64(perform(opening, one, other, size, operation).sum(weight))
}

fn main() {
  report = json.decode<Report>(exec.output("""
    stet eval test/proportion.stet --cost --json --for 5m
    _=perform(each(Opening.all),each(Shape.all),each(Shape.all),each(sizes),each(Operation.all))
    """))

  var measurements = List<Measurement>()
  for operation in [Operation.compose, :transform, :invert] {
    for opening in Opening.all {
      for one in Shape.all {
        for other in Shape.all {
          name = "for each unit of weight, {operation.name} of {(opening, one, other)}"
          units = sizes.map(size => rate(report, opening, one, other, size, operation))
          measurements.push(Measurement { name, units })
        }
      }
    }
  }

  check_growth(measurements, max_growth)
}
