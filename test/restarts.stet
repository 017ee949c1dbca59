// Checks that the work of a restart follows its first sequence plus its entries, wherever they
// edit.
import changeset { Entry }
import exec
import json
import ./shapes { Shape, numbers, setting }
import ./types { Edit, Host, Numbers }
import ./work { Measurement, Report, check_growth }

const sizes = [500, 4000]

// The sequence times the entries would be 8 times the work for each entry at the larger size.
const max_growth = 2.0

// The first sequence has one run, or one for each element.
const everyday =
  [Shape.uniform, :striped].flat_map(start => Habit.all.map(habit => Session { start, habit }))

// Composing these sessions' entries would copy a large patch for each deletion.
const cut_up =
  [Shape.wide, :overlapping, :heavy].map(opening => Session { opening, habit: :deleting })

const sessions = everyday + cut_up

// `start` formats the first sequence, `opening` is the first entry, and `habit` makes the others.
data Session { start: Shape = :uniform, opening: Shape? = none, habit: Habit }

type Habit =
  | appending
  | prepending
  | inserting  // These three are each at scattered places.
  | deleting
  | marking
  | reformatting  // Settings for all the elements.
  | mixing        // All of those in turn.

const single_habits = Habit.all.filter(habit => habit != :mixing)

fn Habit.change(self, at: Size, length: Size) -> Edit {
  place = at * 7919 % length
  attributes: Map<Int, Text> = Map.of_pairs([(0, "{at / 5 % 2}")])
  habit = if self == :mixing { single_habits[at % single_habits.size] } else { self }
  match habit {
    :appending => Edit().retain(length).insert([at], attributes)
    :prepending => Edit().insert([at], attributes).retain(length)
    :inserting => Edit().retain(place).insert([at], attributes).retain(length - place)
    :deleting => Edit().retain(place).delete(1).retain(length - place - 1)
    :marking => Edit().retain(place).retain(1, setting(at, 1)).retain(length - place - 1)
    :reformatting => Edit().retain(length, setting(-1, at))
    :mixing => panic("it isn't a single habit")
  }
}

// Builds this many entries, for a sequence of twice as many elements, and restarts or doesn't.
pub fn perform(session: Size, size: Size, restarts: Bool) {
  Session { start, opening, habit } = sessions[session]
  first = Numbers.of(numbers(2 * size)).apply(start.change(2 * size))
  var entries = List<Entry<Int, Int, Text>>(), length = first.size()
  for at in 0..size {
    change = if at == 0 and opening is some(shape) {
      shape.change(length)
    } else {
      habit.change(at, length)
    }

    length = change.size_after
    entries.push(Entry { revision: at + 1, client: "ann", number: at + 1, steps: change.steps })
  }

  if restarts { _ = Host.rebuild(first, entries) }
}

fn main() {
  report = json.decode<Report>(exec.output("""
    stet eval test/restarts.stet --cost --json --for 5m
    perform(each(0..sessions.size),each(sizes),each(false,true))
    """))

  var measurements = List<Measurement>()
  for at, session in sessions {
    name = "each entry of {(session.opening else session.start, session.habit)}"
    units = sizes.map(size => F64(report.job_work(["{at}", "{size}"]) / size))
    measurements.push(Measurement { name, units })
  }

  check_growth(measurements, max_growth)
}
