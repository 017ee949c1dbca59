// Checks that the work of a restart follows its first sequence plus its entries, wherever they
// edit.
import changeset { Entry, Patch, Sequence, Server }
import error
import exec
import json
import ./shapes { Edit, Shape, numbers, setting }
import ./work { Report }

const sizes = [500, 4000]

// The sequence times the entries would be 8 times the work for each entry at the larger size.
const max_growth = 2.0

// The first sequence has one run, or one for each element.
const starts: List<Shape> = [:uniform, :striped]

pub type Habit =
  | appending
  | prepending
  | inserting  // These three are each at scattered places.
  | deleting
  | marking
  | reformatting  // Settings for all the elements.
  | mixing        // All of those in turn.

fn Habit.change(self, at: Size, length: Size) -> Edit {
  place = at * 7919 % length
  attributes: Map<Int, Text> = Map.of_pairs([(0, "{at / 5 % 2}")])
  match if self == :mixing { Habit.all[at % Int(self)] } else { self } {
    :appending => Edit().retain(length).insert([at], attributes)
    :prepending => Edit().insert([at], attributes).retain(length)
    :inserting => Edit().retain(place).insert([at], attributes).retain(length - place)
    :deleting => Edit().retain(place).delete(1).retain(length - place - 1)
    :marking => Edit().retain(place).retain(1, setting(at, 1)).retain(length - place - 1)
    else => Edit().retain(length, setting(-1, at))
  }
}

// Builds this many entries, for a sequence of twice as many elements, and restarts or doesn't.
pub fn perform(start: Shape, habit: Habit, size: Size, restarts: Bool) {
  first = Sequence<Int, Int, Text>.of(numbers(2 * size)).apply(start.change(2 * size))
  var entries = List<Entry<Int, Int, Text>>(), length = first.size()
  for at in 0..size {
    change = habit.change(at, length)
    length = change.size_after
    entries.push(Entry { revision: at + 1, client: "ann", number: at + 1, steps: change.steps })
  }

  if restarts { _ = Server.rebuild(first, entries) }
}

fn main() {
  report = json.decode<Report>(exec.output("""
    stet eval test/restarts.stet --cost --json --for 5m
    perform(each(starts),each(Habit.all),each(sizes),each(false,true))
    """))

  var slow = List<(Shape, Habit)>()
  for start in starts {
    for habit in Habit.all {
      units = sizes.map(size => {
        choices: List<Text> = [start.name, habit.name, "{size}"]
        (report.work(choices + ["true"]) - report.work(choices + ["false"])) / size
      })

      Console.print("{(start, habit)} takes {units} units of work for each entry")
      if units[0] <= 0 { fail error.other("{(start, habit)} wasn't counted") }
      if F64(units[1]) > max_growth * F64(units[0]) { slow.push((start, habit)) }
    }
  }

  if not slow.is_empty() {
    fail error.other("a restart is out of proportion for {slow}")
  }
}
