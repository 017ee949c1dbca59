// Times calls at sizes where quadratic time would stall them. Each limit is many times what its
// call takes. The scripts that count work have the closer checks.
import changeset { Entry, Server }
import error
import ./peers { confirm, hear }
import ./shapes { numbers, setting }
import ./types { Edit, Editor, Numbers }
import ./work { timed }

fn recoloring(value: Int) -> Edit { Edit().retain(1, setting(0, value)).retain(999) }

fn after_an_early_edit() -> Editor {
  var ann = Editor("ann", Numbers.of(numbers(1000)), 0)
  ann.apply(Edit().retain(1000, setting(1, 1)))
  confirm(edit ann)
  ann
}

fn type_after_many_entries() {
  var ann = after_an_early_edit()
  for at in 0..1_000_000 { hear(edit ann, recoloring(at)) }
  timed("joined typing after a million entries", 2s, () => {
    for at in 0..1000 {
      ann.apply(Edit().retain(1000 + at).insert([at]), join: at > 0)
      confirm(edit ann)
    }
  })

  _ = ann.undo()
  if ann.sequence.elements() != numbers(1000) { fail error.other("the typing wasn't one action") }
}

fn join_between_entries() {
  var ann = after_an_early_edit()
  timed("joined edits with an entry before each", 4s, () => {
    for at in 0..40_000 {
      hear(edit ann, recoloring(at))
      ann.apply(Edit().retain(999).retain(1, setting(2, at)), join: at > 0)
      confirm(edit ann)
    }
  })
}

fn check_composition(name: Str, first: Edit, second: Edit, expected: Edit) {
  if timed(name, 1s, () => first.compose(second)) != expected {
    fail error.other("{name} gave the wrong change")
  }
}

fn thin_out_an_insertion() {
  attributes: Map<Int, Text> = Map.of(numbers(16_000), key => (key, "1"))
  first = Edit().retain(1).insert(List.filled(32_000, 0), attributes)
  var second = Edit().delete(1)
  for _ in 0..16_000 { second = second.retain(1).delete(1) }
  expected = Edit().insert(List.filled(16_000, 0), attributes).delete(1)
  check_composition("thinning out an insertion", first, second, expected)
}

fn recolor_insertions() {
  color = "x".repeat(2_000_000)
  var first = Edit().retain(1)
  for at in 0..20_000 { first = first.insert([at], Map.of_pairs([(0, "{at % 2}")])) }
  second = Edit().delete(1).retain(20_000, Map.of_pairs([(0, :set(color))]))
  expected = Edit().insert(numbers(20_000), Map.of_pairs([(0, color)])).delete(1)
  check_composition("recoloring insertions", first, second, expected)
}

fn restart() {
  entries = List.filled_by(300_000, at => {
    attributes: Map<Int, Text> = if at / 50 % 2 == 0 { Map.of_pairs([(0, "bold")]) } else { Map() }
    steps = Edit().retain(at).insert([at], attributes).steps
    Entry { revision: at + 1, client: "ann", number: at + 1, steps }
  })

  server = timed("a restart", 15s, () => Server.rebuild(Numbers(), entries))
  if server.revision() != 300_000
      or server.sequence.elements() != numbers(300_000)
      or server.sequence.runs().size != 6000 {
    fail error.other("the restart gave the wrong server")
  }
}

fn main() {
  type_after_many_entries()
  join_between_entries()
  thin_out_an_insertion()
  recolor_insertions()
  restart()
}
