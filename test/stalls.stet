// Times calls at sizes where quadratic time would stall them. Each limit is many times what its
// call takes. The scripts that count work have the closer checks.
import changeset { Sequence }
import error
import ./peers { Editor, confirm, hear }
import ./shapes { Edit, numbers, setting }
import ./work { timed }

type Numbers = Sequence<Int, Int, Text>

fn recoloring(value: Int) -> Edit { Edit().retain(1, setting(0, value)).retain(999) }

fn after_an_early_edit() -> Editor {
  var ann = Editor("ann", Numbers.of(numbers(1000)), 0)
  ann.apply(Edit().retain(1000, setting(1, 1)))
  confirm(edit ann)
  ann
}

fn type_after_many_entries() {
  var ann = after_an_early_edit()
  for at in 0..1_000_000 { hear(edit ann, recoloring(at)) }
  timed("joined typing after a million entries", 2s, () => {
    for at in 0..1000 {
      ann.apply(Edit().retain(1000 + at).insert([at]), join: at > 0)
      confirm(edit ann)
    }
  })

  _ = ann.undo()
  if ann.sequence.elements() != numbers(1000) { fail error.other("the typing wasn't one step") }
}

fn join_between_entries() {
  var ann = after_an_early_edit()
  timed("joined edits with an entry before each", 4s, () => {
    for at in 0..40_000 {
      hear(edit ann, recoloring(at))
      ann.apply(Edit().retain(999).retain(1, setting(2, at)), join: at > 0)
      confirm(edit ann)
    }
  })
}

fn main() {
  type_after_many_entries()
  join_between_entries()
}
