import changeset { BadNumber, Entry, LengthMismatch, Server }
import ./model { Label, Labels, Move, cells_with, sequence_of, steps_for }
import ./text { Edit, Host, Page }

test "the first bad entry is the one that's refused" {
  var entries = List.filled_by(3000, at => Entry {
    revision: at + 1,
    client: "ann",
    number: at + 1,
    steps: Edit().retain(at).insert(['a']).steps,
  })

  entries[1999].number += 1
  expect Host.rebuild(Page(), entries) fails BadNumber { number: 2001, next: 2000 }
  entries[999].steps = Edit().retain(5).steps
  expect Host.rebuild(Page(), entries) fails LengthMismatch { expected: 5, actual: 999 }
}

test "a rebuilt server has what its entries make in turn" (
  start: List<Labels>,
  edits: [List<Move>; 7],
  count: u8,
) {
  var cells = cells_with(start), entries = List<Entry<Int, Label, Bool>>()
  for revision in 1..=Int(count) {
    steps = steps_for(cells.size, edits[revision % 7].first_items(5), revision)
    cells = model.apply(steps, cells)
    entries.push(Entry { revision, client: "ann", number: revision, steps })
  }

  expect Server.rebuild(sequence_of(cells_with(start)), entries).sequence == sequence_of(cells)
}
