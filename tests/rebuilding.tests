import changeset { BadNumber, Entry, LengthMismatch }
import ./text { Edit, Host, Page }

test "case 7: the first bad entry is the one that's refused" {
  var entries = List.filled_by(3000, at => Entry {
    revision: at + 1,
    client: "ann",
    number: at + 1,
    steps: Edit().retain(at).insert(['a']).steps,
  })

  entries[1999].number += 1
  expect Host.rebuild(Page(), entries) fails BadNumber { number: 2001, next: 2000 }
  entries[999].steps = Edit().retain(5).steps
  expect Host.rebuild(Page(), entries) fails LengthMismatch { expected: 5, actual: 999 }
}
