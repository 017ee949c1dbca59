import changeset { LengthMismatch }
import ./model { Change, Labels, Move, cells_of, cells_with, sequence_of, steps_for }
import ./text { Edit, Page, chars, clear, page, set, styled }

test "a change retains, inserts and deletes" {
  change = Edit().retain(4).delete(3).insert(chars("dog")).retain(4)
  expect page("the cat sat").apply(change).elements() == chars("the dog sat")
}

test "a patch changes only the attributes that it names" {
  red = Page.of(chars("abc"), styled(:color, "red"))
  changed =
    red.apply(Edit().retain(1, set(:bold, "on")).retain(1, clear(:color)).retain(1, clear(:bold)))
  expect changed.runs().map(run => copy run.attributes)
    == [Map.of_pairs([(:color, "red"), (:bold, "on")]), Map(), styled(:color, "red")]
}

test "inserted elements don't inherit attributes" {
  changed =
    Page.of(chars("ac"), styled(:bold, "on")).apply(Edit().retain(1).insert(['b']).retain(1))
  expect changed.get(1) is some(item) and item.element == 'b' and item.attributes.is_empty()
}

test "a change that's too short or too long is refused" {
  expect page("abc").apply(Edit().retain(2)) fails LengthMismatch { expected: 2, actual: 3 }
  expect page("abc").apply(Edit().delete(4)) fails LengthMismatch { expected: 4, actual: 3 }
  expect page("abc").apply(Edit()) fails LengthMismatch { expected: 0, actual: 3 }
  expect page("").apply(Edit()) == Page()
}

test "applying agrees with the model, however it's read" (start: List<Labels>, moves: List<Move>) {
  cells = cells_with(start)
  steps = steps_for(cells.size, moves, 1)
  expected = model.apply(steps, cells)
  changed = sequence_of(cells).apply(Change.of(steps))

  expect changed == sequence_of(expected) and cells_of(changed) == expected
  expect changed.size() == expected.size and changed.elements() == expected.map(cell => cell.id)
  expect changed.runs().size == expected.chunks_by(cell => cell.labels).size
  for index, cell in expected {
    expect changed.get(index) is some(item)
      and item.element == cell.id
      and item.attributes == cell.labels
  }

  for index in [Int.min_value(), -1, expected.size, Int.max_value()] {
    expect changed.get(index) is none
  }
}

test "a sequence can be rebuilt from its steps" {
  saved = page("ab").apply(Edit().retain(1, set(:bold, "on")).retain(1))
  expect Page().apply(Edit.of(saved.as_change().steps)) == saved
}

// The laws are stated with `==`, so they would say little if it overlooked a difference.
test "sequences are equal only if their elements and attributes are" {
  bold = Page.of(chars("ab"), styled(:bold, "on"))
  pages = [
    page(""),
    page("a"),
    page("ab"),
    page("ba"),
    bold,
    bold.apply(Edit().retain(1).retain(1, clear(:bold))),
    Page.of(chars("ab"), styled(:bold, "off")),
    Page.of(chars("ab"), styled(:color, "on")),
  ]
  (one, other) = (each(0..pages.size), each(0..pages.size))
  expect (pages[one] == pages[other]) == (one == other)
  expect (pages[one].as_change() == pages[other].as_change()) == (one == other)
}
