import changeset { LengthMismatch, Side }
import ./model { Change, Labels, Move, cells_of, cells_with, change_for, sequence_of }
import ./text { Edit, Page, chars, clear, page, set, styled }

test "deleted elements come back with their attributes" {
  original = page("abc").apply(Edit().retain(1).retain(2, set(:bold, "on")))
  expect Edit().insert(['x']).delete(2).retain(1).invert(original)
    == Edit().insert(['a']).insert(['b'], styled(:bold, "on")).delete(1).retain(1)
}

test "each element gets its own old attribute back" {
  original = page("ab").apply(Edit().retain(1, set(:color, "red")).retain(1))
  expect Edit().retain(2, set(:color, "blue")).invert(original)
    == Edit().retain(1, set(:color, "red")).retain(1, clear(:color))
}

test "an inverse leaves out settings that changed nothing" {
  original = Page.of(chars("ab"), styled(:bold, "on"))
  expect Edit().retain(1, set(:bold, "on")).retain(1, clear(:color)).invert(original)
    == Edit().retain(2)
}

test "an undo that's merged with someone else's change keeps their work" {
  original = page("ab")
  styling = Edit().retain(2, Map.of_pairs([(:bold, :set("on")), (:color, :set("red"))]))
  deleting = Edit().delete(1).retain(1)
  undo = styling.invert(original).transform(deleting, each(Side.all)).ours
  expect original.apply(styling).apply(deleting).apply(undo) == page("b")
}

test "the original has to fit the change" {
  change = Edit().retain(1).insert(['b'])
  expect change.invert(page("ab")) fails LengthMismatch { expected: 1, actual: 2 }
  expect change.invert(page("")) fails LengthMismatch { expected: 1, actual: 0 }
}

test "an inverse restores the original, and its inverse redoes the change" (
  start: List<Labels>,
  moves: List<Move>,
) {
  cells = cells_with(start)
  original = sequence_of(cells)
  change = change_for(cells.size, moves, 1)
  changed = original.apply(change)
  undo = change.invert(original)

  expect model.apply(undo.steps, cells_of(changed)) == cells
  expect changed.apply(undo) == original
  expect original.apply(undo.invert(changed)) == changed
  expect Change.of(undo.steps) == undo
}
