import changeset { LengthMismatch }
import ./model { Change, Labels, Move, cells_with, change_for }
import ./text { Edit, chars, clear, set, styled }

test "typing is gathered into one insertion" {
  first = Edit().retain(2).insert(chars("ab")).retain(1)
  second = Edit().retain(4).insert(chars("c")).retain(1)
  expect first.compose(second) == Edit().retain(2).insert(chars("abc")).retain(1)
}

test "what's inserted and then deleted leaves no trace" {
  first = Edit().retain(1).insert(chars("oops")).retain(1)
  expect first.compose(Edit().retain(1).delete(4).retain(1)) == Edit().retain(2)
}

test "a later setting replaces an earlier one, and a clear is kept for the original elements" {
  first = Edit().insert(['a'], styled(:bold, "on")).retain(1, set(:bold, "on"))
  expect first.compose(Edit().retain(2, clear(:bold)))
    == Edit().insert(['a']).retain(1, clear(:bold))
}

test "the second change has to fit what the first makes" {
  first = Edit().retain(2).insert(['a'])
  expect first.compose(Edit().retain(2)) fails LengthMismatch { expected: 2, actual: 3 }
  expect first.compose(Edit().delete(4)) fails LengthMismatch { expected: 4, actual: 3 }
}

test "a long step takes no longer than a short one" {
  half = 1 << 55
  composed = Edit().retain(2 * half, set(:bold, "on")).compose(Edit().delete(half).retain(half))
  expect composed == Edit().delete(half).retain(half, set(:bold, "on"))
}

test "a composition does what its parts do in turn" (
  start: List<Labels>,
  a: List<Move>,
  b: List<Move>,
) {
  cells = cells_with(start)
  first = change_for(cells.size, a, 1)
  second = change_for(first.size_after, b, 2)
  both = first.compose(second)
  expect model.apply(both.steps, cells)
    == model.apply(second.steps, model.apply(first.steps, cells))
  expect Change.of(both.steps) == both
}

test "it doesn't matter how compositions are grouped" (
  size: u8,
  a: List<Move>,
  b: List<Move>,
  c: List<Move>,
) {
  first = change_for(size, a, 1)
  second = change_for(first.size_after, b, 2)
  third = change_for(second.size_after, c, 3)
  expect first.compose(second).compose(third) == first.compose(second.compose(third))
}
