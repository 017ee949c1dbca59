import changeset { LengthMismatch, Side, TooLong }
import ./model { Change, Labels, Move, cells_with, change_for, sequence_of }
import ./text { Edit, Page, chars, clear, page, set, styled }

// Returns what both people end up with.
fn merged(start: Page, ours: Edit, theirs: Edit, winner: Side) -> Page {
  after = ours.transform(theirs, winner)
  here = start.apply(ours).apply(after.theirs)
  if here != start.apply(theirs).apply(after.ours) { panic("the two sides differ") }
  here
}

test "the winner's insertion comes first, in one piece" {
  ours = Edit().retain(1).insert(['x']).insert(['y'], styled(:bold, "on"))
  theirs = Edit().retain(1).insert(['z'])
  expect merged(page("a"), ours, theirs, :ours).elements() == chars("axyz")
  expect merged(page("a"), ours, theirs, :theirs).elements() == chars("azxy")
}

test "two replacements tie, whichever order their steps were written in" {
  ours = Edit().delete(1).insert(['x'])
  theirs = Edit().insert(['y']).delete(1)
  expect merged(page("a"), ours, theirs, :ours) == page("xy")
  expect merged(page("a"), ours, theirs, :theirs) == page("yx")
}

test "the winner's setting stands, and the loser's other settings do too" {
  start = Page.of(['a'], styled(:color, "green"))
  ours = Edit().retain(1, clear(:color))
  theirs = Edit().retain(1, Map.of_pairs([(:color, :set("red")), (:bold, :set("on"))]))
  expect merged(start, ours, theirs, :ours) == Page.of(['a'], styled(:bold, "on"))
  expect merged(start, ours, theirs, :theirs) == start.apply(theirs)
}

test "a change that's transformed twice doesn't bring back a setting that was undone" {
  bolding = Edit().retain(1, set(:bold, "on"))
  unbolding = Edit().retain(1, clear(:bold))
  coloring = Edit().retain(1, set(:color, "red"))
  once = coloring.transform(bolding, each(Side.all)).ours
  twice = once.transform(unbolding, each(Side.all)).ours
  expect page("a").apply(bolding).apply(unbolding).apply(twice)
    == Page.of(['a'], styled(:color, "red"))
}

test "an insertion survives in a range that the other side deletes, and isn't formatted by it" {
  typing = Edit().retain(1).insert(['x']).retain(1)
  winner = each(Side.all)
  expect merged(page("ab"), typing, Edit().delete(2), winner) == page("x")
  expect merged(page("ab"), typing, Edit().retain(2, set(:bold, "on")), winner).get(1) is some(item)
    and item.attributes.is_empty()
}

test "overlapping deletions delete each element once" {
  ours = Edit().delete(2).retain(2)
  theirs = Edit().retain(1).delete(2).retain(1)
  expect merged(page("abcd"), ours, theirs, each(Side.all)) == page("d")
}

test "changes to sequences of different lengths are refused" {
  winner = each(Side.all)
  expect Edit().retain(2).transform(Edit().delete(3), winner) fails LengthMismatch {
    expected: 3,
    actual: 2,
  }

  expect Edit().retain(2).transform(Edit(), winner) fails LengthMismatch { expected: 0, actual: 2 }
}

test "a merge is refused only if it really is too long" {
  adding = Edit().insert(['x']).retain((1 << 56) - 1)
  replacing = Edit().insert(['y']).retain((1 << 56) - 2).delete(1)
  winner = each(Side.all)
  expect adding.transform(adding, winner) fails TooLong {}
  expect adding.transform(replacing, winner).ours.size_after == 1 << 56
}

test "that holds when an insertion is what reaches the limit" {
  adding = Edit().retain((1 << 56) - 2).insert(['x'])
  winner = each(Side.all)
  expect adding.transform(adding, winner).ours.size_after == 1 << 56
  expect adding.transform(adding.insert(['y']), winner) fails TooLong {}
  expect adding.insert(['y']).transform(adding.insert(['z']), winner) fails TooLong {}

  full = Edit().retain((1 << 56) - 2).insert(chars("xy"))
  expect full.transform(Edit().retain((1 << 56) - 2), winner).ours.size_after == 1 << 56
}

test "both orders give what the model expects" (start: List<Labels>, a: List<Move>, b: List<Move>) {
  cells = cells_with(start)
  winning = change_for(cells.size, a, 1)
  losing = change_for(cells.size, b, 2)
  expected = model.merge(winning.steps, losing.steps, cells)
  after = winning.transform(losing, :ours)

  expect model.apply(after.theirs.steps, model.apply(winning.steps, cells)) == expected
  expect model.apply(after.ours.steps, model.apply(losing.steps, cells)) == expected
  expect sequence_of(cells).apply(winning).apply(after.theirs) == sequence_of(expected)
  expect Change.of(after.ours.steps) == after.ours and Change.of(after.theirs.steps) == after.theirs

  // The other person makes the call the other way round.
  mirrored = losing.transform(winning, :theirs)
  expect mirrored.ours == after.theirs and mirrored.theirs == after.ours
}

test "nobody's work is lost" (start: List<Labels>, a: List<Move>, b: List<Move>, winner: Side) {
  original = sequence_of(cells_with(start))
  ours = change_for(start.size, a, 1)
  theirs = change_for(start.size, b, 2)
  here = original.apply(ours)
  there = original.apply(theirs)
  both = here.apply(ours.transform(theirs, winner).theirs).elements()

  // Each person still sees their own elements in order, apart from those that the other deleted.
  for (own, other) in [(here.elements(), there.elements()), (there.elements(), here.elements())] {
    expect both.filter(id => own.has(id)) == own.filter(id => id >= start.size or other.has(id))
    expect both.all(id => id >= start.size or own.has(id))
  }
}
