import changeset { Anchor, BadPosition }
import ./model { Labels, Move, cells_with, change_for }
import ./text { Edit, chars }

fn positions(change: Edit, anchor: Anchor) -> List<Size> {
  List.filled_by(change.size_before + 1, position => change.map_position(position, anchor))
}

test "the anchor decides which side of an insertion a cursor goes" {
  change = Edit().retain(1).insert(chars("xy")).retain(1)
  expect positions(change, :left) == [0, 1, 4] and positions(change, :right) == [0, 3, 4]
}

test "a cursor in a replaced range goes to one end of the replacement" {
  change = Edit().retain(1).delete(2).insert(chars("xyz")).retain(1)
  expect positions(change, :left) == [0, 1, 1, 1, 5]
    and positions(change, :right) == [0, 4, 4, 4, 5]
}

test "a position outside the sequence is refused" {
  position = each(Int.min_value(), -1, 3, Int.max_value())
  expect Edit().retain(2).map_position(position, each(Anchor.all)) fails BadPosition {
    position,
    size: 2,
  }
}

test "a cursor stays next to the nearest element that's retained" (size: u8, moves: List<Move>) {
  change = change_for(size, moves, 1)

  // An original element's id is its old index.
  ids = model.apply(change.steps, cells_with(List.filled(size, Labels()))).map(cell => cell.id)
  for position in 0..=Int(size) {
    left = ids.find_last_where(id => id < position)
    right = ids.find_where(id => position <= id < size)
    expect change.map_position(position, :left) == (left.map(index => index + 1) else 0)
    expect change.map_position(position, :right) == (right else ids.size)
  }
}
