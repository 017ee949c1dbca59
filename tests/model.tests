// A slow, plain model of what steps do, one element at a time, and ways to generate changes for it.
// `apply` and `merge` call nothing in the package.
import changeset { Changeset, Sequence, Setting, Step }

// With so few keys and values, random changes often conflict.
pub type Label = genre | mood
pub type Labels = Map<Label, Bool>

// Each element is a number that's inserted only once, so a test can tell where it came from.
pub data Cell { id: Int, labels: Labels }
pub type Labeled = Sequence<Int, Label, Bool>
pub type Change = Changeset<Int, Label, Bool>

pub fn apply(steps: [Step<Int, Label, Bool>], cells: [Cell]) -> List<Cell> {
  var made = List<Cell>(), at = 0
  for step in steps {
    match step {
      :retain(count, patch) => {
        for cell in cells[at..at + count] { made.push(relabeled(cell, patch)) }
        at += count
      }
      :insert(ids, labels) => for id in ids { made.push(Cell { id, labels }) }
      :delete(count) => at += count
    }
  }

  if at != cells.size { panic("the steps cover {at} of {cells.size} cells") }
  made
}

// What two concurrent changes should make between them.
pub fn merge(
  winner: [Step<Int, Label, Bool>],
  loser: [Step<Int, Label, Bool>],
  cells: [Cell],
) -> List<Cell> {
  var made = List<Cell>()
  for at in 0..=cells.size {
    made += inserted_at(winner, at) + inserted_at(loser, at)
    if patch_at(winner, at) is some(winning) and patch_at(loser, at) is some(losing) {
      made.push(relabeled(relabeled(cells[at], losing), winning))
    }
  }

  made
}

fn inserted_at(steps: [Step<Int, Label, Bool>], place: Int) -> List<Cell> {
  var inserted = List<Cell>(), at = 0
  for step in steps {
    match step {
      :retain(count, _) | :delete(count) => at += count
      :insert(ids, labels) => if at == place { inserted += ids.map(id => Cell { id, labels }) }
    }
  }

  inserted
}

// This is none unless the steps retain an element at that place.
fn patch_at(steps: [Step<Int, Label, Bool>], place: Int) -> Map<Label, Setting<Bool>>? {
  var at = 0
  for step in steps {
    if step is :retain(count, patch) and at <= place < at + count { return patch }
    if step is :retain(count, _) | :delete(count) { at += count }
  }

  none
}

fn relabeled(cell: Cell, patch: Map<Label, Setting<Bool>>) -> Cell {
  var labels = Labels()
  for label in Label.all {
    match patch.get(label) {
      some(:set(value)) => labels[label] = value
      some(:clear) => {}
      none => if cell.labels.get(label) is some(value) { labels[label] = value }
    }
  }

  Cell { id: cell.id, labels }
}

pub type Count = Int where 0 <= it <= 4

// A step that hasn't been fitted to a sequence yet.
pub type Move =
  | skip(Count)
  | relabel(Count, Map<Label, Setting<Bool>>)
  | add(Count, Labels)
  | remove(Count)

pub fn cells_with(labels: [Labels]) -> List<Cell> {
  List.filled_by(labels.size, id => Cell { id, labels: labels[id] })
}

// Makes steps for a sequence of this size, which needn't be in the normal form. The ids that they
// insert start at `author` million.
pub fn steps_for(size: Size, moves: [Move], author: Int) -> List<Step<Int, Label, Bool>> {
  var steps = List<Step<Int, Label, Bool>>(), left = size, next_id = author * 1_000_000
  for move in moves {
    step: Step<Int, Label, Bool> = match move {
      :skip(count) => :retain(min(count, left), Map())
      :relabel(count, patch) => :retain(min(count, left), patch)
      :add(count, labels) => :insert(List.filled_by(count, i => next_id + i), labels)
      :remove(count) => :delete(min(count, left))
    }

    match step {
      :retain(count, _) | :delete(count) => left -= count
      :insert(ids, _) => next_id += ids.size
    }

    steps.push(step)
  }

  steps + [:retain(left, Map())]
}

pub fn change_for(size: Size, moves: [Move], author: Int) -> Change {
  Change.of(steps_for(size, moves, author))
}

pub fn sequence_of(cells: [Cell]) -> Labeled {
  Labeled().apply(Change.of(cells.map(cell => :insert([cell.id], cell.labels))))
}

pub fn cells_of(sequence: Labeled) -> List<Cell> {
  sequence.runs().flat_map(run => run.elements.map(id => Cell { id, labels: run.attributes }))
}
