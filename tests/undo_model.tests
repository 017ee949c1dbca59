// Two ways to judge one client's undo and redo, from just the changes that it's given and returns.
import ./model { Cell, Change, Label, Labeled, cells_of }

pub type Direction = undo | redo

// The rules, done plainly: every action is transformed as each change arrives.
pub data Stacks { undos: List<Change> = [], redos: List<Change> = [], may_join: Bool = false }

pub fn Stacks.edits(edit self, before: Labeled, change: Change, join: Bool) {
  var inverse = change.invert(before)
  if join and @may_join and @undos.pop() is some(earlier) { inverse = inverse.compose(earlier) }
  self = Stacks { undos: @undos + [inverse], may_join: true }
}

pub fn Stacks.hears(edit self, change: Change) {
  pass_through(edit @undos, change)
  pass_through(edit @redos, change)
}

fn pass_through(edit stack: List<Change>, take change: Change) {
  for at in reverse 0..stack.size {
    after = change.transform(stack[at], :ours)
    (change, stack[at]) = (after.ours, after.theirs)
  }
}

// Returns the sequence that an undo or a redo should leave, or none if it should find nothing.
pub fn Stacks.reverses(edit self, before: Labeled, direction: Direction) -> Labeled? {
  loop {
    reversal = try if direction == :undo { @undos.pop() } else { @redos.pop() }
    after = before.apply(reversal)
    if after == before and reversal.steps.all(each => each is :retain(_, _)) { continue }
    inverse = reversal.invert(before)
    if direction == :undo { @redos.push(inverse) } else { @undos.push(inverse) }
    @may_join = false
    return after
  }
}

// The harm that an undo must never do. This has a Mark for each element of the client's sequence,
// and knows nothing of actions or of transforming.
pub type Marks { marks: List<Mark> }

// Once someone else has set a label, it may only have their value or one that I've given it since.
type Mark { is_mine: Bool, allowed: Map<Label, List<Bool?>> = Map() }

pub type Cause = their_change | my_edit | my_undo | my_redo

pub fn Marks.new(size: Size) -> Marks {
  Marks { marks: List.filled(size, Mark { is_mine: false }) }
}

// Follows a change, given the sequence that it led to.
pub fn Marks.follow(edit self, change: Change, after: Labeled, cause: Cause) {
  cells = cells_of(after)
  var made = List<Mark>(), at = 0
  for step in change.steps {
    match step {
      :retain(count, patch) => {
        for mark in @marks[at..at + count] {
          made.push(mark.relabeled(patch.keys(), cells[made.size], cause))
        }

        at += count
      }
      :insert(ids, _) => for _ in ids {
        mark = Mark { is_mine: cause != :their_change }
        made.push(mark.relabeled(Label.all, cells[made.size], cause))
      }
      :delete(count) => {
        if cause == :my_undo { expect @marks[at..at + count].all(mark => mark.is_mine) }
        at += count
      }
    }
  }

  @marks = made
}

fn Mark.relabeled(take self, labels: [Label], cell: Cell, cause: Cause) -> Mark {
  for label in labels {
    value: Bool? = cell.labels.get(label)
    if cause == :their_change {
      @allowed[label] = [value]
    } else if edit @allowed.get(label) is some(values) {
      if cause == :my_edit { values.push(value) } else { expect values.has(value) }
    }
  }

  self
}
