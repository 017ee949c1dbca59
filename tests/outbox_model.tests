// What one client should send, from just the changes that it's given and returns.
import ./model { Change }
import ./undo_model { Direction, Stacks }

pub data Outbox {
  sent: Change? = none,

  // The edits, undos and redos that are to be sent, in order.
  unsent: List<Change> = [],

  // What `unsent` would be without the action at this place in this stack. Only an action that can
  // still vanish is here.
  without: Map<(Direction, Int), List<Change>> = Map(),
}

// In these two, `stacks` are as the change left them.
pub fn Outbox.edits(edit self, change: Change, is_new_action: Bool, stacks: Stacks) {
  if is_new_action { @without[(:undo, stacks.undos.size - 1)] = @unsent }
  @unsent.push(change)
}

pub fn Outbox.reverses(edit self, change: Change, direction: Direction, stacks: Stacks) {
  (taken, added) = match direction {
    :undo => ((Direction.undo, stacks.undos.size), (Direction.redo, stacks.redos.size - 1))
    :redo => ((Direction.redo, stacks.redos.size), (Direction.undo, stacks.undos.size - 1))
  }

  @without[added] = @unsent
  if @without.get(taken) is some(others) {
    @unsent = others + [Change().retain(change.size_after)]
  } else {
    @unsent.push(change)
  }
}

pub fn Outbox.sends(edit self) -> Change? {
  if @sent is none { self = Outbox { sent: @all_unsent() } }
  @sent
}

// Follows someone else's entry.
pub fn Outbox.hears(edit self, take entry: Change) {
  var own = [@sent, @all_unsent()]
  for edit each in own {
    after = (each else continue).transform(entry, :theirs)
    (each, entry) = (after.ours, after.theirs)
  }

  self = Outbox { sent: own[0], unsent: if own[1] is some(change) { [change] } else { [] } }
}

fn Outbox.all_unsent(self) -> Change? {
  var all = try @unsent.first()
  for change in @unsent[1..] { all = all.compose(change) }
  all
}
