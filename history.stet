part of changeset

// The actions that a client can undo, or those that it can redo, oldest first.
//
// Other people's changes are only noted as they arrive, and an action's reversal is transformed
// past them when it's needed. So an entry takes no longer for a long history.
type History<T: Copy + Owned, K: Key + Copy + Owned, V: Equal + Copy + Owned> {
  actions: List<Action<T, K, V>> = [],

  // One for each of the last few actions, which can still vanish without a trace. An action loses
  // its checkpoint once any of it is given out for sending, or someone else's entry arrives.
  checkpoints: List<Checkpoint<T, K, V>> = [],
}

// What one undo or redo takes back: an edit with those that were joined to it, a redo or an undo.
type Action<T: Copy + Owned, K: Key + Copy + Owned, V: Equal + Copy + Owned> {
  // The change that reverses it.
  reversal: Changeset<T, K, V>,

  // What others did from then until the next action. Their changes are kept apart, since composing
  // them would move some of their insertions across the action's.
  since: Deque<Changeset<T, K, V>> = Deque(),

  // If others' changes came between its edits, `reversal` reverses only the edits after those, and
  // this reverses the rest. They may have cut it in many pieces, which a join shouldn't visit.
  rest: Changeset<T, K, V>? = none,
}

// What a client had to send just before an action, and for claims, the sequence that it had then.
type Checkpoint<T: Copy + Owned, K: Key + Copy + Owned, V: Equal + Copy + Owned> {
  unsent: Chain<T, K, V>,
  sequence: ProofOnly<Sequence<T, K, V>>,
}

// How to take back an action now. `change` reverses it in the client's sequence, `inverse` would
// make it again, and `checkpoint` is the action's, if it still had one.
type Reversal<T: Copy + Owned, K: Key + Copy + Owned, V: Equal + Copy + Owned> {
  change: Changeset<T, K, V>,
  inverse: Changeset<T, K, V>,
  checkpoint: Checkpoint<T, K, V>?,
}

// Adds an action, given the change that reverses it.
fn History.push(
  edit self,
  take reversal: Changeset<T, K, V>,
  take checkpoint: Checkpoint<T, K, V>,
) {
  claim identical(@checkpoints, old @checkpoints + [old checkpoint])
  claim if (old self).leads_back((old checkpoint).sequence) {
    every after: Sequence<T, K, V> {
      if (old checkpoint).sequence.is_after(after, (old reversal).steps) { @leads_back(after) }
    }
  }

  @actions.push(Action { reversal })
  @checkpoints.push(checkpoint)
}

// Adds an edit to the latest action, given the change that reverses that edit.
fn History.join(edit self, take reversal: Changeset<T, K, V>) {
  claim identical(@checkpoints, old @checkpoints)
  claim every before: Sequence<T, K, V> {
    every after: Sequence<T, K, V> {
      if (old self).leads_back(before) and before.is_after(after, (old reversal).steps) {
        @leads_back(after)
      }
    }
  }

  if edit @actions.last() is some(latest) and latest.since.is_empty() {
    latest.reversal = reversal.compose(latest.reversal) catch _ {
      panic("a history's changes fit each other")
    }
  } else {
    // Others' changes came between, so the action is made anew, with its earlier edits as `rest`.
    rest = if @actions.pop() is some(earlier) { @catch_up(earlier) } else { none }
    @actions.push(Action { reversal, rest })
  }
}

// From now on, taking back any of these actions is sent like a new edit.
fn History.drop_checkpoints(edit self) { @checkpoints.clear() }

// Notes someone else's change, as it was applied to the client's sequence.
fn History.note(edit self, theirs: Changeset<T, K, V>) {
  @drop_checkpoints()
  if edit @actions.last() is some(latest) { latest.since.push_back(theirs) }
}

// Pops actions until reversing one would change the sequence, and returns how to reverse that one.
fn History.pop_live(edit self, sequence: Sequence<T, K, V>) -> Reversal<T, K, V>? {
  claim @checkpoints.size <= (old @checkpoints).size
    and identical(@checkpoints[..], (old @checkpoints)[..@checkpoints.size])
  claim if result is some(taken) {
    identical(taken.checkpoint, (old @checkpoints).get(@checkpoints.size))
      or taken.checkpoint is none
  }

  claim if result is some(taken) {
    every after: Sequence<T, K, V> {
      if after.is_after(sequence, taken.change.steps) {
        sequence.is_after(after, taken.inverse.steps)
          and if (old self).leads_back(sequence) {
            @leads_back(after)
              and if taken.checkpoint is some(checkpoint) {
                same_sources(checkpoint.sequence.content.steps, after.content.steps)
              }
          }
      }
    }
  } else if (old self).leads_back(sequence) {
    @leads_back(sequence)
  }

  for _ in 0..@actions.size {
    invariant @checkpoints.size <= (old @checkpoints).size
      and identical(@checkpoints[..], (old @checkpoints)[..@checkpoints.size])
    invariant if (old self).leads_back(sequence) { @leads_back(sequence) }

    (action, checkpoint) = try @pop()
    reversal = @catch_up(action) else continue
    (change, inverse) = effect_and_inverse(reversal, sequence) catch _ {
      panic("a history ends at its sequence")
    }

    if not change.only_retains() { return Reversal { change, inverse, checkpoint } }
  }

  none
}

// Removes the latest action, along with its checkpoint if it has one.
fn History.pop(edit self) -> (Action<T, K, V>, Checkpoint<T, K, V>?)? {
  action = try @actions.pop()
  (action, @checkpoints.pop())
}

// Takes the action that was just removed, and returns the change that reverses it in the client's
// sequence, or none if others have wiped it out. The action before it inherits their changes.
fn History.catch_up(edit self, take action: Action<T, K, V>) -> Changeset<T, K, V>? {
  spec removed = old action

  claim if result is some(change) { removed.others_survive(change, removed.since.size) }
  claim identical(@checkpoints, old @checkpoints) and @actions.size == (old @actions).size
  claim if removed.is_undisturbed() {
    identical(result, if removed.reversal.only_retains() { none } else { some(removed.reversal) })
      and every at, kept in @actions {
        identical(kept.reversal, (old @actions)[at].reversal)
          and kept.is_undisturbed() == (old @actions)[at].is_undisturbed()
      }
  }

  (change, passed) = action.transformed() catch _ {
    panic("a history's changes fit each other, and their elements are all in memory")
  }

  if edit @actions.last() is some(earlier) { earlier.inherit(take action.since, passed) }
  if change.only_retains() { none } else { change }
}

// Transforms the reversal past the others' changes, which win ties, and stops early if nothing is
// left of it. It also returns those that it passed, as they apply after it.
fn Action.transformed(self) -> (Changeset<T, K, V>, List<Changeset<T, K, V>>)
    fails LengthMismatch | TooLong {
  claim if succeeds {
    @others_survive(result.0, result.1.size)
      and (result.1.size == @since.size or result.0.only_retains())
  }

  claim if succeeds and @is_undisturbed() { identical(result.0, @reversal) and result.1.size == 0 }

  var change = if @rest is some(rest) { @reversal.compose(rest) } else { @reversal }
  var passed = List<Changeset<T, K, V>>()
  while passed.size < @since.size and not change.only_retains() {
    invariant passed.size <= @since.size and @others_survive(change, passed.size)
    invariant if @is_undisturbed() { identical(change, @reversal) }

    after = change.transform(@since[passed.size], :theirs)
    change = after.ours
    passed.push(after.theirs)
  }

  (change, passed)
}

// Takes on the others' changes from `since` the next action, which is gone. The first few are
// replaced by `passed`, which read as if that action had never been made. The rest stay in place,
// so that dropping an action doesn't cost a visit to each.
fn Action.inherit(edit self, take since: Deque<Changeset<T, K, V>>, passed: [Changeset<T, K, V>]) {
  for _ in passed { _ = since.pop_front() }
  for theirs in reverse passed {
    if not theirs.only_retains() { since.push_front(theirs) }
  }

  append(edit @since, since)
}

// Moves only the items of the shorter queue, since either may hold a whole session's changes.
fn append<T>(edit queue: Deque<T>, take later: Deque<T>) {
  claim queue.size == (old queue).size + (old later).size

  if later.size <= queue.size {
    while later.pop_front() is some(item) { queue.push_back(item) }
  } else {
    while queue.pop_back() is some(item) { later.push_front(item) }
    queue = later
  }
}

// Joined edits may set an attribute and then set it back. Their undo mustn't set it at all, or it
// could win a tie against someone else's setting. An inverse leaves out what alters nothing, and so
// does the inverse of that.
fn effect_and_inverse<T: Copy + Owned, K: Key + Copy + Owned, V: Equal + Copy + Owned>(
  change: Changeset<T, K, V>,
  sequence: Sequence<T, K, V>,
) -> (Changeset<T, K, V>, Changeset<T, K, V>) fails LengthMismatch {
  claim if succeeds {
    every after: Sequence<T, K, V> {
      after.is_after(sequence, result.0.steps) == after.is_after(sequence, change.steps)
        and if after.is_after(sequence, change.steps) { sequence.is_after(after, result.1.steps) }
    }
  }

  inverse = change.invert(sequence)
  (inverse.invert(sequence.apply(change)), inverse)
}

spec fn Action.is_undisturbed(self) -> Bool { @since.size == 0 and @rest is none }

// Whether reversing the latest actions in turn, from this sequence, leads to each one's checkpoint.
spec fn History.leads_back(self, sequence: Sequence<T, K, V>) -> Bool {
  @checkpoints.size <= @actions.size and every at, checkpoint in @checkpoints {
    action = @actions[@actions.size - @checkpoints.size + at]
    action.is_undisturbed()
      and if at + 1 < @checkpoints.size {
        checkpoint.sequence.is_after(@checkpoints[at + 1].sequence, action.reversal.steps)
      } else {
        checkpoint.sequence.is_after(sequence, action.reversal.steps)
      }
  }
}

// Where an element comes from, and what was done to it, in the first `count` changes of `since`.
spec fn Action.source(self, count: Int, index: Int, key: K) -> Source<T, V> {
  decreases count

  if not 0 < count <= @since.size { return :retained(index, none) }
  latest = source(@since[count - 1].steps, index, key)
  :retained(origin, setting) = latest else return latest
  @source(count - 1, origin, key).then(setting)
}

// Whether a change that follows those keeps all that they inserted, as it is, and overrides none of
// their settings.
spec fn Action.others_survive(self, change: Changeset<T, K, V>, count: Int) -> Bool {
  every key: K {
    (every index in 0..change.size_before {
      retains(change.steps, index) or @source(count, index, key) is :retained(_, _)
    })
      and every index in 0..change.size_after {
        if source(change.steps, index, key) is :retained(origin, some(setting)) {
          @source(count, origin, key) is :retained(_, theirs)
            and identical(theirs else setting, setting)
        }
      }
  }
}
