part of changeset

// A client's undo steps or its redo steps, oldest first.
//
// Other people's changes are only noted as they arrive, and a step is transformed past them when
// it's taken. So an entry takes no longer for a long history.
type History<T: Copy + Owned, K: Key + Copy + Owned, V: Equal + Copy + Owned> {
  steps: List<Reversal<T, K, V>> = [],

  // These are for the last few steps, which nobody else need ever know of.
  drafts: List<Draft<T, K, V>> = [],
}

// A step is a draft until any of it is given out for sending, or someone else's entry arrives. This
// has what the client had to send before it, and for claims, the sequence that it had then.
type Draft<T: Copy + Owned, K: Key + Copy + Owned, V: Equal + Copy + Owned> {
  unsent: Chain<T, K, V>,
  sequence: ProofOnly<Sequence<T, K, V>>,
}

// `change` reverses a step, and `since` is what others did from then until the next step. Those are
// kept apart, since composing them would move some of their insertions across the step's.
type Reversal<T: Copy + Owned, K: Key + Copy + Owned, V: Equal + Copy + Owned> {
  change: Changeset<T, K, V>,
  since: Deque<Changeset<T, K, V>> = Deque(),

  // If others' changes came between the step's edits, `change` reverses only the edits after those,
  // and this reverses the rest. They may have cut it in many pieces, which a join shouldn't visit.
  rest: Changeset<T, K, V>? = none,
}

// The change that reverses a step in the client's sequence, its inverse, and its draft, if any.
type Taken<T: Copy + Owned, K: Key + Copy + Owned, V: Equal + Copy + Owned> {
  change: Changeset<T, K, V>,
  inverse: Changeset<T, K, V>,
  draft: Draft<T, K, V>?,
}

fn History.push(edit self, take change: Changeset<T, K, V>, take draft: Draft<T, K, V>) {
  claim identical(@drafts, old @drafts + [old draft])
  claim if (old self).leads_back((old draft).sequence) {
    every after: Sequence<T, K, V> {
      if (old draft).sequence.is_after(after, (old change).steps) { @leads_back(after) }
    }
  }

  @steps.push(Reversal { change })
  @drafts.push(draft)
}

// Adds a change to the latest step, so that it's applied first when that step is reversed.
fn History.join(edit self, take change: Changeset<T, K, V>) {
  claim identical(@drafts, old @drafts)
  claim every before: Sequence<T, K, V> {
    every after: Sequence<T, K, V> {
      if (old self).leads_back(before) and before.is_after(after, (old change).steps) {
        @leads_back(after)
      }
    }
  }

  if edit @steps.last() is some(latest) and latest.since.is_empty() {
    latest.change = change.compose(latest.change) catch _ {
      panic("a history's changes fit each other")
    }
  } else {
    rest = @pop()
    @steps.push(Reversal { change, rest })
  }
}

// Makes the drafts ordinary steps, whose reversals are sent like any edit.
fn History.seal(edit self) { @drafts.clear() }

// Notes someone else's change, as it was applied to the client's sequence.
fn History.note(edit self, theirs: Changeset<T, K, V>) {
  @seal()
  if edit @steps.last() is some(latest) { latest.since.push_back(theirs) }
}

// Removes the latest step, and returns the change that reverses it in the client's sequence. It's
// none if there's no step, or others have wiped it out.
fn History.pop(edit self) -> Changeset<T, K, V>? {
  claim if result is some(change) {
    (old @steps).last() is some(step) and step.others_survive(change, step.since.size)
  }

  claim identical(@drafts, old @drafts) and @steps.size == max((old @steps).size - 1, 0)
  claim if (old @steps).last() is some(step) and step.is_undisturbed() {
    identical(result, if step.change.only_retains() { none } else { some(step.change) })
      and every at, kept in @steps {
        identical(kept.change, (old @steps)[at].change)
          and kept.is_undisturbed() == (old @steps)[at].is_undisturbed()
      }
  }

  var latest = try @steps.pop()
  (change, passed) = latest.catch_up() catch _ {
    panic("a history's changes fit each other, and their elements are all in memory")
  }

  // Their changes now read as if this step had never been made, so they follow the one before. The
  // ones that weren't passed stay in place, so that dropping a step doesn't cost a visit to each.
  if edit @steps.last() is some(earlier) {
    for _ in passed { _ = latest.since.pop_front() }
    for theirs in reverse passed {
      if not theirs.only_retains() { latest.since.push_front(theirs) }
    }

    append(edit earlier.since, take latest.since)
  }

  if change.only_retains() { none } else { change }
}

// Moves only the items of the shorter queue, since either may hold a whole session's changes.
fn append<T>(edit queue: Deque<T>, take later: Deque<T>) {
  claim queue.size == (old queue).size + (old later).size

  if later.size <= queue.size {
    while later.pop_front() is some(item) { queue.push_back(item) }
  } else {
    while queue.pop_back() is some(item) { later.push_front(item) }
    queue = later
  }
}

// Transforms the change past the others', which win ties, and stops early if nothing is left of it.
// It also returns those that it passed, as they apply after it.
fn Reversal.catch_up(self) -> (Changeset<T, K, V>, List<Changeset<T, K, V>>)
    fails LengthMismatch | TooLong {
  claim if succeeds {
    @others_survive(result.0, result.1.size)
      and (result.1.size == @since.size or result.0.only_retains())
  }

  claim if succeeds and @is_undisturbed() { identical(result.0, @change) and result.1.size == 0 }

  var change = if @rest is some(rest) { @change.compose(rest) } else { @change }
  var passed = List<Changeset<T, K, V>>()
  while passed.size < @since.size and not change.only_retains() {
    invariant passed.size <= @since.size and @others_survive(change, passed.size)
    invariant if @is_undisturbed() { identical(change, @change) }

    after = change.transform(@since[passed.size], :theirs)
    change = after.ours
    passed.push(after.theirs)
  }

  (change, passed)
}

// Pops steps until one would change the sequence.
fn History.pop_live(edit self, sequence: Sequence<T, K, V>) -> Taken<T, K, V>? {
  claim @drafts.size <= (old @drafts).size and identical(@drafts[..], (old @drafts)[..@drafts.size])
  claim if result is some(taken) {
    identical(taken.draft, (old @drafts).get(@drafts.size)) or taken.draft is none
  }

  claim if result is some(taken) {
    every after: Sequence<T, K, V> {
      if after.is_after(sequence, taken.change.steps) {
        sequence.is_after(after, taken.inverse.steps)
          and if (old self).leads_back(sequence) {
            @leads_back(after)
              and if taken.draft is some(draft) {
                same_sources(draft.sequence.content.steps, after.content.steps)
              }
          }
      }
    }
  } else if (old self).leads_back(sequence) {
    @leads_back(sequence)
  }

  while not @steps.is_empty() {
    invariant @drafts.size <= (old @drafts).size
      and identical(@drafts[..], (old @drafts)[..@drafts.size])
    invariant if (old self).leads_back(sequence) { @leads_back(sequence) }

    draft = @drafts.pop()
    reversal = @pop() else continue
    (change, inverse) = effect_and_inverse(reversal, sequence) catch _ {
      panic("a history ends at its sequence")
    }

    if not change.only_retains() { return Taken { change, inverse, draft } }
  }

  none
}

// Joined edits may set an attribute and then set it back. Their undo mustn't set it at all, or it
// could win a tie against someone else's setting. An inverse leaves out what alters nothing, and so
// does the inverse of that.
fn effect_and_inverse<T: Copy + Owned, K: Key + Copy + Owned, V: Equal + Copy + Owned>(
  change: Changeset<T, K, V>,
  sequence: Sequence<T, K, V>,
) -> (Changeset<T, K, V>, Changeset<T, K, V>) fails LengthMismatch {
  claim if succeeds {
    every after: Sequence<T, K, V> {
      after.is_after(sequence, result.0.steps) == after.is_after(sequence, change.steps)
        and if after.is_after(sequence, change.steps) { sequence.is_after(after, result.1.steps) }
    }
  }

  inverse = change.invert(sequence)
  (inverse.invert(sequence.apply(change)), inverse)
}

spec fn Reversal.is_undisturbed(self) -> Bool { @since.size == 0 and @rest is none }

// Whether reversing the drafts in turn, from this sequence, gives the sequence from before each.
spec fn History.leads_back(self, sequence: Sequence<T, K, V>) -> Bool {
  @drafts.size <= @steps.size and every at, draft in @drafts {
    step = @steps[@steps.size - @drafts.size + at]
    step.is_undisturbed()
      and if at + 1 < @drafts.size {
        draft.sequence.is_after(@drafts[at + 1].sequence, step.change.steps)
      } else {
        draft.sequence.is_after(sequence, step.change.steps)
      }
  }
}

// Where an element comes from, and what was done to it, in the first `count` changes of `since`.
spec fn Reversal.source(self, count: Int, index: Int, key: K) -> Source<T, V> {
  decreases count

  if not 0 < count <= @since.size { return :retained(index, none) }
  latest = source(@since[count - 1].steps, index, key)
  :retained(origin, setting) = latest else return latest
  @source(count - 1, origin, key).then(setting)
}

// Whether a change that follows those keeps all that they inserted, as it is, and overrides none of
// their settings.
spec fn Reversal.others_survive(self, change: Changeset<T, K, V>, count: Int) -> Bool {
  every key: K {
    (every index in 0..change.size_before {
      retains(change.steps, index) or @source(count, index, key) is :retained(_, _)
    })
      and every index in 0..change.size_after {
        if source(change.steps, index, key) is :retained(origin, some(setting)) {
          @source(count, origin, key) is :retained(_, theirs)
            and identical(theirs else setting, setting)
        }
      }
  }
}
