part of changeset

// Returns one change that does what this one and then `next` do. It fails unless `next` is for a
// sequence of the size that this one makes.
pub fn Changeset.compose(self, next: Changeset<T, K, V>) -> Changeset<T, K, V>
    fails LengthMismatch {
  claim fails == (next.size_before != @size_after)
  claim if succeeds {
    result.size_before == @size_before and result.size_after == next.size_after
  }

  claim if succeeds {
    composes(result.steps, @steps, next.steps, result.size_after)
  }

  claim never panics
  claim terminates

  next.check_fits(@size_after)

  // Both readers stay at the same place in the sequence that lies between the two changes.
  var first = Reader { steps: @steps }, second = Reader { steps: next.steps }
  var both = Changeset<T, K, V>.new()
  var patches = Blend(:in_turn, @steps, next.steps)
  var values = Blend(:applied, @steps, next.steps)
  loop {
    invariant first.produced() == second.consumed()
    invariant both.size_before == first.consumed() and both.size_after == second.produced()
    invariant patches.is_for(:in_turn, @steps, next.steps)
    invariant values.is_for(:applied, @steps, next.steps)
    invariant patches.describes(both.steps) and values.describes(both.steps)
    invariant composes(both.steps, @steps, next.steps, both.size_after)
    decreases first.steps.size - first.index + second.steps.size - second.index

    match (first.peek(), second.peek()) {
      (:delete(count), _) => {
        both.add_delete(count)
        first.advance(count)
      }
      (_, :insert(elements, attributes)) => {
        both.add_insert(elements, attributes)
        second.advance(elements.size)
      }
      (:retain(_, _), :retain(_, _)) => {
        patches.move_to(first.index, second.index)
        count = advance_together(edit first, edit second)
        both.add_blended_retain(count, edit patches)
      }
      (:retain(_, _), :delete(_)) => both.add_delete(advance_together(edit first, edit second))
      (:insert(elements, _), :retain(_, _)) => {
        values.move_to(first.index, second.index)
        count = advance_together(edit first, edit second)
        both.add_blended_insert(elements[..count], edit values)
      }
      (:insert(_, _), :delete(_)) => _ = advance_together(edit first, edit second)
      (:end, :end) => return both
      (:end, _) | (_, :end) => panic("changes whose lengths fit end together")
    }
  }
}
