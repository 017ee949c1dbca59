part of changeset

// Returns the change that undoes this one. `original` is the sequence that this one was applied to,
// which has the deleted elements and the old attributes. It fails if that's the wrong size, but
// can't tell it from another sequence of the same size.
pub fn Changeset.invert(self, original: Sequence<T, K, V>) -> Changeset<T, K, V>
    fails LengthMismatch {
  claim fails == (@size_before != original.size())
  claim if succeeds {
    result.size_before == @size_after and result.size_after == @size_before
  }

  claim if succeeds {
    restores(result.steps, @steps, original.content.steps, @size_before)
  }

  // Deleting everything and inserting the original would restore it too, but merged with someone
  // else's change, that would wipe out their work.
  claim if succeeds {
    undoes_no_more(result.steps, @steps, original.content.steps, @size_before)
  }

  claim never panics
  claim terminates

  @check_fits(original.size())

  // Both readers stay at the same place in the original.
  var runs = Reader { steps: original.content.steps }, change = Reader { steps: @steps }
  var inverse = Changeset<T, K, V>.new()
  var patches = Blend(:undoing, original.content.steps, @steps)
  loop {
    invariant runs.produced() == change.consumed()
    invariant inverse.size_before == change.produced() and inverse.size_after == change.consumed()
    invariant patches.is_for(:undoing, original.content.steps, @steps)
    invariant patches.describes(inverse.steps)
    invariant restores(inverse.steps, @steps, original.content.steps, inverse.size_after)
    invariant undoes_no_more(inverse.steps, @steps, original.content.steps, inverse.size_after)
    decreases runs.steps.size - runs.index + change.steps.size - change.index

    match (runs.peek(), change.peek()) {
      (_, :insert(elements, _)) => {
        inverse.add_delete(elements.size)
        change.advance(elements.size)
      }
      (:insert(_, _), :retain(_, _)) => {
        patches.move_to(runs.index, change.index)
        count = advance_together(edit runs, edit change)
        inverse.add_blended_retain(count, edit patches)
      }
      (:insert(elements, attributes), :delete(_)) => {
        count = advance_together(edit runs, edit change)
        inverse.add_insert(elements[..count], attributes)
      }
      (:end, :end) => return inverse
      else => panic("a sequence has only insertions, and ends with a change that fits it")
    }
  }
}
