part of changeset

pub type Side = ours | theirs

// Two concurrent changes, each rewritten to be applied after the other one's original.
pub data Transformed<T: Copy + Owned, K: Key + Copy + Owned, V: Equal + Copy + Owned> {
  ours: Changeset<T, K, V>,
  theirs: Changeset<T, K, V>,
}

// Transforms our change and theirs, which were made to the same sequence. Applying ours and then
// `result.theirs` gives the same sequence as applying theirs and then `result.ours`.
//
// Where both insert at one place, the winner's elements come first. Where both set or clear one
// attribute of an element, the winner's setting stands. If each person makes this call for
// themselves, one has to pass `:ours` and the other `:theirs`.
pub fn Changeset.transform(self, theirs: Changeset<T, K, V>, winner: Side) -> Transformed<T, K, V>
    fails LengthMismatch | TooLong {
  claim (fails LengthMismatch) == (theirs.size_before != @size_before)
  claim if fails TooLong { @size_after + theirs.size_after > max_size }
  claim if succeeds {
    result.ours.size_before == theirs.size_after
      and result.theirs.size_before == @size_after
      and result.ours.size_after == result.theirs.size_after
  }

  claim if succeeds {
    converge(@steps, result.theirs.steps, theirs.steps, result.ours.steps, result.ours.size_after)
  }

  // Neither side loses an element to the merge, unless the other side deleted it.
  claim if succeeds {
    spares(result.theirs.steps, @steps, theirs.steps, 0)
      and spares(result.ours.steps, theirs.steps, @steps, 0)
  }

  // Both sides' attributes reach the result, and the winner's stand where they conflict.
  claim if succeeds {
    match winner {
      :ours => merges_attributes(@steps, result.theirs.steps, theirs.steps, result.ours.steps)
      :theirs => merges_attributes(theirs.steps, result.ours.steps, @steps, result.theirs.steps)
    }
  }

  // Every insertion stays at its place, and the winner's come first where both insert at one.
  claim if succeeds {
    match winner {
      :ours => merges_in_order(@steps, result.theirs.steps, theirs.steps, result.ours.steps)
      :theirs => merges_in_order(theirs.steps, result.ours.steps, @steps, result.theirs.steps)
    }
  }

  // Whatever those two rules say, nobody's typing is split up, and the winner's work isn't altered.
  claim if succeeds {
    keeps_together(result.theirs.steps, @steps) and keeps_together(result.ours.steps, theirs.steps)
  }

  claim if succeeds {
    match winner {
      :ours => overrides_nothing(result.theirs.steps, @steps)
      :theirs => overrides_nothing(result.ours.steps, theirs.steps)
    }
  }

  // Neither change picks up a setting from the other, which it could impose on a later change.
  claim if succeeds {
    sets_only_its_own(result.ours.steps, @steps, result.theirs.steps)
      and sets_only_its_own(result.theirs.steps, theirs.steps, result.ours.steps)
  }

  claim never panics
  claim terminates

  theirs.check_fits(@size_before)

  match winner {
    :ours => {
      (winning, losing) = transform_pair(self, theirs)
      proof what_a_merge_does(
        @steps,
        losing.steps,
        theirs.steps,
        winning.steps,
        3 * @size_before + 1,
      )
      proof order_keeps_together(@steps, losing.steps, theirs.steps, winning.steps)
      Transformed { ours: winning, theirs: losing }
    }
    :theirs => {
      (winning, losing) = transform_pair(theirs, self)
      proof what_a_merge_does(
        theirs.steps,
        losing.steps,
        @steps,
        winning.steps,
        3 * @size_before + 1,
      )
      proof order_keeps_together(theirs.steps, losing.steps, @steps, winning.steps)
      Transformed { ours: losing, theirs: winning }
    }
  }
}

// Returns the winner's change as it applies after the loser's, and then the reverse.
fn transform_pair<T: Copy + Owned, K: Key + Copy + Owned, V: Equal + Copy + Owned>(
  winning: Changeset<T, K, V>,
  losing: Changeset<T, K, V>,
) -> (Changeset<T, K, V>, Changeset<T, K, V>) fails TooLong {
  require winning.size_before == losing.size_before
  claim if fails { winning.size_after + losing.size_after > max_size }
  claim if succeeds {
    result.0.size_before == losing.size_after
      and result.1.size_before == winning.size_after
      and result.0.size_after == result.1.size_after
  }

  claim if succeeds {
    is_merged(
      winning.steps,
      result.1.steps,
      losing.steps,
      result.0.steps,
      3 * winning.size_before + 1,
    )
  }

  // Both readers stay at the same place in the sequence that the changes were made to.
  var winner = Reader { steps: winning.steps }, loser = Reader { steps: losing.steps }
  var new_winning = Changeset<T, K, V>.new(), new_losing = Changeset<T, K, V>.new()

  // The winner's settings all stand, so they're blended with nothing.
  var winning_patches = Blend(:in_turn, winning.steps, [])
  var losing_patches = Blend(:uncontested, losing.steps, winning.steps)
  loop {
    invariant identical(winner.steps, winning.steps) and identical(loser.steps, losing.steps)
    invariant winning_patches.is_for(:in_turn, winning.steps, [])
    invariant losing_patches.is_for(:uncontested, losing.steps, winning.steps)
    invariant winning_patches.describes(new_winning.steps)
    invariant losing_patches.describes(new_losing.steps)
    invariant winner.consumed() == loser.consumed()
    invariant new_winning.size_before == loser.produced()
      and new_losing.size_before == winner.produced()
    invariant new_winning.size_after
      == new_losing.size_after
      <= winner.produced() + loser.produced()
    invariant is_merged(
      winning.steps,
      new_losing.steps,
      losing.steps,
      new_winning.steps,
      winner.next_rank(),
    )
    decreases winner.steps.size - winner.index + loser.steps.size - loser.index

    spec earlier_winning = new_winning.steps
    spec earlier_losing = new_losing.steps
    spec start = new_winning.size_after
    spec earlier_rank = winner.next_rank()
    match (winner.peek(), loser.peek()) {
      // This arm has to be first, for the winner's insertions to come before the loser's.
      (:insert(elements, attributes), _) => {
        check_size(new_winning.size_after + elements.size)
        new_winning.add_insert(elements, attributes)
        new_losing.add_retain(elements.size, Map())
        winner.advance(elements.size)
        prove lines_up(winning.steps, new_losing.steps, losing.steps, new_winning.steps, start)
      }
      (_, :insert(elements, attributes)) => {
        check_size(new_winning.size_after + elements.size)
        new_winning.add_retain(elements.size, Map())
        new_losing.add_insert(elements, attributes)
        loser.advance(elements.size)
        prove lines_up(winning.steps, new_losing.steps, losing.steps, new_winning.steps, start)
      }
      (:retain(_, winning_patch), :retain(_, losing_patch)) => {
        winning_patches.move_to(winner.index, 0)
        losing_patches.move_to(loser.index, winner.index)
        prove winning_patches.describes(new_winning.steps)
        prove losing_patches.describes(new_losing.steps)
        prove same_entries(winning_patches.patch, winning_patch)
        prove every key: K {
          identical(
            losing_patches.patch.get(key),
            if winning_patch.get(key) is none { losing_patch.get(key) } else { none },
          )
        }

        count = advance_together(edit winner, edit loser)
        check_size(new_winning.size_after + count)
        new_winning.add_blended_retain(count, edit winning_patches)
        new_losing.add_blended_retain(count, edit losing_patches)
        prove lines_up(winning.steps, new_losing.steps, losing.steps, new_winning.steps, start)
      }
      (:delete(_), :retain(_, _)) =>
        new_winning.add_delete(advance_together(edit winner, edit loser))
      (:retain(_, _), :delete(_)) =>
        new_losing.add_delete(advance_together(edit winner, edit loser))
      (:delete(_), :delete(_)) => _ = advance_together(edit winner, edit loser)
      (:end, :end) => return (new_winning, new_losing)
      (:end, _) | (_, :end) => panic("changes to the same sequence end together")
    }

    proof merge_goes_on(
      winning.steps,
      new_losing.steps,
      losing.steps,
      new_winning.steps,
      winner.next_rank(),
      earlier_losing,
      earlier_winning,
      earlier_rank,
    )
  }
}
