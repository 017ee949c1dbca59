part of changeset

pub type Side = ours | theirs

// Two concurrent changes, each rewritten to be applied after the other one's original.
pub data Transformed<T: Copy + Owned, K: Key + Copy + Owned, V: Equal + Copy + Owned> {
  ours: Changeset<T, K, V>,
  theirs: Changeset<T, K, V>,
}

// Transforms our change and theirs, which were made to the same sequence. Applying ours and then
// `result.theirs` gives the same sequence as applying theirs and then `result.ours`.
//
// Where both insert at one place, the winner's elements come first. Where both set or clear one
// attribute of an element, the winner's setting stands. If each person makes this call for
// themselves, one has to pass `:ours` and the other `:theirs`.
pub fn Changeset.transform(self, theirs: Changeset<T, K, V>, winner: Side) -> Transformed<T, K, V>
    fails LengthMismatch | TooLong {
  claim (fails LengthMismatch) == (theirs.size_before != @size_before)
  claim if fails TooLong { @size_after + theirs.size_after > max_size }
  claim if succeeds {
    result.ours.size_before == theirs.size_after
      and result.theirs.size_before == @size_after
      and result.ours.size_after == result.theirs.size_after
  }

  claim if succeeds {
    converge(@steps, result.theirs.steps, theirs.steps, result.ours.steps, result.ours.size_after)
  }

  // Neither side loses an element to the merge, unless the other side deleted it.
  claim if succeeds {
    spares(result.theirs.steps, @steps, theirs.steps, @size_after)
      and spares(result.ours.steps, theirs.steps, @steps, theirs.size_after)
  }

  // Both sides' attributes reach the result, and the winner's stand where they conflict.
  claim if succeeds {
    match winner {
      :ours => merges_attributes(@steps, result.theirs.steps, theirs.steps, result.ours.steps)
      :theirs => merges_attributes(theirs.steps, result.ours.steps, @steps, result.theirs.steps)
    }
  }

  // Every insertion stays at its place, and the winner's come first where both insert at one.
  claim if succeeds {
    match winner {
      :ours => merges_in_order(@steps, result.theirs.steps, theirs.steps, result.ours.steps)
      :theirs => merges_in_order(theirs.steps, result.ours.steps, @steps, result.theirs.steps)
    }
  }

  // Whatever those two rules say, nobody's typing is split up, and the winner's work isn't altered.
  claim if succeeds {
    keeps_together(result.theirs.steps, @steps) and keeps_together(result.ours.steps, theirs.steps)
  }

  claim if succeeds {
    match winner {
      :ours => overrides_nothing(result.theirs.steps, @steps)
      :theirs => overrides_nothing(result.ours.steps, theirs.steps)
    }
  }

  claim never panics
  claim terminates

  theirs.check_fits(@size_before)

  match winner {
    :ours => {
      (winning, losing) = transform_pair(self, theirs)
      proof order_keeps_together(@steps, losing.steps, theirs.steps, winning.steps)
      Transformed { ours: winning, theirs: losing }
    }
    :theirs => {
      (winning, losing) = transform_pair(theirs, self)
      proof order_keeps_together(theirs.steps, losing.steps, @steps, winning.steps)
      Transformed { ours: losing, theirs: winning }
    }
  }
}

// Returns the winner's change as it applies after the loser's, and then the reverse.
fn transform_pair<T: Copy + Owned, K: Key + Copy + Owned, V: Equal + Copy + Owned>(
  winning: Changeset<T, K, V>,
  losing: Changeset<T, K, V>,
) -> (Changeset<T, K, V>, Changeset<T, K, V>) fails TooLong {
  require winning.size_before == losing.size_before
  claim if fails { winning.size_after + losing.size_after > max_size }
  claim if succeeds {
    result.0.size_before == losing.size_after
      and result.1.size_before == winning.size_after
      and result.0.size_after == result.1.size_after
  }

  claim if succeeds {
    converge(winning.steps, result.1.steps, losing.steps, result.0.steps, result.0.size_after)
  }

  claim if succeeds {
    spares(result.1.steps, winning.steps, losing.steps, winning.size_after)
      and spares(result.0.steps, losing.steps, winning.steps, losing.size_after)
  }

  claim if succeeds {
    merges_attributes(winning.steps, result.1.steps, losing.steps, result.0.steps)
  }

  claim if succeeds {
    merges_in_order(winning.steps, result.1.steps, losing.steps, result.0.steps)
  }

  // Both readers stay at the same place in the sequence that the changes were made to.
  var winner = Reader { steps: winning.steps }, loser = Reader { steps: losing.steps }
  var new_winning = Changeset<T, K, V>.new(), new_losing = Changeset<T, K, V>.new()
  loop {
    invariant identical(winner.steps, winning.steps) and identical(loser.steps, losing.steps)
    invariant winner.consumed() == loser.consumed()
    invariant new_winning.size_before == loser.produced()
      and new_losing.size_before == winner.produced()
    invariant new_winning.size_after
      == new_losing.size_after
      <= winner.produced() + loser.produced()
    invariant converge(
      winning.steps, new_losing.steps, losing.steps, new_winning.steps, new_winning.size_after,
    )
    invariant spares(new_losing.steps, winning.steps, losing.steps, new_losing.size_before)
    invariant spares(new_winning.steps, losing.steps, winning.steps, new_winning.size_before)
    invariant merges_attributes(winning.steps, new_losing.steps, losing.steps, new_winning.steps)
    invariant merges_in_order(winning.steps, new_losing.steps, losing.steps, new_winning.steps)

    // Nothing that's merged so far ranks above what can come next.
    invariant every key: K {
      every index in 0..new_winning.size_after {
        rank(winning.steps, new_losing.steps, losing.steps, new_winning.steps, index, key)
          <= 3 * winner.consumed()
            + if winner.steps.get(winner.index) is :insert(_, _) { 0 } else { 1 }
      }
    }

    decreases winner.steps.size - winner.index + loser.steps.size - loser.index

    spec earlier_winning = new_winning.steps
    spec earlier_losing = new_losing.steps
    match (winner.peek(), loser.peek()) {
      // This arm has to be first, for the winner's insertions to come before the loser's.
      (:insert(elements, attributes), _) => {
        new_winning = new_winning.insert(elements, attributes)
        new_losing = new_losing.retain(elements.size)
        winner.advance(elements.size)
      }
      (_, :insert(elements, attributes)) => {
        new_winning = new_winning.retain(elements.size)
        new_losing = new_losing.insert(elements, attributes)
        loser.advance(elements.size)
      }
      (:retain(_, winning_patch), :retain(_, losing_patch)) => {
        count = advance_together(edit winner, edit loser)
        new_winning = new_winning.retain(count, winning_patch)
        new_losing = new_losing.retain(count, uncontested(losing_patch, winning_patch))
      }
      (:delete(_), :retain(_, _)) =>
        new_winning.add_delete(advance_together(edit winner, edit loser))
      (:retain(_, _), :delete(_)) =>
        new_losing.add_delete(advance_together(edit winner, edit loser))
      (:delete(_), :delete(_)) => _ = advance_together(edit winner, edit loser)
      (:end, :end) => return (new_winning, new_losing)
      (:end, _) | (_, :end) => panic("changes to the same sequence end together")
    }

    // What was already merged keeps its rank. Saying so makes the proof of the order quicker.
    prove every key: K {
      every index in 0..produced(earlier_losing) {
        rank(winning.steps, new_losing.steps, losing.steps, new_winning.steps, index, key)
          == rank(winning.steps, earlier_losing, losing.steps, earlier_winning, index, key)
      }
    }
  }
}
