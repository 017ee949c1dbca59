part of changeset

// The neighbor that a cursor stays next to. If that's deleted, the cursor moves on to the nearest
// element on that side which is retained, or else to that end of the sequence.
pub type Anchor = left | right

pub data BadPosition { position: Int, size: Size }

BadPosition is Shown {
  fn text(self) -> Text {
    "position {@position} is outside a sequence of length {@size}"
  }
}

// Returns where a cursor ends up after this change. A position counts the elements before the
// cursor, so it runs from 0 to `size_before`.
pub fn Changeset.map_position(self, position: Int, anchor: Anchor) -> Size fails BadPosition {
  claim fails == not 0 <= position <= @size_before
  claim if succeeds { result <= @size_after }

  // No retained element ends up on the other side of the cursor.
  claim if succeeds { divides(@steps, position, result) }

  // Nothing that's inserted comes between the cursor and its anchor. That leaves only one answer.
  claim if succeeds {
    every key: K {
      source(@steps, if anchor == :left { result - 1 } else { result }, key) is not :inserted(_, _)
    }
  }

  claim never panics

  if not 0 <= position <= @size_before { fail BadPosition { position, size: @size_before } }

  // `after_retained` is the new position just after the last retained element so far.
  var before: Size = 0, after: Size = 0, after_retained: Size = 0
  for index, step in @steps {
    invariant before == consumed(@steps[..index]) and after == produced(@steps[..index])
    invariant after_retained <= after
    invariant every key: K {
      source(@steps, after_retained - 1, key) is not :inserted(_, _)
    }

    invariant every key: K {
      every made in 0..after {
        if source(@steps, made, key) is :retained(origin, _) {
          origin < position and made < after_retained
        }
      }
    }

    proof sources_of_step(@steps, index)
    proof later_origins(@steps, index)
    proof later_origins(@steps, index + 1)
    match step {
      :retain(count, _) => {
        if anchor == :left and position <= before { break }
        if position < before + count { return after + max(position - before, 0) }
        before += count
        after += count
        after_retained = after
      }
      :insert(elements, _) => after += elements.size
      :delete(count) => before += count
    }
  }

  match anchor {
    :left => after_retained
    :right => after
  }
}
