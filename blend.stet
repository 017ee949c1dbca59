// Where a step of one change overlaps a step of another, the piece that they make gets attributes
// from both. If one of them has many attributes and is cut into many pieces, working those out for
// each piece would be quadratic, and so would comparing them to see whether the pieces can be
// joined. A Blend keeps them from one piece to the next, and looks only at the steps that differ.
part of changeset

// How two steps' settings of one attribute make a piece's. An inserted value counts as a `:set`.
type Rule =
  | in_turn      // The first and then the second, for an old element.
  | applied      // The same for a new element, which has nothing to clear.
  | undoing      // What brings back the first after the second.
  | uncontested  // The first, unless there's a second.

fn Rule.setting<V: Equal + Copy + Owned>(
  self,
  take first: Setting<V>?,
  take second: Setting<V>?,
) -> Setting<V>? {
  match self {
    :in_turn => second else first
    :applied => if second is :clear { none } else { second else first }
    :undoing => {
      // A setting that changed nothing is left out, so that an undo can't overwrite someone else's
      // later setting of that attribute.
      restoring = first else :clear
      if second is some(setting) and setting != restoring { restoring } else { none }
    }
    :uncontested => if second is none { first } else { none }
  }
}

// `patch` is what the rule makes of `first[first_at]` and `second[second_at]`. Each Blend adds
// pieces to one change, and `made` is an element of that change's result which has this patch.
type Blend<T, K: Key + Copy + Owned, V: Equal + Copy + Owned> {
  rule: Rule,
  first: [Step<T, K, V>],
  second: [Step<T, K, V>],
  first_at: Int = -1,
  second_at: Int = -1,
  patch: Patch<K, V> = Map(),
  made: Int? = none,
}
  claim every key: K {
    identical(
      @patch.get(key),
      @rule.setting(setting_at(@first, @first_at, key), setting_at(@second, @second_at, key)),
    )
  }

// A walk enters each step once and leaves it once, so all its moves together take linear time.
fn Blend.move_to(edit self, first_at: Size, second_at: Size) {
  claim @first_at == first_at and @second_at == second_at
  claim @made is none or (@made == old @made and same_entries(@patch, old @patch))

  var keys = List<K>()
  if first_at != @first_at {
    keys += keys_at(@first, @first_at) + keys_at(@first, first_at)
  }

  if second_at != @second_at {
    keys += keys_at(@second, @second_at) + keys_at(@second, second_at)
  }

  (@first_at, @second_at) = (first_at, second_at)

  for at, key in keys {
    invariant @made is none or (@made == old @made and same_entries(@patch, old @patch))
    invariant every other: K {
      identical(
        @patch.get(other),
        if keys[..at].has(other) {
          @rule.setting(setting_at(@first, first_at, other), setting_at(@second, second_at, other))
        } else {
          (old @patch).get(other)
        },
      )
    }

    setting = @rule.setting(setting_at(@first, first_at, key), setting_at(@second, second_at, key))
    if setting != @patch.get(key) { @made = none }
    if setting is some(new) { @patch[key] = new } else { @patch.swap_remove(key) }
  }
}

fn setting_at<T, K: Key, V: Copy + Owned>(steps: [Step<T, K, V>], at: Int, key: K) -> Setting<V>? {
  match try steps.get(at) {
    :retain(_, patch) => try patch.get(key)
    :insert(_, attributes) => :set(try attributes.get(key))
    :delete(_) => none
  }
}

fn keys_at<T, K: Key + Copy, V: Copy + Owned>(steps: [Step<T, K, V>], at: Int) -> List<K> {
  claim every key: K { result.has(key) == (setting_at(steps, at, key) is not none) }

  match steps.get(at) {
    :retain(_, patch) => patch.keys()
    :insert(_, attributes) => attributes.keys()
    else => []
  }
}

// Does what `add_retain` does with the blend's patch. If the last step is known to have that patch,
// it's lengthened without a look at either.
fn Changeset.add_blended_retain(edit self, count: Size, edit blend: Blend<T, K, V>) {
  require count > 0 and @size_before + count <= max_size and @size_after + count <= max_size
  claim @size_before == old @size_before + count and @size_after == old @size_after + count
  claim every origin in 0..@size_before {
    retains(@steps, origin) == (origin >= old @size_before or retains(old @steps, origin))
  }

  claim if (old blend).describes(old @steps) {
    blend.describes(@steps) and every key: K {
      every index in 0..@size_after {
        identical(
          source(@steps, index, key),
          if index < old @size_after {
            source(old @steps, index, key)
          } else {
            :retained(old @size_before + index - old @size_after, blend.patch.get(key))
          },
        )
      }
    }
  }

  if blend.made == @size_after - 1 and edit @steps.last() is :retain(last_count, _) {
    last_count += count
    @size_before += count
    @size_after += count
  } else {
    @add_retain(count, blend.patch)
  }

  blend.made = @size_after - 1
}

// The same for `add_insert`, with the values that the blend's patch sets.
fn Changeset.add_blended_insert(edit self, elements: [T], edit blend: Blend<T, K, V>) {
  require elements.size > 0 and @size_after + elements.size <= max_size
  claim @size_before == old @size_before and @size_after == old @size_after + elements.size
  claim if (old blend).describes(old @steps) {
    blend.describes(@steps) and every key: K {
      every index in 0..@size_after {
        identical(
          source(@steps, index, key),
          if index < old @size_after {
            source(old @steps, index, key)
          } else {
            :inserted(elements[index - old @size_after], value_after(none, blend.patch.get(key)))
          },
        )
      }
    }
  }

  if blend.made == @size_after - 1 and edit @steps.last() is :insert(earlier, _) {
    earlier.extend(elements)
    @size_after += elements.size
  } else {
    @add_insert(elements, values_set_by(blend.patch))
  }

  blend.made = @size_after - 1
}

fn values_set_by<K: Key + Copy, V: Copy>(patch: Patch<K, V>) -> Attributes<K, V> {
  claim every key: K {
    identical(result.get(key), value_after(none, patch.get(key)))
  }

  var attributes = Attributes<K, V>()
  for key, setting in patch {
    if setting is :set(value) { attributes[key] = value }
  }

  attributes
}

// Whether `made` tells the truth about the change that has these steps.
spec fn Blend.describes(self, steps: [Step<T, K, V>]) -> Bool {
  opaque
  index = @made else return true
  0 <= index < produced(steps) and every key: K {
    match source(steps, index, key) {
      :retained(_, setting) => identical(setting, @patch.get(key))
      :inserted(_, value) => identical(value, value_after(none, @patch.get(key)))
      :nowhere => false
    }
  }
}
