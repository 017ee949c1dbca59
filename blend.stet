// Where a step of one change overlaps a step of another, the piece that they make gets attributes
// from both. If one of them has many attributes and is cut into many pieces, working those out for
// each piece would be quadratic, and so would comparing them to see whether the pieces can be
// joined. A Blend keeps them from one piece to the next, and looks only at the steps that differ.
part of changeset

// How two steps' settings of one attribute make a piece's. An inserted value counts as a `:set`.
type Rule =
  | in_turn      // The first and then the second, for an old element.
  | applied      // The same for a new element, which has nothing to clear.
  | undoing      // What brings back the first after the second.
  | uncontested  // The first, unless there's a second.

// Where a piece's setting comes from. Knowing that often saves a look at the value, which may be
// large.
type Choice = nothing | first | second | clear

// The steps `first[first_at]` and `second[second_at]`, or no steps at all to begin with.
type Overlap<T, K: Key + Copy + Owned, V: Equal + Copy + Owned> {
  rule: Rule,
  first: [Step<T, K, V>],
  second: [Step<T, K, V>],
  first_at: Int = -1,
  second_at: Int = -1,
}

fn Overlap.choice(self, key: K) -> Choice {
  second = setting_at(@second, @second_at, key)
  match @rule {
    :in_turn => if second is none { :first } else { :second }
    :applied => if second is none { :first } else if second is :clear { :nothing } else { :second }
    :uncontested => if second is none { :first } else { :nothing }

    // A setting that changed nothing is left out, so that an undo can't overwrite someone else's
    // later setting of that attribute.
    :undoing => match (setting_at(@first, @first_at, key), second) {
      (_, none) | (none, :clear) => :nothing
      (none, _) => :clear
      (:set(was), :set(now)) if was == now => :nothing
      else => :first
    }
  }
}

fn Overlap.setting(self, key: K) -> Setting<V>? {
  chosen = match @choice(key) {
    :nothing => return none
    :first => try setting_at(@first, @first_at, key)
    :second => try setting_at(@second, @second_at, key)
    :clear => return :clear
  }

  if chosen is :set(value) { :set(value) } else { :clear }
}

// Whether this takes a key's setting from the very step that `earlier` took it from.
fn Overlap.shares_setting(self, earlier: Overlap<T, K, V>, key: K) -> Bool {
  if @first_at != earlier.first_at and @second_at != earlier.second_at { return false }
  lasting: Choice = if @first_at == earlier.first_at { :first } else { :second }
  @choice(key) == lasting and earlier.choice(key) == lasting
}

// `patch` holds the overlap's settings. Each Blend adds pieces to one change, and `made` is an
// element of that change's result which has this patch.
type Blend<T, K: Key + Copy + Owned, V: Equal + Copy + Owned> {
  overlap: Overlap<T, K, V>,
  patch: Patch<K, V> = Map(),
  made: Int? = none,
}
  claim every key: K { identical(@patch.get(key), @overlap.setting(key)) }

fn Blend.new(rule: Rule, first: [Step<T, K, V>], second: [Step<T, K, V>]) -> Blend<T, K, V> {
  Blend { overlap: Overlap { rule, first, second } }
}

// A walk enters each step once and leaves it once, so all its moves together take linear time.
fn Blend.move_to(edit self, first_at: Size, second_at: Size) {
  claim identical(@overlap, Overlap { ..old @overlap, first_at, second_at })
  claim @made is none or (@made == old @made and same_entries(@patch, old @patch))

  was = @overlap
  now = Overlap { ..was, first_at, second_at }
  keys = differing_keys(was.first, was.first_at, first_at)
    + differing_keys(was.second, was.second_at, second_at)
  for at, key in keys {
    invariant @made is none or (@made == old @made and same_entries(@patch, old @patch))
    invariant every other: K {
      identical(
        @patch.get(other),
        if keys[..at].has(other) { now.setting(other) } else { was.setting(other) },
      )
    }

    if now.shares_setting(was, key) { continue }
    setting = now.setting(key)
    if setting != @patch.get(key) { @made = none }
    if setting is some(new) { @patch[key] = new } else { @patch.swap_remove(key) }
  }

  @overlap = now
}

// The keys whose settings may differ between two steps.
fn differing_keys<T, K: Key + Copy, V>(steps: [Step<T, K, V>], one: Int, other: Int) -> List<K> {
  claim every key: K {
    result.has(key) or identical(setting_at(steps, one, key), setting_at(steps, other, key))
  }

  if one == other { [] } else { keys_at(steps, one) + keys_at(steps, other) }
}

// Does what `add_retain` does with the blend's patch. If the last step is known to have that patch,
// it's lengthened without a look at either.
fn Changeset.add_blended_retain(edit self, count: Size, edit blend: Blend<T, K, V>) {
  require count > 0 and @size_before + count <= max_size and @size_after + count <= max_size
  claim @size_before == old @size_before + count and @size_after == old @size_after + count
  claim every origin in 0..@size_before {
    retains(@steps, origin) == (origin >= old @size_before or retains(old @steps, origin))
  }

  claim if (old blend).describes(old @steps) {
    blend.describes(@steps) and every key: K {
      every index in 0..@size_after {
        identical(
          source(@steps, index, key),
          if index < old @size_after {
            source(old @steps, index, key)
          } else {
            :retained(old @size_before + index - old @size_after, blend.patch.get(key))
          },
        )
      }
    }
  }

  if blend.made == @size_after - 1 and edit @steps.last() is :retain(last_count, _) {
    last_count += count
    @size_before += count
    @size_after += count
  } else {
    @add_retain(count, blend.patch)
  }

  blend.made = @size_after - 1
}

// The same for `add_insert`, with the values that the blend's patch sets.
fn Changeset.add_blended_insert(edit self, elements: [T], edit blend: Blend<T, K, V>) {
  require elements.size > 0 and @size_after + elements.size <= max_size
  claim @size_before == old @size_before and @size_after == old @size_after + elements.size
  claim if (old blend).describes(old @steps) {
    blend.describes(@steps) and every key: K {
      every index in 0..@size_after {
        identical(
          source(@steps, index, key),
          if index < old @size_after {
            source(old @steps, index, key)
          } else {
            :inserted(elements[index - old @size_after], value_after(none, blend.patch.get(key)))
          },
        )
      }
    }
  }

  at = insertion_point(@steps)
  if blend.made == @size_after - 1 and at > 0 and edit @steps[at - 1] is :insert(earlier, _) {
    earlier.extend(elements)
    @size_after += elements.size
  } else {
    @add_insert(elements, values_set_by(blend.patch))
  }

  blend.made = @size_after - 1
}

spec fn Blend.is_for(self, rule: Rule, first: [Step<T, K, V>], second: [Step<T, K, V>]) -> Bool {
  @overlap.rule == rule and identical(@overlap.first, first) and identical(@overlap.second, second)
}

// Whether `made` tells the truth about the change that has these steps.
spec fn Blend.describes(self, steps: [Step<T, K, V>]) -> Bool {
  opaque
  index = @made else return true
  0 <= index < produced(steps) and every key: K {
    match source(steps, index, key) {
      :retained(_, setting) => identical(setting, @patch.get(key))
      :inserted(_, value) => identical(value, value_after(none, @patch.get(key)))
      :nowhere => false
    }
  }
}
