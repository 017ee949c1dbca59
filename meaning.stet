// The terms that the claims are written in. None of this is compiled.
part of changeset

// The number of elements that these steps take from the sequence before the change.
spec fn consumed<T, K: Key, V>(steps: [Step<T, K, V>]) -> Int {
  claim result >= 0

  steps.sum(step => if step is :insert(_, _) { 0 } else { step.length() })
}

// The number of elements that they put in the sequence after it.
spec fn produced<T, K: Key, V>(steps: [Step<T, K, V>]) -> Int {
  claim result >= 0

  steps.sum(step => if step is :delete(_) { 0 } else { step.length() })
}

// Where one element of a change's result comes from, and what becomes of one of its attributes.
// It's either the old element at some index, with the attribute's setting if the change has one, or
// a new element, with the attribute's value if it has one.
spec type Source<T, V> = retained(Int, Setting<V>?) | inserted(T, V?) | nowhere

// The source of the element at `index` in the result of these steps.
spec fn source<T, K: Key, V>(steps: [Step<T, K, V>], index: Int, key: K) -> Source<T, V> {
  claim (result is not :nowhere) == (0 <= index < produced(steps))
  claim if result is :retained(origin, _) { 0 <= origin < consumed(steps) }

  if steps.size == 0 { return :nowhere }
  earlier = steps[..steps.size - 1]
  offset = index - produced(earlier)
  if offset < 0 { return source(earlier, index, key) }
  steps[steps.size - 1].source(consumed(earlier), offset, key)
}

// The same for one step, which starts at index `start` of the sequence before the change.
spec fn Step.source(self, start: Int, offset: Int, key: K) -> Source<T, V> {
  match self {
    :retain(count, patch) if 0 <= offset < count => :retained(start + offset, patch.get(key))
    :insert(elements, attributes) if 0 <= offset < elements.size =>
      :inserted(elements[offset], attributes.get(key))
    else => :nowhere
  }
}

// Follows a source back through the change that came before its own.
spec fn Source.through<T, V, K: Key>(self, earlier: [Step<T, K, V>], key: K) -> Source<T, V> {
  :retained(index, setting) = self else return self
  source(earlier, index, key).then(setting)
}

spec fn Source.then(self, setting: Setting<V>?) -> Source<T, V> {
  match self {
    :retained(index, earlier) => :retained(index, if setting is none { earlier } else { setting })
    :inserted(element, value) => :inserted(element, value_after(value, setting))
    :nowhere => :nowhere
  }
}

spec fn value_after<V>(value: V?, setting: Setting<V>?) -> V? {
  match setting {
    some(:set(new_value)) => some(new_value)
    some(:clear) => none
    none => value
  }
}

// Whether the steps `both` do what `first` and then `second` do, for the first `size` elements.
spec fn composes<T, K: Key, V>(
  both: [Step<T, K, V>],
  first: [Step<T, K, V>],
  second: [Step<T, K, V>],
  size: Int,
) -> Bool {
  every key: K {
    every index in 0..size {
      identical(source(both, index, key), source(second, index, key).through(first, key))
    }
  }
}

// Whether this sequence is what these steps make of `before`.
spec fn Sequence.is_after(self, before: Sequence<T, K, V>, steps: [Step<T, K, V>]) -> Bool {
  consumed(steps) == before.size()
    and produced(steps) == @size()
    and composes(@content.steps, before.content.steps, steps, @size())
}

// Whether two steps can be neighbors in the normal form.
spec fn may_follow<T, K: Key, V: Equal>(earlier: Step<T, K, V>, later: Step<T, K, V>) -> Bool {
  match (earlier, later) {
    (:retain(_, first), :retain(_, second)) => first != second
    (:insert(_, first), :insert(_, second)) => first != second
    (:delete(_), _) => later is :retain(_, _)
    else => true
  }
}

spec fn is_normal<T, K: Key, V: Equal>(steps: [Step<T, K, V>]) -> Bool {
  (every step in steps { step.length() > 0 })
    and every index in 1..steps.size { may_follow(steps[index - 1], steps[index]) }
}

// Whether two lists of steps make the same elements with the same attributes.
spec fn same_sources<T, K: Key, V>(one: [Step<T, K, V>], other: [Step<T, K, V>]) -> Bool {
  produced(one) == produced(other) and every key: K {
    every index in 0..produced(one) {
      identical(source(one, index, key), source(other, index, key))
    }
  }
}

// Whether `longer` does just what `steps` would with one more step at their end.
spec fn extends<T, K: Key, V>(
  longer: [Step<T, K, V>],
  steps: [Step<T, K, V>],
  step: Step<T, K, V>,
) -> Bool {
  consumed(longer) == consumed(steps + [step]) and same_sources(longer, steps + [step])
}

// Whether two lists of steps differ in nothing but how their Maps are laid out.
spec fn same_steps<T, K: Key, V>(one: [Step<T, K, V>], other: [Step<T, K, V>]) -> Bool {
  one.size == other.size and every at in 0..one.size {
    match (one[at], other[at]) {
      (:retain(count, ours), :retain(other_count, theirs)) =>
        count == other_count and same_entries(ours, theirs)
      (:insert(elements, ours), :insert(other_elements, theirs)) =>
        identical(elements, other_elements) and same_entries(ours, theirs)
      (:delete(count), :delete(other_count)) => count == other_count
      else => false
    }
  }
}

spec fn same_entries<K: Key, V>(one: Map<K, V>, other: Map<K, V>) -> Bool {
  every key: K { identical(one.get(key), other.get(key)) }
}

// Whether the step was added as it is, if the normal form allows that.
spec fn appends_if_normal<T, K: Key, V: Equal>(
  longer: [Step<T, K, V>],
  steps: [Step<T, K, V>],
  step: Step<T, K, V>,
) -> Bool {
  opaque
  if step.length() > 0 and (steps.size == 0 or may_follow(steps[steps.size - 1], step)) {
    same_steps(longer, steps + [step])
  } else {
    true
  }
}

// Whether applying `inverse` after `change` gives back the first `size` elements of `original`.
spec fn restores<T, K: Key, V>(
  inverse: [Step<T, K, V>],
  change: [Step<T, K, V>],
  original: [Step<T, K, V>],
  size: Int,
) -> Bool {
  every key: K {
    every index in 0..size {
      identical(
        source(inverse, index, key).through(change, key).through(original, key),
        source(original, index, key),
      )
    }
  }
}

// Whether, for those elements, `inverse` inserts only what `change` deleted, and otherwise keeps
// the element itself and touches only the attributes whose values `change` altered.
spec fn undoes_no_more<T, K: Key, V>(
  inverse: [Step<T, K, V>],
  change: [Step<T, K, V>],
  original: [Step<T, K, V>],
  size: Int,
) -> Bool {
  every key: K {
    every index in 0..size {
      if source(inverse, index, key) is :retained(in_changed, setting) {
        changed = source(change, in_changed, key)
        changed is :retained(origin, _)
          and origin == index
          and (setting is none)
            == identical(changed.through(original, key), source(original, index, key))
      } else {
        not retains(change, index)
      }
    }
  }
}

// Whether `first` and then `after_first` do what `second` and then `after_second` do, for the first
// `size` elements.
spec fn converge<T, K: Key, V>(
  first: [Step<T, K, V>],
  after_first: [Step<T, K, V>],
  second: [Step<T, K, V>],
  after_second: [Step<T, K, V>],
  size: Int,
) -> Bool {
  every key: K {
    every index in 0..size {
      identical(
        source(after_first, index, key).through(first, key),
        source(after_second, index, key).through(second, key),
      )
    }
  }
}

// Whether these steps keep the element at index `origin` of the sequence before the change.
spec fn retains<T, K: Key, V>(steps: [Step<T, K, V>], origin: Int) -> Bool {
  claim if result { 0 <= origin < consumed(steps) }

  if steps.size == 0 { return false }
  earlier = steps[..steps.size - 1]
  offset = origin - consumed(earlier)
  if offset < 0 { return retains(earlier, origin) }
  steps[steps.size - 1] is :retain(count, _) and offset < count
}

// Whether `after_first` keeps the elements that `first` makes, from `start` on, apart from any old
// ones that the concurrent change `second` deletes.
spec fn spares<T, K: Key, V>(
  after_first: [Step<T, K, V>],
  first: [Step<T, K, V>],
  second: [Step<T, K, V>],
  start: Int,
) -> Bool {
  every key: K {
    every index in start..consumed(after_first) {
      retains(after_first, index)
        == if source(first, index, key) is :retained(origin, _) {
          retains(second, origin)
        } else {
          true
        }
    }
  }
}

// Whether each element of a merge is one that a side inserted, with just the attributes that it was
// given, or else an old one that both retain, with the loser's settings and then the winner's.
spec fn merges_attributes<T, K: Key, V>(
  winning: [Step<T, K, V>],
  after_winning: [Step<T, K, V>],
  losing: [Step<T, K, V>],
  after_losing: [Step<T, K, V>],
) -> Bool {
  every key: K {
    every index in 0..produced(after_winning) {
      match (source(after_winning, index, key), source(after_losing, index, key)) {
        (:retained(in_winning, none), :inserted(_, _)) =>
          source(winning, in_winning, key) is :inserted(_, _)
        (:inserted(_, _), :retained(in_losing, none)) =>
          source(losing, in_losing, key) is :inserted(_, _)
        (:retained(in_winning, _), :retained(in_losing, _)) => source(winning, in_winning, key)
            is :retained(_, winning_setting)
          and identical(
            source(after_winning, index, key).through(winning, key),
            source(losing, in_losing, key).then(winning_setting),
          )
        else => false
      }
    }
  }
}

// How many old elements these steps have passed when they make the element at `index`.
spec fn place<T, K: Key, V>(steps: [Step<T, K, V>], index: Int) -> Int {
  if steps.size == 0 { return 0 }
  earlier = steps[..steps.size - 1]
  offset = index - produced(earlier)
  if offset < 0 { return place(earlier, index) }
  consumed(earlier) + if steps[steps.size - 1] is :retain(_, _) { offset } else { 0 }
}

// Where the element at `index` of a merge belongs. Each place in the old sequence has the winner's
// insertions, then the loser's, and then its old element.
spec fn rank<T, K: Key, V>(
  winning: [Step<T, K, V>],
  after_winning: [Step<T, K, V>],
  losing: [Step<T, K, V>],
  after_losing: [Step<T, K, V>],
  index: Int,
  key: K,
) -> Int {
  match (source(after_winning, index, key), source(after_losing, index, key)) {
    (:retained(in_winning, _), :inserted(_, _)) => 3 * place(winning, in_winning)
    (:inserted(_, _), :retained(in_losing, _)) => 3 * place(losing, in_losing) + 1
    (:retained(in_winning, _), :retained(_, _)) => 3 * place(winning, in_winning) + 2
    else => -1  // The merge has no element there.
  }
}

// Whether the elements of a merge are in order of rank.
spec fn merges_in_order<T, K: Key, V>(
  winning: [Step<T, K, V>],
  after_winning: [Step<T, K, V>],
  losing: [Step<T, K, V>],
  after_losing: [Step<T, K, V>],
) -> Bool {
  every key: K {
    every index in 1..produced(after_winning) {
      rank(winning, after_winning, losing, after_losing, index - 1, key)
        <= rank(winning, after_winning, losing, after_losing, index, key)
    }
  }
}

// Whether elements that `first` inserts side by side are still side by side after `second`.
spec fn keeps_together<T, K: Key, V>(second: [Step<T, K, V>], first: [Step<T, K, V>]) -> Bool {
  every key: K {
    every left in 0..produced(second) {
      every right in 0..produced(second) { not splits(second, first, left, right, key) }
    }
  }
}

// Whether `second` puts two such elements at `left` and `right`, which aren't side by side.
spec fn splits<T, K: Key, V>(
  second: [Step<T, K, V>],
  first: [Step<T, K, V>],
  left: Int,
  right: Int,
  key: K,
) -> Bool {
  source(second, left, key) is :retained(origin, _)
    and source(second, right, key) is :retained(next, _)
    and source(first, origin, key) is :inserted(_, _)
    and source(first, next, key) is :inserted(_, _)
    and next == origin + 1
    and right != left + 1
}

// Whether `second` changes neither an attribute that `first` sets or clears, nor any attribute of
// an element that `first` inserts.
spec fn overrides_nothing<T, K: Key, V>(second: [Step<T, K, V>], first: [Step<T, K, V>]) -> Bool {
  every key: K {
    every index in 0..produced(second) {
      if source(second, index, key) is :retained(origin, setting)
          and source(first, origin, key) is not :retained(_, none) {
        identical(source(first, origin, key).then(setting), source(first, origin, key))
      }
    }
  }
}

// Whether each setting in `rewritten` is one that `change` made to the same element. The other
// change, as it applies after `change`, says which element that is.
spec fn sets_only_its_own<T, K: Key, V>(
  rewritten: [Step<T, K, V>],
  change: [Step<T, K, V>],
  after_change: [Step<T, K, V>],
) -> Bool {
  every key: K {
    every index in 0..produced(rewritten) {
      if source(rewritten, index, key) is :retained(_, some(setting)) {
        source(after_change, index, key) is :retained(in_change, _)
          and source(change, in_change, key) is :retained(_, some(own))
          and identical(setting, own)
      }
    }
  }
}

// Whether the sequence that these steps make begins with these elements.
spec fn starts_with_elements<T, K: Key, V>(steps: [Step<T, K, V>], elements: [T]) -> Bool {
  every key: K {
    every index in 0..elements.size {
      source(steps, index, key) is :inserted(element, _) and identical(element, elements[index])
    }
  }
}

// Whether it begins with the elements and attributes of these runs, laid end to end.
spec fn starts_with_runs<T, K: Key, V>(steps: [Step<T, K, V>], runs: [Run<T, K, V>]) -> Bool {
  every key: K {
    every at, run in runs {
      every offset in 0..run.elements.size {
        identical(
          source(steps, total_length(runs[..at]) + offset, key),
          :inserted(run.elements[offset], run.attributes.get(key)),
        )
      }
    }
  }
}

internal spec fn total_length<T, K: Key, V>(runs: [Run<T, K, V>]) -> Int {
  runs.sum(run => run.elements.size)
}

// Whether the retained elements that were before `position` are the ones before `new_position`.
spec fn divides<T, K: Key, V>(steps: [Step<T, K, V>], position: Int, new_position: Int) -> Bool {
  every key: K {
    every index in 0..produced(steps) {
      if source(steps, index, key) is :retained(origin, _) {
        (origin < position) == (index < new_position)
      }
    }
  }
}
