part of changeset

// A step in the middle of a change decides the sources of its own stretch of the result.
proof fn sources_of_step<T, K: Key, V>(steps: [Step<T, K, V>], at: Int) {
  require 0 <= at < steps.size
  claim consumed(steps[..at + 1]) <= consumed(steps)
    and produced(steps[..at + 1]) <= produced(steps)
  claim every origin in consumed(steps[..at])..consumed(steps[..at + 1]) {
    retains(steps, origin) == (steps[at] is :retain(_, _))
  }

  claim every key: K {
    every index in produced(steps[..at])..produced(steps[..at + 1]) {
      identical(
        source(steps, index, key),
        steps[at].source(consumed(steps[..at]), index - produced(steps[..at]), key),
      )
    }
  }

  claim every index in produced(steps[..at])..produced(steps[..at + 1]) {
    place(steps, index)
      == consumed(steps[..at])
        + if steps[at] is :retain(_, _) { index - produced(steps[..at]) } else { 0 }
  }

  if at < steps.size - 1 { sources_of_step(steps[..steps.size - 1], at) }
}

// The steps from `at` on can only retain elements that the earlier steps haven't passed.
proof fn later_origins<T, K: Key, V>(steps: [Step<T, K, V>], at: Int) {
  require 0 <= at <= steps.size
  claim every key: K {
    every index in produced(steps[..at])..produced(steps) {
      if source(steps, index, key) is :retained(origin, _) { origin >= consumed(steps[..at]) }
    }
  }

  if at < steps.size { later_origins(steps[..steps.size - 1], at) }
}

// No change reorders the elements that it retains.
proof fn origins_rise<T, K: Key, V>(steps: [Step<T, K, V>], left: Int, right: Int, key: K) {
  claim if source(steps, left, key) is :retained(first, _)
      and source(steps, right, key) is :retained(second, _) {
    (left < right) == (first < second)
  }

  if steps.size > 0 { origins_rise(steps[..steps.size - 1], left, right, key) }
}

// The normal form has no deletion between two insertions, so neighbors are inserted at one place.
proof fn neighbors_share_a_place<T, K: Key, V: Equal>(steps: [Step<T, K, V>], index: Int, key: K) {
  require is_normal(steps)
  claim if source(steps, index, key) is :inserted(_, _)
      and source(steps, index + 1, key) is :inserted(_, _) {
    place(steps, index) == place(steps, index + 1)
  }

  if steps.size > 1 { neighbors_share_a_place(steps[..steps.size - 1], index, key) }
}

// Only an insertion can come between them.
proof fn what_a_split_needs<T, K: Key, V: Equal>(
  second: [Step<T, K, V>],
  first: [Step<T, K, V>],
  left: Int,
  right: Int,
  key: K,
) {
  require is_normal(first)
  claim if splits(second, first, left, right, key)
      and source(second, left, key) is :retained(origin, _) {
    place(first, origin) == place(first, origin + 1)
      and left + 1 < right
      and source(second, left + 1, key) is :inserted(_, _)
  }

  if source(second, left, key) is :retained(origin, _) {
    neighbors_share_a_place(first, origin, key)
  }

  // The two are still in order, and no origin lies between theirs.
  origins_rise(second, left, right, key)
  origins_rise(second, left, left + 1, key)
}

// Such neighbors have the same rank in a merge, so whatever lay between them would have it too, and
// would be from the same side.
proof fn order_keeps_together<T, K: Key, V: Equal>(
  winning: [Step<T, K, V>],
  after_winning: [Step<T, K, V>],
  losing: [Step<T, K, V>],
  after_losing: [Step<T, K, V>],
) {
  require is_normal(winning), is_normal(losing), produced(after_winning) == produced(after_losing)
  require merges_attributes(winning, after_winning, losing, after_losing)
  require merges_in_order(winning, after_winning, losing, after_losing)
  claim keeps_together(after_winning, winning) and keeps_together(after_losing, losing)

  prove every key: K {
    every left in 0..produced(after_winning) {
      every right in 0..produced(after_winning) {
        not splits(after_winning, winning, left, right, key)
          and not splits(after_losing, losing, left, right, key)
      }
    }
  } by {
    what_a_split_needs(after_winning, winning, left, right, key)
    what_a_split_needs(after_losing, losing, left, right, key)
    if left < right {
      ranks_rise(winning, after_winning, losing, after_losing, left + 1, right, key)
    }
  }
}

proof fn ranks_rise<T, K: Key, V>(
  winning: [Step<T, K, V>],
  after_winning: [Step<T, K, V>],
  losing: [Step<T, K, V>],
  after_losing: [Step<T, K, V>],
  left: Int,
  right: Int,
  key: K,
) {
  require merges_in_order(winning, after_winning, losing, after_losing)
  require 0 <= left <= right < produced(after_winning)
  claim rank(winning, after_winning, losing, after_losing, left, key)
    <= rank(winning, after_winning, losing, after_losing, right, key)
  decreases right

  if left < right {
    ranks_rise(winning, after_winning, losing, after_losing, left, right - 1, key)
  }
}

// Runs that copy some insertions, one for one, hold what those insertions make.
proof fn runs_follow_steps<T, K: Key, V>(steps: [Step<T, K, V>], runs: [Run<T, K, V>]) {
  require runs.size == steps.size
  require every at, run in runs {
    steps[at] is :insert(elements, attributes)
      and identical(run.elements, elements)
      and identical(run.attributes, attributes)
  }

  claim total_length(runs) == produced(steps) and starts_with_runs(steps, runs)

  if steps.size > 0 {
    runs_follow_steps(steps[..steps.size - 1], runs[..runs.size - 1])
  }
}

// The steps of a Sequence.
spec fn are_runs<T, K: Key, V: Equal>(steps: [Step<T, K, V>]) -> Bool {
  (every step in steps { step is :insert(elements, _) and elements.size > 0 })
    and every index in 1..steps.size { may_follow(steps[index - 1], steps[index]) }
}

// There's only one way to store a sequence, so `==` compares its elements and attributes. Going by
// keys says nothing of the elements unless there's a key, which is what `some_key` shows.
proof fn runs_are_unique<T: Equal, K: Key, V: Equal>(
  one: [Step<T, K, V>],
  other: [Step<T, K, V>],
  some_key: K,
) {
  require are_runs(one), are_runs(other), same_sources(one, other)
  claim one == other
  decreases one.size

  if one.size > 0 and other.size > 0 {
    last_run_is_no_longer(one, other)
    last_run_is_no_longer(other, one)
    one_rest = one[..one.size - 1]
    other_rest = other[..other.size - 1]
    if one[one.size - 1] is :insert(ours, _) and other[other.size - 1] is :insert(theirs, _) {
      prove every offset in 0..ours.size { ours[offset] == theirs[offset] } by {
        prove identical(
          source(one, produced(one_rest) + offset, some_key),
          source(other, produced(one_rest) + offset, some_key),
        )
      }
    }

    runs_are_unique(one_rest, other_rest, some_key)
  }
}

// If it were longer, it would overlap the other's last two runs, whose attributes differ.
proof fn last_run_is_no_longer<T, K: Key, V: Equal>(one: [Step<T, K, V>], other: [Step<T, K, V>]) {
  require are_runs(one), are_runs(other), same_sources(one, other), one.size > 0, other.size > 0
  claim one[one.size - 1] is :insert(_, ours)
    and other[other.size - 1] is :insert(_, theirs)
    and ours == theirs
  claim one[one.size - 1].length() <= other[other.size - 1].length()

  overlapping_runs_agree(one, one.size - 1, other, other.size - 1, produced(one) - 1)
  start = produced(other[..other.size - 1])
  if produced(one[..one.size - 1]) < start {
    overlapping_runs_agree(one, one.size - 1, other, other.size - 2, start - 1)
    prove may_follow(other[other.size - 2], other[other.size - 1])
  }
}

proof fn overlapping_runs_agree<T, K: Key, V: Equal>(
  one: [Step<T, K, V>],
  at: Int,
  other: [Step<T, K, V>],
  other_at: Int,
  index: Int,
) {
  require are_runs(one), are_runs(other), same_sources(one, other)
  require 0 <= at < one.size, produced(one[..at]) <= index < produced(one[..at + 1])
  require 0 <= other_at < other.size,
    produced(other[..other_at]) <= index < produced(other[..other_at + 1])
  claim one[at] is :insert(_, ours) and other[other_at] is :insert(_, theirs) and ours == theirs

  sources_of_step(one, at)
  sources_of_step(other, other_at)
  if one[at] is :insert(_, ours) and other[other_at] is :insert(_, theirs) {
    prove every key: K { identical(ours.get(key), theirs.get(key)) } by {
      prove identical(source(one, index, key), source(other, index, key))
    }
  }
}

internal proof fn equal_by_sources<T: Equal + Copy + Owned, K: Key + Copy + Owned, V: Equal + Copy + Owned>(
  one: Sequence<T, K, V>,
  other: Sequence<T, K, V>,
) {
  require same_sources(one.content.steps, other.content.steps)
  claim one == other

  prove every key: K { one.content.steps == other.content.steps } by {
    runs_are_unique(one.content.steps, other.content.steps, key)
  }
}
