part of changeset

// A step in the middle of a change decides the sources of its own stretch of the result.
proof fn sources_of_step<T, K: Key, V>(steps: [Step<T, K, V>], at: Int) {
  require 0 <= at < steps.size
  claim consumed(steps[..at + 1]) <= consumed(steps)
    and produced(steps[..at + 1]) <= produced(steps)
  claim every origin in consumed(steps[..at])..consumed(steps[..at + 1]) {
    retains(steps, origin) == (steps[at] is :retain(_, _))
  }

  claim every key: K {
    every index in produced(steps[..at])..produced(steps[..at + 1]) {
      identical(
        source(steps, index, key),
        steps[at].source(consumed(steps[..at]), index - produced(steps[..at]), key),
      )
    }
  }

  claim every index in produced(steps[..at])..produced(steps[..at + 1]) {
    place(steps, index)
      == consumed(steps[..at])
        + if steps[at] is :retain(_, _) { index - produced(steps[..at]) } else { 0 }
  }

  if at < steps.size - 1 { sources_of_step(steps[..steps.size - 1], at) }
}

// The steps from `at` on can only retain elements that the earlier steps haven't passed.
proof fn later_origins<T, K: Key, V>(steps: [Step<T, K, V>], at: Int) {
  require 0 <= at <= steps.size
  claim every key: K {
    every index in produced(steps[..at])..produced(steps) {
      if source(steps, index, key) is :retained(origin, _) { origin >= consumed(steps[..at]) }
    }
  }

  if at < steps.size { later_origins(steps[..steps.size - 1], at) }
}

// Runs that copy some insertions, one for one, hold what those insertions make.
proof fn runs_follow_steps<T, K: Key, V>(steps: [Step<T, K, V>], runs: [Run<T, K, V>]) {
  require runs.size == steps.size
  require every at, run in runs {
    steps[at] is :insert(elements, attributes)
      and identical(run.elements, elements)
      and identical(run.attributes, attributes)
  }

  claim total_length(runs) == produced(steps) and starts_with_runs(steps, runs)

  prove every at in 0..=runs.size { total_length(runs[..at]) == produced(steps[..at]) }

  if steps.size > 0 {
    runs_follow_steps(steps[..steps.size - 1], runs[..runs.size - 1])
  }
}

// The steps of a Sequence.
spec fn are_runs<T, K: Key, V: Equal>(steps: [Step<T, K, V>]) -> Bool {
  (every step in steps { step is :insert(elements, _) and elements.size > 0 })
    and every index in 1..steps.size { may_follow(steps[index - 1], steps[index]) }
}

// There's only one way to store a sequence, so `==` compares its elements and attributes. Going by
// keys says nothing of the elements unless there's a key, which is what `some_key` shows.
proof fn runs_are_unique<T: Equal, K: Key, V: Equal>(
  one: [Step<T, K, V>],
  other: [Step<T, K, V>],
  some_key: K,
) {
  require are_runs(one), are_runs(other), same_sources(one, other)
  claim one == other
  decreases one.size

  if one.size > 0 and other.size > 0 {
    last_run_is_no_longer(one, other)
    last_run_is_no_longer(other, one)
    one_rest = one[..one.size - 1]
    other_rest = other[..other.size - 1]
    if one[one.size - 1] is :insert(ours, _) and other[other.size - 1] is :insert(theirs, _) {
      prove every offset in 0..ours.size { ours[offset] == theirs[offset] } by {
        prove identical(
          source(one, produced(one_rest) + offset, some_key),
          source(other, produced(one_rest) + offset, some_key),
        )
      }
    }

    prove same_sources(one_rest, other_rest)
    runs_are_unique(one_rest, other_rest, some_key)
  }
}

// If it were longer, it would overlap the other's last two runs, whose attributes differ.
proof fn last_run_is_no_longer<T, K: Key, V: Equal>(one: [Step<T, K, V>], other: [Step<T, K, V>]) {
  require are_runs(one), are_runs(other), same_sources(one, other), one.size > 0, other.size > 0
  claim one[one.size - 1] is :insert(_, ours)
    and other[other.size - 1] is :insert(_, theirs)
    and ours == theirs
  claim one[one.size - 1].length() <= other[other.size - 1].length()

  overlapping_runs_agree(one, one.size - 1, other, other.size - 1, produced(one) - 1)
  start = produced(other[..other.size - 1])
  if produced(one[..one.size - 1]) < start {
    overlapping_runs_agree(one, one.size - 1, other, other.size - 2, start - 1)
    prove may_follow(other[other.size - 2], other[other.size - 1])
  }
}

proof fn overlapping_runs_agree<T, K: Key, V: Equal>(
  one: [Step<T, K, V>],
  at: Int,
  other: [Step<T, K, V>],
  other_at: Int,
  index: Int,
) {
  require are_runs(one), are_runs(other), same_sources(one, other)
  require 0 <= at < one.size, produced(one[..at]) <= index < produced(one[..at + 1])
  require 0 <= other_at < other.size,
    produced(other[..other_at]) <= index < produced(other[..other_at + 1])
  claim one[at] is :insert(_, ours) and other[other_at] is :insert(_, theirs) and ours == theirs

  sources_of_step(one, at)
  sources_of_step(other, other_at)
  if one[at] is :insert(_, ours) and other[other_at] is :insert(_, theirs) {
    prove every key: K { identical(ours.get(key), theirs.get(key)) } by {
      prove identical(source(one, index, key), source(other, index, key))
    }
  }
}

internal proof fn equal_by_sources<T: Equal + Copy + Owned, K: Key + Copy + Owned, V: Equal + Copy + Owned>(
  one: Sequence<T, K, V>,
  other: Sequence<T, K, V>,
) {
  require same_sources(one.content.steps, other.content.steps)
  claim one == other

  prove every key: K { one.content.steps == other.content.steps } by {
    runs_are_unique(one.content.steps, other.content.steps, key)
  }
}
