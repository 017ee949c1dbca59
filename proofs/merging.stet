// The loop in transform_pair keeps one fact, `is_merged`, which it never has to look inside. Each
// pass shows only that what it added is right, and the lemmas here do the rest.
part of changeset

// Whether `after_winning` and `after_losing` are right as far as they go, with no element that
// ranks above `limit`.
spec fn is_merged<T, K: Key, V>(
  winning: [Step<T, K, V>],
  after_winning: [Step<T, K, V>],
  losing: [Step<T, K, V>],
  after_losing: [Step<T, K, V>],
  limit: Int,
) -> Bool {
  opaque
  lines_up(winning, after_winning, losing, after_losing, 0)
    and spares(after_winning, winning, losing, 0)
    and spares(after_losing, losing, winning, 0)
    and merges_in_order(winning, after_winning, losing, after_losing)
    and every key: K {
      every index in 0..produced(after_winning) {
        rank(winning, after_winning, losing, after_losing, index, key) <= limit
      }
    }
}

// Whether each element of a merge, from `start` on, is either one side's insertion, which the other
// passes over, or an old element with the winner's setting and any uncontested one of the loser's.
spec fn lines_up<T, K: Key, V>(
  winning: [Step<T, K, V>],
  after_winning: [Step<T, K, V>],
  losing: [Step<T, K, V>],
  after_losing: [Step<T, K, V>],
  start: Int,
) -> Bool {
  every key: K {
    every index in start..produced(after_winning) {
      match (source(after_winning, index, key), source(after_losing, index, key)) {
        (:retained(in_winning, none), :inserted(element, value)) =>
          identical(source(winning, in_winning, key), :inserted(element, value))
        (:inserted(element, value), :retained(in_losing, none)) =>
          identical(source(losing, in_losing, key), :inserted(element, value))
        (:retained(in_winning, uncontested), :retained(in_losing, winning_setting)) => source(
          losing, in_losing, key,
        ) is :retained(origin, losing_setting)
          and identical(source(winning, in_winning, key), :retained(origin, winning_setting))
          and identical(uncontested, if winning_setting is none { losing_setting } else { none })
        else => false
      }
    }
  }
}

// The lowest rank that the next element of a merge can have, if this reads the winner's change.
spec fn Reader.next_rank(self) -> Int {
  3 * @consumed() + if @steps.get(@index) is :insert(_, _) { 0 } else { 1 }
}

// Whether `longer` begins by doing all that `steps` do.
spec fn continues<T, K: Key, V>(longer: [Step<T, K, V>], steps: [Step<T, K, V>]) -> Bool {
  consumed(steps) <= consumed(longer)
    and produced(steps) <= produced(longer)
    and (every origin in 0..consumed(steps) { retains(longer, origin) == retains(steps, origin) })
    and every key: K {
      every index in 0..produced(steps) {
        identical(source(longer, index, key), source(steps, index, key))
      }
    }
}

// One pass of the loop, where the last three parameters are as they stood before it.
proof fn merge_goes_on<T, K: Key, V>(
  winning: [Step<T, K, V>],
  after_winning: [Step<T, K, V>],
  losing: [Step<T, K, V>],
  after_losing: [Step<T, K, V>],
  limit: Int,
  was_after_winning: [Step<T, K, V>],
  was_after_losing: [Step<T, K, V>],
  old_limit: Int,
) {
  spec start = produced(was_after_winning)

  require is_merged(winning, was_after_winning, losing, was_after_losing, old_limit)
  require produced(was_after_losing) == start, old_limit <= limit
  require continues(after_winning, was_after_winning), continues(after_losing, was_after_losing)
  require lines_up(winning, after_winning, losing, after_losing, start)
  require spares(after_winning, winning, losing, consumed(was_after_winning))
  require spares(after_losing, losing, winning, consumed(was_after_losing))
  require every key: K {
    every index in start..produced(after_winning) {
      old_limit <= rank(winning, after_winning, losing, after_losing, index, key) <= limit
    }
  }

  require every key: K {
    every index in start + 1..produced(after_winning) {
      rank(winning, after_winning, losing, after_losing, index - 1, key)
        <= rank(winning, after_winning, losing, after_losing, index, key)
    }
  }

  claim is_merged(winning, after_winning, losing, after_losing, limit)

  prove every key: K {
    every index in 0..start {
      rank(winning, after_winning, losing, after_losing, index, key)
        == rank(winning, was_after_winning, losing, was_after_losing, index, key)
    }
  }

  prove lines_up(winning, after_winning, losing, after_losing, 0)
}

proof fn what_a_merge_does<T, K: Key, V>(
  winning: [Step<T, K, V>],
  after_winning: [Step<T, K, V>],
  losing: [Step<T, K, V>],
  after_losing: [Step<T, K, V>],
  limit: Int,
) {
  require is_merged(winning, after_winning, losing, after_losing, limit)
  require produced(after_winning) == produced(after_losing)
  claim converge(winning, after_winning, losing, after_losing, produced(after_winning))
  claim spares(after_winning, winning, losing, 0) and spares(after_losing, losing, winning, 0)
  claim merges_attributes(winning, after_winning, losing, after_losing)
  claim merges_in_order(winning, after_winning, losing, after_losing)
  claim sets_only_its_own(after_losing, winning, after_winning)
    and sets_only_its_own(after_winning, losing, after_losing)

  unfold is_merged(winning, after_winning, losing, after_losing, limit)
}
