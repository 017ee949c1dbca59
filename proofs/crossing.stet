// Why a client stays in step when someone else's entry arrives. The entry crosses its sent change
// and then its unsent one, and each crossing reaches the same result in either order.
part of changeset

// Whether `own` and then `after_own` do what `incoming` and then `after_incoming` do.
spec fn crosses<T: Copy + Owned, K: Key + Copy + Owned, V: Equal + Copy + Owned>(
  own: Changeset<T, K, V>?,
  after_own: Changeset<T, K, V>,
  incoming: Changeset<T, K, V>,
  after_incoming: Changeset<T, K, V>?,
) -> Bool {
  size_through(own, incoming.size_before) == after_own.size_before
    and size_through(after_incoming, incoming.size_after) == after_own.size_after
    and (after_incoming is none) == (own is none)
    and every key: K {
      every index in 0..after_own.size_after {
        identical(
          source(after_own.steps, index, key).through_any(own, key),
          Source<T, V>.retained(index, none)
            .through_any(after_incoming, key)
            .through(incoming.steps, key),
        )
      }
    }
}

proof fn crossing_keeps_step<T: Copy + Owned, K: Key + Copy + Owned, V: Equal + Copy + Owned>(
  before: Client<T, K, V>,
  after: Client<T, K, V>,
  incoming: Changeset<T, K, V>,
  after_sent: Changeset<T, K, V>,
  applied: Changeset<T, K, V>,
) {
  require crosses(before.sent, after_sent, incoming, after.sent)
  require crosses(before.unsent.composed(), applied, after_sent, after.unsent.composed())
  require after.sequence.is_after(before.sequence, applied.steps)
  claim every base: Sequence<T, K, V> {
    every next: Sequence<T, K, V> {
      if before.is_in_step(base) and next.is_after(base, incoming.steps) { after.is_in_step(next) }
    }
  } by {
    if before.is_in_step(base) and next.is_after(base, incoming.steps) {
      prove every key: K {
        every index in 0..after.sequence.size() {
          identical(
            source(after.sequence.content.steps, index, key),
            after.source_in(next, :retained(index, none), key),
          )
        }
      } by {
        spec in_unsent =
          Source<T, V>.retained(index, none).through_any(after.unsent.composed(), key)
        spec in_sent = in_unsent.through_any(after.sent, key)
        prove identical(
          source(after.sequence.content.steps, index, key),
          before.source_in(base, source(applied.steps, index, key), key),
        )
        prove identical(
          source(applied.steps, index, key).through_any(before.unsent.composed(), key),
          in_unsent.through(after_sent.steps, key),
        )
        prove identical(
          in_unsent.through(after_sent.steps, key).through_any(before.sent, key),
          in_sent.through(incoming.steps, key),
        )
        prove identical(
          in_sent.through(incoming.steps, key).through(base.content.steps, key),
          in_sent.through(next.content.steps, key),
        )
      }
    }
  }
}
