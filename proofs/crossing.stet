// Why a client stays in step when someone else's entry arrives. The entry crosses its sent change
// and then its unsent one, and each crossing reaches the same result in either order.
part of changeset

// Whether `own` and then `after_own` do what `incoming` and then `after_incoming` do.
spec fn crosses<T: Copy + Owned, K: Key + Copy + Owned, V: Equal + Copy + Owned>(
  own: Changeset<T, K, V>?,
  after_own: Changeset<T, K, V>,
  incoming: Changeset<T, K, V>,
  after_incoming: Changeset<T, K, V>?,
) -> Bool {
  size_through(own, incoming.size_before) == after_own.size_before
    and size_through(after_incoming, incoming.size_after) == after_own.size_after
    and (after_incoming is none) == (own is none)
    and every key: K {
      every index in 0..after_own.size_after {
        identical(
          source(after_own.steps, index, key).through_any(own, key),
          Source<T, V>.retained(index, none)
            .through_any(after_incoming, key)
            .through(incoming.steps, key),
        )
      }
    }
}

proof fn crossing_keeps_step<T: Copy + Owned, K: Key + Copy + Owned, V: Equal + Copy + Owned>(
  before: Client<T, K, V>,
  after: Client<T, K, V>,
  incoming: Changeset<T, K, V>,
  after_sent: Changeset<T, K, V>,
  applied: Changeset<T, K, V>,
  old_unsent: Changeset<T, K, V>?,
  new_unsent: Changeset<T, K, V>?,
) {
  require before.unsent.amounts_to(old_unsent), after.unsent.amounts_to(new_unsent)
  require crosses(before.sent, after_sent, incoming, after.sent)
  require crosses(old_unsent, applied, after_sent, new_unsent)
  require after.sequence.is_after(before.sequence, applied.steps)
  claim every base: Sequence<T, K, V> {
    every next: Sequence<T, K, V> {
      if before.sequence.comes_from(base, before.sent, before.unsent)
          and next.is_after(base, incoming.steps) {
        after.sequence.comes_from(next, after.sent, after.unsent)
      }
    }
  } by {
    if before.sequence.comes_from(base, before.sent, before.unsent)
        and next.is_after(base, incoming.steps) {
      prove after.unsent.size_through(size_through(after.sent, next.size()))
        == after.sequence.size()
      prove every key: K {
        every index in 0..after.sequence.size() {
          identical(
            source(after.sequence.content.steps, index, key),
            chained_source(after.unsent.links, index, key)
              .through_any(after.sent, key)
              .through(next.content.steps, key),
          )
        }
      } by {
        spec in_unsent = Source<T, V>.retained(index, none).through_any(new_unsent, key)
        spec in_sent = in_unsent.through_any(after.sent, key)
        prove identical(chained_source(after.unsent.links, index, key), in_unsent)

        // Following a retained element back by hand keeps the search short.
        if source(applied.steps, index, key) is :retained(origin, _) {
          spec in_old = chained_source(before.unsent.links, origin, key)
          prove identical(in_old, Source<T, V>.retained(origin, none).through_any(old_unsent, key))
          prove identical(
            source(before.sequence.content.steps, origin, key),
            in_old.through_any(before.sent, key).through(base.content.steps, key),
          )
        }

        prove identical(
          source(after.sequence.content.steps, index, key),
          source(applied.steps, index, key)
            .through_any(old_unsent, key)
            .through_any(before.sent, key)
            .through(base.content.steps, key),
        )
        prove identical(
          source(applied.steps, index, key).through_any(old_unsent, key),
          in_unsent.through(after_sent.steps, key),
        )
        prove identical(
          in_unsent.through(after_sent.steps, key).through_any(before.sent, key),
          in_sent.through(incoming.steps, key),
        )
        prove identical(
          in_sent.through(incoming.steps, key).through(base.content.steps, key),
          in_sent.through(next.content.steps, key),
        )
      }
    }
  }
}

// A client's own entry moves its sent change into the server's sequence.
proof fn confirming_keeps_step<T: Copy + Owned, K: Key + Copy + Owned, V: Equal + Copy + Owned>(
  sent: Changeset<T, K, V>?,
  entry: [Step<T, K, V>],
) {
  claim if sent is some(own)
      and own.size_before == consumed(entry)
      and same_sources(entry, own.steps) {
    every base: Sequence<T, K, V> {
      every next: Sequence<T, K, V> {
        every sequence: Sequence<T, K, V> {
          every unsent: Chain<T, K, V> {
            if sequence.comes_from(base, sent, unsent) and next.is_after(base, entry) {
              sequence.comes_from(next, none, unsent)
            }
          }
        }
      }
    }
  }
}
