part of changeset

// Changes that apply one after another. They're composed in pairs, then in pairs of pairs and so
// on, so n changes make about log n links, and each change is copied about log n times in all.
//
// A copy shares its links, so it's cheap to keep one from before each change.
type Chain<T: Copy + Owned, K: Key + Copy + Owned, V: Equal + Copy + Owned> {
  links: List<Link<T, K, V>> = [],
}
  claim every at in 1..@links.size {
    @links[at - 1].change.size_after == @links[at].change.size_before
  }

// The composition of 2^rank changes. One with no rank is left as it is when others are added.
type Link<T: Copy + Owned, K: Key + Copy + Owned, V: Equal + Copy + Owned> {
  change: Frozen<Changeset<T, K, V>>,
  rank: Size? = none,
}

// Starts from a change that may be large, and that adding more shouldn't cost a visit to.
fn Chain.of(take only: Changeset<T, K, V>?) -> Chain<T, K, V> {
  claim result.amounts_to(old only)

  change = take only else return Chain {}
  Chain { links: [Link { change: Frozen.of(change) }] }
}

fn Chain.is_empty(self) -> Bool { @links.is_empty() }

fn Chain.push(edit self, take change: Changeset<T, K, V>) fails LengthMismatch {
  claim fails
    == ((old @links).last() is some(last) and last.change.size_after != (old change).size_before)
  claim if succeeds { @extends(old self, old change) }

  @push_composing_if(change, (_, _) => true)
}

// Adds a change, and composes each pair of one rank that results, until `may_compose` refuses one.
fn Chain.push_composing_if(
  edit self,
  take change: Changeset<T, K, V>,
  may_compose: fn(Changeset<T, K, V>, Changeset<T, K, V>) -> Bool,
) fails LengthMismatch {
  claim fails
    == ((old @links).last() is some(last) and last.change.size_after != (old change).size_before)
  claim if succeeds { @extends(old self, old change) }

  if @links.last() is some(last) { change.check_fits(last.change.size_after) }
  var rank = 0
  while @links.last() is some(last) and last.rank == rank {
    invariant rank + @links.size == (old @links).size
    invariant identical(@links[..], (old @links)[..@links.size])
    invariant change.size_after == (old change).size_after
    invariant change.size_before
      == if rank == 0 {
        (old change).size_before
      } else {
        (old @links)[@links.size].change.size_before
      }

    invariant every key: K {
      every index in 0..change.size_after {
        identical(
          source(change.steps, index, key).through_all(@links, key),
          source((old change).steps, index, key).through_all(old @links, key),
        )
      }
    }

    if not may_compose(last.change.value, change) { break }
    change = last.change.compose(change)
    _ = @links.pop()
    rank += 1
  }

  @links.push(Link { change: Frozen.of(change), rank })
}

// Whether its last two links have the same rank, as they do just after a pair was refused.
fn Chain.ends_in_uncomposed_pair(self) -> Bool {
  @links.size >= 2 and @links[@links.size - 2].rank == @links[@links.size - 1].rank
}

fn Chain.applied_to(self, take sequence: Sequence<T, K, V>) -> Sequence<T, K, V>
    fails LengthMismatch {
  claim if succeeds { result.size() == @size_through((old sequence).size()) }

  for link in @links { sequence = sequence.apply(link.change.value) }
  sequence
}

// Returns one change that does them all, or none if there are none.
fn Chain.composed(self) -> Changeset<T, K, V>? {
  claim @amounts_to(result)

  var all = (try @links.first()).change.value
  for at in 1..@links.size {
    invariant all.size_after == @links[at - 1].change.size_after
    invariant every key: K {
      every index in 0..all.size_after {
        identical(source(all.steps, index, key), chained_source(@links[..at], index, key))
      }
    }

    all = all.compose(@links[at].change.value) catch _ { panic("a chain's links fit each other") }
  }

  all
}

// Where an element comes from, and what was done to it, in all these links.
spec fn chained_source<T: Copy + Owned, K: Key + Copy + Owned, V: Equal + Copy + Owned>(
  links: [Link<T, K, V>],
  index: Int,
  key: K,
) -> Source<T, V> {
  if links.size == 0 { return :retained(index, none) }
  latest = source(links[links.size - 1].change.steps, index, key)
  :retained(origin, setting) = latest else return latest
  chained_source(links[..links.size - 1], origin, key).then(setting)
}

spec fn Source.through_all<T: Copy + Owned, V: Equal + Copy + Owned, K: Key + Copy + Owned>(
  self,
  earlier: [Link<T, K, V>],
  key: K,
) -> Source<T, V> {
  :retained(index, setting) = self else return self
  chained_source(earlier, index, key).then(setting)
}

// The size that this makes of a size. It's -1 if they don't fit.
spec fn Chain.size_through(self, size: Int) -> Int {
  if @links.size == 0 { return size }
  if @links[0].change.size_before == size { @links[@links.size - 1].change.size_after } else { -1 }
}

// Whether this does what `before` and then the change do.
spec fn Chain.extends(self, before: Chain<T, K, V>, change: Changeset<T, K, V>) -> Bool {
  @links.size > 0
    and before.size_through(@links[0].change.size_before) == change.size_before
    and @links[@links.size - 1].change.size_after == change.size_after
    and every key: K {
      every index in 0..change.size_after {
        identical(
          chained_source(@links, index, key),
          source(change.steps, index, key).through_all(before.links, key),
        )
      }
    }
}

// Whether this does just what the change does, or is empty if there's none.
spec fn Chain.amounts_to(self, whole: Changeset<T, K, V>?) -> Bool {
  change = whole else return @links.size == 0
  @links.size > 0 and @size_through(change.size_before) == change.size_after and every key: K {
    every index in 0..change.size_after {
      identical(chained_source(@links, index, key), source(change.steps, index, key))
    }
  }
}
