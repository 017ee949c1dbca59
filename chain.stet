part of changeset

// Changes that apply one after another. They're composed in pairs, then in pairs of pairs and so
// on, so n changes make about log n links, and each change is copied about log n times in all.
//
// A copy shares its links, so it's cheap to keep one from before each change.
type Chain<T: Copy + Owned, K: Key + Copy + Owned, V: Equal + Copy + Owned> {
  links: List<Link<T, K, V>> = [],
}

// The composition of 2^rank changes.
type Link<T: Copy + Owned, K: Key + Copy + Owned, V: Equal + Copy + Owned> {
  change: Frozen<Changeset<T, K, V>>,
  rank: Size = 0,
}

fn Chain.of(take only: Changeset<T, K, V>?) -> Chain<T, K, V> {
  change = take only else return Chain {}
  Chain { links: [Link { change: Frozen.of(change) }] }
}

fn Chain.is_empty(self) -> Bool { @links.is_empty() }

fn Chain.push(edit self, take change: Changeset<T, K, V>) fails LengthMismatch {
  _ = @push_while(change, (_, _) => true)
}

// Adds a change, but stops composing and returns false at a pair that `may_compose` refuses.
fn Chain.push_while(
  edit self,
  take change: Changeset<T, K, V>,
  may_compose: fn(Changeset<T, K, V>, Changeset<T, K, V>) -> Bool,
) -> Bool fails LengthMismatch {
  var rank = 0, is_allowed = true
  while @links.last() is some(last) and last.rank == rank {
    is_allowed = may_compose(last.change.value, change)
    if not is_allowed { break }
    change = last.change.compose(change)
    _ = @links.pop()
    rank += 1
  }

  @links.push(Link { change: Frozen.of(change), rank })
  is_allowed
}

fn Chain.applied_to(self, take sequence: Sequence<T, K, V>) -> Sequence<T, K, V>
    fails LengthMismatch {
  for link in @links { sequence = sequence.apply(link.change.value) }
  sequence
}

// Returns one change that does them all, or none if there are none.
fn Chain.composed(take self) -> Changeset<T, K, V>? {
  if @is_empty() { return none }
  var all = @links.remove(0).change.into_owned()
  for link in @links {
    all = all.compose(link.change.value) catch _ { panic("a chain's links fit each other") }
  }

  all
}
