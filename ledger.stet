part of changeset

// A server's entries, apart from the sequence that they make.
type Ledger<T: Copy + Owned, K: Key + Copy + Owned, V: Equal + Copy + Owned> {
  // The number of elements in that sequence.
  sequence_size: Size,

  // The item at index `at` took the sequence from revision `at` to the next.
  log: Tail<Landed<T, K, V>> = Tail {},

  // Where each client's submissions are in the log, in order, so that none takes a search. Of its
  // forgotten ones, only the latest keeps its index.
  indexes: Map<Text, Tail<Size>> = Map(),
}
  // No submission lands twice, even if its entry has been forgotten.
  claim every later in 0..@log.all.size {
    every at in 0..later {
      not @log.all[at].is_for(@log.all[later].client, @log.all[later].number)
    }
  }

  claim every at, landed in @log.all {
    @indexes.get(landed.client) is some(indexes)
      and 1 <= landed.number <= indexes.all.size
      and indexes.all[landed.number - 1] == at
  }

  claim every client, indexes in @indexes {
    every nth, at in indexes.all { at < @log.all.size and @log.all[at].is_for(client, nth + 1) }
  }

  // A client's submissions land in the order of their numbers.
  claim every _, indexes in @indexes {
    indexes.all.size <= @log.all.size and every later in 0..indexes.all.size {
      every earlier in 0..later { indexes.all[earlier] < indexes.all[later] }
    }
  }

  // A client's first kept index is its number 1's, or else that of a forgotten entry.
  claim every _, indexes in @indexes {
    indexes.start < indexes.all.size
      and (indexes.start == 0 or indexes.all[indexes.start] < @log.start)
  }

  claim every at in 1..@log.all.size {
    @log.all[at - 1].change.size_after == @log.all[at].change.size_before
  }
  claim if @log.all.last() is some(latest) { latest.change.size_after == @sequence_size }

type Landed<T: Copy + Owned, K: Key + Copy + Owned, V: Equal + Copy + Owned> {
  client: Text,
  number: Int,
  change: Changeset<T, K, V>,
}

// Records a client's next change.
fn Ledger.add(edit self, client: Str, take change: Changeset<T, K, V>)
    fails LengthMismatch | TooLong {
  spec before = old self

  claim (fails LengthMismatch) == (change.size_before != before.sequence_size)
  claim if fails { identical(self, before) }
  claim if succeeds {
    @sequence_size == change.size_after
      and @log.start == before.log.start
      and identical(
        @log.all,
        before.log.all + [Landed { client, number: before.next_number(client), change }],
      )
  }

  change.check_fits(@sequence_size)
  number = @next_number(client)
  at = @log.size()
  check_size(at + 1)  // A revision is a Size, and memory no longer keeps it in range.
  @sequence_size = change.size_after
  @indexes.get_or_insert(client, Tail {}).push(at)
  @log.push(Landed { client, number, change })
}

fn Ledger.forget_before(edit self, end: Size) {
  require end <= @log.size()
  claim identical(@log.all, old @log.all) and @log.start == max(old @log.start, end)
  claim @sequence_size == old @sequence_size
  claim if end <= old @log.start { identical(self, old self) }

  for at in @log.start..end {
    Landed { client, number, .. } = @log.item(at)
    @indexes[client].forget_before(number - 1)
    @log.forget_before(at + 1)
  }
}

fn Ledger.next_number(self, client: Str) -> Int {
  if @indexes.get(client) is some(indexes) { indexes.size() + 1 } else { 1 }
}

// Where this submission is in the log, or if it's forgotten, where its client's latest such was.
fn Ledger.index_of(self, client: Str, number: Int) -> Size? {
  require number >= 1

  indexes = try @indexes.get(client)
  if number <= indexes.size() { indexes.item(max(number - 1, indexes.start)) } else { none }
}
