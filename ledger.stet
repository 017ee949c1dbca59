part of changeset

// A server's entries, apart from the sequence that they make.
type Ledger<T: Copy + Owned, K: Key + Copy + Owned, V: Equal + Copy + Owned> {
  // The number of elements in that sequence.
  sequence_size: Size,

  // The item at index `at` took the sequence from revision `at` to the next.
  log: Tail<Landed<T, K, V>> = Tail {},

  // Where each client's submissions are in the log, in order, so that none takes a search. Of its
  // forgotten ones, only the latest keeps its index.
  indexes: Map<Text, Tail<Size>> = Map(),
}
  // No submission lands twice, even if its entry has been forgotten.
  claim every later in 0..@log.all.size {
    every at in 0..later {
      not @log.all[at].is_for(@log.all[later].client, @log.all[later].number)
    }
  }

  claim every at, landed in @log.all {
    @indexes.get(landed.client) is some(indexes)
      and 1 <= landed.number <= indexes.all.size
      and indexes.all[landed.number - 1] == at
  }

  claim every client, indexes in @indexes {
    every nth, at in indexes.all { at < @log.all.size and @log.all[at].is_for(client, nth + 1) }
  }

  // A client's submissions land in the order of their numbers.
  claim every _, indexes in @indexes {
    indexes.all.size <= @log.all.size and every later in 0..indexes.all.size {
      every earlier in 0..later { indexes.all[earlier] < indexes.all[later] }
    }
  }

  // A client's first kept index is its number 1's, or else that of a forgotten entry.
  claim every _, indexes in @indexes {
    indexes.start < indexes.all.size
      and (indexes.start == 0 or indexes.all[indexes.start] < @log.start)
  }

  claim every at in 1..@log.all.size {
    @log.all[at - 1].change.size_after == @log.all[at].change.size_before
  }
  claim if @log.all.last() is some(latest) { latest.change.size_after == @sequence_size }

type Landed<T: Copy + Owned, K: Key + Copy + Owned, V: Equal + Copy + Owned> {
  client: Text,
  number: Int,
  change: Changeset<T, K, V>,
}

// A ledger of all these entries, which start from a sequence of this size.
fn Ledger.of(first_size: Size, entries: [Entry<T, K, V>]) -> Ledger<T, K, V>
    fails OutOfOrder | BadNumber | LengthMismatch | TooLong {
  claim if succeeds {
    result.matches(entries) and result.log.start == 0 and result.size_at(0) == first_size
  }

  var ledger = Ledger<T, K, V> { sequence_size: first_size }
  for at, entry in entries {
    // So far it has just the entries that have been read.
    invariant ledger.matches(entries[..at])
    invariant ledger.log.start == 0 and ledger.size_at(0) == first_size

    Entry { revision, client, number, steps } = entry
    if revision != at + 1 { fail OutOfOrder { revision, needed: at + 1 } }
    next = ledger.next_number(client)
    if number != next { fail BadNumber { number, next } }
    ledger.add(client, Changeset.of(steps))
  }

  ledger
}

fn Ledger.revision(self) -> Size { @log.size() }
fn Ledger.oldest_revision(self) -> Size { @log.start }

// Records a client's next change.
fn Ledger.add(edit self, client: Str, take change: Changeset<T, K, V>)
    fails LengthMismatch | TooLong {
  spec before = old self

  claim (fails LengthMismatch) == (change.size_before != before.sequence_size)
  claim if fails { identical(self, before) }
  claim if succeeds {
    @sequence_size == change.size_after
      and @log.start == before.log.start
      and identical(
        @log.all,
        before.log.all + [Landed { client, number: before.next_number(client), change }],
      )
  }

  change.check_fits(@sequence_size)
  number = @next_number(client)
  at = @log.size()
  check_size(at + 1)  // A revision is a Size, and memory no longer keeps it in range.
  @sequence_size = change.size_after
  @indexes.get_or_insert(client, Tail {}).push(at)
  @log.push(Landed { client, number, change })
}

fn Ledger.forget_before(edit self, end: Size) {
  require end <= @log.size()
  claim identical(@log.all, old @log.all) and @log.start == max(old @log.start, end)
  claim @sequence_size == old @sequence_size
  claim if end <= old @log.start { identical(self, old self) }

  for at in @log.start..end {
    Landed { client, number, .. } = @log.item(at)
    @indexes[client].forget_before(number - 1)
    @log.forget_before(at + 1)
  }
}

fn Ledger.next_number(self, client: Str) -> Int {
  if @indexes.get(client) is some(indexes) { indexes.size() + 1 } else { 1 }
}

// Where this submission is in the log, or if it's forgotten, where its client's latest such was.
fn Ledger.index_of(self, client: Str, number: Int) -> Size? {
  require number >= 1

  indexes = try @indexes.get(client)
  if number <= indexes.size() { indexes.item(max(number - 1, indexes.start)) } else { none }
}

fn Ledger.check_revision(self, revision: Int) fails UnknownRevision {
  if not 0 <= revision <= @revision() { fail UnknownRevision { revision, latest: @revision() } }
}

fn Ledger.check_kept(self, revision: Int) fails Forgotten {
  if revision < @log.start { fail Forgotten { revision, oldest: @log.start } }
}

// The size that the sequence had at this revision.
fn Ledger.size_at(self, revision: Size) -> Size {
  require revision >= @log.start

  if revision < @revision() { @log.item(revision).change.size_before } else { @sequence_size }
}

// The entry at this index of the log.
fn Ledger.entry_at(self, at: Size) -> Entry<T, K, V> {
  require @log.start <= at < @revision()

  Landed { client, number, change } = @log.item(at)
  Entry { revision: at + 1, client, number, steps: change.steps }
}

// Transforms a change that was made at this revision past the later entries, which win ties.
fn Ledger.rebase(self, take change: Changeset<T, K, V>, revision: Size) -> Changeset<T, K, V>
    fails LengthMismatch | TooLong {
  require @log.start <= revision <= @revision() and change.size_before == @size_at(revision)
  claim if succeeds { result.size_before == @sequence_size } else { fails TooLong }

  for at in revision..@revision() {
    invariant change.size_before == @size_at(at)

    change = change.transform(@log.item(at).change, :theirs).ours
  }

  change
}

spec fn Landed.is_for(self, client: Str, number: Int) -> Bool {
  @client == client and @number == number
}

// Every entry that it has ever had, even those that are forgotten, and how many those are.
spec fn Ledger.landed(self) -> [Landed<T, K, V>] { @log.all }
spec fn Ledger.count(self) -> Int { @log.all.size }

// Whether this submission's entry is among those up to `revision`.
spec fn Ledger.has_landed(self, client: Str, number: Int, revision: Int) -> Bool {
  any at in 0..min(revision, @count()) { @log.all[at].is_for(client, number) }
}

// Whether a submission has none of the faults that a server refuses.
spec fn Ledger.may_accept(self, submission: Submission<T, K, V>) -> Bool {
  Submission { client, number, revision, steps } = submission
  0 <= revision <= @count()
    and (number == 1 or (number > 1 and @has_landed(client, number - 1, @count())))
    and not @has_landed(client, number, revision)
    and if revision < @log.start {
      // Only a repeat of an entry that's kept can do without the entries after its revision.
      @has_landed(client, number, @count()) and not @has_landed(client, number, @log.start)
    } else if revision < @count() {
      consumed(steps) == @log.all[revision].change.size_before
    } else {
      consumed(steps) == @sequence_size
    }
}

spec fn Ledger.has_entry(self, entry: Entry<T, K, V>) -> Bool {
  1 <= entry.revision <= @count()
    and @log.all[entry.revision - 1].is_for(entry.client, entry.number)
    and identical(@log.all[entry.revision - 1].change.steps, entry.steps)
}

// Whether it has had just these entries, in order, though their steps needn't be in normal form.
spec fn Ledger.matches(self, entries: [Entry<T, K, V>]) -> Bool {
  @count() == entries.size and every at, entry in entries {
    entry.revision == at + 1
      and @log.all[at].is_for(entry.client, entry.number)
      and same_sources(@log.all[at].change.steps, entry.steps)
  }
}

// Whether this is `before` with one more entry, and no more forgotten.
spec fn Ledger.is_one_entry_after(self, before: Ledger<T, K, V>) -> Bool {
  @count() == before.count() + 1
    and @log.start == before.log.start
    and identical(@log.all[..before.count()], before.log.all[..])
}
