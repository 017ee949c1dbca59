part of changeset

// Puts a group's changes in one order. It does no networking, so the app brings it each submission,
// and takes its entries to every client.
pub type Server<T: Copy + Owned, K: Key + Copy + Owned, V: Equal + Copy + Owned> {
  pub readonly sequence: Sequence<T, K, V>,
  ledger: Ledger<T, K, V>,
}
  claim @ledger.sequence_size == @sequence.size()

// A server at revision 0.
pub fn Server.new(take sequence: Sequence<T, K, V>) -> Server<T, K, V> {
  Server { ledger: Ledger { sequence_size: sequence.size() }, sequence }
}

// A server that carries on where an earlier one stopped, given that one's first sequence and all
// its entries, in order.
pub fn Server.rebuild(take first: Sequence<T, K, V>, entries: [Entry<T, K, V>]) -> Server<T, K, V>
    fails OutOfOrder | BadNumber | LengthMismatch | TooLong {
  claim if succeeds {
    result.ledger.log.all.size == entries.size and every at, entry in entries {
      entry.revision == at + 1
        and result.ledger.log.all[at].is_for(entry.client, entry.number)
        and same_sources(result.ledger.log.all[at].change.steps, entry.steps)
    }
  }

  claim if succeeds { result.oldest_revision() == 0 }
  claim never panics

  var ledger = Ledger<T, K, V> { sequence_size: first.size() }
  for at, entry in entries {
    invariant ledger.log.all.size == at and every done in 0..at {
      entries[done].revision == done + 1
        and ledger.log.all[done].is_for(entries[done].client, entries[done].number)
        and same_sources(ledger.log.all[done].change.steps, entries[done].steps)
    }

    Entry { revision, client, number, steps } = entry
    if revision != at + 1 { fail OutOfOrder { revision, needed: at + 1 } }
    next = ledger.next_number(client)
    if number != next { fail BadNumber { number, next } }
    ledger.add(client, Changeset.of(steps))
  }

  Server { sequence: ledger.replay(first), ledger }
}

pub fn Server.revision(self) -> Size { @ledger.log.size() }

// The lowest revision that it can give the entries after.
pub fn Server.oldest_revision(self) -> Size { @ledger.log.start }

// Forgets the entries up to and including this revision, which every client should have reached.
pub fn Server.forget_up_to(edit self, revision: Int) fails UnknownRevision {
  spec before = old self

  claim fails == not 0 <= revision <= before.revision()
  claim if fails or revision <= before.oldest_revision() {
    identical(self, before)
  } else {
    @oldest_revision() == revision
  }

  claim identical(@sequence, before.sequence) and identical(@ledger.log.all, before.ledger.log.all)
  claim never panics

  @check_revision(revision)
  @ledger.forget_before(revision)
}

// Returns what a client at this revision has yet to get, in order.
pub fn Server.entries_after(self, revision: Int) -> List<Entry<T, K, V>>
    fails UnknownRevision | Forgotten {
  claim (fails UnknownRevision) == not 0 <= revision <= @ledger.log.all.size
  claim (fails Forgotten) == (0 <= revision < @oldest_revision())
  claim if fails Forgotten(refusal) { refusal.oldest == @oldest_revision() }
  claim if succeeds {
    result.size == @ledger.log.all.size - revision and every offset, entry in result {
      entry.revision == revision + offset + 1 and @has_entry(entry)
    }
  }

  claim never panics

  @check_revision(revision)
  @check_kept(revision)
  List.filled_by(@revision() - revision, offset => @entry_at(revision + offset))
}

// Transforms a submission past the entries after its revision, which win ties, applies it, and
// returns its entry. A repeat changes nothing, and gets the same entry again if that's kept.
pub fn Server.submit(edit self, submission: Submission<T, K, V>) -> Entry<T, K, V>
    fails UnknownRevision | Forgotten | BadNumber | IdTaken | LengthMismatch | TooLong {
  spec before = old self

  claim if fails { identical(self, before) }
  claim if succeeds {
    before.may_accept(submission)
  } else {
    fails TooLong or not before.may_accept(submission)
  }

  claim if fails Forgotten(refusal) {
    refusal.oldest == @oldest_revision() and submission.revision < refusal.oldest
  }

  claim if succeeds {
    result.client == submission.client and result.number == submission.number and @has_entry(result)
  }

  // A repeat changes nothing, and anything else adds one entry, whose change is applied.
  claim if succeeds {
    if before.has_landed(submission.client, submission.number, before.ledger.log.all.size) {
      identical(self, before)
    } else {
      result.revision == @ledger.log.all.size and @is_one_entry_after(before)
    }
  }

  claim never panics

  Submission { client, number, revision, steps } = submission
  @check_revision(revision)
  next = @ledger.next_number(client)
  if not 1 <= number <= next { fail BadNumber { number, next } }

  // A client that had seen this number's entry would have moved on to the next.
  earlier = @ledger.index_of(client, number)
  if earlier is some(at) and at < revision { fail IdTaken { revision: at + 1 } }

  var change = Changeset<T, K, V>.of(steps)
  if revision >= @ledger.log.start { change.check_fits(@size_at(revision)) }

  // A repeat needs only its own entry, and not those that it was transformed past.
  if earlier is some(at) and at >= @ledger.log.start { return @entry_at(at) }
  @check_kept(revision)

  for at in revision..@revision() {
    invariant change.size_before == @size_at(at)

    change = change.transform(@ledger.log.item(at).change, :theirs).ours
  }

  @land(client, change)
  @entry_at(@revision() - 1)
}

// Applies a client's next change, which is for the current sequence.
fn Server.land(edit self, client: Str, take change: Changeset<T, K, V>)
    fails LengthMismatch | TooLong {
  claim (fails LengthMismatch) == (change.size_before != (old @sequence).size())
  claim if fails { identical(self, old self) }
  claim if succeeds { @is_one_entry_after(old self) }
  claim if succeeds {
    identical(@ledger.log.all[@ledger.log.all.size - 1], Landed {
      client,
      number: (old self).ledger.next_number(client),
      change,
    })
  }

  sequence = @sequence.apply(change)
  @ledger.add(client, change)
  @sequence = sequence
}

fn Server.check_revision(self, revision: Int) fails UnknownRevision {
  if not 0 <= revision <= @revision() { fail UnknownRevision { revision, latest: @revision() } }
}

fn Server.check_kept(self, revision: Int) fails Forgotten {
  if revision < @ledger.log.start { fail Forgotten { revision, oldest: @ledger.log.start } }
}

fn Server.size_at(self, revision: Size) -> Size {
  require revision >= @ledger.log.start

  if revision < @revision() {
    @ledger.log.item(revision).change.size_before
  } else {
    @sequence.size()
  }
}

fn Server.entry_at(self, at: Size) -> Entry<T, K, V> {
  require @ledger.log.start <= at < @revision()

  Landed { client, number, change } = @ledger.log.item(at)
  Entry { revision: at + 1, client, number, steps: change.steps }
}

spec fn Landed.is_for(self, client: Str, number: Int) -> Bool {
  @client == client and @number == number
}

// Whether this submission's entry is among those up to `revision`.
spec fn Server.has_landed(self, client: Str, number: Int, revision: Int) -> Bool {
  any at in 0..min(revision, @ledger.log.all.size) { @ledger.log.all[at].is_for(client, number) }
}

// Whether a submission has none of the faults that a server refuses.
spec fn Server.may_accept(self, submission: Submission<T, K, V>) -> Bool {
  Submission { client, number, revision, steps } = submission
  0 <= revision <= @ledger.log.all.size
    and (number == 1 or (number > 1 and @has_landed(client, number - 1, @ledger.log.all.size)))
    and not @has_landed(client, number, revision)
    and if revision < @ledger.log.start {
      // Only a repeat of an entry that's kept can do without the entries after its revision.
      @has_landed(client, number, @ledger.log.all.size)
        and not @has_landed(client, number, @ledger.log.start)
    } else if revision < @ledger.log.all.size {
      consumed(steps) == @ledger.log.all[revision].change.size_before
    } else {
      consumed(steps) == @sequence.size()
    }
}

spec fn Server.has_entry(self, entry: Entry<T, K, V>) -> Bool {
  1 <= entry.revision <= @ledger.log.all.size
    and @ledger.log.all[entry.revision - 1].is_for(entry.client, entry.number)
    and identical(@ledger.log.all[entry.revision - 1].change.steps, entry.steps)
}

// Whether this is `before` with one more entry, and with that entry's change applied.
spec fn Server.is_one_entry_after(self, before: Server<T, K, V>) -> Bool {
  @ledger.log.all.size == before.ledger.log.all.size + 1
    and @ledger.log.start == before.ledger.log.start
    and identical(@ledger.log.all[..before.ledger.log.all.size], before.ledger.log.all[..])
    and @sequence.is_after(
      before.sequence,
      @ledger.log.all[before.ledger.log.all.size].change.steps,
    )
}
