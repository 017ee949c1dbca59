part of changeset

// Puts a group's changes in one order. It does no networking, so the app brings it each submission,
// and takes its entries to every client.
pub type Server<T: Copy + Owned, K: Key + Copy + Owned, V: Equal + Copy + Owned> {
  pub readonly sequence: Sequence<T, K, V>,
  ledger: Ledger<T, K, V>,
}
  claim @ledger.sequence_size == @sequence.size()

// A server at revision 0.
pub fn Server.new(take sequence: Sequence<T, K, V>) -> Server<T, K, V> {
  Server { ledger: Ledger { sequence_size: sequence.size() }, sequence }
}

// A server that carries on where an earlier one stopped, given that one's first sequence and all
// its entries, in order.
pub fn Server.rebuild(take first: Sequence<T, K, V>, entries: [Entry<T, K, V>]) -> Server<T, K, V>
    fails OutOfOrder | BadNumber | LengthMismatch | TooLong {
  claim if succeeds {
    result.ledger.matches(entries) and result.oldest_revision() == 0
  }

  claim never panics

  ledger = Ledger.of(first.size(), entries)
  Server { sequence: ledger.replay(first), ledger }
}

pub fn Server.revision(self) -> Size { @ledger.revision() }

// The lowest revision that it can give the entries after.
pub fn Server.oldest_revision(self) -> Size { @ledger.oldest_revision() }

// Forgets the entries up to and including this revision, which every client should have reached.
pub fn Server.forget_up_to(edit self, revision: Int) fails UnknownRevision {
  spec before = old self

  claim fails == not 0 <= revision <= before.revision()
  claim if fails or revision <= before.oldest_revision() {
    identical(self, before)
  } else {
    @oldest_revision() == revision
  }

  claim identical(@sequence, before.sequence)
    and identical(@ledger.landed(), before.ledger.landed())
  claim never panics

  @ledger.check_revision(revision)
  @ledger.forget_before(revision)
}

// Returns what a client at this revision has yet to get, in order.
pub fn Server.entries_after(self, revision: Int) -> List<Entry<T, K, V>>
    fails UnknownRevision | Forgotten {
  claim (fails UnknownRevision) == not 0 <= revision <= @ledger.count()
  claim (fails Forgotten) == (0 <= revision < @oldest_revision())
  claim if fails Forgotten(refusal) { refusal.oldest == @oldest_revision() }
  claim if succeeds {
    result.size == @ledger.count() - revision and every offset, entry in result {
      entry.revision == revision + offset + 1 and @ledger.has_entry(entry)
    }
  }

  claim never panics

  @ledger.check_revision(revision)
  @ledger.check_kept(revision)
  List.filled_by(@revision() - revision, offset => @ledger.entry_at(revision + offset))
}

// Transforms a submission past the entries after its revision, which win ties, applies it, and
// returns its entry. A repeat changes nothing, and gets the same entry again if that's kept.
pub fn Server.submit(edit self, submission: Submission<T, K, V>) -> Entry<T, K, V>
    fails UnknownRevision | Forgotten | BadNumber | IdTaken | LengthMismatch | TooLong {
  spec before = old self

  claim if fails { identical(self, before) }
  claim if succeeds {
    before.ledger.may_accept(submission)
  } else {
    fails TooLong or not before.ledger.may_accept(submission)
  }

  claim if fails Forgotten(refusal) {
    refusal.oldest == @oldest_revision() and submission.revision < refusal.oldest
  }

  claim if succeeds {
    result.client == submission.client
      and result.number == submission.number
      and @ledger.has_entry(result)
  }

  // A repeat changes nothing, and anything else adds one entry, whose change is applied.
  claim if succeeds {
    if before.ledger.has_landed(submission.client, submission.number, before.ledger.count()) {
      identical(self, before)
    } else {
      result.revision == @ledger.count() and @is_one_entry_after(before)
    }
  }

  claim never panics

  Submission { client, number, revision, steps } = submission
  @ledger.check_revision(revision)
  next = @ledger.next_number(client)
  if not 1 <= number <= next { fail BadNumber { number, next } }

  // A client that had seen this number's entry would have moved on to the next.
  earlier = @ledger.index_of(client, number)
  if earlier is some(at) and at < revision { fail IdTaken { revision: at + 1 } }

  change = Changeset<T, K, V>.of(steps)
  if revision >= @oldest_revision() { change.check_fits(@ledger.size_at(revision)) }

  // A repeat needs only its own entry, and not those that it was transformed past.
  if earlier is some(at) and at >= @oldest_revision() { return @ledger.entry_at(at) }
  @ledger.check_kept(revision)

  @land(client, @ledger.rebase(change, revision))
  @ledger.entry_at(@revision() - 1)
}

// Applies a client's next change, which is for the current sequence.
fn Server.land(edit self, client: Str, take change: Changeset<T, K, V>)
    fails LengthMismatch | TooLong {
  claim (fails LengthMismatch) == (change.size_before != (old @sequence).size())
  claim if fails { identical(self, old self) }
  claim if succeeds { @is_one_entry_after(old self) }
  claim if succeeds {
    identical(@ledger.landed()[@ledger.count() - 1], Landed {
      client,
      number: (old @ledger).next_number(client),
      change,
    })
  }

  sequence = @sequence.apply(change)
  @ledger.add(client, change)
  @sequence = sequence
}

// Whether this is `before` with one more entry, and with that entry's change applied.
spec fn Server.is_one_entry_after(self, before: Server<T, K, V>) -> Bool {
  @ledger.is_one_entry_after(before.ledger)
    and @sequence.is_after(before.sequence, @ledger.landed()[before.ledger.count()].change.steps)
}
