part of changeset

// Puts a group's changes in one order. It does no networking, so the app brings it each submission,
// and takes its entries to every client.
pub type Server<T: Copy + Owned, K: Key + Copy + Owned, V: Equal + Copy + Owned> {
  pub readonly sequence: Sequence<T, K, V>,

  // The item at `at` took the sequence from revision `at` to the next.
  log: Tail<Landed<T, K, V>> = Tail {},

  // Where each client's submissions are in the log, in order, so that none takes a search. Of its
  // forgotten ones, only the latest keeps its place.
  places: Map<Text, Tail<Size>> = Map(),
}
  // No submission lands twice, even if its entry has been forgotten.
  claim every later in 0..@log.all.size {
    every at in 0..later {
      not @log.all[at].is_for(@log.all[later].client, @log.all[later].number)
    }
  }

  claim every at, landed in @log.all {
    @places.get(landed.client) is some(places)
      and 1 <= landed.number <= places.all.size
      and places.all[landed.number - 1] == at
  }

  claim every client, places in @places {
    every index, at in places.all {
      at < @log.all.size and @log.all[at].is_for(client, index + 1)
    }
  }

  // A client's submissions land in the order of their numbers.
  claim every _, places in @places {
    places.all.size <= @log.all.size and every later in 0..places.all.size {
      every index in 0..later { places.all[index] < places.all[later] }
    }
  }

  // A client's first kept place is its number 1's, or else that of a forgotten entry.
  claim every _, places in @places {
    places.start < places.all.size and (places.start == 0 or places.all[places.start] < @log.start)
  }

  claim every at in 1..@log.all.size {
    @log.all[at - 1].change.size_after == @log.all[at].change.size_before
  }
  claim if @log.all.last() is some(latest) { latest.change.size_after == @sequence.size() }

type Landed<T: Copy + Owned, K: Key + Copy + Owned, V: Equal + Copy + Owned> {
  client: Text,
  number: Int,
  change: Changeset<T, K, V>,
}

// A server at revision 0.
pub fn Server.new(take sequence: Sequence<T, K, V>) -> Server<T, K, V> { Server { sequence } }

// A server that carries on where an earlier one stopped, given that one's first sequence and all
// its entries, in order.
pub fn Server.rebuild(take first: Sequence<T, K, V>, entries: [Entry<T, K, V>]) -> Server<T, K, V>
    fails OutOfOrder | BadNumber | LengthMismatch | TooLong {
  claim if succeeds {
    result.log.all.size == entries.size and every at, entry in entries {
      entry.revision == at + 1
        and result.log.all[at].is_for(entry.client, entry.number)
        and same_sources(result.log.all[at].change.steps, entry.steps)
    }
  }

  claim if succeeds { result.oldest_revision() == 0 }
  claim never panics

  var server = Server { sequence: first }
  for at, entry in entries {
    invariant server.log.all.size == at and every done in 0..at {
      entries[done].revision == done + 1
        and server.log.all[done].is_for(entries[done].client, entries[done].number)
        and same_sources(server.log.all[done].change.steps, entries[done].steps)
    }

    Entry { revision, client, number, steps } = entry
    if revision != at + 1 { fail OutOfOrder { revision, needed: at + 1 } }
    next = server.next_number(client)
    if number != next { fail BadNumber { number, next } }
    server.land(client, Changeset.of(steps))
  }

  server
}

pub fn Server.revision(self) -> Size { @log.size() }

// The lowest revision that it can give the entries after.
pub fn Server.oldest_revision(self) -> Size { @log.start }

// Forgets the entries up to and including this revision, which every client should have reached.
pub fn Server.forget_up_to(edit self, revision: Int) fails UnknownRevision {
  spec before = old self

  claim fails == not 0 <= revision <= before.revision()
  claim if fails or revision <= before.oldest_revision() {
    identical(self, before)
  } else {
    @oldest_revision() == revision
  }

  claim identical(@sequence, before.sequence) and identical(@log.all, before.log.all)
  claim never panics

  @check_revision(revision)
  for at in @log.start..revision {
    Landed { client, number, .. } = @log.item(at)
    @places[client].forget_before(number - 1)
    @log.forget_before(at + 1)
  }
}

// Returns what a client at this revision has yet to get, in order.
pub fn Server.entries_after(self, revision: Int) -> List<Entry<T, K, V>>
    fails UnknownRevision | Forgotten {
  claim (fails UnknownRevision) == not 0 <= revision <= @log.all.size
  claim (fails Forgotten) == (0 <= revision < @oldest_revision())
  claim if fails Forgotten(refusal) { refusal.oldest == @oldest_revision() }
  claim if succeeds {
    result.size == @log.all.size - revision and every offset, entry in result {
      entry.revision == revision + offset + 1 and @has_entry(entry)
    }
  }

  claim never panics

  @check_revision(revision)
  @check_kept(revision)
  List.filled_by(@revision() - revision, offset => @entry_at(revision + offset))
}

// Transforms a submission past the entries after its revision, which win ties, applies it, and
// returns its entry. A repeat changes nothing, and gets the same entry again if that's kept.
pub fn Server.submit(edit self, submission: Submission<T, K, V>) -> Entry<T, K, V>
    fails UnknownRevision | Forgotten | BadNumber | IdTaken | LengthMismatch | TooLong {
  spec before = old self

  claim if fails { identical(self, before) }
  claim if succeeds {
    before.may_accept(submission)
  } else {
    fails TooLong or not before.may_accept(submission)
  }

  claim if fails Forgotten(refusal) {
    refusal.oldest == @oldest_revision() and submission.revision < refusal.oldest
  }

  claim if succeeds {
    result.client == submission.client and result.number == submission.number and @has_entry(result)
  }

  // A repeat changes nothing, and anything else adds one entry, whose change is applied.
  claim if succeeds {
    if before.has_landed(submission.client, submission.number, before.log.all.size) {
      identical(self, before)
    } else {
      result.revision == @log.all.size and @is_one_entry_after(before)
    }
  }

  claim never panics

  Submission { client, number, revision, steps } = submission
  @check_revision(revision)
  next = @next_number(client)
  if not 1 <= number <= next { fail BadNumber { number, next } }

  // A client that had seen this number's entry would have moved on to the next.
  earlier = @place_of(client, number)
  if earlier is some(at) and at < revision { fail IdTaken { revision: at + 1 } }

  var change = Changeset<T, K, V>.of(steps)
  if revision >= @log.start { change.check_fits(@size_at(revision)) }

  // A repeat needs only its own entry, and not those that it was transformed past.
  if earlier is some(at) and at >= @log.start { return @entry_at(at) }
  @check_kept(revision)

  for at in revision..@revision() {
    invariant change.size_before == @size_at(at)

    change = change.transform(@log.item(at).change, :theirs).ours
  }

  @land(client, change)
  @entry_at(@revision() - 1)
}

// Applies a client's next change, which is for the current sequence.
fn Server.land(edit self, client: Str, take change: Changeset<T, K, V>)
    fails LengthMismatch | TooLong {
  claim (fails LengthMismatch) == (change.size_before != (old @sequence).size())
  claim if fails { identical(self, old self) }
  claim if succeeds { @is_one_entry_after(old self) }
  claim if succeeds {
    identical(@log.all[@log.all.size - 1], Landed {
      client,
      number: (old self).next_number(client),
      change,
    })
  }

  number = @next_number(client)
  at = @revision()
  sequence = @sequence.apply(change)
  check_size(at + 1)  // A revision is a Size, and memory no longer keeps it in range.
  @sequence = sequence
  @places.get_or_insert(client, Tail {}).push(at)
  @log.push(Landed { client, number, change })
}

fn Server.check_revision(self, revision: Int) fails UnknownRevision {
  if not 0 <= revision <= @revision() { fail UnknownRevision { revision, latest: @revision() } }
}

fn Server.check_kept(self, revision: Int) fails Forgotten {
  if revision < @log.start { fail Forgotten { revision, oldest: @log.start } }
}

fn Server.next_number(self, client: Str) -> Int {
  if @places.get(client) is some(places) { places.size() + 1 } else { 1 }
}

// Where this submission is in the log, or if it's forgotten, where its client's latest such was.
fn Server.place_of(self, client: Str, number: Int) -> Size? {
  require number >= 1

  places = try @places.get(client)
  if number <= places.size() { places.item(max(number - 1, places.start)) } else { none }
}

fn Server.size_at(self, revision: Size) -> Size {
  require revision >= @log.start

  if revision < @revision() { @log.item(revision).change.size_before } else { @sequence.size() }
}

fn Server.entry_at(self, at: Size) -> Entry<T, K, V> {
  require @log.start <= at < @revision()

  Landed { client, number, change } = @log.item(at)
  Entry { revision: at + 1, client, number, steps: change.steps }
}

spec fn Landed.is_for(self, client: Str, number: Int) -> Bool {
  @client == client and @number == number
}

// Whether this submission's entry is among those up to `revision`.
spec fn Server.has_landed(self, client: Str, number: Int, revision: Int) -> Bool {
  any at in 0..min(revision, @log.all.size) { @log.all[at].is_for(client, number) }
}

// Whether a submission has none of the faults that a server refuses.
spec fn Server.may_accept(self, submission: Submission<T, K, V>) -> Bool {
  Submission { client, number, revision, steps } = submission
  0 <= revision <= @log.all.size
    and (number == 1 or (number > 1 and @has_landed(client, number - 1, @log.all.size)))
    and not @has_landed(client, number, revision)
    and if revision < @log.start {
      // Only a repeat of an entry that's kept can do without the entries after its revision.
      @has_landed(client, number, @log.all.size) and not @has_landed(client, number, @log.start)
    } else if revision < @log.all.size {
      consumed(steps) == @log.all[revision].change.size_before
    } else {
      consumed(steps) == @sequence.size()
    }
}

spec fn Server.has_entry(self, entry: Entry<T, K, V>) -> Bool {
  1 <= entry.revision <= @log.all.size
    and @log.all[entry.revision - 1].is_for(entry.client, entry.number)
    and identical(@log.all[entry.revision - 1].change.steps, entry.steps)
}

// Whether this is `before` with one more entry, and with that entry's change applied.
spec fn Server.is_one_entry_after(self, before: Server<T, K, V>) -> Bool {
  @log.all.size == before.log.all.size + 1
    and @log.start == before.log.start
    and identical(@log.all[..before.log.all.size], before.log.all[..])
    and @sequence.is_after(before.sequence, @log.all[before.log.all.size].change.steps)
}
