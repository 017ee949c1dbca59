part of changeset

// Puts a group's changes in one order. It does no networking, so the app brings it each submission,
// and takes its entries to every client.
pub type Server<T: Copy + Owned, K: Key + Copy + Owned, V: Equal + Copy + Owned> {
  pub readonly sequence: Sequence<T, K, V>,

  // `log[at]` took the sequence from revision `at` to the next.
  log: List<Landed<T, K, V>> = [],

  // Where each client's submissions are in the log, in order, so that none takes a search.
  places: Map<Text, List<Size>> = Map(),
}
  // No submission lands twice.
  claim every later in 0..@log.size {
    every at in 0..later { not @log[at].is_for(@log[later].client, @log[later].number) }
  }

  claim every at, landed in @log {
    @places.get(landed.client) is some(places)
      and 1 <= landed.number <= places.size
      and places[landed.number - 1] == at
  }

  claim every client, places in @places {
    every index, at in places { at < @log.size and @log[at].is_for(client, index + 1) }
  }

  claim every at in 1..@log.size {
    @log[at - 1].change.size_after == @log[at].change.size_before
  }
  claim if @log.last() is some(latest) { latest.change.size_after == @sequence.size() }

type Landed<T: Copy + Owned, K: Key + Copy + Owned, V: Equal + Copy + Owned> {
  client: Text,
  number: Int,
  change: Changeset<T, K, V>,
}

// A server at revision 0.
pub fn Server.new(take sequence: Sequence<T, K, V>) -> Server<T, K, V> { Server { sequence } }

// A server that carries on where an earlier one stopped, given that one's first sequence and all
// its entries, in order.
pub fn Server.rebuild(take first: Sequence<T, K, V>, entries: [Entry<T, K, V>]) -> Server<T, K, V>
    fails OutOfOrder | BadNumber | LengthMismatch | TooLong {
  claim if succeeds {
    result.log.size == entries.size and every at, entry in entries {
      entry.revision == at + 1
        and result.log[at].is_for(entry.client, entry.number)
        and same_sources(result.log[at].change.steps, entry.steps)
    }
  }

  claim never panics

  var server = Server { sequence: first }
  for at, entry in entries {
    invariant server.log.size == at and every done in 0..at {
      entries[done].revision == done + 1
        and server.log[done].is_for(entries[done].client, entries[done].number)
        and same_sources(server.log[done].change.steps, entries[done].steps)
    }

    Entry { revision, client, number, steps } = entry
    if revision != at + 1 { fail OutOfOrder { revision, needed: at + 1 } }
    next = server.next_number(client)
    if number != next { fail BadNumber { number, next } }
    server.land(client, Changeset.of(steps))
  }

  server
}

pub fn Server.revision(self) -> Size { @log.size }

// Returns what a client at this revision has yet to get, in order.
pub fn Server.entries_after(self, revision: Int) -> List<Entry<T, K, V>> fails UnknownRevision {
  claim fails == not 0 <= revision <= @log.size
  claim if succeeds {
    result.size == @log.size - revision and every offset, entry in result {
      entry.revision == revision + offset + 1 and @has_entry(entry)
    }
  }

  claim never panics

  @check_revision(revision)
  List.filled_by(@log.size - revision, offset => @entry_at(revision + offset))
}

// Transforms a submission past the entries after its revision, which win ties, applies it, and
// returns its entry. A repeat changes nothing, and gets the same entry again.
pub fn Server.submit(edit self, submission: Submission<T, K, V>) -> Entry<T, K, V>
    fails UnknownRevision | BadNumber | IdTaken | LengthMismatch | TooLong {
  spec before = old self

  claim if fails { identical(self, before) }
  claim if succeeds {
    before.may_accept(submission)
  } else {
    fails TooLong or not before.may_accept(submission)
  }

  claim if succeeds {
    result.client == submission.client and result.number == submission.number and @has_entry(result)
  }

  // A repeat changes nothing, and anything else adds one entry, whose change is applied.
  claim if succeeds {
    if before.has_landed(submission.client, submission.number, before.log.size) {
      identical(self, before)
    } else {
      result.revision == @log.size and @is_one_entry_after(before)
    }
  }

  claim never panics

  Submission { client, number, revision, steps } = submission
  @check_revision(revision)
  next = @next_number(client)
  if not 1 <= number <= next { fail BadNumber { number, next } }

  // A client that had seen this number's entry would have moved on to the next.
  earlier = @place_of(client, number)
  if earlier is some(at) and at < revision { fail IdTaken { revision: at + 1 } }

  var change = Changeset<T, K, V>.of(steps)
  change.check_fits(@size_at(revision))
  if earlier is some(at) { return @entry_at(at) }

  for at in revision..@log.size {
    invariant change.size_before == @size_at(at)

    change = change.transform(@log[at].change, :theirs).ours
  }

  @land(client, change)
  @entry_at(@log.size - 1)
}

// Applies a client's next change, which is for the current sequence.
fn Server.land(edit self, client: Str, take change: Changeset<T, K, V>) fails LengthMismatch {
  claim fails == (change.size_before != (old @sequence).size())
  claim if fails { identical(self, old self) }
  claim if succeeds { @is_one_entry_after(old self) }
  claim if succeeds {
    identical(@log[@log.size - 1], Landed {
      client,
      number: (old self).next_number(client),
      change,
    })
  }

  number = @next_number(client)
  @sequence = @sequence.apply(change)
  @places.get_or_insert(client, []).push(@log.size)
  @log.push(Landed { client, number, change })
}

fn Server.check_revision(self, revision: Int) fails UnknownRevision {
  if not 0 <= revision <= @log.size { fail UnknownRevision { revision, latest: @log.size } }
}

fn Server.next_number(self, client: Str) -> Int {
  if @places.get(client) is some(places) { places.size + 1 } else { 1 }
}

fn Server.place_of(self, client: Str, number: Int) -> Size? {
  require number >= 1

  try (try @places.get(client)).get(number - 1)
}

fn Server.size_at(self, revision: Size) -> Size {
  if @log.get(revision) is some(next) { next.change.size_before } else { @sequence.size() }
}

fn Server.entry_at(self, at: Size) -> Entry<T, K, V> {
  require at < @log.size

  Landed { client, number, change } = @log[at]
  Entry { revision: at + 1, client, number, steps: change.steps }
}

spec fn Landed.is_for(self, client: Str, number: Int) -> Bool {
  @client == client and @number == number
}

// Whether this submission's entry is among those up to `revision`.
spec fn Server.has_landed(self, client: Str, number: Int, revision: Int) -> Bool {
  any at in 0..min(revision, @log.size) { @log[at].is_for(client, number) }
}

// Whether a submission has none of the faults that a server refuses.
spec fn Server.may_accept(self, submission: Submission<T, K, V>) -> Bool {
  Submission { client, number, revision, steps } = submission
  0 <= revision <= @log.size
    and (number == 1 or (number > 1 and @has_landed(client, number - 1, @log.size)))
    and not @has_landed(client, number, revision)
    and consumed(steps)
      == if revision < @log.size { @log[revision].change.size_before } else { @sequence.size() }
}

spec fn Server.has_entry(self, entry: Entry<T, K, V>) -> Bool {
  1 <= entry.revision <= @log.size
    and @log[entry.revision - 1].is_for(entry.client, entry.number)
    and identical(@log[entry.revision - 1].change.steps, entry.steps)
}

// Whether this is `before` with one more entry, and with that entry's change applied.
spec fn Server.is_one_entry_after(self, before: Server<T, K, V>) -> Bool {
  @log.size == before.log.size + 1
    and identical(@log[..before.log.size], before.log[..])
    and @sequence.is_after(before.sequence, @log[before.log.size].change.steps)
}
