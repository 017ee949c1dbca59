part of changeset

// Puts a group's changes in one order. It does no networking, so the app brings it each submission,
// and takes its entries to every client.
pub type Server<T: Copy + Owned, K: Key + Copy + Owned, V: Equal + Copy + Owned> {
  pub readonly sequence: Sequence<T, K, V>,

  // `log[at]` took the sequence from revision `at` to the next.
  log: List<Landed<T, K, V>> = [],

  // Where each client's submissions are in the log, in order, so that none takes a search.
  places: Map<Text, List<Size>> = Map(),
}

type Landed<T: Copy + Owned, K: Key + Copy + Owned, V: Equal + Copy + Owned> {
  client: Text,
  number: Int,
  change: Changeset<T, K, V>,
}

// A server at revision 0.
pub fn Server.new(take sequence: Sequence<T, K, V>) -> Server<T, K, V> { Server { sequence } }

// A server that carries on where an earlier one stopped, given that one's first sequence and all
// its entries, in order.
pub fn Server.rebuild(take first: Sequence<T, K, V>, entries: [Entry<T, K, V>]) -> Server<T, K, V>
    fails OutOfOrder | BadNumber | LengthMismatch | TooLong {
  var server = Server { sequence: first }
  for at, entry in entries {
    Entry { revision, client, number, steps } = entry
    if revision != at + 1 { fail OutOfOrder { revision, needed: at + 1 } }
    next = server.next_number(client)
    if number != next { fail BadNumber { number, next } }
    server.land(client, Changeset.of(steps))
  }

  server
}

pub fn Server.revision(self) -> Size { @log.size }

// Returns what a client at this revision has yet to get, in order.
pub fn Server.entries_after(self, revision: Int) -> List<Entry<T, K, V>> fails UnknownRevision {
  @check_revision(revision)
  List.filled_by(@log.size - revision, offset => @entry_at(revision + offset))
}

// Transforms a submission past the entries after its revision, which win ties, applies it, and
// returns its entry. A repeat changes nothing, and gets the same entry again.
pub fn Server.submit(edit self, submission: Submission<T, K, V>) -> Entry<T, K, V>
    fails UnknownRevision | BadNumber | IdTaken | LengthMismatch | TooLong {
  Submission { client, number, revision, steps } = submission
  @check_revision(revision)
  next = @next_number(client)
  if not 1 <= number <= next { fail BadNumber { number, next } }

  // A client that had seen this number's entry would have moved on to the next.
  earlier = @place_of(client, number)
  if earlier is some(at) and at < revision { fail IdTaken { revision: at + 1 } }

  var change = Changeset<T, K, V>.of(steps)
  change.check_fits(@size_at(revision))
  if earlier is some(at) { return @entry_at(at) }

  for later in @log[revision..] { change = change.transform(later.change, :theirs).ours }
  @land(client, change)
  @entry_at(@log.size - 1)
}

// Applies a client's next change, which is for the current sequence.
fn Server.land(edit self, client: Str, take change: Changeset<T, K, V>) fails LengthMismatch {
  @sequence = @sequence.apply(change)
  number = @next_number(client)
  @places.get_or_insert(client, []).push(@log.size)
  @log.push(Landed { client, number, change })
}

fn Server.check_revision(self, revision: Int) fails UnknownRevision {
  if not 0 <= revision <= @log.size { fail UnknownRevision { revision, latest: @log.size } }
}

fn Server.next_number(self, client: Str) -> Int {
  if @places.get(client) is some(places) { places.size + 1 } else { 1 }
}

fn Server.place_of(self, client: Str, number: Int) -> Size? {
  require number >= 1

  try (try @places.get(client)).get(number - 1)
}

fn Server.size_at(self, revision: Size) -> Size {
  if @log.get(revision) is some(next) { next.change.size_before } else { @sequence.size() }
}

fn Server.entry_at(self, at: Size) -> Entry<T, K, V> {
  require at < @log.size

  Landed { client, number, change } = @log[at]
  Entry { revision: at + 1, client, number, steps: change.steps }
}
