part of changeset

// One person's copy of a sequence that a group is editing. It does no networking, so the app takes
// its submissions to the server, and brings it the server's entries.
//
// `sequence` is the server's at `revision`, after `sent` and then `unsent`.
pub type Client<T: Copy + Owned, K: Key + Copy + Owned, V: Equal + Copy + Owned> {
  pub readonly id: Text,
  pub readonly sequence: Sequence<T, K, V>,

  // The revision of the last entry that it has had.
  pub readonly revision: Int,

  // The submission that awaits its entry stays as it was first given out, while `sent` is its
  // change as transformed past the entries that have come since.
  submission: Submission<T, K, V>? = none,
  sent: Changeset<T, K, V>? = none,
  unsent: Changeset<T, K, V>? = none,
  next_number: Int = 1,

  undos: History<T, K, V> = History {},
  redos: History<T, K, V> = History {},

  // Whether there has been an edit since the last undo or redo.
  may_join: Bool = false,
}

// `sequence` is the server's at `revision`. The id has to be one that no client of that server has
// ever had, even the same person's before a restart.
pub fn Client.new(id: Str, take sequence: Sequence<T, K, V>, revision: Size) -> Client<T, K, V> {
  Client { id, sequence, revision }
}

// Whether the server is known to have all of this client's edits.
pub fn Client.is_confirmed(self) -> Bool { @sent is none and @unsent is none }

// Makes an edit of this client's own. It's a new undo step, unless it asks to `join` the step
// before, which it can't do just after an undo or a redo.
pub fn Client.apply(edit self, change: Changeset<T, K, V>, join: Bool = false)
    fails LengthMismatch {
  var inverse = change.invert(@sequence)
  @make(change)
  if join and @may_join and @undos.pop() is some(earlier) { inverse = inverse.compose(earlier) }
  @undos.push(inverse)
  @redos = History {}
  @may_join = true
}

// Reverses this client's latest step that others have left something of, and returns the change as
// it was applied. It's none if there's nothing to undo.
pub fn Client.undo(edit self) -> Changeset<T, K, V>? {
  (change, inverse) = try @undos.pop_live(@sequence)
  @make(change) catch _ { panic("a history ends at its sequence") }
  @redos.push(inverse)
  @may_join = false
  change
}

// Reverses the latest undo in the same way. It's none if there's nothing to redo.
pub fn Client.redo(edit self) -> Changeset<T, K, V>? {
  (change, inverse) = try @redos.pop_live(@sequence)
  @make(change) catch _ { panic("a history ends at its sequence") }
  @undos.push(inverse)
  @may_join = false
  change
}

// Applies an edit, an undo or a redo, and keeps it for sending.
fn Client.make(edit self, change: Changeset<T, K, V>) fails LengthMismatch {
  @sequence = @sequence.apply(change)
  @unsent = if @unsent is some(earlier) { earlier.compose(change) } else { change }
}

// Returns all the unsent edits as one submission, and then the same one until its entry arrives.
// It's none if every edit is confirmed.
pub fn Client.to_send(edit self) -> Submission<T, K, V>? {
  if @submission is none and @unsent.take() is some(change) {
    @submission = Submission {
      client: @id,
      number: @next_number,
      revision: @revision,
      steps: change.steps,
    }

    @sent = change
    @next_number += 1
  }

  @submission
}

// Takes the server's next entry. If it's someone else's, this returns its change as it was applied
// to this client's sequence. It returns none for the client's own, and for one that it has had.
pub fn Client.receive(edit self, entry: Entry<T, K, V>) -> Changeset<T, K, V>?
    fails OutOfOrder | IdTaken | LengthMismatch | TooLong {
  if entry.revision <= @revision { return none }
  needed = @revision + 1
  if entry.revision != needed { fail OutOfOrder { revision: entry.revision, needed } }

  change = Changeset<T, K, V>.of(entry.steps)
  if entry.client == @id {
    // Taking another's entry for this client's own would lose an edit without a word.
    if not @awaits(entry.number, change) { fail IdTaken { revision: needed } }
    (@submission, @sent, @revision) = (none, none, needed)
    return none
  }

  (sent, after_sent) = cross(@sent, change)
  (unsent, applied) = cross(@unsent, after_sent)
  @sequence = @sequence.apply(applied)
  (@sent, @unsent, @revision) = (sent, unsent, needed)
  @undos.note(applied)
  @redos.note(applied)
  applied
}

// Whether an entry with this number and change could be the one for this client's submission.
fn Client.awaits(self, number: Int, change: Changeset<T, K, V>) -> Bool {
  @submission?.number == number
    and @sent is some(sent)
    and sent.size_before == change.size_before
    and sent.size_after == change.size_after
}

// Moves a client's own change, if it has one, and an entry's past each other. As on the server, the
// entry wins ties.
fn cross<T: Copy + Owned, K: Key + Copy + Owned, V: Equal + Copy + Owned>(
  own: Changeset<T, K, V>?,
  take incoming: Changeset<T, K, V>,
) -> (Changeset<T, K, V>?, Changeset<T, K, V>) fails LengthMismatch | TooLong {
  ours = own else return (none, incoming)
  after = ours.transform(incoming, :theirs)
  (after.ours, after.theirs)
}
