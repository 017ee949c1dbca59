part of changeset

// One person's copy of a sequence that a group is editing. It does no networking, so the app takes
// its submissions to the server, and brings it the server's entries.
//
// `sequence` is the server's at `revision`, after `sent` and then `unsent`.
pub type Client<T: Copy + Owned, K: Key + Copy + Owned, V: Equal + Copy + Owned> {
  pub readonly id: Text,
  pub readonly sequence: Sequence<T, K, V>,

  // The revision of the last entry that it has had.
  pub readonly revision: Int,

  // The change that awaits its entry, as transformed past the entries that have come since.
  sent: Changeset<T, K, V>? = none,
  unsent: Chain<T, K, V> = Chain {},

  // The number of its latest submission.
  number: Int = 0,

  undos: History<T, K, V> = History {},
  redos: History<T, K, V> = History {},

  // Whether there has been an edit since the last undo or redo.
  may_join: Bool = false,
}
  claim if @unsent.links.last() is some(last) { last.change.size_after == @sequence.size() }

// `sequence` is the server's at `revision`. The id has to be one that no client of that server has
// ever had, even the same person's before a restart.
pub fn Client.new(id: Str, take sequence: Sequence<T, K, V>, revision: Size) -> Client<T, K, V> {
  Client { id, sequence, revision }
}

// Whether the server is known to have all of this client's edits.
pub fn Client.is_confirmed(self) -> Bool { @sent is none and @unsent.is_empty() }

// Makes an edit of this client's own. It's a new action for undo, unless it asks to `join` the
// action before, which it can't do just after an undo or a redo.
pub fn Client.apply(edit self, change: Changeset<T, K, V>, join: Bool = false)
    fails LengthMismatch {
  claim fails == (change.size_before != (old @sequence).size())
  claim if fails { identical(self, old self) } else { @has_applied(old self, change) }
  claim @keeps_step(old self)

  inverse = change.invert(@sequence)
  spec undoing = inverse.steps
  if join and @may_join and not @undos.actions.is_empty() {
    @undos.join(inverse)
  } else {
    @undos.push(inverse, @checkpoint())
  }

  @apply_and_queue(change)
  prove (old @sequence).is_after(@sequence, undoing)
  @redos = History {}
  @may_join = true
}

// Reverses this client's latest action that others have left something of, and returns the change
// as it was applied. It's none if there's nothing to undo.
pub fn Client.undo(edit self) -> Changeset<T, K, V>? {
  claim if result is some(change) {
    @has_applied(old self, change)
  } else {
    identical(self, Client { ..old self, undos: @undos })
  }

  claim @keeps_step(old self)

  @take_back(:undo)
}

// Reverses the latest undo in the same way. It's none if there's nothing to redo.
pub fn Client.redo(edit self) -> Changeset<T, K, V>? {
  claim if result is some(change) {
    @has_applied(old self, change)
  } else {
    identical(self, Client { ..old self, redos: @redos })
  }

  claim @keeps_step(old self)

  @take_back(:redo)
}

type Direction = undo | redo

// Reverses the latest action in one history, and records doing so as an action in the other.
fn Client.take_back(edit self, direction: Direction) -> Changeset<T, K, V>? {
  edit history = if direction == :undo { @undos } else { @redos }
  Reversal { change, inverse, checkpoint } = try history.pop_live(@sequence)

  now = @checkpoint()
  edit opposite = if direction == :undo { @redos } else { @undos }
  opposite.push(inverse, now)

  {
    match take checkpoint {
      none => @apply_and_queue(change)
      some(earlier) => @apply_and_rewind(change, earlier)
    }
  } catch _ {
    panic("a history ends at its sequence")
  }

  @may_join = false
  change
}

// The checkpoint for an action that's about to be made.
fn Client.checkpoint(self) -> Checkpoint<T, K, V> {
  Checkpoint { unsent: @unsent, sequence: proof_only(@sequence) }
}

// Applies an edit, an undo or a redo, and keeps it for sending.
fn Client.apply_and_queue(edit self, change: Changeset<T, K, V>) fails LengthMismatch {
  claim if succeeds {
    @has_applied(old self, change) and @goes_on_from(old @unsent, old @sequence)
  }

  @sequence = @sequence.apply(change)
  @unsent.push(change)
}

// Applies an undo or a redo of an action that nobody else knows of, and puts what's unsent back to
// how it was at that action's checkpoint.
fn Client.apply_and_rewind(
  edit self,
  change: Changeset<T, K, V>,
  take checkpoint: Checkpoint<T, K, V>,
) fails LengthMismatch | TooLong {
  spec earlier = old checkpoint

  claim if succeeds { @has_applied(old self, change) }
  claim if succeeds and same_sources(earlier.sequence.content.steps, @sequence.content.steps) {
    @goes_on_from(earlier.unsent, earlier.sequence)
  }

  var unsent = take checkpoint.unsent
  sequence = @sequence.apply(change)

  // Sending the action and its reversal would replace elements and settings that others are working
  // on, so an edit that changes nothing stands in for the two.
  unsent.push(Changeset<T, K, V>.new().retain(sequence.size()))
  (@sequence, @unsent) = (sequence, unsent)
}

// Returns all the unsent edits as one submission, and then the same edits under the same number
// until its entry arrives. It's none if every edit is confirmed.
//
// It's always against this client's revision, since the server may forget the entries up to that.
pub fn Client.to_send(edit self) -> Submission<T, K, V>? {
  claim (result is none) == (old self).is_confirmed()
  claim (result is none) == (@sent is none) and @keeps_step(old self)
  claim if result is some(submission) {
    @sent is some(sent)
      and identical(submission.steps, sent.steps)
      and submission.client == @id
      and submission.number == @number
      and submission.revision == @revision
  }

  claim if old @sent is none and result is not none {
    @unsent.is_empty() and @number == old @number + 1
  } else {
    identical(self, old self)
  }

  if @sent is none and not @unsent.is_empty() {
    (@sent, @unsent) = (@unsent.composed(), Chain {})
    @number += 1
    @undos.drop_checkpoints()
    @redos.drop_checkpoints()
  }

  sent = try @sent
  Submission { client: @id, number: @number, revision: @revision, steps: sent.steps }
}

// Takes the server's next entry. If it's someone else's, this returns its change as it was applied
// to this client's sequence. It returns none for the client's own, and for one that it has had.
pub fn Client.receive(edit self, entry: Entry<T, K, V>) -> Changeset<T, K, V>?
    fails OutOfOrder | IdTaken | LengthMismatch | TooLong {
  claim (fails OutOfOrder) == (entry.revision > old @revision + 1)
  claim if fails LengthMismatch(_) {
    every base: Sequence<T, K, V> {
      if (old self).is_in_step(base) { consumed(entry.steps) != base.size() }
    }
  }

  claim if fails IdTaken(_) {
    entry.client == @id
      and not (@number == entry.number
        and @sent is some(sent)
        and sent.size_before == consumed(entry.steps)
        and sent.size_after == produced(entry.steps))
  }

  claim if entry.revision <= old @revision { succeeds and result is none }
  claim if fails or entry.revision <= old @revision {
    identical(self, old self)
  } else {
    @revision == entry.revision
      and (result is none) == (entry.client == @id)
      and @number == old @number
      and (@sent is none) == (entry.client == @id or old @sent is none)
  }

  claim if succeeds and result is some(applied) { @sequence.is_after(old @sequence, applied.steps) }

  // It keeps in step with the server. For its own entry, that takes the server to have transformed
  // the submission as the client did.
  claim if succeeds and entry.revision > old @revision {
    if entry.client != @id or (old @sent is some(sent) and same_sources(entry.steps, sent.steps)) {
      every base: Sequence<T, K, V> {
        every next: Sequence<T, K, V> {
          if (old self).is_in_step(base) and next.is_after(base, entry.steps) { @is_in_step(next) }
        }
      }
    }
  }

  claim never panics

  if entry.revision <= @revision { return none }
  needed = @revision + 1
  if entry.revision != needed { fail OutOfOrder { revision: entry.revision, needed } }

  change = Changeset<T, K, V>.of(entry.steps)
  if entry.client == @id {
    // Taking another's entry for this client's own would lose an edit without a word.
    if not @awaits(entry.number, change) { fail IdTaken { revision: needed } }
    proof confirming_keeps_step(@sent, entry.steps)
    (@sent, @revision) = (none, needed)
    return none
  }

  (sent, after_sent) = cross(@sent, change)
  waiting = @unsent.composed()
  (unsent, applied) = cross(waiting, after_sent)
  spec crossed = unsent
  @sequence = @sequence.apply(applied)
  (@sent, @unsent, @revision) = (sent, Chain.of(unsent), needed)
  @undos.note(applied)
  @redos.note(applied)
  proof crossing_keeps_step(old self, self, change, after_sent, applied, waiting, crossed)
  applied
}

// Whether an entry with this number and change could be the one for this client's submission.
fn Client.awaits(self, number: Int, change: Changeset<T, K, V>) -> Bool {
  @number == number
    and @sent is some(sent)
    and sent.size_before == change.size_before
    and sent.size_after == change.size_after
}

// Moves a client's own change, if it has one, and an entry's past each other. As on the server, the
// entry wins ties.
fn cross<T: Copy + Owned, K: Key + Copy + Owned, V: Equal + Copy + Owned>(
  own: Changeset<T, K, V>?,
  incoming: Changeset<T, K, V>,
) -> (Changeset<T, K, V>?, Changeset<T, K, V>) fails LengthMismatch | TooLong {
  claim (fails LengthMismatch) == (size_through(own, incoming.size_before) < 0)
  claim if succeeds { crosses(own, result.1, incoming, result.0) }

  ours = own else return (none, incoming)
  after = ours.transform(incoming, :theirs)
  (after.ours, after.theirs)
}

// Whether this client's sequence is the server's `base`, after its sent and then its unsent edits,
// and would still be if it went back to any of its checkpoints.
internal spec fn Client.is_in_step(self, base: Sequence<T, K, V>) -> Bool {
  @sequence.comes_from(base, @sent, @unsent)
    and @undos.leads_back(@sequence)
    and @redos.leads_back(@sequence)
    and (every checkpoint in @undos.checkpoints {
      checkpoint.sequence.comes_from(base, @sent, checkpoint.unsent)
    })
    and every checkpoint in @redos.checkpoints {
      checkpoint.sequence.comes_from(base, @sent, checkpoint.unsent)
    }
}

// Whether this sequence is `base`, after `sent` and then `unsent`.
spec fn Sequence.comes_from(
  self,
  base: Sequence<T, K, V>,
  sent: Changeset<T, K, V>?,
  unsent: Chain<T, K, V>,
) -> Bool {
  opaque
  unsent.size_through(size_through(sent, base.size())) == @size() and every key: K {
    every index in 0..@size() {
      identical(
        source(@content.steps, index, key),
        chained_source(unsent.links, index, key)
          .through_any(sent, key)
          .through(base.content.steps, key),
      )
    }
  }
}

// The size that a change, if there is one, makes of this size. It's -1 if they don't fit.
spec fn size_through<T: Copy + Owned, K: Key + Copy + Owned, V: Equal + Copy + Owned>(
  change: Changeset<T, K, V>?,
  size: Int,
) -> Int {
  if change is some(it) {
    if it.size_before == size { it.size_after } else { -1 }
  } else {
    size
  }
}

spec fn Source.through_any<T: Copy + Owned, V: Equal + Copy + Owned, K: Key + Copy + Owned>(
  self,
  earlier: Changeset<T, K, V>?,
  key: K,
) -> Source<T, V> {
  if earlier is some(change) { @through(change.steps, key) } else { self }
}

// Whether this is in step with the server wherever `before` was.
spec fn Client.keeps_step(self, before: Client<T, K, V>) -> Bool {
  @revision == before.revision and every base: Sequence<T, K, V> {
    if before.is_in_step(base) { @is_in_step(base) }
  }
}

// Whether this is `before` with a change of its own applied, and waiting to be sent.
spec fn Client.has_applied(self, before: Client<T, K, V>, change: Changeset<T, K, V>) -> Bool {
  @sequence.is_after(before.sequence, change.steps)
    and not @unsent.is_empty()
    and identical(@sent, before.sent)
    and @number == before.number
}

// Whether this client's unsent edits give its sequence, wherever these others gave that one.
spec fn Client.goes_on_from(self, unsent: Chain<T, K, V>, sequence: Sequence<T, K, V>) -> Bool {
  every base: Sequence<T, K, V> {
    if sequence.comes_from(base, @sent, unsent) { @sequence.comes_from(base, @sent, @unsent) }
  }
}
