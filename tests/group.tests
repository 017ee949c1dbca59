// Three people edit at once, over a network that loses, repeats, delays and reorders messages.
// The server forgets entries that they've all had. Each undo, redo and submission is judged as
// it's made.
import changeset { Client, Entry, Forgotten, OutOfOrder, Server, Submission }
import random
import ./model { Change, Label, Labeled, Move, cells_of, cells_with, change_for, sequence_of }
import ./outbox_model { Outbox }
import ./undo_model { Cause, Direction, Marks, Stacks }

type Person = ann | bob | cyd

// A number picks one of all the messages that were ever sent, counting back from the latest. So a
// message may arrive late, many times or never.
type Event =
  | edits(Person, List<Move>, Bool)
  | reverses(Person, Direction)
  | sends(Person)
  | reaches_server(u8)
  | hears(Person, u8)
  | hears_next(Person)
  | restarts
  | forgets(u8)  // This counts back from the lowest of the clients' revisions.

type Group {
  server: Server<Int, Label, Bool>,

  // This one never forgets, and takes each submission as it was first sent.
  archive: Server<Int, Label, Bool>,
  oldest: Int = 0,

  clients: List<Client<Int, Label, Bool>>,
  stacks: List<Stacks> = List.filled(3, Stacks {}),
  marks: List<Marks> = List.filled(3, Marks(3)),
  outboxes: List<Outbox> = List.filled(3, Outbox {}),
  submissions: List<Submission<Int, Label, Bool>> = [],
  replies: List<Entry<Int, Label, Bool>> = [],

  // The elements that anyone has inserted, has deleted, and has brought back.
  inserted: Set<Int> = Set.of([0, 1, 2]),
  deleted: Set<Int> = Set(),
  restored: Set<Int> = Set(),
  edit_count: Int = 0,
}

fn start() -> Labeled { sequence_of(cells_with([Map(), Map(), Map()])) }

fn Group.new() -> Group {
  clients = Person.all.map(who => Client(who.name, start(), 0))
  Group { server: Server(start()), archive: Server(start()), clients }
}

fn Group.play(edit self, event: Event) {
  match event {
    :edits(person, moves, join) => @make(person, moves, join)
    :reverses(person, direction) => @take_back(person, direction)
    :sends(person) => @send(person)
    :reaches_server(back) => if pick(@submissions, back) is some(submission) { @submit(submission) }
    :hears(person, back) => if pick(@replies, back) is some(entry) { @deliver(person, entry) }
    :hears_next(person) => {
      missed = @server.entries_after(@clients[Int(person)].revision)
      if missed.first() is some(entry) { @deliver(person, entry) }
    }
    :restarts => (@server, @oldest) = (Server.rebuild(start(), @archive.entries_after(0)), 0)
    :forgets(back) => {
      lowest = @clients.map(client => client.revision).min() else panic("there are three")
      revision = lowest - Int(back) % (lowest + 1)
      @server.forget_up_to(revision)
      @oldest = max(@oldest, revision)
    }
  }

  expect @server.sequence == @archive.sequence and @server.revision() == @archive.revision()
  expect @server.oldest_revision() == @oldest
  if event is :forgets(_) {
    expect @server.entries_after(@oldest) == @archive.entries_after(@oldest)
  }
}

fn Group.send(edit self, person: Person) {
  submission = @clients[Int(person)].to_send()
  expect submission?.steps == @outboxes[Int(person)].sends()?.steps
  sent = submission else return

  // If it needed a forgotten entry, sending it again would never help.
  expect sent.revision >= @oldest
  @submissions.push(sent)
}

fn Group.submit(edit self, submission: Submission<Int, Label, Bool>) {
  key = (submission.client, submission.number)
  is_kept = @archive.entries_after(@oldest).any(entry => (entry.client, entry.number) == key)
  if submission.revision < @oldest and not is_kept {
    expect @server.submit(submission) fails Forgotten { .. }
    return
  }

  first = @submissions.first_where(each => (each.client, each.number) == key)
    else panic("it has been sent")
  reply = @server.submit(submission)
  expect reply == @archive.submit(first)
  @replies.push(reply)
}

fn Group.make(edit self, person: Person, moves: [Move], join: Bool) {
  edit client = @clients[Int(person)]
  before = client.sequence
  @edit_count += 1
  change = change_for(before.size(), moves, @edit_count)
  client.apply(change, join)
  edit stacks = @stacks[Int(person)]
  action_count = stacks.undos.size
  stacks.edits(before, change, join)
  @outboxes[Int(person)].edits(change, stacks.undos.size > action_count, stacks)
  @marks[Int(person)].follow(change, client.sequence, :my_edit)
  @inserted.add_all(only_in(client.sequence, before))
  @deleted.add_all(only_in(before, client.sequence))
}

fn Group.take_back(edit self, person: Person, direction: Direction) {
  edit client = @clients[Int(person)]
  before = client.sequence
  applied = if direction == :undo { client.undo() } else { client.redo() }
  expected = @stacks[Int(person)].reverses(before, direction)
  expect (applied is none) == (expected is none) and client.sequence == (expected else before)

  change = applied else return
  expect model.apply(change.steps, cells_of(before)) == cells_of(client.sequence)
  @outboxes[Int(person)].reverses(change, direction, @stacks[Int(person)])
  cause: Cause = if direction == :undo { :my_undo } else { :my_redo }
  @marks[Int(person)].follow(change, client.sequence, cause)
  for step in change.steps {
    if step is :insert(ids, _) { @restored.extend(ids) }
  }

  @deleted.add_all(only_in(before, client.sequence))
}

fn only_in(one: Labeled, other: Labeled) -> Set<Int> {
  Set.of(one.elements()).difference(Set.of(other.elements()))
}

fn pick<T: Copy>(messages: [T], back: u8) -> T? {
  if messages.is_empty() { none } else { messages[messages.size - 1 - back % messages.size] }
}

fn Group.deliver(edit self, person: Person, entry: Entry<Int, Label, Bool>) {
  edit client = @clients[Int(person)]
  (revision, cells) = (client.revision, cells_of(client.sequence))
  if entry.revision > revision + 1 {
    expect client.receive(entry) fails OutOfOrder { .. }
    expect client.revision == revision and cells_of(client.sequence) == cells
    return
  }

  applied = client.receive(entry)
  expect (applied is not none) == (entry.revision > revision and entry.client != person.name)
  expect cells_of(client.sequence)
    == if applied is some(change) { model.apply(change.steps, cells) } else { cells }
  if applied is some(change) {
    @stacks[Int(person)].hears(change)
    @marks[Int(person)].follow(change, client.sequence, :their_change)
    @outboxes[Int(person)].hears(Change.of(entry.steps))
  } else if entry.revision > revision {
    @outboxes[Int(person)].sent = none
  }
}

fn Group.settle(edit self) {
  while @clients.any(client => not client.is_confirmed() or client.revision < @server.revision()) {
    for person in Person.all {
      for event in [Event.sends(person), :reaches_server(0), :hears_next(person)] { @play(event) }
    }
  }
}

fn check_session(events: [Event]) {
  var group = Group()
  for event in events { group.play(event) }
  group.settle()
  for client in group.clients { expect client.sequence == group.server.sequence }

  // Each submission has one entry, which is the only reply that it ever got.
  entries = group.archive.entries_after(0)
  expect group.server.entries_after(group.oldest) == entries[group.oldest..]
  submitted = Set.of(group.submissions.map(each => (each.client, each.number)))
  expect entries.map(entry => (entry.client, entry.number)).sorted() == submitted.keys().sorted()
  for reply in group.replies { expect reply == entries[reply.revision - 1] }

  // Apart from what was brought back, an element is there once, unless someone deleted it.
  expect group.server.sequence.elements().filter(id => not group.restored.has(id)).sorted()
    == group.inserted.difference(group.deleted).difference(group.restored).keys().sorted()
}

test "everyone ends up with the server's sequence, and each edit lands once" (events: List<Event>) {
  check_session(events)
}

// Generated lists are short, and seldom have a client with both sent and unsent edits.
test "the same holds in a long session" (edits: [List<Move>; 8], has_undo: Bool, seed: u64) {
  var rng = random.new(seed)
  check_session(List.filled_by(200, _ => {
    person = Person.all[rng.below(3)]
    match rng.below(if has_undo { 28 } else { 22 }) {
      0..=4 => :edits(person, edits[rng.below(8)].first_items(4), rng.below(2) == 0)
      5..=8 => :sends(person)
      9..=12 => :reaches_server(u8(rng.below(4)))
      13..=14 => :hears(person, u8(rng.below(4)))
      15..=18 => :hears_next(person)
      19 => :restarts
      20..=21 => :forgets(u8(rng.below(2)))
      22..=25 => :reverses(person, :undo)
      else => :reverses(person, :redo)
    }
  }))
}

// The harm, judged without the models: after any session, Ann makes some actions and undoes them,
// or undoes some and redoes them. Every entry has to be just as if she had made an empty edit.
test "actions that are taken back at once leave no trace" (
  events: List<Event>,
  slips: List<(List<Move>, Bool)>,
) {
  var group = Group()
  for event in events { group.play(event) }
  var calm = copy group
  edit ann = group.clients[0]
  var count = 0
  if each(Direction.undo, :redo) == :undo {
    for (moves, join) in slips {
      // Each edit inserts something, so no action is dropped.
      ann.apply(change_for(ann.sequence.size(), moves + [:add(1, Map())], -1), join and count > 0)
      if not join or count == 0 { count += 1 }
    }

    for _ in 0..count { expect ann.undo() is not none }
  } else {
    while count < slips.size and ann.undo() is not none { count += 1 }
    for _ in 0..count { expect ann.redo() is not none }
  }

  expect group.last_entries() == calm.last_entries()
}

// Has each client make an empty edit and send all that it has, with Ann last.
fn Group.last_entries(edit self) -> List<Entry<Int, Label, Bool>> {
  for at in reverse 0..@clients.size {
    edit client = @clients[at]
    client.apply(Change().retain(client.sequence.size()))
    while client.to_send() is some(submission) {
      _ = @archive.submit(submission)
      for entry in @archive.entries_after(client.revision) { _ = client.receive(entry) }
    }
  }

  @archive.entries_after(0)
}
