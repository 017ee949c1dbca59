// Three people edit at once, over a network that loses, repeats, delays and reorders messages.
import changeset { Client, Entry, OutOfOrder, Server, Submission }
import random
import ./model { Label, Move, cells_of, cells_with, change_for, sequence_of }

type Person = ann | bob | cyd

// A number picks one of all the messages that were ever sent, counting back from the latest. So a
// message may arrive late, many times or never.
type Event =
  | edits(Person, List<Move>)
  | sends(Person)
  | reaches_server(u8)
  | hears(Person, u8)
  | hears_next(Person)
  | restarts

type Group {
  server: Server<Int, Label, Bool>,
  clients: List<Client<Int, Label, Bool>>,
  submissions: List<Submission<Int, Label, Bool>> = [],
  replies: List<Entry<Int, Label, Bool>> = [],

  // The elements that anyone has inserted, and those that anyone has deleted.
  inserted: Set<Int> = Set.of([0, 1, 2]),
  deleted: Set<Int> = Set(),
  edit_count: Int = 0,
}

fn start() -> changeset.Sequence<Int, Label, Bool> {
  sequence_of(cells_with([Map(), Map(), Map()]))
}

fn Group.new() -> Group {
  Group { server: Server(start()), clients: Person.all.map(who => Client(who.name, start(), 0)) }
}

fn Group.play(edit self, event: Event) {
  match event {
    :edits(person, moves) => {
      edit client = @clients[Int(person)]
      before = Set.of(client.sequence.elements())
      @edit_count += 1
      client.apply(change_for(client.sequence.size(), moves, @edit_count))
      after = Set.of(client.sequence.elements())
      @inserted.add_all(after.difference(before))
      @deleted.add_all(before.difference(after))
    }
    :sends(person) => if @clients[Int(person)].to_send() is some(sent) { @submissions.push(sent) }
    :reaches_server(back) => if pick(@submissions, back) is some(submission) {
      @replies.push(@server.submit(submission))
    }
    :hears(person, back) => if pick(@replies, back) is some(entry) { @deliver(person, entry) }
    :hears_next(person) => {
      missed = @server.entries_after(@clients[Int(person)].revision)
      if missed.first() is some(entry) { @deliver(person, entry) }
    }
    :restarts => @server = Server.rebuild(start(), @server.entries_after(0))
  }
}

fn pick<T: Copy>(messages: [T], back: u8) -> T? {
  if messages.is_empty() { none } else { messages[messages.size - 1 - back % messages.size] }
}

fn Group.deliver(edit self, person: Person, entry: Entry<Int, Label, Bool>) {
  edit client = @clients[Int(person)]
  (revision, cells) = (client.revision, cells_of(client.sequence))
  if entry.revision > revision + 1 {
    expect client.receive(entry) fails OutOfOrder { .. }
    expect client.revision == revision and cells_of(client.sequence) == cells
    return
  }

  applied = client.receive(entry)
  expect (applied is not none) == (entry.revision > revision and entry.client != person.name)
  expect cells_of(client.sequence)
    == if applied is some(change) { model.apply(change.steps, cells) } else { cells }
}

fn Group.settle(edit self) {
  while @clients.any(client => not client.is_confirmed() or client.revision < @server.revision()) {
    for person in Person.all {
      for event in [Event.sends(person), :reaches_server(0), :hears_next(person)] { @play(event) }
    }
  }
}

fn check_session(events: [Event]) {
  var group = Group()
  for event in events { group.play(event) }
  group.settle()
  for client in group.clients { expect client.sequence == group.server.sequence }

  // Each submission has one entry, which is the only reply that it ever got.
  entries = group.server.entries_after(0)
  submitted = Set.of(group.submissions.map(each => (each.client, each.number)))
  expect entries.map(entry => (entry.client, entry.number)).sorted() == submitted.keys().sorted()
  for reply in group.replies { expect reply == entries[reply.revision - 1] }

  expect group.server.sequence.elements().sorted()
    == group.inserted.difference(group.deleted).keys().sorted()
}

test "everyone ends up with the server's sequence, and each edit lands once" (events: List<Event>) {
  check_session(events)
}

// Generated lists are short, and seldom have a client with both sent and unsent edits.
test "the same holds in a long session" (edits: [List<Move>; 8], seed: u64) {
  var rng = random.new(seed)
  check_session(List.filled_by(200, _ => {
    person = Person.all[rng.below(3)]
    match rng.below(20) {
      0..=4 => :edits(person, edits[rng.below(8)].first_items(4))
      5..=8 => :sends(person)
      9..=12 => :reaches_server(u8(rng.below(4)))
      13..=14 => :hears(person, u8(rng.below(4)))
      15..=18 => :hears_next(person)
      else => :restarts
    }
  }))
}
