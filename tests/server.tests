// Convergence is a rule about pairs. This shows that it's enough for a group, once a server puts
// the changes in one order. Each client has at most one change in flight, and composes the rest.
import changeset { Sequence }
import ./model { Change, Label, Move, change_for }

type Shared = Sequence<Int, Label, Bool>
type Person = ann | bob | cyd
type Event = edits(Person, List<Move>) | reaches_server(Person) | hears_back(Person)

type Entry { author: Person, change: Change }
type Server { sequence: Shared = Shared(), log: List<Entry> = [] }

// A change that was made to the sequence as it stood after `revision` entries of the log.
type Submission { revision: Size, change: Change }

type Client {
  person: Person,
  sequence: Shared = Shared(),
  revision: Size = 0,
  in_transit: Submission? = none,
  unconfirmed: Change? = none,
  unsent: Change? = none,
}

fn Server.receive(edit self, author: Person, submission: Submission) {
  var change = submission.change
  for entry in @log[submission.revision..] { change = entry.change.transform(change, :ours).theirs }
  @sequence = @sequence.apply(change)
  @log.push(Entry { author, change })
}

fn Client.make(edit self, change: Change) {
  @sequence = @sequence.apply(change)
  @unsent = if @unsent is some(earlier) { earlier.compose(change) } else { change }
  @send_if_ready()
}

fn Client.send_if_ready(edit self) {
  if @unconfirmed is none and @unsent.take() is some(change) {
    @in_transit = Submission { revision: @revision, change }
    @unconfirmed = change
  }
}

fn Client.deliver(edit self, edit server: Server) {
  if @in_transit.take() is some(submission) { server.receive(@person, submission) }
}

fn Client.hear_next(edit self, server: Server) {
  entry = server.log.get(@revision) else return
  @revision += 1
  if entry.author == @person {
    @unconfirmed = none
    @send_if_ready()
  } else {
    @sequence = @sequence.apply(cross(edit @unsent, cross(edit @unconfirmed, entry.change)))
  }
}

// Moves a local change and an incoming one past each other. As on the server, the log wins ties.
fn cross(edit local: Change?, incoming: Change) -> Change {
  after = (local else return incoming).transform(incoming, :theirs)
  local = after.ours
  after.theirs
}

test "three people who edit at once all end up with the server's sequence" (events: List<Event>) {
  var server = Server {}, clients = Person.all.map(person => Client { person })
  for index, event in events {
    match event {
      :edits(person, moves) => {
        edit client = clients[Int(person)]
        client.make(change_for(client.sequence.size(), moves, index))
      }
      :reaches_server(person) => clients[Int(person)].deliver(edit server)
      :hears_back(person) => clients[Int(person)].hear_next(server)
    }
  }

  while clients.any(client => client.unconfirmed is not none or client.revision < server.log.size) {
    for edit client in clients {
      client.deliver(edit server)
      client.hear_next(server)
    }
  }

  for client in clients { expect client.sequence == server.sequence }
}
