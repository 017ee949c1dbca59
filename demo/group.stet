// Ann and Bob edit a playlist through a server. README.md shows this session.
import changeset { Changeset, Client, Entry, Sequence, Server }

type Label = rating | mood
type Playlist = Sequence<Text, Label, Int>
type Edit = Changeset<Text, Label, Int>
type Host = Server<Text, Label, Int>
type Editor = Client<Text, Label, Int>
type Saved = List<Entry<Text, Label, Int>>

// This stands for your network. It's safe to do again whenever a message may have been lost.
fn sync(edit client: Editor, edit server: Host, edit saved: Saved) {
  while client.to_send() is some(submission) {
    _ = server.submit(submission)
    save(server, edit saved)
    catch_up(edit client, server)
  }

  catch_up(edit client, server)
}

// This stands for your disk. Save each entry before anyone is told of it.
fn save(server: Host, edit saved: Saved) { saved.append(server.entries_after(saved.size)) }

fn catch_up(edit client: Editor, server: Host) {
  for entry in server.entries_after(client.revision) {
    _ = client.receive(entry)  // For someone else's entry, this returns the change to redraw.
  }
}

fn show(playlist: Playlist) { Console.print(playlist.elements().join(", ")) }

fn main() {
  first = Playlist.of(["Intro", "Outro"])
  var server = Host(first), saved = Saved()

  // Every client needs an id that has never been used, so a real app would make a random one.
  var ann = Editor("ann-1", server.sequence, server.revision())
  var bob = Editor("bob-1", server.sequence, server.revision())

  // Ann adds two tracks as one action, while Bob adds one at the same place.
  ann.apply(Edit().retain(1).insert(["Ember"]).retain(1))
  ann.apply(Edit().retain(2).insert(["Tide"]).retain(1), join: true)
  bob.apply(Edit().retain(1).insert(["Drift"]).retain(1))
  sync(edit bob, edit server, edit saved)

  // Her submission lands, but its entry is lost. Sending it again doesn't add her tracks twice.
  if ann.to_send() is some(submission) { _ = server.submit(submission) }
  sync(edit ann, edit server, edit saved)
  show(ann.sequence)  // Intro, Drift, Ember, Tide, Outro

  // The server forgets the entries that every client has had. Bob has had only the first.
  server.forget_up_to(min(ann.revision, bob.revision))
  Console.print("{server.oldest_revision()} to {server.revision()}")  // 1 to 2

  // It restarts from all the saved entries. Ann's undo takes back only her own work.
  server = Host.rebuild(first, saved)
  _ = ann.undo()
  sync(edit ann, edit server, edit saved)
  sync(edit bob, edit server, edit saved)
  show(bob.sequence)  // Intro, Drift, Outro

  _ = ann.redo()
  sync(edit ann, edit server, edit saved)
  show(server.sequence)  // Intro, Drift, Ember, Tide, Outro
}
