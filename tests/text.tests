// The types and shorthands of a small text editor, for tests that spell out their examples.
import changeset { Attributes, Changeset, Client, Entry, Patch, Sequence, Server, Submission }

pub type Style = bold | color
pub type Page = Sequence<Char, Style, Text>
pub type Edit = Changeset<Char, Style, Text>

pub fn page(text: Str) -> Page { Page.of(chars(text)) }
pub fn chars(text: Str) -> List<Char> { text.char_list() }

pub fn styled(style: Style, value: Str) -> Attributes<Style, Text> {
  Map.of_pairs([(style, value)])
}

pub fn set(style: Style, value: Str) -> Patch<Style, Text> { Map.of_pairs([(style, :set(value))]) }
pub fn clear(style: Style) -> Patch<Style, Text> { Map.of_pairs([(style, :clear)]) }

pub type Host = Server<Char, Style, Text>
pub type Editor = Client<Char, Style, Text>
pub type Request = Submission<Char, Style, Text>

pub fn request(client: Str, number: Int, revision: Int, change: Edit) -> Request {
  Submission { client, number, revision, steps: change.steps }
}

// Has the server take a client's submission. The entry isn't delivered.
pub fn send(edit client: Editor, edit server: Host) -> Entry<Char, Style, Text> {
  server.submit(client.to_send() else panic("{client.id} has nothing to send"))
}

pub fn catch_up(edit client: Editor, server: Host) {
  for entry in server.entries_after(client.revision) { _ = client.receive(entry) }
}

// Gets every message through.
pub fn settle(edit server: Host, edit one: Editor, edit other: Editor) {
  loop {
    catch_up(edit one, server)
    catch_up(edit other, server)
    if one.is_confirmed() and other.is_confirmed() { return }
    if not one.is_confirmed() { _ = send(edit one, edit server) }
    if not other.is_confirmed() { _ = send(edit other, edit server) }
  }
}

// Does the same, and expects all three to end up with this page.
pub fn settles_on(expected: Page, edit server: Host, edit ann: Editor, edit bob: Editor) {
  settle(edit server, edit ann, edit bob)
  for sequence in [server.sequence, ann.sequence, bob.sequence] { expect sequence == expected }
}

// A server with this text at revision 0, and then Ann and Bob.
pub fn session(text: Str) -> (Host, Editor, Editor) {
  (Host(page(text)), Editor("ann", page(text), 0), Editor("bob", page(text), 0))
}
