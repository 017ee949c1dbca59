// The two ways that README.md gives for a group to split with no refusal, and how it recovers.
import changeset { Submission }
import ./text { Edit, Editor, Host, page, send, session, settle, settles_on }

test "a confirmed client can differ from the server, until it's replaced" {
  var (server, ann, bob) = session("ab")
  ann.apply(Edit().retain(2).insert(['X']))
  other = Edit().insert(['Y']).retain(2)
  loses_entry = each(false, true)
  if loses_entry {
    _ = ann.receive(send(edit ann, edit server))
    server = Host.rebuild(page("ab"), [])
    bob.apply(other)
    _ = send(edit bob, edit server)
  } else {
    _ = server.submit(Submission { client: "ann", number: 1, revision: 0, steps: other.steps })
    _ = ann.receive(send(edit ann, edit server))
  }

  settle(edit server, edit ann, edit bob)
  expect server.sequence == page("Yab") and ann.sequence == page("abX")
  expect ann.is_confirmed() and ann.revision == server.revision()

  ann = Editor("ann-2", server.sequence, server.revision())
  ann.apply(Edit().retain(3).insert(['X']))
  settles_on(page("YabX"), edit server, edit ann, edit bob)
}
