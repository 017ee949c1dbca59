// The two surprising orders of insertions that README.md gives among its limits.
import ./text { Edit, Editor, chars, page, send, session, settles_on }

test "two people who type at one place can get their words mixed" {
  var (server, ann, bob) = session("")
  ann.apply(Edit().insert(['h']))
  bob.apply(Edit().insert(['W']))
  _ = send(edit ann, edit server)
  _ = send(edit bob, edit server)

  ann.apply(Edit().retain(1).insert(chars("ello")))
  bob.apply(Edit().retain(1).insert(chars("ORLD")))
  settles_on(page("hWelloORLD"), edit server, edit ann, edit bob)
  expect server.entries_after(0).map(entry => entry.client) == ["ann", "bob", "ann", "bob"]
  expect (server.revision(), ann.revision, bob.revision) == (4, 4, 4)
}

test "insertions on the two sides of a deleted element can swap" {
  var (server, ann, bob) = session("abc")
  var cyd = Editor("cyd", page("abc"), 0)
  ann.apply(Edit().retain(1).delete(1).retain(1))
  bob.apply(Edit().retain(2).insert([')']).retain(1))
  cyd.apply(Edit().retain(1).insert(['(']).retain(2))
  _ = send(edit ann, edit server)
  _ = send(edit bob, edit server)
  _ = send(edit cyd, edit server)

  settles_on(page("a)(c"), edit server, edit ann, edit bob)
  settles_on(page("a)(c"), edit server, edit ann, edit cyd)
}
