import changeset { LengthMismatch, Submission }
import ./text {
  Edit, Page, catch_up, chars, clear, page, send, session, set, settle, settles_on, styled,
}

// Each letter has its color, or none for "".
fn colored(letters: [(Char, Str)]) -> Page {
  Page().apply(Edit.of(letters.map(((letter, color)) => {
    :insert([letter], if color == "" { Map() } else { styled(:color, color) })
  })))
}

test "undo and redo leave someone else's later setting alone" {
  var (server, ann, bob) = session("ab")
  ann.apply(Edit().retain(2, set(:color, "red")))
  settle(edit server, edit ann, edit bob)
  bob.apply(Edit().retain(1).retain(1, set(:color, "blue")))
  settle(edit server, edit ann, edit bob)

  expect ann.undo() == Edit().retain(1, clear(:color)).retain(1)
  expect ann.sequence == colored([('a', ""), ('b', "blue")])
  expect ann.redo() == Edit().retain(1, set(:color, "red")).retain(1)
  expect ann.sequence == colored([('a', "red"), ('b', "blue")])
}

test "an action that others have wiped out is dropped" {
  var (server, ann, bob) = session("ab")
  ann.apply(Edit().insert(['x']).retain(2))
  ann.apply(Edit().retain(3).insert(['y']))
  settle(edit server, edit ann, edit bob)
  bob.apply(Edit().retain(1, set(:bold, "on")).retain(2).delete(1))
  settle(edit server, edit ann, edit bob)

  expect ann.undo() == Edit().delete(1).retain(2)
  expect ann.sequence == page("ab")
  expect ann.undo() is none
  ann.apply(Edit().retain(2).insert(['z']))
  expect ann.redo() is none
  expect ann.sequence == page("abz")
}

test "an undo loses ties, whether or not its action is confirmed" {
  var (server, ann, bob) = session("abc")
  ann.apply(Edit().retain(1).delete(1).retain(1))
  _ = bob.receive(send(edit ann, edit server))
  bob.apply(Edit().retain(1).insert(['X']).retain(1))
  _ = send(edit bob, edit server)

  is_late = each(false, true)
  if is_late { catch_up(edit ann, server) }
  _ = ann.undo()
  expect ann.sequence == page(if is_late { "aXbc" } else { "abc" })
  settles_on(page("aXbc"), edit server, edit ann, edit bob)
}

test "a setting that has reached me stands, even if it's the same as mine" {
  var (server, ann, bob) = session("a")
  ann.apply(Edit().retain(1, set(:color, "green")))
  ann.apply(Edit().retain(1, set(:color, "red")))
  bob.apply(Edit().retain(1, set(:color, "red")))
  _ = ann.receive(send(edit bob, edit server))
  expect ann.undo() is none
  expect ann.sequence == colored([('a', "red")])
}

test "an undo goes past other people's changes one at a time" {
  var (server, ann, bob) = session("ab")
  ann.apply(Edit().delete(1).retain(1))
  settle(edit server, edit ann, edit bob)
  for change in [Edit().retain(1).insert(['Q']), Edit().delete(1).retain(1)] {
    bob.apply(change)
    settle(edit server, edit ann, edit bob)
  }

  _ = ann.undo()
  expect ann.sequence == page("aQ")
}

test "what two people deleted at once comes back with each one's undo" {
  var (server, ann, bob) = session("abc")
  ann.apply(Edit().retain(1).delete(1).retain(1))
  bob.apply(Edit().retain(1).delete(1).retain(1))
  settle(edit server, edit ann, edit bob)
  _ = ann.undo()
  _ = bob.undo()
  settle(edit server, edit ann, edit bob)
  expect server.sequence == page("abbc")
}

test "a deleted element comes back as it was last seen" {
  var (server, ann, bob) = session("a")
  bob.apply(Edit().retain(1, set(:color, "blue")))
  entry = send(edit bob, edit server)
  has_seen = each(false, true)
  if has_seen { _ = ann.receive(entry) }
  ann.apply(Edit().delete(1))
  settle(edit server, edit ann, edit bob)
  _ = ann.undo()
  expect ann.sequence == colored([('a', if has_seen { "blue" } else { "" })])
}

test "a refused edit is no action, and doesn't empty redo" {
  var (_, ann, _) = session("")
  ann.apply(Edit().insert(chars("hi")))
  _ = ann.undo()
  expect ann.apply(Edit().delete(1)) fails LengthMismatch { expected: 1, actual: 0 }
  expect ann.undo() is none
  expect ann.redo() == Edit().insert(chars("hi"))
}

test "undo removes an insertion that someone else formatted, and redo restores their formatting" {
  var (server, ann, bob) = session("ab")
  ann.apply(Edit().retain(2).insert(['x']))
  settle(edit server, edit ann, edit bob)
  bob.apply(Edit().retain(2).retain(1, set(:color, "blue")))
  settle(edit server, edit ann, edit bob)

  _ = ann.undo()
  settles_on(page("ab"), edit server, edit ann, edit bob)
  _ = ann.redo()
  settles_on(colored([('a', ""), ('b', ""), ('x', "blue")]), edit server, edit ann, edit bob)
}

test "an edit that changes nothing empties redo, and is sent" {
  var (server, ann, bob) = session("a")
  ann.apply(Edit().retain(1).insert(['b']))
  settle(edit server, edit ann, edit bob)
  _ = ann.undo()
  settle(edit server, edit ann, edit bob)

  idle = Edit().retain(1)
  ann.apply(idle)
  expect ann.redo() is none
  expect ann.to_send() == Submission { client: "ann", number: 3, revision: 2, steps: idle.steps }
  settles_on(page("a"), edit server, edit ann, edit bob)
  expect (server.revision(), ann.revision, bob.revision) == (3, 3, 3)
}
