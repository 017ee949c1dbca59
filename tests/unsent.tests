// Actions that are undone, and undos that are redone, before they're given out for sending.
import changeset { Entry, LengthMismatch }
import ./text {
  Edit, Editor, Host, Page, chars, clear, page, send, session, set, settle, settles_on, styled,
}

test "a slip that's undone before it's sent spares someone else's work" {
  var (server, ann, bob) = session("pay 10 now")
  ann.apply(Edit().delete(10))
  expect ann.undo() == Edit().insert(chars("pay 10 now"))
  expect not ann.is_confirmed() and ann.to_send()?.steps == Edit().retain(10).steps

  bob.apply(Edit().retain(3, set(:color, "blue")).retain(1).insert(chars("25")).delete(2).retain(4))
  if each(false, true) { _ = send(edit bob, edit server) }
  expected = page(" 25 now").apply(Edit().insert(chars("pay"), styled(:color, "blue")).retain(7))
  settles_on(expected, edit server, edit ann, edit bob)
  expect server.revision() == 2

  _ = ann.redo()
  settles_on(page("25"), edit server, edit ann, edit bob)
}

test "a setting that was taken back doesn't beat someone else's" {
  var (server, ann, bob) = session("a")
  ann.apply(Edit().retain(1, set(:color, "red")))
  expect ann.undo() == Edit().retain(1, clear(:color))
  bob.apply(Edit().retain(1, set(:color, "blue")))
  settles_on(Page.of(['a'], styled(:color, "blue")), edit server, edit ann, edit bob)
}

test "a deletion that was taken back leaves someone else's undo" {
  var (server, ann, bob) = session("")
  bob.apply(Edit().insert(chars("secret")))
  settle(edit server, edit ann, edit bob)
  ann.apply(Edit().delete(6))
  _ = ann.undo()
  settle(edit server, edit ann, edit bob)
  _ = bob.undo()
  settles_on(page(""), edit server, edit ann, edit bob)
}

test "other unsent edits are kept, and resending or being confirmed makes no difference" {
  var (server, ann, bob) = session("abc")
  ann.apply(Edit().retain(3).insert(['d']))
  _ = ann.to_send()
  ann.apply(Edit().retain(4).insert(['e']))
  ann.apply(Edit().delete(1).retain(4))
  ann.apply(Edit().delete(1).retain(3))
  _ = ann.to_send()
  if each(false, true) { _ = ann.receive(send(edit ann, edit server)) }
  for _ in 0..2 { _ = ann.undo() }
  expect ann.sequence == page("abcde")

  bob.apply(Edit().retain(1).delete(1).retain(1))
  _ = send(edit bob, edit server)
  settles_on(page("acde"), edit server, edit ann, edit bob)
}

test "an undo that's redone before it's sent brings nothing back" {
  var (server, ann, bob) = session("ab")
  ann.apply(Edit().retain(1).insert(['x']).retain(1))
  settle(edit server, edit ann, edit bob)
  expect ann.undo() == Edit().retain(1).delete(1).retain(1)
  expect ann.redo() == Edit().retain(1).insert(['x']).retain(1)
  bob.apply(Edit().retain(1).delete(1).retain(1))
  settles_on(page("ab"), edit server, edit ann, edit bob)
}

test "after someone else's entry, or once it's given out, an undo is a new edit" {
  var (server, ann, bob) = session("abc")
  ann.apply(Edit().retain(1).delete(1).retain(1))
  bob.apply(Edit().retain(1).delete(1).retain(1))
  entry = send(edit bob, edit server)
  if each(false, true) { _ = ann.receive(entry) } else { _ = ann.to_send() }
  _ = ann.undo()
  settles_on(page("abc"), edit server, edit ann, edit bob)
}

test "an action is sent with its undo if any of it was given out" {
  var (server, ann, _) = session("ab")
  ann.apply(Edit().delete(1).retain(1))
  _ = ann.receive(send(edit ann, edit server))
  ann.apply(Edit().delete(1), join: true)
  _ = ann.undo()
  expect ann.to_send()?.steps == Edit().insert(chars("ab")).delete(1).steps
}

test "an action that's undone and redone is sent as it was first made" {
  var (_, ann, _) = session("ab")
  change = Edit().retain(1, clear(:bold)).delete(1)
  ann.apply(change)
  _ = ann.undo()
  expect ann.redo() == Edit().retain(1).delete(1)
  expect ann.to_send()?.steps == change.steps
}

test "a dropped action is still sent, unless the undo takes back an unsent action before it" {
  var (_, ann, _) = session("a")
  has_slip = each(false, true)
  if has_slip { ann.apply(Edit().insert(['b']).delete(1)) }
  idle = Edit().retain(1, clear(:bold))
  ann.apply(idle)
  expect (ann.undo() is not none) == has_slip
  expect ann.to_send()?.steps == if has_slip { Edit().retain(1).steps } else { idle.steps }
}

test "an entry that's ignored or refused doesn't make a slip count" {
  var (server, ann, bob) = session("")
  bob.apply(Edit().insert(['a']))
  entry = send(edit bob, edit server)
  _ = ann.receive(entry)
  ann.apply(Edit().delete(1))
  expect ann.receive(entry) is none
  expect ann.receive(Entry { ..entry, revision: 2 }) fails LengthMismatch { .. }
  _ = ann.undo()
  expect ann.to_send()?.steps == Edit().retain(1).steps
}

test "a redo that's undone before it's sent leaves no trace, whatever arrived before it" {
  var (server, ann, bob) = session("abc")
  ann.apply(Edit().retain(1).delete(1).retain(1))
  settle(edit server, edit ann, edit bob)
  _ = ann.undo()
  settle(edit server, edit ann, edit bob)
  bob.apply(Edit().retain(3).insert(['d']))
  settle(edit server, edit ann, edit bob)

  expect ann.redo() is not none and ann.undo() is not none
  coloring = Edit().retain(1).retain(1, set(:color, "blue")).retain(2)
  bob.apply(coloring)
  expect ann.to_send()?.steps == Edit().retain(4).steps
  settles_on(page("abcd").apply(coloring), edit server, edit ann, edit bob)
  expect (server.revision(), ann.revision, bob.revision) == (5, 5, 5)
}
