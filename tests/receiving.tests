import changeset { Entry, IdTaken, LengthMismatch, OutOfOrder, Submission, TooLong }
import ./text { Edit, Editor, catch_up, chars, page, send, session, settle, settles_on }

fn between(letter: Char) -> Edit { Edit().retain(1).insert([letter]).retain(1) }

test "three insertions at one place come in the server's order" {
  var (server, ann, bob) = session("ab")
  var cyd = Editor("cyd", page("ab"), 0)
  expect ann.is_confirmed() and ann.to_send() is none
  ann.apply(between('X'))
  bob.apply(between('Y'))
  cyd.apply(between('Z'))
  expect ann.sequence == page("aXb") and not ann.is_confirmed()

  entries = [send(edit bob, edit server), send(edit cyd, edit server), send(edit ann, edit server)]
  expect entries.map(entry => entry.revision) == [1, 2, 3]
  expect ann.receive(entries[0]) == Edit().retain(1).insert(['Y']).retain(2)
  expect ann.sequence == page("aYXb")
  _ = ann.receive(entries[1])
  expect ann.sequence == page("aYZXb") and not ann.is_confirmed()
  expect ann.receive(entries[2]) is none
  expect ann.sequence == page("aYZXb") and ann.is_confirmed()

  settles_on(page("aYZXb"), edit server, edit bob, edit cyd)
}

test "a lost entry is made up for, and a newcomer catches up" {
  var (server, ann, bob) = session("ab")
  ann.apply(Edit().retain(2).insert(['c']))
  submission = ann.to_send()
  first = send(edit ann, edit server)
  ann.apply(Edit().retain(3).insert(['d']))
  ann.apply(Edit().retain(4).insert(['e']))
  bob.apply(Edit().delete(1).retain(1))
  second = send(edit bob, edit server)

  expect ann.to_send() == submission
  expect send(edit ann, edit server) == first
  expect server.sequence == page("bc") and server.revision() == 2

  catch_up(edit ann, server)
  steps = Edit().retain(2).insert(chars("de")).steps
  expect ann.to_send() == Submission { client: "ann", number: 2, revision: 2, steps }
  settles_on(page("bcde"), edit server, edit ann, edit bob)
  expect (server.revision(), ann.revision, bob.revision) == (3, 3, 3)

  var cyd = Editor("cyd", page("ab"), 0)
  expect cyd.receive(second) fails OutOfOrder { revision: 2, needed: 1 }
  expect cyd.sequence == page("ab")
  for entry in [first, first, second, first, server.entries_after(2)[0]] { _ = cyd.receive(entry) }
  expect cyd.sequence == page("bcde") and cyd.to_send() is none
}

test "a submission moves past other people's entries, and still gets the same entry" {
  var (server, ann, bob) = session("ab")
  ann.apply(between('X'))
  first = ann.to_send() else panic("she has made an edit")
  ann.apply(Edit().delete(1).retain(2))
  expect ann.to_send() == first

  bob.apply(between('Y'))
  _ = ann.receive(send(edit bob, edit server))
  steps = Edit().retain(2).insert(['X']).retain(1).steps
  moved = Submission { client: "ann", number: 1, revision: 1, steps }
  expect ann.to_send() == moved

  for submission in each([first, moved], [moved, first]) {
    expect server.submit(submission) == Entry { revision: 2, client: "ann", number: 1, steps }
  }

  expect server.sequence == page("aYXb")
}

test "a client can start from a later revision" {
  var (server, ann, _) = session("ab")
  ann.apply(between('X'))
  first = send(edit ann, edit server)

  var cyd = Editor("cyd", server.sequence, server.revision())
  expect cyd.receive(first) is none
  cyd.apply(Edit().delete(1).retain(2))
  settles_on(page("Xb"), edit server, edit ann, edit cyd)
}

test "edits that cancel out are still sent and confirmed" {
  var (server, ann, _) = session("")
  ann.apply(Edit().insert(['x']))
  ann.apply(Edit().delete(1))
  expect not ann.is_confirmed()
  _ = ann.receive(send(edit ann, edit server))
  expect ann.is_confirmed() and ann.revision == 1
}

test "a client's refusal says why, and changes nothing" {
  var (server, ann, bob) = session("ab")
  if each(false, true) { ann.apply(between('X')) }
  if each(false, true) { _ = ann.to_send() }
  if each(false, true) { ann.apply(Edit().retain(ann.sequence.size()).insert(['Z'])) }
  var untouched = copy ann
  bob.apply(between('Y'))
  entry = send(edit bob, edit server)

  expect ann.apply(Edit().delete(9)) fails LengthMismatch { expected: 9, .. }
  expect ann.receive(Entry { ..entry, steps: [:delete(3)] }) fails LengthMismatch {
    expected: 3,
    actual: 2,
  }

  expect ann.receive(Entry { ..entry, steps: [:delete(1 << 56), :delete(1)] }) fails TooLong {}
  expect ann.receive(Entry { ..entry, revision: Int.max_value() }) fails OutOfOrder {
    needed: 1,
    ..,
  }

  // None of these can be the entry for her submission.
  for (number, change) in [(2, between('X')), (1, Edit().delete(2)), (1, Edit().retain(3))] {
    expect ann.receive(Entry {
      revision: 1,
      client: "ann",
      number,
      steps: change.steps,
    }) fails IdTaken { revision: 1 }
  }

  expect ann.receive(entry) == untouched.receive(entry)
  expect ann.sequence == untouched.sequence and ann.to_send() == untouched.to_send()
}
