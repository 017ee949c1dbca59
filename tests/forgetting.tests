import changeset { BadNumber, Entry, Forgotten, IdTaken, LengthMismatch, UnknownRevision }
import ./text { Edit, Editor, Host, Style, page, request, send, session, settle, settles_on }

type Saved = List<Entry<Char, Style, Text>>

// Three edits take "ab" to "bcd", and the server forgets the first two. This returns the server,
// Ann, Bob and the entries that the app has saved.
fn forgetful_session() -> (Host, Editor, Editor, Saved) {
  var (server, ann, bob) = session("ab")
  ann.apply(Edit().retain(2).insert(['c']))
  settle(edit server, edit ann, edit bob)
  bob.apply(Edit().retain(3).insert(['d']))
  settle(edit server, edit ann, edit bob)
  ann.apply(Edit().delete(1).retain(3))
  settle(edit server, edit ann, edit bob)
  expect server.oldest_revision() == 0

  saved = server.entries_after(0)
  server.forget_up_to(2)
  (server, ann, bob, saved)
}

fn expect_only_third_entry_kept(server: Host) {
  expect server.sequence == page("bcd") and server.revision() == 3
  expect server.oldest_revision() == 2
  steps = Edit().delete(1).retain(3).steps
  expect server.entries_after(2) == [Entry { revision: 3, client: "ann", number: 2, steps }]
  expect server.entries_after(3).is_empty()
}

fn appending_to(size: Size) -> Edit { Edit().retain(size).insert(['!']) }

test "a server gives only the entries that it has kept" {
  (server, _, _, _) = forgetful_session()
  expect_only_third_entry_kept(server)
  expect server.entries_after(1) fails Forgotten { revision: 1, oldest: 2 }
  expect server.entries_after(0) fails Forgotten { revision: 0, oldest: 2 }
  expect server.entries_after(4) fails UnknownRevision { revision: 4, latest: 3 }
  expect server.entries_after(-1) fails UnknownRevision { revision: -1, latest: 3 }
}

test "forgetting again, or up to an unknown revision, changes nothing" {
  var (server, _, _, _) = forgetful_session()
  for revision in [2, 1, 0] { server.forget_up_to(revision) }
  for revision in [4, -1, Int.max_value(), Int.min_value()] {
    expect server.forget_up_to(revision) fails UnknownRevision { latest: 3, .. }
  }

  expect_only_third_entry_kept(server)
}

test "a submission can be against the oldest revision" {
  var (server, ann, bob, _) = forgetful_session()
  var cyd = Editor("cyd", page("abcd"), 2)
  cyd.apply(Edit().retain(1).insert(['X']).retain(3))
  settles_on(page("Xbcd"), edit server, edit cyd, edit ann)
  settles_on(page("Xbcd"), edit server, edit cyd, edit bob)
  steps = Edit().insert(['X']).retain(3).steps
  expect server.entries_after(3) == [Entry { revision: 4, client: "cyd", number: 1, steps }]
}

test "a server carries on after it has forgotten every entry" {
  var (server, ann, bob, _) = forgetful_session()
  server.forget_up_to(3)
  expect server.entries_after(3).is_empty()
  expect server.entries_after(2) fails Forgotten { revision: 2, oldest: 3 }

  var cyd = Editor("cyd", page("bcd"), 3)
  cyd.apply(Edit().retain(3).insert(['e']))
  settles_on(page("bcde"), edit server, edit cyd, edit ann)
  settles_on(page("bcde"), edit server, edit cyd, edit bob)
  expect (server.revision(), ann.revision, bob.revision, cyd.revision) == (4, 4, 4, 4)
}

test "a rebuilt server has all the saved entries" {
  (_, _, _, saved) = forgetful_session()
  var server = Host.rebuild(page("ab"), saved)
  expect server.sequence == page("bcd") and server.revision() == 3
  expect server.oldest_revision() == 0
  expect saved.size == 3 and server.entries_after(0) == saved

  server.forget_up_to(2)
  expect_only_third_entry_kept(server)
}

test "a submission that needs a forgotten entry is refused" {
  var (server, _, _, _) = forgetful_session()

  // The first two are repeats, which mustn't land again.
  expect server.submit(request("ann", 1, 0, appending_to(2))) fails Forgotten {
    revision: 0,
    oldest: 2,
  }

  expect server.submit(request("bob", 1, 1, appending_to(3))) fails Forgotten {
    revision: 1,
    oldest: 2,
  }

  expect server.submit(request("bob", 2, 1, appending_to(3))) fails Forgotten {
    revision: 1,
    oldest: 2,
  }

  expect server.submit(request("cyd", 1, 0, appending_to(2))) fails Forgotten {
    revision: 0,
    oldest: 2,
  }

  expect_only_third_entry_kept(server)
}

test "a repeat gets its entry while that's kept, even if its revision is forgotten" {
  var (server, _, _) = session("ab")
  _ = server.submit(request("ann", 1, 0, appending_to(2)))
  entry = server.submit(request("bob", 1, 0, appending_to(2)))
  server.forget_up_to(1)
  expect server.submit(request("bob", 1, 0, appending_to(2))) == entry and server.revision() == 2
}

test "a client's numbers outlast its entries" {
  var (server, _, _, _) = forgetful_session()
  server.forget_up_to(3)
  expect server.submit(request("bob", 3, each(0, 3), appending_to(3))) fails BadNumber {
    number: 3,
    next: 2,
  }

  expect server.submit(request("bob", 1, each(2, 3), appending_to(3))) fails IdTaken { revision: 2 }
  expect server.submit(request("ann", each(1, 2), 3, appending_to(3))) fails IdTaken { revision: 3 }
  expect server.submit(request("ann", 3, 3, appending_to(4))) fails LengthMismatch {
    expected: 4,
    actual: 3,
  }

  expect server.submit(request("ann", 3, 3, appending_to(3))).revision == 4
}

test "a lost submission still lands once the entries that its client has had are forgotten" {
  var (server, ann, bob) = session("ab")
  ann.apply(Edit().retain(1).insert(['X']).retain(1))
  delayed = ann.to_send() else panic("she has made an edit")
  bob.apply(Edit().retain(1).insert(['Y']).retain(1))
  entry = send(edit bob, edit server)
  _ = ann.receive(entry)
  _ = bob.receive(entry)
  server.forget_up_to(min(ann.revision, bob.revision))
  expect server.submit(delayed) fails Forgotten { revision: 0, oldest: 1 }

  settles_on(page("aYXb"), edit server, edit ann, edit bob)
  expect server.submit(delayed).revision == 2
  expect server.sequence == page("aYXb") and server.revision() == 2
}
