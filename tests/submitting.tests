import changeset { BadNumber, Entry, IdTaken, LengthMismatch, OutOfOrder, TooLong, UnknownRevision }
import json { Json }
import ./text { Edit, Host, Request, Style, chars, page, request, set, styled }

fn ann_appends() -> Request { request("ann", 1, 0, Edit().retain(2).insert(['c'])) }

// A server that has taken two edits from Ann and one from Bob, and has "bcde" at revision 3.
fn busy_server() -> Host {
  var server = Host(page("ab"))
  _ = server.submit(ann_appends())
  _ = server.submit(request("bob", 1, 0, Edit().delete(1).retain(1)))
  _ = server.submit(request("ann", 2, 2, Edit().retain(2).insert(chars("de"))))
  server
}

// A test that calls this runs with each.
fn original_or_rebuilt() -> Host {
  original = busy_server()
  if each(false, true) { Host.rebuild(page("ab"), original.entries_after(0)) } else { original }
}

test "a submission is moved past the later entries, which win ties" {
  var server = Host(page("ab"))
  expect server.sequence == page("ab") and server.revision() == 0

  _ = server.submit(request("bob", 1, 0, Edit().insert(['Y']).retain(2, set(:color, "blue"))))
  entry = server.submit(request("ann", 1, 0, Edit().insert(['X']).retain(2, set(:color, "red"))))
  steps = Edit().retain(1).insert(['X']).retain(2).steps
  expect entry == Entry { revision: 2, client: "ann", number: 1, steps }
  expect server.sequence
    == page("YX").apply(Edit().retain(2).insert(chars("ab"), styled(:color, "blue")))
  expect server.revision() == 2
}

test "a repeat gets the same entry, even after its client's next submission" {
  var server = original_or_rebuilt()
  expect server.submit(ann_appends())
    == Entry { revision: 1, client: "ann", number: 1, steps: ann_appends().steps }
  expect server.submit(request("bob", 1, 0, Edit().delete(1).retain(1)))
    == Entry { revision: 2, client: "bob", number: 1, steps: Edit().delete(1).retain(2).steps }
  expect server.sequence == page("bcde") and server.revision() == 3
}

test "a refusal says why, and changes nothing" {
  var server = original_or_rebuilt()
  change = Edit().delete(1).retain(3)
  for revision in [4, -1, Int.max_value(), Int.min_value()] {
    expect server.submit(request("bob", each(1, 2), revision, change)) fails UnknownRevision {
      latest: 3,
      ..,
    }
  }

  for number in [3, 0, -1, Int.max_value(), Int.min_value()] {
    expect server.submit(request("bob", number, 3, change)) fails BadNumber { next: 2, .. }
  }

  expect server.submit(request("cyd", 2, 3, change)) fails BadNumber { number: 2, next: 1 }
  expect server.submit(request("bob", 2, 0, change)) fails LengthMismatch { expected: 4, actual: 2 }
  expect server.submit(request("bob", 1, 0, change)) fails LengthMismatch { expected: 4, actual: 2 }
  expect server.submit(request("bob", 2, 3, Edit())) fails LengthMismatch { expected: 0, actual: 4 }
  expect server.submit(request("ann", 1, 3, change)) fails IdTaken { revision: 1 }
  expect server.submit(request("ann", 1, 1, Edit().retain(3))) fails IdTaken { revision: 1 }

  huge = Request { client: "bob", number: 2, revision: 3, steps: [:delete(1 << 56), :delete(1)] }
  expect server.submit(huge) fails TooLong {}

  expect server.sequence == page("bcde") and server.revision() == 3
  expect server.submit(request("bob", 2, 3, change)).revision == 4
  expect server.sequence == page("cde")
}

test "the entries after a revision come in order" {
  server = original_or_rebuilt()
  all = server.entries_after(0)
  expect all.map(entry => (entry.revision, entry.client, entry.number))
    == [(1, "ann", 1), (2, "bob", 1), (3, "ann", 2)]
  for revision in 0..=3 { expect server.entries_after(revision) == all[revision..] }
  expect server.entries_after(4) fails UnknownRevision { revision: 4, latest: 3 }
  expect server.entries_after(-1) fails UnknownRevision { revision: -1, latest: 3 }
}

test "a server isn't rebuilt from entries that no server could have made" {
  [first, second, third] = busy_server().entries_after(0) else panic("it has three entries")
  start = page("ab")
  expect Host.rebuild(start, [first, third]) fails OutOfOrder { revision: 3, needed: 2 }
  expect Host.rebuild(start, [first, first]) fails OutOfOrder { revision: 1, needed: 2 }
  expect Host.rebuild(start, [first, Entry { ..second, client: "ann" }]) fails BadNumber {
    number: 1,
    next: 2,
  }

  expect Host.rebuild(start, [Entry { ..first, number: 2 }]) fails BadNumber { number: 2, next: 1 }
  expect Host.rebuild(page("a"), [first]) fails LengthMismatch { expected: 2, actual: 1 }
}

data Traffic is Json { submission: Request, entries: List<Entry<Char, Style, Text>> }

test "submissions and entries can be sent as JSON" {
  traffic = Traffic { submission: ann_appends(), entries: busy_server().entries_after(0) }
  expect json.decode<Traffic>(json.encode(traffic)) == traffic
}
