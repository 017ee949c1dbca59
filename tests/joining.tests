import ./text { Edit, Editor, Page, clear, page, send, session, set, settle, settles_on, styled }

fn append(edit client: Editor, letter: Char, join: Bool = false) {
  client.apply(Edit().retain(client.sequence.size()).insert([letter]), join)
}

test "joined edits go at once, around what someone else put between them" {
  var (server, ann, bob) = session("ab")
  ann.apply(Edit().retain(1).insert(['x']).retain(1))
  ann.apply(Edit().retain(2).insert(['y']).retain(1), join: true)
  settle(edit server, edit ann, edit bob)
  bob.apply(Edit().retain(2).insert(['Q']).retain(2))
  settle(edit server, edit ann, edit bob)

  _ = ann.undo()
  expect ann.sequence == page("aQb")
  settle(edit server, edit ann, edit bob)
  bob.apply(Edit().delete(1).retain(2))
  settle(edit server, edit ann, edit bob)

  _ = ann.redo()
  expect ann.sequence == page("xQyb")
  settles_on(page("xQyb"), edit server, edit ann, edit bob)
}

test "an edit starts a new action just after an undo or a redo" {
  var (_, ann, _) = session("")
  append(edit ann, 'a', join: true)
  append(edit ann, 'b')
  _ = ann.undo()
  redoes = each(false, true)
  if redoes { _ = ann.redo() }

  append(edit ann, 'c', join: true)
  expect ann.redo() is none
  append(edit ann, 'd', join: true)
  _ = ann.undo()
  expect ann.sequence == page(if redoes { "ab" } else { "a" })
}

test "an edit joins the action before, even if others have wiped that out" {
  var (server, ann, bob) = session("")
  append(edit ann, 'a')
  append(edit ann, 'b')
  settle(edit server, edit ann, edit bob)
  bob.apply(Edit().retain(1).delete(1))
  settle(edit server, edit ann, edit bob)

  append(edit ann, 'c', join: true)
  _ = ann.undo()
  expect ann.sequence == page("a")
}

test "joined edits that cancel out leave nothing to undo" {
  var (_, ann, _) = session("")
  append(edit ann, 'a')
  ann.apply(Edit().retain(1, set(:bold, "on")).insert(['b']))
  ann.apply(Edit().retain(1, clear(:bold)).delete(1), join: true)
  expect ann.undo() == Edit().delete(1)
}

test "an attribute that an action set and then set back isn't part of its undo" {
  var (server, ann, bob) = session("a")
  ann.apply(Edit().retain(1, set(:color, "red")))
  ann.apply(Edit().retain(1, clear(:color)).insert(['b']), join: true)
  settle(edit server, edit ann, edit bob)

  bob.apply(Edit().retain(1, set(:color, "blue")).retain(1))
  expect ann.undo() == Edit().retain(1).delete(1)
  _ = send(edit ann, edit server)
  settle(edit server, edit ann, edit bob)
  expect server.sequence == Page.of(['a'], styled(:color, "blue"))
}

test "edits that are joined across other people's entries are undone and redone as one" {
  var (server, ann, bob) = session("")
  for letter in "aXbYc".chars {
    if letter is 'X' | 'Y' {
      append(edit bob, letter)
    } else {
      append(edit ann, letter, join: letter != 'a')
    }

    settle(edit server, edit ann, edit bob)
  }

  _ = ann.undo()
  expect ann.sequence == page("XY")
  expect ann.undo() is none
  settles_on(page("XY"), edit server, edit ann, edit bob)
  _ = ann.redo()
  settles_on(page("aXbYc"), edit server, edit ann, edit bob)
  expect (server.revision(), ann.revision, bob.revision) == (7, 7, 7)
}
