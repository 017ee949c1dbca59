// The package's laws. Each is a function that makes the real calls, and is proved to return true.
// This file has no "pub module" line, so the package's users can't import it.
import ./changeset {
  Changeset, Client, Entry, Forgotten, Sequence, Server, Side, Submission, equal_by_sources,
  total_length,
}

pub type Page = Sequence<Char, Text, Int>
pub type Edit = Changeset<Char, Text, Int>
pub type Editor = Client<Char, Text, Int>
pub type Host = Server<Char, Text, Int>

// Applying a composition gives what applying its parts in turn gives.
pub fn composing_equals_applying_in_turn(start: Page, first: Edit, second: Edit) -> Bool {
  require first.size_before == start.size(), second.size_before == first.size_after
  claim succeeds and result

  at_once = start.apply(first.compose(second))
  in_turn = start.apply(first).apply(second)
  proof equal_by_sources(at_once, in_turn)
  at_once == in_turn
}

// An inverse restores the original sequence.
pub fn an_inverse_restores(original: Page, change: Edit) -> Bool {
  require change.size_before == original.size()
  claim succeeds and result

  restored = original.apply(change).apply(change.invert(original))
  proof equal_by_sources(restored, original)
  restored == original
}

// Two concurrent changes reach the same sequence in either order. The limit on their sizes rules
// out TooLong.
pub fn concurrent_changes_converge(start: Page, ours: Edit, theirs: Edit, winner: Side) -> Bool {
  require ours.size_before == start.size(), theirs.size_before == start.size()
  require ours.size_after + theirs.size_after <= 1 << 56
  claim succeeds and result

  after = ours.transform(theirs, winner)
  here = start.apply(ours).apply(after.theirs)
  there = start.apply(theirs).apply(after.ours)
  proof equal_by_sources(here, there)
  here == there
}

// They also converge if each person makes the call for themselves, and they name the same winner.
pub fn separate_calls_converge(start: Page, ann: Edit, bob: Edit) -> Bool {
  require ann.size_before == start.size(), bob.size_before == start.size()
  require ann.size_after + bob.size_after <= 1 << 56
  claim succeeds and result

  for_ann = start.apply(ann).apply(ann.transform(bob, :ours).theirs)
  for_bob = start.apply(bob).apply(bob.transform(ann, :theirs).theirs)
  proof equal_by_sources(for_ann, for_bob)
  for_ann == for_bob
}

// A change that's sent as its steps arrives exactly as it left.
pub fn a_change_is_rebuilt_from_its_steps(change: Edit) -> Bool {
  claim succeeds and result

  Edit.of(change.steps) == change
}

// So does a sequence.
pub fn a_sequence_is_rebuilt_from_its_steps(page: Page) -> Bool {
  claim succeeds and result

  rebuilt = Page().apply(Edit.of(page.as_change().steps))
  proof equal_by_sources(rebuilt, page)
  rebuilt == page
}

// `elements` lists what `get` finds, and nothing more.
pub fn elements_agrees_with_get(page: Page, index: Int) -> Bool {
  claim result

  page.elements().get(index) == page.get(index)?.element
}

// Laid end to end, the runs have the elements and attributes that `get` finds.
pub fn runs_agree_with_get(page: Page, at: Size, offset: Size, index: Int) -> ProofOnly<Bool> {
  claim result

  runs = page.runs()
  found = page.get(index)
  proof_only(
    if at < runs.size
        and offset < runs[at].elements.size
        and index == total_length(runs[..at]) + offset {
      found is some(item)
        and item.element == runs[at].elements[offset]
        and item.attributes == runs[at].attributes
    }
  )
}

// A new sequence has the elements and attributes that it was given.
pub fn a_sequence_reads_back(elements: [Char], attributes: Map<Text, Int>, index: Size) -> Bool {
  require index < elements.size
  claim result

  page = Page.of(elements, attributes)
  page.elements() == elements and page.get(index) is some(item) and item.attributes == attributes
}

// A new client is in step with the sequence that it starts from.
pub fn a_client_starts_in_step(id: Str, base: Page, revision: Size) -> Editor {
  claim result.is_in_step(base) and result.is_confirmed()

  Editor(id, base, revision)
}

// Someone else's entry leaves it in step with what that entry makes of the server's sequence.
pub fn an_entry_keeps_a_client_in_step(
  edit client: Editor,
  base: Page,
  entry: Entry<Char, Text, Int>,
) -> Page {
  require entry.client != client.id, entry.revision > client.revision
  claim if succeeds and (old client).is_in_step(base) { client.is_in_step(result) }

  _ = client.receive(entry)
  base.apply(Edit.of(entry.steps))
}

// With its edits all confirmed, a client that's in step has the server's sequence.
pub proof fn a_confirmed_client_agrees(client: Editor, base: Page) {
  require client.is_in_step(base), client.is_confirmed()
  claim client.sequence == base

  equal_by_sources(client.sequence, base)
}

// A client that has had the entries that are forgotten is given just what it would have been.
pub fn forgetting_spares_later_entries(edit server: Host, oldest: Size, revision: Size) -> Bool {
  require max(oldest, server.oldest_revision()) <= revision <= server.revision()
  claim succeeds and result

  before = server.entries_after(revision)
  server.forget_up_to(oldest)
  server.entries_after(revision) == before
}

// Nor does what it sends need one of them, however long ago it made its edits.
pub fn forgetting_strands_no_client(edit server: Host, edit client: Editor) {
  require server.oldest_revision() <= client.revision
  claim never fails Forgotten

  server.forget_up_to(client.revision)
  if client.to_send() is some(submission) { _ = server.submit(submission) }
}

// The laws don't make the calls below, so these have their claims proved for the same types.
pub fn item_after_cursor(start: Page, change: Edit, cursor: Int) -> Char? {
  received = Edit.of(change.steps)
  start.apply(received).get(received.map_position(cursor, :right))?.element
}

pub fn entries_after_a_restart(
  first: Page,
  entries: [Entry<Char, Text, Int>],
  submission: Submission<Char, Text, Int>,
) -> List<Entry<Char, Text, Int>> {
  var server = Server.rebuild(first, entries)
  _ = server.submit(submission)
  server.entries_after(submission.revision)
}

pub fn submission_after_editing(
  edit client: Editor,
  change: Edit,
  join: Bool,
) -> Submission<Char, Text, Int>? {
  client.apply(change, join)
  _ = client.undo()
  _ = client.redo()
  client.to_send()
}
