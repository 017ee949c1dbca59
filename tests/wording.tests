// How refusals read when they're shown as text.
import changeset { Entry, Submission }
import ./text { Edit, send, session }

fn refusal<R, E: Shown>(call: fn() -> R fails E) -> Text {
  _ = call() catch failure { return "{failure}" }
  "it wasn't refused"
}

test "a client's refusals say what's wrong" {
  var (_, ann, _) = session("abc")
  steps = Edit().retain(3).steps
  expect refusal(() => ann.apply(Edit().retain(2)))
    == "the change is for a sequence of length 2, not 3"
  expect refusal(() => ann.receive(Entry { revision: 2, client: "bob", number: 1, steps }))
    == "revision 1 has to come next, not 2"
  expect refusal(() => ann.receive(Entry { revision: 1, client: "ann", number: 1, steps }))
    == "another client with the same id made revision 1"
}

test "a server's refusals say what's wrong" {
  var (server, ann, _) = session("abc")
  steps = Edit().retain(3).steps
  expect refusal(() => server.entries_after(1)) == "there's no revision 1, as they run from 0 to 0"
  expect refusal(() => server.submit(Submission { client: "ann", number: 2, revision: 0, steps }))
    == "the client's next submission is number 1, not 2"

  ann.apply(Edit().retain(3))
  _ = send(edit ann, edit server)
  server.forget_up_to(1)
  expect refusal(() => server.entries_after(0)) == "revision 0 is forgotten, as the oldest is 1"
}
