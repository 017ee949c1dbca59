// Stands in for the server and for other people, in scripts that measure one client.
import changeset { Entry }
import ./types { Edit, Editor }

// Brings the client an entry from someone else.
pub fn hear(edit client: Editor, change: Edit) {
  revision = client.revision + 1
  _ = client.receive(Entry { revision, client: "bob", number: revision, steps: change.steps })
}

// Brings it the entry for its own submission.
pub fn confirm(edit client: Editor) {
  sent = client.to_send() else panic("it has made an edit")
  revision = client.revision + 1
  _ = client.receive(Entry {
    revision,
    client: sent.client,
    number: sent.number,
    steps: sent.steps,
  })
}
