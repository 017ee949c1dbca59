// Checks that a server's memory follows the entries that it keeps, and not those that it has had.
import changeset { Submission }
import error
import exec
import json
import ./shapes { numbers }
import ./types { Edit, Host, Numbers }
import ./work { Report }

const clients = ["ann", "bob", "cyd", "dee", "eve"]
const length = 1000

// Makes one more entry, which replaces one element. Its client is two entries behind. The places
// repeat every 100 entries, so a long session has no shape of entry that a short one lacks.
fn add_entry(edit server: Host) {
  count = server.revision()
  at = count * 70 % length
  _ = server.submit(Submission {
    client: clients[count % clients.size],
    number: count / clients.size + 1,
    revision: max(count - 2, 0),
    steps: Edit().retain(at).insert([count]).delete(1).retain(length - at - 1).steps,
  })
}

pub fn forget_as_it_goes(entries: Size) {
  var server = Host(Numbers.of(numbers(length)))
  for _ in 0..entries {
    add_entry(edit server)
    server.forget_up_to(max(server.revision() - 10, 0))
  }
}

// Each server in turn builds up a backlog, and then forgets most of it, `stride` entries at a time.
// If they kept the room that it took, the peak would grow with their number.
pub fn forget_backlogs(count: Size, stride: Size) {
  var servers = List.filled(count, Host(Numbers.of(numbers(length))))
  for edit server in servers {
    for _ in 0..10_010 { add_entry(edit server) }
    for done in 1..=10_000 / stride { server.forget_up_to(done * stride) }
  }
}

fn main() {
  report = json.decode<Report>(exec.output("""
    stet eval test/memory.stet --cost --json --for 5m
    forget_as_it_goes(each(1000,1000000))
    forget_backlogs(each(1,8),each(1,10000))
    """))

  (short, long) = (report.peak_bytes(0, ["1000"]), report.peak_bytes(0, ["1000000"]))
  summary = "a thousand entries take {short} bytes, and a million take {long}"
  Console.print(summary)
  if not 0 < long <= short { fail error.other("{summary}, which is more") }

  for stride in ["1", "10000"] {
    (one, eight) = (report.peak_bytes(1, ["1", stride]), report.peak_bytes(1, ["8", stride]))
    backlogs = "forgetting {stride} at a time, one backlog takes {one} bytes, and eight {eight}"
    Console.print(backlogs)

    // What's left of each is its sequence and ten entries, which is under 1/200 of its backlog.
    if eight - one > 7 * one / 200 { fail error.other("{backlogs}, so room is kept") }
  }
}
