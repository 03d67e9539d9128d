// Checks the built server for what a simulation can't show: real sockets, many clients, the longest
// request and replies, a real kill, a real clock and its files' permissions.
import file_details
import io
import tasks
import ./support/names { long, longest_editions }
import ./support/server { Terminal }

const count = 20_000

// No other user of the machine may see what patrons read.
fn check_private(path: Path) {
  details = file_details.metadata(path, follow: true) else panic("{path} is gone")
  if (details.mode & 0o077) != 0 { panic("{path} isn't private") }
}

fn main() {
  first_run = server.start(pickup_time: "1h")
  server.send_all(count, number => "ADD {long("b", number)} {long("t", 0)} {long("e", 31)}")
  server.send_all(count, number => "HOLD {long("p", number)} {long("t", 0)} {longest_editions}")

  var before = Terminal("north")
  before.check("PULL", "OK 1000")
  list = List.filled_by(1_000, _ => before.read_line())
  server.send_all(list.size, number => "FOUND {list[number].words().list()[..2].join(" ")}")
  server.kill(first_run)

  // The thousand books went to the thousand oldest holds, and the kill undid none of that.
  second_run = server.start(pickup_time: "1s")
  var after = Terminal("north")
  for id in 1..=1_000 { after.check("PLACE {id}", "OK ready {id} north") }
  after.check("PLACE 1001", "OK waiting 1001")
  after.check("PLACE {count}", "OK waiting {count}")

  after.check("ADD b emma paper", "OK")
  after.check("HOLD ann emma", "OK {count + 1}")
  after.check("RETURN b", "OK reserved {count + 1} ann")
  _ = tasks.sleep(5s)
  after.check("PLACE {count + 1}", "OK uncollected 1")

  server.stop(second_run)

  check_private("data")
  for name in io.list_names("data") { check_private("data/{name}") }
}
