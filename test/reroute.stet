// Checks the largest REROUTE and SENDS on the built server: more ready holds than they take at
// once, with the longest names and holds. Then a real clock runs out on a book.
import exec
import tasks
import ./support/server { Terminal }

const count = 1_001
const far: Literal = "far............................................................."

// Returns a name of the greatest length. These sort by their numbers.
fn long(prefix: Str, number: Int) -> Text { "{prefix}{number.zero_pad(63)}" }

fn check_line(edit terminal: Terminal, expected: Str) {
  line = terminal.read_line()
  if line != expected { panic("the list had {line}, and not {expected}") }
}

fn main() {
  branches: Setting = "north:token-of-the-north,{far}:token-of-the-far"
  first_run = server.start(pickup_time: "1h", branches: branches)
  var north = Terminal("north")
  editions = List.filled_by(32, number => long("e", number)).join(" ")
  for id in 1..=count {
    north.check("ADD {long("b", id)} {long("t", 0)} {long("e", 31)}", "OK")
    north.check("HOLD {long("p", id)} {long("t", 0)} {editions}", "OK {id}")
    north.check("RETURN {long("b", id)}", "OK reserved {id}")
  }

  north.check("REROUTE north {far}", "OK 1000")
  for id in 1..=1_000 { check_line(edit north, "{id} {long("p", id)}") }
  north.check("REROUTE north {far}", "OK 1")
  check_line(edit north, "{count} {long("p", count)}")
  _ = exec.stop(first_run, :kill, 10s)

  second_run = server.start(pickup_time: "1h", branches: branches, transit_time: "1s")
  var after = Terminal("north")
  after.check("SENDS", "OK 1000")
  for id in 1..=1_000 {
    check_line(edit after, "{long("b", id)} send {id} {long("p", id)} {far}")
  }

  // Only the book that's scanned gets the shorter time.
  after.check("RETURN {long("b", 1)}", "OK transit 1")
  _ = tasks.sleep(5s)
  after.check("PLACE 1", "OK waiting 1")
  for id in 2..=count { after.check("PLACE {id}", "OK coming {id} {far}") }

  if exec.stop(second_run, :term, 10s) is not :exited(0) { panic("the server didn't stop cleanly") }
}
