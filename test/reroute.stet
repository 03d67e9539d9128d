// Checks the largest REROUTE and SENDS on the built server: more ready holds than they take at
// once, with the longest names and holds. Then a real clock runs out on a book.
import tasks
import ./support/names { long, longest_editions }
import ./support/server { Terminal }

const count = 1_001
const far: Literal = "far............................................................."

fn main() {
  branches: Setting = "north:token-of-the-north,{far}:token-of-the-far"
  first_run = server.start(pickup_time: "1h", branches: branches)
  var north = Terminal("north")
  for id in 1..=count {
    north.check("ADD {long("b", id)} {long("t", 0)} {long("e", 31)}", "OK")
    north.check("HOLD {long("p", id)} {long("t", 0)} {longest_editions}", "OK {id}")
    north.check("RETURN {long("b", id)}", "OK reserved {id}")
  }

  north.check("REROUTE north {far}", "OK 1000")
  for id in 1..=1_000 { north.check_line("{id} {long("p", id)}") }
  north.check("REROUTE north {far}", "OK 1")
  north.check_line("{count} {long("p", count)}")
  server.kill(first_run)

  second_run = server.start(pickup_time: "1h", branches: branches, transit_time: "1s")
  var after = Terminal("north")
  after.check("SENDS", "OK 1000")
  for id in 1..=1_000 {
    after.check_line("{long("b", id)} send {id} {long("p", id)} {far}")
  }

  // Only the book that's scanned gets the shorter time.
  after.check("RETURN {long("b", 1)}", "OK transit 1")
  _ = tasks.sleep(5s)
  after.check("PLACE 1", "OK waiting 1")
  for id in 2..=count { after.check("PLACE {id}", "OK coming {id} {far}") }

  server.stop(second_run)
}
