// Checks the largest CLOSE on the built server: more books than it takes at once, with the longest
// names and holds, at a branch that's no longer in BRANCHES.
import ./support/names { long, longest_editions }
import ./support/server { Terminal }

const count = 1_001

// CLOSE's line for this hold.
fn line_for(number: Int) -> Text { "{long("b", number)} {number} {long("p", number)}" }

fn main() {
  first_run = server.start(pickup_time: "1h")
  var north = Terminal("north")
  for number in reverse 1..=count {
    north.check("ADD {long("b", number)} {long("t", 0)} {long("e", 31)}", "OK")
  }

  for number in 1..=count {
    north.check("HOLD {long("p", number)} {long("t", 0)} {longest_editions}", "OK {number}")
    north.check("RETURN {long("b", number)}", "OK reserved {number}")
  }

  server.kill(first_run)

  second_run = server.start(pickup_time: "1h", branches: "south:token-of-the-south")
  var south = Terminal("south")
  south.check("CLOSE north", "OK 1000")
  for number in 1..=1_000 { south.check_line(line_for(number)) }
  south.check("CLOSE north", "OK 1")
  south.check_line(line_for(count))
  south.check("CLOSE north", "OK 0")
  for id in 1..=count { south.check("PLACE {id}", "OK waiting {id}") }

  server.stop(second_run)
}
