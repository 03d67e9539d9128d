// Checks the largest CLOSE on the built server: more books than it takes at once, with the longest
// names and holds, at a branch that's no longer in BRANCHES.
import exec
import ./support/server { Terminal }

const count = 1_001

// Returns a name of the greatest length. These sort by their numbers.
fn long(prefix: Str, number: Int) -> Text { "{prefix}{number.zero_pad(63)}" }

fn check_listed(edit terminal: Terminal, number: Int) {
  line = terminal.read_line()
  expected = "{long("b", number)} {number} {long("p", number)}"
  if line != expected { panic("CLOSE listed {line}, and not {expected}") }
}

fn main() {
  first_run = server.start(pickup_time: "1h")
  var north = Terminal("north")
  editions = List.filled_by(32, number => long("e", number)).join(" ")
  for number in reverse 1..=count {
    north.check("ADD {long("b", number)} {long("t", 0)} {long("e", 31)}", "OK")
  }

  for number in 1..=count {
    north.check("HOLD {long("p", number)} {long("t", 0)} {editions}", "OK {number}")
    north.check("RETURN {long("b", number)}", "OK reserved {number}")
  }

  _ = exec.stop(first_run, :kill, 10s)

  second_run = server.start(pickup_time: "1h", branches: "south:token-of-the-south")
  var south = Terminal("south")
  south.check("CLOSE north", "OK 1000")
  for number in 1..=1_000 { check_listed(edit south, number) }
  south.check("CLOSE north", "OK 1")
  check_listed(edit south, count)
  south.check("CLOSE north", "OK 0")
  for id in 1..=count { south.check("PLACE {id}", "OK waiting {id}") }

  if exec.stop(second_run, :term, 10s) is not :exited(0) { panic("the server didn't stop cleanly") }
}
