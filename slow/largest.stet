// Fills the built server to its limits, restarts it, and times the commands that have the most to
// look through. It takes a few minutes. Run it in an empty folder, with PROGRAM and PORT set.
import ../test/support/server { time_request }

const max_books = 2_000_000
const max_holds = 500_000

// Half of the holds have a title each. The others all want an edition of "dune" that nobody has.
fn title(number: Int) -> Text {
  if number % 2 == 0 { "t{number}" } else { "dune" }
}

fn main() {
  first_run = server.start(pickup_time: "1h")
  server.send_all(max_books, number => "ADD b{number} {title(number)} paper")
  server.send_all(
    max_holds,
    number => "HOLD p{number} {title(number)} {["paper", "large"][number % 2]}",
  )
  server.kill(first_run)

  began = Clock.monotonic()
  second_run = server.start(pickup_time: "1h")
  Console.print("the restart took {Clock.monotonic() - began}")

  time_request("north", "ADD b emma paper", "ERR full")
  time_request("north", "HOLD ann emma", "ERR full")
  time_request("north", "PULL", "OK 1000")
  time_request("south", "PULL", "OK 0")
  time_request("north", "RETURN b0", "OK reserved")
  time_request("north", "RETURN b1", "OK shelved")
  time_request("north", "LEND b3 ann", "OK")
  time_request("north", "PLACE {max_holds}", "OK waiting")

  // A full server still takes a repeated HOLD, and gives up a pickup shelf of 100,001 books.
  time_request("north", "HOLD p1 dune large", "OK")
  server.send_all(100_000, number => "RETURN b{2 + 2 * number}")
  time_request("south", "CLOSE north", "OK 1000")

  // Every hold is north's, so a REROUTE has that whole shelf to look through.
  time_request("south", "ROUTE {max_holds}", "OK north")
  time_request("south", "ROUTE {max_holds} south", "OK")
  for _ in 0..10 { time_request("south", "REROUTE north south", "OK 1000") }
  time_request("north", "SENDS", "OK 1000")
  time_request("south", "CLOSE north", "OK 1000")

  time_request("north", "CANCEL 1", "OK")
  time_request("north", "HOLD ann emma", "OK {max_holds + 1}")

  // A book that ACCEPT lets go of is offered to the longest line, where nobody wants it.
  last = max_holds + 2
  time_request("north", "CANCEL {max_holds + 1}", "OK")
  time_request("north", "HOLD ann dune", "OK {last}")
  time_request("north", "RETURN b1", "OK reserved {last} ann")
  time_request("north", "ACCEPT {last} paper", "OK ready")
  time_request("north", "ACCEPT {last} large", "OK waiting")
  time_request("north", "EDITIONS {last}", "OK large")

  server.stop(second_run, time_limit: 60s)
}
