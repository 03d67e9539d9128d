// Checks that catching up on overdue transits doesn't stop a server whose memory is full from
// taking the requests that make room.
import tasks
import ./support/names { long, longest_editions }
import ./support/server { Terminal }

const count = 5_000
const transit_time = 10s

fn is_saved(edit terminal: Terminal, request: Str) -> Bool {
  terminal.send("{request}\n")
  reply = terminal.read_line()
  if reply == "ERR unsaved" { return false }
  if not reply.starts_with("OK") { panic("{request} gave {reply}") }
  true
}

fn main() {
  running = server.start(pickup_time: "1h", transit_time: "{transit_time}", memory: "64M")
  server.send_all(count, at => "ADD s{at} {long("t", at)} {long("e", 0)}")
  server.send_all(count, at => "HOLD {long("p", at)} {long("t", at)} {longest_editions}")
  server.send_all(count, at => "RETURN s{at}", branch: "south")
  began = Clock.monotonic()

  // Large holds fill the memory, and small books keep it full while the transits run out.
  var north = Terminal("north"), number = 0
  while is_saved(edit north, "HOLD p{number} dune {longest_editions}") { number += 1 }
  while Clock.monotonic() - began < transit_time {
    number += 1
    if not is_saved(edit north, "ADD {long("b", number)} emma paper") { _ = tasks.sleep(5ms) }
  }

  north.check("CANCEL {count + 1}", "OK")
  for id in 1..=count { north.check("PLACE {id}", "OK waiting 1") }

  server.stop(running)
}
