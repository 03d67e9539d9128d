// Checks the longest ACCEPT and EDITIONS on the built server, from many clients and across a kill.
import exec
import ./support/server { Terminal }

const count = 20_000

// Returns the most editions that a hold can have, with the longest names, in ASCII order.
fn editions_for(id: Int) -> List<Text> { List.filled_by(32, at => (id + at).zero_pad(64)) }

fn main() {
  first_run = server.start(pickup_time: "1h")
  server.send_all(count, number => "HOLD p{number} dune")
  server.send_all(count, at => "ACCEPT {at + 1} {editions_for(at + 1).reversed().join(" ")}")
  _ = exec.stop(first_run, :kill, 10s)

  second_run = server.start(pickup_time: "1h")
  var south = Terminal("south")
  for id in 1..=count {
    south.check("EDITIONS {id}", "OK {editions_for(id).join(" ")}")
  }

  if exec.stop(second_run, :term, 10s) is not :exited(0) { panic("the server didn't stop cleanly") }
}
