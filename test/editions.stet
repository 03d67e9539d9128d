// Checks the longest ACCEPT and EDITIONS on the built server, from many clients and across a kill.
import ./support/names { editions_from }
import ./support/server { Terminal }

const count = 20_000

fn main() {
  first_run = server.start(pickup_time: "1h")
  server.send_all(count, number => "HOLD p{number} dune")
  server.send_all(count, at => "ACCEPT {at + 1} {editions_from(at + 1).reversed().join(" ")}")
  server.kill(first_run)

  second_run = server.start(pickup_time: "1h")
  var south = Terminal("south")
  for id in 1..=count {
    south.check("EDITIONS {id}", "OK {editions_from(id).join(" ")}")
  }

  server.stop(second_run)
}
