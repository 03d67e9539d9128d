// Makes every hold ready at one branch, with the longest names, and times the commands that look
// through its pickup shelf. Run it in an empty folder, with PROGRAM and PORT set.
import ../test/support/names { long }
import ../test/support/server { time_request }

const max_holds = 500_000

fn main() {
  running = server.start(pickup_time: "1h")
  server.send_all(max_holds, number => "ADD {long("b", number)} {long("t", number)} {long("e", 0)}")
  server.send_all(max_holds, number => "HOLD {long("p", number)} {long("t", number)}")
  server.send_all(max_holds, number => "RETURN {long("b", number)}")

  for _ in 0..3 { time_request("south", "REROUTE north south", "OK 1000") }
  time_request("north", "PICKUPS", "OK 1000")
  time_request("north", "SENDS", "OK 1000")
  time_request("south", "CLOSE north", "OK 1000")

  server.stop(running, time_limit: 60s)
}
