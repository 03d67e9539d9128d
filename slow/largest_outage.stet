// Lets the most and longest holds run out while the built server is down, and times the requests
// that follow. It takes a few minutes. Run it in an empty folder, with PROGRAM and PORT set.
import tasks
import ../test/support/names { long, longest_editions }
import ../test/support/server { Terminal, time_request }

const max_holds = 500_000
const transit_time = 2m

fn main() {
  first_run = server.start(pickup_time: "1h", transit_time: "{transit_time}")
  server.send_all(max_holds, number => "ADD {long("b", number)} {long("t", number)} {long("e", 0)}")
  server.send_all(
    max_holds,
    number => "HOLD {long("p", number)} {long("t", number)} {longest_editions}",
  )
  server.send_all(max_holds, number => "RETURN {long("b", number)}")
  var south = Terminal("south")
  for _ in 0..max_holds / 1_000 {
    south.check("REROUTE north south", "OK 1000")
    for _ in 0..1_000 { _ = south.read_line() }
  }

  server.kill(first_run)
  _ = tasks.sleep(transit_time)

  second_run = server.start(pickup_time: "1h")
  time_request("north", "PLACE {max_holds}", "OK")
  time_request("north", "RETURN {long("b", 0)}", "OK transit")
  time_request("north", "PLACE {max_holds}", "OK waiting 1")
  time_request("north", "SENDS", "OK 1000")
  time_request("south", "CLOSE north", "OK 0")

  server.stop(second_run, time_limit: 60s)
}
