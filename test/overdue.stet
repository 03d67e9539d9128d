// Checks that the built server's first request after a restart passes nobody by, when 5,000
// transits ran out while it was down.
import io
import tasks
import ./support/server { Terminal }

const count = 5_000
const transit_time = 10s

fn check_first_request(request: Str, expected: Str) {
  first_run = server.start(pickup_time: "1h", transit_time: "{transit_time}")
  var north = Terminal("north"), south = Terminal("south")
  server.send_all(count, at => "ADD s{at + 1} t{at + 1} paper", branch: "south")
  server.send_all(count - 1, at => "HOLD p{at + 1} t{at + 1}")
  north.check("HOLD p{count} t{count}", "OK {count}")
  north.check("ADD n1 t{count} paper", "OK")
  north.check("HOLD bob t{count}", "OK {count + 1}")

  // The transit that matters is the last to run out.
  server.send_all(count - 1, at => "RETURN s{at + 1}", branch: "south")
  south.check("RETURN s{count}", "OK transit {count}")
  server.kill(first_run)
  _ = tasks.sleep(transit_time)

  second_run = server.start(pickup_time: "1h")
  var after = Terminal("north")
  after.check(request, expected)
  for id in 1..count { after.check("PLACE {id}", "OK waiting 1") }

  server.stop(second_run)
  for name in io.list_names("data") { io.remove("data/{name}") }
}

fn main() {
  check_first_request("RETURN n1", "OK reserved {count} p{count}")
  check_first_request("LEND n1 bob", "ERR wanted")
}
