// Checks that clients who haven't signed in can't keep anyone else out of the built server.
import ./support/server { Terminal }

const max_files = 256  // The server can't have this many connections.

fn main() {
  running = server.start(pickup_time: "1h", max_files)
  var crowd = List<Terminal>()
  for _ in 0..max_files {
    var stranger = server.connect()
    stranger.send("PLACE 1\n")
    _ = stranger.read_line()
    crowd.push(stranger)
  }

  var north = Terminal("north")
  north.check("HOLD ann dune", "OK 1")

  crowd.clear()
  server.stop(running)
}
