// These tests run the real main on a simulated network, disk and clock.
import server/scenarios { power_loss, start, write_bytes }

with scenarios

fn with_server(scene: fn()) {
  scenarios.run(main, settings: ["--listen", "127.0.0.1:8090", "--data", "data"], scene)
}

// Sends a request on the named connection, which stays open. The reply is empty if none comes.
fn send(connection: Str, request: Str) -> Text {
  write_bytes(connection, "{request}\n", 10s).bytes().utf8_lossy().trim_end()
}

test "holds line up by title, and outlast a power failure" {
  with_server(() => {
    expect send("before", "HOLD ann dune") == "OK 1"
    expect send("before", "HOLD ann emma") == "OK 2"
    expect send("before", "HOLD bob dune large") == "OK 3"

    power_loss()
    start([])
    expect send("after", "PLACE 2") == "OK waiting 1"
    expect send("after", "PLACE 3") == "OK waiting 2"
    expect send("after", "PLACE 4") == "ERR unknown"
  })
}

test "a line that isn't a command closes the connection, and the lines after it aren't run" {
  with_server(() => {
    reply = write_bytes("stranger", "HELLO\nHOLD ann dune\n", 1s)
    expect reply.bytes() == "ERR command\n"
    expect reply.is_closed()
    expect send("patron", "PLACE 1") == "ERR unknown"
  })
}

test "a line that's too long closes the connection" {
  with_server(() => {
    reply = write_bytes("stranger", "PLACE {"1".repeat(5_000)}\n", 1s)
    expect reply.bytes() == "ERR long\n"
    expect reply.is_closed()
  })
}
