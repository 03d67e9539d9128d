// These tests run the real main on a simulated network, disk and clock.
import server/scenarios { checkpoint, kill, power_loss, start, write_bytes }

with scenarios

const branches = "BRANCHES=north:token-of-the-north,south:token-of-the-south"

// Starts the server, with a connection for each branch.
fn with_server(scene: fn()) {
  scenarios.run(main, settings: [branches, "--listen", "127.0.0.1:8090", "--data", "data"], () => {
    sign_in_branches()
    scene()
  })
}

fn sign_in_branches() {
  for name in ["north", "south"] { expect send(name, "AUTH token-of-the-{name}") == "OK {name}" }
}

// Sends a request on the named connection, which stays open. The reply is empty if none comes.
fn send(connection: Str, request: Str) -> Text {
  write_bytes(connection, "{request}\n", 10s).bytes().utf8_lossy().trim_end()
}

test "holds line up by title, and outlast a power failure" {
  with_server(() => {
    expect send("north", "HOLD ann dune") == "OK 1"
    expect send("north", "HOLD ann emma") == "OK 2"
    expect send("north", "HOLD bob dune large") == "OK 3"

    power_loss()
    start([])
    expect send("patron", "PLACE 2") == "OK waiting 1"
    expect send("patron", "PLACE 3") == "OK waiting 2"
    expect send("patron", "PLACE 4") == "ERR unknown"
  })
}

test "a line that isn't a command closes the connection, and the lines after it aren't run" {
  with_server(() => {
    reply = write_bytes("north", "HELLO\nHOLD ann dune\n", 1s)
    expect reply.bytes() == "ERR command\n"
    expect reply.is_closed()
    expect send("patron", "PLACE 1") == "ERR unknown"
  })
}

test "a line that's too long closes the connection" {
  with_server(() => {
    reply = write_bytes("stranger", "PLACE {"1".repeat(5_000)}\n", 1s)
    expect reply.bytes() == "ERR long\n"
    expect reply.is_closed()
  })
}

test "a client that hasn't signed in can only ask for a place" {
  with_server(() => {
    expect send("north", "HOLD ann dune") == "OK 1"
    for request in ["HOLD bob dune", "HOLDS ann", "SUSPEND 1", "CANCEL 1", "BOOK b1", "RETURN b1"] {
      expect send("stranger", request) == "ERR auth"
    }

    expect send("stranger", "PLACE 1") == "OK waiting 1"
  })
}

test "a wrong token closes the connection, and no token is logged" {
  with_server(() => {
    since = checkpoint()
    reply = write_bytes("stranger", "AUTH token-of-the-west\nAUTH token-of-the-north\n", 1s)
    expect reply.bytes() == "ERR token\n"
    expect reply.is_closed()

    sign_in_branches()
    expect since.places_reached("token-of-the").is_empty()
  })
}

test "the server doesn't start if a branch's name wouldn't fit in a reply" {
  with_server(() => {
    kill()
    since = checkpoint()
    start(["BRANCHES=far north:token-of-the-north"])
    expect since.exit_codes() == [2]
  })
}
