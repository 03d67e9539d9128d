// What a connection may send, and what a client that hasn't signed in may do and learn.
import time
import server/scenarios { checkpoint, wait, write_bytes }
import ./scenes/server { send, sign_in_branches, with_server }
import ./scenes/setups { line_up_for_dune }

with scenarios

// ## Lines

test "extra blanks, a carriage return and leading zeros don't matter, but case does" {
  with_server(() => {
    expect send("north", "HOLD  ann\tdune\r") == "OK 1"
    expect send("north", "HOLD Ann dune") == "OK 2"
    expect send("north", "HOLD ann Dune") == "OK 3"
    expect send("north", "PLACE 002") == "OK waiting 2"
    expect send("north", "HOLDS ann") == "OK 2\n3 Dune waiting 1\n1 dune waiting 1"
  })
}

test "a line that isn't a command closes the connection, and the lines after it aren't run" {
  with_server(() => {
    reply = write_bytes("north", "HELLO\nHOLD ann dune\n", 1s)
    expect reply.bytes() == "ERR command\n"
    expect reply.is_closed()
    expect send("patron", "PLACE 1") == "ERR unknown"
  })
}

test "a line that's too long closes the connection" {
  with_server(() => {
    reply = write_bytes("stranger", "PLACE {"1".repeat(5_000)}\n", 1s)
    expect reply.bytes() == "ERR long\n"
    expect reply.is_closed()
  })
}

test "a line may have 4,096 bytes, and no more" {
  with_server(() => {
    expect send("patron", "PLACE 1".pad_end(4_096)) == "ERR unknown"
    expect send("patron", "PLACE 1".pad_end(4_097)) == "ERR long"
  })
}

test "an ACCEPT that's refused changes nothing, and the longest is taken whole" {
  editions = List.filled_by(33, number => number.zero_pad(64))
  with_server(() => {
    expect send("north", "HOLD ann dune paper") == "OK 1"
    for request in ["ACCEPT 9 large", "EDITIONS 9"] {
      expect send("north", request) == "ERR unknown"
    }

    for request in ["ACCEPT", "ACCEPT x", "EDITIONS", "EDITIONS 1 large"] {
      expect send("north", request) == "ERR args"
    }

    expect send("north", "ACCEPT 1 {editions.join(" ")}") == "ERR args"
    expect send("stranger", "ACCEPT 1 large") == "ERR auth"
    expect send("stranger", "EDITIONS 1") == "ERR auth"
    expect send("north", "EDITIONS 1") == "OK paper"

    most = editions[..32].join(" ")
    expect send("north", "ACCEPT 1 {most}") == "OK waiting 1"
    expect send("north", "EDITIONS 1") == "OK {most}"
  })
}

test "a connection is closed after five idle minutes" {
  with_server(() => {
    wait(5m - 5s)
    expect send("north", "PULL") == "OK 0"
    wait(10s)
    expect write_bytes("south", "", 1s).is_closed()
    expect send("north", "PULL") == "OK 0"
  })
}

// ## Signing in

test "a connection acts for the branch that last signed in on it, and for no other" {
  with_server(() => {
    line_up_for_dune(ann_at: "south")
    expect send("south", "RETURN s1") == "OK reserved 1 ann"
    expect send("south", "PICKUPS") == "OK 1\ns1 reserved 1 ann"
    expect send("north", "PICKUPS") == "OK 0"
    expect send("north", "LEND s1 ann") == "ERR elsewhere"

    expect send("north", "AUTH token-of-the-south") == "OK south"
    expect send("north", "LOST n1") == "ERR elsewhere"
    expect send("north", "LEND s1 ann") == "OK"
  })
}

test "a wrong token closes the connection, and no token is logged" {
  with_server(() => {
    since = checkpoint()
    reply = write_bytes("stranger", "AUTH token-of-the-west\nAUTH token-of-the-north\n", 1s)
    expect reply.bytes() == "ERR token\n"
    expect reply.is_closed()

    sign_in_branches()
    expect since.places_reached("token-of-the").is_empty()
  })
}

// One of each request that needs an AUTH.
const branch_requests: List<Text> = [
  "HOLD bob dune",
  "HOLDS ann",
  "SUSPEND 1",
  "RESUME 1",
  "CANCEL 1",
  "PULL",
  "FOUND b1 1",
  "MISSING b1 1",
  "RETURN b1",
  "LEND b1 ann",
  "PICKUPS",
  "ADD b1 dune paper",
  "LOST b1",
  "REMOVE b1",
  "BOOK b1",
  "CLOSE north",
  "ROUTE 1",
  "ROUTE 1 south",
  "REROUTE north south",
  "SENDS",
  "EDITIONS 1",
  "ACCEPT 1 large",
]

test "a client that hasn't signed in can only ask for a place" {
  with_server(() => {
    expect send("north", "HOLD ann dune") == "OK 1"
    for request in branch_requests { expect send("stranger", request) == "ERR auth" }
    expect send("stranger", "PLACE 1") == "OK waiting 1"
  })
}

// The stranger guesses that Ann wants b1, a paper copy of Dune, and gets the same replies whether
// or not that's right.
test "a stranger can't tell who is reading what" {
  (patron, book, barcode) = each(("ann", "dune paper", "b1"), ("bob", "emma large", "b2"))
  with_server(() => {
    for (branch, request, expected) in [
      ("north", "ADD {barcode} {book}", "ERR unknown"),
      ("north", "HOLD {patron} {book}", "OK waiting 1"),
      ("north", "SUSPEND 1", "OK suspended 1"),
      ("north", "RESUME 1", "OK waiting 1"),
      ("north", "PULL", "OK waiting 1"),
      ("south", "RETURN {barcode}", "OK coming 1 north"),
      ("north", "RETURN {barcode}", "OK ready 1 north DEADLINE"),
      ("north", "LEND {barcode} {patron}", "ERR ended"),
    ] {
      sent = Clock.now()
      expect send(branch, request).starts_with("OK")
      answered = Clock.now()

      var reply = send("stranger", "PLACE 1")
      (rest, last_word) = reply.cut_last(' ')
      if time.parse(last_word else "") is some(deadline) {
        expect sent - 1ms < deadline - 168h <= answered  // It's in whole milliseconds.
        reply = "{rest} DEADLINE"
      }

      expect reply == expected
      for guess in branch_requests { expect send("stranger", guess) == "ERR auth" }
    }
  })
}
