// These tests run the real main on a simulated network, disk and clock.
import server/scenarios { checkpoint, close, kill, start, wait, write_bytes }
import ./scenes/server {
  place_of, restart_after_power_loss, send, sign_in, sign_in_branches, skip, three_places,
  usual_settings, with_server,
}
import ./scenes/setups { all_waiting, fill_north_pickup_shelf, north_given_up }

with scenarios

const few_connections = 16

fn run_with_few_connections() -> u8 {
  run(listener.Options { ..talk.options, max_connections: few_connections }) catch _ { return 1 }
  0
}

// What a stranger sends when it connects, and then every second.
const habits: List<(Text, Text)> = [
  ("", ""),
  ("PLA", ""),
  ("P", "L"),
  ("PLACE 1\n", ""),
  ("PLACE 1\n", "PLACE 1\n"),
  ("PLACE 1\nPLA", ""),
  ("PULL\n", "PULL\n"),
  ("AUTH\n", "AUTH\n"),
  ("AUTH guess\n", "AUTH guess\n"),
]

test "however strangers use their connections, branches and patrons are still served" {
  set_time_limit(120s)
  (greeting, chatter) = habits[each(0..habits.size)]
  scenarios.run(run_with_few_connections, settings: usual_settings, () => {
    expect send("south", "AUTH token-of-the-south") == "OK south"
    var crowd = List.filled_by(2 * few_connections, number => "stranger {number}")
    crowd.retain(name => not write_bytes(name, greeting, 0s).is_closed())

    // The listener allows five seconds for a first request, and eight to close a connection.
    for _ in 0..10 {
      wait(1s)
      if chatter != "" {
        crowd.retain(name => not write_bytes(name, chatter, 0s).is_closed())
      }
    }

    expect send("north", "AUTH token-of-the-north") == "OK north"
    expect send("south", "HOLD ann dune") == "OK 1"
    expect place_of(1) == "OK waiting 1"
  })
}

test "half of the connections are for strangers, and any more get one answer each" {
  scenarios.run(run_with_few_connections, settings: usual_settings, () => {
    for number in 0..8 { expect send("stranger {number}", "PLACE 1") == "ERR unknown" }
    reply = write_bytes("extra", "PLACE 1\nPLACE 2\n", 1s)
    expect reply.bytes() == "ERR unknown\nERR busy\n"
    expect reply.is_closed()

    // Leaving makes room for another, and so does signing in.
    close("stranger 0")
    expect send("stranger 1", "AUTH token-of-the-north") == "OK north"
    for name in ["ann", "bob", "ann", "bob"] { expect send(name, "PLACE 1") == "ERR unknown" }
    expect send("cat", "PLACE 1") == "ERR unknown\nERR busy"
  })
}

test "a server that's full of branches turns the next client away, and evicts none" {
  scenarios.run(run_with_few_connections, settings: usual_settings, () => {
    terminals = List.filled_by(few_connections, number => "terminal {number}")
    for name in terminals { expect send(name, "AUTH token-of-the-north") == "OK north" }
    wait(1m)
    expect send("patron", "PLACE 1") == "ERR busy"
    for name in terminals { expect send(name, "PULL") == "OK 0" }
  })
}

test "the server doesn't start if a branch's name wouldn't fit in a reply" {
  with_server(() => {
    kill()
    since = checkpoint()
    start(["BRANCHES=far north:token-of-the-north"])
    expect since.exit_codes() == [2]
  })
}

test "the server doesn't start with a time of under a second or over a year" {
  since = checkpoint()
  flags: List<Text> = [
    each("--pickup-time", "--search-time", "--transit-time"),
    each("999ms", "8761h"),
  ]
  scenarios.run(main, settings: usual_settings + flags, () => { expect since.exit_codes() == [2] })
}

test "an ACCEPT that's refused changes nothing, and the longest is taken whole" {
  editions = List.filled_by(33, number => number.zero_pad(64))
  with_server(() => {
    expect send("north", "HOLD ann dune paper") == "OK 1"
    for request in ["ACCEPT 9 large", "EDITIONS 9"] {
      expect send("north", request) == "ERR unknown"
    }

    for request in ["ACCEPT", "ACCEPT x", "EDITIONS", "EDITIONS 1 large"] {
      expect send("north", request) == "ERR args"
    }

    expect send("north", "ACCEPT 1 {editions.join(" ")}") == "ERR args"
    expect send("stranger", "ACCEPT 1 large") == "ERR auth"
    expect send("stranger", "EDITIONS 1") == "ERR auth"
    expect send("north", "EDITIONS 1") == "OK paper"

    most = editions[..32].join(" ")
    expect send("north", "ACCEPT 1 {most}") == "OK waiting 1"
    expect send("north", "EDITIONS 1") == "OK {most}"
  })
}

test "a closed branch's patrons are still waiting after a crash, and after their old deadlines" {
  with_server(() => {
    fill_north_pickup_shelf()
    expect send("south", "CLOSE north") == north_given_up
    expect three_places() == all_waiting

    restart_after_power_loss()
    expect three_places() == all_waiting
    skip(168h * 2)
    expect three_places() == all_waiting
    expect send("south", "BOOK n1") == "OK dune paper north missing"
    expect send("south", "CLOSE north") == "OK 0"
  })
}

test "a branch can be closed after it's taken out of BRANCHES" {
  with_server(() => {
    fill_north_pickup_shelf()
    kill()
    start(["BRANCHES=south:token-of-the-south"])
    sign_in("again", branch: "south")
    expect send("again", "CLOSE north") == north_given_up
    expect send("again", "PULL") == "OK 1\ns1 2 dune paper"
  })
}

test "a branch that's out of BRANCHES can be closed and rerouted, but not routed to" {
  with_server(() => {
    for barcode in ["n1", "n2", "n3"] { expect send("north", "ADD {barcode} dune paper") == "OK" }
    for (branch, request, reply) in [
      ("south", "ADD s1 dune paper", "OK"),
      ("north", "HOLD ann dune", "OK 1"),
      ("north", "HOLD bob dune", "OK 2"),
      ("south", "HOLD cat dune", "OK 3"),
      ("north", "HOLD dan dune", "OK 4"),
      ("north", "RETURN n1", "OK reserved 1 ann"),
      ("north", "RETURN n2", "OK reserved 2 bob"),
      ("north", "RETURN n3", "OK transit 3 cat south"),
      ("south", "RETURN s1", "OK transit 4 dan north"),
      ("south", "ROUTE 2 east", "OK coming 2 east"),
    ] {
      expect send(branch, request) == reply
    }

    kill()
    start(["BRANCHES=south:token-of-the-south,east:token-of-the-east"])
    for (request, reply) in [
      ("AUTH token-of-the-south", "OK south"),
      ("CLOSE north", "OK 2\nn1 1 ann\nn2 2 bob"),
      ("BOOK n3", "OK dune paper north transit 3 cat south"),
      ("REROUTE north south", "OK 2\n1 ann\n4 dan"),
      ("REROUTE north south", "OK 0"),
      ("PLACE 4", "OK coming 4 south"),
      ("RETURN s1", "OK reserved 4 dan"),
      ("ROUTE 1 north", "ERR branch"),
      ("ROUTE 99 north", "ERR branch"),
      ("REROUTE south north", "ERR branch"),
      ("ROUTE 99 south", "ERR unknown"),
      ("REROUTE south south", "ERR args"),
      ("REROUTE north north", "ERR args"),
    ] {
      expect send("again", request) == reply
    }
  })
}

// Starts the server on a data folder that has these files.
fn with_old_data(folder: [(Str, [u8])], scene: fn()) {
  paths = folder.map(((name, bytes)) => ("data/{name}", bytes))
  files = paths.map(((path, bytes)) => (path[..], bytes))
  scenarios.run(main, settings: usual_settings, files: files, () => {
    sign_in_branches()
    scene()
  })
}

// The last release without pickup branches saved these files. Ann's hold is ready at north with n1,
// Bob's and Cat's are waiting, and e1 and e2 are shelved at east.
const before_pickup_branches = embed "../test/support/before-pickup-branches/"

test "old data opens with the same standings, and only a ready hold has a pickup branch" {
  with_old_data(before_pickup_branches, () => {
    expect send("patron", "PLACE 1") == "OK ready 1 north 2027-03-08T19:19:08.675Z"
    expect send("patron", "PLACE 2") == "OK waiting 2"
    expect send("patron", "PLACE 3") == "OK waiting 3"
    expect send("south", "ROUTE 1") == "OK north"
    expect send("south", "HOLD bob dune") == "OK 2"
    expect send("south", "ROUTE 2") == "OK"
    expect send("east", "RETURN e1") == "OK reserved 2 bob"
    expect send("south", "ROUTE 2") == "OK east"
    expect send("south", "ROUTE 3 south") == "OK waiting 3"
    expect send("east", "RETURN e2") == "OK transit 3 cat south"
    expect send("south", "ROUTE 1 north") == "OK ready 1 north 2027-03-08T19:19:08.675Z"
  })
}

test "an old hold keeps its first book's branch, however it loses the book" {
  with_old_data(before_pickup_branches, () => {
    match each("expiry", "SUSPEND 1", "LOST n1", "REMOVE n1", "CLOSE north", "ACCEPT 1 large") {
      "expiry" => skip(24h * 8)
      request => expect send("north", request).starts_with("OK")
    }

    restart_after_power_loss()
    expect place_of(1) != "OK ready 1"
    expect send("south", "ROUTE 1") == "OK north"
  })
}

test "an old hold's book is sent back if it strays, and the next takes the book's branch" {
  with_old_data(before_pickup_branches, () => {
    expect send("east", "RETURN n1") == "OK transit 1 ann north"
    expect send("east", "CANCEL 1") == "OK"
    expect send("east", "BOOK n1") == "OK dune paper east transit 2 bob east"
    expect send("east", "ROUTE 2") == "OK east"
  })
}

test "a REROUTE moves an old hold that's ready, and not those that have no pickup branch" {
  with_old_data(before_pickup_branches, () => {
    expect send("south", "REROUTE north south") == "OK 1\n1 ann"
    expect send("north", "SENDS") == "OK 1\nn1 send 1 ann south"
    expect send("south", "ROUTE 2") == "OK"
  })
}

test "an old hold that still accepts its book keeps it, with the same deadline" {
  with_old_data(before_pickup_branches, () => {
    expect send("south", "ACCEPT 1 paper large") == "OK ready 1 north 2027-03-08T19:19:08.675Z"
    expect send("south", "EDITIONS 1") == "OK large paper"
  })
}

// The last release without `reshelve` saved these files. All three books were on north's pickup
// shelf. Then n1's hold was canceled and n2 wasn't sent in time, and n3 has under a year left to
// go.
const before_reshelving = embed "../test/support/before-reshelving/"

test "old data's shelved and missing books stay unlisted, and its book to send stays listed" {
  with_old_data(before_reshelving, () => {
    expect send("north", "BOOK n1") == "OK dune paper north shelved"
    expect send("north", "BOOK n2") == "OK emma paper north missing"
    expect send("north", "SENDS") == "OK 1\nn3 send 3 cat south"

    skip(24h * 365)
    expect send("north", "SENDS") == "OK 1\nn3 missing"
  })
}
