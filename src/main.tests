// The settings that the server starts with, and how it shares out the connections that they allow.
import server/scenarios { checkpoint, close, kill, send_sigterm, start, wait, write_bytes }
import ./scenes/server { place_of, send, sign_in, usual_settings, with_server }

with scenarios

// ## Starting

test "the server doesn't start if a branch's name wouldn't fit in a reply" {
  with_server(() => {
    kill()
    since = checkpoint()
    start(["BRANCHES=far north:token-of-the-north"])
    expect since.exit_codes() == [2]
  })
}

test "the server doesn't start with a time of under a second or over a year" {
  since = checkpoint()
  flags: List<Text> = [
    each("--pickup-time", "--search-time", "--transit-time"),
    each("999ms", "8761h"),
  ]
  scenarios.run(main, settings: usual_settings + flags, () => { expect since.exit_codes() == [2] })
}

test "with DATA_THERE=1, the server only starts if it finds its data" {
  since = checkpoint()
  scenarios.run(main, settings: usual_settings + ["DATA_THERE=1"], () => {
    expect since.exit_codes() == [2]
    expect not since.output().contains("listening")

    start(["DATA_THERE="])
    expect since.output().contains("listening")
    sign_in("north", branch: "north")
    expect send("north", "HOLD ann dune") == "OK 1"
    send_sigterm()

    start(["DATA_THERE=1"])
    expect place_of(1) == "OK waiting 1"
  })
}

// ## The limit on connections

const few_connections = 16

fn run_with_few_connections() -> u8 {
  run(listener.Options { ..talk.options, max_connections: few_connections }) catch _ { return 1 }
  0
}

// What a stranger sends when it connects, and then every second.
const habits: List<(Text, Text)> = [
  ("", ""),
  ("PLA", ""),
  ("P", "L"),
  ("PLACE 1\n", ""),
  ("PLACE 1\n", "PLACE 1\n"),
  ("PLACE 1\nPLA", ""),
  ("PULL\n", "PULL\n"),
  ("AUTH\n", "AUTH\n"),
  ("AUTH guess\n", "AUTH guess\n"),
]

test "however strangers use their connections, branches and patrons are still served" {
  set_time_limit(120s)
  (greeting, chatter) = habits[each(0..habits.size)]
  scenarios.run(run_with_few_connections, settings: usual_settings, () => {
    expect send("south", "AUTH token-of-the-south") == "OK south"
    var crowd = List.filled_by(2 * few_connections, number => "stranger {number}")
    crowd.retain(name => not write_bytes(name, greeting, 0s).is_closed())

    // The listener allows five seconds for a first request, and eight to close a connection.
    for _ in 0..10 {
      wait(1s)
      if chatter != "" {
        crowd.retain(name => not write_bytes(name, chatter, 0s).is_closed())
      }
    }

    expect send("north", "AUTH token-of-the-north") == "OK north"
    expect send("south", "HOLD ann dune") == "OK 1"
    expect place_of(1) == "OK waiting 1"
  })
}

test "half of the connections are for strangers, and any more get one answer each" {
  scenarios.run(run_with_few_connections, settings: usual_settings, () => {
    for number in 0..8 { expect send("stranger {number}", "PLACE 1") == "ERR unknown" }
    reply = write_bytes("extra", "PLACE 1\nPLACE 2\n", 1s)
    expect reply.bytes() == "ERR unknown\nERR busy\n"
    expect reply.is_closed()

    // Leaving makes room for another, and so does signing in.
    close("stranger 0")
    expect send("stranger 1", "AUTH token-of-the-north") == "OK north"
    for name in ["ann", "bob", "ann", "bob"] { expect send(name, "PLACE 1") == "ERR unknown" }
    expect send("cat", "PLACE 1") == "ERR unknown\nERR busy"
  })
}

test "a server that's full of branches turns the next client away, and evicts none" {
  scenarios.run(run_with_few_connections, settings: usual_settings, () => {
    terminals = List.filled_by(few_connections, number => "terminal {number}")
    for name in terminals { expect send(name, "AUTH token-of-the-north") == "OK north" }
    wait(1m)
    expect send("patron", "PLACE 1") == "ERR busy"
    for name in terminals { expect send(name, "PULL") == "OK 0" }
  })
}
