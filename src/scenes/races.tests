// Requests that race each other or a deadline. `simulate(only: [], …)` tries them in many orders.
import random
import sim
import tasks
import server/scenarios { move_clock, wait }
import ../main
import ./server {
  place_of, send, send_at_once, sign_in, skip, three_places, usual_flags, with_server,
}
import ./setups {
  all_waiting, fill_north_pickup_shelf, line_up_for_dune, north_given_up, north_rerouted,
}

with scenarios

// Starts the server with this many branches, and signs each in on a connection that has its name.
fn with_branches(count: Size, scene: fn([Text])) {
  names = List.filled_by(count, number => "branch{number}")
  tokens = names.map(name => "{name}:token-of-the-{name}").join(",")
  scenarios.run(main.main, settings: usual_flags + ["BRANCHES={tokens}"], () => {
    for name in names { sign_in(name, branch: name) }
    scene(names)
  })
}

// Lets a period run out, and sends a request just before its end, at it or just after.
fn send_at_deadline(period: Duration, branch: Str, request: Str) -> Text {
  move_clock(period - 5s)
  wait(each(4s, 4.8s, 4.9s, 5s, 6s))
  simulate(only: [], () => send(branch, request))
}

// ## Pull lists

test "branches that call in at once are each asked for a different hold" {
  with_server(() => {
    line_up_for_dune()
    lists = simulate(only: [], () => tasks.map(["north", "south"], name => send(name, "PULL")))
    expect lists == ["OK 1\nn1 1 dune paper", "OK 1\ns1 2 dune paper"]

    // Each was for a different patron, so just one of them is called off.
    expect send("north", "CANCEL 1") == "OK"
    books = [send("north", "BOOK n1"), send("north", "BOOK s1")]
    expect books.count(book => book.ends_with("sought")) == 1
  })
}

test "twenty branches that call in at once are all asked for a title with twenty holds" {
  with_branches(20, names => {
    for at, name in names {
      expect send(name, "ADD b{at} dune paper") == "OK"
      expect send(name, "HOLD patron{at} dune") == "OK {at + 1}"
    }

    lists = tasks.map(names, name => send(name, "PULL"))
    expect lists == List.filled_by(20, at => "OK 1\nb{at} {at + 1} dune paper")
  })
}

test "however many branches call in at once, no copy is left off a list while a hold needs it" (
  seed: u64,
) {
  set_time_limit(120s)
  var rng = random.new(seed)
  with_branches(2 + rng.below(24), names => {
    var needed = Map<Text, Int>()
    for title in ["dune", "emma"] {
      copies = rng.below(40)
      patrons = rng.below(40)
      needed[title] = min(copies, patrons)
      for at in 0..copies {
        expect send(names[rng.below(names.size)], "ADD {title}{at} {title} paper") == "OK"
      }

      for at in 0..patrons {
        expect send(names[0], "HOLD patron{at} {title}").starts_with("OK")
      }
    }

    lists = tasks.map(names, name => send(name, "PULL"))
    for title, count in needed { expect lists.sum(list => list.count(" {title} ")) == count }
    expect names.map(name => send(name, "PULL")) == lists
  })
}

// The PULL doesn't see the CANCEL until it's on disk, so its first plan is for Ann.
test "a PULL that a command overtakes is planned again" {
  sim.set_max_delay(0ms)
  with_server(() => {
    line_up_for_dune()
    replies = send_at_once([("south", "CANCEL 1"), ("north", "PULL")])
    expect replies == ["OK", "OK 1\nn1 1 dune paper"]
  })
}

// ## Two commands

test "when a return races a report, each patron gets a different book" {
  with_server(() => {
    line_up_for_dune()
    expect send("north", "PULL") == "OK 1\nn1 1 dune paper"
    replies =
      simulate(only: [], () => send_at_once([("north", "FOUND n1 1"), ("south", "RETURN s1")]))
    was_report_first = replies == ["OK reserved 1 ann", "OK transit 2 bob north"]
    was_return_first = replies == ["OK reserved 2 bob", "OK transit 1 ann north"]
    expect was_report_first or was_return_first
  })
}

test "when a ROUTE races the book's arrival, the patron isn't left ready at the old branch" {
  with_server(() => {
    line_up_for_dune()
    expect send("south", "RETURN s1") == "OK transit 1 ann north"
    replies =
      simulate(only: [], () => send_at_once([("north", "RETURN s1"), ("east", "ROUTE 1 east")]))

    outcome = replies + [send("north", "SENDS")]
    was_scan_first =
      outcome == ["OK reserved 1 ann", "OK coming 1 east", "OK 1\ns1 send 1 ann east"]
    was_route_first = outcome == ["OK transit 1 ann east", "OK coming 1 east", "OK 0"]
    expect was_scan_first or was_route_first
    expect send("patron", "PLACE 1") == "OK coming 1 east"
  })
}

test "when an ACCEPT races a report of the edition that it drops, the next patron gets the book" {
  with_server(() => {
    line_up_for_dune()
    expect send("north", "PULL") == "OK 1\nn1 1 dune paper"
    replies =
      simulate(only: [], () => send_at_once([("north", "FOUND n1 1"), ("south", "ACCEPT 1 large")]))

    expect replies[0] is "OK reserved 1 ann" | "OK reserved 2 bob"
    expect replies[1] == "OK waiting 1"
    expect send("north", "PICKUPS") == "OK 1\nn1 reserved 2 bob"
  })
}

test "when two branches send REROUTE at once, each hold goes where its reply says" {
  with_server(() => {
    fill_north_pickup_shelf()
    names = ["south", "east"]
    replies = simulate(only: [], () => tasks.map(names, name => send(name, "REROUTE north {name}")))
    expect replies.sorted() == ["OK 0", north_rerouted]

    winner = if replies[0] == north_rerouted { "south" } else { "east" }
    for id in 1..=3 { expect send("north", "ROUTE {id}") == "OK {winner}" }
  })
}

test "when two branches send CLOSE at once, each patron is listed once" {
  with_server(() => {
    fill_north_pickup_shelf()
    replies =
      simulate(only: [], () => tasks.map(["north", "south"], name => send(name, "CLOSE north")))
    expect replies.sorted() == ["OK 0", north_given_up]
    expect three_places() == all_waiting
  })
}

// ## A command and a deadline

test "when a patron collects just as their time ends, the book goes to one patron" {
  with_server(() => {
    line_up_for_dune()
    expect send("north", "RETURN n1") == "OK reserved 1 ann"
    reply = send_at_deadline(168h, "north", "LEND n1 ann")

    skip(1s)
    outcome = [reply, place_of(1), place_of(2)]
    was_in_time = outcome == ["OK", "ERR ended", "OK waiting 1"]
    was_late = outcome == ["ERR promised", "OK uncollected 1", "OK ready 2"]
    expect was_in_time or was_late
  })
}

test "when a patron drops an edition just as their pickup's time ends, the book passes on once" {
  with_server(() => {
    line_up_for_dune()
    expect send("north", "RETURN n1") == "OK reserved 1 ann"
    reply = send_at_deadline(168h, "south", "ACCEPT 1 large")

    skip(1m)
    expect reply is "OK waiting 1" | "OK uncollected 1"
    expect [place_of(1), place_of(2)] == [reply, "OK ready 2"]
  })
}

test "when a branch closes just as a pickup's time ends, the patron who's listed is waiting" {
  with_server(() => {
    line_up_for_dune()
    expect send("north", "RETURN n1") == "OK reserved 1 ann"
    reply = send_at_deadline(168h, "south", "CLOSE north")

    skip(168h)
    outcome = [reply, place_of(1), place_of(2)]
    was_in_time = outcome == ["OK 1\nn1 1 ann", "OK waiting 1", "OK waiting 2"]
    was_late = outcome == ["OK 1\nn1 2 bob", "OK uncollected 1", "OK waiting 2"]
    expect was_in_time or was_late
  })
}

test "when a book arrives just as its time ends, it's reserved once for the same patron" {
  with_server(() => {
    line_up_for_dune()
    expect send("south", "RETURN s1") == "OK transit 1 ann north"
    expect send_at_deadline(120h, "north", "RETURN s1") == "OK reserved 1 ann"

    skip(1m)
    expect [place_of(1), place_of(2)] == ["OK ready 1", "OK waiting 2"]
  })
}
