// What's saved, and what clients are told, when the power, the disk or the process fails.
import server/scenarios { power_loss, set_disk_fault, start, wait }
import ./server {
  place_of, restart_after_power_loss, send, sign_in, skip, three_places, with_server,
}
import ./setups {
  all_waiting, ann_is_served, fill_north_pickup_shelf, line_up_for_dune, north_given_up,
  north_rerouted, start_a_transit_and_a_pickup,
}

with scenarios

// Checks a reply against what's seen afterwards. A request that's confirmed was done, one that's
// unsaved wasn't, and one that's unsure or gets no reply may have been.
fn expect_true_reply(reply: Str, confirmation: Str, seen: Str, if_done: Str, if_not_done: Str) {
  match reply {
    "ERR unsaved" => expect seen == if_not_done
    "ERR unsure" | "" => expect seen == if_done or seen == if_not_done
    else => {
      expect reply == confirmation
      expect seen == if_done
    }
  }
}

// Sends a request under faults, and repeats it once they're over.
fn expect_done_once(branch: Str, request: Str, confirmation: Str, if_repeated: Str) {
  first = simulate(() => send(branch, request))
  sign_in("again", branch)
  second = send("again", request)
  expect_true_reply(first, confirmation, second, if_done: if_repeated, if_not_done: confirmation)
}

// ## One fault

test "holds line up by title, and outlast a power failure" {
  with_server(() => {
    expect send("north", "HOLD ann dune") == "OK 1"
    expect send("north", "HOLD ann emma") == "OK 2"
    expect send("north", "HOLD bob dune large") == "OK 3"

    power_loss()
    start([])
    expect send("patron", "PLACE 2") == "OK waiting 1"
    expect send("patron", "PLACE 3") == "OK waiting 2"
    expect send("patron", "PLACE 4") == "ERR unknown"
  })
}

test "ACCEPT can be repeated, and its editions outlast a power failure" {
  with_server(() => {
    expect send("north", "ADD n1 dune paper") == "OK"
    expect send("north", "HOLD ann dune large") == "OK 1"
    expect send("north", "HOLD bob dune") == "OK 2"
    expect send("north", "EDITIONS 1") == "OK large"
    expect send("north", "EDITIONS 2") == "OK"
    for _ in 0..2 {
      expect send("north", "ACCEPT 1 paper large paper") == "OK waiting 1"
    }

    restart_after_power_loss()
    expect send("north", "EDITIONS 1") == "OK large paper"
    expect send("north", "RETURN n1") == "OK reserved 1 ann"
  })
}

test "a change that can't be saved is refused, and places can still be asked for" {
  with_server(() => {
    line_up_for_dune()
    set_disk_fault(:full)
    expect send("north", "RETURN n1") == "ERR unsaved"
    expect place_of(1) == "OK waiting 1"

    set_disk_fault(:ok)
    expect send("north", "RETURN n1") == "OK reserved 1 ann"
  })
}

test "a change that may have been saved isn't said to be unsaved" {
  with_server(() => {
    set_disk_fault(:error)
    expect send("north", "HOLD ann dune") == "ERR unsure"
  })
}

test "a PULL that can't be saved doesn't hold up the next one" {
  with_server(() => {
    line_up_for_dune()
    set_disk_fault(:full)
    expect send("north", "PULL") == "ERR unsaved"

    set_disk_fault(:ok)
    expect send("south", "PULL") == "OK 1\ns1 2 dune paper"
  })
}

// ## Any fault
//
// Each of these runs many times, with a crash, a power loss or a disk fault at each write in turn.

test "whatever fails, a confirmed report is kept, and a repeated one fills one hold" {
  set_time_limit(120s)
  with_server(() => {
    line_up_for_dune()
    expect send("north", "PULL") == "OK 1\nn1 1 dune paper"
    expect_done_once("north", "FOUND n1 1", "OK reserved 1 ann", if_repeated: "ERR stale")
    expect send("again", "BOOK n1") == "OK dune paper north reserved 1 ann"
    expect place_of(2) == "OK waiting 2"
  })
}

test "whatever fails, a CLOSE gives up all of its books or none" {
  set_time_limit(120s)
  with_server(() => {
    fill_north_pickup_shelf()
    expect_done_once("south", "CLOSE north", north_given_up, if_repeated: "OK 0")
    expect three_places() == all_waiting
  })
}

test "whatever fails, a REROUTE moves all of its holds or none" {
  set_time_limit(120s)
  with_server(() => {
    fill_north_pickup_shelf()
    expect_done_once("south", "REROUTE north south", north_rerouted, if_repeated: "OK 0")
    expect three_places() == ["OK coming 1", "OK waiting 2", "OK coming 1"]
  })
}

test "whatever fails, an ACCEPT both changes the editions and passes the book on, or does neither" {
  set_time_limit(120s)
  with_server(() => {
    line_up_for_dune()
    expect send("north", "RETURN n1") == "OK reserved 1 ann"
    first = simulate(() => send("south", "ACCEPT 1 large"))

    sign_in("again", branch: "north")
    expect_true_reply(
      first,
      confirmation: "OK waiting 1",
      seen: "{send("again", "EDITIONS 1")}, {send("again", "PICKUPS")}",
      if_done: "OK large, OK 1\nn1 reserved 2 bob",
      if_not_done: "OK, OK 1\nn1 reserved 1 ann",
    )

    expect send("again", "ACCEPT 1 large") == "OK waiting 1"
    expect place_of(2) == "OK ready 2"
  })
}

test "whatever fails, an expired pickup passes on once" {
  set_time_limit(120s)
  with_server(() => {
    line_up_for_dune()
    expect send("north", "HOLD cat dune") == "OK 3"
    expect send("north", "RETURN n1") == "OK reserved 1 ann"
    simulate(() => skip(168h))

    wait(2m)  // A step that failed is tried again within a minute.
    expect [place_of(1), place_of(2), place_of(3)]
      == ["OK uncollected 1", "OK ready 2", "OK waiting 3"]
  })
}

test "whatever fails, a patron whose book doesn't arrive waits again" {
  set_time_limit(120s)
  with_server(() => {
    line_up_for_dune()
    expect send("south", "RETURN s1") == "OK transit 1 ann north"
    simulate(() => skip(120h))

    wait(2m)
    expect [place_of(1), place_of(2)] == ["OK waiting 1", "OK waiting 2"]
    sign_in("again", branch: "south")
    expect send("again", "BOOK s1") == "OK dune paper south missing"
  })
}

test "whatever fails as the server catches up, the patron whose book is overdue is served first" {
  set_time_limit(120s)
  with_server(() => {
    start_a_transit_and_a_pickup()
    simulate(() => skip(168h))

    wait(2m)
    expect three_places() == ann_is_served
  })
}
