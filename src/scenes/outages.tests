// How the server catches up on deadlines that passed while it was down, paused or unable to save.
import server/scenarios { becomes_true, kill, move_clock, set_disk_fault, start, wait, write_bytes }
import ./server {
  place_of, send, send_at_once, skip, start_again, three_places, with_flags, with_server,
}
import ./setups { ann_is_served, line_up_for_dune, start_a_transit_and_a_pickup }

with scenarios

const short_times: List<Text> = ["--pickup-time", "4s", "--transit-time", "2s"]

// Lets this much time pass, in which the server can expire nothing.
fn have_any_outage(span: Duration) {
  match each("pause", "full disk", "restart") {
    "pause" => move_clock(span)
    "full disk" => {
      set_disk_fault(:full)
      skip(span)
      set_disk_fault(:ok)
    }
    else => {
      kill()
      move_clock(span)
      start_again()
    }
  }
}

test "after a long outage, the next patron still gets the whole time to collect" {
  with_server(() => {
    line_up_for_dune()
    expect send("north", "RETURN n1") == "OK reserved 1 ann"
    kill()
    move_clock(168h * 10)
    start([])

    skip(1s)
    expect place_of(1) == "OK uncollected 1"
    skip(168h - 1m)
    expect place_of(2) == "OK ready 2"
  })
}

test "after an outage, a patron whose book didn't arrive is first for one that wasn't collected" {
  with_server(() => {
    start_a_transit_and_a_pickup()
    kill()
    move_clock(168h * 10)
    simulate(only: [], () => {
      start([])
      wait(5s)
    })

    expect three_places() == ann_is_served
  })
}

// To the server, a pause is a jump of the clock.
test "after a pause, a patron whose book didn't arrive is first for one that wasn't collected" {
  with_flags(short_times, () => {
    start_a_transit_and_a_pickup()
    simulate(only: [], () => {
      move_clock(6s)
      wait(2s)
    })

    expect three_places() == ann_is_served
  })
}

test "after a full disk, a patron whose book didn't arrive is first for one that wasn't collected" {
  with_flags(short_times, () => {
    start_a_transit_and_a_pickup()
    set_disk_fault(:full)
    for _ in 0..each(5..10) {
      expect send("north", "HOLD dan dune") == "ERR unsaved"
      wait(1s)
    }

    set_disk_fault(:ok)
    expect becomes_true(1m, () => place_of(2) != "OK ready 2")
    expect three_places() == ann_is_served
  })
}

test "a request doesn't pass a patron by before the server has noticed that their book is overdue" {
  (request, reply, place) = each(
    ("RETURN n1", "OK reserved 1 ann", "OK ready 1"),
    ("LEND n1 bob", "ERR wanted", "OK waiting 1"),
  )
  with_server(() => {
    line_up_for_dune()
    expect send("south", "RETURN s1") == "OK transit 1 ann north"
    move_clock(120h)
    expect send("north", request) == reply
    expect place_of(1) == place
  })
}

test "after any outage, however a copy comes free, it goes to the patron whose book is overdue" {
  set_time_limit(120s)
  with_server(() => {
    start_a_transit_and_a_pickup()
    expect send("north", "ADD n2 dune paper") == "OK"
    expect send("north", "ADD n3 dune large") == "OK"
    for id in [1, 3] { expect send("north", "ACCEPT {id} paper").starts_with("OK") }
    if each("transit", "send") == "send" {
      expect send("south", "ROUTE 1 south") == "OK coming 1 south"
      expect send("south", "RETURN s1") == "OK reserved 1 ann"
      expect send("south", "ROUTE 1 north") == "OK coming 1 north"
    }

    (cause, freed) = each(
      ("RETURN n2", "n2"),
      ("FOUND n2 5", "n2"),
      ("CANCEL 2", "n1"),
      ("SUSPEND 2", "n1"),
      ("ACCEPT 2 large", "n1"),
      ("LEND n3 bob", "n1"),
      ("expiry", "n1"),
    )
    if cause == "expiry" {
      have_any_outage(168h)
      wait(1m)
    } else {
      have_any_outage(120h)
      expect send("north", cause).starts_with("OK")
    }

    expect send("north", "BOOK {freed}") == "OK dune paper north reserved 1 ann"
  })
}

test "after any outage, the pickup that ran out first passes on first" {
  with_server(() => {
    start_a_transit_and_a_pickup()
    expect send("north", "HOLD dan dune") == "OK 4"
    expect send("north", "ADD n2 dune paper") == "OK"
    expect send("north", "RETURN n2") == "OK reserved 3 cat"
    have_any_outage(168h)
    wait(2s)
    expect send("north", "PICKUPS") == "OK 2\nn1 reserved 1 ann\nn2 reserved 4 dan"
  })
}

// Ann's transit is the last to run out, behind more than the server expires in one change.
test "requests and expiries that come at once all wait for a long catch-up" {
  set_time_limit(120s)
  count = 300
  with_server(() => {
    lines = List.filled_by(count, at => {
      "ADD b{at} t{at} paper\nHOLD p{at} t{at}\nROUTE {at + 4} east\nRETURN b{at}\n"
    })

    start_a_transit_and_a_pickup()
    _ = write_bytes("south", lines.join(""), 1m)
    expect becomes_true(10m, () => place_of(count + 3) == "OK coming 1")
    expect send("east", "RETURN s1") == "OK transit 1 ann north"
    expect send("north", "ADD n2 t{count - 1} paper") == "OK"
    expect send("east", "ADD e1 t{count - 2} paper") == "OK"

    move_clock(168h)
    replies = send_at_once([("north", "LEND n2 zed"), ("east", "RETURN e1")])
    expect replies == ["ERR wanted", "OK reserved {count + 2} p{count - 2}"]
    wait(2s)
    expect three_places() == ann_is_served
  })
}
