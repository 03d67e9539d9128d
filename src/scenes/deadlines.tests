// When each period starts, and what a running server does when it's up.
import time
import server/scenarios
import ./server { place_of, restart_after_power_loss, send, skip, with_flags, with_server }
import ./setups { line_up_for_dune }

with scenarios

// Sends a request that should make a hold ready, and checks that it gets the whole pickup time.
fn expect_new_pickup(branch: Str, request: Str, reply: Str, id: Int, standing: Str) {
  sent = Clock.now()
  expect send(branch, request) == reply
  answered = Clock.now()

  place = send(branch, "PLACE {id}")
  deadline = time.parse(place.trim_prefix("OK {standing} ")) else panic("PLACE gave {place}")
  expect sent - 1ms < deadline - 168h <= answered
}

// North has n1 on its pickup shelf, to be sent to south for Ann.
fn have_a_book_to_send() {
  expect send("north", "ADD n1 dune paper") == "OK"
  expect send("north", "HOLD ann dune") == "OK 1"
  expect send("north", "RETURN n1") == "OK reserved 1 ann"
  expect send("north", "ROUTE 1 south") == "OK coming 1 south"
}

// ## Pickups

test "an uncollected book passes to the next patron, and the first keeps their place" {
  with_server(() => {
    line_up_for_dune()
    expect send("north", "RETURN n1") == "OK reserved 1 ann"
    skip(168h - 1m)
    expect place_of(1) == "OK ready 1"

    skip(1m)
    expect place_of(1) == "OK uncollected 1"
    expect send("north", "PICKUPS") == "OK 1\nn1 reserved 2 bob"
    expect send("north", "LEND n1 ann") == "ERR promised"
    expect send("north", "RESUME 1") == "OK waiting 1"

    skip(168h)
    expect place_of(2) == "OK uncollected 2"
    expect place_of(1) == "OK ready 1"

    skip(168h)
    expect send("north", "BOOK n1") == "OK dune paper north reshelve"
  })
}

test "an uncollected book that nobody wants is listed to be reshelved, despite a crash" {
  with_server(() => {
    expect send("north", "ADD n1 dune paper") == "OK"
    expect send("north", "HOLD ann dune") == "OK 1"
    expect send("north", "RETURN n1") == "OK reserved 1 ann"
    skip(168h)
    if each(false, true) { restart_after_power_loss() }
    expect send("north", "BOOK n1") == "OK dune paper north reshelve"
    expect send("north", "PICKUPS") == "OK 0"
    expect send("north", "SENDS") == "OK 1\nn1 reshelve"

    expect send("north", "HOLD bob dune") == "OK 2"
    expect send("north", "PULL") == "OK 0"
    expect send("north", "PLACE 2") == "OK waiting 2"
    expect send("north", "RETURN n1") == "OK reserved 2 bob"
    expect send("north", "SENDS") == "OK 0"
  })
}

test "a patron who asks again after a missed pickup gets the next copy, despite a power failure" {
  with_server(() => {
    line_up_for_dune()
    expect send("north", "RETURN n1") == "OK reserved 1 ann"
    skip(168h)
    expect place_of(1) == "OK uncollected 1"
    expect send("north", "HOLD ann dune") == "OK 1"

    restart_after_power_loss()
    expect send("south", "PULL") == "OK 1\ns1 2 dune paper"
    expect send("south", "FOUND s1 2") == "OK transit 1 ann north"
  })
}

test "a pickup's time only starts when the book arrives, and starts afresh if it strays" {
  with_flags(["--transit-time", "240h"], () => {
    expect send("north", "ADD n1 dune paper") == "OK"
    expect send("south", "HOLD ann dune") == "OK 1"
    expect send("north", "PULL") == "OK 1\nn1 1 dune paper"
    expect send("north", "FOUND n1 1") == "OK transit 1 ann south"

    restart_after_power_loss()
    skip(200h)
    expect send("patron", "PLACE 1") == "OK coming 1 south"
    expect send("east", "RETURN n1") == "OK transit 1 ann south"
    expect_new_pickup("south", "RETURN n1", "OK reserved 1 ann", 1, "ready 1 south")

    skip(24h)
    expect send("east", "RETURN n1") == "OK transit 1 ann south"
    skip(168h)
    expect send("patron", "PLACE 1") == "OK coming 1 south"
    expect_new_pickup("south", "RETURN n1", "OK reserved 1 ann", 1, "ready 1 south")
    expect send("south", "LEND n1 ann") == "OK"
    expect send("patron", "PLACE 1") == "ERR ended"
  })
}

test "pickups that expire together each pass on, and one that isn't due is left alone" {
  with_server(() => {
    line_up_for_dune()
    expect send("north", "ADD n2 dune paper") == "OK"
    for at, patron in ["cat", "dan", "eve", "fay"] {
      expect send("north", "HOLD {patron} dune") == "OK {at + 3}"
    }

    expect send("north", "RETURN n1") == "OK reserved 1 ann"
    expect send("north", "RETURN s1") == "OK reserved 2 bob"
    skip(24h)
    expect send("north", "RETURN n2") == "OK reserved 3 cat"

    skip(144h)
    expect List.filled_by(6, at => place_of(at + 1)) == [
      "OK uncollected 1", "OK uncollected 2", "OK ready 3", "OK ready 4", "OK ready 5",
      "OK waiting 6",
    ]
    expect send("north", "LEND n2 cat") == "OK"
  })
}

test "--pickup-time is how long each patron has, whether the book was returned or passed on" {
  with_flags(["--pickup-time", "3h"], () => {
    line_up_for_dune()
    expect send("north", "RETURN n1") == "OK reserved 1 ann"
    for id in 1..=2 {
      skip(3h - 1m)
      expect place_of(id) == "OK ready {id}"
      skip(1m)
      expect place_of(id) == "OK uncollected {id}"
    }
  })
}

// ## Searches

test "another branch is asked once the search time is up, even across a restart" {
  (flags, search_time) = each<(List<Text>, Duration)>(([], 24h), (["--search-time", "3h"], 3h))
  with_flags(flags, () => {
    expect send("north", "ADD n1 dune paper") == "OK"
    expect send("south", "ADD s1 dune paper") == "OK"
    expect send("north", "HOLD ann dune") == "OK 1"
    skip(100h)  // The time counts from the PULL, and not from the HOLD.
    expect send("north", "PULL") == "OK 1\nn1 1 dune paper"

    if each(false, true) { restart_after_power_loss() }
    skip(search_time - 1m)
    expect send("south", "PULL") == "OK 0"
    expect send("north", "PULL") == "OK 1\nn1 1 dune paper"  // A reminder buys no more time.

    skip(1m)
    expect send("south", "PULL") == "OK 1\ns1 2 dune paper"
    expect send("south", "FOUND s1 2") == "OK transit 1 ann north"
    expect send("north", "PULL") == "OK 0"
  })
}

// ## Transits

test "a book that never arrives is marked missing, and its patron gets the next one" {
  (flags, transit_time) = each<(List<Text>, Duration)>(([], 120h), (["--transit-time", "3h"], 3h))
  with_flags(flags, () => {
    expect send("north", "ADD n1 dune paper") == "OK"
    expect send("east", "ADD e1 dune paper") == "OK"
    expect send("south", "HOLD ann dune") == "OK 1"
    expect send("south", "HOLD bob dune") == "OK 2"
    expect send("north", "RETURN n1") == "OK transit 1 ann south"
    skip(transit_time - 1m)
    expect place_of(1) == "OK coming 1"

    skip(1m)
    expect send("north", "BOOK n1") == "OK dune paper north missing"
    expect [place_of(1), place_of(2)] == ["OK waiting 1", "OK waiting 2"]
    expect send("east", "PULL") == "OK 1\ne1 2 dune paper"
    expect send("east", "FOUND e1 2") == "OK transit 1 ann south"
    expect send("south", "RETURN n1") == "OK reserved 2 bob"
    expect send("patron", "PLACE 1") == "OK coming 1 south"
  })
}

test "a patron whose book doesn't arrive takes no copy that's set aside for a later one" {
  with_server(() => {
    line_up_for_dune()
    expect send("south", "RETURN s1") == "OK transit 1 ann north"
    expect send("north", "RETURN n1") == "OK reserved 2 bob"
    skip(120h)
    expect send("north", "PLACE 1") == "OK waiting 1"
    expect send("north", "RETURN n1") == "OK reserved 2 bob"
    expect send("north", "LEND n1 ann") == "ERR promised"
  })
}

test "the transit time starts again at a scan, and not for another patron or branch" {
  with_server(() => {
    line_up_for_dune(bob_at: "south")
    expect send("east", "HOLD cat dune") == "OK 3"
    expect send("north", "RETURN n1") == "OK reserved 1 ann"
    skip(100h)
    expect send("north", "CANCEL 1") == "OK"
    var status = "send 3 cat east"
    if each(false, true) {
      skip(100h)
      expect send("north", "RETURN n1") == "OK transit 2 bob south"
      status = "transit"
    }

    skip(100h)
    expect send("north", "ROUTE 2 east") == "OK coming 1 east"
    expect send("north", "CANCEL 2") == "OK"
    if status == "transit" { expect send("north", "CANCEL 3") == "OK" }
    skip(20h - 1m)
    expect send("north", "BOOK n1") == "OK dune paper north {status}"
    skip(1m)
    expect send("north", "BOOK n1") == "OK dune paper north missing"
  })
}

test "a book that isn't sent in time is missing but still listed, despite a crash" {
  with_server(() => {
    have_a_book_to_send()
    skip(120h)
    expect send("north", "PLACE 1") == "OK waiting 1"
    expect send("north", "BOOK n1") == "OK dune paper north missing"
    expect send("north", "CLOSE north") == "OK 0"
    if each(false, true) { restart_after_power_loss() }
    expect send("north", "SENDS") == "OK 1\nn1 missing"
    expect send("north", "RETURN n1") == "OK transit 1 ann south"
    expect send("north", "SENDS") == "OK 0"
  })
}

test "a book that goes missing in a van isn't listed, and nor is one that's reported lost" {
  with_server(() => {
    have_a_book_to_send()
    expect send("north", "ADD n2 dune paper") == "OK"
    expect send("south", "HOLD bob dune") == "OK 2"
    expect send("north", "RETURN n2") == "OK transit 2 bob south"
    skip(120h)
    for barcode in ["n1", "n2"] {
      expect send("north", "BOOK {barcode}") == "OK dune paper north missing"
    }

    expect send("north", "SENDS") == "OK 1\nn1 missing"
    expect send("north", "LOST n1") == "OK"
    expect send("north", "SENDS") == "OK 0"
  })
}
