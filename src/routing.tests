import ./helpers { Library, after_a_missed_pickup, play, with_a_book_to_send }
import ./holds
import ./queries

test "ROUTE checks the branch before it looks for the hold" {
  play("""
    north: HOLD ann dune -> OK 1
    north: ROUTE 1 west -> ERR branch
    north: ROUTE 99 west -> ERR branch
    north: ROUTE 99 south -> ERR unknown
    north: CANCEL 1 -> OK
    north: ROUTE 1 south -> ERR ended
    """)
}

test "a hold without a book keeps its standing and its search when it's routed" {
  var library = after_a_missed_pickup()
  library.play("""
    north: HOLD cat dune -> OK 3
    north: HOLD dan dune -> OK 4
    north: SUSPEND 4 -> OK suspended 4
    east: ADD e1 dune paper -> OK
    east: PULL -> OK 1, e1 3 dune paper
    east: ROUTE 1 south -> OK uncollected 1
    east: ROUTE 3 south -> OK waiting 3
    east: ROUTE 4 south -> OK suspended 4
    east: ROUTE 1 -> OK south
    east: ROUTE 4 -> OK south
    east: PULL -> OK 1, e1 3 dune paper
    east: FOUND e1 3 -> OK transit 3 cat south
    """)
}

test "a hold that's routed to where its book is gets it at once, unless it's in a van" {
  var library = with_a_book_to_send()
  library.now += 24h
  library.play("""
    east: ROUTE 2 north -> OK ready 2 north 1970-01-16T00:00:00.000Z
    east: ROUTE 2 south -> OK coming 2 south
    north: RETURN n1 -> OK transit 2 bob south
    east: ROUTE 2 north -> OK coming 2 north
    east: BOOK n1 -> OK dune paper north transit 2 bob north
    north: RETURN n1 -> OK reserved 2 bob
    """)
}

test "a book that's wanted at another branch is to be sent, until it's wanted here again" {
  var library = with_a_book_to_send()
  library.now += 24h
  library.play("""
    north: PLACE 2 -> OK coming 2 south
    north: BOOK n1 -> OK dune paper north send 2 bob south
    north: PICKUPS -> OK 0
    north: SENDS -> OK 1, n1 send 2 bob south
    south: SENDS -> OK 0
    north: ADD n1 dune paper -> OK
    north: LEND n1 cat -> ERR promised
    north: SUSPEND 2 -> OK suspended 2
    north: BOOK n1 -> OK dune paper north reserved 3 cat
    north: PLACE 3 -> OK ready 3 north 1970-01-16T00:00:00.000Z
    """)

  library.now += 24h
  library.play("""
    north: ROUTE 3 north -> OK ready 3 north 1970-01-16T00:00:00.000Z
    north: ROUTE 3 east -> OK coming 3 east
    north: SENDS -> OK 1, n1 send 3 cat east
    north: RETURN n1 -> OK transit 3 cat east
    north: SENDS -> OK 0
    """)
}

test "a ROUTE away and back renews a pickup, though a scan or a RESUME doesn't" {
  var library = Library {}
  library.play("""
    north: ADD n1 dune paper -> OK
    north: HOLD ann dune -> OK 1
    north: RETURN n1 -> OK reserved 1 ann
    north: PLACE 1 -> OK ready 1 north 1970-01-08T00:00:00.000Z
    """)

  library.now += 24h
  library.play("""
    north: RETURN n1 -> OK reserved 1 ann
    north: RESUME 1 -> OK ready 1 north 1970-01-08T00:00:00.000Z
    north: ROUTE 1 south -> OK coming 1 south
    north: ROUTE 1 north -> OK ready 1 north 1970-01-09T00:00:00.000Z
    """)
}

test "a REROUTE of a misspelled branch moves nothing" {
  play("""
    north: HOLD bob war and peace -> OK 1
    north: REROUTE nroth south -> OK 0
    north: ROUTE 1 -> OK north
    """)
}

fn standings(library: Library) -> List<Text> {
  List.filled_by(1_001, at => queries.place(library.state, at + 1))
}

test "a REROUTE moves the 1,000 oldest holds, and changes no standing without a book" {
  var library = Library {}
  for id in 1..=1_001 {
    _ = holds.place(edit library.state, "north", "p{id}", "dune", [])
  }

  library.play("north: SUSPEND 1 -> OK suspended 1")
  before = standings(library)

  lines = List.filled_by(1_000, at => "{at + 1} p{at + 1}")
  expect library.send("north", "REROUTE north east") == "OK 1000\n{lines.join("\n")}"
  library.play("""
    north: ROUTE 1000 -> OK east
    north: ROUTE 1001 -> OK north
    north: REROUTE north east -> OK 1, 1001 p1001
    north: REROUTE north east -> OK 0
    """)
  expect standings(library) == before
}

// The barcodes run the other way from the holds.
test "a REROUTE takes ready holds in their turn among the others" {
  var library = Library {}
  for id in 1..=2_002 {
    _ = holds.place(edit library.state, "north", "p{id}", "t{id}", [])
    if id % 2 == 1 { continue }
    library.play("""
      north: ADD b{9_999 - id} t{id} paper -> OK
      north: RETURN b{9_999 - id} -> OK reserved {id} p{id}
      """)
  }

  for (first, count) in [(1, 1_000), (1_001, 1_000), (2_001, 2)] {
    lines = List.filled_by(count, at => "{first + at} p{first + at}")
    expect library.send("east", "REROUTE north east") == "OK {count}\n{lines.join("\n")}"
  }

  library.play("north: PICKUPS -> OK 0")
}
