import ./helpers { Library, after_a_missed_pickup, play }

test "a patron has one hold on a title, and placing it again is harmless" {
  var state = State {}
  expect place(edit state, "north", "ann", "dune", ["large", "paper"]) == 1
  expect place(edit state, "north", "ann", "dune", ["paper", "large"]) == 1
  expect place(edit state, "north", "ann", "dune", []) fails :exists
  expect place(edit state, "north", "bob", "dune", []) == 2
}

test "a patron who missed a pickup and asks again waits at their old place" {
  var library = after_a_missed_pickup()
  library.play("""
    north: HOLD ann dune large -> ERR exists
    north: PLACE 1 -> OK uncollected 1
    north: HOLD ann dune -> OK 1
    north: PLACE 1 -> OK waiting 1
    north: BOOK n1 -> OK dune paper north reserved 2 bob
    south: ADD s1 dune paper -> OK
    north: RETURN s1 -> OK reserved 1 ann
    north: PLACE 1 -> OK ready 1 north 1970-01-15T00:00:00.000Z
    """)

  // Asking once more buys no time.
  library.now += 1h
  library.play("""
    north: HOLD ann dune -> OK 1
    north: PLACE 1 -> OK ready 1 north 1970-01-15T00:00:00.000Z
    north: BOOK s1 -> OK dune paper north reserved 1 ann
    """)
}

test "a patron who asks again for a suspended hold is refused until they resume it" {
  play("""
    north: HOLD ann dune paper large -> OK 1
    north: SUSPEND 1 -> OK suspended 1
    north: HOLD ann dune large paper -> ERR suspended
    north: HOLD ann dune -> ERR exists
    north: PLACE 1 -> OK suspended 1
    north: RESUME 1 -> OK waiting 1
    north: HOLD ann dune large paper -> OK 1
    """)
}

test "a patron has at most 1,000 holds" {
  var state = State {}
  for number in 0..1_000 { _ = place(edit state, "north", "ann", "title-{number}", []) }
  expect place(edit state, "north", "ann", "dune", []) fails :many
  expect place(edit state, "north", "anna", "dune", []) == 1_001

  var library = Library { state }
  expect library.send("north", "HOLDS ann").lines().size == 1 + 1_000
  library.play("""
    north: HOLD ann title-0 -> OK 1
    north: CANCEL 1 -> OK
    north: HOLD ann dune -> OK 1002
    """)
}

test "a patron who has 1,000 holds can still ask again for one" {
  var library = after_a_missed_pickup()
  for number in 1..1_000 {
    _ = place(edit library.state, "north", "ann", "title-{number}", [])
  }

  library.play("""
    north: HOLD ann emma -> ERR many
    north: HOLD ann dune -> OK 1
    north: PLACE 1 -> OK waiting 1
    north: SUSPEND 1 -> OK suspended 1
    north: HOLD ann dune -> ERR suspended
    """)
}

test "suspending and resuming moves nobody" {
  play("""
    north: HOLD ann dune -> OK 1
    north: HOLD bob dune -> OK 2
    north: SUSPEND 1 -> OK suspended 1
    north: SUSPEND 1 -> OK suspended 1
    north: PLACE 2 -> OK waiting 2
    south: RESUME 1 -> OK waiting 1
    south: RESUME 1 -> OK waiting 1
    """)
}

test "canceling moves the others up, and a new hold starts at the back" {
  play("""
    north: HOLD ann dune -> OK 1
    north: HOLD bob dune -> OK 2
    north: CANCEL 1 -> OK
    north: PLACE 2 -> OK waiting 1
    north: PLACE 1 -> ERR ended
    north: RESUME 1 -> ERR ended
    north: SUSPEND 0 -> ERR unknown
    north: CANCEL 3 -> ERR unknown
    north: HOLD ann dune -> OK 3
    north: PLACE 3 -> OK waiting 2
    """)
}

test "a patron collects at the branch that first sent their HOLD" {
  var library = after_a_missed_pickup()
  library.play("""
    south: HOLD cat dune -> OK 3
    east: HOLD cat dune -> OK 3
    north: ROUTE 3 -> OK south
    east: HOLD ann dune -> OK 1
    east: ROUTE 1 -> OK north
    east: CANCEL 1 -> OK
    east: ROUTE 1 -> ERR ended
    east: ROUTE 4 -> ERR unknown
    """)
}

test "a hold that drops an edition is passed by for it, and is still first for the others" {
  play("""
    north: HOLD ann dune -> OK 1
    north: HOLD bob dune -> OK 2
    north: ACCEPT 1 large -> OK waiting 1
    north: ADD n1 dune paper -> OK
    north: ADD n2 dune large -> OK
    north: RETURN n1 -> OK reserved 2 bob
    north: PLACE 1 -> OK waiting 1
    north: RETURN n2 -> OK reserved 1 ann
    """)
}

test "accepting more editions takes nobody's book, and a shelved copy waits for a PULL" {
  play("""
    north: ADD n1 dune paper -> OK
    south: ADD s1 dune paper -> OK
    north: HOLD ann dune large -> OK 1
    north: HOLD bob dune -> OK 2
    north: RETURN n1 -> OK reserved 2 bob
    south: PULL -> OK 0
    south: ACCEPT 1 -> OK waiting 1
    north: EDITIONS 1 -> OK
    north: BOOK n1 -> OK dune paper north reserved 2 bob
    north: BOOK s1 -> OK dune paper south shelved
    south: PULL -> OK 1, s1 2 dune paper
    south: FOUND s1 2 -> OK transit 1 ann north
    """)
}

test "ACCEPT leaves a hold suspended or uncollected, and a repeated HOLD needs the new editions" {
  var library = after_a_missed_pickup("""
    north: HOLD ann dune paper -> OK 1
    north: HOLD bob dune paper -> OK 2
    north: SUSPEND 2 -> OK suspended 2
    """)
  library.play("""
    north: ACCEPT 1 large -> OK uncollected 1
    north: ACCEPT 2 large -> OK suspended 2
    north: HOLD ann dune paper -> ERR exists
    north: HOLD bob dune large -> ERR suspended
    north: HOLD ann dune large -> OK 1
    north: PLACE 1 -> OK waiting 1
    """)
}

test "a ready hold keeps a book that it still accepts, and gets no more time" {
  var library = Library {}
  library.play("""
    north: ADD n1 dune paper -> OK
    north: HOLD ann dune paper -> OK 1
    north: RETURN n1 -> OK reserved 1 ann
    north: PLACE 1 -> OK ready 1 north 1970-01-08T00:00:00.000Z
    """)
  library.now += 1h
  library.play("""
    north: ACCEPT 1 paper large -> OK ready 1 north 1970-01-08T00:00:00.000Z
    north: LEND n1 ann -> OK
    north: ACCEPT 1 large -> ERR ended
    north: EDITIONS 1 -> ERR ended
    """)
}
