import ./helpers { Library, after_a_missed_pickup, play, with_1001_pickups, with_sends }

test "the patrons of a closed branch wait again, and get other copies or the same ones later" {
  var library = Library {}
  library.play("""
    north: ADD n1 dune paper -> OK
    north: ADD n2 emma paper -> OK
    north: HOLD ann dune -> OK 1
    north: HOLD bob dune -> OK 2
    north: HOLD cat emma -> OK 3
    north: RETURN n2 -> OK reserved 3 cat
    north: RETURN n1 -> OK reserved 1 ann
    south: CLOSE nowhere -> OK 0
    south: CLOSE north -> OK 2, n1 1 ann, n2 3 cat
    south: PLACE 1 -> OK waiting 1
    south: PLACE 2 -> OK waiting 2
    south: PLACE 3 -> OK waiting 1
    south: BOOK n1 -> OK dune paper north missing
    south: CLOSE north -> OK 0
    south: ADD s1 dune paper -> OK
    south: PULL -> OK 1, s1 5 dune paper
    south: FOUND s1 5 -> OK transit 1 ann north
    north: PULL -> OK 0
    """)

  library.now += 24h
  library.play("""
    north: RETURN n1 -> OK reserved 2 bob
    north: RETURN n2 -> OK reserved 3 cat
    north: PLACE 2 -> OK ready 2 north 1970-01-09T00:00:00.000Z
    north: PLACE 3 -> OK ready 1 north 1970-01-09T00:00:00.000Z
    """)
}

test "closing a branch touches only its pickup shelf" {
  play("""
    north: ADD n1 dune paper -> OK
    north: ADD n2 emma paper -> OK
    north: ADD n3 dune paper -> OK
    north: ADD n4 kim paper -> OK
    south: ADD s1 kim paper -> OK
    north: LEND n3 zed -> OK
    north: HOLD ann emma -> OK 1
    north: HOLD bob kim -> OK 2
    south: HOLD cat kim -> OK 3
    north: RETURN n4 -> OK reserved 2 bob
    south: RETURN s1 -> OK reserved 3 cat
    north: PULL -> OK 1, n2 2 emma paper
    north: CLOSE north -> OK 1, n4 2 bob
    north: BOOK n1 -> OK dune paper north shelved
    north: BOOK n2 -> OK emma paper north sought
    north: BOOK n3 -> OK dune paper north lent
    north: BOOK s1 -> OK kim paper south reserved 3 cat
    north: FOUND n2 2 -> OK reserved 1 ann
    """)
}

test "a CLOSE leaves books in transit alone, to or from that branch" {
  play("""
    north: ADD n1 dune paper -> OK
    south: ADD s1 dune paper -> OK
    south: HOLD ann dune -> OK 1
    north: HOLD bob dune -> OK 2
    north: RETURN n1 -> OK transit 1 ann south
    south: RETURN s1 -> OK transit 2 bob north
    south: CLOSE north -> OK 0
    south: BOOK n1 -> OK dune paper north transit 1 ann south
    south: BOOK s1 -> OK dune paper south transit 2 bob north
    """)
}

test "closing a branch leaves a hold that's uncollected already as it is" {
  var library = after_a_missed_pickup()
  library.play("""
    south: CLOSE north -> OK 1, n1 2 bob
    south: PLACE 1 -> OK uncollected 1
    south: PLACE 2 -> OK waiting 2
    """)
}

test "a CLOSE gives up the 1,000 lowest barcodes" {
  var library = with_1001_pickups()
  lines = List.filled_by(1_000, at => "b{1_000 + at} {1 + at} p{1_000 + at}")
  expect library.send("south", "CLOSE north") == "OK 1000\n{lines.join("\n")}"
  library.play("""
    south: CLOSE north -> OK 1, b2000 1001 p2000
    south: CLOSE north -> OK 0
    """)
}

test "a CLOSE gives up the books to send in the same list and limit" {
  var library = with_sends(each(500, 1_001))
  lines = List.filled_by(1_000, at => "b{1_000 + at} {1_002 + at} q{1_000 + at}")
  expect library.send("south", "CLOSE north") == "OK 1000\n{lines.join("\n")}"
  library.play("""
    south: CLOSE north -> OK 1, b2000 2002 q2000
    south: PLACE 1002 -> OK waiting 1
    south: ROUTE 1002 -> OK south
    """)
}
