import ./helpers { Library, play, with_a_book_to_send }

test "a book that's found away from its patron's branch travels, and is theirs alone" {
  play("""
    north: ADD n1 dune paper -> OK
    south: HOLD ann dune -> OK 1
    south: ROUTE 1 -> OK south
    north: PULL -> OK 1, n1 1 dune paper
    north: FOUND n1 1 -> OK transit 1 ann south
    north: PLACE 1 -> OK coming 1 south
    north: PICKUPS -> OK 0
    north: SENDS -> OK 0
    east: ADD e1 dune paper -> OK
    east: PULL -> OK 0
    east: RETURN e1 -> OK shelved
    east: HOLD ann dune -> OK 1
    east: ROUTE 1 -> OK south
    east: HOLDS ann -> OK 1, 1 dune coming 1 south
    south: LEND n1 ann -> ERR elsewhere
    north: LEND n1 bob -> ERR promised
    north: ADD n1 dune paper -> ERR transit
    south: ADD n1 dune paper -> ERR elsewhere
    north: FOUND n1 1 -> ERR stale
    north: MISSING n1 2 -> ERR stale
    north: LEND n1 ann -> OK
    north: PLACE 1 -> ERR ended
    """)
}

test "a book in a van passes down the line, and isn't promised again once nobody wants it" {
  play("""
    north: ADD n1 dune paper -> OK
    south: HOLD ann dune -> OK 1
    north: HOLD bob dune -> OK 2
    north: RETURN n1 -> OK transit 1 ann south
    north: SUSPEND 1 -> OK suspended 1
    north: BOOK n1 -> OK dune paper north transit 2 bob north
    north: PLACE 2 -> OK coming 2 north
    north: CANCEL 2 -> OK
    north: BOOK n1 -> OK dune paper north transit
    north: RESUME 1 -> OK waiting 1
    north: PULL -> OK 0
    north: ADD n1 dune paper -> ERR transit
    north: LEND n1 bob -> ERR wanted
    south: RETURN n1 -> OK reserved 1 ann
    """)
}

test "a book that's to be sent is to be reshelved if nobody wants it" {
  var library = with_a_book_to_send()
  library.play("""
    north: CANCEL 3 -> OK
    north: CANCEL 2 -> OK
    north: BOOK n1 -> OK dune paper north reshelve
    """)
}

test "books to reshelve are listed with those to send, and are otherwise treated as shelved" {
  play("""
    north: ADD n1 dune paper -> OK
    north: ADD n2 dune paper -> OK
    north: ADD n3 dune paper -> OK
    north: HOLD ann dune -> OK 1
    north: HOLD bob dune -> OK 2
    north: HOLD cat dune -> OK 3
    north: RETURN n1 -> OK reserved 1 ann
    north: RETURN n2 -> OK reserved 2 bob
    north: RETURN n3 -> OK reserved 3 cat
    north: CANCEL 1 -> OK
    north: ROUTE 2 south -> OK coming 1 south
    north: ROUTE 3 south -> OK coming 2 south
    north: SUSPEND 3 -> OK suspended 2
    north: SENDS -> OK 3, n1 reshelve, n2 send 2 bob south, n3 reshelve
    north: SENDS n2 -> OK 1, n3 reshelve
    north: CLOSE north -> OK 1, n2 2 bob
    north: SENDS -> OK 2, n1 reshelve, n3 reshelve
    north: LEND n1 dan -> ERR wanted
    north: LEND n1 bob -> OK
    north: RETURN n3 -> OK shelved
    north: SENDS -> OK 0
    """)
}

// North's n1, whose slip is 2, is to be reshelved. Bob has started waiting since.
fn with_a_book_to_reshelve() -> Library {
  var library = Library {}
  library.play("""
    north: ADD n1 dune paper -> OK
    north: HOLD ann dune -> OK 1
    north: RETURN n1 -> OK reserved 1 ann
    north: CANCEL 1 -> OK
    north: HOLD bob dune -> OK 2
    """)
  library
}

test "a book to reshelve stays listed, while other copies are sought" {
  var library = with_a_book_to_reshelve()
  library.play("""
    north: ADD n1 dune paper -> OK
    north: ADD n2 dune paper -> OK
    north: PULL -> OK 1, n2 3 dune paper
    north: FOUND n1 1 -> ERR stale
    north: MISSING n1 1 -> ERR stale
    south: LOST n1 -> ERR elsewhere
    south: SENDS -> OK 0
    north: SENDS -> OK 1, n1 reshelve
    """)
}

test "a book to reshelve leaves the list when staff deal with it" {
  var library = with_a_book_to_reshelve()
  library.play(
    each(
      "south: RETURN n1 -> OK transit 2 bob north",
      "north: FOUND n1 2 -> OK reserved 2 bob",
      "north: MISSING n1 2 -> OK",
      "north: LOST n1 -> OK",
      "north: REMOVE n1 -> OK",
    )
  )
  library.play("north: SENDS -> OK 0")
}

test "a patron whose book is lost or removed on its way waits again" {
  var library = with_a_book_to_send()
  if each(false, true) { library.play("north: RETURN n1 -> OK transit 2 bob south") }
  verb = each("LOST", "REMOVE")
  library.play("""
    south: {verb} n1 -> ERR elsewhere
    north: {verb} n1 -> OK
    north: PLACE 2 -> OK waiting 2
    north: ROUTE 2 -> OK south
    """)
}

test "a ready book that's no longer accepted passes on, and its patron waits at the same place" {
  var library = Library {}
  library.play("""
    north: ADD n1 dune paper -> OK
    north: HOLD ann dune -> OK 1
    north: HOLD bob dune -> OK 2
    north: RETURN n1 -> OK reserved 1 ann
    """)
  library.now += 24h
  library.play("""
    south: ACCEPT 1 large -> OK waiting 1
    north: PLACE 2 -> OK ready 2 north 1970-01-09T00:00:00.000Z
    north: ACCEPT 1 -> OK waiting 1
    north: LEND n1 ann -> ERR promised
    north: ACCEPT 2 large -> OK waiting 2
    north: BOOK n1 -> OK dune paper north reserved 1 ann
    north: ACCEPT 1 large -> OK waiting 1
    north: BOOK n1 -> OK dune paper north reshelve
    """)
}

test "a book that's on its way only passes on if it's no longer accepted" {
  var library = with_a_book_to_send()
  library.play("""
    north: ACCEPT 2 paper -> OK coming 2 south
    north: SENDS -> OK 1, n1 send 2 bob south
    north: ACCEPT 2 large -> OK waiting 2
    north: BOOK n1 -> OK dune paper north reserved 3 cat

    north: ACCEPT 2 -> OK waiting 2
    east: RETURN n1 -> OK transit 3 cat north
    north: ACCEPT 3 paper -> OK coming 3 north
    north: ACCEPT 3 large -> OK waiting 3
    north: BOOK n1 -> OK dune paper east transit 2 bob south
    north: ACCEPT 2 large -> OK waiting 2
    north: BOOK n1 -> OK dune paper east transit
    """)
}
