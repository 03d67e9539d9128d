import ./helpers { after_a_missed_pickup, play }

test "a barcode names one book" {
  play("""
    north: ADD b1 dune paper -> OK
    north: ADD b1 dune paper -> OK
    north: ADD b1 dune large -> ERR exists
    north: ADD b1 emma paper -> ERR exists
    south: BOOK b1 -> OK dune paper north shelved
    north: RETURN b2 -> ERR unknown
    """)
}

test "a branch isn't told that it has shelved a copy that's elsewhere, on loan or missing" {
  play("""
    north: ADD b1 dune paper -> OK
    south: ADD b1 dune paper -> ERR elsewhere
    north: LEND b1 ann -> OK
    north: ADD b1 dune paper -> ERR lent
    north: LOST b1 -> OK
    north: ADD b1 dune paper -> ERR missing
    north: RETURN b1 -> OK shelved
    north: ADD b1 dune paper -> OK
    """)
}

test "a returned book goes to the oldest waiting hold that accepts its edition" {
  play("""
    north: ADD b1 dune paper -> OK
    north: LEND b1 zed -> OK
    north: HOLD ann emma -> OK 1
    north: HOLD bob dune large audio -> OK 2
    north: HOLD cat dune -> OK 3
    south: HOLD dan dune large paper -> OK 4
    north: HOLD eve dune -> OK 5
    north: SUSPEND 3 -> OK suspended 2
    south: RETURN b1 -> OK reserved 4 dan
    south: PLACE 4 -> OK ready 3 south 1970-01-08T00:00:00.000Z
    """)
}

test "a promise stands when an older hold resumes, or the book is scanned again" {
  play("""
    north: ADD b1 dune paper -> OK
    north: HOLD ann dune -> OK 1
    north: HOLD bob dune -> OK 2
    north: SUSPEND 1 -> OK suspended 1
    north: RETURN b1 -> OK reserved 2 bob
    north: RESUME 1 -> OK waiting 1
    north: RETURN b1 -> OK reserved 2 bob
    south: RETURN b1 -> OK transit 2 bob north
    south: LEND b1 ann -> ERR promised
    north: LEND b1 bob -> ERR elsewhere
    south: LEND b1 bob -> OK
    south: LEND b1 bob -> ERR lent
    south: PLACE 2 -> ERR ended
    south: PLACE 1 -> OK waiting 1
    """)
}

test "a patron who suspends or cancels passes their book on" {
  play("""
    north: ADD b1 dune paper -> OK
    north: HOLD ann dune -> OK 1
    north: HOLD bob dune -> OK 2
    north: RETURN b1 -> OK reserved 1 ann
    north: SUSPEND 1 -> OK suspended 1
    north: BOOK b1 -> OK dune paper north reserved 2 bob
    north: CANCEL 2 -> OK
    north: BOOK b1 -> OK dune paper north reshelve
    """)
}

test "a repeated RETURN or HOLD counts as new, and LOST frees the patron who's promised the book" {
  play("""
    north: ADD n1 dune paper -> OK
    north: HOLD ann dune -> OK 1
    north: HOLD bob dune -> OK 2
    north: HOLD cat dune -> OK 3
    north: RETURN n1 -> OK reserved 1 ann
    north: LEND n1 ann -> OK
    north: RETURN n1 -> OK reserved 2 bob
    north: LOST n1 -> OK
    north: PLACE 2 -> OK waiting 1
    north: HOLD ann dune -> OK 4
    """)
}

test "taking a book off the shelf doesn't jump the line" {
  play("""
    north: ADD b1 dune paper -> OK
    north: HOLD ann dune -> OK 1
    north: HOLD bob dune -> OK 2
    north: LEND b1 zed -> ERR wanted
    north: LEND b1 bob -> ERR wanted
    north: LEND b1 ann -> OK
    north: PLACE 1 -> ERR ended
    """)
}

test "a patron who comes in late can still borrow a book that nobody else wanted" {
  var library = after_a_missed_pickup("north: HOLD ann dune -> OK 1")
  library.play("""
    north: PLACE 1 -> OK uncollected 1
    north: LEND n1 ann -> OK
    north: PLACE 1 -> ERR ended
    north: SENDS -> OK 0
    """)
}

test "a patron whose hold is suspended can only borrow a copy that nobody is waiting for" {
  play("""
    north: ADD n1 dune paper -> OK
    north: HOLD ann dune -> OK 1
    north: HOLD bob dune -> OK 2
    north: SUSPEND 1 -> OK suspended 1
    north: LEND n1 ann -> ERR wanted
    north: SUSPEND 2 -> OK suspended 2
    north: LEND n1 ann -> OK
    north: PLACE 1 -> ERR ended
    north: PLACE 2 -> OK suspended 1
    """)
}

test "borrowing another copy ends a hold only if it accepts that edition" {
  play("""
    north: ADD b1 dune large -> OK
    south: ADD b2 dune paper -> OK
    south: ADD b3 dune large -> OK
    north: HOLD ann dune large -> OK 1
    north: RETURN b1 -> OK reserved 1 ann
    south: LEND b2 ann -> OK
    north: BOOK b1 -> OK dune large north reserved 1 ann
    south: LEND b3 ann -> OK
    north: PLACE 1 -> ERR ended
    north: BOOK b1 -> OK dune large north reshelve
    """)
}

test "a patron who borrows another copy passes theirs on" {
  play("""
    north: ADD b1 dune paper -> OK
    south: ADD b2 dune large -> OK
    north: HOLD ann dune -> OK 1
    north: HOLD bob dune paper -> OK 2
    north: RETURN b1 -> OK reserved 1 ann
    south: LEND b2 ann -> OK
    north: PLACE 2 -> OK ready 1 north 1970-01-08T00:00:00.000Z
    """)
}

test "a patron whose book vanishes from the pickup shelf gets the next one" {
  play("""
    north: ADD b1 dune paper -> OK
    north: ADD b2 dune paper -> OK
    north: HOLD ann dune -> OK 1
    north: HOLD bob dune -> OK 2
    north: RETURN b1 -> OK reserved 1 ann
    south: LOST b1 -> ERR elsewhere
    north: LOST b1 -> OK
    north: PLACE 1 -> OK waiting 1
    north: RETURN b2 -> OK reserved 1 ann
    north: REMOVE b2 -> OK
    north: BOOK b2 -> ERR unknown
    south: RETURN b1 -> OK transit 1 ann north
    """)
}
