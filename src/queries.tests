import ./expiry
import ./helpers { periods, play, with_1001_pickups, with_sends }

test "a branch can list a patron's holds" {
  play("""
    north: HOLD anna dune -> OK 1
    north: HOLD ann emma -> OK 2
    north: HOLD ann dune -> OK 3
    north: SUSPEND 2 -> OK suspended 1
    south: HOLDS ann -> OK 2, 3 dune waiting 2, 2 emma suspended 1
    south: HOLDS bob -> OK 0
    """)
}

test "EDITIONS names each of a hold's editions once, in ASCII order" {
  play("""
    north: HOLD ann dune paper large e9 paper Vellum e10 -> OK 1
    north: HOLD bob dune -> OK 2
    south: EDITIONS 1 -> OK Vellum e10 e9 large paper
    south: EDITIONS 2 -> OK
    south: EDITIONS 9 -> ERR unknown
    south: CANCEL 1 -> OK
    south: EDITIONS 1 -> ERR ended
    """)
}

test "a branch can list its own pickup shelf, a page at a time" {
  play("""
    north: ADD b1 dune paper -> OK
    north: ADD b2 dune paper -> OK
    north: ADD b3 dune paper -> OK
    north: HOLD ann dune -> OK 1
    north: HOLD bob dune -> OK 2
    north: RETURN b2 -> OK reserved 1 ann
    north: RETURN b1 -> OK reserved 2 bob
    north: PICKUPS -> OK 2, b1 reserved 2 bob, b2 reserved 1 ann
    north: PICKUPS b1 -> OK 1, b2 reserved 1 ann
    south: PICKUPS -> OK 0
    """)
}

test "a page of the pickup shelf has 1,000 books" {
  var library = with_1001_pickups()
  expect library.send("north", "PICKUPS").starts_with("OK 1000\nb1000 reserved 1 p1000\n")
  library.play("north: PICKUPS b1999 -> OK 1, b2000 reserved 1001 p2000")
}

test "a page of the books to send has 1,000" {
  var library = with_sends(1_001)
  page = library.send("north", "SENDS")
  expect page.starts_with("OK 1000\nb1000 send 1002 q1000 south\n")
  expect page.ends_with("\nb1999 send 2001 q1999 south")
  library.play("north: SENDS b1999 -> OK 1, b2000 send 2002 q2000 south")
}

test "books to reshelve, and those that weren't sent in time, share that page" {
  var library = with_sends(1_001)
  library.play("north: CANCEL 1003 -> OK")
  expiry.expire_transit(edit library.state, "b1000", library.now + periods.transit)
  page = library.send("north", "SENDS")
  expect page.starts_with("OK 1000\nb1000 missing\nb1001 reshelve\nb1002 send 1004 q1002 south\n")
  expect page.ends_with("\nb1999 send 2001 q1999 south")
}
