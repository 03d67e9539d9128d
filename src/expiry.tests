// What's left after a transit expires. The loops need a server, so they're tested in
// scenes/deadlines.tests and scenes/outages.tests.
import ./helpers { Library, periods, with_a_book_to_send }

// The time to send n1, whose slip is 2, has run out.
fn with_an_unsent_book() -> Library {
  var library = with_a_book_to_send()
  library.now += periods.transit
  expire_transit(edit library.state, "n1", library.now)
  library
}

test "a book that wasn't sent in time stays listed, and is otherwise treated as missing" {
  var library = with_an_unsent_book()
  library.play("""
    north: ADD n1 dune paper -> ERR missing
    north: PULL -> OK 0
    north: PICKUPS -> OK 0
    north: LEND n1 cat -> ERR wanted
    north: MISSING n1 1 -> ERR stale
    south: LOST n1 -> ERR elsewhere
    south: SENDS -> OK 0
    north: SENDS -> OK 1, n1 missing
    north: SENDS n1 -> OK 0
    """)
}

test "a book that wasn't sent in time leaves the list when staff deal with it" {
  var library = with_an_unsent_book()
  library.play(
    each(
      "south: RETURN n1 -> OK reserved 2 bob",
      "north: FOUND n1 2 -> OK transit 2 bob south",
      "north: LEND n1 bob -> OK",
      "north: MISSING n1 2 -> OK",
      "north: LOST n1 -> OK",
      "north: REMOVE n1 -> OK",
    )
  )
  library.play("north: SENDS -> OK 0")
}
