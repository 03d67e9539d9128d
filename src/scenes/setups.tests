// The situations that scenes in several files begin from.
import ./server { send }

// Ann and then Bob wait for a title, of which north and south each have a copy.
pub fn line_up_for_dune(ann_at: Str = "north", bob_at: Str = "north") {
  expect send("north", "ADD n1 dune paper") == "OK"
  expect send("south", "ADD s1 dune paper") == "OK"
  expect send(ann_at, "HOLD ann dune") == "OK 1"
  expect send(bob_at, "HOLD bob dune") == "OK 2"
}

// Ann's book is in transit, Bob's is ready, and Cat is waiting.
pub fn start_a_transit_and_a_pickup() {
  line_up_for_dune()
  expect send("north", "HOLD cat dune") == "OK 3"
  expect send("south", "RETURN s1") == "OK transit 1 ann north"
  expect send("north", "RETURN n1") == "OK reserved 2 bob"
}

// The three places, once both the transit and the pickup have run out.
pub const ann_is_served: List<Text> = ["OK ready 1", "OK uncollected 2", "OK waiting 3"]

// North has set n1 aside for Ann and n2 for Cat, and Bob is behind Ann.
pub fn fill_north_pickup_shelf() {
  line_up_for_dune()
  expect send("north", "ADD n2 emma paper") == "OK"
  expect send("north", "HOLD cat emma") == "OK 3"
  expect send("north", "RETURN n2") == "OK reserved 3 cat"
  expect send("north", "RETURN n1") == "OK reserved 1 ann"
}

// The replies to a CLOSE and a REROUTE of that branch, and the three places after the CLOSE.
pub const north_given_up = "OK 2\nn1 1 ann\nn2 3 cat"
pub const north_rerouted = "OK 3\n1 ann\n2 bob\n3 cat"
pub const all_waiting: List<Text> = ["OK waiting 1", "OK waiting 2", "OK waiting 1"]
