// Proves that PLACE, which anyone may ask, doesn't give away who is reading what. Nothing calls
// this.
import ./guarantees { place_of }
import ./names { HoldId }
import ./queries
import ./refusal { Refusal }
import ./state { State }

type Outcome = replied(Text) | refused(Refusal)

fn outcome_of(state: State, id: HoldId) -> Outcome {
  :replied(queries.place(state, id) catch refusal { return :refused(refusal) })
}

// All that a stranger may learn from a hold's number: whether it has been used or has ended, the
// hold's status and place, and if it has a book, where and by when to collect it.
spec fn look_alike(one: State, other: State, id: HoldId) -> Bool {
  match (one.holds.row(id), other.holds.row(id)) {
    (none, none) => (id <= one.last_hold) == (id <= other.last_hold)
    (some(a), some(b)) => place_of(one, a.title, id) == place_of(other, b.title, id)
      and match (a.status, b.status) {
        (:ready(a_book, a_until), :ready(b_book, b_until)) =>
          a_until == b_until and one.books.row(a_book)?.branch == other.books.row(b_book)?.branch
        (:coming(_), :coming(_)) => a.pickup == b.pickup
        else => a.status == b.status
      }
    else => false
  }
}

// Two libraries that look alike give the same reply or refusal, whatever their patrons, titles,
// editions and barcodes are.
pub fn place_tells_nothing_else(one: State, other: State, id: HoldId) -> ProofOnly<Bool>
    fails nothing {
  claim result

  first = outcome_of(one, id)
  second = outcome_of(other, id)
  proof_only(if look_alike(one, other, id) { first == second })
}
