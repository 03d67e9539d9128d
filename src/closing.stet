// CLOSE, which gives up the books that are promised on a closed branch's pickup shelf.
import ./books
import ./guarantees { is_lawful, is_set_aside, is_valid }
import ./names { Barcode, Branch, HoldId, Patron }
import ./outcomes {
  does_no_harm, gives_up_lowest_first, is_lost, is_promised_on_shelf, only_gives_up_pickups,
}
import ./state { State }
import ./timing { Deadlines }

const max_given_up = 1_000  // in one CLOSE

// A book that was set aside, and whom it was for.
pub data Pickup { barcode: Barcode, hold: HoldId, patron: Patron }

// Marks the first of those books missing, and returns them in order of barcode.
pub fn give_up_pickups(edit state: State, branch: Branch) -> List<Pickup> {
  claim succeeds
  claim is_lawful(old state, state)
  claim every deadlines: Deadlines { does_no_harm(old state, state, :close(branch), deadlines) }
  claim gives_up_lowest_first(old state, state, branch)
  claim if succeeds { lists_changed_books(old state, state, result) }

  // It only leaves a promised book on the shelf if it has taken README.md's limit.
  claim if succeeds {
    result.size <= 1_000 and every barcode: Barcode {
      if is_promised_on_shelf(state, branch, barcode) { result.size == 1_000 }
    }
  }

  barcodes = state.books.all_with_key(it => it.promised_on_shelf, branch).limit(max_given_up).keys()
  pickups = barcodes.map(barcode => pickup_of(state, barcode))
  for done, barcode in barcodes {
    invariant is_lawful(old state, state)
    invariant if is_valid(old state) { only_gives_up_pickups(old state, state, branch) }
    invariant every deadlines: Deadlines {
      does_no_harm(old state, state, :close(branch), deadlines)
    }

    invariant every at in 0..done { is_lost(old state, state, barcodes[at]) }
    invariant every other: Barcode {
      if not barcodes[..done].has(other) { state.books.row(other) == (old state).books.row(other) }
    }

    books.lose(edit state, branch, barcode)
  }

  pickups
}

// The list has just the books that changed, in order of barcode, each with its own hold and patron.
spec fn lists_changed_books(before: State, after: State, pickups: [Pickup]) -> Bool {
  every barcode: Barcode {
    (after.books.row(barcode) != before.books.row(barcode))
      == any pickup in pickups { pickup.barcode == barcode }
  }
    and every pickup in pickups {
      is_set_aside(before, pickup.hold, pickup.barcode)
        and before.holds.row(pickup.hold)?.patron == some(pickup.patron)
    }
    and every at in 1..pickups.size { pickups[at - 1].barcode < pickups[at].barcode }
}

fn pickup_of(state: State, barcode: Barcode) -> Pickup {
  hold = state.known_book(barcode).promised_to() else panic("the book isn't set aside")
  Pickup { barcode, hold, patron: state.known_hold(hold).patron }
}
