// Decides who gets a book. Every book that's set aside for a patron goes through `pass_on`.
import ./guarantees { is_lawful, is_sought, is_waiting_for }
import ./names { Barcode, Edition, HoldId, Title }
import ./state { Book, HoldStatus, State }
import ./timing { Deadlines }

// Returns the oldest waiting hold that accepts this edition.
pub fn first_in_line(state: State, title: Title, edition: Edition) -> HoldId? {
  claim if result is some(id) { is_waiting_for(state, id, title, edition) }
  claim every other: HoldId {
    if is_waiting_for(state, other, title, edition) { result is some(id) and id <= other }
  }

  for row in state.holds.all_with_key(it => it.waiting, title) {
    if row.value().accepts(edition) { return row.key() }
  }

  none
}

// Sets a book aside for the first patron in line, or shelves it if nobody is waiting for it.
pub fn pass_on(edit state: State, barcode: Barcode, deadlines: Deadlines) {
  book = state.known_book(barcode)
  id = first_in_line(state, book.title, book.edition)
    else return state.set_book_status(barcode, :shelved)
  call_off_searches(edit state, id)
  state.set_book_status(barcode, :reserved(id))
  state.set_hold_status(id, :ready(barcode, deadlines.pickup))
}

// Stops a hold from waiting. If it had a book, the next patron has the whole time to collect it.
pub fn step_aside(edit state: State, id: HoldId, status: HoldStatus, deadlines: Deadlines) {
  require status is :suspended | :uncollected
  claim is_lawful(old state, state)

  hold = state.known_hold(id)
  call_off_searches(edit state, id)
  state.set_hold_status(id, status)
  if hold.status is :ready(barcode, _) { pass_on(edit state, barcode, deadlines) }
}

fn call_off_searches(edit state: State, id: HoldId) {
  claim has_only_shelved_searches(old state, state, id)
  claim every barcode: Barcode { not is_sought(state, id, barcode) }

  barcodes = state.books.all_with_key(it => it.sought_for, id).keys()
  for done, barcode in barcodes {
    invariant every at in 0..done { not is_sought(state, id, barcodes[at]) }

    state.set_book_status(barcode, :shelved)
  }
}

spec fn has_only_shelved_searches(before: State, after: State, id: HoldId) -> Bool {
  identical(after, State { ..before, books: after.books }) and every barcode: Barcode {
    after.books.row(barcode) == before.books.row(barcode)
      or (before.books.row(barcode) is some(book)
        and is_sought(before, id, barcode)
        and after.books.row(barcode) == some(Book { ..book, status: :shelved }))
  }
}
