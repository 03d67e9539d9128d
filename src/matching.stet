// Decides who gets a book. Every book that's set aside for a patron goes through `pass_on`.
import ./names { Barcode, Edition, HoldId, Title }
import ./state { HoldStatus, State }

// Returns the oldest waiting hold that accepts this edition.
pub fn first_in_line(state: State, title: Title, edition: Edition) -> HoldId? {
  for row in state.holds.all_with_key(it => it.waiting, title) {
    if row.value().accepts(edition) { return row.key() }
  }

  none
}

// Sets a book aside for the first patron in line, or shelves it if nobody is waiting for it.
pub fn pass_on(edit state: State, barcode: Barcode, pickup_by: Moment) {
  book = state.known_book(barcode)
  id = first_in_line(state, book.title, book.edition)
    else return state.set_book_status(barcode, :shelved)
  call_off_searches(edit state, id)
  state.set_book_status(barcode, :reserved(id))
  state.set_hold_status(id, :ready(barcode, pickup_by))
}

// Stops a hold from waiting. If it had a book, the next patron has until `pickup_by` to collect it.
pub fn step_aside(edit state: State, id: HoldId, status: HoldStatus, pickup_by: Moment) {
  require status is :suspended | :uncollected

  hold = state.known_hold(id)
  call_off_searches(edit state, id)
  state.set_hold_status(id, status)
  if hold.status is :ready(barcode, _) { pass_on(edit state, barcode, pickup_by) }
}

fn call_off_searches(edit state: State, id: HoldId) {
  for barcode in state.books.all_with_key(it => it.sought_for, id).keys() {
    state.set_book_status(barcode, :shelved)
  }
}
