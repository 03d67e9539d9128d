// Decides who gets a book, and where it has to go. Every promise is made by `pass_on`.
import ./guarantees { is_lawful, is_sought, is_waiting_for }
import ./names { Barcode, Branch, Edition, HoldId, Title }
import ./state { Book, BookStatus, Hold, HoldStatus, State }
import ./timing { Deadlines }

// Returns the oldest waiting hold that accepts this edition.
pub fn first_in_line(state: State, title: Title, edition: Edition) -> HoldId? {
  claim if result is some(id) { is_waiting_for(state, id, title, edition) }
  claim every other: HoldId {
    if is_waiting_for(state, other, title, edition) { result is some(id) and id <= other }
  }

  for row in state.holds.all_with_key(it => it.waiting, title) {
    if row.value().accepts(edition) { return row.key() }
  }

  none
}

// Sets a book aside for the first patron in line. It's in hand if staff have just scanned it, and
// is otherwise where its last promise left it, on a pickup shelf or in a van.
pub fn pass_on(edit state: State, barcode: Barcode, deadlines: Deadlines, is_in_hand: Bool) {
  book = state.known_book(barcode)
  id = first_in_line(state, book.title, book.edition)
    else return state.set_book_status(barcode, unwanted_status(book, is_in_hand))

  pickup = state.pickup_branch_for(state.known_hold(id), barcode)
  set_aside(edit state, id, barcode, pickup, deadlines, is_in_hand)
  call_off_searches(edit state, id)
}

// A book that nobody is waiting for stays where it is, unless staff have it in hand to shelve.
fn unwanted_status(book: Book, is_in_hand: Bool) -> BookStatus {
  if is_in_hand { return :shelved }
  if book.status is :transit(_, until) { :transit(none, until) } else { :reshelve }
}

// Records that this hold is to collect this book at `pickup`. If the book is there, the pickup time
// starts.
pub fn set_aside(
  edit state: State,
  id: HoldId,
  barcode: Barcode,
  pickup: Branch,
  deadlines: Deadlines,
  is_in_hand: Bool,
) {
  book_status = promised_status(state.known_book(barcode), id, pickup, deadlines, is_in_hand)
  status: HoldStatus = if book_status is :reserved(_) {
    :ready(barcode, deadlines.pickup)
  } else {
    :coming(barcode)
  }

  state.holds.put(id, Hold { ..state.known_hold(id), pickup, status })
  state.set_book_status(barcode, book_status)
}

// Unless it's in hand, a book that's on its way already keeps its deadline, whoever it's for now
// and wherever it's going.
fn promised_status(
  book: Book,
  id: HoldId,
  pickup: Branch,
  deadlines: Deadlines,
  is_in_hand: Bool,
) -> BookStatus {
  if is_in_hand {
    return if book.branch == pickup { :reserved(id) } else { :transit(id, deadlines.transit) }
  }

  match book.status {
    :transit(_, until) => :transit(id, until)
    _ if book.branch == pickup => :reserved(id)
    :send(_, until) => :send(id, until)
    else => :send(id, deadlines.transit)
  }
}

// Stops a hold from waiting. If it had a book, that passes to the next patron.
pub fn step_aside(edit state: State, id: HoldId, status: HoldStatus, deadlines: Deadlines) {
  require status is :suspended | :uncollected
  claim is_lawful(old state, state)

  hold = state.known_hold(id)
  state.set_hold_status(id, status)
  call_off_searches(edit state, id)
  if hold.status is :ready(barcode, _) | :coming(barcode) {
    pass_on(edit state, barcode, deadlines, is_in_hand: false)
  }
}

// Lets go of the books that a hold no longer accepts. If one was set aside for it, that passes to
// the next patron, and the hold waits again.
pub fn release_unsuitable(edit state: State, id: HoldId, deadlines: Deadlines) {
  hold = state.known_hold(id)
  call_off_searches(edit state, id)
  if hold.status is :ready(barcode, _) | :coming(barcode)
      and not hold.accepts(state.known_book(barcode).edition) {
    state.set_hold_status(id, :waiting)
    pass_on(edit state, barcode, deadlines, is_in_hand: false)
  }
}

// Once a hold has changed, this calls off the searches for books that it's no longer waiting for.
fn call_off_searches(edit state: State, id: HoldId) {
  claim has_only_shelved_searches(old state, state, id)
  claim every barcode: Barcode {
    if is_sought(old state, id, barcode) and (old state).books.row(barcode) is some(book) {
      is_sought(state, id, barcode)
        == (state.holds.row(id) is some(hold)
          and hold.status is :waiting
          and hold.accepts(book.edition))
    }
  }

  sought = state.books.all_with_key(it => it.sought_for, id).keys()
  barcodes = sought.filter(barcode => not is_still_wanted(state, id, barcode))
  for done, barcode in barcodes {
    invariant every other: Barcode {
      is_sought(state, id, other)
        == (is_sought(old state, id, other) and not barcodes[..done].has(other))
    }

    state.set_book_status(barcode, :shelved)
  }
}

fn is_still_wanted(state: State, id: HoldId, barcode: Barcode) -> Bool {
  hold = state.known_hold(id)
  hold.status is :waiting and hold.accepts(state.known_book(barcode).edition)
}

spec fn has_only_shelved_searches(before: State, after: State, id: HoldId) -> Bool {
  identical(after, State { ..before, books: after.books }) and every barcode: Barcode {
    after.books.row(barcode) == before.books.row(barcode)
      or (before.books.row(barcode) is some(book)
        and is_sought(before, id, barcode)
        and after.books.row(barcode) == some(Book { ..book, status: :shelved }))
  }
}
