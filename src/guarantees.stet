// The rules in NOTES.md, as terms for claims. Nothing here runs, or calls the code that it judges.
import ./names { Barcode, Branch, Edition, HoldId, Title }
import ./state { Book, Hold, State }

// ## One state

// This is what the hold's patron is told.
pub spec fn is_promised(state: State, id: HoldId, barcode: Barcode) -> Bool {
  state.holds.row(id) is some(hold)
    and hold.status is :ready(book, _) | :coming(book)
    and book == barcode
}

// This is what the book's branch is told.
pub spec fn is_set_aside(state: State, id: HoldId, barcode: Barcode) -> Bool {
  state.books.row(barcode) is some(book) and holder(book) == some(id)
}

pub spec fn holder(book: Book) -> HoldId? {
  if book.status is :reserved(id) | :send(id, _) | :transit(some(id), _) { id } else { none }
}

// Where the patron collects. A hold from before there were pickup branches has that of its book.
pub spec fn pickup_branch(state: State, id: HoldId) -> Branch? {
  hold = try state.holds.row(id)
  if hold.pickup is none and hold.status is :ready(barcode, _) {
    state.books.row(barcode)?.branch
  } else {
    hold.pickup
  }
}

pub spec fn asks_for(hold: Hold, title: Title, edition: Edition) -> Bool {
  hold.title == title and (hold.editions.size == 0 or hold.editions.has(edition))
}

pub spec fn is_waiting_for(state: State, id: HoldId, title: Title, edition: Edition) -> Bool {
  state.holds.row(id) is some(hold) and hold.status is :waiting and asks_for(hold, title, edition)
}

// The book is on a pull list for this hold.
pub spec fn is_sought(state: State, id: HoldId, barcode: Barcode) -> Bool {
  state.books.row(barcode) is some(book) and book.status is :sought(hold, _) and hold == id
}

// One more than the number of older holds on the title. The store counts no further than 2^50.
pub spec fn place_of(state: State, title: Title, id: HoldId) -> Int {
  1 + min(holds_ahead(state, title, id).size(), 1 << 50)
}

pub spec fn holds_ahead(state: State, title: Title, id: HoldId) -> SpecMap<HoldId, Hold> {
  state.holds.contents().filter((other, hold) => hold.title == title and other < id)
}

pub spec fn is_valid(state: State) -> Bool {
  has_valid_promises(state)
    and has_valid_routes(state)
    and has_valid_searches(state)
    and has_valid_numbers(state)
}

// A hold and its book name each other, and the book is one that was asked for.
spec fn has_valid_promises(state: State) -> Bool {
  every id: HoldId, barcode: Barcode {
    is_promised(state, id, barcode) == is_set_aside(state, id, barcode)
      and if is_promised(state, id, barcode) {
        state.holds.row(id) is some(hold)
          and state.books.row(barcode) is some(book)
          and asks_for(hold, book.title, book.edition)
      }
  }
}

// A hold that has a book has a pickup branch. It's ready exactly when the book is there, and isn't
// in a van.
spec fn has_valid_routes(state: State) -> Bool {
  every id: HoldId, barcode: Barcode {
    if is_promised(state, id, barcode)
        and state.holds.row(id) is some(hold)
        and state.books.row(barcode) is some(book) {
      match (hold.status, book.status) {
        (:ready(_, _), :reserved(_)) => hold.pickup is none or hold.pickup == some(book.branch)
        (:coming(_), :send(_, _)) => hold.pickup is some(pickup) and pickup != book.branch
        (:coming(_), :transit(_, _)) => hold.pickup is not none
        else => false
      }
    }
  }
}

// A book is only sought for a hold that's still waiting and accepts it, and no branch is asked for
// two books for one hold.
spec fn has_valid_searches(state: State) -> Bool {
  every id: HoldId, barcode: Barcode {
    if is_sought(state, id, barcode) {
      state.books.row(barcode) is some(book)
        and is_waiting_for(state, id, book.title, book.edition)
        and every other: Barcode {
          if other != barcode and is_sought(state, id, other) {
            state.books.row(other)?.branch != some(book.branch)
          }
        }
    }
  }
}

// The counters cover every number that's in use, so the next one is above them all.
spec fn has_valid_numbers(state: State) -> Bool {
  state.last_hold >= 0
    and every id: HoldId {
      if state.holds.has(id) { 1 <= id <= state.last_hold }
    }
    and every barcode: Barcode {
      if state.books.row(barcode) is some(book) { book.slip <= state.last_slip }
    }
}

pub proof fn a_new_library_is_valid() { claim is_valid(State {}) }

pub proof fn a_copy_is_promised_to_one_patron(
  state: State,
  barcode: Barcode,
  first: HoldId,
  second: HoldId,
) {
  require is_valid(state), is_promised(state, first, barcode), is_promised(state, second, barcode)
  claim first == second
}

pub proof fn a_hold_is_filled_by_one_copy(
  state: State,
  id: HoldId,
  first: Barcode,
  second: Barcode,
) {
  require is_valid(state), is_set_aside(state, id, first), is_set_aside(state, id, second)
  claim first == second
}

pub proof fn a_ready_book_can_be_collected(state: State, id: HoldId, barcode: Barcode) {
  require is_valid(state), state.holds.row(id)?.status is some(:ready(book, _)) and book == barcode
  claim state.books.row(barcode) is some(book)
    and pickup_branch(state, id) == some(book.branch)
    and book.status == :reserved(id)
}

// ## One change

// What every change to the State has to meet.
pub spec fn is_lawful(before: State, after: State) -> Bool {
  if is_valid(before) {
    is_valid(after)
      and fills_no_hold_twice(before, after)
      and keeps_order(before, after)
      and never_reuses_a_slip(before, after)
      and passes_nobody_over(before, after)
      and passes_freed_books_on(before, after)
  }
}

// A hold that has a book isn't given another.
pub spec fn fills_no_hold_twice(before: State, after: State) -> Bool {
  every id: HoldId, first: Barcode, second: Barcode {
    if is_promised(before, id, first) and is_promised(after, id, second) { first == second }
  }
}

// A hold keeps its number, patron and title. A new one gets a number above all those ever used,
// so it can't cut in, and one that has ended never comes back.
pub spec fn keeps_order(before: State, after: State) -> Bool {
  before.last_hold <= after.last_hold and every id: HoldId {
    if after.holds.row(id) is some(hold) {
      match before.holds.row(id) {
        some(was) => hold.patron == was.patron and hold.title == was.title
        none => before.last_hold < id <= after.last_hold
      }
    }
  }
}

// A book's new slip is above all those ever used, so a report that's stale stays stale.
pub spec fn never_reuses_a_slip(before: State, after: State) -> Bool {
  before.last_slip <= after.last_slip and every barcode: Barcode {
    if after.books.row(barcode) is some(book) {
      before.books.row(barcode)?.slip == some(book.slip) or book.slip > before.last_slip
    }
  }
}

// A book is only promised to a hold that was waiting, and no older one was or is waiting for it.
pub spec fn passes_nobody_over(before: State, after: State) -> Bool {
  every id: HoldId, barcode: Barcode {
    if is_promised(after, id, barcode) and not is_promised(before, id, barcode) {
      after.books.row(barcode) is some(book)
        and is_waiting_for(before, id, book.title, book.edition)
        and every older: HoldId {
          if older < id {
            not is_waiting_for(before, older, book.title, book.edition)
              and not is_waiting_for(after, older, book.title, book.edition)
          }
        }
    }
  }
}

// However a promise ends, its book goes to the next patron, unless it's lent, lost or removed.
pub spec fn passes_freed_books_on(before: State, after: State) -> Bool {
  every id: HoldId, barcode: Barcode {
    if is_promised(before, id, barcode)
        and not is_promised(after, id, barcode)
        and after.books.row(barcode) is some(book)
        and book.status is not :lent | :missing | :unsent {
      is_not_wasted(before, after, barcode)
    }
  }
}

// If anyone was waiting for this book, it's now promised, and isn't left on the shelf.
pub spec fn is_not_wasted(before: State, after: State, barcode: Barcode) -> Bool {
  after.books.row(barcode) is some(book) and every id: HoldId {
    if is_waiting_for(before, id, book.title, book.edition) { holder(book) is not none }
  }
}

// Whatever happens, nobody is told a worse place than they were before.
pub proof fn a_place_never_gets_worse(before: State, after: State, title: Title, id: HoldId) {
  require is_valid(before), is_lawful(before, after), before.holds.has(id)
  claim place_of(after, title, id) <= place_of(before, title, id)

  was = holds_ahead(before, title, id)
  now = holds_ahead(after, title, id)

  // Whoever is ahead now was ahead before, so there can't be more of them.
  prove every other: HoldId {
    if now.has(other) { was.has(other) }
  }

  pigeonhole(now.keys(), other => other, was.keys())
}

// ## One change, at a given time

pub spec fn is_overdue(state: State, barcode: Barcode, now: Moment) -> Bool {
  state.books.row(barcode)?.status is some(:send(_, until) | :transit(_, until)) and until <= now
}

// The hold accepts this edition, and the book that it was promised hasn't arrived in time.
spec fn is_overdue_for(
  state: State,
  id: HoldId,
  title: Title,
  edition: Edition,
  now: Moment,
) -> Bool {
  state.holds.row(id) is some(hold)
    and asks_for(hold, title, edition)
    and hold.status is :coming(barcode)
    and is_overdue(state, barcode, now)
}

// A patron whose book is overdue counts as waiting, even if the server has yet to notice. So no
// copy that they'd accept is newly promised to a later hold, or lent out of turn.
pub spec fn passes_nobody_overdue(before: State, after: State, now: Moment) -> Bool {
  every late: HoldId, barcode: Barcode {
    if after.books.row(barcode) is some(book)
        and is_overdue_for(before, late, book.title, book.edition, now) {
      every id: HoldId {
        if is_promised(after, id, barcode) and not is_promised(before, id, barcode) { id <= late }
      }
        and if book.status is :lent and before.books.row(barcode)?.status != some(:lent) {
          any filled: HoldId {
            before.holds.row(filled) is some(hold)
              and asks_for(hold, book.title, book.edition)
              and not after.holds.has(filled)
              and (filled <= late
                or (is_promised(before, filled, barcode)
                  and not is_overdue_for(before, filled, book.title, book.edition, now)))
          }
        }
    }
  }
}
