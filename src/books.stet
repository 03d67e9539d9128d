// What a branch does with a book at its desk.
import ./guarantees { holder, is_lawful, is_not_wasted, is_promised, is_valid, is_waiting_for }
import ./holds
import ./matching
import ./names { Barcode, Branch, Edition, HoldId, Patron, Title }
import ./outcomes { does_no_harm, is_done }
import ./refusal { Refusal }
import ./state { Book, BookStatus, State, max_books }
import ./timing { Deadlines }

// Records a book on this branch's shelves. Adding one that it has in stock changes nothing. Any
// other known book has to be returned, so that a repeated ADD can't undo a loan or a move.
pub fn add(edit state: State, branch: Branch, barcode: Barcode, title: Title, edition: Edition) {
  claim if succeeds { is_lawful(old state, state) }

  if state.books.get(barcode) is some(book) {
    if book.title != title or book.edition != edition { fail Refusal.exists }
    if book.branch != branch { fail Refusal.elsewhere }
    if book.status is :transit(_, _) { fail Refusal.transit }
    if book.status is :lent { fail Refusal.lent }
    if book.status is :missing | :unsent { fail Refusal.missing }
    return
  }

  if state.books.size() >= max_books { fail Refusal.full }
  slip = state.new_slip()
  state.books.insert(barcode, Book { title, edition, branch, slip })
}

// Takes in a book that this branch's staff have in their hands, wherever it was thought to be.
pub fn receive(edit state: State, branch: Branch, barcode: Barcode, deadlines: Deadlines) {
  claim if succeeds { is_lawful(old state, state) }
  claim if succeeds {
    does_no_harm(old state, state, :take_back(barcode), deadlines)
  }

  claim if succeeds and is_valid(old state) {
    is_done(old state, state, branch, :take_back(barcode))
  }

  claim succeeds == (old state).books.has(barcode)
  claim if succeeds { is_not_wasted(old state, state, barcode) }

  book = state.book(barcode)
  slip = state.new_slip()

  // Scanning a book where it's ready already buys its patron no more time.
  if book.status is :reserved(_) and book.branch == branch {
    return state.books.put(barcode, Book { ..book, slip })
  }

  scanned = Book { ..book, branch, slip }
  if book.promised_to() is some(id) {
    // The promise stands. Its branch is read before the book moves, or an old hold's would follow.
    pickup = state.pickup_branch_for(state.known_hold(id), barcode)
    state.books.put(barcode, scanned)
    matching.set_aside(edit state, id, barcode, pickup, deadlines, is_in_hand: true)
  } else {
    state.books.put(barcode, scanned)
    matching.pass_on(edit state, barcode, deadlines, is_in_hand: true)
  }
}

// Lends a book to the patron that it's set aside for, or to one who took it off the shelf and
// wouldn't be jumping the line. That ends their hold, if it accepts this edition.
pub fn lend(
  edit state: State,
  branch: Branch,
  barcode: Barcode,
  patron: Patron,
  deadlines: Deadlines,
) {
  claim if succeeds { is_lawful(old state, state) }
  claim if succeeds {
    does_no_harm(old state, state, :lend(barcode, patron), deadlines)
  }

  claim if succeeds and is_valid(old state) {
    is_done(old state, state, branch, :lend(barcode, patron))
  }

  // Only its own patron can borrow a promised book, and they always can, at its branch.
  claim every id: HoldId {
    if is_valid(old state) and is_promised(old state, id, barcode) {
      succeeds
        == ((old state).holds.row(id)?.patron == patron
          and (old state).books.row(barcode)?.branch == branch)
    }
  }

  // Whoever borrows any other book is first among those who are waiting for it.
  claim every other: HoldId {
    if succeeds
        and (old state).books.row(barcode) is some(lent)
        and holder(lent) is none
        and is_waiting_for(old state, other, lent.title, lent.edition) {
      any own: HoldId {
        own <= other
          and is_waiting_for(old state, own, lent.title, lent.edition)
          and (old state).holds.row(own)?.patron == patron
      }
    }
  }

  book = state.book_at(branch, barcode)
  own_hold = holds.find_accepting(state, patron, book.title, book.edition)
  if book.status is :lent { fail Refusal.lent }
  if book.promised_to() is some(id) {
    if own_hold != some(id) { fail Refusal.promised }
    state.set_hold_status(id, :waiting)  // so that ending the hold doesn't pass this book on
  } else {
    first = matching.first_in_line(state, book.title, book.edition)
    if first is not none and first != own_hold { fail Refusal.wanted }
  }

  slip = state.new_slip()
  state.books.put(barcode, Book { ..book, slip, status: :lent })
  spec lent = state.books.row(barcode)
  if own_hold is some(id) { holds.end(edit state, id, deadlines) }

  // Ending the hold passes on the book that was set aside for it, and never this one.
  prove if is_valid(old state) { state.books.row(barcode) == lent }
}

// Records that a book isn't where it should be.
pub fn lose(edit state: State, branch: Branch, barcode: Barcode) {
  claim if succeeds { is_lawful(old state, state) }

  _ = state.book_at(branch, barcode)
  mark_missing(edit state, barcode, :missing)
}

// If the book was promised, its patron waits again at the same place.
pub fn mark_missing(edit state: State, barcode: Barcode, status: BookStatus) {
  require status is :missing | :unsent

  if state.known_book(barcode).promised_to() is some(id) { state.set_hold_status(id, :waiting) }
  state.set_book_status(barcode, status)
}

pub fn remove(edit state: State, branch: Branch, barcode: Barcode) {
  claim if succeeds { is_lawful(old state, state) }

  lose(edit state, branch, barcode)
  state.books.remove(barcode)
}
