// Carries out a command, and words its reply. A command edits a draft of the State, which is
// discarded if it's refused.
import ./books
import ./guarantees { asks_for, is_promised, is_valid }
import ./holds
import ./names { Barcode, Branch, HoldId }
import ./outcomes
import ./protocol { Command }
import ./queries
import ./searches
import ./state { State }

pub data Periods {
  pickup: Duration,  // How long a patron has to collect a book.
  search: Duration,  // How long a branch has to find one before another is asked.
}

pub fn run(
  edit state: State,
  branch: Branch,
  command: Command,
  now: Moment,
  periods: Periods,
) -> Text {
  // A patron only leaves the line by canceling, or by borrowing a book that they asked for.
  claim every id: HoldId {
    if succeeds and (old state).holds.row(id) is some(hold) and not state.holds.has(id) {
      command == :cancel(id)
        or (command is :lend(barcode, patron)
          and patron == hold.patron
          and (old state).books.row(barcode) is some(book)
          and asks_for(hold, book.title, book.edition))
    }
  }

  // No return or report takes a promised book away, and nor does anything that another patron does.
  claim every id: HoldId, barcode: Barcode {
    if succeeds
        and is_valid(old state)
        and is_promised(old state, id, barcode)
        and not is_promised(state, id, barcode) {
      match command {
        :suspend(named) | :cancel(named) => named == id
        :lend(_, patron) => (old state).holds.row(id)?.patron == patron
        :lost(named) | :remove(named) =>
          named == barcode and state.holds.row(id)?.status == some(:waiting)
        else => false
      }
    }
  }

  claim if succeeds and is_valid(old state) {
    outcomes.changes_status_with_cause(old state, state, command)
  }

  claim if succeeds and is_valid(old state) {
    outcomes.leaves_other_books_alone(old state, state, command)
  }

  claim if succeeds {
    outcomes.starts_pickups_until(old state, state, now + periods.pickup)
  }

  claim if is_valid(old state) and outcomes.is_acceptable(old state, command) { succeeds }
  claim if succeeds and is_valid(old state) { outcomes.is_done(old state, state, command) }

  pickup_by = now + periods.pickup
  match command {
    :hold(patron, title, editions) => "OK {holds.place(edit state, patron, title, editions)}"
    :suspend(id) => {
      holds.suspend(edit state, id, pickup_by)
      queries.place(state, id)
    }
    :resume(id) => {
      holds.resume(edit state, id)
      queries.place(state, id)
    }
    :cancel(id) => {
      holds.end(edit state, id, pickup_by)
      "OK"
    }
    :add(barcode, title, edition) => {
      books.add(edit state, branch, barcode, title, edition)
      "OK"
    }
    :take_back(barcode) => {
      books.receive(edit state, branch, barcode, pickup_by)
      queries.destination(state, barcode)
    }
    :lend(barcode, patron) => {
      books.lend(edit state, branch, barcode, patron, pickup_by)
      "OK"
    }
    :lost(barcode) => {
      books.lose(edit state, branch, barcode)
      "OK"
    }
    :remove(barcode) => {
      books.remove(edit state, branch, barcode)
      "OK"
    }
    :found(barcode, slip) => {
      searches.report_found(edit state, branch, barcode, slip, pickup_by)
      queries.destination(state, barcode)
    }
    :missing(barcode, slip) => {
      searches.report_missing(edit state, branch, barcode, slip)
      "OK"
    }
  }
}
