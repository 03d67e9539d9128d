// Carries out a command, and words its reply. A command edits a draft of the State, which is
// discarded if it's refused.
import ./books
import ./holds
import ./names { Branch }
import ./protocol { Command }
import ./queries
import ./state { State }

// How long a patron has to collect a book.
pub data Periods { pickup: Duration }

pub fn run(
  edit state: State,
  branch: Branch,
  command: Command,
  now: Moment,
  periods: Periods,
) -> Text {
  pickup_by = now + periods.pickup
  match command {
    :hold(patron, title, editions) => "OK {holds.place(edit state, patron, title, editions)}"
    :suspend(id) => {
      holds.suspend(edit state, id, pickup_by)
      queries.place(state, id)
    }
    :resume(id) => {
      holds.resume(edit state, id)
      queries.place(state, id)
    }
    :cancel(id) => {
      holds.end(edit state, id, pickup_by)
      "OK"
    }
    :add(barcode, title, edition) => {
      books.add(edit state, branch, barcode, title, edition)
      "OK"
    }
    :take_back(barcode) => {
      books.receive(edit state, branch, barcode, pickup_by)
      queries.destination(state, barcode)
    }
    :lend(barcode, patron) => {
      books.lend(edit state, branch, barcode, patron, pickup_by)
      "OK"
    }
  }
}
