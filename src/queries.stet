// Answers the requests that change nothing.
import ./holds
import ./names { Barcode, HoldId, Patron }
import ./protocol { Query }
import ./state { BookStatus, Hold, State }

pub fn run(state: State, query: Query) -> Text {
  match query {
    :holds(patron) => listing(patron_holds(state, patron))
    :book(barcode) => {
      book = state.book(barcode)
      "OK {book.title} {book.edition} {book.branch} {describe(state, book.status)}"
    }
  }
}

// Anyone may ask this, so it names neither the patron nor the title.
pub fn place(state: State, id: HoldId) -> Text { "OK {standing(state, id, state.hold(id))}" }

fn standing(state: State, id: HoldId, hold: Hold) -> Text {
  number = holds.place_in_line(state, hold.title, id)
  match hold.status {
    :waiting => "waiting {number}"
    :suspended => "suspended {number}"
    :ready(barcode, until) => {
      book = state.books.get(barcode) else panic("a ready hold has a book")
      "ready {number} {book.branch} {until}"
    }
  }
}

// Tells staff where to put the book that they've just scanned.
pub fn destination(state: State, barcode: Barcode) -> Text {
  "OK {describe(state, state.book(barcode).status)}"
}

fn describe(state: State, status: BookStatus) -> Text {
  match status {
    :shelved => "shelved"
    :reserved(id) => {
      hold = state.holds.get(id) else panic("a reserved book has a hold")
      "reserved {id} {hold.patron}"
    }
    :lent => "lent"
  }
}

fn patron_holds(state: State, patron: Patron) -> List<Text> {
  rows = state.holds.all_by(it => it.patron).under(patron).to_list()
  rows.map(((id, hold)) => "{id} {hold.title} {standing(state, id, hold)}")
}

fn listing(lines: [Text]) -> Text {
  var reply = "OK {lines.size}"
  for line in lines { reply.add("\n{line}") }
  reply
}
