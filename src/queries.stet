// Answers the requests that change nothing.
import server/store
import ./closing { Pickup }
import ./holds
import ./names { Barcode, Branch, HoldId, Patron }
import ./protocol { Query }
import ./state { BookIndexes, BookStatus, Hold, State }

const max_page_size = 1_000

pub fn run(state: State, branch: Branch, query: Query) -> Text {
  match query {
    :holds(patron) => listing(patron_holds(state, patron))
    :pickups(after) => listing(book_page(state, it => it.reserved, branch, after))
    :sends(after) => listing(book_page(state, it => it.to_scan, branch, after))
    :route(id) => if state.pickup_branch(state.hold(id)) is some(name) { "OK {name}" } else { "OK" }
    :editions(id) => editions(state.hold(id))
    :book(barcode) => {
      book = state.book(barcode)
      "OK {book.title} {book.edition} {book.branch} {describe(state, book.status)}"
    }
  }
}

// Anyone may ask this, so it names neither the patron nor the title.
pub fn place(state: State, id: HoldId) -> Text { "OK {standing(state, id, state.hold(id))}" }

fn standing(state: State, id: HoldId, hold: Hold) -> Text {
  number = holds.place_in_line(state, hold.title, id)
  match hold.status {
    :waiting => "waiting {number}"
    :suspended => "suspended {number}"
    :uncollected => "uncollected {number}"
    :ready(barcode, until) => "ready {number} {state.known_book(barcode).branch} {until}"
    :coming(_) => "coming {number} {bound_for(state, hold)}"
  }
}

fn bound_for(state: State, hold: Hold) -> Branch {
  state.pickup_branch(hold) else panic("a coming hold has no pickup branch")
}

// A hold keeps its editions as they were typed, so they may be out of order or repeated.
fn editions(hold: Hold) -> Text {
  var reply = "OK"
  for edition in Set.of(hold.editions).keys().sorted() { reply.add(" {edition}") }
  reply
}

// Tells staff where to put the book that they've just scanned.
pub fn destination(state: State, barcode: Barcode) -> Text {
  "OK {describe(state, state.book(barcode).status)}"
}

fn describe(state: State, status: BookStatus) -> Text {
  match status {
    :shelved => "shelved"
    :reshelve => "reshelve"
    :sought(_, _) => "sought"
    :reserved(id) => "reserved {id} {state.known_hold(id).patron}"
    :send(id, _) => "send {label(state, id)}"
    :transit(some(id), _) => "transit {label(state, id)}"
    :transit(none, _) => "transit"
    :lent => "lent"
    :missing | :unsent => "missing"
  }
}

// Says whom a book is for, and where it has to go.
fn label(state: State, id: HoldId) -> Text {
  hold = state.known_hold(id)
  "{id} {hold.patron} {bound_for(state, hold)}"
}

fn patron_holds(state: State, patron: Patron) -> List<Text> {
  rows = state.holds.all_by(it => it.patron).under(patron).to_list()
  rows.map(((id, hold)) => "{id} {hold.title} {standing(state, id, hold)}")
}

// Lists the books that a branch has been asked for and hasn't reported on, in order of barcode.
pub fn pull_list(state: State, branch: Branch) -> Text {
  rows = state.books.all_with_key(it => it.pull_list, branch).to_list()
  listing(rows.map(((barcode, book)) => "{barcode} {book.slip} {book.title} {book.edition}"))
}

// Lists a page of the books that an index has for this branch, in order of barcode.
fn book_page(
  state: State,
  index: pure fn(BookIndexes) -> store.Index<Branch>,
  branch: Branch,
  after: Barcode?,
) -> List<Text> {
  rows = state.books.all_with_key(index, branch).after(after).limit(max_page_size)
  rows.to_list().map(((barcode, book)) => "{barcode} {describe(state, book.status)}")
}

// Tells staff whose books a CLOSE gave up.
pub fn given_up(lost: [Pickup]) -> Text {
  listing(lost.map(pickup => "{pickup.barcode} {pickup.hold} {pickup.patron}"))
}

// Tells staff whose holds a REROUTE moved.
pub fn rerouted(state: State, ids: [HoldId]) -> Text {
  listing(ids.map(id => "{id} {state.known_hold(id).patron}"))
}

fn listing(lines: [Text]) -> Text {
  var reply = "OK {lines.size}"
  for line in lines { reply.add("\n{line}") }
  reply
}
