// The stored data.
import server/saved_state
import server/store
import ./guarantees { is_lawful, is_valid, passes_nobody_overdue }
import ./names { Barcode, Branch, Edition, Editions, HoldId, Patron, Slip, Title }
import ./refusal { Refusal }

pub const max_books = 2_000_000
pub const max_holds = 500_000
pub const max_holds_per_patron = 1_000

pub type HoldStatus =
  | waiting
  | suspended    // Books pass it by, but it keeps its place.
  | uncollected  // The same, because the patron missed a pickup.
  | ready(book: Barcode, until: Moment)
  | coming(book: Barcode)  // Its book has yet to reach the pickup branch.

// A patron's request for a title. Its place in line comes from its id, which never changes.
pub data Hold {
  patron: Patron,
  title: Title,
  editions: Editions,
  status: HoldStatus = :waiting,
  // Old data has none, so read it through `State.pickup_branch` or `State.pickup_branch_for`.
  pickup: Branch? = none,
}

pub fn Hold.accepts(self, edition: Edition) -> Bool {
  @editions.is_empty() or @editions.has(edition)
}

pub data HoldIndexes {
  patron: store.Index<(Patron, Title)>,
  line: store.Index<Title>,
  waiting: store.Index<Title>,
  pickup_ends: store.Index<Moment>,
  // A ready hold is found by its book instead, since an old one has no `pickup`.
  bound_for: store.Index<Branch>,
}

pub HoldIndexes is store.Indexes<HoldId, Hold> {
  fn add_keys(edit self, _id: HoldId, hold: Hold) {
    @patron.add_unique((hold.patron, hold.title))
    @line.add(hold.title)
    if hold.status is :waiting { @waiting.add(hold.title) }
    if hold.status is :ready(_, until) { @pickup_ends.add(until) }
    if hold.status is not :ready(_, _) and hold.pickup is some(branch) { @bound_for.add(branch) }
  }
}

pub type BookStatus =
  | shelved
  // It's on a pull list. After `until`, other branches are asked too.
  | sought(hold: HoldId, until: Moment)
  | reserved(HoldId)  // It's on the pickup shelf, at its patron's pickup branch.
  // It's on a pickup shelf, but is wanted at another branch. It's `unsent` after `until`.
  | send(hold: HoldId, until: Moment)
  // It's in a van until it's scanned, whether or not it's still wanted. It's missing after `until`.
  | transit(hold: HoldId?, until: Moment)
  | lent
  | missing
  | reshelve  // It's still on the pickup shelf, and isn't sought or promised until it's scanned.
  | unsent    // It's missing because it wasn't sent in time, so it may still be on that shelf.

// One physical copy. It belongs to the branch that last had it.
pub data Book {
  title: Title,
  edition: Edition,
  branch: Branch,
  slip: Slip,
  status: BookStatus = :shelved,
}

pub fn Book.promised_to(self) -> HoldId? {
  match @status {
    :reserved(id) | :send(id, _) => id
    :transit(id, _) => id
    :shelved | :sought(_, _) | :lent | :missing | :reshelve | :unsent => none
  }
}

pub data BookIndexes {
  shelf: store.Index<(Branch, Title)>,
  pull_list: store.Index<Branch>,
  sought_for: store.Index<HoldId>,
  reserved: store.Index<Branch>,           // for PICKUPS: what's ready on the pickup shelf
  to_scan: store.Index<Branch>,            // for SENDS: what staff should take off that shelf
  promised_on_shelf: store.Index<Branch>,  // for CLOSE: what's reserved there or to be sent
  transit_ends: store.Due,
}

pub BookIndexes is store.Indexes<Barcode, Book> {
  fn add_keys(edit self, _barcode: Barcode, book: Book) {
    match book.status {
      :shelved => @shelf.add((book.branch, book.title))
      :sought(id, _) => {
        @pull_list.add(book.branch)
        @sought_for.add(id)
      }
      :reserved(_) => {
        @reserved.add(book.branch)
        @promised_on_shelf.add(book.branch)
      }
      :send(_, until) => {
        @to_scan.add(book.branch)
        @promised_on_shelf.add(book.branch)
        @transit_ends.add(until)
      }
      :transit(_, until) => @transit_ends.add(until)
      :reshelve | :unsent => @to_scan.add(book.branch)
      :lent | :missing => {}
    }
  }
}

pub data State {
  holds: store.Table<HoldId, Hold, store.InMemory, HoldIndexes> = store.Table(),
  books: store.Table<Barcode, Book, store.InMemory, BookIndexes> = store.Table(),
  last_hold: HoldId = 0,
  last_slip: Slip = 0,
}

pub State is store.Tables

pub const database = saved_state.Database<State>.new()

pub State is saved_state.Stored {
  // Every change to the State is proved to meet these, so they need no test at run time.
  fn rules(before: State, after: State, edit tx: saved_state.Tx) {
    proved require is_lawful(before, after)
    proved require if is_valid(before) { passes_nobody_overdue(before, after, tx.now) }
  }
}

// Looks up a hold that a client named.
pub fn State.hold(self, id: HoldId) -> Hold {
  @holds.get(id) else fail if 1 <= id <= @last_hold { Refusal.ended } else { Refusal.unknown }
}

// Looks up a hold whose id came from the State.
pub fn State.known_hold(self, id: HoldId) -> Hold {
  @holds.get(id) else panic("a hold has vanished")
}

// Where a hold would collect this book. One that was saved before there were pickup branches takes
// that of its first book.
pub fn State.pickup_branch_for(self, hold: Hold, barcode: Barcode) -> Branch {
  hold.pickup else @known_book(barcode).branch
}

// This is only none for an old hold that has yet to get a book.
pub fn State.pickup_branch(self, hold: Hold) -> Branch? {
  if hold.status is :ready(barcode, _) { @pickup_branch_for(hold, barcode) } else { hold.pickup }
}

// This saves the pickup branch too, so that an old hold doesn't lose it along with its book.
pub fn State.set_hold_status(edit self, id: HoldId, take status: HoldStatus) {
  hold = @known_hold(id)
  @holds.put(id, Hold { ..hold, status, pickup: @pickup_branch(hold) })
}

// Looks up a book that a client named.
pub fn State.book(self, barcode: Barcode) -> Book { @books.get(barcode) else fail Refusal.unknown }

// A branch has no say over another branch's books.
pub fn State.book_at(self, branch: Branch, barcode: Barcode) -> Book {
  book = @book(barcode)
  if book.branch != branch { fail Refusal.elsewhere }
  book
}

// Looks up a book whose barcode came from the State.
pub fn State.known_book(self, barcode: Barcode) -> Book {
  @books.get(barcode) else panic("a book has vanished")
}

pub fn State.set_book_status(edit self, barcode: Barcode, take status: BookStatus) {
  @books.put(barcode, Book { ..@known_book(barcode), status })
}

pub fn State.new_slip(edit self) -> Slip {
  @last_slip += 1
  @last_slip
}
