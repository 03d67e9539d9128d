// Asks branches to look for books on their shelves, and takes their reports.
//
// A search promises nothing. A book that's found is treated like one that was returned, so it goes
// to whoever is first in line by then.
import ./books
import ./guarantees { is_lawful, is_not_wasted }
import ./names { Barcode, Branch, Edition, Editions, HoldId, Slip, Title }
import ./outcomes { does_no_harm, unlists_books_with_cause }
import ./refusal { Refusal }
import ./state { Book, State }
import ./timing { Deadlines }

const max_pull_list_size = 1_000

// A proposal to look for this book for this hold.
pub data Search { hold: HoldId, book: Barcode }

// ## Pull lists

// Proposes what to add to a branch's pull list, oldest hold first. It looks at every title that
// someone is waiting for, so the server runs it outside a change.
pub fn plan(state: State, branch: Branch, now: Moment) -> List<Search> {
  var searches = List<Search>()
  var previous: Title? = none
  while next_wanted_title(state, previous) is some(title) {
    searches.append(plan_title(state, branch, title, now))
    previous = title
  }

  searches.sort_by_int(search => search.hold)
  searches.truncate(room_on_list(state, branch))
  searches
}

// Starts each search that still makes sense, and returns whether they all did. No other branch is
// asked for those holds until `search_time` has passed.
pub fn start(
  edit state: State,
  branch: Branch,
  searches: [Search],
  now: Moment,
  search_time: Duration,
) -> Bool {
  claim if succeeds { is_lawful(old state, state) }
  claim identical(state.holds, (old state).holds)
  claim has_only_started_searches(old state, state, branch, now, now + search_time)
  claim unlists_books_with_cause(old state, state, command: none)

  var has_started_all = true
  for search in searches {
    invariant is_lawful(old state, state)
    invariant has_only_started_searches(old state, state, branch, now, now + search_time)

    if can_start(state, branch, search, now) {
      state.set_book_status(search.book, :sought(search.hold, now + search_time))
    } else {
      has_started_all = false
    }
  }

  has_started_all
}

// The only books that change were on this branch's shelves, and are now sought until `until`, for
// holds that no branch still had time to find a book for. So no search's time is ever extended.
spec fn has_only_started_searches(
  before: State,
  after: State,
  branch: Branch,
  now: Moment,
  until: Moment,
) -> Bool {
  every barcode: Barcode {
    if after.books.row(barcode) != before.books.row(barcode) {
      before.books.row(barcode) is some(was)
        and was.branch == branch
        and was.status is :shelved
        and after.books.row(barcode)?.status is some(:sought(id, _))
        and after.books.row(barcode) == some(Book { ..was, status: :sought(id, until) })
        and is_left_to(before, id, branch, now)
    }
  }
}

// Every search for this hold is at another branch, whose time is up.
spec fn is_left_to(state: State, id: HoldId, branch: Branch, now: Moment) -> Bool {
  every barcode: Barcode {
    if state.books.row(barcode) is some(book)
        and book.status is :sought(hold, until)
        and hold == id {
      book.branch != branch and until <= now
    }
  }
}

fn can_start(state: State, branch: Branch, search: Search, now: Moment) -> Bool {
  hold = state.holds.get(search.hold) else return false
  book = state.books.get(search.book) else return false
  is_match = hold.title == book.title and hold.accepts(book.edition)
  is_on_shelf = book.status is :shelved and book.branch == branch
  is_wanted = hold.status is :waiting and needs_search(state, search.hold, branch, now)
  is_match and is_on_shelf and is_wanted and room_on_list(state, branch) > 0
}

fn room_on_list(state: State, branch: Branch) -> Int {
  max_pull_list_size - state.books.count_by(it => it.pull_list, branch)
}

fn next_wanted_title(state: State, previous: Title?) -> Title? {
  var rows = state.holds.all_by(it => it.waiting).after(previous)
  (try rows.next()).value().title
}

// Pairs the holds on a title, oldest first, with the copies on this branch's shelves.
fn plan_title(state: State, branch: Branch, title: Title, now: Moment) -> List<Search> {
  var shelf = Shelf {}
  for row in state.books.all_with_key(it => it.shelf, (branch, title)) {
    shelf.add(row.key(), row.value().edition)
  }

  var searches = List<Search>()
  if shelf.is_empty() { return searches }
  for row in state.holds.all_with_key(it => it.waiting, title) {
    edition = shelf.choose_edition(row.value().editions) else continue
    if not needs_search(state, row.key(), branch, now) { continue }
    searches.push(Search { hold: row.key(), book: shelf.take_copy(edition) })
    if shelf.is_empty() or searches.size == max_pull_list_size { break }
  }

  searches
}

// A title's free copies, in order of barcode. They're kept in two ways, so that no hold has to go
// through all the copies or all the editions.
type Shelf {
  by_edition: Map<Edition, Deque<Barcode>> = Map(),
  in_order: Deque<(Barcode, Edition)> = Deque(),  // A taken copy stays until it reaches the front.
}

fn Shelf.is_empty(self) -> Bool { @by_edition.is_empty() }

fn Shelf.add(edit self, barcode: Barcode, edition: Edition) {
  @by_edition.get_or_insert(edition, Deque()).push_back(barcode)
  @in_order.push_back((barcode, edition))
}

// Of the editions that a patron accepts, returns the one with the lowest barcode.
fn Shelf.choose_edition(self, accepted: Editions) -> Edition? {
  if accepted.is_empty() { return (try @in_order.first()).1 }
  accepted.filter(it => @by_edition.has(it)).min_by(edition => @by_edition[edition][0][..])
}

fn Shelf.take_copy(edit self, edition: Edition) -> Barcode {
  barcode = @by_edition[edition].pop_front() else panic("an edition goes with its last copy")
  if @by_edition[edition].is_empty() { @by_edition.swap_remove(edition) }
  while @is_first_taken() { _ = @in_order.pop_front() }
  barcode
}

fn Shelf.is_first_taken(self) -> Bool {
  (barcode, edition) = @in_order.first() else return false
  free = @by_edition.get(edition) else return true
  free[0] != barcode
}

// A branch that doesn't answer in time keeps its search, and another branch is asked as well. If
// the search were taken back, two silent branches could pass it between them forever.
fn needs_search(state: State, id: HoldId, branch: Branch, now: Moment) -> Bool {
  claim result == is_left_to(state, id, branch, now)

  state.books.all_with_key(it => it.sought_for, id).values().all(book => {
    book.branch != branch and book.status is :sought(_, until) and until <= now
  })
}

// ## Reports

pub fn report_found(
  edit state: State,
  branch: Branch,
  barcode: Barcode,
  slip: Slip,
  deadlines: Deadlines,
) {
  claim if succeeds { is_lawful(old state, state) }
  claim if succeeds {
    does_no_harm(old state, state, :found(barcode, slip), deadlines)
  }

  claim if succeeds { is_not_wasted(old state, state, barcode) }

  check_slip(state, branch, barcode, slip)
  books.receive(edit state, branch, barcode, deadlines)
}

// The hold isn't touched, so it keeps its place, and the next branch with a copy is asked for it.
pub fn report_missing(edit state: State, branch: Branch, barcode: Barcode, slip: Slip) {
  claim if succeeds { is_lawful(old state, state) }
  claim identical(state.holds, (old state).holds)

  check_slip(state, branch, barcode, slip)
  state.set_book_status(barcode, :missing)
}

// A report counts however late it is, even if its search was called off, unless the book has been
// scanned since the slip was printed.
fn check_slip(state: State, branch: Branch, barcode: Barcode, slip: Slip) {
  book = state.book(barcode)
  is_taken = book.status is :reserved(_) | :send(_, _) | :transit(_, _) | :lent
  if slip != book.slip or is_taken { fail Refusal.stale }
  if book.branch != branch { fail Refusal.elsewhere }
}
