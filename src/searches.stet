// Asks branches to look for books on their shelves, and takes their reports.
//
// A search promises nothing. A book that's found is treated like one that was returned, so it goes
// to whoever is first in line by then.
import ./books
import ./names { Barcode, Branch, HoldId, Slip, Title }
import ./refusal { Refusal }
import ./state { State }

const max_pull_list_size = 1_000

// Adds to a branch's pull list, oldest hold first. It has the new searches to itself until `until`.
pub fn assign(edit state: State, branch: Branch, now: Moment, until: Moment) {
  room = max_pull_list_size - state.books.count_by(it => it.pull_list, branch)
  var matches = List<(HoldId, Barcode)>()
  var previous: Title? = none
  while next_wanted_title(state, previous) is some(title) {
    matches.append(match_title(state, branch, title, now))
    previous = title
  }

  matches.sort()
  for (id, barcode) in matches.first_items(room) {
    state.set_book_status(barcode, :sought(id, until))
  }
}

fn next_wanted_title(state: State, previous: Title?) -> Title? {
  var rows = state.holds.all_by(it => it.waiting).after(previous)
  (try rows.next()).value().title
}

// Pairs the holds on a title, oldest first, with the copies on this branch's shelves.
fn match_title(state: State, branch: Branch, title: Title, now: Moment) -> List<(HoldId, Barcode)> {
  var shelf = state.books.all_with_key(it => it.shelf, (branch, title)).to_list()
  var matches = List<(HoldId, Barcode)>()
  for row in state.holds.all_with_key(it => it.waiting, title) {
    if shelf.is_empty() { break }
    hold = row.value()
    at = shelf.find_where(((_, book)) => hold.accepts(book.edition)) else continue
    if needs_search(state, row.key(), branch, now) { matches.push((row.key(), shelf.remove(at).0)) }
  }

  matches
}

// A branch that doesn't answer in time keeps its search, and another branch is asked as well. If
// the search were taken back, two silent branches could pass it between them forever.
fn needs_search(state: State, id: HoldId, branch: Branch, now: Moment) -> Bool {
  state.books.all_with_key(it => it.sought_for, id).values().all(book => {
    book.branch != branch and book.status is :sought(_, until) and until <= now
  })
}

// ## Reports

pub fn report_found(
  edit state: State,
  branch: Branch,
  barcode: Barcode,
  slip: Slip,
  pickup_by: Moment,
) {
  check_slip(state, branch, barcode, slip)
  books.receive(edit state, branch, barcode, pickup_by)
}

// The hold isn't touched, so it keeps its place, and the next branch with a copy is asked for it.
pub fn report_missing(edit state: State, branch: Branch, barcode: Barcode, slip: Slip) {
  check_slip(state, branch, barcode, slip)
  state.set_book_status(barcode, :missing)
}

// A report counts however late it is, even if its search was called off, unless the book has been
// scanned since the slip was printed.
fn check_slip(state: State, branch: Branch, barcode: Barcode, slip: Slip) {
  book = state.book(barcode)
  if slip != book.slip or book.status is :reserved(_) | :lent { fail Refusal.stale }
  if book.branch != branch { fail Refusal.elsewhere }
}
