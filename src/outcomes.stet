// What each kind of change has to do and to leave alone, as terms for the claims on the commands,
// PULL and the expiries. Nothing here runs, or calls the code that it judges.
import ./guarantees {
  asks_for, holder, holds_ahead, is_lawful, is_not_wasted, is_promised, is_set_aside, is_valid,
  is_waiting_for, pickup_branch, place_of,
}
import ./names { Barcode, Branch, Edition, Editions, HoldId, Patron, Title }
import ./protocol { Command }
import ./state { Book, Hold, State }
import ./timing { Deadlines, Periods }

// ## What a command leaves alone

pub spec fn does_no_harm(
  before: State,
  after: State,
  command: Command,
  deadlines: Deadlines,
) -> Bool {
  adds_holds_with_cause(before, after, command)
    and ends_holds_with_cause(before, after, command)
    and changes_editions_with_cause(before, after, command)
    and starts_pickups_until(before, after, deadlines)
    and if is_valid(before) {
      restarts_moved_pickups(before, after, deadlines)
        and times_journeys(before, after, scanned_book(command), deadlines)
        and changes_branches_with_cause(before, after, command)
        and ends_promises_with_cause(before, after, command)
        and changes_status_with_cause(before, after, command)
        and unlists_books_with_cause(before, after, command)
        and match command {
          :close(closed) => only_gives_up_pickups(before, after, closed)
          else => leaves_other_books_alone(before, after, named_book(command))
        }
    }
}

// Nobody joins a line unless they asked to.
spec fn adds_holds_with_cause(before: State, after: State, command: Command) -> Bool {
  every id: HoldId {
    if after.holds.row(id) is some(hold) and not before.holds.has(id) {
      command == :hold(hold.patron, hold.title, hold.editions)
    }
  }
}

// A patron only leaves the line by canceling, or by borrowing a book that they asked for.
spec fn ends_holds_with_cause(before: State, after: State, command: Command) -> Bool {
  every id: HoldId {
    if before.holds.row(id) is some(hold) and not after.holds.has(id) {
      command == :cancel(id)
        or (command is :lend(barcode, patron)
          and patron == hold.patron
          and before.books.row(barcode) is some(book)
          and asks_for(hold, book.title, book.edition))
    }
  }
}

// A hold's editions only change by an ACCEPT that names it.
spec fn changes_editions_with_cause(before: State, after: State, command: Command) -> Bool {
  every id: HoldId {
    if before.holds.row(id) is some(was)
        and after.holds.row(id) is some(hold)
        and hold.editions != was.editions {
      command == :accept(id, hold.editions)
    }
  }
}

// No return or report takes a promised book away, and nor does anything that another patron does.
spec fn ends_promises_with_cause(before: State, after: State, command: Command) -> Bool {
  every id: HoldId, barcode: Barcode {
    if is_promised(before, id, barcode) and not is_promised(after, id, barcode) {
      match command {
        :suspend(named) | :cancel(named) => named == id
        :accept(_, _) =>
          declines(before, command, id, barcode) and after.holds.row(id)?.status == some(:waiting)
        :lend(_, patron) => before.holds.row(id)?.patron == patron
        :lost(named) | :remove(named) =>
          named == barcode and after.holds.row(id)?.status == some(:waiting)
        :close(closed) => is_promised_on_shelf(before, closed, barcode)
          and after.holds.row(id)?.status == some(:waiting)
        else => false
      }
    }
  }
}

// A hold's status only changes in these ways. So one that's waiting goes on waiting until it's
// given a book, suspended by name or ended.
spec fn changes_status_with_cause(before: State, after: State, command: Command) -> Bool {
  every id: HoldId {
    if before.holds.row(id) is some(was)
        and after.holds.row(id) is some(hold)
        and hold.status != was.status {
      match (was.status, hold.status) {
        (_, :suspended) => command == :suspend(id)
        (:suspended, :waiting) => command == :resume(id)
        (:uncollected, :waiting) => command == :resume(id)
          or (command is :hold(patron, title, _) and is_hold_on(before, id, patron, title))
        (:waiting, :ready(_, _) | :coming(_)) => true
        (:ready(book, _) | :coming(book), :waiting) => command == :lost(book)
          or command == :remove(book)
          or declines(before, command, id, book)
          or (command is :close(closed) and is_promised_on_shelf(before, closed, book))
        // A pickup's time only stops or starts again if its book or its pickup branch has moved.
        (:ready(book, _), :coming(_)) => pickup_branch(after, id) != pickup_branch(before, id)
          or (command == :take_back(book)
            and after.books.row(book)?.branch != before.books.row(book)?.branch)
        (:coming(book), :ready(_, _)) =>
          pickup_branch(after, id) != pickup_branch(before, id) or command == :take_back(book)
        else => false
      }
    }
  }
}

// Only ROUTE and REROUTE change a pickup branch.
spec fn changes_branches_with_cause(before: State, after: State, command: Command) -> Bool {
  every id: HoldId {
    if before.holds.has(id) and after.holds.has(id) and not keeps_branch(before, after, id) {
      match command {
        :route(named, _) => named == id
        :reroute(from, to) =>
          pickup_branch(before, id) == some(from) and pickup_branch(after, id) == some(to)
        else => false
      }
    }
  }
}

// The only books that change were promised on this branch's pickup shelf, and are now missing.
// Their patrons are waiting again, and no other hold changes.
pub spec fn only_gives_up_pickups(before: State, after: State, branch: Branch) -> Bool {
  identical(after, State { ..before, holds: after.holds, books: after.books })
    and every barcode: Barcode {
      if after.books.row(barcode) != before.books.row(barcode) {
        is_promised_on_shelf(before, branch, barcode) and is_lost(before, after, barcode)
      }
    }
    and requeues_for_lost_books(before, after)
}

// Whenever a pickup's time starts, the patron gets all of it.
pub spec fn starts_pickups_until(before: State, after: State, deadlines: Deadlines) -> Bool {
  every id: HoldId {
    if after.holds.row(id) is some(hold)
        and hold.status is :ready(_, until)
        and not (before.holds.row(id) is some(was)
          and hold == Hold { ..was, editions: hold.editions }) {
      until == deadlines.pickup
    }
  }
}

// A patron whose book has just reached their branch gets the whole time to go there.
spec fn restarts_moved_pickups(before: State, after: State, deadlines: Deadlines) -> Bool {
  every id: HoldId, barcode: Barcode {
    if is_promised(after, id, barcode)
        and after.books.row(barcode)?.branch == pickup_branch(after, id)
        and after.books.row(barcode)?.branch != before.books.row(barcode)?.branch {
      after.holds.row(id)?.status == some(:ready(barcode, deadlines.pickup))
    }
  }
}

// ## Rules that a command shares with an expiry or a PULL

// The pickup branch is as it was, unless an old hold that had none has taken its new book's.
pub spec fn keeps_branch(before: State, after: State, id: HoldId) -> Bool {
  if pickup_branch(before, id) is none
      and after.holds.row(id)?.status is some(:ready(barcode, _) | :coming(barcode)) {
    pickup_branch(after, id) == after.books.row(barcode)?.branch
  } else {
    pickup_branch(after, id) == pickup_branch(before, id)
  }
}

// A book that the command doesn't name is at most passed on, readdressed, or taken off a pull list
// because its hold has stopped waiting for it. So it isn't lent, lost or removed instead of going
// to the next patron, and it neither gets into a van nor out of one.
pub spec fn leaves_other_books_alone(before: State, after: State, named: Barcode?) -> Bool {
  every barcode: Barcode {
    if named != some(barcode) and after.books.row(barcode) != before.books.row(barcode) {
      before.books.row(barcode) is some(was)
        and after.books.row(barcode) is some(book)
        and book == Book { ..was, status: book.status }
        and match (was.status, book.status) {
          (:reserved(_) | :send(_, _), :reserved(_) | :send(_, _) | :reshelve) => true
          (:transit(some(_), _), :transit(_, _)) => true
          (:sought(id, _), :shelved) => not is_waiting_for(after, id, was.title, was.edition)
          else => false
        }
    }
  }
}

// Whoever's book is now missing waits again, at the same pickup branch. No other hold changes.
pub spec fn requeues_for_lost_books(before: State, after: State) -> Bool {
  every id: HoldId {
    if before.holds.row(id) is some(was)
        and was.status is :ready(barcode, _) | :coming(barcode)
        and (is_lost(before, after, barcode) or has_transit_expired(before, after, barcode)) {
      after.holds.row(id)
        == some(Hold { ..was, status: :waiting, pickup: pickup_branch(before, id) })
    } else {
      after.holds.row(id) == before.holds.row(id)
    }
  }
}

// A book only leaves PICKUPS and SENDS when staff deal with it. An expiry or a PULL has no command.
pub spec fn unlists_books_with_cause(before: State, after: State, command: Command?) -> Bool {
  every branch: Branch, barcode: Barcode {
    if is_listed(before, branch, barcode) and not is_listed(after, branch, barcode) {
      command is some(cause) and match cause {
        :take_back(named) | :lost(named) | :remove(named) => named == barcode
        :found(named, _) | :missing(named, _) | :lend(named, _) => named == barcode
        :close(closed) => is_promised_on_shelf(before, closed, barcode)
        else => false
      }
    }
  }
}

// A book gets the whole transit time when it sets out or is scanned, and nothing else moves that.
pub spec fn times_journeys(
  before: State,
  after: State,
  scanned: Barcode?,
  deadlines: Deadlines,
) -> Bool {
  every barcode: Barcode {
    if after.books.row(barcode)?.status is some(:send(_, until) | :transit(_, until)) {
      if scanned != some(barcode)
          and before.books.row(barcode)?.status is some(:send(_, was) | :transit(_, was)) {
        until == was
      } else {
        until == deadlines.transit
      }
    }
  }
}

// ## What a command does

// What's true after a command has succeeded.
pub spec fn is_done(before: State, after: State, branch: Branch, command: Command) -> Bool {
  match command {
    :hold(patron, title, editions) => any id: HoldId {
      is_in_line(before, after, id, branch, patron, title, editions)
        and can_expect_a_book(after, id)
    }
    :suspend(id) => after.holds.row(id)?.status == some(:suspended)
    :resume(id) => match before.holds.row(id)?.status {
      some(:suspended | :uncollected) => after.holds.row(id)?.status == some(:waiting)
      else => identical(after, before)
    }
    :cancel(id) => not after.holds.has(id)
    :accept(id, editions) => has_editions(after, id, editions)
      and if has_editions(before, id, editions) { identical(after, before) }
    :route(id, pickup) => pickup_branch(after, id) == some(pickup)
      and if pickup_branch(before, id) == some(pickup) { identical(after, before) }
    :reroute(from, to) => reroutes_oldest_first(before, after, from, to)
    :add(barcode, title, edition) => after.books.row(barcode) is some(book)
      and is_in_stock(book, branch, title, edition)
      and if before.books.has(barcode) { identical(after, before) } else { book.status is :shelved }
    :take_back(barcode) | :found(barcode, _) => is_scanned(before, after, branch, barcode)
      and is_dispatched(after, branch, barcode)
      and is_not_wasted(before, after, barcode)
    :lend(barcode, patron) =>
      is_scanned(before, after, branch, barcode) and is_borrowed(after, barcode, patron)
    :lost(barcode) | :missing(barcode, _) => is_lost(before, after, barcode)
    :remove(barcode) => not after.books.has(barcode)
    :close(closed) => gives_up_lowest_first(before, after, closed)
  }
}

// A new hold is waiting at the back, to be collected at this branch. If the patron had it already,
// nothing changes, except that an uncollected one waits again.
pub spec fn is_in_line(
  before: State,
  after: State,
  id: HoldId,
  branch: Branch,
  patron: Patron,
  title: Title,
  editions: Editions,
) -> Bool {
  match before.holds.row(id) {
    some(was) => was.patron == patron
      and was.title == title
      and Set.of(was.editions) == Set.of(editions)
      and if was.status is :uncollected {
        after.holds.row(id) == some(Hold { ..was, status: :waiting })
          and after.holds.differs_only_at(before.holds, id)
          and identical(after, State { ..before, holds: after.holds })
      } else {
        identical(after, before)
      }
    none => after.holds.row(id)
        == some(Hold { patron, title, editions, status: :waiting, pickup: branch })
      and every other: HoldId {
        if after.holds.has(other) { other <= id }
      }
  }
}

// The patron is waiting, or a copy is set aside for them. So books don't pass them by.
pub spec fn can_expect_a_book(state: State, id: HoldId) -> Bool {
  state.holds.row(id) is some(hold) and match hold.status {
    :waiting => true
    :ready(barcode, _) | :coming(barcode) => is_set_aside(state, id, barcode)
    :suspended | :uncollected => false
  }
}

// Their order and any repeats don't matter.
spec fn has_editions(state: State, id: HoldId, editions: Editions) -> Bool {
  state.holds.row(id) is some(hold) and Set.of(hold.editions) == Set.of(editions)
}

// The branch has this copy, on its open shelves or its pickup shelf.
spec fn is_in_stock(book: Book, branch: Branch, title: Title, edition: Edition) -> Bool {
  book.branch == branch
    and book.title == title
    and book.edition == edition
    and book.status is :shelved | :reshelve | :sought(_, _) | :reserved(_) | :send(_, _)
}

// If a book is left on the pickup shelf, then some were given up, and they all come before it.
pub spec fn gives_up_lowest_first(before: State, after: State, branch: Branch) -> Bool {
  every left: Barcode {
    if is_promised_on_shelf(after, branch, left) {
      any gone: Barcode { after.books.row(gone) != before.books.row(gone) }
        and every gone: Barcode {
          if after.books.row(gone) != before.books.row(gone) { gone < left }
        }
    }
  }
}

// If a hold isn't moved, then some were, and they're all older.
pub spec fn reroutes_oldest_first(before: State, after: State, from: Branch, to: Branch) -> Bool {
  every left: HoldId {
    if pickup_branch(before, left) == some(from) and pickup_branch(after, left) != some(to) {
      any moved: HoldId { pickup_branch(after, moved) != pickup_branch(before, moved) }
        and every moved: HoldId {
          if pickup_branch(after, moved) != pickup_branch(before, moved) { moved < left }
        }
    }
  }
}

// The book is at this branch, and has a slip that has never been printed.
spec fn is_scanned(before: State, after: State, branch: Branch, barcode: Barcode) -> Bool {
  before.books.row(barcode) is some(was)
    and after.books.row(barcode) is some(book)
    and book == Book { ..was, branch, slip: book.slip, status: book.status }
    and book.slip > before.last_slip
}

// A scanned book is reserved if its patron collects here, and in transit if they collect elsewhere.
spec fn is_dispatched(state: State, branch: Branch, barcode: Barcode) -> Bool {
  match state.books.row(barcode)?.status {
    some(:shelved) => true
    some(:reserved(id)) => pickup_branch(state, id) == some(branch)
    some(:transit(some(id), _)) => pickup_branch(state, id) != some(branch)
    else => false
  }
}

// The patron has the book, and no hold left that it would fill, so they aren't given a second.
spec fn is_borrowed(state: State, barcode: Barcode, patron: Patron) -> Bool {
  state.books.row(barcode) is some(book) and book.status is :lent and every id: HoldId {
    if state.holds.row(id) is some(hold) and hold.patron == patron {
      not asks_for(hold, book.title, book.edition)
    }
  }
}

// ## When a command is accepted

// The limits are README.md's, and not the code's constants.
pub spec fn is_acceptable(
  state: State,
  branch: Branch,
  command: Command,
  branches: [Branch],
) -> Bool {
  match command {
    :hold(patron, title, editions) => may_hold(state, patron, title, editions)
    :suspend(id) | :resume(id) | :cancel(id) | :accept(id, _) => state.holds.has(id)
    :route(id, pickup) => state.holds.has(id) and branches.has(pickup)
    :reroute(from, to) => from != to and branches.has(to)
    :add(barcode, title, edition) => match state.books.row(barcode) {
      some(book) => is_in_stock(book, branch, title, edition)
      none => state.books.size() < 2_000_000
    }
    :take_back(barcode) => state.books.has(barcode)
    :lend(barcode, patron) => may_borrow(state, branch, barcode, patron)
    :lost(barcode) | :remove(barcode) => state.books.row(barcode)?.branch == some(branch)
    :found(barcode, slip) | :missing(barcode, slip) => state.books.row(barcode) is some(book)
      and book.branch == branch
      and book.slip == slip
      and book.status is :shelved | :reshelve | :sought(_, _) | :missing | :unsent
    :close(_) => true
  }
}

// A proof can't relate the store's count of a patron's holds to the rows, so that's only tested.
pub spec fn may_hold(state: State, patron: Patron, title: Title, editions: Editions) -> Bool {
  has_room = state.holds.size() < 500_000
    and state.holds.all_by(it => it.patron).under(patron).count() < 1_000
  if any id: HoldId { is_hold_on(state, id, patron, title) } {
    every id: HoldId {
      if is_hold_on(state, id, patron, title) and state.holds.row(id) is some(hold) {
        Set.of(hold.editions) == Set.of(editions) and hold.status is not :suspended
      }
    }
  } else {
    has_room
  }
}

// The book is set aside for this patron, or else nobody is waiting for it ahead of them.
spec fn may_borrow(state: State, branch: Branch, barcode: Barcode, patron: Patron) -> Bool {
  state.books.row(barcode) is some(book) and book.branch == branch and match book.status {
    :lent => false
    :reserved(id) | :send(id, _) | :transit(some(id), _) =>
      state.holds.row(id)?.patron == some(patron)
    :shelved
      | :reshelve
      | :sought(_, _)
      | :transit(none, _)
      | :missing
      | :unsent => every other: HoldId {
        if is_waiting_for(state, other, book.title, book.edition) {
          any own: HoldId {
            own <= other
              and is_waiting_for(state, own, book.title, book.edition)
              and state.holds.row(own)?.patron == some(patron)
          }
        }
      }
  }
}

// ## Small terms

pub spec fn deadlines_from(now: Moment, periods: Periods) -> Deadlines {
  Deadlines { pickup: now + periods.pickup, transit: now + periods.transit }
}

spec fn named_book(command: Command) -> Barcode? {
  match command {
    :hold(_, _, _) | :suspend(_) | :resume(_) | :cancel(_) | :accept(_, _) => none
    :route(_, _) | :reroute(_, _) | :close(_) => none
    :add(barcode, _, _) | :lend(barcode, _) | :found(barcode, _) | :missing(barcode, _) => barcode
    :take_back(barcode) | :lost(barcode) | :remove(barcode) => barcode
  }
}

spec fn scanned_book(command: Command) -> Barcode? {
  if command is :take_back(barcode) | :found(barcode, _) { barcode } else { none }
}

// This is an ACCEPT for the hold, whose editions leave out the book's.
spec fn declines(state: State, command: Command, id: HoldId, barcode: Barcode) -> Bool {
  command is :accept(named, editions)
    and named == id
    and state.books.row(barcode) is some(book)
    and editions.size > 0
    and not editions.has(book.edition)
}

spec fn is_hold_on(state: State, id: HoldId, patron: Patron, title: Title) -> Bool {
  state.holds.row(id) is some(hold) and hold.patron == patron and hold.title == title
}

// The book is on this branch's pickup shelf, and is promised to someone.
pub spec fn is_promised_on_shelf(state: State, branch: Branch, barcode: Barcode) -> Bool {
  state.books.row(barcode) is some(book)
    and book.branch == branch
    and book.status is :reserved(_) | :send(_, _)
}

// The book is in this branch's PICKUPS or SENDS.
spec fn is_listed(state: State, branch: Branch, barcode: Barcode) -> Bool {
  state.books.row(barcode) is some(book)
    and book.branch == branch
    and book.status is :reserved(_) | :send(_, _) | :reshelve | :unsent
}

// The book is marked missing, and nothing else about it changes.
pub spec fn is_lost(before: State, after: State, barcode: Barcode) -> Bool {
  before.books.row(barcode) is some(was)
    and after.books.row(barcode) == some(Book { ..was, status: :missing })
}

// The book is lost, except that one that was still to be sent stays in SENDS.
pub spec fn has_transit_expired(before: State, after: State, barcode: Barcode) -> Bool {
  if before.books.row(barcode) is some(was) and was.status is :send(_, _) {
    after.books.row(barcode) == some(Book { ..was, status: :unsent })
  } else {
    is_lost(before, after, barcode)
  }
}

// ## What follows from the rules

// A change of branch takes nobody's hold or book, and leaves nobody uncollected.
pub proof fn a_change_of_branch_costs_nothing(
  before: State,
  after: State,
  command: Command,
  deadlines: Deadlines,
  id: HoldId,
) {
  require is_valid(before), is_valid(after), does_no_harm(before, after, command, deadlines)
  require command is :route(_, _) | :reroute(_, _), before.holds.has(id)
  claim after.holds.has(id)
  claim every barcode: Barcode {
    is_promised(after, id, barcode) == is_promised(before, id, barcode)
  }

  claim if before.holds.row(id)?.status is some(:waiting | :suspended | :uncollected) {
    after.holds.row(id)?.status == before.holds.row(id)?.status
  }

  prove every barcode: Barcode {
    if before.books.row(barcode) is some(book) and holder(book) is some(owner) {
      is_promised(before, owner, barcode) and is_promised(after, owner, barcode)
    }
  }
}

// A change of editions moves nobody in line, wakes no hold that's suspended or uncollected, and
// takes no book from a patron who still accepts it, nor changes their time to collect it.
pub proof fn a_change_of_editions_costs_nothing(
  before: State,
  after: State,
  branch: Branch,
  command: Command,
  deadlines: Deadlines,
  id: HoldId,
  title: Title,
) {
  require is_valid(before), is_lawful(before, after)
  require is_done(before, after, branch, command), does_no_harm(before, after, command, deadlines)
  require command is :accept(_, _), before.holds.has(id)
  claim after.holds.has(id) and keeps_branch(before, after, id)
  claim place_of(after, title, id) == place_of(before, title, id)
  claim if before.holds.row(id)?.status is some(:suspended | :uncollected) {
    after.holds.row(id)?.status == before.holds.row(id)?.status
  }

  claim if can_expect_a_book(before, id) { can_expect_a_book(after, id) }
  claim every barcode: Barcode {
    if is_promised(before, id, barcode)
        and before.books.row(barcode) is some(book)
        and after.holds.row(id) is some(hold)
        and asks_for(hold, book.title, book.edition) {
      some(hold.status) == before.holds.row(id)?.status
    }
  }

  // The same holds are ahead as before, so there are as many.
  was = holds_ahead(before, title, id)
  now = holds_ahead(after, title, id)
  prove every other: HoldId { now.has(other) == was.has(other) }
  pigeonhole(now.keys(), other => other, was.keys())
  pigeonhole(was.keys(), other => other, now.keys())
}
