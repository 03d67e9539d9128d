// What a command has to do and to leave alone, as terms for the claims on `commands.run`. Nothing
// here runs, or calls the code that it judges.
import ./names { Barcode, Editions, HoldId, Patron, Title }
import ./protocol { Command }
import ./state { Book, Hold, State }

// ## What it leaves alone

// A hold's status only changes in these ways. So one that's waiting goes on waiting until it's
// given a book, suspended by name or ended.
pub spec fn changes_status_with_cause(before: State, after: State, command: Command) -> Bool {
  every id: HoldId {
    if before.holds.row(id) is some(was)
        and after.holds.row(id) is some(hold)
        and hold.status != was.status {
      match (was.status, hold.status) {
        (_, :suspended) => command == :suspend(id)
        (:suspended | :uncollected, :waiting) => command == :resume(id)
        (:waiting, :ready(_, _)) => true
        (:ready(book, _), :waiting) => command == :lost(book) or command == :remove(book)
        // A pickup's time only starts again if its book has moved.
        (:ready(book, _), :ready(_, _)) => command == :take_back(book)
          and after.books.row(book)?.branch != before.books.row(book)?.branch
        else => false
      }
    }
  }
}

// A book that the command doesn't name is at most passed on, or taken off a pull list because its
// hold has stopped waiting. So it isn't lent, lost or removed instead of going to the next patron.
pub spec fn leaves_other_books_alone(before: State, after: State, command: Command) -> Bool {
  every barcode: Barcode {
    if named_book(command) != some(barcode)
        and after.books.row(barcode) != before.books.row(barcode) {
      before.books.row(barcode) is some(was)
        and after.books.row(barcode) is some(book)
        and book == Book { ..was, status: book.status }
        and match (was.status, book.status) {
          (:reserved(_), :reserved(_) | :shelved) => true
          (:sought(id, _), :shelved) => after.holds.row(id)?.status != some(:waiting)
          else => false
        }
    }
  }
}

spec fn named_book(command: Command) -> Barcode? {
  match command {
    :hold(_, _, _) | :suspend(_) | :resume(_) | :cancel(_) => none
    :add(barcode, _, _) | :lend(barcode, _) | :found(barcode, _) | :missing(barcode, _) => barcode
    :take_back(barcode) | :lost(barcode) | :remove(barcode) => barcode
  }
}

// ## What it does

// Whenever a pickup's time starts, the patron gets all of it.
pub spec fn starts_pickups_until(before: State, after: State, pickup_by: Moment) -> Bool {
  every id: HoldId {
    if after.holds.row(id) is some(hold)
        and hold.status is :ready(_, until)
        and before.holds.row(id) != some(hold) {
      until == pickup_by
    }
  }
}

// A HOLD is only refused at one of README.md's limits, or if it differs from the patron's hold on
// that title. A proof can't relate the count of a patron's holds to the rows, so that's only
// tested.
pub spec fn may_hold(state: State, patron: Patron, title: Title, editions: Editions) -> Bool {
  state.holds.size() < 500_000
    and state.holds.all_by(it => it.patron).under(patron).count() < 1_000
    and every id: HoldId {
      if state.holds.row(id) is some(hold) and hold.patron == patron and hold.title == title {
        hold.editions == editions
      }
    }
}

// Either the patron had this hold already and nothing changes, or it's waiting at the back.
pub spec fn is_in_line(
  before: State,
  after: State,
  id: HoldId,
  patron: Patron,
  title: Title,
  editions: Editions,
) -> Bool {
  match before.holds.row(id) {
    some(was) => was.patron == patron
      and was.title == title
      and Set.of(was.editions) == Set.of(editions)
      and identical(after, before)
    none => after.holds.row(id) == some(Hold { patron, title, editions, status: :waiting })
      and every other: HoldId {
        if after.holds.has(other) { other <= id }
      }
  }
}

// What's true after a command has succeeded.
pub spec fn is_done(before: State, after: State, command: Command) -> Bool {
  match command {
    :hold(patron, title, editions) => any id: HoldId {
      is_in_line(before, after, id, patron, title, editions)
    }
    :suspend(id) => after.holds.row(id)?.status == some(:suspended)
    :resume(id) => match before.holds.row(id)?.status {
      some(:suspended | :uncollected) => after.holds.row(id)?.status == some(:waiting)
      else => identical(after, before)
    }
    :cancel(id) => not after.holds.has(id)
    else => true
  }
}

// The commands that mustn't be refused.
pub spec fn is_acceptable(state: State, command: Command) -> Bool {
  match command {
    :hold(patron, title, editions) => may_hold(state, patron, title, editions)
    :suspend(id) | :resume(id) | :cancel(id) => state.holds.has(id)
    else => false
  }
}
