// Acts on the deadlines of transits and pickups. Overdue transits always go first, since their
// patrons have to be waiting again before a copy is set aside or lent.
import tasks
import server/jobs
import server/rules
import ./books
import ./guarantees { is_lawful, is_not_wasted, is_overdue, is_promised, is_valid }
import ./matching
import ./names { Barcode, HoldId }
import ./outcomes {
  deadlines_from, has_transit_expired, keeps_branch, leaves_other_books_alone,
  requeues_for_lost_books, times_journeys, unlists_books_with_cause,
}
import ./state { State, database }
import ./timing { Periods }

const max_transits_at_once = 20  // When memory is short, the store only takes a small change.
const max_pickups_at_once = 256  // They're saved together.
const max_sleep = 1s             // A sleep doesn't notice a jump of the clock, or a new pickup.

// ## Background loops, which run until the server stops

pub fn watch_transits() {
  jobs.when_due(
    database,
    state => state.books.times(it => it.transit_ends),
    // allow(slow-guard): it only looks up one book, to check that it's overdue.
    (state, tx, barcode) => { expire_transit(edit state, barcode, tx.now) },
  )
}

// This can't use `jobs.when_due`, whose steps have no way to wait for the transits.
pub fn watch_pickups(periods: Periods) {
  var sleep = 0s
  while tasks.sleep(sleep) is :woke {
    tasks.isolated(() => catch_up_on_pickups(periods)) catch failure {
      if not tasks.is_canceled() { Log.line("can't expire a pickup: {failure}") }
      sleep = max_sleep
      continue
    }

    sleep = time_to_sleep(database.state(), Clock.now())
  }
}

fn time_to_sleep(state: State, now: Moment) -> Duration {
  var ready = state.holds.all_by(it => it.pickup_ends)
  first = ready.next() else return max_sleep
  :ready(_, until) = first.value().status else panic("only a ready hold has a pickup")
  min(until - now, max_sleep)
}

// ## Catching up, which saves the expiries that are due

// Makes a change at a moment when no transit is overdue. Any that are get expired first, in changes
// of their own, which stand even if this one is refused.
pub inline fn change_when_caught_up<T: Copy + Owned, E: Copy + Owned>(
  change: pure fn(edit State, Moment) -> T fails E,
) -> T {
  loop {
    outcome = database.change(rules.no_caller(), (state, tx) => {
      if not has_overdue_transit(state, tx.now) { return some(change(edit state, tx.now)) }
      tx.allow_when_full()  // or a full store would refuse even the requests that make room
      expire_overdue_transits(edit state, tx.now)
      none
    })

    if outcome is some(value) { return value }
  }
}

fn has_overdue_transit(state: State, now: Moment) -> Bool {
  claim result == any barcode: Barcode { is_overdue(state, barcode, now) }

  var overdue = state.books.all_by(it => it.transit_ends.index).through(now)
  overdue.next() is not none
}

// Expires the pickups that are most overdue, each in its own change. The next patron's time counts
// from now, so they lose none of it if the server has been down.
fn catch_up_on_pickups(periods: Periods) {
  ids = overdue_pickups(database.state(), Clock.now())
  if ids.is_empty() { return }

  // Otherwise the first pickups would do the catching up, and later ones would overtake them.
  change_when_caught_up((_, _) => {})
  tasks.each_index(ids.size, at => change_when_caught_up((state, now) => {
    // A request may have come first.
    if state.holds.get(ids[at])?.status is some(:ready(_, until)) and until <= now {
      // allow(slow-guard): it only looks up one hold, to check that it's overdue.
      expire_pickup(edit state, ids[at], now, periods)
    }
  }))
}

fn overdue_pickups(state: State, now: Moment) -> List<HoldId> {
  state.holds.all_by(it => it.pickup_ends).through(now).limit(max_pickups_at_once).keys()
}

// ## Expiries, which edit the State within one change

// Expires the transits that are most overdue. If there are many, it leaves some for another call.
fn expire_overdue_transits(edit state: State, now: Moment) {
  claim is_lawful(old state, state)
  claim if is_valid(old state) { only_expires_overdue(old state, state, now) }
  claim unlists_books_with_cause(old state, state, command: none)

  overdue = state.books.all_by(it => it.transit_ends.index).through(now)
  barcodes = overdue.limit(max_transits_at_once).keys()
  for barcode in barcodes {
    invariant is_lawful(old state, state)
    invariant if is_valid(old state) { only_expires_overdue(old state, state, now) }
    invariant unlists_books_with_cause(old state, state, command: none)

    // allow(slow-guard): it only looks up one book, to check that it's overdue.
    expire_transit(edit state, barcode, now)
  }
}

// The only books that change were overdue, and are now missing. Their patrons are waiting again.
spec fn only_expires_overdue(before: State, after: State, now: Moment) -> Bool {
  requeues_for_lost_books(before, after) and every barcode: Barcode {
    if after.books.row(barcode) != before.books.row(barcode) {
      is_overdue(before, barcode, now) and has_transit_expired(before, after, barcode)
    }
  }
}

// Marks a book missing that hasn't arrived in time. If it was never sent, SENDS goes on listing it.
pub fn expire_transit(edit state: State, barcode: Barcode, now: Moment) {
  require state.books.get(barcode) is some(book)
    and book.status is :send(_, until) | :transit(_, until)
    and until <= now
  claim is_lawful(old state, state)
  claim has_transit_expired(old state, state, barcode)
  claim state.books.differs_only_at((old state).books, barcode)
  claim if is_valid(old state) { requeues_for_lost_books(old state, state) }
  claim unlists_books_with_cause(old state, state, command: none)

  is_unsent = state.known_book(barcode).status is :send(_, _)
  books.mark_missing(edit state, barcode, if is_unsent { :unsent } else { :missing })
}

// Ends a pickup that's overdue. The hold stops waiting, or the book would come straight back to it.
pub fn expire_pickup(edit state: State, id: HoldId, now: Moment, periods: Periods) {
  require state.holds.get(id) is some(hold) and hold.status is :ready(_, until) and until <= now
  claim if succeeds { is_lawful(old state, state) }
  claim every other: HoldId { state.holds.has(other) == (old state).holds.has(other) }
  claim every other: HoldId {
    state.holds.row(other)?.editions == (old state).holds.row(other)?.editions
  }

  claim state.holds.row(id)?.status == some(:uncollected)
  claim if is_valid(old state) { leaves_other_books_alone(old state, state, named: none) }
  claim if is_valid(old state) { unlists_books_with_cause(old state, state, command: none) }
  claim every barcode: Barcode {
    if is_promised(old state, id, barcode) {
      not is_promised(state, id, barcode) and is_not_wasted(old state, state, barcode)
    }
  }

  // No other hold changes, except one that's given this book, and if it's here, the whole time.
  claim every other: HoldId {
    if other != id and state.holds.row(other) != (old state).holds.row(other) {
      (old state).holds.row(other)?.status == some(:waiting)
        and match state.holds.row(other)?.status {
          some(:ready(barcode, until)) =>
            is_promised(old state, id, barcode) and until == now + periods.pickup
          some(:coming(barcode)) => is_promised(old state, id, barcode)
          else => false
        }
    }
  }

  claim if is_valid(old state) {
    times_journeys(old state, state, scanned: none, deadlines_from(now, periods))
      and every other: HoldId { keeps_branch(old state, state, other) }
  }

  matching.step_aside(edit state, id, :uncollected, periods.starting(now))
}
