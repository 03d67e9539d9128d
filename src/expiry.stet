// Acts on deadlines. Overdue transits always go first, since their patrons have to be waiting again
// before a copy is set aside or lent.
import tasks
import server/jobs
import server/rules
import ./books
import ./holds
import ./names { HoldId }
import ./state { State, database }
import ./timing { Periods }

const max_pickups_at_once = 256  // They're saved together.
const max_sleep = 1s             // A sleep doesn't notice a jump of the clock, or a new pickup.

// Makes a change at a moment when no transit is overdue. Any that are get expired first, in changes
// of their own, which stand even if this one is refused.
pub inline fn change_when_caught_up<T: Copy + Owned, E: Copy + Owned>(
  change: pure fn(edit State, Moment) -> T fails E,
) -> T {
  loop {
    outcome = database.change(rules.no_caller(), (state, tx) => {
      if not books.has_overdue_transit(state, tx.now) { return some(change(edit state, tx.now)) }
      tx.allow_when_full()  // or a full store would refuse even the requests that make room
      books.expire_overdue_transits(edit state, tx.now)
      none
    })

    if outcome is some(value) { return value }
  }
}

pub fn expire_transits() {
  jobs.when_due(
    database,
    state => state.books.times(it => it.transit_ends),
    // allow(slow-guard): it only looks up one book, to check that it's overdue.
    (state, tx, barcode) => { books.expire_transit(edit state, barcode, tx.now) },
  )
}

// This can't use `jobs.when_due`, whose steps have no way to wait for the transits.
pub fn expire_pickups(periods: Periods) {
  var sleep = 0s
  while tasks.sleep(sleep) is :woke {
    tasks.isolated(() => expire_overdue_pickups(periods)) catch failure {
      if not tasks.is_canceled() { Log.line("can't expire a pickup: {failure}") }
      sleep = max_sleep
      continue
    }

    sleep = time_to_sleep(database.state(), Clock.now())
  }
}

// The next patron's time counts from now, so they lose none of it if the server has been down.
fn expire_overdue_pickups(periods: Periods) {
  ids = overdue_pickups(database.state(), Clock.now())
  if ids.is_empty() { return }

  // Otherwise the first pickups would do the catching up, and later ones would overtake them.
  change_when_caught_up((_, _) => {})
  tasks.each_index(ids.size, at => change_when_caught_up((state, now) => {
    // A request may have come first.
    if state.holds.get(ids[at])?.status is some(:ready(_, until)) and until <= now {
      // allow(slow-guard): it only looks up one hold, to check that it's overdue.
      holds.expire_pickup(edit state, ids[at], now, periods)
    }
  }))
}

fn overdue_pickups(state: State, now: Moment) -> List<HoldId> {
  state.holds.all_by(it => it.pickup_ends).through(now).limit(max_pickups_at_once).keys()
}

fn time_to_sleep(state: State, now: Moment) -> Duration {
  var ready = state.holds.all_by(it => it.pickup_ends)
  first = ready.next() else return max_sleep
  :ready(_, until) = first.value().status else panic("only a ready hold has a pickup")
  min(until - now, max_sleep)
}
