// What patrons do with their holds.
import ./guarantees { asks_for, holds_ahead, is_lawful, is_valid, place_of }
import ./matching
import ./names { Branch, Edition, Editions, HoldId, Patron, Title }
import ./outcomes { can_expect_a_book, does_no_harm, is_in_line, may_hold }
import ./refusal { Refusal }
import ./state { Hold, State, max_holds, max_holds_per_patron }
import ./timing { Deadlines }

// Adds a hold to the end of the title's line, to be collected at this branch. If the patron has the
// same hold already, as after a lost reply, this returns that one, which keeps its pickup branch
// and waits again if it was uncollected.
pub fn place(
  edit state: State,
  branch: Branch,
  patron: Patron,
  title: Title,
  editions: Editions,
) -> HoldId {
  claim if succeeds { is_lawful(old state, state) }
  claim succeeds == may_hold(old state, patron, title, editions)
  claim if succeeds and is_valid(old state) {
    is_in_line(old state, state, result, branch, patron, title, editions)
      and can_expect_a_book(state, result)
  }

  if state.holds.find(it => it.patron, (patron, title)) is some((id, hold)) {
    if Set.of(hold.editions) != Set.of(editions) { fail Refusal.exists }
    if hold.status is :suspended { fail Refusal.suspended }
    resume(edit state, id)
    return id
  }

  if state.holds.size() >= max_holds { fail Refusal.full }
  patron_holds = state.holds.all_by(it => it.patron).under(patron).count()
  if patron_holds >= max_holds_per_patron { fail Refusal.many }

  state.last_hold += 1
  state.holds.insert(state.last_hold, Hold { patron, title, editions, pickup: branch })
  state.last_hold
}

// Returns the patron's hold that a book of this title and edition would fill.
pub fn find_accepting(state: State, patron: Patron, title: Title, edition: Edition) -> HoldId? {
  claim every id: HoldId {
    (result == some(id))
      == (state.holds.row(id) is some(hold)
        and hold.patron == patron
        and asks_for(hold, title, edition))
  }

  (id, hold) = try state.holds.find(it => it.patron, (patron, title))
  if hold.accepts(edition) { id } else { none }
}

pub fn suspend(edit state: State, id: HoldId, deadlines: Deadlines) {
  claim if succeeds { is_lawful(old state, state) }
  claim if succeeds { does_no_harm(old state, state, :suspend(id), deadlines) }

  _ = state.hold(id)
  matching.step_aside(edit state, id, :suspended, deadlines)
}

pub fn resume(edit state: State, id: HoldId) {
  claim if succeeds { is_lawful(old state, state) }

  if state.hold(id).status is :suspended | :uncollected { state.set_hold_status(id, :waiting) }
}

// Replaces the editions that a hold accepts. It keeps any book or search that still suits it.
pub fn change_editions(edit state: State, id: HoldId, editions: Editions, deadlines: Deadlines) {
  claim if succeeds { is_lawful(old state, state) }
  claim if succeeds {
    does_no_harm(old state, state, :accept(id, editions), deadlines)
  }

  hold = state.hold(id)
  if Set.of(hold.editions) == Set.of(editions) { return }
  state.holds.put(id, Hold { ..hold, editions })
  matching.release_unsuitable(edit state, id, deadlines)

  // This makes `is_lawful` quick to prove.
  prove if is_valid(old state) { is_valid(state) }
}

// Nothing is kept of a hold that has ended, so there's no record of who read what.
pub fn end(edit state: State, id: HoldId, deadlines: Deadlines) {
  claim if succeeds { is_lawful(old state, state) }
  claim if succeeds { does_no_harm(old state, state, :cancel(id), deadlines) }
  claim if succeeds { not state.holds.has(id) }

  suspend(edit state, id, deadlines)
  state.holds.remove(id)
}

// The oldest hold on a title has place 1. Older holds count whatever their status, so that a place
// never gets worse.
pub fn place_in_line(state: State, title: Title, id: HoldId) -> Int {
  claim result == place_of(state, title, id)

  ahead = state.holds.all_with_key(it => it.line, title).before(id)

  // The walk has just the older holds on this title, so it counts the same.
  spec older = holds_ahead(state, title, id)
  prove ahead.plan.is_exact and not ahead.plan.is_limited
  prove every other: HoldId { ahead.plan.rows.get(other) == older.get(other) }
  prove ahead.plan.rows == older
  prove ahead.plan.rows.size() == older.size()
  ahead.count() + 1
}
