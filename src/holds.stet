// What patrons do with their holds.
import ./names { Editions, HoldId, Patron, Title }
import ./refusal { Refusal }
import ./state { Hold, State, max_holds, max_holds_per_patron }

// Adds a hold to the end of the title's line. If the patron has the same hold already, as after a
// lost reply, this returns that one.
pub fn place(edit state: State, patron: Patron, title: Title, editions: Editions) -> HoldId {
  if state.holds.find(it => it.patron, (patron, title)) is some((id, hold)) {
    if Set.of(hold.editions) != Set.of(editions) { fail Refusal.exists }
    return id
  }

  if state.holds.size() >= max_holds { fail Refusal.full }
  patron_holds = state.holds.all_by(it => it.patron).under(patron).count()
  if patron_holds >= max_holds_per_patron { fail Refusal.many }

  state.last_hold += 1
  state.holds.insert(state.last_hold, Hold { patron, title, editions })
  state.last_hold
}

pub fn suspend(edit state: State, id: HoldId) {
  _ = state.hold(id)
  state.set_hold_status(id, :suspended)
}

pub fn resume(edit state: State, id: HoldId) {
  if state.hold(id).status is :suspended { state.set_hold_status(id, :waiting) }
}

// Nothing is kept of a hold that has ended, so there's no record of who read what.
pub fn end(edit state: State, id: HoldId) {
  _ = state.hold(id)
  state.holds.remove(id)
}

// The oldest hold on a title has place 1. Older holds count whatever their status, so that a place
// never gets worse.
pub fn place_in_line(state: State, title: Title, id: HoldId) -> Int {
  state.holds.all_by(it => it.line).under(title).before((title, id)).count() + 1
}
