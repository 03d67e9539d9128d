// What patrons do with their holds.
import ./names { Editions, HoldId, Patron, Title }
import ./refusal { Refusal }
import ./state { Hold, State, max_holds }

// Adds a hold to the end of the title's line. If the patron has the same hold already, as after a
// lost reply, this returns that one.
pub fn place(edit state: State, patron: Patron, title: Title, editions: Editions) -> HoldId {
  if state.holds.find(it => it.patron, (patron, title)) is some((id, hold)) {
    if Set.of(hold.editions) != Set.of(editions) { fail Refusal.exists }
    return id
  }

  if state.holds.size() >= max_holds { fail Refusal.full }
  state.last_hold += 1
  state.holds.insert(state.last_hold, Hold { patron, title, editions })
  state.last_hold
}

// The oldest hold on a title has place 1.
pub fn place_in_line(state: State, title: Title, id: HoldId) -> Int {
  state.holds.all_by(it => it.line).under(title).before((title, id)).count() + 1
}
