// Changes where patrons collect their books.
import ./guarantees { is_lawful, is_promised, is_valid, pickup_branch }
import ./matching
import ./names { Barcode, Branch, HoldId }
import ./outcomes { does_no_harm, reroutes_oldest_first }
import ./state { Hold, State }
import ./timing { Deadlines }

const max_rerouted = 1_000  // in one REROUTE

// Changes where a hold is collected. If it has a book, it keeps it.
pub fn route(edit state: State, id: HoldId, pickup: Branch, deadlines: Deadlines) {
  claim if succeeds { is_lawful(old state, state) }
  claim if succeeds {
    does_no_harm(old state, state, :route(id, pickup), deadlines)
  }

  hold = state.hold(id)
  if state.pickup_branch(hold) == pickup { return }
  if hold.status is :ready(barcode, _) | :coming(barcode) {
    matching.set_aside(edit state, id, barcode, pickup, deadlines, is_in_hand: false)
  } else {
    state.holds.put(id, Hold { ..hold, pickup })
  }
}

// Routes a branch's oldest holds to another, and returns them in order.
pub fn reroute(edit state: State, from: Branch, to: Branch, deadlines: Deadlines) -> List<HoldId> {
  claim if is_valid(old state) { succeeds }
  claim if succeeds { is_lawful(old state, state) }
  claim if succeeds {
    does_no_harm(old state, state, :reroute(from, to), deadlines)
  }

  // The list has just the holds that moved.
  claim if succeeds and is_valid(old state) and from != to {
    are_oldest_at(old state, from, result)
      and reroutes_oldest_first(old state, state, from, to)
      and every id: HoldId {
        pickup_branch(state, id)
          == if result.has(id) { some(to) } else { pickup_branch(old state, id) }
      }
  }

  ids = oldest_at(state, from)
  for done, id in ids {
    // No promise is made or ended, which makes the next line quick to prove.
    invariant every hold: HoldId, barcode: Barcode {
      is_promised(state, hold, barcode) == is_promised(old state, hold, barcode)
    }

    invariant is_lawful(old state, state)
    invariant does_no_harm(old state, state, :reroute(from, to), deadlines)
    invariant if is_valid(old state) { has_only_routed(old state, state, ids[..done], to) }

    route(edit state, id, to, deadlines)
  }

  // The first hold shows that some have moved, which makes `reroutes_oldest_first` quick to prove.
  prove if is_valid(old state) and from != to and ids.size > 0 {
    pickup_branch(state, ids[0]) != pickup_branch(old state, ids[0])
  }

  ids
}

// These holds are now for `to`, and the others are as they were. So are the other holds' books.
spec fn has_only_routed(before: State, after: State, ids: [HoldId], to: Branch) -> Bool {
  every id: HoldId {
    if ids.has(id) {
      pickup_branch(after, id) == some(to)
    } else {
      after.holds.row(id) == before.holds.row(id) and every barcode: Barcode {
        if is_promised(before, id, barcode) {
          after.books.row(barcode) == before.books.row(barcode)
        }
      }
    }
  }
}

// These are the branch's oldest holds, in order. One is only left out at README.md's limit.
spec fn are_oldest_at(state: State, pickup: Branch, ids: [HoldId]) -> Bool {
  ids.size <= 1_000
    and every at in 1..ids.size { ids[at - 1] < ids[at] }
    and every id in ids { pickup_branch(state, id) == some(pickup) }
    and every left: HoldId {
      if pickup_branch(state, left) == some(pickup) and not ids.has(left) {
        ids.size == 1_000 and every id in ids { id < left }
      }
    }
}

// Ready holds are found by their books, so this goes through all of the branch's pickups.
fn oldest_at(state: State, pickup: Branch) -> List<HoldId> {
  claim if is_valid(state) { are_oldest_at(state, pickup, result) }

  unready = state.holds.all_with_key(it => it.bound_for, pickup).limit(max_rerouted).keys()
  ready = ready_at(state, pickup)
  prove every id in unready { pickup_branch(state, id) == some(pickup) }
  lowest_of(unready, ready)
}

// Returns the holds whose books are reserved at this branch.
fn ready_at(state: State, branch: Branch) -> List<HoldId> {
  claim if is_valid(state) {
    every id: HoldId {
      result.has(id)
        == (pickup_branch(state, id) == some(branch)
          and state.holds.row(id)?.status is some(:ready(_, _)))
    }
  }

  var ids = List<HoldId>()
  for row in state.books.all_with_key(it => it.reserved, branch) {
    invariant if is_valid(state) {
      every id in ids {
        pickup_branch(state, id) == some(branch)
          and state.holds.row(id)?.status is some(:ready(_, _))
      }
    }

    invariant every barcode: Barcode {
      if state.books.row(barcode) is some(book)
          and book.branch == branch
          and book.status is :reserved(id) {
        ids.has(id) or _rest.rows_left().has(barcode)
      }
    }

    ids.push(row.value().promised_to() else panic("the book isn't set aside"))
  }

  ids
}

// Returns as many of the lowest numbers in the two lists as a REROUTE takes.
fn lowest_of(rising: [HoldId], others: [HoldId]) -> List<HoldId> {
  proved require every at in 1..rising.size { rising[at - 1] < rising[at] }
  claim result.size <= max_rerouted
  claim every at in 1..result.size { result[at - 1] < result[at] }
  claim every id in result { rising.has(id) or others.has(id) }
  claim every left: HoldId {
    if (rising.has(left) or others.has(left)) and not result.has(left) {
      result.size == max_rerouted and every id in result { id < left }
    }
  }

  claim if rising.size == max_rerouted {
    result.size == max_rerouted and every id in result { id <= rising[max_rerouted - 1] }
  }

  var ids = rising + others
  ids.sort()
  ids.dedup()
  prove if rising.size == max_rerouted {
    ids.size >= max_rerouted and ids[max_rerouted - 1] <= rising[max_rerouted - 1]
  } by {
    whole_is_no_higher(ids, rising, max_rerouted - 1)
  }

  prove every i in 0..ids.size, j in 0..ids.size {
    if i < j { ids[i] < ids[j] }
  }

  spec all = ids
  prove every left: HoldId {
    if rising.has(left) or others.has(left) { all.has(left) }
  }

  ids.truncate(max_rerouted)
  ids
}

// Adding numbers to a rising list never raises the one at a given position.
proof fn whole_is_no_higher(whole: [HoldId], some_of: [HoldId], at: Int) {
  require every i in 1..whole.size { whole[i - 1] < whole[i] }
  require every i in 1..some_of.size { some_of[i - 1] < some_of[i] }
  require every id in some_of { whole.has(id) }, 0 <= at < some_of.size
  claim at < whole.size and whole[at] <= some_of[at]

  if at > 0 { whole_is_no_higher(whole, some_of, at - 1) }
}
