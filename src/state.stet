// The stored data.
import server/saved_state
import server/store
import ./names { Editions, HoldId, Patron, Title }
import ./refusal { Refusal }

pub const max_holds = 500_000

// A patron's request for a title. Its place in line comes from its id, which never changes.
pub data Hold { patron: Patron, title: Title, editions: Editions }

pub data HoldIndexes { patron: store.Index<(Patron, Title)>, line: store.Index<(Title, HoldId)> }

pub HoldIndexes is store.Indexes<HoldId, Hold> {
  fn add_keys(edit self, id: HoldId, hold: Hold) {
    @patron.add_unique((hold.patron, hold.title))
    @line.add((hold.title, id))
  }
}

pub data State {
  holds: store.Table<HoldId, Hold, store.InMemory, HoldIndexes> = store.Table(),
  last_hold: HoldId = 0,
}

pub State is store.Tables

pub const database = saved_state.Database<State>.new()

pub State is saved_state.Stored {
  fn rules(_before: State, _after: State, edit _tx: saved_state.Tx) {}
}

// Looks up a hold that a client named.
pub fn State.hold(self, id: HoldId) -> Hold { @holds.get(id) else fail Refusal.unknown }
