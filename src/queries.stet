// Answers the requests that change nothing.
import ./holds
import ./names { HoldId, Patron }
import ./protocol { Query }
import ./state { Hold, State }

pub fn run(state: State, query: Query) -> Text {
  match query {
    :holds(patron) => listing(patron_holds(state, patron))
  }
}

// Anyone may ask this, so it names neither the patron nor the title.
pub fn place(state: State, id: HoldId) -> Text { "OK {standing(state, id, state.hold(id))}" }

fn standing(state: State, id: HoldId, hold: Hold) -> Text {
  number = holds.place_in_line(state, hold.title, id)
  match hold.status {
    :waiting => "waiting {number}"
    :suspended => "suspended {number}"
  }
}

fn patron_holds(state: State, patron: Patron) -> List<Text> {
  rows = state.holds.all_by(it => it.patron).under(patron).to_list()
  rows.map(((id, hold)) => "{id} {hold.title} {standing(state, id, hold)}")
}

fn listing(lines: [Text]) -> Text {
  var reply = "OK {lines.size}"
  for line in lines { reply.add("\n{line}") }
  reply
}
