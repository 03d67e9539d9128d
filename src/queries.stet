// Answers the requests that change nothing.
import ./holds
import ./names { HoldId }
import ./state { State }

// Anyone may ask this, so it names neither the patron nor the title.
pub fn place(state: State, id: HoldId) -> Text {
  "OK waiting {holds.place_in_line(state, state.hold(id).title, id)}"
}
