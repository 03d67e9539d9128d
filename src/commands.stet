// Carries out a command, and words its reply. A command edits a draft of the State, which is
// discarded if it's refused.
import ./holds
import ./protocol { Command }
import ./queries
import ./state { State }

pub fn run(edit state: State, command: Command) -> Text {
  match command {
    :hold(patron, title, editions) => "OK {holds.place(edit state, patron, title, editions)}"
    :suspend(id) => {
      holds.suspend(edit state, id)
      queries.place(state, id)
    }
    :resume(id) => {
      holds.resume(edit state, id)
      queries.place(state, id)
    }
    :cancel(id) => {
      holds.end(edit state, id)
      "OK"
    }
  }
}
