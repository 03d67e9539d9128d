// Runs requests against a State, with no server.
import ./books
import ./commands
import ./expiry
import ./holds
import ./names { Branch }
import ./protocol
import ./queries
import ./searches
import ./state { State }
import ./timing { Periods }

pub const periods = Periods { pickup: 168h, search: 24h, transit: 120h }
pub const branches: List<Branch> = ["north", "south", "east"]

pub data Library { state: State = State {}, now: Moment = Moment.epoch() }

// Returns the reply to a branch. As in the server, a refused request's edits are discarded.
pub fn Library.send(edit self, branch: Branch, line: Str) -> Text {
  var draft = copy self
  reply = draft.respond(branch, line) catch reason { return "ERR {reason.name}" }
  self = draft
  reply
}

fn Library.respond(edit self, branch: Branch, line: Str) -> Text {
  match protocol.parse(line) {
    :auth(_) => panic("signing in needs a server")
    :place(id) => queries.place(@state, id)
    :query(query) => queries.run(@state, branch, query)
    :command(command) => commands.run(edit @state, branch, command, @now, periods, branches)
    :pull => {
      plan = searches.plan(@state, branch, @now)
      expect searches.start(edit @state, branch, plan, @now, periods.search)
      queries.pull_list(@state, branch)
    }
  }
}

// Checks a transcript, whose lines look like `north: PLACE 1 -> OK waiting 1`. The lines of a
// listing are joined by commas.
pub fn Library.play(edit self, transcript: Str) {
  for line in transcript.lines() {
    if line.is_blank() { continue }
    (exchange, _) = line.cut_text(" -> ")
    (branch, some(request)) = exchange.cut_text(": ") else panic("the line names no branch")
    expect "{exchange} -> {@send(branch, request).replace("\n", ", ")}" == line
  }
}

pub fn play(transcript: Str) {
  var library = Library {}
  library.play(transcript)
}

// ## Situations that several modules' tests begin from

const ann_then_bob = """
  north: HOLD ann dune -> OK 1
  north: HOLD bob dune -> OK 2
  """

// The transcript puts Ann first in line, at north. She has missed her pickup of n1, so it has
// passed to whoever is next.
pub fn after_a_missed_pickup(transcript: Str = ann_then_bob) -> Library {
  var library = Library {}
  library.play("north: ADD n1 dune paper -> OK")
  library.play(transcript)
  library.play("north: RETURN n1 -> OK reserved 1 ann")
  library.now += periods.pickup
  expiry.expire_pickup(edit library.state, 1, library.now, periods)
  library
}

// Ann has missed her pickup at north, so n1 is to be sent to south for Bob. Cat is next, at north.
pub fn with_a_book_to_send() -> Library {
  after_a_missed_pickup("""
    north: HOLD ann dune -> OK 1
    south: HOLD bob dune -> OK 2
    north: HOLD cat dune -> OK 3
    """)
}

// North has set aside b1000 to b2000, for holds 1 to 1,001.
pub fn with_1001_pickups() -> Library {
  var state = State {}
  for number in 1_000..=2_000 {
    books.add(edit state, "north", "b{number}", "dune", "paper")
    _ = holds.place(edit state, "north", "p{number}", "dune", [])
    books.receive(edit state, "north", "b{number}", periods.starting(Moment.epoch()))
  }

  Library { state }
}

// North has b1000 to b2000 on its pickup shelf, for holds 1,002 to 2,002. The first `count` of them
// are to be sent to south, and the rest are reserved.
pub fn with_sends(count: Int) -> Library {
  var library = with_1001_pickups()
  for at in 0..=1_000 {
    branch: Branch = if at < count { "south" } else { "north" }
    expect library.send(branch, "HOLD q{1_000 + at} dune") == "OK {1_002 + at}"
    expect library.send("north", "CANCEL {1 + at}") == "OK"
  }

  library
}
