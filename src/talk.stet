// Handles one connection. A command gets its reply once it's on disk, and a query sees only what's
// on disk.
import cores
import error
import net
import server/auth_throttle
import server/config
import server/listener
import server/rules
import server/slots
import ./commands
import ./expiry
import ./names { Branch }
import ./protocol
import ./queries
import ./refusal { Refusal }
import ./searches { Search }
import ./state { database }
import ./timing { Periods }

const max_line_size = 4_096  // This fits a HOLD with the most editions and the longest names.
const max_pull_plans = 10    // After that many, what's left over waits for the branch's next PULL.

pub const options: listener.Options = listener.Options {
  idle_timeout: 5m,
  request_read_timeout: 30s,
  shutdown_timeout: 4s,
}

pub data Settings {
  tokens: config.Tokens,
  branches: List<Branch>,
  periods: Periods,
  max_strangers: Int,
}

// The listener never evicts a client that has sent a request. So only `max_strangers` may stay
// after their first without signing in, or they could keep the branches out.
pub fn handle_connection(edit connection: listener.Connection, settings: Settings) {
  var branch: Branch? = none
  {
    answer_next(edit connection, edit branch, settings)
    if branch is none {
      strangers = slots.Limit { name: "strangers", max_per_key: settings.max_strangers }
      slots.try_run(strangers, "", () => {
        while branch is none { answer_next(edit connection, edit branch, settings) }
      }) else fail Refusal.busy
    }

    loop { answer_next(edit connection, edit branch, settings) }
  } catch Refusal(reason) {
    connection.send("ERR {reason.name}\n")
  }
}

// Reads one request and replies to it. It fails with a refusal that should close the connection.
fn answer_next(edit connection: listener.Connection, edit branch: Branch?, settings: Settings) {
  connection.mark_idle()
  line = connection.read_line(max_line_size)
  reply = respond(line, edit branch, connection.socket, settings) catch e {
    match e {
      // A client that's guessing tokens or speaking another protocol gets no more tries.
      Refusal(reason) if reason is :command | :token | :busy => fail reason
      Refusal(reason) => "ERR {reason.name}"
      error.Error(failure) => {
        Log.line("can't save a change: {failure}")
        if failure.had_no_effect() { "ERR unsaved" } else { "ERR unsure" }
      }
    }
  }

  connection.send("{reply}\n")
}

// `branch` is who the connection has signed in as.
fn respond(line: [u8], edit branch: Branch?, socket: net.Conn, settings: Settings) -> Text {
  match (protocol.parse(line), branch) {
    (:auth(token), _) => {
      name = sign_in(socket, token, settings.tokens)
      branch = name
      "OK {name}"
    }
    (:place(id), _) => queries.place(database.state(), id)
    (_, none) => fail Refusal.auth
    (:query(query), some(name)) => queries.run(database.state(), name, query)
    (:command(command), some(name)) => expiry.change_when_caught_up((state, now) => {
      commands.run(edit state, name, command, now, settings.periods, settings.branches)
    })
    (:pull, some(name)) => pull(name, settings.periods)
  }
}

// Branches that have searches to start take turns. They all want the oldest holds, so they could
// otherwise overtake each other's plans again and again.
fn pull(branch: Branch, periods: Periods) -> Text {
  plan = make_plan(branch)
  if not plan.is_empty() {
    slots.run_when_free("pull", () => 1, forever, () => start_searches(branch, plan, periods))
      else fail Refusal.busy
  }

  queries.pull_list(database.state(), branch)
}

// Plans on a snapshot, so that other clients don't wait meanwhile.
fn make_plan(branch: Branch) -> List<Search> {
  snapshot = database.state()
  now = Clock.now()
  cores.compute(() => searches.plan(snapshot, branch, now)) else fail Refusal.busy
}

// If a change has overtaken the plan, as by taking one of its holds, it's made again.
fn start_searches(branch: Branch, first_plan: List<Search>, periods: Periods) {
  for attempt in 0..max_pull_plans {
    plan = if attempt == 0 { first_plan } else { make_plan(branch) }
    now = Clock.now()
    is_done = plan.is_empty() or database.change(rules.no_caller(), (state, _) => {
      searches.start(edit state, branch, plan, now, periods.search)
    })

    if is_done { return }
  }
}

fn sign_in(socket: net.Conn, token: Str, tokens: config.Tokens) -> Branch {
  match auth_throttle.verify_token_text(socket, token, tokens) {
    :valid(name) => Branch.of(name) else panic("main checked the branches' names")
    :invalid => fail Refusal.token
    :try_later => fail Refusal.busy
  }
}

pub fn send_goodbye(socket: net.Conn, reason: listener.EndReason) {
  match reason {
    :full => _ = Net.write(socket, "ERR busy\n")
    :too_long => _ = Net.write(socket, "ERR long\n")
    :draining | :idle | :stopped(_) | :closed | :aborted => {}
  }
}
