// A queue of library hold requests, served over TCP. README.md describes the protocol.
import cli
import net
import system
import tasks
import server/config
import server/listener
import server/saved_state
import ./expiry
import ./names { Branch }
import ./privacy
import ./state { database }
import ./talk
import ./timing { Periods }

type Period = Duration where 1s <= it <= 24h * 365, "must be from a second to a year"

// Keeps a library's patrons in line for its books. Set BRANCHES to each branch's name and token,
// as in north:TOKEN,south:TOKEN.
data Options is cli.Cli {
  listen: net.Address,          // where clients connect
  data: cli.File,               // the folder that holds the saved data
  pickup_time: Period = 168h,   // how long a patron has to collect a book
  search_time: Period = 24h,    // how long a branch has to find a book before another is asked
  transit_time: Period = 120h,  // how long a book may be on its way before it's marked missing
}

fn main() { run(talk.options) }

fn run(listening: listener.Options) {
  system.private_file_modes()  // What patrons read is nobody else's business.
  options = cli.read<Options>("holds")
  periods = Periods {
    pickup: options.pickup_time,
    search: options.search_time,
    transit: options.transit_time,
  }

  max_strangers = listening.effective_max_connections() / 2
  tokens = config.tokens_from_env("BRANCHES")
  settings = talk.Settings { tokens, branches: check_names(tokens), periods, max_strangers }
  with saved_state.Store = database.open_in(options.data.path(), saved_state.Options {}) {
    database.upkeep().run(() => serve(options.listen, listening, settings))
  }
}

fn check_names(tokens: config.Tokens) -> List<Branch> {
  tokens.names().map(
    name => Branch.of(name) else fail config.exit_error(
      2,
      "a name in BRANCHES must be 1 to 64 ASCII characters, with no spaces",
    )
  )
}

fn serve(address: net.Address, listening: listener.Options, settings: talk.Settings) {
  has_listened = listener.serve(
    address.host,
    address.port,
    listening,
    port => Console.line("listening on {address.line_with_port(port)}"),
    connection => talk.handle_connection(edit connection, settings),
    talk.send_goodbye,
    background: () => {
      _ = tasks.all(expiry.watch_transits, () => expiry.watch_pickups(settings.periods))
    },
  )
  if not has_listened { tasks.quit(1) }
}
