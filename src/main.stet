// A queue of library hold requests, served over TCP. README.md describes the protocol.
import cli
import net
import system
import tasks
import server/listener
import server/saved_state
import ./state { database }
import ./talk

// Keeps a library's patrons in line for its books.
data Options is cli.Cli {
  listen: net.Address,  // where clients connect
  data: cli.File,       // the folder that holds the saved data
}

fn main() {
  system.private_file_modes()  // What patrons read is nobody else's business.
  options = cli.read<Options>("holds")
  with saved_state.Store = database.open_in(options.data.path(), saved_state.Options {}) {
    database.upkeep().run(() => serve(options.listen))
  }
}

fn serve(address: net.Address) {
  has_listened = listener.serve(
    address.host,
    address.port,
    talk.options,
    port => Console.line("listening on {address.line_with_port(port)}"),
    connection => talk.handle_connection(edit connection),
    talk.send_goodbye,
  )
  if not has_listened { tasks.quit(1) }
}
