// Starts the built server, whose path is in PROGRAM, on PORT, and talks to it as a branch.
import exec
import net
import settings
import tasks
import server/listener

const client_count = 100
const batch_size = 200

fn port() -> net.Port { settings.port("PORT") else panic("PORT isn't set") }

// The server saves its data in ./data. Limiting its open files limits its connections.
pub fn start(
  pickup_time: Str,
  max_files: Int? = none,
  branches: Setting = "north:token-of-the-north,south:token-of-the-south",
  transit_time: Str = "120h",
  memory: Str? = none,
) -> exec.Child {
  program = Env.get("PROGRAM") else panic("PROGRAM isn't set")
  set_limit = if max_files is some(count) { "ulimit -n {count} && " } else { "" }
  set_memory = if memory is some(size) { "export STET_MEMORY={size} && " } else { "" }
  command = exec.any_program("/bin/sh", [
    "-c",
    "{set_limit}{set_memory}exec \"$0\" \"$@\"",
    "{program}",
    "--listen",
    "127.0.0.1:{port()}",
    "--data",
    "data",
    "--pickup-time",
    pickup_time,
    "--transit-time",
    transit_time,
  ])
  options = exec.Start {
    output: :pipe,
    error: :inherit,
    settings: [exec.EnvVar { name: "BRANCHES", value: branches }],
  }

  :started(server) = exec.start(command, options) else panic("the server didn't start")
  if Exec.stream(server, :output)?.next() is none { panic("the server didn't start") }
  server
}

// Stops the server with SIGTERM, and checks that it exits cleanly in time.
pub fn stop(take server: exec.Child, time_limit: Duration = 10s) {
  if exec.stop(server, :term, time_limit) is not :exited(0) {
    panic("the server didn't stop cleanly")
  }
}

pub fn kill(take server: exec.Child) { _ = exec.stop(server, :kill, 10s) }

pub type Terminal { socket: net.Conn, connection: listener.Connection }

// Connects without signing in.
pub fn connect() -> Terminal {
  socket = net.connect("127.0.0.1", port())
  connection = listener.wrap_outgoing(socket.id(), 60s)
  Terminal { socket, connection }
}

pub fn Terminal.new(branch: Str) -> Terminal {
  var terminal = connect()
  terminal.check("AUTH token-of-the-{branch}", "OK {branch}")
  terminal
}

pub fn Terminal.send(edit self, bytes: Str) {
  @connection.send(bytes)
  @connection.flush()
}

pub fn Terminal.read_line(edit self) -> Text { @connection.read_line(4_096).utf8_lossy() }

// Sends a request, and checks that the first line of its reply begins with these words.
pub fn Terminal.check(edit self, request: Str, expected: Str) {
  @connection.send("{request}\n")
  reply = @read_line()
  if not "{reply} ".starts_with("{expected} ") { panic("{request} gave {reply}") }
}

// Checks the next line of a list.
pub fn Terminal.check_line(edit self, expected: Str) {
  line = @read_line()
  if line != expected { panic("the list had {line}, and not {expected}") }
}

// Sends the requests from many of a branch's terminals at once, and checks that each is accepted.
pub fn send_all(count: Size, request: concurrent fn(Int) -> Text, branch: Str = "north") {
  tasks.each_index(client_count, client => {
    var terminal = Terminal(branch)
    for first in client * batch_size..count by client_count * batch_size {
      end = min(first + batch_size, count)
      for number in first..end { terminal.connection.send("{request(number)}\n") }
      for number in first..end {
        reply = terminal.read_line()
        if not reply.starts_with("OK") { panic("{request(number)} gave {reply}") }
      }
    }
  })
}

// Uses a new connection, so the rest of a listing needn't be read.
pub fn time_request(branch: Str, request: Str, expected: Str) {
  var terminal = Terminal(branch)
  began = Clock.monotonic()
  terminal.check(request, expected)
  Console.print("{branch}: {request} took {Clock.monotonic() - began}")
}
