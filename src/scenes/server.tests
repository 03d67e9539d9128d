// A scene runs the real main on a simulated network, disk and clock. These helpers start it, talk
// to it and let time pass.
import tasks
import server/scenarios { close, move_clock, power_loss, start, wait, write_bytes }
import ../main

const branches = "BRANCHES=north:token-of-the-north,south:token-of-the-south,east:token-of-the-east"
const branch_names: List<Text> = ["north", "south", "east"]
pub const usual_flags: List<Text> = ["--listen", "127.0.0.1:8090", "--data", "data"]
pub const usual_settings: List<Text> = usual_flags + [branches]

// ## Starting

// Starts the server, with a connection for each branch.
pub fn with_server(scene: fn()) { with_flags([], scene) }

pub fn with_flags(flags: List<Text>, scene: fn()) {
  scenarios.run(main.main, settings: usual_settings + flags, () => {
    sign_in_branches()
    scene()
  })
}

pub fn sign_in_branches() {
  for name in branch_names { sign_in(name, branch: name) }
}

pub fn sign_in(connection: Str, branch: Str) {
  expect send(connection, "AUTH token-of-the-{branch}") == "OK {branch}"
}

// Starts a server that has stopped, with a new connection for each branch.
pub fn start_again() {
  start([])
  for name in branch_names { close(name) }
  sign_in_branches()
}

pub fn restart_after_power_loss() {
  power_loss()
  start_again()
}

// ## Requests

// Sends a request on the named connection, which stays open. The reply is empty if none comes.
pub fn send(connection: Str, request: Str) -> Text {
  write_bytes(connection, "{request}\n", 10s).bytes().utf8_lossy().trim_end()
}

// Sends each request on its own connection, all at the same time, and returns the replies.
pub fn send_at_once(requests: [(Str, Str)]) -> List<Text> {
  tasks.map(requests, ((connection, request)) => send(connection, request))
}

// Asks on a new connection, as a patron would. The reply ends after the place's number.
pub fn place_of(id: Int) -> Text {
  reply = send("patron", "PLACE {id}")
  close("patron")
  reply.words().list().first_items(3).join(" ")
}

pub fn three_places() -> List<Text> { List.filled_by(3, at => place_of(at + 1)) }

// ## Time

// Moves the date on, and gives the server time to notice.
pub fn skip(span: Duration) {
  move_clock(span)
  wait(5s)
}
