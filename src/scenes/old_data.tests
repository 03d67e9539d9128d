// Data that earlier releases saved.
import server/scenarios
import ../main
import ./server { place_of, restart_after_power_loss, send, sign_in_branches, skip, usual_settings }

with scenarios

// The last release without pickup branches saved these files. Ann's hold is ready at north with n1,
// Bob's and Cat's are waiting, and e1 and e2 are shelved at east.
const before_pickup_branches = embed "../../test/support/before-pickup-branches/"

// The last release without `reshelve` saved these files. All three books were on north's pickup
// shelf. Then n1's hold was canceled and n2 wasn't sent in time, and n3 has under a year left to
// go.
const before_reshelving = embed "../../test/support/before-reshelving/"

// Starts the server on a data folder that has these files.
fn with_old_data(folder: [(Str, [u8])], scene: fn()) {
  paths = folder.map(((name, bytes)) => ("data/{name}", bytes))
  files = paths.map(((path, bytes)) => (path[..], bytes))
  scenarios.run(main.main, settings: usual_settings, files: files, () => {
    sign_in_branches()
    scene()
  })
}

test "old data opens with the same standings, and only a ready hold has a pickup branch" {
  with_old_data(before_pickup_branches, () => {
    expect send("patron", "PLACE 1") == "OK ready 1 north 2027-03-08T19:19:08.675Z"
    expect send("patron", "PLACE 2") == "OK waiting 2"
    expect send("patron", "PLACE 3") == "OK waiting 3"
    expect send("south", "ROUTE 1") == "OK north"
    expect send("south", "HOLD bob dune") == "OK 2"
    expect send("south", "ROUTE 2") == "OK"
    expect send("east", "RETURN e1") == "OK reserved 2 bob"
    expect send("south", "ROUTE 2") == "OK east"
    expect send("south", "ROUTE 3 south") == "OK waiting 3"
    expect send("east", "RETURN e2") == "OK transit 3 cat south"
    expect send("south", "ROUTE 1 north") == "OK ready 1 north 2027-03-08T19:19:08.675Z"
  })
}

test "an old hold keeps its first book's branch, however it loses the book" {
  with_old_data(before_pickup_branches, () => {
    match each("expiry", "SUSPEND 1", "LOST n1", "REMOVE n1", "CLOSE north", "ACCEPT 1 large") {
      "expiry" => skip(24h * 8)
      request => expect send("north", request).starts_with("OK")
    }

    restart_after_power_loss()
    expect place_of(1) != "OK ready 1"
    expect send("south", "ROUTE 1") == "OK north"
  })
}

test "an old hold's book is sent back if it strays, and the next takes the book's branch" {
  with_old_data(before_pickup_branches, () => {
    expect send("east", "RETURN n1") == "OK transit 1 ann north"
    expect send("east", "CANCEL 1") == "OK"
    expect send("east", "BOOK n1") == "OK dune paper east transit 2 bob east"
    expect send("east", "ROUTE 2") == "OK east"
  })
}

test "a REROUTE moves an old hold that's ready, and not those that have no pickup branch" {
  with_old_data(before_pickup_branches, () => {
    expect send("south", "REROUTE north south") == "OK 1\n1 ann"
    expect send("north", "SENDS") == "OK 1\nn1 send 1 ann south"
    expect send("south", "ROUTE 2") == "OK"
  })
}

test "an old hold that still accepts its book keeps it, with the same deadline" {
  with_old_data(before_pickup_branches, () => {
    expect send("south", "ACCEPT 1 paper large") == "OK ready 1 north 2027-03-08T19:19:08.675Z"
    expect send("south", "EDITIONS 1") == "OK large paper"
  })
}

test "old data's shelved and missing books stay unlisted, and its book to send stays listed" {
  with_old_data(before_reshelving, () => {
    expect send("north", "BOOK n1") == "OK dune paper north shelved"
    expect send("north", "BOOK n2") == "OK emma paper north missing"
    expect send("north", "SENDS") == "OK 1\nn3 send 3 cat south"

    skip(24h * 365)
    expect send("north", "SENDS") == "OK 1\nn3 missing"
  })
}
