// CLOSE and REROUTE across restarts, including those that take a branch out of BRANCHES.
import server/scenarios { kill, start }
import ./server { restart_after_power_loss, send, sign_in, skip, three_places, with_server }
import ./setups { all_waiting, fill_north_pickup_shelf, north_given_up }

with scenarios

test "a closed branch's patrons are still waiting after a crash, and after their old deadlines" {
  with_server(() => {
    fill_north_pickup_shelf()
    expect send("south", "CLOSE north") == north_given_up
    expect three_places() == all_waiting

    restart_after_power_loss()
    expect three_places() == all_waiting
    skip(168h * 2)
    expect three_places() == all_waiting
    expect send("south", "BOOK n1") == "OK dune paper north missing"
    expect send("south", "CLOSE north") == "OK 0"
  })
}

test "a branch can be closed after it's taken out of BRANCHES" {
  with_server(() => {
    fill_north_pickup_shelf()
    kill()
    start(["BRANCHES=south:token-of-the-south"])
    sign_in("again", branch: "south")
    expect send("again", "CLOSE north") == north_given_up
    expect send("again", "PULL") == "OK 1\ns1 2 dune paper"
  })
}

test "a branch that's out of BRANCHES can be closed and rerouted, but not routed to" {
  with_server(() => {
    for barcode in ["n1", "n2", "n3"] { expect send("north", "ADD {barcode} dune paper") == "OK" }
    for (branch, request, reply) in [
      ("south", "ADD s1 dune paper", "OK"),
      ("north", "HOLD ann dune", "OK 1"),
      ("north", "HOLD bob dune", "OK 2"),
      ("south", "HOLD cat dune", "OK 3"),
      ("north", "HOLD dan dune", "OK 4"),
      ("north", "RETURN n1", "OK reserved 1 ann"),
      ("north", "RETURN n2", "OK reserved 2 bob"),
      ("north", "RETURN n3", "OK transit 3 cat south"),
      ("south", "RETURN s1", "OK transit 4 dan north"),
      ("south", "ROUTE 2 east", "OK coming 2 east"),
    ] {
      expect send(branch, request) == reply
    }

    kill()
    start(["BRANCHES=south:token-of-the-south,east:token-of-the-east"])
    for (request, reply) in [
      ("AUTH token-of-the-south", "OK south"),
      ("CLOSE north", "OK 2\nn1 1 ann\nn2 2 bob"),
      ("BOOK n3", "OK dune paper north transit 3 cat south"),
      ("REROUTE north south", "OK 2\n1 ann\n4 dan"),
      ("REROUTE north south", "OK 0"),
      ("PLACE 4", "OK coming 4 south"),
      ("RETURN s1", "OK reserved 4 dan"),
      ("ROUTE 1 north", "ERR branch"),
      ("ROUTE 99 north", "ERR branch"),
      ("REROUTE south north", "ERR branch"),
      ("ROUTE 99 south", "ERR unknown"),
      ("REROUTE south south", "ERR args"),
      ("REROUTE north north", "ERR args"),
    ] {
      expect send("again", request) == reply
    }
  })
}
