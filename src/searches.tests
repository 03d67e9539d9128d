import tasks
import ./helpers { Library }
import ./holds

// Three branches have a copy each. Ann is waiting, and the north branch has been asked.
fn searching_for_ann() -> Library {
  var library = Library {}
  library.play("""
    north: ADD n1 dune paper -> OK
    south: ADD s1 dune paper -> OK
    east: ADD e1 dune paper -> OK
    north: HOLD ann dune -> OK 1
    north: PULL -> OK 1, n1 1 dune paper
    """)
  library
}

test "one branch is asked at a time, and is reminded until it answers" {
  var library = searching_for_ann()
  library.play("""
    south: PULL -> OK 0
    north: PULL -> OK 1, n1 1 dune paper
    south: FOUND n1 1 -> ERR elsewhere
    north: FOUND n1 1 -> OK reserved 1 ann
    north: PULL -> OK 0
    south: PULL -> OK 0
    """)
}

test "silent branches can't keep a request from the others" {
  var library = searching_for_ann()
  library.now += 24h - 1ms
  library.play("south: PULL -> OK 0")
  library.now += 1ms
  library.play("""
    north: PULL -> OK 1, n1 1 dune paper
    south: PULL -> OK 1, s1 2 dune paper
    east: PULL -> OK 0
    """)
  library.now += 24h
  library.play("""
    north: PULL -> OK 1, n1 1 dune paper
    east: PULL -> OK 1, e1 3 dune paper
    east: FOUND e1 3 -> OK transit 1 ann north
    north: PULL -> OK 0
    south: PULL -> OK 0
    """)
}

test "when a book is missing, its patron gets the copy that was pulled for the next one" {
  var library = searching_for_ann()
  library.play("""
    north: HOLD bob dune -> OK 2
    south: PULL -> OK 1, s1 2 dune paper
    north: MISSING n1 1 -> OK
    north: PULL -> OK 0
    north: PLACE 1 -> OK waiting 1
    south: FOUND s1 2 -> OK transit 1 ann north
    east: PULL -> OK 1, e1 3 dune paper
    north: FOUND n1 1 -> OK reserved 2 bob
    """)
}

test "a returned book replaces a search, whose late report doesn't fill the hold again" {
  var library = searching_for_ann()
  library.play("""
    south: RETURN s1 -> OK transit 1 ann north
    north: PULL -> OK 0
    north: FOUND n1 1 -> OK shelved
    north: BOOK s1 -> OK dune paper south transit 1 ann north
    """)
}

test "a book that's found late goes to the next patron" {
  var library = searching_for_ann()
  library.play("""
    north: HOLD bob dune -> OK 2
    south: RETURN s1 -> OK transit 1 ann north
    south: LEND s1 ann -> OK
    north: FOUND n1 1 -> OK reserved 2 bob
    """)
}

test "a report is stale once the book has been scanned" {
  var library = searching_for_ann()
  library.play("""
    north: FOUND n1 1 -> OK reserved 1 ann
    north: HOLD bob dune -> OK 2
    north: FOUND n1 1 -> ERR stale
    north: MISSING n1 1 -> ERR stale
    north: LEND n1 ann -> OK
    north: FOUND n1 1 -> ERR stale
    north: SUSPEND 2 -> OK suspended 1
    north: RETURN n1 -> OK shelved
    north: RESUME 2 -> OK waiting 1
    north: PULL -> OK 1, n1 6 dune paper
    north: MISSING n1 1 -> ERR stale
    """)
}

test "a book that's reported missing keeps its slip, which is checked before the branch" {
  helpers.play("""
    north: ADD n1 dune paper -> OK
    north: HOLD ann dune -> OK 1
    north: PULL -> OK 1, n1 1 dune paper
    north: MISSING n1 1 -> OK
    north: MISSING n1 1 -> OK
    south: MISSING n1 1 -> ERR elsewhere
    south: MISSING n1 2 -> ERR stale
    north: FOUND n1 1 -> OK reserved 1 ann
    """)
}

test "a full pull list has the oldest holds, whatever their titles" {
  var state = State {}
  for number in reverse 1_000..=2_000 {
    books.add(edit state, "north", "b{number}", "t{number}", "paper")
    _ = holds.place(edit state, "north", "p{number}", "t{number}", [])
  }

  var library = Library { state }
  expect library.send("north", "PULL").starts_with("OK 1000\nb1001 ")
  library.play("north: MISSING b2000 1 -> OK")
  expect library.send("north", "PULL").starts_with("OK 1000\nb1000 ")
}

test "one title can fill a pull list, and a plan from before then doesn't overfill it" {
  var state = State {}
  for number in 0..=1_000 {
    _ = holds.place(edit state, "north", "p{number}", "dune", ["large"])
  }

  _ = holds.place(edit state, "north", "ann", "emma", [])
  books.add(edit state, "north", "e1", "emma", "paper")
  earlier = plan(state, "north", Moment.epoch())
  expect earlier == [Search { hold: 1_002, book: "e1" }]

  for number in 1_000..=2_000 { books.add(edit state, "north", "b{number}", "dune", "large") }
  var library = Library { state }
  expect library.send("north", "PULL").starts_with("OK 1000\nb1000 ")
  expect not start(edit library.state, "north", earlier, library.now, 24h)
  library.play("""
    north: BOOK b1999 -> OK dune large north sought
    north: BOOK b2000 -> OK dune large north shelved
    north: BOOK e1 -> OK emma paper north shelved
    """)
}

test "an old slip doesn't bring back a book that was lost on loan, or apply to a reused barcode" {
  var library = searching_for_ann()
  library.play("""
    north: LEND n1 ann -> OK
    north: LOST n1 -> OK
    north: FOUND n1 1 -> ERR stale
    north: REMOVE n1 -> OK
    north: ADD n1 emma paper -> OK
    north: MISSING n1 1 -> ERR stale
    """)
}

test "a silent branch isn't asked for a second copy" {
  var library = searching_for_ann()
  library.now += 24h
  library.play("""
    north: ADD n2 dune paper -> OK
    north: PULL -> OK 1, n1 1 dune paper
    south: PULL -> OK 1, s1 2 dune paper
    """)
}

test "ACCEPT calls off a search for an edition that it drops, and a late report fills nothing" {
  var library = searching_for_ann()
  library.play("""
    south: ADD s2 dune large -> OK
    north: ACCEPT 1 large -> OK waiting 1
    north: PULL -> OK 0
    south: PULL -> OK 1, s2 4 dune large
    north: FOUND n1 1 -> OK shelved
    """)
}

test "a search for an edition that's still accepted goes on, with the time that it had" {
  var library = searching_for_ann()
  library.now += 23h
  library.play("""
    south: ADD s0 dune large -> OK
    north: ACCEPT 1 paper large -> OK waiting 1
    south: PULL -> OK 0
    north: PULL -> OK 1, n1 1 dune paper
    """)
  library.now += 1h
  library.play("""
    south: PULL -> OK 1, s0 4 dune large
    north: ACCEPT 1 paper -> OK waiting 1
    north: BOOK n1 -> OK dune paper north sought
    north: BOOK s0 -> OK dune large south shelved
    east: PULL -> OK 1, e1 3 dune paper
    """)
}

test "a plan that has been overtaken starts no search" {
  var library = searching_for_ann()
  library.play("north: HOLD bob dune -> OK 2")
  proposed = plan(library.state, "south", library.now)
  expect proposed == [Search { hold: 2, book: "s1" }]

  for (branch, request) in each<List<(Text, Text)>>(
    [("east", "PULL")],
    [("east", "SUSPEND 2")],
    [("east", "CANCEL 2")],
    [("east", "ACCEPT 2 large")],
    [("east", "RETURN s1")],
    [("south", "LOST s1")],
    [("south", "REMOVE s1")],
    [("south", "REMOVE s1"), ("south", "ADD s1 emma paper")],
    [("south", "REMOVE s1"), ("east", "ADD s1 dune paper")],
  ) {
    expect library.send(branch, request).starts_with("OK")
  }

  expect not start(edit library.state, "south", proposed, library.now, 24h)
  expect not library.send("south", "BOOK s1").ends_with("sought")
}

// Plans for the north branch. A test counts CPU time in steps, so the machine's speed is no matter.
fn plan_within(cpu_time: Duration, state: State) -> List<Search> {
  limits = tasks.Limits { cpu: :total(cpu_time) }
  tasks.isolated(limits: limits, () => plan(state, "north", Moment.epoch()))
}

test "a plan is quick when a title has many editions, and another branch has all its searches" {
  var state = State {}
  for number in 0..20_000 {
    books.add(edit state, "north", "n{number}", "times", "issue{number}")
    books.add(edit state, "south", "s{number}", "times", "issue{number}")
    id = holds.place(edit state, "north", "p{number}", "times", [])
    state.set_book_status("s{number}", :sought(id, Moment.epoch() + 24h))
  }

  expect plan_within(2s, state) == []
}

test "a plan's work grows with the books and holds, and not with their pairs" {
  set_time_limit(120s)
  (title_count, edition_count) = each((1, 1), (1, 4_000), (60, 4_000), (4_000, 1))
  wanted = each("any", "one", "absent")
  is_sought_elsewhere = wanted != "absent" and each(false, true)

  var state = State {}
  for number in 0..4_000 {
    title = "t{number % title_count}"
    edition = "e{number % edition_count}"
    editions: List<Edition> = match wanted {
      "any" => []
      "one" => [edition]
      else => ["absent"]
    }

    books.add(edit state, "north", "n{number}", title, edition)
    books.add(edit state, "south", "s{number}", title, edition)
    id = holds.place(edit state, "north", "p{number}", title, editions)
    if is_sought_elsewhere {
      state.set_book_status("s{number}", :sought(id, Moment.epoch() + 24h))
    }
  }

  expected = if wanted == "absent" or is_sought_elsewhere { 0 } else { 1_000 }
  expect plan_within(100ms, state).size == expected
}

test "a hold for any edition gets the lowest barcode that older holds have left" {
  helpers.play("""
    north: ADD b1 dune paper -> OK
    north: ADD b2 dune large -> OK
    north: ADD b3 dune audio -> OK
    north: ADD b4 dune paper -> OK
    north: ADD b5 dune large -> OK
    north: HOLD ann dune large -> OK 1
    north: HOLD bob dune audio -> OK 2
    north: HOLD cat dune -> OK 3
    north: HOLD dan dune -> OK 4
    north: PULL -> OK 4, b1 1 dune paper, b2 2 dune large, b3 3 dune audio, b4 4 dune paper
    """)
}
