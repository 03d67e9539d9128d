test "a patron has one hold on a title, and placing it again is harmless" {
  var state = State {}
  expect place(edit state, "ann", "dune", ["large", "paper"]) == 1
  expect place(edit state, "ann", "dune", ["paper", "large"]) == 1
  expect place(edit state, "ann", "dune", []) fails :exists
  expect place(edit state, "bob", "dune", []) == 2
}
