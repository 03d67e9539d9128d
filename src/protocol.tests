import ./helpers { play }

test "a malformed request is refused" {
  for line in ["", "  ", "hold ann dune", "GET / HTTP/1.1"] { expect parse(line) fails :command }

  for line in [
    "PLACE",
    "PLACE 1 2",
    "PLACE -1",
    "PLACE one",
    "PLACE 9223372036854775808",
    "HOLD ann",
    "HOLD ann café",
    "HOLD ann dune large\u{1b}",
    "CLOSE",
    "CLOSE north south",
    "CLOSE café",
    "ROUTE",
    "ROUTE north",
    "ROUTE 1 north south",
    "REROUTE north",
    "SENDS b1 b2",
    "EDITIONS",
    "EDITIONS x",
    "EDITIONS 1 large",
    "ACCEPT",
    "ACCEPT x",
    "ACCEPT 1 large café",
  ] {
    expect parse(line) fails :args
  }
}

test "a name has at most 64 bytes, and a hold at most 32 editions" {
  expect parse("HOLD ann {"t".repeat(64)}") is :command(_)
  expect parse("HOLD ann {"t".repeat(65)}") fails :args
  expect parse("HOLD ann dune{" e".repeat(32)}") is :command(_)
  expect parse("HOLD ann dune{" e".repeat(33)}") fails :args
}

test "ACCEPT has the same limits on editions as HOLD" {
  editions = List.filled_by(33, number => number.zero_pad(64))
  expect parse("ACCEPT 1 {editions[..32].join(" ")}") is :command(_)
  expect parse("ACCEPT 1 {editions.join(" ")}") fails :args
  expect parse("ACCEPT 1{" e".repeat(33)}") fails :args
  expect parse("ACCEPT 1 {"e".repeat(65)}") fails :args
}

test "a title with spaces is read as a title and editions" {
  play("""
    north: HOLD bob war and peace -> OK 1
    north: HOLDS bob -> OK 1, 1 war waiting 1
    north: EDITIONS 1 -> OK and peace
    """)
}

test "no line makes the parser panic" (line: List<u8>) {
  _ = parse(line) catch _ { return }
}
