// Parses a line into a request. README.md describes the commands.
import ./names { Barcode, Branch, Edition, Editions, HoldId, Name, Patron, Slip, Title }
import ./refusal { Refusal }

pub type Request = auth(token: Text) | place(HoldId) | query(Query) | command(Command) | pull

// What a branch may look up.
pub type Query =
  | holds(Patron)
  | book(Barcode)
  | pickups(after: Barcode?)
  | sends(after: Barcode?)
  | route(HoldId)
  | editions(HoldId)

// What a branch may change.
pub type Command =
  | hold(patron: Patron, title: Title, editions: Editions)
  | suspend(HoldId)
  | resume(HoldId)
  | cancel(HoldId)
  | accept(HoldId, Editions)
  | route(HoldId, Branch)
  | reroute(from: Branch, to: Branch)
  | add(barcode: Barcode, title: Title, edition: Edition)
  | take_back(Barcode)
  | lend(barcode: Barcode, patron: Patron)
  | lost(Barcode)
  | remove(Barcode)
  | found(Barcode, Slip)
  | missing(Barcode, Slip)
  | close(Branch)

const verbs: List<Text> = [
  "AUTH", "PLACE", "HOLDS", "HOLD", "SUSPEND", "RESUME", "CANCEL", "BOOK", "ADD", "RETURN", "LEND",
  "LOST", "REMOVE", "PICKUPS", "PULL", "FOUND", "MISSING", "CLOSE", "ROUTE", "REROUTE", "SENDS",
  "EDITIONS", "ACCEPT",
]

pub fn parse(line: [u8]) -> Request {
  words = line.utf8_lossy().words().list()
  match words[..] {
    ["AUTH", token] => :auth(token)
    ["PLACE", id] => :place(parse_number(id))
    ["HOLDS", patron] => :query(:holds(parse_name(patron)))
    ["HOLD", patron, title, ..] =>
      :command(:hold(parse_name(patron), parse_name(title), parse_editions(words[3..])))
    ["SUSPEND", id] => :command(:suspend(parse_number(id)))
    ["RESUME", id] => :command(:resume(parse_number(id)))
    ["CANCEL", id] => :command(:cancel(parse_number(id)))
    ["EDITIONS", id] => :query(:editions(parse_number(id)))
    ["ACCEPT", id, ..] => :command(:accept(parse_number(id), parse_editions(words[2..])))
    ["ROUTE", id] => :query(:route(parse_number(id)))
    ["ROUTE", id, branch] => :command(:route(parse_number(id), parse_name(branch)))
    ["REROUTE", from, to] => :command(:reroute(parse_name(from), parse_name(to)))
    ["BOOK", barcode] => :query(:book(parse_name(barcode)))
    ["ADD", barcode, title, edition] =>
      :command(:add(parse_name(barcode), parse_name(title), parse_name(edition)))
    ["RETURN", barcode] => :command(:take_back(parse_name(barcode)))
    ["LEND", barcode, patron] => :command(:lend(parse_name(barcode), parse_name(patron)))
    ["LOST", barcode] => :command(:lost(parse_name(barcode)))
    ["REMOVE", barcode] => :command(:remove(parse_name(barcode)))
    ["PICKUPS"] => :query(:pickups(none))
    ["PICKUPS", after] => :query(:pickups(parse_name(after)))
    ["SENDS"] => :query(:sends(none))
    ["SENDS", after] => :query(:sends(parse_name(after)))
    ["PULL"] => :pull
    ["FOUND", barcode, slip] => :command(:found(parse_name(barcode), parse_number(slip)))
    ["MISSING", barcode, slip] => :command(:missing(parse_name(barcode), parse_number(slip)))
    ["CLOSE", branch] => :command(:close(parse_name(branch)))
    [verb, ..] if verbs.any(known => known == verb) => fail Refusal.args
    else => fail Refusal.command
  }
}

fn parse_name(word: Str) -> Name { Name.of(word) else fail Refusal.args }

fn parse_editions(words: [Str]) -> Editions {
  Editions.of(words.map(word => parse_name(word))) else fail Refusal.args
}

fn parse_number(word: Str) -> Int {
  digits = word.to_u64() else fail Refusal.args
  Int.of(digits) else fail Refusal.args
}
