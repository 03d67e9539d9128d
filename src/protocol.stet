// Parses a line into a request. README.md describes the commands.
import ./names { Editions, HoldId, Name, Patron, Title }
import ./refusal { Refusal }

pub type Request = auth(token: Text) | place(HoldId) | command(Command)

// The requests that change something.
pub type Command = | hold(patron: Patron, title: Title, editions: Editions)

const verbs: List<Text> = ["AUTH", "PLACE", "HOLD"]

pub fn parse(line: [u8]) -> Request {
  words = line.utf8_lossy().words().list()
  match words[..] {
    ["AUTH", token] => :auth(token)
    ["PLACE", id] => :place(parse_number(id))
    ["HOLD", patron, title, ..] =>
      :command(:hold(parse_name(patron), parse_name(title), parse_editions(words[3..])))
    [verb, ..] if verbs.any(known => known == verb) => fail Refusal.args
    else => fail Refusal.command
  }
}

fn parse_name(word: Str) -> Name { Name.of(word) else fail Refusal.args }

fn parse_editions(words: [Str]) -> Editions {
  Editions.of(words.map(word => parse_name(word))) else fail Refusal.args
}

fn parse_number(word: Str) -> Int {
  digits = word.to_u64() else fail Refusal.args
  Int.of(digits) else fail Refusal.args
}
