// Compares the queue with a slow, plain model, which is written from SPEC.md and README.md and
// shares no code with it. The model keeps lists, and works out each status when it's asked.
import random
import ./expiry
import ./helpers { Library, branches, periods }

data Request {
  id: Int,
  patron: Text,
  title: Text,
  editions: List<Text>,
  pickup: Text?,
  pause: Text? = none,
}

data Item {
  code: Text,
  title: Text,
  edition: Text,
  branch: Text,
  slip: Int,
  absence: Text? = none,  // "lent", "missing" or "transit"
  is_on_pickup_shelf: Bool = false,
}

// A search or a promise, which ties a copy to a request. A promise only has a time while it's
// ready.
data Tie { id: Int, code: Text, until: Moment? = none }

fn Tie.is_up(self, now: Moment) -> Bool { @until is some(until) and until <= now }

data Model {
  requests: List<Request> = [],
  items: List<Item> = [],
  searches: List<Tie> = [],
  promises: List<Tie> = [],
  journeys: Map<Text, Moment> = Map(),  // when each book that's on its way will be missing
  ids: Int = 0,
  scans: Int = 0,
  now: Moment = Moment.epoch(),
}

data Refused { why: Text }

fn refuse_if(condition: Bool, why: Str) {
  if condition { fail Refused { why } }
}

fn Request.wants(self, item: Item) -> Bool {
  @title == item.title and (@editions == [] or @editions.has(item.edition))
}

fn Model.request(self, id: Int) -> Request {
  @requests.first_where(request => request.id == id)
    else fail Refused { why: if id <= @ids { "ended" } else { "unknown" } }
}

fn Model.item(self, code: Str) -> Item {
  @items.first_where(item => item.code == code) else fail Refused { why: "unknown" }
}

fn Model.waiting(self) -> List<Request> {
  @requests.filter(request => request.pause is none and @promises.all(tie => tie.id != request.id))
}

fn Model.promised_to(self, code: Str) -> Int? { @promises.first_where(tie => tie.code == code)?.id }

fn Model.is_ready(self, id: Int, code: Str) -> Bool {
  item = @item(code)
  item.absence is none and @request(id).pickup == item.branch
}

// Starts the clocks that should now be running, and stops the others.
fn Model.wind_clocks(edit self) {
  for at, tie in copy @promises {
    until = tie.until else (@now + periods.pickup)
    @promises[at].until = if @is_ready(tie.id, tie.code) { until } else { none }
  }

  var journeys = Map<Text, Moment>()
  for item in @items {
    if @whereabouts(item.code).words().first() is some("send" | "transit") {
      journeys[item.code] = @journeys.get(item.code) else (@now + periods.transit)
    }
  }

  @journeys = journeys
}

fn Model.whereabouts(self, code: Str) -> Text {
  if @promised_to(code) is some(id) {
    request = @request(id)
    if @is_ready(id, code) { return "reserved {id} {request.patron}" }
    return "{@item(code).absence else "send"} {id} {request.patron} {request.pickup else "?"}"
  }

  if @item(code).is_on_pickup_shelf { return @item(code).absence else "reshelve" }
  if @searches.any(tie => tie.code == code) { "sought" } else { @item(code).absence else "shelved" }
}

fn Model.standing(self, id: Int) -> Text {
  request = @request(id)
  place = @requests.count(other => other.title == request.title and other.id <= id)
  promise =
    @promises.first_where(tie => tie.id == id) else return "{request.pause else "waiting"} {place}"
  until = promise.until else return "coming {place} {request.pickup else "?"}"
  "ready {place} {@item(promise.code).branch} {until}"
}

fn Model.save(edit self, take item: Item) {
  @items.retain(other => other.code != item.code)
  @searches.retain(tie => tie.code != item.code)
  @items.push(item)
  @items.sort_by(each => copy each.code)
}

fn Model.scan(edit self, item: Item, branch: Str, absence: Text?) {
  @scans += 1
  @journeys.swap_remove(item.code)
  @save(Item { ..item, branch, absence, slip: @scans, is_on_pickup_shelf: false })
}

fn Model.offer(edit self, code: Str) {
  item = @item(code)
  id = @waiting().first_where(request => request.wants(item))?.id else return
  @searches.retain(tie => tie.id != id)
  @promises.push(Tie { id, code })
  for edit request in @requests {
    if request.id == id and request.pickup is none { request.pickup = item.branch }
  }
}

fn Model.pause(edit self, id: Int, pause: Text?) {
  _ = @request(id)
  for edit request in @requests {
    if request.id == id { request.pause = pause }
  }

  if pause is none { return }
  @searches.retain(tie => tie.id != id)
  at = @promises.find_where(tie => tie.id == id) else return
  promise = @promises.remove(at)
  @offer(promise.code)
}

fn Model.finish(edit self, id: Int) {
  @pause(id, "suspended")
  @requests.retain(request => request.id != id)
}

fn Model.take_in(edit self, branch: Str, code: Str) -> Text {
  item = @item(code)
  @scan(item, branch, none)
  if @promised_to(code) is none { @offer(code) }
  if @promised_to(code) is some(id) and @request(id).pickup != some("{branch}") {
    @save(Item { ..@item(code), absence: "transit" })
  } else if @promised_to(code) is not none {
    @save(Item { ..@item(code), is_on_pickup_shelf: true })
  }

  "OK {@whereabouts(code)}"
}

fn Model.pull(edit self, branch: Str) -> Text {
  for request in @waiting() {
    var is_covered = false
    for tie in @searches.filter(tie => tie.id == request.id) {
      if not tie.is_up(@now) or @item(tie.code).branch == branch { is_covered = true }
    }

    for item in copy @items {
      if is_covered or item.branch != branch or not request.wants(item) { continue }
      if @whereabouts(item.code) != "shelved" { continue }
      @searches.push(Tie { id: request.id, code: item.code, until: @now + periods.search })
      break
    }
  }

  list = @items.filter(item => item.branch == branch and @searches.any(it => it.code == item.code))
  listing(list.map(item => "{item.code} {item.slip} {item.title} {item.edition}"))
}

fn listing(lines: [Text]) -> Text { "OK {lines.size}{lines.map(line => "\n{line}").join("")}" }

fn Model.lend(edit self, branch: Str, code: Str, patron: Str) {
  item = @item(code)
  refuse_if(item.branch != branch, "elsewhere")
  refuse_if(item.absence == "lent", "lent")
  if @promised_to(code) is some(id) {
    refuse_if(@request(id).patron != patron, "promised")
  } else if @waiting().first_where(request => request.wants(item)) is some(first) {
    refuse_if(first.patron != patron, "wanted")
  }

  @promises.retain(tie => tie.code != code)
  @scan(item, branch, "lent")
  for request in copy @requests {
    if request.patron == patron and request.wants(item) { @finish(request.id) }
  }
}

fn Model.lose(edit self, item: Item) {
  @promises.retain(tie => tie.code != item.code)
  @save(Item { ..item, absence: "missing", is_on_pickup_shelf: false })
}

fn Model.close(edit self, branch: Str) -> Text {
  var lines = List<Text>()
  for item in copy @items {
    id = @promised_to(item.code) else continue
    if item.branch != branch or item.absence == "transit" or lines.size == 1_000 { continue }
    lines.push("{item.code} {id} {@request(id).patron}")
    @lose(item)
  }

  listing(lines)
}

fn Model.route(edit self, id: Int, pickup: Str) {
  for edit request in @requests {
    if request.id == id { request.pickup = pickup }
  }

  @wind_clocks()
}

fn Model.accept(edit self, id: Int, editions: List<Text>) {
  for edit request in @requests {
    if request.id == id { request.editions = editions }
  }

  for item in copy @items {
    if @request(id).wants(item) { continue }
    @searches.retain(tie => tie.id != id or tie.code != item.code)
    if @promised_to(item.code) == id {
      @promises.retain(tie => tie.id != id)
      @offer(item.code)
    }
  }
}

fn number(word: Str) -> Int { word.to_int() else panic("the test wrote a bad number") }

// Each once, in ASCII order.
fn edition_set(words: [Str]) -> List<Text> {
  var editions = List<Text>()
  for word in words { editions.push_unique("{word}") }
  editions.sorted()
}

fn Model.respond(edit self, branch: Str, line: Str) -> Text {
  words = line.words().list()
  match words[..] {
    ["HOLD", patron, title, ..] => {
      editions = edition_set(words[3..])
      if @requests.first_where(it => it.patron == patron and it.title == title) is some(same) {
        refuse_if(same.editions != editions, "exists")
        refuse_if(same.pause == "suspended", "suspended")
        id = same.id
        @pause(id, none)
        return "OK {id}"
      }

      @ids += 1
      @requests.push(Request { id: @ids, patron, title, editions, pickup: branch })
      return "OK {@ids}"
    }
    ["PLACE", id] => return "OK {@standing(number(id))}"
    [verb, id] if verb == "SUSPEND" or verb == "RESUME" => {
      @pause(number(id), if verb == "SUSPEND" { "suspended" } else { none })
      return "OK {@standing(number(id))}"
    }
    ["EDITIONS", id] => return "OK {@request(number(id)).editions.join(" ")}".trim_end()
    ["ACCEPT", id, ..] => {
      @accept(number(id), edition_set(words[2..]))
      return "OK {@standing(number(id))}"
    }
    ["ROUTE", id] => if @request(number(id)).pickup is some(pickup) { return "OK {pickup}" }
    ["ROUTE", id, pickup] => {
      refuse_if(branches.all(name => name != pickup), "branch")
      @route(number(id), pickup)
      return "OK {@standing(number(id))}"
    }
    ["REROUTE", from, to] => {
      refuse_if(from == to, "args")
      refuse_if(branches.all(name => name != to), "branch")
      moved = @requests.filter(request => request.pickup == some("{from}"))
      for request in moved.first_items(1_000) { @route(request.id, to) }
      return listing(moved.first_items(1_000).map(request => "{request.id} {request.patron}"))
    }
    ["CANCEL", id] => @finish(number(id))
    ["BOOK", code] => {
      item = @item(code)
      return "OK {item.title} {item.edition} {item.branch} {@whereabouts(code)}"
    }
    ["ADD", code, title, edition] => {
      if @items.first_where(item => item.code == code) is some(known) {
        refuse_if(known.branch != branch, "elsewhere")
        if known.absence is some(why) { fail Refused { why } }
        return "OK"
      }

      @scan(Item { code, title, edition, branch, slip: 0 }, branch, none)
    }
    ["RETURN", code] => return @take_in(branch, code)
    ["LEND", code, patron] => @lend(branch, code, patron)
    ["PULL"] => return @pull(branch)
    ["HOLDS", patron] => {
      own = @requests.filter(it => it.patron == patron).sorted_by(it => copy it.title)
      return listing(own.map(it => "{it.id} {it.title} {@standing(it.id)}"))
    }
    [verb, ..] if verb == "PICKUPS" or verb == "SENDS" => {
      shelf = @items.filter(item => item.branch == branch and item.is_on_pickup_shelf)
      list =
        shelf.filter(it => @whereabouts(it.code).starts_with("reserved") == (verb == "PICKUPS"))
      page = list.filter(item => item.code > (words.get(1) else ""))
      return listing(page.map(item => "{item.code} {@whereabouts(item.code)}"))
    }
    ["CLOSE", closed] => return @close(closed)
    [verb, code, slip] => {
      item = @item(code)
      is_taken =
        item.absence == "lent" or item.absence == "transit" or @promised_to(code) is not none
      refuse_if(is_taken or item.slip != number(slip), "stale")
      refuse_if(item.branch != branch, "elsewhere")
      if verb == "FOUND" { return @take_in(branch, code) }
      @save(Item { ..item, absence: "missing", is_on_pickup_shelf: false })
    }
    [verb, code] => {
      item = @item(code)
      refuse_if(item.branch != branch, "elsewhere")
      @lose(item)
      if verb == "REMOVE" { @items.retain(other => other.code != code) }
    }
    else => panic("the test wrote a bad request")
  }

  "OK"
}

// ## The comparison

const catalog: List<Text> = [
  "b1 dune paper",
  "b2 dune paper",
  "b3 dune large",
  "b4 dune audio",
  "b5 emma paper",
]

const wishes: List<Text> = ["dune", "dune large", "dune paper large", "dune large paper", "emma"]
const new_editions: List<Text> = ["", "paper", "large", "audio large", "paper large paper"]

fn compare(edit library: Library, edit model: Model, branch: Str, line: Str) -> Text {
  expected = model.respond(branch, line) catch e { "ERR {e.why}" }
  model.wind_clocks()
  expect "{branch}: {line} -> {library.send(branch, line)}" == "{branch}: {line} -> {expected}"
  expected
}

fn pass_time(edit library: Library, edit model: Model, span: Duration) {
  library.now += span
  model.now += span
  for item in copy model.items {
    if model.journeys.get(item.code) is some(until) and until <= model.now {
      model.lose(item)
      model.save(Item { ..model.item(item.code), is_on_pickup_shelf: item.is_on_pickup_shelf })
      model.wind_clocks()
      expiry.expire_transit(edit library.state, item.code, library.now)
    }
  }

  for promise in model.promises.filter(tie => tie.is_up(model.now)) {
    model.pause(promise.id, "uncollected")
    model.wind_clocks()
    expiry.expire_pickup(edit library.state, promise.id, library.now, periods)
  }
}

// No reply shows this.
fn transit_deadline(library: Library, code: Str) -> Moment? {
  status = library.state.known_book(code).status
  if status is :send(_, until) | :transit(_, until) { until } else { none }
}

// Returns each book in any branch's PICKUPS or SENDS, with that branch.
fn listed_books(edit library: Library) -> List<(Text, Text)> {
  var listed = List<(Text, Text)>()
  for branch in branches {
    for query in ["PICKUPS", "SENDS"] {
      reply = library.send(branch, query)
      for line in reply.lines()[1..] { listed.push((branch, line.cut(' ').0)) }
    }
  }

  listed
}

fn may_unlist(line: Str, branch: Str, code: Str) -> Bool {
  words = line.words().list()
  match words[..] {
    ["RETURN" | "FOUND" | "LEND" | "REMOVE" | "LOST" | "MISSING", named, ..] => named == code
    ["CLOSE", closed] => closed == branch
    else => false
  }
}

// Reports use any slip that was ever printed, so many of them are late or repeated.
test "the queue agrees with a plain model" (seed: u64) {
  set_time_limit(120s)
  var library = Library {}, model = Model {}, rng = random.new(seed)
  var slips: List<(Text, Text)> = [("north", "b1 0")]
  var were_listed = List<(Text, Text)>()
  for _ in 0..170 {
    entry = catalog[rng.below(catalog.size)]
    (code, _) = entry.cut(' ')
    home = model.items.first_where(item => item.code == code)?.branch
    var branch = branches[rng.below(3)]
    patron = ["ann", "bob", "cat", "dan"][rng.below(4)]
    pickup = ["north", "south", "east", "west"][rng.below(7) / 2]
    id = max(model.ids + 1 - rng.below(6), 1)
    line = match rng.below(34) {
      0..=2 => "ADD {entry}"
      3..=5 => "HOLD {patron} {wishes[rng.below(wishes.size)]}"
      6 => "SUSPEND {id}"
      7 | 8 => "RESUME {id}"
      9 => "CANCEL {id}"
      10 | 26 | 27 => "RETURN {code}"
      11..=14 => "PULL"
      15..=17 => {
        (printer, slip) = slips[slips.size - 1 - rng.below(min(slips.size, [2, 99][rng.below(2)]))]
        branch = printer
        "{["FOUND", "MISSING"][rng.below(2)]} {slip}"
      }
      18..=21 => {
        if rng.below(4) > 0 { branch = home else branch }
        ["LEND {code} {patron}", "LEND {code} {patron}", "LOST {code}", "REMOVE {code}"][rng.below(
          4
        )]
      }
      22 => "CLOSE {home else branch}"
      23 | 24 => "ROUTE {id} {pickup}"
      25 => "REROUTE {branches[rng.below(3)]} {pickup}"
      28..=31 => "ACCEPT {id} {new_editions[rng.below(new_editions.size)]}"
      else => {
        pass_time(edit library, edit model, [12h, 24h, 96h, 168h][rng.below(4)])
        "PULL"
      }
    }

    reply = compare(edit library, edit model, branch, line)
    if line == "PULL" {
      for listed in reply.lines()[1..] {
        slips.push((branch, listed.words().list()[..2].join(" ")))
      }
    }

    // Whatever the model says, a book only leaves its branch's lists when staff deal with it.
    are_listed = listed_books(edit library)
    for (owner, gone) in were_listed.filter(it => not are_listed.has(it)) {
      expect reply.starts_with("OK") and may_unlist(line, owner, gone)
    }

    were_listed = are_listed
    for request in copy model.requests {
      _ = compare(edit library, edit model, branch, "PLACE {request.id}")
      _ = compare(edit library, edit model, branch, "ROUTE {request.id}")
      _ = compare(edit library, edit model, branch, "EDITIONS {request.id}")
    }

    for item in copy model.items {
      _ = compare(edit library, edit model, branch, "BOOK {item.code}")
      expect transit_deadline(library, item.code) == model.journeys.get(item.code)
    }

    for query in ["HOLDS {patron}", "PICKUPS", "PICKUPS {code}", "SENDS", "SENDS {code}"] {
      _ = compare(edit library, edit model, branch, query)
    }
  }
}
