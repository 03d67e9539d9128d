// Carries out a command, and words its reply. A command edits a draft of the State, which is
// discarded if it's refused.
import ./books
import ./closing
import ./guarantees { is_valid }
import ./holds
import ./names { Branch }
import ./outcomes { deadlines_from, does_no_harm, is_acceptable, is_done }
import ./protocol { Command }
import ./queries
import ./refusal { Refusal }
import ./routing
import ./searches
import ./state { State }
import ./timing { Periods }

pub fn run(
  edit state: State,
  branch: Branch,
  command: Command,
  now: Moment,
  periods: Periods,
  branches: [Branch],
) -> Text {
  claim if is_valid(old state) {
    succeeds == is_acceptable(old state, branch, command, branches)
  }

  claim if succeeds and is_valid(old state) { is_done(old state, state, branch, command) }
  claim if succeeds {
    does_no_harm(old state, state, command, deadlines_from(now, periods))
  }

  deadlines = periods.starting(now)
  match command {
    :hold(patron, title, editions) =>
      "OK {holds.place(edit state, branch, patron, title, editions)}"
    :suspend(id) => {
      holds.suspend(edit state, id, deadlines)
      queries.place(state, id)
    }
    :resume(id) => {
      holds.resume(edit state, id)
      queries.place(state, id)
    }
    :cancel(id) => {
      holds.end(edit state, id, deadlines)
      "OK"
    }
    :accept(id, editions) => {
      holds.change_editions(edit state, id, editions, deadlines)
      queries.place(state, id)
    }
    :route(id, pickup) => {
      if not branches.has(pickup) { fail Refusal.branch }
      routing.route(edit state, id, pickup, deadlines)
      queries.place(state, id)
    }
    :reroute(from, to) => {
      if from == to { fail Refusal.args }
      if not branches.has(to) { fail Refusal.branch }
      ids = routing.reroute(edit state, from, to, deadlines)
      queries.rerouted(state, ids)
    }
    :add(barcode, title, edition) => {
      books.add(edit state, branch, barcode, title, edition)
      "OK"
    }
    :take_back(barcode) => {
      books.receive(edit state, branch, barcode, deadlines)
      queries.destination(state, barcode)
    }
    :lend(barcode, patron) => {
      books.lend(edit state, branch, barcode, patron, deadlines)
      "OK"
    }
    :lost(barcode) => {
      books.lose(edit state, branch, barcode)
      "OK"
    }
    :remove(barcode) => {
      books.remove(edit state, branch, barcode)
      "OK"
    }
    :found(barcode, slip) => {
      searches.report_found(edit state, branch, barcode, slip, deadlines)
      queries.destination(state, barcode)
    }
    :missing(barcode, slip) => {
      searches.report_missing(edit state, branch, barcode, slip)
      "OK"
    }
    :close(closed) => queries.given_up(closing.give_up_pickups(edit state, closed))
  }
}
