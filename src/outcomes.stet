// What a command has to do and to leave alone, as terms for the claims on `commands.run`. Nothing
// here runs, or calls the code that it judges.
import ./names { HoldId }
import ./protocol { Command }
import ./state { State }

// ## What it leaves alone

// A hold's status only changes in these ways. So one that's waiting goes on waiting until it's
// given a book, suspended by name or ended.
pub spec fn changes_status_with_cause(before: State, after: State, command: Command) -> Bool {
  every id: HoldId {
    if before.holds.row(id) is some(was)
        and after.holds.row(id) is some(hold)
        and hold.status != was.status {
      match (was.status, hold.status) {
        (_, :suspended) => command == :suspend(id)
        (:suspended | :uncollected, :waiting) => command == :resume(id)
        (:waiting, :ready(_, _)) => true
        (:ready(book, _), :waiting) => command == :lost(book) or command == :remove(book)
        // A pickup's time only starts again if its book has moved.
        (:ready(book, _), :ready(_, _)) => command == :take_back(book)
          and after.books.row(book)?.branch != before.books.row(book)?.branch
        else => false
      }
    }
  }
}
