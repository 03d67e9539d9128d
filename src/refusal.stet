// Why a request was refused. The client gets "ERR" and the case's name, which README.md explains.
pub type Refusal =
  | command    // There's no such command.
  | args       // An argument is malformed, or there are too many or too few.
  | token      // No branch has that token.
  | busy       // There are too many connections or wrong tokens, or the server is stopping.
  | auth       // Only a branch that has signed in may do that.
  | branch     // There's no such branch in BRANCHES.
  | unknown    // There's no such hold or book.
  | ended      // The hold is over.
  | exists     // The patron has a different hold on that title, or another book has that barcode.
  | suspended  // The patron has that hold already, and has to resume it.
  | elsewhere  // The book is at another branch.
  | transit    // The book is in transit.
  | lent       // The book is on loan.
  | missing    // The book is marked missing.
  | promised   // The book is set aside for another patron.
  | wanted     // Another patron is first in line for the book.
  | stale      // The book has been scanned since that slip was printed.
  | many       // The patron has too many holds.
  | full       // There's no room for another hold or book.
