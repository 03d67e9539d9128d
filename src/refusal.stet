// Why a request was refused. The client gets "ERR" and the case's name.
pub type Refusal =
  | command  // There's no such command.
  | args     // An argument is malformed, or there are too many or too few.
  | token    // No branch has that token.
  | busy     // There have been too many wrong tokens, so try again later.
  | auth     // Only a branch that has signed in may do that.
  | unknown  // There's no such hold.
  | ended    // The hold is over.
  | exists   // The patron already has a different hold on that title.
  | many     // The patron has too many holds.
  | full     // There's no room for another hold.
