# Notes

## Open questions
- **Does a patron who misses a pickup keep their place?** SPEC.md says that places are preserved
  through expired pickups, and that the book passes to the next patron. Here the request is then
  uncollected until the patron resumes it, places it again or cancels it. It never ends by itself.
- **Where does a patron collect a book?** SPEC.md has no transfers, so it's at whichever branch
  found the copy or took it back.
- **Who may do what?** SPEC.md only says that anyone can ask for their place. Here everything else
  needs a branch's token, so patrons make and change their requests through a branch.
- **Should a patron need a secret to ask for their place?** Here holds are numbered in order, so a
  stranger can list them all, and see the branch and deadline of every pickup. With a random number
  for each hold, only those who were given it could ask.
- **What should happen to a closed branch's pickup shelf?** Here, if a branch shuts or is taken out of
  BRANCHES, each book on that shelf is promised to everyone in its line in turn, and leaves them all
  uncollected. Only a RETURN at another branch stops that. A pickup's time also runs while the server
  is down. The alternative is a way to close a branch, which would stop its clocks or free its holds.

## Rules that must always hold
1. A copy that's set aside for me isn't promised or lent to anyone else.
2. My request is never filled twice, however late or often a branch reports a book found.
3. I keep my place if I suspend my request, a branch can't find the book, or a pickup expires.
4. Nobody who asked after me is given a copy that I'd accept, while I'm waiting for one.
5. I'm only given the title that I asked for, in an edition that I accept.
6. My request doesn't get stuck. If a branch doesn't answer, another is asked, and a book that
   isn't collected passes to the next patron.
7. Once the server has said OK, a crash doesn't undo it.
8. While I'm waiting, I go on waiting until I'm given a book, or I suspend or end my request.
9. Someone who hasn't signed in can't learn who I am or what I asked for.
10. When HOLD says OK, I'm waiting for that title, or a copy is set aside for me. Only RESUME undoes
    my suspension.

## Other rules that a user would notice
- A place counts every older hold on the title, even one that's suspended, ready or for another
  edition. So it never gets worse, and a patron may be served sooner than it suggests.
- A patron has one hold on a title, and its editions can't be changed. The limits on holds never
  refuse a repeat of it.
- A hold may name a title or an edition that the library doesn't have yet.
- Copies are matched strictly oldest hold first, so a patron who accepts any edition may get the only
  one that a later patron accepts.
- Any branch may see or change any patron's holds.
- Suspending a ready hold gives its book to the next patron. Resuming a hold, or placing it again,
  doesn't take a book back.
- A pickup's time counts from when the book is set aside. It starts again if the book is returned at
  another branch, where it stays promised. The patron can collect it until the server has passed it
  on, which is normally within two seconds of the deadline.
- A branch that doesn't answer keeps the book on its list, and isn't asked for a second copy for
  that hold.
- A full pull list has the oldest holds that could be matched as it filled.
- If the holds or books that a PULL picks keep changing under it, ten times running, some books are
  only listed at the next PULL. Other branches' PULLs can cause that only once.
- A missing book is on no pull list until it's found or returned. If it was on the pickup shelf, its
  patron waits again at the same place.
- A copy belongs to the branch that added it or last took it in. Only that branch may lend it, report
  on it, mark it lost or remove it.
- ADD only shelves a book. To set a new one aside at once, RETURN it too.
- Adding a copy again changes nothing. It's refused if the copy is at another branch, on loan or
  missing, and RETURN then takes it in.
- A patron who borrows a copy from the shelf ends their hold if it accepts that edition, even if it's
  suspended or has another copy ready.
- Nothing is kept of a hold that has ended, or of who borrowed a book, though an ended hold can stay
  in the data folder's files for up to a day. Patrons aren't sent notices.
