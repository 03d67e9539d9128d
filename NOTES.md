# Notes

## Open questions
None.

## Rules that must always hold
1. A copy that's set aside for me, whether it's ready or coming, isn't promised or lent to anyone
   else.
2. My request is never filled twice, however late or often a branch reports a book found, and however
   late a book arrives.
3. I keep my place if I suspend my request, a branch can't find the book, or a pickup expires.
4. Nobody who asked after me is given a copy that I'd accept, while I'm waiting for one.
5. I'm only given the title that I asked for, in an edition that I accept.
6. My request doesn't get stuck. If a branch doesn't answer, another is asked, and a book that
   isn't collected passes to the next patron.
7. Once the server has said OK, a crash doesn't undo it.
8. While I'm waiting, I go on waiting until I'm given a book, or I suspend or end my request.
9. Someone who hasn't signed in can't learn who I am or what I asked for.
10. When HOLD says OK, I'm waiting for that title, or a copy is set aside for me. Only RESUME undoes
    my suspension.
11. CLOSE costs nobody their place. Everyone whose book it gives up is waiting again, and no other
    hold changes.
12. CLOSE only touches books on the named branch's pickup shelf, and its reply names exactly those
    that it gave up.
13. I'm only told that my book is ready when it's at my pickup branch and not in transit, and I get
    the whole pickup time from then.
14. Neither a change of branch nor a book that never arrives costs me my place, or leaves me
    uncollected.
15. Changing my editions never costs me my place, or undoes my suspension.
16. My editions only change by an ACCEPT that names my hold, and once it says OK, they're exactly
    those that it gave.
17. Once my book is overdue on its way, nobody who asked after me gets a copy that I'd accept ahead
    of me, whatever kind of outage there was.
18. A book that's been set aside on a pickup shelf stays in that branch's PICKUPS or SENDS until
    staff scan it, lend it, remove it, report it lost or missing, or give it up with CLOSE.

## Other rules that a user would notice
- A patron who misses a pickup keeps their place, uncollected, until they resume the hold, place it
  again or cancel it. It never ends by itself.
- A patron collects at the branch that sent their HOLD, and books travel there. Only ROUTE and
  REROUTE change that branch. It has no say in who is asked to search, or who gets a copy.
- A hold that was saved before there were pickup branches takes the branch of its first book, even
  one that it had already or that's in transit from there. It keeps that branch if it loses the book.
- A book in transit that nobody wanted isn't promised again until it's scanned, even if a patron
  starts waiting for it meanwhile.
- A FOUND or MISSING of a book that SENDS lists as `reshelve` or `missing` needs its present slip,
  which SENDS doesn't show. RETURN and LOST need none.
- REROUTE takes up to 1,000 holds, oldest first, and all of those or none. Equal names get
  `ERR args`, even if they aren't in BRANCHES.
- Everything but PLACE needs a branch's token, so patrons make and change their holds through a
  branch.
- PLACE needs no secret, and holds are numbered in order. So a stranger can list them all, and see
  the pickup branch of every hold that has a book, and the deadline of every pickup.
- A pickup's time and a transit's time run while the server is down. A restart with other periods
  moves no deadline that's already set.
- Every overdue transit is expired before any command runs or any uncollected book passes on. PULL
  and the requests that only read don't wait for that, so they may still see the hold as coming.
- A patron whose transit runs out doesn't take a copy that was set aside for a later one before then.
- A place counts every older hold on the title, even one that's suspended, ready or for another
  edition. So it never gets worse, and a patron may be served sooner than it suggests.
- A patron has one hold on a title. A repeat of it is compared with the editions that it has now,
  and the limits on holds never refuse one.
- If an ACCEPT leaves out the edition of a hold's ready or coming book, that book passes to the next
  patron (rule 5), and the hold waits again at the same place and pickup branch. Accepting that
  edition again doesn't take the book back. A book that still suits stays, with its deadline.
- An ACCEPT calls off the hold's searches for editions that it leaves out, so another copy can be
  asked for at once. Its other searches go on, with the time that they had.
- The limit of 32 editions in a HOLD or an ACCEPT counts an edition each time that it's named.
- A hold may name a title or an edition that the library doesn't have yet.
- Copies are matched strictly oldest hold first, so a patron who accepts any edition may get the only
  one that a later patron accepts.
- Any branch may see or change any patron's holds.
- Suspending a ready or coming hold gives its book to the next patron. Resuming a hold, or placing it
  again, doesn't take a book back.
- A pickup's time counts from when the book is reserved at the pickup branch. If it's scanned at
  another branch, or the hold is routed to one, it stays promised, and the time starts afresh when
  it's next reserved. The patron can collect it until the server has passed it on, which is normally
  within two seconds of the deadline.
- A branch that doesn't answer keeps the book on its list, and isn't asked for a second copy for
  that hold.
- A full pull list has the oldest holds that could be matched as it filled.
- If the holds or books that a PULL picks keep changing under it, ten times running, some books are
  only listed at the next PULL. Other branches' PULLs can cause that only once.
- A missing book is on no pull list until it's found or returned. If it was promised, its patron waits
  again at the same place.
- A copy belongs to the branch that added it or last took it in. Only that branch may lend it, report
  on it, mark it lost or remove it. But any branch may CLOSE any branch's pickup shelf, even one
  that's no longer in BRANCHES.
- A book that's to be sent or in transit can be lent at the branch that last scanned it: to its own
  patron, or if it has none, as a shelved one can. A FOUND or MISSING of it is stale.
- CLOSE marks up to 1,000 books missing, as LOST does, lowest barcode first, and all of those or
  none. It takes those that are reserved or to be sent, and leaves books in transit and pickup
  branches alone. The server keeps no mark that a branch is closed.
- ADD only shelves a book. To set a new one aside at once, RETURN it too.
- Adding a copy again changes nothing. It's refused if the copy is at another branch, in transit, on
  loan or missing, and RETURN then takes it in.
- A patron who borrows a copy from the shelf ends their hold if it accepts that edition, even if it's
  suspended or has another copy ready or coming.
- Nothing is kept of a hold that has ended, or of who borrowed a book, though an ended hold can stay
  in the data folder's files for up to a day. Patrons aren't sent notices.
