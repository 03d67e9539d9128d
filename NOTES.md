# Notes

## Open questions
None.

## Rules that must always hold
1. A copy that's set aside for me, whether it's ready or coming, isn't promised or lent to anyone
   else.
2. My request is never filled twice, however late or often a branch reports a book found, and however
   late a book arrives.
3. I keep my place through a suspension, a book that can't be found or never arrives, an expired
   pickup, a CLOSE, and a change of branch or editions. Only the expired pickup leaves me
   uncollected. While I'm waiting, I go on waiting until I'm given a book, or I suspend or end my
   request.
4. Nobody who asked after me is given a copy that I'd accept while I'm waiting for one, or while my
   book is overdue on its way, whatever kind of outage there was. A copy that was set aside for them
   before then stays theirs.
5. I'm only given the title that I asked for, in an edition that I accept. My editions only change by
   an ACCEPT that names my hold, and once it says OK, they're exactly those that it gave.
6. My request doesn't get stuck. If a branch doesn't answer, another is asked, and a book that
   isn't collected passes to the next patron.
7. Once the server has said OK, a crash doesn't undo it.
8. Someone who hasn't signed in can't learn who I am or what I asked for.
9. When HOLD says OK, I'm waiting for that title, or a copy is set aside for me. Only RESUME undoes
   my suspension.
10. I'm only told that my book is ready when it's at my pickup branch and not in transit, and I get
    the whole pickup time from then.
11. CLOSE only touches books on the named branch's pickup shelf, and its reply names exactly those
    that it gave up. Their patrons are waiting again, and no other hold changes.
12. A book that's been set aside on a pickup shelf stays in that branch's PICKUPS or SENDS until
    staff scan it, lend it, remove it, report it lost or missing, or give it up with CLOSE.

## Other rules that a user would notice
### Requests
- Any run of spaces or tabs separates words, a carriage return before the newline is ignored, and a
  number may have leading zeros.
- A REROUTE with equal names that aren't in BRANCHES gets `ERR args`, and not `ERR branch`.

### Holds
- Any branch may see or change any patron's holds.
- A hold may name a title or an edition that the library doesn't have yet.
- A repeated HOLD is compared with the editions that the hold has now, and the limits on holds never
  refuse one.
- The limit of 32 editions in a HOLD or an ACCEPT counts an edition each time that it's named.
- A place counts every older hold on the title, even one that's suspended, ready or for another
  edition. So a patron may be served sooner than it suggests.
- Holds are numbered in order, so a stranger can list them all with PLACE.
- Suspending or ending a ready hold passes its book on. A book that has passed on isn't taken back
  when its last patron resumes their hold, places it again or accepts that edition again.
- A patron who borrows any copy ends their hold if it accepts that edition, even if it's suspended or
  uncollected, or has another copy ready or coming.
- An uncollected hold never ends by itself, and patrons aren't sent notices.
- Nothing is kept of a hold that has ended, or of who borrowed a book, though an ended hold can stay
  in the data folder's files for up to a day.

### Pickups and transits
- A hold's pickup branch has no say in who is asked to search, or who gets a copy.
- A hold from before there were pickup branches takes its first book's branch even if it had that
  book already, or it's in transit from there. It keeps that branch if it loses the book.
- No request moves a pickup's deadline while its hold stays ready. If the book is scanned at another
  branch, or the hold is routed to one, it stays promised, and the pickup time starts afresh when
  it's next reserved.
- A patron can collect their book until the server has passed it on, which is normally within two
  seconds of the deadline.
- A pickup's time and a transit's time run while the server is down. A restart with other periods
  moves no deadline that's already set.
- PULL and the requests that only read don't wait for the server to catch up on overdue transits, so
  they may still see such a hold as coming.
- A book in transit that nobody wanted isn't promised again until it's scanned, even if a patron
  starts waiting for it meanwhile.

### Searches
- Copies are matched strictly oldest hold first, so a patron who accepts any edition may get the only
  one that a later patron accepts.
- A branch that doesn't answer keeps the book on its list, and isn't asked for a second copy for
  that hold.
- A full pull list has the oldest holds that could be matched as it filled.
- If the holds or books that a PULL picks keep changing under it, ten times running, some books are
  only listed at the next PULL. Other branches' PULLs can cause that only once.
- An ACCEPT calls off the hold's searches for editions that it leaves out, so another copy can be
  asked for at once. Its other searches go on, with the time that they had.
- MISSING isn't a scan, so the same slip serves for a repeat, or for a FOUND. A stale report from the
  wrong branch gets `ERR stale`, and not `ERR elsewhere`.
- A FOUND or MISSING of a book that's to be sent or in transit is stale. One of a book that SENDS
  lists as `reshelve` or `missing` needs its present slip, which SENDS doesn't show.

### Books
- A copy belongs to the branch that added it or last took it in. Only that branch may lend it, report
  on it, mark it lost or remove it.
- A book that's to be sent or in transit can be lent to its own patron, or if it has none, as a
  shelved one can.
- A missing book is on no pull list until it's found or returned.
- ADD only shelves a book. To set a new one aside at once, RETURN it too.
- Adding a copy again changes nothing. It's refused if the copy is at another branch, in transit, on
  loan or missing, and RETURN then takes it in.
