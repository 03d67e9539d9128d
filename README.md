# Library hold queue

A TCP server that keeps a library's patrons in line for titles. Branch terminals call in for lists
of books to pull, and report each as found or missing. A copy that's found or returned is set aside
for the oldest waiting hold that accepts its edition, travels to that patron's branch, and passes to
the next if it isn't collected.

## Running it

    stet build
    export BRANCHES="north:$(openssl rand -hex 16),south:$(openssl rand -hex 16)"
    tmp/main --listen 127.0.0.1:7000 --data data

BRANCHES has each branch's name and token. `--pickup-time` is how long a patron has to collect a
book (168h by default), `--search-time` is how long a branch has to find one before another is asked
too (24h), and `--transit-time` is how long one may be on its way before it's marked missing (120h).
Each may be from a second to a year. Nothing is encrypted, so use a private network or a TLS proxy.

Data from earlier releases opens as it is. Back it up first, since they refuse it once this one has
saved something that they don't know: a pickup branch, or a book that SENDS lists as `reshelve` or
`missing`. Books that they called shelved or missing stay so, and aren't listed.

Here the north branch's terminal is on the left, and the replies are on the right. TOKEN is its
token.

    AUTH TOKEN            OK north
    ADD n1 dune paper     OK
    ADD n2 dune large     OK
    HOLD ann dune         OK 1
    HOLD bob dune large   OK 2
    PULL                  OK 2
                          n1 1 dune paper
                          n2 2 dune large
    MISSING n1 1          OK
    FOUND n2 2            OK reserved 1 ann
    FOUND n2 2            ERR stale
    PLACE 2               OK waiting 2
    LEND n2 ann           OK
    RETURN n2             OK reserved 2 bob

## The protocol

A request is one line of words, of up to 4,096 bytes. A name has 1 to 64 printable ASCII characters
and no spaces, and case matters. A reply is `OK …` or `ERR word`, and a list is `OK n` followed by n
lines. A change is on disk before its OK. Every request but PLACE needs an AUTH first.

| Request | What it does | After `OK` |
|-|-|-|
| `AUTH token` | Signs in as a branch | its name |
| `PLACE hold` | Asks where a hold stands | standing |
| `HOLD patron title [edition…]` | Joins the line, for those editions or for any, to collect at this branch | the hold's number |
| `SUSPEND hold`, `RESUME hold` | Lets books pass a hold by, or stops that | standing |
| `CANCEL hold` | Leaves the line | |
| `EDITIONS hold` | Asks which editions a hold accepts | each once, in ASCII order, or nothing if it accepts any |
| `ACCEPT hold [edition…]` | Replaces them with those, or with any | standing |
| `ROUTE hold` | Asks for a hold's pickup branch | its name, if it has one |
| `ROUTE hold branch` | Changes that branch | standing |
| `REROUTE old new` | Routes the oldest 1,000 of old's holds to new | list of `hold patron` |
| `HOLDS patron` | Lists a patron's holds | list of `hold title standing` |
| `PULL` | Lists the books that this branch should look for | list of `barcode slip title edition` |
| `FOUND barcode slip` | Reports that a listed book was found | status |
| `MISSING barcode slip` | Reports that it wasn't | |
| `RETURN barcode` | Takes in a book that staff have in hand | status |
| `LEND barcode patron` | Checks a book out, which ends the hold that it fills | |
| `PICKUPS [barcode]` | Lists up to 1,000 reserved books on this branch's pickup shelf, after that one | list of `barcode status` |
| `SENDS [barcode]` | The same, for the other books there, which staff should scan | list of `barcode status` |
| `ADD barcode title edition` | Records a copy on this branch's shelves | |
| `LOST barcode`, `REMOVE barcode` | Marks a copy missing, or forgets it | |
| `CLOSE branch` | Gives up the first 1,000 promised books on that branch's pickup shelf | list of `barcode hold patron` |
| `BOOK barcode` | Looks up a copy | `title edition branch status` |

- A **standing** is `waiting N`, `suspended N`, `uncollected N`, `coming N branch` or
  `ready N branch deadline`, where N is the place in the title's line, and the branch is the pickup
  branch. An uncollected hold missed its pickup, and books pass it by until it's resumed or placed
  again.
- Placing a hold again, with the same editions, gives its number, and an uncollected one then waits
  at its old place. A suspended one gets `ERR suspended`, since only RESUME undoes that. Other
  editions get `ERR exists`, since only ACCEPT changes those.
- ACCEPT keeps a hold's place and pickup branch, and a suspended or uncollected hold stays so. If it
  leaves out the edition of a book that's ready or coming, that book passes to the next patron, and
  the reply is `waiting N`. A shelved copy that now suits the hold waits for a PULL or a scan.
- A **status** is `shelved`, `sought`, `reserved hold patron`, `send hold patron branch`,
  `transit hold patron branch`, `transit`, `reshelve`, `lent` or `missing`.
- A **slip** is a number that changes whenever its book is scanned. A report counts however late it
  is, unless its slip is out of date. It then gets `ERR stale`, and BOOK says where the copy belongs.
- A found book goes to whoever is first in line by then, as a returned one does. That calls off
  every search for their hold.
- SENDS lists a book as `send …`, `reshelve` or `missing`. Scan each with RETURN, or report it LOST
  if it isn't there.

src/refusal.stet explains the words after `ERR`. There are three more: `long` for a line that's too
long, `unsaved` if a change couldn't be saved, and `unsure` if it may have been. `ERR command`,
`token`, `busy` and `long` close the connection, and so do five idle minutes. Clients that haven't
signed in may keep half of the server's connections open. Beyond that, each gets one reply and then
`ERR busy`. A flood of new connections can still fill the server for seconds at a time, so a terminal
that gets `ERR busy` should connect again.

There's room for 2,000,000 books and 500,000 holds, with 1,000 holds for a patron, 32 editions in a
hold and 1,000 books on a pull list. At that size, with short names, the server takes about 250 MB,
and a PULL takes up to about two seconds, during which other clients are still served. Branches that
call in at once take turns to add to their lists, so the last may wait that long for each. A REROUTE
looks through the old branch's whole pickup shelf, which holds up other changes for up to about half
a second if every hold is ready there. If every hold's transit ran out during an outage, changes wait
about half a minute for the server to catch up.

## Repeating a request

After `ERR unsure` or no reply, the request may or may not have been carried out. The server can't
recognize a repeat, so every request counts as new. **Only repeat a request while it's still true.**

- Repeat a RETURN only while the book is still in hand. If it has been lent since, the repeat undoes
  the loan, and the next patron is promised a book that isn't there.
- Repeat a HOLD only while the patron still wants the title. If they've borrowed it or canceled
  since, the repeat puts them in line again, until that new hold is canceled.

**To free a patron who's been promised a book that isn't there,** send `LOST barcode` from the book's
branch, which BOOK gives. They wait again at the same place, and RETURN takes the book in when it
comes back. Anyone whose pickup of it has run out meanwhile is uncollected, and needs a RESUME.

## A book's journey

A hold's **pickup branch** is the one that first sent its HOLD, until a ROUTE or a REROUTE names
another that's in BRANCHES. A hold from before there were pickup branches has none until it has a
book, and then takes that book's branch.

| Status | Where the book is | What staff do | Its hold is |
|-|-|-|-|
| `reserved` | At the pickup branch | Keep it on the pickup shelf | ready, and the pickup time starts |
| `send` | On a pickup shelf, but it's now wanted at another branch | Find it with SENDS, and scan it with RETURN | coming |
| `transit` | In a van, after a scan at any other branch | Send it to the branch that's named, and scan it with RETURN when it arrives | coming |
| `reshelve` | On a pickup shelf, but its promise ended with nobody waiting | Find it with SENDS, and scan it with RETURN | |

If a coming hold is suspended, ends or stops accepting that edition, its book passes to the next
patron at once. A `send` book that's wanted where it is becomes reserved. A book in transit stays so
until it's scanned. If nobody wants it, its status is just `transit`, and it's on no pull list. It
belongs to the branch that last scanned it, where LEND, LOST and REMOVE still work.

A reserved or `send` book that nobody wants any more becomes `reshelve`. It's on no pull list, and
isn't promised again until it's scanned, though other copies may be sought. Every other request,
including CLOSE, treats it as shelved.

The transit time counts from when a book became `send` or `transit`, or from its last scan if that's
later. When it's up, the book is marked missing, and its patron waits again at the same place. If it
turns up, scan it with RETURN. A `send` book then stays in SENDS, as `missing`, until it's scanned,
lent or removed, or reported LOST or MISSING. No other missing book is listed.

From the moment that a transit time is up, its patron counts as waiting whenever a copy is set aside
or lent. So after an outage of any kind, changes wait while the server catches up. If it can't save
that, they get `ERR unsaved`.

## Closing and opening a branch

**When a branch closes,** send `CLOSE branch` from any branch's terminal, and repeat it until it says
`OK 0`. That works even after the name has been taken out of BRANCHES. Otherwise each book on its
pickup shelf is promised to its whole line in turn, and leaves them all uncollected.

**Send `REROUTE branch other` too,** until it says `OK 0`, or copies will keep being sent to the
closed branch. Its reply lists the patrons who now collect at the other one, and a repeat doesn't
list them again.

CLOSE gives up the books that are reserved or to be sent, and leaves books in transit and pickup
branches alone. Each book that's given up is marked missing. Its patron waits again at the same
place, and other branches can be asked for them at once. The reply lists those patrons, in order of
barcode, so that staff can tell them. Keep it, since a repeat doesn't list them again, even if the
first reply was lost.

Nothing else changes, and the server keeps no mark that the branch is closed. So its terminals should
stop sending PULL, FOUND and RETURN. A hold that's on its pull list goes to other branches when the
search time is up, and a patron who's uncollected already needs a HOLD or a RESUME.

**When it opens again,** put its name back in BRANCHES if it was taken out, and scan each book on the
pickup shelf with RETURN. The reply says whom the book is for now, or that it should be shelved.
Holds that were rerouted stay so, until a ROUTE brings them back.

## What's proved

**Of every change to the saved data,** including any that's added later (src/guarantees.stet):

- A copy is promised to one patron at a time, whether it's ready or coming.
- A hold that has a book is ready exactly when that book is at its pickup branch and not in transit.
- A hold that has a book is never given another, and a hold that has ended never comes back.
- A promised book has the title that was asked for, in an edition that's accepted.
- A book is only promised to a waiting hold, and never while an older one is waiting for it.
- Once a patron's transit time is up, no copy that they accept is promised to a later patron, even
  if the server has yet to notice. Nor is one lent to a later patron, unless it was theirs already
  and isn't overdue itself.
- When a promise ends, its book is set aside for the next patron who's waiting for it, unless it's
  lent, lost or removed. That covers suspending, canceling, changing editions, expiry and borrowing
  another copy.
- A book is only sought for a hold that's still waiting and accepts it, and no branch is asked for
  two books for one hold.
- Holds keep their order, and a new one joins at the back, so a place never gets worse.
- A book never gets an old slip back.

**Of each command,** which is any request that changes something, but PULL (src/outcomes.stet):

- It's accepted exactly when the rules allow it, which `is_acceptable` lists. So a FOUND or a MISSING
  counts however late it is, unless its book has been scanned since, is set aside, in transit or on
  loan, or is at another branch.
- It does what it says. A new HOLD is waiting at the back of the line, SUSPEND suspends, RESUME
  makes a suspended or uncollected hold wait again, and CANCEL ends it. After an ADD, the branch has
  that copy, and it isn't in transit, on loan or missing. A book that's returned or found is set
  aside if anyone is waiting for it: reserved if they collect there, and otherwise in transit. A
  loan ends the hold that it fills.
- After any HOLD that's accepted, its patron is waiting for that title or has a copy set aside. A
  repeat changes nothing, except that an uncollected hold waits again. Only RESUME makes a suspended
  hold wait again.
- Only its own patron can borrow a promised book. Nobody can borrow any other book ahead of those
  who are waiting for it.
- Only a HOLD puts anyone in line, and only its own patron, for what they asked for.
- A hold only leaves the line when it's canceled, or its patron borrows a book that it accepts. Until
  then a waiting hold goes on waiting, unless it's given a book or is itself suspended. So a
  suspension or a missing book costs nobody their place.
- A command only takes a promised book away if it suspends or ends that hold, drops the book's
  edition from it, or is a LOST, REMOVE or CLOSE of that book. Unless the hold is suspended or
  ended, its patron waits again. No RETURN, FOUND or MISSING takes one away. Any branch may change
  any hold, so nothing shows that the patron asked for it.
- A patron gets the whole pickup time from when their hold becomes ready, and no command extends it
  while it stays so. A ready hold only goes back to coming if its book is scanned at another branch,
  or it's routed to one.
- A book gets the whole transit time when it sets out or is scanned, and nothing else moves that
  time.
- A new hold is collected at the branch that sent it, and only ROUTE and REROUTE change that. An old
  hold that has no pickup branch takes its book's.
- ROUTE and REROUTE take away no hold and no promised book, and a hold that's waiting, suspended or
  uncollected stays so. A ROUTE to the present branch changes nothing.
- A REROUTE moves the old branch's oldest 1,000 holds, or all if there are fewer, and no others. The
  list for its reply has exactly their numbers, in order. Adding the patrons' names is only tested.
- A hold's editions only change by an ACCEPT that names it, and are then exactly those that it gave.
  Naming the present editions changes nothing. EDITIONS' reply is only tested.
- After an ACCEPT, every hold has the place and any pickup branch that it had, and a suspended or
  uncollected one stays so. Whoever still accepts their book keeps it, with the same deadline.
- Except in a CLOSE, little can happen to a book that the command doesn't name. A promised one may
  pass to another patron or to nobody, or be wanted at another branch. If it's on a pickup shelf and
  passes to nobody, it becomes `reshelve`. A sought one may leave its pull list, if its hold has
  stopped waiting for it. Neither goes into transit or leaves it.
- A book that belongs in a branch's PICKUPS or SENDS goes on belonging in one of them, until a
  RETURN, FOUND, LEND, REMOVE, LOST or MISSING names it, or a CLOSE gives it up. That holds for
  expiries and PULL too. That the replies list those books is only tested.
- A CLOSE only changes promised books on the named branch's pickup shelf, by marking them missing.
  Their patrons wait again at the same places, and no other hold changes. It takes the lowest 1,000
  barcodes, or all if there are fewer. The list for its reply has exactly those books, in order, each
  with its hold and patron. Putting that list into words is only tested.

**Of the rest:**

- When the server expires a pickup, its hold stays in line, uncollected. The only other hold that
  changes is the one that gets its book, with the whole pickup time, or the whole transit time if it
  has to be sent. No book is lent, lost, moved or given a new slip, and no hold's editions change.
- When the server expires a transit, the book is marked missing, and its patron waits again, at the
  same place and pickup branch. It belongs in SENDS exactly if it was still to be sent. No other book
  or hold changes.
- A PULL changes no hold. It only starts searches on its own branch's shelves, each with the search
  time, and not for a hold that another branch still has time to find a book for.
- A place is one more than the number of older holds on the title.
- PLACE's reply or refusal depends only on whether that number has been used or has ended, the
  hold's status and place, and if it has a book, its pickup branch and any deadline. So it gives
  away no patron, title, edition or barcode (src/privacy.stet). A stranger can still count the
  holds, and watch places move.

**Where the proofs stop:**

- They're about the functions that change or read the data, given a parsed request, a branch, the
  time, the periods and the names in BRANCHES. They say nothing of a call that panics, or of how long
  one takes.
- They cover one change at a time, at the time that the store gives it. They don't say how soon a
  pickup or a transit is expired, or that the server finishes catching up.
- They trust the store to keep what's saved, and to undo a command that's refused.
- They suppose that the data began empty and was only ever changed by these rules, even if it's from
  before there were pickup branches. Nothing checks that as it's loaded.
- A new kind of change that isn't a command would only be held to the first list. That wouldn't stop
  it ending a hold, undoing a suspension, changing a hold's editions or dropping a book from SENDS.

## What's checked at run time

- A pickup or a transit is only expired if it's overdue.
- The store refuses a second hold by one patron on one title.

## What's only tested

- Which books are proposed for a pull list, and so that another branch is in fact asked when one is
  silent. That a list has at most 1,000 books, and that branches who call in at once all get theirs.
- That an overdue pickup or transit is noticed, and that a request isn't refused while the server
  catches up. That the server passes on the right time, periods and branches.
- That data from earlier releases opens, with the same standings, statuses and deadlines.
- Counting a patron's holds, for the limit of 1,000.
- Parsing, signing in, that each request reaches the right function as the right branch, and the
  words and numbers in replies and lists.
- That a stranger gets nothing but PLACE, that strangers can't keep every connection, that no token
  is logged, and that the files are private.
- That clients who act at once get consistent answers, and that what was confirmed survives a crash,
  a power failure or a full disk. That those leave a CLOSE, a REROUTE or an ACCEPT wholly done or
  not done at all.

The tests compare the queue with a plain model, run the whole server under simulated faults, and run
the built server with a hundred clients. The scripts in slow/ fill it to its limits.
