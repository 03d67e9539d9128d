# Library hold queue

This is a TCP server that keeps a library's patrons in line for titles whose copies are scattered
across its branches. A patron's request for a title is called a **hold**. Each branch's terminal asks
the server for a list of books to pull from its shelves, and reports each one as found or missing. A
copy that's found or returned is set aside for the oldest waiting hold that accepts its edition. It
travels to that patron's branch, and passes to the next patron if it isn't collected.

## Trying it

Build the server, and start it with two branches. BRANCHES gives each one's name, and the token that
it signs in with.

    stet build
    export BRANCHES=north:token-of-the-north,south:token-of-the-south
    tmp/main --listen 127.0.0.1:7000 --data tmp/example

Leave that running, and connect from a second window. Any program that sends lines of text over TCP
will do, such as curl.

    curl -N telnet://127.0.0.1:7000

You're now the north branch's terminal. Type each line on the left, and you'll get the reply on the
right.

    AUTH token-of-the-north   OK north
    ADD n1 dune paper         OK
    ADD n2 dune large         OK
    HOLD ann dune             OK 1
    HOLD bob dune large       OK 2
    PULL                      OK 2
                              n1 1 dune paper
                              n2 2 dune large
    MISSING n1 1              OK
    FOUND n2 2                OK reserved 1 ann
    FOUND n2 2                ERR stale
    PLACE 2                   OK waiting 2
    LEND n2 ann               OK
    RETURN n2                 OK reserved 2 bob

North has two copies of Dune, with the barcodes n1 and n2. Ann asks for any edition, and then Bob
asks for large print. PULL lists both copies, each with a slip number for its report. Staff can only
find n2, so it goes to Ann, who asked first, and a second report of it is refused. Bob gets it when
she brings it back.

Press Ctrl-C in each window to stop. The holds are saved in tmp/example, so remove that folder before
you try the example again.

## Running it for a library

Give each branch a random token, such as one from `openssl rand -hex 16`, and give `--data` a folder
that will be kept. Nothing is encrypted, so use a private network or a TLS proxy. Ctrl-C or SIGTERM
stops the server cleanly.

Three more flags set how long things may take, and each may be from a second to a year.

- `--pickup-time` is how long a patron has to collect a book (168h by default).
- `--search-time` is how long a branch has to find one before another is asked too (24h).
- `--transit-time` is how long one may be on its way before it's marked missing (120h).

### Cautions

- Set `DATA_THERE=1` after the first start, or a mistyped `--data` starts an empty library. With that
  setting, a server that finds no data exits with code 2.
- Copy the data folder after a clean stop. If a crashed server's journal is cut short, as by a bad
  copy, it opens without its last holds.
- A token can't have a space, and BRANCHES needs commas between its branches. After either mistake
  the server starts, but a branch can't sign in.
- With the longest names, a full server took 2.4 GB. When memory is short, changes get `ERR unsaved`,
  and at worst so does CANCEL, until the limit in STET_MEMORY is raised.
- A title with spaces is read as a title and editions. So `HOLD bob war and peace` asks for `war`, in
  the editions `and` and `peace`.
- A CLOSE or REROUTE of a misspelled branch says `OK 0`, as if the job were done.
- A deadline that was set by a wrong clock stays when the clock is put right.
- A ROUTE away and back renews a pickup, though the book never moves.

### Limits

There's room for 2,000,000 books and 500,000 holds, with 1,000 holds for a patron, 32 editions in a
hold and 1,000 books on a pull list. At that size, with short names, the server takes about 250 MB,
and a PULL takes up to about two seconds, during which other clients are still served. Branches that
call in at once take turns to add to their lists, so the last may wait that long for each. A REROUTE
looks through the old branch's whole pickup shelf, which holds up other changes for up to about half
a second if every hold is ready there. If every hold's transit ran out during an outage, changes wait
about half a minute for the server to catch up.

A connection is closed after five idle minutes. Clients that haven't signed in may keep half of the
server's connections open. Beyond that, each gets one reply and then `ERR busy`. A flood of new
connections can still fill the server for seconds at a time, so a terminal that gets `ERR busy`
should connect again.

### Upgrading

Data from earlier releases opens as it is. Back it up first, since they refuse it once this one has
saved something that they don't know: a pickup branch, or a book that SENDS lists as `reshelve` or
`missing`. Books that they called shelved or missing stay so, and aren't listed.

## The protocol

A request is one line of words, of up to 4,096 bytes. A name has 1 to 64 printable ASCII characters
and no spaces, and case matters. A reply is `OK …` or `ERR word`, and a list is `OK n` followed by n
lines. A change is on disk before its OK. Every request but PLACE needs an AUTH first.

| Request | What it does | After `OK` |
|-|-|-|
| `AUTH token` | Signs in as a branch | its name |
| `PLACE hold` | Asks where a hold stands | standing |
| `HOLD patron title [edition…]` | Joins the line, for those editions or for any, to collect at this branch | the hold's number |
| `SUSPEND hold`, `RESUME hold` | Lets books pass a hold by, or stops that | standing |
| `CANCEL hold` | Leaves the line | |
| `EDITIONS hold` | Asks which editions a hold accepts | each once, in ASCII order, or nothing if it accepts any |
| `ACCEPT hold [edition…]` | Replaces them with those, or with any | standing |
| `ROUTE hold` | Asks for a hold's pickup branch | its name, if it has one |
| `ROUTE hold branch` | Changes that branch | standing |
| `REROUTE old new` | Routes the oldest 1,000 of old's holds to new | list of `hold patron` |
| `HOLDS patron` | Lists a patron's holds | list of `hold title standing` |
| `PULL` | Lists the books that this branch should look for | list of `barcode slip title edition` |
| `FOUND barcode slip` | Reports that a listed book was found | status |
| `MISSING barcode slip` | Reports that it wasn't | |
| `RETURN barcode` | Takes in a book that staff have in hand | status |
| `LEND barcode patron` | Checks a book out, which ends the hold that it fills | |
| `PICKUPS [barcode]` | Lists up to 1,000 reserved books on this branch's pickup shelf, after that one | list of `barcode status` |
| `SENDS [barcode]` | The same, for the other books there, which staff should scan | list of `barcode status` |
| `ADD barcode title edition` | Records a copy on this branch's shelves | |
| `LOST barcode`, `REMOVE barcode` | Marks a copy missing, or forgets it | |
| `CLOSE branch` | Gives up the first 1,000 promised books on that branch's pickup shelf | list of `barcode hold patron` |
| `BOOK barcode` | Looks up a copy | `title edition branch status` |

- A patron has at most one hold on a title.
- A **standing** is `waiting N`, `suspended N`, `uncollected N`, `coming N branch` or
  `ready N branch deadline`, where N is the place in the title's line, and the branch is the pickup
  branch. An uncollected hold missed its pickup, and books pass it by until it's resumed or placed
  again.
- Placing a hold again, with the same editions, gives its number, and an uncollected one then waits
  at its old place. A suspended one gets `ERR suspended`, since only RESUME undoes that. Other
  editions get `ERR exists`, since only ACCEPT changes those.
- ACCEPT keeps a hold's place and pickup branch, and a suspended or uncollected hold stays so. If it
  leaves out the edition of a book that's ready or coming, that book passes to the next patron, and
  the reply is `waiting N`. A shelved copy that now suits the hold waits for a PULL or a scan.
- A **status** is `shelved`, `sought`, `reserved hold patron`, `send hold patron branch`,
  `transit hold patron branch`, `transit`, `reshelve`, `lent` or `missing`.
- A **slip** is a number that changes whenever its book is scanned. A report counts however late it
  is, unless its slip is out of date. It then gets `ERR stale`, and BOOK says where the copy belongs.
- A found book goes to whoever is first in line by then, as a returned one does. That calls off
  every search for their hold.
- If a promised book is lost or removed, its patron waits again at the same place.
- SENDS lists a book as `send …`, `reshelve` or `missing`. Scan each with RETURN, or report it LOST
  if it isn't there.

### The words after `ERR`

The first four also close the connection.

| Word | What it means |
|-|-|
| `command` | There's no such request. |
| `token` | No branch has that token. |
| `busy` | There are too many connections or wrong tokens, or the server is stopping. |
| `long` | The line has more than 4,096 bytes. |
| `args` | An argument is malformed, there are too many or too few, or a REROUTE names one branch twice. |
| `auth` | Only a branch that has signed in may do that. |
| `branch` | The new pickup branch isn't in BRANCHES. |
| `unknown` | There's no such hold or book. |
| `ended` | The hold was canceled, or its patron has borrowed a copy. |
| `exists` | The patron's hold on that title has other editions, or another book has that barcode. |
| `suspended` | The patron has that hold already, and has to resume it. |
| `elsewhere` | The book belongs to another branch. |
| `transit` | The book is in transit. |
| `lent` | The book is on loan. |
| `missing` | The book is marked missing. |
| `promised` | The book is set aside for another patron. |
| `wanted` | Another patron is first in line for the book. |
| `stale` | The book has been scanned since that slip was printed. |
| `many` | The patron has 1,000 holds already. |
| `full` | There's no room for another hold or book. |
| `unsaved` | The change couldn't be saved, so it wasn't made. |
| `unsure` | The change may or may not have been saved. |

## Repeating a request

After `ERR unsure` or no reply, the request may or may not have been carried out. The server can't
recognize a repeat, so every request counts as new. **Only repeat a request while it's still true.**

- Repeat a RETURN only while the book is still in hand. If it has been lent since, the repeat undoes
  the loan, and the next patron is promised a book that isn't there.
- Repeat a HOLD only while the patron still wants the title. If they've borrowed it or canceled
  since, the repeat puts them in line again, until that new hold is canceled.

**To free a patron who's been promised a book that isn't there,** send `LOST barcode` from the book's
branch, which BOOK gives. They wait again at the same place, and RETURN takes the book in when it
comes back. Anyone whose pickup of it has run out meanwhile is uncollected, and needs a RESUME.

## A book's journey

A hold's **pickup branch** is the one that first sent its HOLD, until a ROUTE or a REROUTE names
another that's in BRANCHES. A hold from before there were pickup branches has none until it has a
book, and then takes that book's branch.

| Status | Where the book is | What staff do | Its hold is |
|-|-|-|-|
| `reserved` | At the pickup branch | Keep it on the pickup shelf | ready, and the pickup time starts |
| `send` | On a pickup shelf, but it's now wanted at another branch | Find it with SENDS, and scan it with RETURN | coming |
| `transit` | In a van, after a scan at any other branch | Send it to the branch that's named, and scan it with RETURN when it arrives | coming |
| `reshelve` | On a pickup shelf, but its promise ended with nobody waiting | Find it with SENDS, and scan it with RETURN | |

If a coming hold is suspended, ends or stops accepting that edition, its book passes to the next
patron at once. A `send` book that's wanted where it is becomes reserved. A book in transit stays so
until it's scanned. If nobody wants it, its status is just `transit`, and it's on no pull list. It
belongs to the branch that last scanned it, where LEND, LOST and REMOVE still work.

A reserved or `send` book that nobody wants any more becomes `reshelve`. It's on no pull list, and
isn't promised again until it's scanned, though other copies may be sought. Every other request,
including CLOSE, treats it as shelved.

The transit time counts from when a book became `send` or `transit`, or from its last scan if that's
later. When it's up, the book is marked missing, and its patron waits again at the same place. If it
turns up, scan it with RETURN. A `send` book then stays in SENDS, as `missing`, until it's scanned,
lent or removed, or reported LOST or MISSING. No other missing book is listed.

From the moment that a transit time is up, its patron counts as waiting whenever a copy is set aside
or lent. So after an outage of any kind, changes wait while the server catches up. If it can't save
that, they get `ERR unsaved`.

## Closing and opening a branch

**When a branch closes,** send `CLOSE branch` from any branch's terminal, and repeat it until it says
`OK 0`. That works even after the name has been taken out of BRANCHES. Otherwise each book on its
pickup shelf is promised to its whole line in turn, and leaves them all uncollected.

**Send `REROUTE branch other` too,** until it says `OK 0`, or copies will keep being sent to the
closed branch. Its reply lists the patrons who now collect at the other one, and a repeat doesn't
list them again.

CLOSE gives up the books that are reserved or to be sent, and leaves books in transit and pickup
branches alone. Each book that's given up is marked missing. Its patron waits again at the same
place, and other branches can be asked for them at once. The reply lists those patrons, in order of
barcode, so that staff can tell them. Keep it, since a repeat doesn't list them again, even if the
first reply was lost.

Nothing else changes, and the server keeps no mark that the branch is closed. So its terminals should
stop sending PULL, FOUND and RETURN. A hold that's on its pull list goes to other branches when the
search time is up, and a patron who's uncollected already needs a HOLD or a RESUME.

**When it opens again,** put its name back in BRANCHES if it was taken out, and scan each book on the
pickup shelf with RETURN. The reply says whom the book is for now, or that it should be shelved.
Holds that were rerouted stay so, until a ROUTE brings them back.

## What's proved

`stet prove` shows that these hold for every library, whatever requests it gets and in any order.
The exact statements are in src/guarantees.stet, src/outcomes.stet and src/privacy.stet, and in the
claims beside the code.

- **A copy is promised to one patron at a time,** and nobody else can borrow it. It has the title
  that they asked for, in an edition that they accept. No RETURN, FOUND, MISSING or change of pickup
  branch takes it away.
- **A hold is never filled twice,** however late a book is reported found. A hold that has a book
  isn't given another, and one that has ended never comes back.
- **Nobody loses their place.** A new hold joins at the back, and a place never gets worse. A hold
  only ends when it's canceled, or its patron borrows a book that it accepts. A waiting hold goes on
  waiting until it gets a book, is suspended or ends. If a promised book is marked missing or
  removed, its patron waits again, and if their pickup expires, they stay in line as uncollected.
- **Nobody is passed over.** A patron isn't given a copy that wasn't theirs already while someone who
  asked earlier is waiting for it, or would accept it and has a book that's overdue on its way. When
  a copy is returned, found, left uncollected or let go by its patron, it's set aside if anyone is
  waiting for it at that moment.
- **A book is only called ready when it's at the pickup branch,** and the patron then gets the whole
  pickup time. A book gets the whole transit time when it sets out or is scanned on its way.
- **A hold stays as it was asked for.** Only RESUME undoes a suspension, only ACCEPT changes its
  editions, and once it has a pickup branch, only ROUTE and REROUTE change that.
- **Staff only look for books that someone is waiting for.** No branch is asked for two copies for
  one hold at once, and another isn't asked while the first is looking and still has time.
- **A book on a pickup shelf isn't forgotten.** Once it belongs in PICKUPS or SENDS, it goes on
  belonging in one of them until staff scan it, lend it, remove it, report it lost or missing, or
  give it up with CLOSE.
- **A request that changes something is accepted exactly when the rules allow it,** and then makes
  the change that it asks for. PULL is the exception, since its choice of books is only tested.
- **CLOSE and REROUTE take just what they should.** CLOSE gives up the first 1,000 promised books on
  that branch's pickup shelf, and REROUTE moves that branch's 1,000 oldest holds.
- **PLACE gives away no patron, title, edition or barcode.** A stranger can still count the holds,
  and see each one's standing.

The proofs are about one change or one answer at a time, once a request has been read. They don't say
that a change finishes, or how soon. They trust the store to keep what's saved and to undo a request
that's refused. They also suppose that the data began empty and was only ever changed by these rules,
which nothing checks as it's loaded.

Two more rules are checked each time, as the server runs. A pickup or a transit is only expired if
it's overdue, and the store refuses a second hold by one patron on one title.

## What's only tested

- The right books go on a pull list, up to 1,000, and another branch is in fact asked when one is
  silent. Branches that call in at once all get their lists.
- The server notices an overdue pickup or transit, and doesn't refuse requests while it catches up.
  It uses the right time, periods and branches.
- Data from earlier releases opens, with the same standings, statuses and deadlines.
- A patron's holds are counted rightly, for the limit of 1,000.
- Each request is read rightly, and carried out as the branch that signed in. Replies have the right
  words and numbers, and lists such as PICKUPS and SENDS have the right lines.
- A stranger gets nothing but PLACE, and strangers can't keep every connection. No token is logged,
  and the files are private.
- Clients who act at once get consistent answers. What was confirmed survives a crash, a power
  failure or a full disk, and those leave a CLOSE, a REROUTE or an ACCEPT wholly done or not done.

`stet test --scripts` compares the queue with a plain model, runs the whole server under simulated
faults, and runs the built server with a hundred clients. The scripts in slow/ fill it to its limits.
