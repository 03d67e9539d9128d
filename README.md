# Library hold queue

A TCP server that keeps a library's patrons in line for titles. Branch terminals call in for lists
of books to pull, and report each as found or missing. A copy that's found or returned is set aside
for the oldest waiting hold that accepts its edition, and passes to the next if it isn't collected.

## Running it

    stet build
    export BRANCHES="north:$(openssl rand -hex 16),south:$(openssl rand -hex 16)"
    tmp/main --listen 127.0.0.1:7000 --data data

BRANCHES has each branch's name and token. `--pickup-time` is how long a patron has to collect a
book (168h by default), and `--search-time` is how long a branch has to find one before another is
asked too (24h). Nothing is encrypted, so use a private network or a TLS proxy.

Here the north branch's terminal is on the left, and the replies are on the right. TOKEN is its token.

    AUTH TOKEN            OK north
    ADD n1 dune paper     OK
    ADD n2 dune large     OK
    HOLD ann dune         OK 1
    HOLD bob dune large   OK 2
    PULL                  OK 2
                          n1 1 dune paper
                          n2 2 dune large
    MISSING n1 1          OK
    FOUND n2 2            OK reserved 1 ann
    FOUND n2 2            ERR stale
    PLACE 2               OK waiting 2
    LEND n2 ann           OK
    RETURN n2             OK reserved 2 bob

## The protocol

A request is one line of words, of up to 4,096 bytes. A name has 1 to 64 printable ASCII characters
and no spaces, and case matters. A reply is `OK …` or `ERR word`, and a list is `OK n` followed by n
lines. A change is on disk before its OK. Every request but PLACE needs an AUTH first.

| Request | What it does | After `OK` |
|-|-|-|
| `AUTH token` | Signs in as a branch | its name |
| `PLACE hold` | Asks where a hold stands | standing |
| `HOLD patron title [edition…]` | Joins the line, for those editions or for any | the hold's number |
| `SUSPEND hold`, `RESUME hold` | Lets books pass a hold by, or stops that | standing |
| `CANCEL hold` | Leaves the line | |
| `HOLDS patron` | Lists a patron's holds | list of `hold title standing` |
| `PULL` | Lists the books that this branch should look for | list of `barcode slip title edition` |
| `FOUND barcode slip` | Reports that a listed book was found | status |
| `MISSING barcode slip` | Reports that it wasn't | |
| `RETURN barcode` | Takes in a book that staff have in hand | status |
| `LEND barcode patron` | Checks a book out, which ends the hold that it fills | |
| `PICKUPS [barcode]` | Lists up to 1,000 books on this branch's pickup shelf, after that one | list of `barcode status` |
| `ADD barcode title edition` | Records a copy on this branch's shelves | |
| `LOST barcode`, `REMOVE barcode` | Marks a copy missing, or forgets it | |
| `BOOK barcode` | Looks up a copy | `title edition branch status` |

- A **standing** is `waiting N`, `suspended N`, `uncollected N` or `ready N branch deadline`, where N
  is the place in the title's line. An uncollected hold missed its pickup, and is suspended until
  it's resumed.
- A **status** is `shelved`, `sought`, `reserved hold patron`, `lent` or `missing`.
- A **slip** is a number that changes whenever its book is scanned. A report counts however late it
  is, unless its slip is out of date. It then gets `ERR stale`, and BOOK says where the copy belongs.
- A found book goes to whoever is first in line by then, as a returned one does. That calls off
  every search for their hold.
- A book on the pickup shelf that PICKUPS no longer lists should be scanned with RETURN.

src/refusal.stet explains the words after `ERR`. There are three more: `long` for a line that's too
long, `unsaved` if a change couldn't be saved, and `unsure` if it may have been. After `unsure` or no
reply, send the request again. `ERR command`, `token`, `busy` and `long` close the connection, and so
do five idle minutes.

There's room for 2,000,000 books and 500,000 holds, with 1,000 holds for a patron, 32 editions in a
hold and 1,000 books on a pull list. At that size, with short names, the server takes about 250 MB,
and a PULL takes up to about two seconds, during which other clients are still served.

## What's proved

These are about the functions that change the saved data. Their terms are in src/guarantees.stet,
and the proofs take the store's word for what it keeps.

- A copy is promised to one patron at a time, and only that patron can borrow it.
- A hold that has a book is never given another, and a hold that has ended never comes back.
- A promised book has the title that was asked for, in an edition that's accepted.
- A book is only promised to a waiting hold, and never while an older one is waiting for it. Nor can
  anyone else borrow it from the shelf ahead of them.
- Holds keep their order, and a new one joins at the back. A hold only leaves the line when it's
  canceled, or its patron borrows a book that it accepts. So a suspension, a missing book or an
  expired pickup costs nobody their place.
- No return or report takes a promised book away.
- A book that's returned, found or uncollected is set aside if anyone is waiting for it.

## What's only tested

- What goes on each pull list, and that another branch is asked when one is silent.
- When a pickup expires, and that a stale report is refused.
- Parsing, signing in, that each request calls the right function, and the words and numbers in
  replies, including the place in line.
- That clients who act at once get consistent answers, and that what was confirmed survives a crash,
  a power failure or a full disk.

The tests compare the queue with a plain model, run the whole server under simulated faults, and run
the built server with a hundred clients. slow/largest.stet fills it to its limits.
