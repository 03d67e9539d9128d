# Reviews

## 2027-01-07, of 7180b8a

I read the code and its claims, and ran the built server. I found one bug.

### Bug: after an outage that isn't a restart, a later patron is served first

Start with `--pickup-time 4s --transit-time 2s`, and send:

    north   ADD n1 dune paper    OK
    south   ADD s1 dune paper    OK
    north   HOLD ann dune        OK 1
    north   HOLD bob dune        OK 2
    north   HOLD cat dune        OK 3
    south   RETURN s1            OK transit 1 ann north
    north   RETURN n1            OK reserved 2 bob

At once, pause the server with SIGSTOP, as when its machine is suspended. Send SIGCONT six seconds
later, and after two more, ask for the three places.

| | Ann | Bob | Cat |
|-|-|-|-|
| The right answer | `ready 1 north …` | `uncollected 2` | `waiting 3` |
| What it did, in 8 runs of 8 | `waiting 1` | `uncollected 2` | `ready 3 north …` |

NOTES.md says, "After an outage, patrons whose books didn't arrive wait again before any uncollected
book passes on." Ann's transit time even ended before Bob's pickup time. Yet Cat, who asked last,
gets the only copy, and nobody is told. If the server is killed and restarted instead, Ann gets it.

The same happens if writes fail across both deadlines, so that changes get `ERR unsaved`, and then
work again (12 runs of 12). For that I put a file size limit on the running process, and lifted it.

### For the owner to decide

I saw each of these, and each could hurt a user. All but the first are in README.md or NOTES.md.

- **A journal that's cut short after a crash opens, without the holds that were cut off.** I placed
  300 holds, killed the server and cut data/state.1 to 4,096 bytes, as a bad copy might. It started
  with 28, logged only that it was removing 63 bytes, and gave number 29 to a new patron. After a
  clean stop, the store refuses such a file. README.md doesn't say how to make a safe backup.
- **A mistyped ACCEPT gives away a ready book.** `ACCEPT 1 papre` says `OK waiting 1`, and the next
  patron has the book. `ACCEPT 1 paper` doesn't get it back. Should that need a confirmation?
- **A book that's let go stays on the pickup shelf, and no reply names it.** If nobody else wants it,
  it counts as `shelved`. A PULL can then send staff to the wrong shelf, and their MISSING counts.
- **Pickup times run while the server is down.** A patron who couldn't borrow their book then is
  uncollected afterwards. They get no notice, and every copy passes them by until they ask again.
- **If the reply to a CLOSE or a REROUTE is lost, so is its list of patrons to tell.** The repeat says
  `OK 0`. So does a CLOSE of a misspelled branch, which looks as if the job were done.
- **A hold can be sent to a branch that's out of BRANCHES,** until someone sends REROUTE. Its books
  are still put in transit to there, where nobody can scan them.
- **A SUSPEND and then a RESUME loses a book in transit.** It's promised to nobody and on no pull list
  until it's scanned, though its patron is waiting again.
- **A patron who takes any edition can be given the only copy that a later one accepts,** while
  another edition stays on the same branch's shelves.
- **Anyone can read the pickup branch and deadline of any ready hold,** by counting through PLACE.

### What held up

- Odd names and numbers, 32 and 33 editions, lines of 4,096 and 4,097 bytes, a request cut off before
  its newline, requests after a bad line, strangers, and repeated or late reports.
- 81,000 random commands from nine terminals at once, with 60 kills between rounds. HOLDS, EDITIONS,
  ROUTE, BOOK, PICKUPS and SENDS agreed after each round, and no kill changed a hold or a book.
- A second server on the same folder, a folder behind a link or removed in use, and a journal that's
  emptied, removed or has a bit flipped. On a simulated clock, an ended hold left the files in a day.
- With 500,000 holds and as many books, and names of 64 characters, a PULL took under 2 s. In a line
  of 500,000, ACCEPT took 0.15 s. After a restart, 100,000 overdue pickups passed on in about 4 s.

## 2027-01-07, a second review, of b281cc8

I looked where the review above didn't, and found no new bug. The code hasn't changed since, so its
bug is still open.

### For the owner to decide

I saw each of these, and none is in the list above. The worst come first.

- **A RETURN that's sent again can undo a loan.** README.md says to repeat a request that got no
  reply. With Ann, Bob and Cat in line, `RETURN n1`, `LEND n1 ann` and then the repeated `RETURN n1`
  gives `OK reserved 2 bob`, though Ann has taken the book home. Unless staff report it LOST, Bob
  and then Cat end up uncollected. A HOLD that's repeated after the loan puts Ann in line again. The
  server can't tell either from a new request. Should terminals check with BOOK first?
- **A wrong clock can tie up a book for as long as it was wrong by.** I set a simulated clock a year
  ahead for five seconds. Ann's pickup expired, and Bob's was given a deadline a year away. Thirty
  days after the clock was put right, the book was still his, and Cat was still waiting.
- **A mistyped `--data` starts an empty library,** which gives out hold 1 again, and only logs a
  warning. `DATA_THERE=1` makes it refuse to start, but README.md doesn't mention that.
- **A title with spaces makes a hold that's never filled.** `HOLD bob war and peace` says OK, and
  asks for `war` in the editions `and` and `peace`. Nothing tells staff that no book matches.
- **A book that isn't sent in time drops off every list.** After `ROUTE 1 south` and the transit time,
  the only copy is `missing`, though it never left north's pickup shelf. SENDS, PICKUPS and PULL all
  say `OK 0`, so its patron waits until someone scans it. No request lists the missing books.
- **Just after a restart, a RETURN can pass by a patron whose transit ran out meanwhile.** Ann's book
  was overdue, and a copy that was scanned as soon as the server listened went to Bob, who asked
  later (8 runs of 9). With 5,000 overdue transits, the gap lasted 0.1 s. README.md allows this.
- **When memory is short, books can't be returned and holds can't be resumed.** With
  `STET_MEMORY=64M` and the store full, RETURN, RESUME, HOLD and PULL got `ERR unsaved`. LEND still
  worked. README.md only gives 250 MB, for short names. With the longest, a full server took 2.4 GB.
- **A ROUTE away and back renews a pickup,** though the book never moves, so a branch can keep the
  next patron waiting for as long as it likes.
- **A space in a token locks its branch out.** So does separating BRANCHES with a space instead of a
  comma. The server starts as usual, and the AUTH gets `ERR args`.

### What held up

- Every reply to 219,600 random requests matched a separate model of the rules, apart from the times
  in deadlines, which I didn't compare. The 96 runs each began on the release from before pickup
  branches (e21cc81), and had 13 restarts. In all, 750 pickups and transits ran out while the server
  was down. The names were prefixes of each other, or differed only in case.
- Data from the first release (58ee4e9) opens. The earlier release refuses data that has a pickup
  branch, and leaves it usable.
- The full 2,000,000 books and 500,000 holds, with 64-character names and 32 editions in each hold.
  A restart after a kill took 7 s, and a PULL 2.7 s, which held up another client by 0.02 s.
- Forty branches that sent PULL at once, to a full server, while books were returned and holds
  canceled. The last had its list in 25 s.
- A large store that's restarted every day still erases an ended hold, about a minute after it starts.
- A terminal that shuts its sending side early, 490,000 requests sent without waiting, and SIGTERM in
  the middle of those. The holds that were saved were exactly those that were confirmed.
- Paging through 2,500 PICKUPS and SENDS while the last book of each page was removed.
- Floods of PLACE from 64 strangers, and 3,000 wrong tokens from a branch's own address. Neither kept
  a branch out. Other mistakes in BRANCHES, and periods out of range, stop the server from starting.
