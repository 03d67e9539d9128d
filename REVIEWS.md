# Reviews

## 2027-01-07, of 7180b8a

I read the code and its claims, and ran the built server. I found one bug.

### Bug: after an outage that isn't a restart, a later patron is served first

Start with `--pickup-time 4s --transit-time 2s`, and send:

    north   ADD n1 dune paper    OK
    south   ADD s1 dune paper    OK
    north   HOLD ann dune        OK 1
    north   HOLD bob dune        OK 2
    north   HOLD cat dune        OK 3
    south   RETURN s1            OK transit 1 ann north
    north   RETURN n1            OK reserved 2 bob

At once, pause the server with SIGSTOP, as when its machine is suspended. Send SIGCONT six seconds
later, and after two more, ask for the three places.

| | Ann | Bob | Cat |
|-|-|-|-|
| The right answer | `ready 1 north …` | `uncollected 2` | `waiting 3` |
| What it did, in 8 runs of 8 | `waiting 1` | `uncollected 2` | `ready 3 north …` |

NOTES.md says, "After an outage, patrons whose books didn't arrive wait again before any uncollected
book passes on." Ann's transit time even ended before Bob's pickup time. Yet Cat, who asked last,
gets the only copy, and nobody is told. If the server is killed and restarted instead, Ann gets it.

The same happens if writes fail across both deadlines, so that changes get `ERR unsaved`, and then
work again (12 runs of 12). For that I put a file size limit on the running process, and lifted it.

### For the owner to decide

I saw each of these, and each could hurt a user. All but the first are in README.md or NOTES.md.

- **A journal that's cut short after a crash opens, without the holds that were cut off.** I placed
  300 holds, killed the server and cut data/state.1 to 4,096 bytes, as a bad copy might. It started
  with 28, logged only that it was removing 63 bytes, and gave number 29 to a new patron. After a
  clean stop, the store refuses such a file. README.md doesn't say how to make a safe backup.
- **A mistyped ACCEPT gives away a ready book.** `ACCEPT 1 papre` says `OK waiting 1`, and the next
  patron has the book. `ACCEPT 1 paper` doesn't get it back. Should that need a confirmation?
- **A book that's let go stays on the pickup shelf, and no reply names it.** If nobody else wants it,
  it counts as `shelved`. A PULL can then send staff to the wrong shelf, and their MISSING counts.
- **Pickup times run while the server is down.** A patron who couldn't borrow their book then is
  uncollected afterwards. They get no notice, and every copy passes them by until they ask again.
- **If the reply to a CLOSE or a REROUTE is lost, so is its list of patrons to tell.** The repeat says
  `OK 0`. So does a CLOSE of a misspelled branch, which looks as if the job were done.
- **A hold can be sent to a branch that's out of BRANCHES,** until someone sends REROUTE. Its books
  are still put in transit to there, where nobody can scan them.
- **A SUSPEND and then a RESUME loses a book in transit.** It's promised to nobody and on no pull list
  until it's scanned, though its patron is waiting again.
- **A patron who takes any edition can be given the only copy that a later one accepts,** while
  another edition stays on the same branch's shelves.
- **Anyone can read the pickup branch and deadline of any ready hold,** by counting through PLACE.

### What held up

- Odd names and numbers, 32 and 33 editions, lines of 4,096 and 4,097 bytes, a request cut off before
  its newline, requests after a bad line, strangers, and repeated or late reports.
- 81,000 random commands from nine terminals at once, with 60 kills between rounds. HOLDS, EDITIONS,
  ROUTE, BOOK, PICKUPS and SENDS agreed after each round, and no kill changed a hold or a book.
- A second server on the same folder, a folder behind a link or removed in use, and a journal that's
  emptied, removed or has a bit flipped. On a simulated clock, an ended hold left the files in a day.
- With 500,000 holds and as many books, and names of 64 characters, a PULL took under 2 s. In a line
  of 500,000, ACCEPT took 0.15 s. After a restart, 100,000 overdue pickups passed on in about 4 s.
