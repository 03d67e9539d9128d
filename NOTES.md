# Notes

## Open questions
- **Does a patron who misses a pickup keep their place?** SPEC.md says that places are preserved
  through expired pickups, and that the book passes to the next patron. Here the request is then
  suspended at its old place until the patron resumes or cancels it. It never ends by itself.
- **Where does a patron collect a book?** SPEC.md has no transfers, so it's at whichever branch
  found the copy or took it back.
- **Who may do what?** SPEC.md only says that anyone can ask for their place. Here everything else
  needs a branch's token, so patrons make and change their requests through a branch.

## Rules that must always hold
1. A copy that's set aside for me isn't promised or lent to anyone else.
2. My request is never filled twice, however late or often a branch reports a book found.
3. I keep my place if I suspend my request, a branch can't find the book, or a pickup expires.
4. Nobody who asked after me is given a copy that I'd accept, while I'm waiting for one.
5. I'm only given the title that I asked for, in an edition that I accept.
6. My request doesn't get stuck. If a branch doesn't answer, another is asked, and a book that
   isn't collected passes to the next patron.
7. Once the server has said OK, a crash doesn't undo it.
