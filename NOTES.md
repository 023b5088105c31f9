# Notes

## Open questions about the spec
1. **Does a lasting license keep an edition that came out before it began?** The spec says "whatever
   was published while they paid", and that's taken literally. Such an edition is delivered while
   the license is in force, but isn't kept. So a document that was never revised in that time goes
   when the license ends.
2. **What if a customer has written in a delivered file, and may no longer hold its edition?** Their
   notes win. The file stays, and every run reports it until a person moves it.
3. **Does a withdrawal override a lasting right?** Yes. The edition is also taken out of the trees
   that already have it, and the customer gets the newest other edition that they may hold.
4. **What's stated if a run is cut short, and the customer then does what it had planned,** such as
   deleting a lapsed file? It's stated as made. The files can't show who did it, and leaving
   it out could leave a real change unexplained.
5. **What if an edition has to go, and the file of the one to roll back to is lost?** The customer has
   no copy until it's found. The alternative is to leave the withdrawn or unpaid edition in place.
6. **May two editions of a document name the same file?** They may, and the file is trusted. So if each
   revision is saved over the last, a lapsed customer gets the newest text under an old number. The
   alternative is to refuse that catalog, or to give each edition a checksum.
7. **Is a comment or tag in a file's extended attributes a note?** It isn't: only the bytes count, so it
   goes with the file. The alternative is to treat such a file as the customer's, as in question 2.
8. **Can customers run programs on this machine?** It's assumed that those who do aren't hostile. By a
   lease on a file that they own, one can make a run, and so every other customer, wait 45 s each time
   that it's opened. The alternative is a time limit for each customer.
9. **Should a lost ledger be rebuilt from the files?** It isn't. All that's in the tree becomes the
   customer's, so those copies outlast a lapse or a withdrawal, unreported. The alternative is to take
   over any file with an edition's bytes, which could remove a copy that they made themselves.

## Rules that must always hold
1. I hold the newest edition that any of my licenses allows, and no edition that none allows.
2. When one of my licenses ends, I lose nothing that another still covers.
3. I'm never sent a withdrawn edition.
4. My own notes are never changed or lost, even those that I wrote in a delivered file.
5. Every change to my tree is explained in exactly one statement, even if a run is cut short.
   A saved statement is never replaced, states no change that wasn't made, and gives true reasons.
6. Nothing that I put in my tree can make the program touch a file outside it.

## Other rules
- One doubtful row refuses the whole catalog, and no tree changes. That covers an unknown package or
  document, a repeated edition, numbers and dates that disagree, an end before a start, a file that a
  withdrawn and a valid edition share, a path that leaves its folder, and `.clean-copy-` in a
  document's path.
- The deliveries folder has to exist, so that a typo or an unmounted disk doesn't start new trees.
- A customer with a ledger and no row in licenses.csv loses all that was delivered. So does everyone
  for a document that's no longer in editions.csv.
- If the file of the right edition is lost or shut off, every run reports it. Meanwhile the customer
  keeps the edition that they have if it's still allowed, and otherwise has none.
- If a disk is full or failing, a change that can't be made is reported, and the old edition stays.
- If an edition's file changes in the catalog, it's reissued to all who hold that edition.
- A document that the customer deletes is delivered again. One that they move or copy is theirs, and
  isn't tracked. So is every file that's there before the first run, or after a ledger is lost.
- A file that's open for writing waits for a later run. Linux only tells this to root and to the
  file's owner.
- A file that the customer saves just as it leaves the tree is put back, as `vat.yours-1.txt` if its
  name has been taken. If it can't be, it stays in work/, and that customer's runs fail until it can.
  The new name is given in a statement.
- If a ledger is lost, or an older one restored, while work/ may hold the customer's notes, their runs
  and plans fail until a person has emptied work/.
- A folder is removed when the removal of a document leaves it empty, or if it was made for a document
  that didn't arrive.
- A statement's number comes after both the ledger's count and every statement in statements/, so
  losing or restoring a ledger doesn't use a number again.
- A run that changes nothing saves no statement. It only prints what needs attention.
- A delivery whose output is lost, as in `deliver | head`, still serves everyone, and exits with 1.
- Delivered files get the mode that the umask gives, and not that of the file they replace.
