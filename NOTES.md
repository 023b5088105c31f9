# Notes

## Open questions about the spec
- Should a rollback in the middle of a run get more room on a tight disk? The room for the customers after it
  stays reserved during its turn, but is counted as if it were free. With 1 MB free, a's new documents were
  added, b's 400 KB rollback failed and was reported, and c's 200 KB one was made. The next run made b's. This
  falls short of the second rule under "A tight disk", and was left as it is by a ticket that could change no
  behavior. The sum is in `Rollbacks.room_needed`, in src/room.stet.

## Rules that must always hold
1. I hold the newest edition that any of my licenses allows, unless one that they allow is pinned for me
   that day, and then I hold that. An edition that none allows stays in my tree only in these cases:
   - I've written in its file, the file may be open, or it can't be checked, replaced or removed, as on a
     full disk. Every delivery then reports the file or its document.
   - I'm skipped, because I have no row or my folder needs attention. Every delivery then reports me.
   - The ledger doesn't list the file, so it's mine. It's reported if it's found to be an unrecorded copy.

   README.md gives the limits on what's noticed.
2. When one of my licenses ends, I lose nothing that another still covers.
3. I'm never sent a withdrawn edition, and not even a lasting license allows one.
4. My own notes are never changed or lost, even those that I wrote in a delivered file. So no file leaves my
   tree unless it's known that nobody has it open for writing.
5. Every change to my tree, and every adoption, is in exactly one statement, and none tells of one that
   wasn't made, even after a kill, a full disk or a restored ledger. A saved statement is never replaced, and
   gives true reasons. So it calls an edition pinned only if my pin for it is in force that day.
6. Nothing that I put in my tree can make the program touch a file outside it.
7. A refused catalog changes no tree.
8. A file is never changed or removed for being an unrecorded copy, and is never reported as one if it has
   the bytes of an edition of its document that I may hold.
9. Adopting changes nothing in any tree, and takes no file unless it has exactly the bytes of the edition
   that it's recorded as.
10. A pin changes nothing for any other customer or document, or on any day outside its dates. It takes no
    right away, so it never decides which copies are reported or adopted, or as which edition.
11. If I have no row in licenses.csv, no run starts removing my files unless it names me.

## Other rules
### The catalog
- One doubtful row refuses the whole catalog. Besides those that README.md gives, that covers an unknown
  package or document, a repeated edition, numbers and dates that disagree, an end before a start, a file that
  a withdrawn and a valid edition share, a path that leaves its folder, and `.clean-copy-` in a document's path.
- A pin that has ended is checked like any other, so its row has to go with its customer's or edition's.
- A pins.csv that's empty, or is a link, stops the run. One with just its header pins nothing.
- A document that's no longer in editions.csv is removed from everyone.
- If an edition's file changes, it's reissued to all who hold that edition.
- If the file of the right edition, pinned or newest, is lost or shut off, every run reports it. Meanwhile
  the customer keeps the edition that they have if it's still allowed, and otherwise has none.

### Trees
- The deliveries folder has to exist, so that a typo or an unmounted disk doesn't start new trees.
- A document that the customer deletes is delivered again. One that they move or copy is theirs, and
  isn't tracked.
- If one of a document's changes fails, its later ones wait too, and each is reported.
- A folder is removed when the removal of a document leaves it empty, or if it was made for a document
  that didn't arrive.
- Delivered files get the mode that the umask gives, and not that of the file they replace.
- A file that the customer saves just as it leaves the tree is put back, as `vat.yours-1.txt` if its
  name has been taken. If it can't be, it stays in work/, and that customer's runs fail until it can.
  The new name is given in a statement.

### Statements and reports
- A statement's number comes after both the ledger's count and every statement in statements/, so
  losing or restoring a ledger doesn't use a number again.
- If the edition that a pinned one replaces is no longer allowed, the statement says that too, first.
- A pin's reason gives the pin's own end, even if a license ends sooner or another pin follows it.
- If a file can't be moved into or out of a tree, the message names its path there, and not work/.
- When a customer is skipped for having no row, their files aren't reported. `plan --adopt` skips them too, if
  the delivery after adopting would.
- A delivery whose output is lost, as in `deliver | head`, still serves everyone, and exits with 1.

### Adopting, and unrecorded copies
- Rights go by document, so another document with the same bytes neither excuses a copy nor gets it adopted.
- For `adopt`, a link in place of a document's folder isn't a failure to read, and nothing is said. A file or
  a folder in the tree that's shut off is one, since it may hide a copy, even if the document was never
  licensed. So is a folder that can be entered but not listed, as any number of clean copies may be there.
- `plan --adopt` gives the trouble with adopting before the delivery's, and doesn't repeat a report that
  both would make.
- For an unrecorded copy that the ledger lists with other bytes, that report replaces "You've changed
  this file".
- If a fault, such as a failing disk, stops the search for a document's unrecorded copies, the document is
  reported as "couldn't be checked". Its changes are still made.

### Runs that were cut short
- If the customer then does what the run had planned, such as deleting a lapsed file, that's stated as the
  run's change. The files can't show who did it.
- If a restored ledger lists such a run, and a later run has saved a statement, the cut run counts for
  nothing. `plan`, `adopt` and `deliver` go on as with any other restored ledger.
- If work/ is emptied, or the ledger is lost or an older one restored, only the changes that the tree still
  shows are stated. One whose file the customer has changed since is left out.
- If a ledger is lost, or an older one restored, while work/ may hold the customer's notes, their runs
  and plans fail until a person has emptied work/.
- If Linux won't say whether an edition that's in work/ is open, as after another user's run was cut
  short, it stays there. That customer's deliveries fail until root or the file's owner runs one.
- If `adopt` is cut short after it has recorded its files, their statement keeps that run's date, and
  comes before the next run's own. Meanwhile `plan` counts them as delivered.

### A tight disk
- No change is made without room for its statement and the ledger.
- A customer's other changes wait, and are reported, unless they leave room for the rollbacks of all the
  customers after them.
- If there's no room to list what needs attention in a statement, that's only printed.
