# Notes

## Open questions about the spec
None.

## Rules that must always hold
1. I hold the newest edition that any of my licenses allows, unless one that they allow is pinned for me
   that day, and then I hold that. I hold no edition that none allows, unless rule 16 or 17 keeps it
   there, and then every delivery reports the file or me.
2. When one of my licenses ends, I lose nothing that another still covers.
3. I'm never sent a withdrawn edition.
4. My own notes are never changed or lost, even those that I wrote in a delivered file.
5. Every change to my tree is in exactly one statement, and none tells of a change that wasn't made, even
   after a kill, a full disk or a restored ledger. A saved statement is never replaced, and gives true reasons.
6. Nothing that I put in my tree can make the program touch a file outside it.
7. A refused catalog changes no tree.
8. A file that's reported as an unrecorded copy is never changed or removed for it.
9. A file with the bytes of an edition of its document that I may hold is never reported as one.
10. No file is adopted unless it has exactly the bytes of the edition that it's recorded as.
11. Adopting changes nothing in any tree.
12. Every adoption is in exactly one statement, even if a run is cut short.
13. A pin changes nothing for any other customer or document, or on any day outside its dates.
14. I'm told that an edition is pinned only if my pin for it is in force that day.
15. A pin takes no right away, so it never decides which copies are reported or adopted, or as which edition.
16. No file leaves my tree unless it's known that nobody has it open for writing.
17. If I have no row in licenses.csv, no run starts removing my files unless it names me.

## Other rules
- A lasting license keeps only what was published while it was in force. An earlier edition is
  delivered during that time, but isn't kept, so a document that was never revised in it goes.
- A withdrawal overrides a lasting right. The edition is taken out of the trees that have it, and the
  customer gets the newest other edition that they may hold, or the one that's pinned for them.
- A pin whose edition isn't allowed does nothing, and isn't reported. The usual reasons are given.
- If the edition that a pinned one replaces is no longer allowed, the statement says that too, first.
- A pin's reason gives the pin's own end, even if a license ends sooner or another pin follows it.
- A pin that has ended is checked like any other, so its row has to go with its customer's or edition's.
- A pins.csv that's empty, or is a link, stops the run. One with just its header pins nothing.
- A delivered file that the customer has written in stays, even if they may no longer hold its
  edition. Every run then reports it, until a person moves it.
- If a run is cut short, and the customer then does what it had planned, such as deleting a lapsed
  file, that's stated as the run's change. The files can't show who did it.
- If a restored ledger has a run that was cut short, and a later run has saved a statement, the cut run
  counts for nothing. `plan`, `adopt` and `deliver` go on as with any other restored ledger.
- If work/ is emptied after a run was cut short, the changes that the tree still shows are stated. One whose
  file the customer has changed since is left out.
- Only `adopt` rebuilds a lost ledger from the files. Until then, those that are left behind stay the
  customer's, and are reported if they're unrecorded copies.
- Rights go by document, so a file is only compared with the editions of the document whose path it's
  at. Another document with the same bytes neither excuses a copy nor gets it adopted.
- An adopted file is a delivered one from then on, and no longer the customer's own or an unrecorded copy.
- If `adopt` is cut short after it has recorded its files, their statement keeps that run's date, and
  comes before the next run's own. Meanwhile `plan` counts them as delivered.
- For `adopt`, a link in place of a document's folder isn't a failure to read. No link is followed, so
  nothing is at the document's path, and nothing is said. A file or a folder in the tree that's shut off
  is one, since it may hide a copy, even if the document was never licensed.
- `adopt` can't check a document whose folder can be entered but not listed, as any number of clean
  copies may be there.
- `plan --adopt` gives the trouble with adopting before the delivery's, and doesn't repeat a report that
  both would make.
- For an unrecorded copy that the ledger lists with other bytes, that report replaces "You've changed
  this file".
- If a passing fault, such as a failing disk, stops the search for a document's unrecorded copies, the
  document is reported as "couldn't be checked". Its changes are still made.
- One doubtful row refuses the whole catalog, and no tree changes. That covers an unknown package or
  document, a repeated edition, numbers and dates that disagree, an end before a start, a file that a
  withdrawn and a valid edition share, or two valid editions of one document, a path that leaves its
  folder, and `.clean-copy-` in a document's path.
- The deliveries folder has to exist, so that a typo or an unmounted disk doesn't start new trees.
- A customer with no row in licenses.csv loses all that was delivered, once `--customer` names them.
  Until then, only the missing row is reported, and not their files. `plan --adopt` skips them too, if the
  delivery after adopting would.
- A document that's no longer in editions.csv is removed from everyone.
- If the file of the right edition, pinned or newest, is lost or shut off, every run reports it. Meanwhile
  the customer keeps the edition that they have if it's still allowed, and otherwise has none.
- If a disk is full or failing, a change that can't be made is reported, and the old edition stays.
- No change is made without room for its statement and the ledger.
- On a tight disk, documents with an edition that's no longer allowed come first, for every customer in
  the run. A customer's other changes wait, and are reported, unless they leave room for all such
  documents of the customers after them.
- If there's no room to list what needs attention in a statement, that's only printed.
- If a file can't be moved into or out of a tree, the message names its path there, and not work/.
- If an edition's file changes in the catalog, it's reissued to all who hold that edition.
- A document that the customer deletes is delivered again. One that they move or copy is theirs, and
  isn't tracked. So is every file that's there before the first run, or after a ledger is lost, unless
  it's adopted.
- A file that's open for writing waits for a later run.
- If one of a document's changes fails, its later ones wait too, and each is reported.
- If Linux won't say whether an edition that's in work/ is open, as after another user's run was cut
  short, it stays there. That customer's deliveries fail until root or the file's owner runs one.
- A file that the customer saves just as it leaves the tree is put back, as `vat.yours-1.txt` if its
  name has been taken. If it can't be, it stays in work/, and that customer's runs fail until it can.
  The new name is given in a statement.
- If a ledger is lost, or an older one restored, while work/ may hold the customer's notes, their runs
  and plans fail until a person has emptied work/. A delivery still states the changes of the run that was
  cut short, as far as the tree shows them.
- A folder is removed when the removal of a document leaves it empty, or if it was made for a document
  that didn't arrive.
- A statement's number comes after both the ledger's count and every statement in statements/, so
  losing or restoring a ledger doesn't use a number again.
- A run that changes nothing saves no statement. It only prints what needs attention.
- A delivery whose output is lost, as in `deliver | head`, still serves everyone, and exits with 1.
- Delivered files get the mode that the umask gives, and not that of the file they replace.
