# holdings

`holdings` is a Linux command for a publisher who delivers folders of documents to subscribers. Each
customer has one folder, called their tree, and the program keeps it at the newest editions that their
licenses allow. As subscriptions begin and end, it adds, removes and rolls back files, and writes a statement
that explains every change. It leaves the customer's own files and notes alone.

## Running a delivery
`stet build` writes the program to tmp/main. That's the file to run, and it calls itself `holdings` in its
messages. These commands, from the top of a fresh checkout, deliver the catalog in example/ on two dates:

    stet build
    mkdir -p tmp/deliveries
    tmp/main rights example --on 2026-06-01                   # who may hold what, and why
    tmp/main deliver example tmp/deliveries --on 2026-06-01
    tmp/main plan example tmp/deliveries --on 2027-01-01      # what would change
    tmp/main deliver example tmp/deliveries --on 2027-01-01

One of acme's licenses ends between those dates. So the last command prints this, and saves it as their second
statement:

    Statement 2 for acme, 2027-01-01
    tax/vat.txt: rolled back from edition 3 to edition 2
      Edition 3, of 2026-03-01, is no longer allowed: license L-1 (Tax) ended on 2025-12-31, and keeps only what was published under it; license L-2 (Trade) ended on 2026-12-31, and gives no lasting right.
      Edition 2 is the newest that you may keep: it was published on 2025-03-01, under your lasting license L-1 (Tax).
    trade/duty.txt: removed edition 1
      Edition 1, of 2024-09-01, is no longer allowed: license L-2 (Trade) ended on 2026-12-31, and gives no lasting right.

Without `--on`, the program goes by today's local date, so run `deliver` daily. `--customer NAME` serves just
one customer. A run that changes nothing saves no statement, and prints only what needs attention.

The exit code is 0 if all is well. It's 1 if a file or a customer needs attention, and the others are still
served. It's 2 if the run couldn't start, as when the catalog has a mistake.

**Run `deliver` as root or as the owner of the delivered files,** including any that were adopted. A file
that's open for writing waits for a later run, and Linux tells nobody else whether it is. Where Linux won't
say, the file stays, even if it's withdrawn or unlicensed, and every delivery reports it and exits with 1.

## The catalog
The catalog is a folder with the editions' files and these tables. example/ is a whole one.

| Table | Columns | Meaning |
|-|-|-|
| editions.csv | document, edition, published, status, file | `document` is its path in a tree, and `file` is its path in the catalog. A higher `edition` is newer. `status` is `valid` or `withdrawn`. |
| packages.csv | package, document, start, end | A document may be in many packages. The dates say when, and may be blank. |
| licenses.csv | license, customer, package, start, end, terms | `terms` is `lasting` or `temporary`. A blank `end` is open. |
| pins.csv | customer, document, edition, start, end | This table needn't be there. Either date may be blank. |

A period includes its first and last days. While a license is in force, it allows every edition of its
package's documents that's out. After that, a temporary license allows none, and a lasting one allows those
that were published in its package during its period. So a document that was never revised in that time goes.

No license allows a withdrawn edition. It's taken out of the trees that have it, and each customer gets the
newest other edition that they may hold, or the one that's pinned for them.

**Keep old rows,** since lasting rights are worked out from them. To end a license or take a document out of a
package, fill in its `end`. A customer with no row at all is taken for a mistake. If a delivery would remove
any of their files, `deliver` and `plan` skip them, serve the others, and exit with 1:

    holdings: baker: no row in licenses.csv, so nothing was removed. Restore their rows, or name them with --customer.

If `--customer` names them, they lose all that was delivered. **Losing only some of a customer's rows isn't
noticed,** and what those rows allowed is removed.

**Give each edition its own file.** A catalog is refused if two valid editions of one document name the same
one. Withdrawn editions may share a file, and so may different documents.

## The deliveries
Each customer has a folder among the deliveries:

    acme/tree/          the documents and the customer's notes. Let them write only here
    acme/statements/    one for each run that changed the tree or adopted files. None is ever replaced
    acme/ledger.json    what was delivered or adopted, with each file's SHA-256
    acme/work/          private, and empty unless a run is under way or was cut short

It has to be on one local Linux disk that can exchange two files in one rename, such as ext4, XFS or Btrfs.

A file that the program didn't deliver or adopt, or that has been changed since, is the customer's. If one is
at a document's path, or any folder is, the document goes beside it as a clean copy, such as
`vat.clean-copy-1.txt`, and moves back once the path is free. If the customer has written in an edition that
they may no longer hold, every run reports the file until a person moves it. No link in a tree is followed.

Runs take turns by a lock on the deliveries folder. Anyone who can list that folder can hold the lock, so if
customers can log in, give it mode 711.

## Pinning an edition
To keep a customer on one edition of a document, add a row to pins.csv in the catalog:

    customer,document,edition,start,end
    acme,tax/vat.txt,2,2026-06-01,2026-09-30

On those days, `rights`, `plan` and `deliver` give them that edition in place of the newest:

    tax/vat.txt: rolled back from edition 3 to edition 2
      Edition 2 is pinned for you until 2026-09-30.

Once the pin ends or its row goes, the next delivery gives the newest again. A pin that begins or ends without
changing the edition gives no statement.

**A pin gives no right, and takes none away.** While its edition is withdrawn, isn't out yet, or is allowed by
none of the customer's licenses, it does nothing, and nothing warns of that. So run
`tmp/main rights CATALOG --customer NAME --on DATE` for its first and last days, and look for "pinned". Pins
don't affect which copies are reported or adopted, or as which edition.

The catalog is refused, with the line, for a pin whose customer isn't in licenses.csv, whose document or
edition isn't in editions.csv, or that ends before it starts. It's also refused for a missing column, and for
a pin that shares a day with an earlier row's for that customer and document. A pins.csv that's there but
can't be read stops the run too.

## Adopting the files that are in a tree already
`adopt` records exact copies of editions as delivered, and changes nothing in any tree. From then on `deliver`
keeps, updates, rolls back or removes each, drops spare copies, and leaves a file alone once it's written in.
To take over existing trees, put each at `DELIVERIES/NAME/tree`, and run these in place of the first delivery:

    tmp/main plan CATALOG DELIVERIES --adopt    # the adoptions, and what a delivery would then change
    tmp/main adopt CATALOG DELIVERIES
    tmp/main deliver CATALOG DELIVERIES

**An exact copy that the customer put there is adopted too, and may then be removed.** Nothing tells it from
one that was delivered. So read the plan first, and move any that should stay theirs to another name.

A customer with adoptions gets their next statement:

    Statement 1 for acme, 2026-06-01
    tax/vat.txt: adopted edition 2
      This file is an exact copy of edition 2, so deliveries now look after it.

- A regular file is adopted if it has exactly the bytes of an edition of a document, and is at that document's
  path or any of its clean copies' paths, even past a free one. Only names that `deliver` could give count, so
  `vat.clean-copy-01.txt` doesn't. All other files stay the customer's, and aren't mentioned.
- Any edition counts, even one that's withdrawn, not out yet or never licensed. If several match, the file is
  adopted as the highest that the customer may hold that day, or else as the highest.
- A file that's recorded and unchanged is skipped. One that's recorded with other bytes is adopted if it
  matches.
- An edition whose file is lost or shut off matches nothing. After any other failure to read, the document is
  reported as "couldn't be checked", and none of its files is adopted.
- With nothing to adopt, nothing is saved or created, and only trouble is printed.
- A folder with a tree, but neither a ledger nor a row in licenses.csv, is served only if `--customer NAME`
  names it. Once files have been adopted it has a ledger, so a delivery that names it removes them.
- `--on`, the exit codes, the refusal of a bad catalog and taking turns are as for `deliver`.

## What's proved, and what's only tested
The compiler proves which edition a customer should hold, which changes are planned, and the order in which
they're saved and made. **That the customer's notes are never lost, and that the ledger and the statements
record just what happened, are only tested.** `stet prove` checks the proofs, and `stet test --scripts` runs
the tests.

These things are proved of the catalog:
- `deliver` and `adopt` serve no customer unless it was accepted.
- If it's accepted, no valid edition names the same file as another edition of its document, and no two pins
  for one customer and document share a day.
- A pin is given to its own customer and document, and to no other. That every row of pins.csv is read and
  added is only tested.

These are proved of the edition that's chosen for a customer:
- It's the pinned one, if a pin is in force that day and a license allows its edition. Otherwise it's the
  newest that any license allows. There's none only if no license allows any.
- Whatever the pins say, a license allows it, and it's never withdrawn or one that isn't out yet.
- It's only called pinned if a pin for that edition is in force that day. That the pin is this customer's, for
  this document, is only tested, as are the words.
- When no pin applies, it's at least as new as any one of the licenses would give alone, and as any edition
  that came out under a lasting license and isn't withdrawn. Once all licenses have ended, it's one from a
  lasting license's period.

These are proved of the changes that a delivery plans, going by what it found in the tree:
- Each file to be sent is the edition chosen from that customer's own licenses and pins for the run's date,
  with the SHA-256 that was read from that edition's file.
- Every document that they may hold is to be sent, unless its chosen edition is there already and stays.
- Every delivered file of any other edition is to be taken out, unless they've changed or removed it.
- Nothing is to be taken out but a file that the ledger lists, and that's still as it was delivered.
- The place that's worked out for a document is the first of its paths that isn't the customer's. Any spare
  copy is to go, and a file that's right already is to stay. That the plan follows this exactly is only tested.

The exception is a document that couldn't be checked, which the plan may skip. But if the cause is a file
that's lost or shut off, it's proved that each unchanged copy that can be read is still to be taken out if no
license allows its edition. A file also counts as lost if a folder, a link or a pipe has its name, or a file
has its folder's. That the document is reported, and that an allowed copy stays, are only tested.

These are proved of making the changes:
- A delivery that doesn't fail sets about its whole plan, and tries no other change while it does. That it
  makes or reports each change, and makes none at any other time, is only tested.
- No change is begun for a customer with no row in licenses.csv, unless the run names them. That the name is
  the one that `--customer` gave, and that `plan` skips them too, are only tested.
- No change is made until the new files have been synced, the ledger has been saved with that change in it,
  and any file that it takes out has been compared again.
- No change takes out a file unless Linux has just said that nobody has it open for writing. The same goes for
  an edition that makes way for notes that are put back.
- Making the changes, and settling them after a run was cut short, deletes files only from work/.
- Comparing a file reads at most one byte more than was delivered.

These are proved of adopting, and of the [unrecorded copies](#unrecorded-copies) that a lost ledger leaves.
They only count the editions whose files were read, and that the right ones are read is only tested.
- Each file that's picked for adoption was read, and had the size and SHA-256 of the edition that it's
  adopted as.
- A text is adopted as the highest edition with it that the customer may hold, or else the highest with it.
  That every matching file is found, and given that edition, is only tested.
- Adopting writes nothing but ledger.json and statements/ in the customer's folder, so nothing in a tree.
- A customer's adoptions go into the ledger all at once, with a note that their statement is owed. When that
  statement is issued, it has just those adoptions, and is saved, or found saved, before the note is dropped.
- A text counts as an unrecorded copy's if an edition of the document has it and no allowed edition does, and
  only then. It goes by the highest edition that has it. Finding the files that have such a text, reporting
  them, and that a failed search holds up no change, are only tested.

The compiler also checks that `plan` calls nothing that changes a file, that a delivery stays below the folders
that it has opened and follows no link, that a closed pipe can't end it as it prints, and that only the ledger
is saved by the call that overwrites. Every run checks that each file it copies has the bytes that were planned.

The rest is only tested. That includes reading the catalog's rows, today's date, which customers are served,
that their own tree and ledger are the ones compared, telling whose a file is, the paths that documents and
clean copies go to, what the renames do, when work/ may be cleared, recovery after a cut, how a tight disk's
room is shared out, and what `rights` prints.
- Generated histories of two customers are compared with a simple model. The tests compare their trees, what's
  printed, and each saved statement, with every change, reason, pin, adoption and unrecorded copy in it. In
  some, customers' rows go missing.
- The statements are replayed, and have to end at the real tree. That's done after a kill at each point, with
  the ledger then lost or restored or work/ emptied, and on disks with any amount of room.
- Simulations try kills, power cuts, full and failing disks, a lost or restored ledger, two runs at once, and
  midnight in four time zones. Real power cuts haven't been tried.
- At each point in a run, a customer saves, grows or deletes files, swaps them for links, pipes or folders,
  swaps folders for links, or shuts the program out, or a file gets another owner. Denied access is only
  tested on a simulated disk.
- Scripts try the built program on links, pipes, open files, closed output, real time zones, 5,000 documents,
  60,000 pins, 200,000 taken names and 100,000 unrecorded copies, which are then adopted and removed. Others
  try ten years of renewals, and 13 sizes of a nearly full disk, for which a tracer counts the blocks.
  slow/renewals.sh has to be run by hand, and delivers to 300 such customers.

## When something goes wrong
### A run is cut short
A delivery can be killed at any point. The next one first settles it: it states what had been done, and puts
back any notes that were taken out, even for a customer who has since lost their rows. It then plans afresh.
Until then, `plan` and `adopt` report that customer and skip them.

If `adopt` is cut short, a customer's files are adopted either all or not at all. If they were, the next
`adopt` or `deliver` saves their statement.

### A ledger is lost
Run the three commands for adopting with `--customer NAME`, and do the same after restoring an old ledger. If a
delivery has made clean copies meanwhile, those that become spare are dropped. Put back any statements that
were archived since the backup too, as they show which runs came after it.

If you're told that work/ may hold the customer's files, a run was cut short as well. Run `deliver` once, which
states what that run changed, and then move everything out of work/.

### Unrecorded copies
A lost or restored ledger leaves delivered files behind as the customer's own. So `plan` and `deliver` look at
the customer's files at each document's path, and then at its clean copies' paths, whether or not they ever had
a license for it. A file is reported if it has exactly the bytes of an edition of that document which they may
not hold, and of none that they may. If several match, the highest is named.

    tax/vat.txt: NEEDS ATTENTION
      Edition 2 was withdrawn by the publisher. This file is an unrecorded copy of edition 2, so it was left alone.

The file stays, and every run reports it and exits with 1, until a person moves or adopts it. **Keep a
withdrawn edition's file in the catalog,** or its unrecorded copies aren't noticed. Nor is a copy noticed in
these cases:
- It differs by even a byte, or the edition's file has been corrected since.
- It has any other name, or is past the first of those paths that isn't the customer's. So if vat.txt is free
  or holds a delivered file, vat.clean-copy-1.txt isn't compared.
- It, or the edition's file, is lost or shut off. Such a file matches nothing, so an allowed edition whose file
  is lost excuses no copy either.
- Its edition has no row in editions.csv, or its customer has neither a ledger nor a row in licenses.csv.
- Its document is reported as "couldn't be checked".

### The disk is nearly full
Editions that are withdrawn or unlicensed are rolled back first. Other changes are made and stated as far as
they fit, and the rest are reported. A file called `.holdings-reserve` among the deliveries keeps room for
later customers' rollbacks, if the program may write there. It stays only if the run is cut short. Room is
counted in blocks of 4 KiB, and as if all the customers were on one disk.

## Limits
- A missing column is reported on line 1, even if blank lines come first.
- A lone `"` in two rows of an extra column swallows the rows between them.
- Editions' files are only compared by name. It isn't noticed if two names are hard links to one file, or if a
  revision is saved over an older edition's file as well as its own.
- A pinned edition is reissued if its file changes, even to 0 bytes.
- A reason doesn't say that a document joined its package late.
- A customer with no row is passed over in silence if their folder is shut off or is a link.
- Delivered files don't get a setgid folder's group.
- Only a file's bytes count as notes. A comment or tag in a delivered file's extended attributes goes with the
  file when it's updated, rolled back or removed.
- A long `plan` that's left in a pager holds up deliveries.
- Customers who can run programs on the machine are trusted not to stall it. By a lease on a file, one could
  make a run wait 45 s each time that it's opened.
- Room is kept for a later customer's rollback even if they've written in that file and have their clean copy
  already. With 1.2 MB free, a 2 MB edition held up another customer's 4-byte update. `--customer` gets past
  that.
- If several later customers have rollbacks, too little room may be kept for one of them. It's then reported.
