# Reviews

## 2027-01-09, of f5aeefe

Tried on the built program, with no bug found but those below:
- 800 random histories of licenses, withdrawals, pins and notes, against a model written for the review.
  About 3,000 of their 11,200 deliveries were killed at a sync, a rename or a deletion.
- A failing or full disk at each write, sync, rename and deletion of one run. Notes saved just as their
  file is renamed, an edition's file replaced in mid-run, and four runs at once.
- Some 30 odd or malformed tables, odd and very long names, names that aren't UTF-8, the highest edition
  number, links, a catalog and deliveries inside each other, and ledgers that were cut short or restored.
- 20,000 documents in a folder each, and 300 customers with 1,000 documents each.

### Bugs

**1. After a ledger from a cut run is restored, a false statement is saved, under a number that's taken.**
A nightly backup has such a ledger if it's made between a killed delivery and the next one.

Input: a copy of example/ as `c`, and an empty folder `d`.

    echo trade/duty.txt,2,2026-05-01,valid,files/duty-2.txt >> c/editions.csv
    echo two > c/files/duty-2.txt
    tmp/main deliver c d --on 2025-06-01
    # This run is killed just before its first change to the tree.
    strace -f -o /dev/null -e inject=renameat2:signal=KILL:when=1 \
      tmp/main deliver c d --on 2026-06-01 --customer acme
    cp d/acme/ledger.json backup.json
    sed -i '/duty-2/s/valid/withdrawn/' c/editions.csv
    tmp/main deliver c d --on 2026-06-02 --customer acme    # statement 2: vat.txt 2 to 3, and duty.txt 1
    cp backup.json d/acme/ledger.json
    tmp/main deliver c d --on 2026-06-03 --customer acme

Right answer: no statement for 2026-06-01, as that run changed nothing. NOTES.md's rule 5 says that every
change is in exactly one statement, and that none states a change that wasn't made. NOTES.md also says that
restoring a ledger doesn't use a number again.

What it did: it saved 0002-2026-06-01.txt beside 0002-2026-06-02.txt, so there are two of "Statement 2".
- Both state the update of tax/vat.txt.
- The new one says "trade/duty.txt: added edition 2". That edition is withdrawn, and was never in the tree.
- The run then says of trade/duty.txt, which is an untouched edition 1, "Edition 2 was withdrawn by the
  publisher. You've changed this file, so it was left alone."

Without the withdrawal, the duplicate statement is saved with exit 0 and no warning. README.md's steps for
a restored ledger don't help, since `plan --adopt` and `adopt` only say to deliver first.

**2. With ten years of yearly renewals, a run that has nothing to do takes minutes.**

Input: 100 packages of 100 small documents, each with 40 quarterly editions from 2017 to 2026. Each of 300
customers has 10 of the packages, by a lasting license for each year. That's 30,000 rows in licenses.csv,
kept as README.md asks. Deliver on 2026-12-01, and again the next day.

Right answer: seconds. Reading and hashing all 300,000 delivered files takes 5 s in Python, and `rights`
for one customer takes 0.6 s, with reading the catalog.

What it did: the second delivery changed nothing, and held the lock for 141 s. `rights` for everyone, which
reads no tree, took 120 s. With the same rights as one ten-year row for each
package, that delivery takes 34 s, so it gets slower with every year's renewals.

**3. A missing column is put on the wrong line if blank lines come first.** This one is slight.

Input: a pins.csv with two empty lines, and then `customer,document,edition,start`.

Right answer: line 3, as TICKET.md asks for the line. What it did: "line 1: the column end is missing".

### For the owner to decide
README.md or NOTES.md allows each of these. Each was tried, and could hurt someone.
- **A pin can stop working with no warning.** Pin acme's tax/vat.txt at edition 3 until 2027-06-30. They're
  told "pinned for you until 2027-06-30", and are rolled back on 2027-01-01, when a license has ended. That
  run exits with 0, and doesn't mention the pin. This is NOTES.md's open question.
- **A pin doesn't hold the text still.** If the pinned edition's file is corrected, it's reissued, which may
  move the pages that were cited. Even a file that's been cut to 0 bytes goes out as a correction.
- **A pinned edition whose file is lost can leave the customer with none.** If theirs is withdrawn, it's
  removed, and an allowed one isn't sent. The document is reported, but an unrecorded copy of a withdrawn
  edition at its path no longer is, as it would be without the pin. Does rule 15 allow that?
- **A licenses.csv that's cut short at the end of a row takes documents away.** With just its header left,
  every delivered file was removed, even those under lasting licenses, with exit 0.
- **A backup among the deliveries is emptied.** After `cp -a d/acme d/acme.bak`, the next delivery takes
  acme.bak for a customer with no licenses, and removes its documents.
- **A withdrawn text is delivered** if a valid edition's file is a hard link to it.
- **A withdrawn text can stay unreported:** at vat.clean-copy-1.txt while vat.txt is a delivered file, or in
  a customer's folder that's a link, once their rows have left licenses.csv.
- **A comment in a delivered file's extended attributes is lost** when it's rolled back, with no warning.
- **A customer's own exact copy of an older edition is adopted, and then removed as spare,** if it has a
  clean copy's name.
- **Anyone who can list the deliveries folder can stall every delivery,** by holding its lock.

## 2027-01-09, a second review, of b66eb8a

The code is the same as above, so those findings stand. This review looked where that one didn't. Tried on
the built program, with no bug found but those below:
- 600 random histories of 25 days, against a new model. They had adopting, lost ledgers, corrected files,
  editions with the same bytes, dated packages, and documents that move between files and folders.
  `plan` and `plan --adopt` were compared with the runs that followed.
- An error at each open, look, read and listing of a delivery and of an adoption, as well as at their writes,
  and SIGTERM, SIGINT or SIGHUP at nearly all of those calls. That's about 6,000 runs.
- Denied access on a real disk, to each part of a customer's folder and to the editions' files. The program
  ran as root, without the capabilities that override permissions and leases.
- A disk that stays full, at ten sizes. A tracer stood in for it: it counted the deliveries' real ext4 blocks,
  and refused any write or new folder past a limit.
- Some 50 more tables, dates and numbers, odd command lines, 12 values of TZ, closed standard streams,
  snapshots made of hard links, and an edition of 4.4 GiB.
- 50,000 documents in one tree, and 2,000 customers with 20 each of those. The slowest run took 37 s.

Real power cuts still haven't been tried.

### Bugs

**4. A delivery with many new folders can fill the disk, and then no later run gets any further.**

Input: a copy of example/ as `c`, and an empty folder `d`.

    tmp/main deliver c d --on 2026-06-01
    for i in $(seq 100); do
      echo new/$i/text.txt,1,2026-06-02,valid,files/n$i >> c/editions.csv
      echo Trade,new/$i/text.txt,, >> c/packages.csv
      head -c 20000 /dev/urandom > c/files/n$i
    done
    sed -i '/vat-3/s/valid/withdrawn/' c/editions.csv
    # Now leave d's disk with 400 free blocks of 4 KiB. As on ext4, each folder takes one.
    tmp/main deliver c d --on 2026-06-02
    tmp/main deliver c d --on 2026-06-03

Right answer: the changes that fit are made and stated, the others are reported, and baker is rolled back from
the withdrawn edition. That's NOTES.md's rule 5 and its rule for a full disk, and README.md says that other
customers are still done. It's what happens if the documents are new/1.txt and so on, in one folder.

What it did: it added 19 documents to acme's tree, saved no statement, and left 1.1 MB in acme/work/, with the
disk full. That run and the next exited with 1, and printed only:

    holdings: acme: d/acme/statements/0002-2026-06-02.txt: the disk is full
    holdings: baker: d/baker/ledger.json: the disk is full

- Both customers keep the withdrawn edition until a person frees some space. Then it recovers, and the
  statements are right.
- But if they free it by emptying acme/work/, statement 2 says that 75 documents were added, and not 19.
  Nothing warns against that.
- It got stuck with each of 150, 200, 300, 400, 500 and 600 free blocks, and not with 100 or 700.

**5. After a kill, an update that was never made is stated, if the two editions have the same bytes.**
This one is slight.

Input: a copy of example/ as `c`, and an empty folder `d`.

    echo trade/duty.txt,2,2026-07-01,valid,files/duty-2.txt >> c/editions.csv
    cp c/files/duty-1.txt c/files/duty-2.txt
    tmp/main deliver c d --on 2026-06-01
    # This run is killed just before its first change to the tree.
    strace -f -o /dev/null -e inject=renameat2:signal=KILL:when=1 tmp/main deliver c d --on 2026-07-01
    echo note >> d/acme/tree/trade/duty.txt
    sed -i '/duty-2/s/valid/withdrawn/' c/editions.csv
    tmp/main deliver c d --on 2026-07-02

Right answer: no statement for 2026-07-01, by rule 5, and just a clean copy of edition 1. That's what happens
if edition 2 has other bytes.

What it did: it saved "trade/duty.txt: updated from edition 1 to edition 2", though that file was never
replaced. Each run since says of it "Edition 2 was withdrawn by the publisher. You've changed this file", and
needs attention, though acme was never sent edition 2.

### For the owner to decide
README.md or NOTES.md allows each of these, or doesn't say. Each was tried, and could hurt someone.
- **Notes in an open file can be lost, with exit 0,** if the program is neither root nor the file's owner, as
  may be so of adopted files. The file is replaced, and what's then written to it goes nowhere. NOTES.md names
  this limit, but not that it breaks rule 4, and README.md doesn't say which user to run as.
- **Delivered files don't get their folder's group or default ACL.** With a tree shared by setgid or an ACL,
  and umask 027, the folders are the customer's to use, but the documents are root:root with mode 640.
- **New documents can crowd out a withdrawal.** With bug 4's input in one folder, 75 of them were added, and
  acme's 29-byte rollback failed at every run. It's reported, but the withdrawn edition stays.
- **Ditto marks in an extra column drop rows.** Give licenses.csv a `note` column, with a lone `"` in the rows
  of L-2 and L-3. That's valid CSV for one long note, so L-3 is gone, and baker's document is removed with exit 0.
- **A former customer whose folder is shut off is passed over in silence.** With no row in licenses.csv, baker
  kept a withdrawn edition, with exit 0. `--customer baker` says "there's no customer called baker".
- **Deleting a withdrawn edition's file hides its unrecorded copies.** After a lost ledger, the withdrawn text
  stayed in the tree, with exit 0. README.md gives that limit, but doesn't say to keep such files.
- **A long `plan` that's left open in a pager holds up every delivery,** since it keeps the lock as it prints.
- **A reason can leave out what decided it.** List tax/vat.txt in Tax only from 2025-06-01, and drop L-2. In
  2026 acme loses edition 2, "of 2025-03-01", since L-1 "keeps only what was published under it". That day is
  within L-1's period, and nothing says that the document joined the package later.
