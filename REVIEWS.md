# Reviews

## 2027-01-09, of f5aeefe

Tried on the built program, with no bug found but those below:
- 800 random histories of licenses, withdrawals, pins and notes, against a model written for the review.
  About 3,000 of their 11,200 deliveries were killed at a sync, a rename or a deletion.
- A failing or full disk at each write, sync, rename and deletion of one run. Notes saved just as their
  file is renamed, an edition's file replaced in mid-run, and four runs at once.
- Some 30 odd or malformed tables, odd and very long names, names that aren't UTF-8, the highest edition
  number, links, a catalog and deliveries inside each other, and ledgers that were cut short or restored.
- 20,000 documents in a folder each, and 300 customers with 1,000 documents each.

### Bugs

**1. After a ledger from a cut run is restored, a false statement is saved, under a number that's taken.**
A nightly backup has such a ledger if it's made between a killed delivery and the next one.

Input: a copy of example/ as `c`, and an empty folder `d`.

    echo trade/duty.txt,2,2026-05-01,valid,files/duty-2.txt >> c/editions.csv
    echo two > c/files/duty-2.txt
    tmp/main deliver c d --on 2025-06-01
    # This run is killed just before its first change to the tree.
    strace -f -o /dev/null -e inject=renameat2:signal=KILL:when=1 \
      tmp/main deliver c d --on 2026-06-01 --customer acme
    cp d/acme/ledger.json backup.json
    sed -i '/duty-2/s/valid/withdrawn/' c/editions.csv
    tmp/main deliver c d --on 2026-06-02 --customer acme    # statement 2: vat.txt 2 to 3, and duty.txt 1
    cp backup.json d/acme/ledger.json
    tmp/main deliver c d --on 2026-06-03 --customer acme

Right answer: no statement for 2026-06-01, as that run changed nothing. NOTES.md's rule 5 says that every
change is in exactly one statement, and that none states a change that wasn't made. NOTES.md also says that
restoring a ledger doesn't use a number again.

What it did: it saved 0002-2026-06-01.txt beside 0002-2026-06-02.txt, so there are two of "Statement 2".
- Both state the update of tax/vat.txt.
- The new one says "trade/duty.txt: added edition 2". That edition is withdrawn, and was never in the tree.
- The run then says of trade/duty.txt, which is an untouched edition 1, "Edition 2 was withdrawn by the
  publisher. You've changed this file, so it was left alone."

Without the withdrawal, the duplicate statement is saved with exit 0 and no warning. README.md's steps for
a restored ledger don't help, since `plan --adopt` and `adopt` only say to deliver first.

**2. With ten years of yearly renewals, a run that has nothing to do takes minutes.**

Input: 100 packages of 100 small documents, each with 40 quarterly editions from 2017 to 2026. Each of 300
customers has 10 of the packages, by a lasting license for each year. That's 30,000 rows in licenses.csv,
kept as README.md asks. Deliver on 2026-12-01, and again the next day.

Right answer: seconds. Reading and hashing all 300,000 delivered files takes 5 s in Python, and `rights`
for one customer takes 0.6 s, with reading the catalog.

What it did: the second delivery changed nothing, and held the lock for 141 s. `rights` for everyone, which
reads no tree, took 120 s. With the same rights as one ten-year row for each
package, that delivery takes 34 s, so it gets slower with every year's renewals.

**3. A missing column is put on the wrong line if blank lines come first.** This one is slight.

Input: a pins.csv with two empty lines, and then `customer,document,edition,start`.

Right answer: line 3, as TICKET.md asks for the line. What it did: "line 1: the column end is missing".

### For the owner to decide
README.md or NOTES.md allows each of these. Each was tried, and could hurt someone.
- **A pin can stop working with no warning.** Pin acme's tax/vat.txt at edition 3 until 2027-06-30. They're
  told "pinned for you until 2027-06-30", and are rolled back on 2027-01-01, when a license has ended. That
  run exits with 0, and doesn't mention the pin. This is NOTES.md's open question.
- **A pin doesn't hold the text still.** If the pinned edition's file is corrected, it's reissued, which may
  move the pages that were cited. Even a file that's been cut to 0 bytes goes out as a correction.
- **A pinned edition whose file is lost can leave the customer with none.** If theirs is withdrawn, it's
  removed, and an allowed one isn't sent. The document is reported, but an unrecorded copy of a withdrawn
  edition at its path no longer is, as it would be without the pin. Does rule 15 allow that?
- **A licenses.csv that's cut short at the end of a row takes documents away.** With just its header left,
  every delivered file was removed, even those under lasting licenses, with exit 0.
- **A backup among the deliveries is emptied.** After `cp -a d/acme d/acme.bak`, the next delivery takes
  acme.bak for a customer with no licenses, and removes its documents.
- **A withdrawn text is delivered** if a valid edition's file is a hard link to it.
- **A withdrawn text can stay unreported:** at vat.clean-copy-1.txt while vat.txt is a delivered file, or in
  a customer's folder that's a link, once their rows have left licenses.csv.
- **A comment in a delivered file's extended attributes is lost** when it's rolled back, with no warning.
- **A customer's own exact copy of an older edition is adopted, and then removed as spare,** if it has a
  clean copy's name.
- **Anyone who can list the deliveries folder can stall every delivery,** by holding its lock.
