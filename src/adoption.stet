// Records adoptions so that a kill or a power cut leaves all of them or none, and none without its
// statement. Nothing here opens a tree.
//
// One save of the ledger adopts the files, and notes that their statement is owed. Whichever run
// finds that note saves the statement before it does anything else, and only then drops the note.
import io
import ./ledger { Adopted, Ledger }
import ./plan { Problem }
import ./statement { Statement }

// `home` is the customer's folder. The adoptions then have to be stated.
pub fn record(home: io.Folder, edit records: Ledger, take adopted: Adopted) {
  require records.unsettled is none, records.unstated is none

  home.make_folders("statements", durable: false)
  records.count_statements(home)
  records.adopt(adopted.adoptions)
  records.unstated = adopted
  ledger.save(home, records)
}

// Saves the statement that's owed, if there is one. If it's cut short, it can be called again.
pub fn state(
  home: io.Folder,
  customer: Str,
  edit records: Ledger,
  take problems: List<Problem>,
) -> Statement? {
  adopted = copy records.unstated else return none
  home.make_folders("statements", durable: false)

  // This also covers a ledger that a killed run had saved but not yet synced.
  home.sync()
  records.statement_count += 1
  number = records.statement_count
  heading = statement.heading(number, customer, adopted.date)
  result = Statement { heading, adoptions: adopted.adoptions, changes: [], problems }
  result.save(home, number, adopted.date)

  records.unstated = none
  ledger.save(home, records)
  result
}
