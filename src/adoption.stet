// Records adoptions so that a kill or a power cut leaves all of them or none, and none without its
// statement. Nothing here opens a tree.
//
// One save of the ledger adopts the files, and notes that their statement is owed. Whichever run
// finds that note saves the statement before it does anything else, and only then drops the note.
import io
import ./ledger { Adopted, Ledger }
import ./plan { Adoption, Problem }
import ./statement { Statement }

// `home` is the customer's folder. The adoptions then have to be stated.
pub fn record(home: io.Folder, edit records: Ledger, take adopted: Adopted) {
  require records.unsettled is none, records.unstated is none

  // The one save that adopts the files also says that their statement is owed, and adopts no
  // others.
  claim ledger.save.calls.size <= 1
  claim before ledger.save(_, saved) {
    saved.unstated == adopted
      and (every adoption in adopted.adoptions { saved.files.has(adoption.path) })
      and every path, held in saved.files {
        (old records.files).get(path) == held
          or adopted.adoptions.has(Adoption { path, holding: held })
      }
  }

  claim if succeeds { ledger.save returned _ and records.unstated == adopted }

  home.make_folders("statements", durable: false)
  records.count_statements(home)
  records.adopt(adopted.adoptions)
  records.unstated = adopted
  ledger.save(home, records)
}

// Saves the statement that's owed, if there is one. If it's cut short, it can be called again.
pub fn state(
  home: io.Folder,
  customer: Str,
  edit records: Ledger,
  take problems: List<Problem>,
) -> Statement? {
  // The statement has just the adoptions that were owed, and is saved before the note of them goes.
  claim before Statement.save(report, _, _, _) {
    (old records.unstated) is some(owed) and report.adoptions == owed.adoptions
  }

  claim before ledger.save(_, _) { Statement.save returned _ }
  claim if succeeds { records.unstated is none }

  adopted = copy records.unstated else return none
  home.make_folders("statements", durable: false)

  // This also covers a ledger that a killed run had saved but not yet synced.
  home.sync()

  // A statement that's saved already keeps its number. If there's none and the ledger is from a
  // backup, another run may have taken the next.
  match statement.find_adoptions(home, records.statement_count, adopted.date, adopted.adoptions) {
    some(number) => records.statement_count = number - 1
    none => records.count_statements(home)
  }

  result = records.issue_statement(home, customer, adopted.date, adopted.adoptions, [], problems)
  records.unstated = none
  ledger.save(home, records)
  result
}
