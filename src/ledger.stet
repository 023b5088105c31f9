// What the program remembers about a customer. It's kept beside the tree, out of their reach.
import codec
import io
import json { Json }
import time { Date }
import ./plan { Adoption, Change, Holding, Problem }
import ./statement { Statement }

pub const file_name = "ledger.json"

pub data Ledger {
  files: Map<Text, Holding>,  // what was delivered, by its path in the tree
  statement_count: Int = 0,
  unsettled: Run? = none,     // changes that may or may not have been made
  unstated: Adopted? = none,  // adoptions that are in `files`, but whose statement may not be saved
}

pub data Adopted { date: Date, adoptions: List<Adoption> }

pub data Run {
  date: Date,
  changes: List<Change>,
  id: Text = "",                       // tells it from a run in a restored ledger
  new_names: Map<Text, Text> = Map(),  // of notes that go back beside their path, by that path
  new_folders: List<Text> = [],        // those that the tree lacks for the additions
  // of the files that replace others with the same bytes, by path
  new_inodes: Map<Text, Int> = Map(),
}

pub fn Run.new(date: Date, take changes: List<Change>) -> Run {
  claim result.changes == changes

  Run { date, changes, id: codec.hex(Random.bytes(8)) }
}

pub Ledger is Json { is_saved = true }

// The ledger's file can't be decoded.
pub data Damaged { message: Text }

// The last statement has the highest number that there is.
pub data NoNumberLeft { last: Int }

pub fn Ledger.record(edit self, change: Change) {
  match change.step.after() {
    some(holding) => @files[change.path] = holding
    none => _ = @files.swap_remove(change.path)
  }
}

pub fn Ledger.adopt(edit self, adoptions: [Adoption]) {
  claim every adoption in adoptions { @files.has(adoption.path) }
  claim every path, held in @files {
    (old @files).get(path) == held or adoptions.has(Adoption { path, holding: held })
  }

  for adoption in adoptions { @files[adoption.path] = adoption.holding }
}

// The ledger may have been lost or restored. The count is put right before a run is recorded, so
// that a statement with the next number can only be that run's.
pub fn Ledger.count_statements(edit self, home: io.Folder) {
  @statement_count = max(@statement_count, last_statement(home))
  if @statement_count == Int.max_value() { fail NoNumberLeft { last: @statement_count } }
}

// Saves a statement under the next number, unless a run that was cut short has done so. The new
// count is left for the caller to save.
pub fn Ledger.issue_statement(
  edit self,
  home: io.Folder,
  customer: Str,
  date: Date,
  take adoptions: List<Adoption> = [],
  take changes: List<Change> = [],
  take problems: List<Problem> = [],
) -> Statement {
  @statement_count += 1
  heading = statement.heading(@statement_count, customer, date)
  result = Statement { heading, adoptions, changes, problems }
  result.save(home, @statement_count, date)
  result
}

pub fn last_statement(home: io.Folder) -> Int {
  names = home.list_names("statements") catch io.Error { reason: :missing, .. } { return 0 }
  names.filter_map(name => statement.number_in(name)).max() else 0
}

pub fn save(home: io.Folder, ledger: Ledger) { home.save(file_name, json.encode(ledger)) }

// `home` is the customer's folder, which holds the tree. The ledger may be from a backup, so the
// commands read it through `cut_run.current_ledger`.
pub fn load(home: io.Folder) -> Ledger {
  saved = home.read(file_name) catch io.Error { reason: :missing, .. } {
    return Ledger { files: Map() }
  }

  json.decode_saved<Ledger>(saved) catch e {
    fail Damaged { message: "{home.name_of(file_name)} is damaged: {e}" }
  }
}
