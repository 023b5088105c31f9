// Runs a command for one customer. Their folder, below the deliveries, holds their tree and the
// program's records of it.
import io
import time { Date }
import ./catalog { Catalog }
import ./contents { Library }
import ./ledger { Ledger }
import ./plan { Change, Problem }
import ./statement
import ./survey { Survey }

// What's the same for every customer in a run.
pub type Job {
  pub catalog: Catalog,
  pub library: Library,
  pub deliveries: io.Folder,
  pub today: Date,
  pub has_trouble: Bool = false,
}

// A customer who has lost all their licenses still has a tree to empty.
pub fn Job.customers(self) -> List<Text> {
  var names = @catalog.licenses.keys()
  for entry in @deliveries.list() {
    if entry.stat.kind is not :folder or @catalog.licenses.has(entry.name) { continue }

    // A folder that's closed to this user, such as lost+found, isn't one that it has delivered to.
    has_ledger = contents.exists(
      @deliveries,
      "{entry.name}/{ledger.file_name}",
    ) catch io.Error { reason: :denied, .. } {
      false
    }

    if has_ledger { names.push(entry.name) }
  }

  names
}

// Prints what a delivery would do.
pub fn Job.preview(edit self, customer: Str) {
  claim never uses files except [files.read]

  home = open_if_there(@deliveries, customer)
  tree = open_if_there(@deliveries, "{customer}/tree")
  records = if home is some(folder) { ledger.load(folder) } else { Ledger { files: Map() } }
  licenses = @catalog.licenses_of(customer)
  proposal =
    Survey { tree, ledger: records, licenses, today: @today }.propose(@catalog, edit @library)
  @print("Plan for {customer}, {@today}", proposal.changes, proposal.problems)
}

fn Job.print(edit self, heading: Str, changes: [Change], problems: [Problem]) {
  if not problems.is_empty() { @has_trouble = true }
  if changes.is_empty() and problems.is_empty() { return }
  Console.print(statement.text(heading, changes, problems))
}

fn open_if_there(parent: io.Folder, path: Str) -> io.Folder? {
  parent.subfolder(path) catch io.Error { reason: :missing, .. } { return none }
}
