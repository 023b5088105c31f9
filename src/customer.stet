// Runs a command for one customer. Their folder, below the deliveries, holds their tree and the
// program's records of it.
import file_changes
import io
import time { Date }
import ./adoption
import ./catalog { Catalog }
import ./contents { Library, open_if_there }
import ./cut_run
import ./delivery { Delivery }
import ./ledger { Adopted, Ledger, Run }
import ./plan { Problem }
import ./rights { Licenses }
import ./room { LaterRollbacks }
import ./statement { Statement }
import ./survey { Findings, Proposal, Survey }

// What's the same for every customer in a run.
pub type Job {
  pub catalog: Catalog,
  pub library: Library,
  pub deliveries: io.Folder,
  pub today: Date,
  pub named: Text?,  // by --customer
  pub output: Output = Output {},
}

// Whether anything that was printed needs attention, and why any of it was lost.
pub data Output { has_trouble: Bool = false, failure: io.Error? = none }

// A delivery would remove files from a customer who has no row, and wasn't named.
pub data NoRow {}

// A customer with no row may still have a tree to report or to empty. `newcomer` names a folder
// that needs no ledger, if it has a tree.
pub fn Job.customers(self, newcomer: Text?) -> List<Text> {
  var names = @catalog.licenses.keys()
  for entry in @deliveries.list() {
    if entry.stat.kind is not :folder or @catalog.licenses.has(entry.name) { continue }

    // A folder that's closed to this user, such as lost+found, isn't one that it has delivered to.
    is_served = {
      contents.exists(@deliveries, "{entry.name}/{ledger.file_name}")
        or (entry.name == newcomer and @deliveries.stat("{entry.name}/tree")?.kind == :folder)
    } catch io.Error { reason: :denied, .. } {
      false
    }

    if is_served { names.push(entry.name) }
  }

  names
}

// Prints what a delivery would do, or what adopting and then a delivery would.
pub fn Job.preview(edit self, customer: Str, adopts: Bool) {
  claim never uses files except [files.read]

  home = open_if_there(@deliveries, customer)
  tree = open_if_there(@deliveries, "{customer}/tree")
  var records = if home is some(folder) {
    cut_run.current_ledger(folder)
  } else {
    Ledger { files: Map() }
  }

  if home is some(folder) {
    // Planning needs no access to the private work folder.
    cut_run.check_slots(folder, records) catch io.Error { reason: :denied, .. } {}
  }

  heading = "Plan for {customer}, {@today}"
  if records.unsettled is not none {
    message = "A delivery was cut short. There's no plan until the next one has settled it."
    problem = Problem { path: ledger.file_name, message }
    return @output.print_plan(Statement { heading, changes: [], problems: [problem] })
  }

  found = if adopts { @find_adoptions(customer, tree, records) } else { Findings {} }
  records.adopt(found.adoptions)
  proposal = @propose(customer, tree, records)

  // Both may have failed to read the same file.
  reported = Set.of(found.problems)
  problems = found.problems + proposal.problems.filter(problem => not reported.has(problem))
  @output.print_plan(Statement {
    heading,
    adoptions: found.adoptions,
    changes: proposal.changes,
    problems,
  })
}

// Brings the customer's tree up to date, and states the changes.
pub fn Job.deliver(edit self, customer: Str, edit for_later: LaterRollbacks) {
  // It names files only below a folder that's open already, by calls that follow no link.
  claim never uses files except [
    io.Folder.create_new,
    io.Folder.is_open_for_writing,
    io.Folder.list_names,
    io.Folder.make_folders,
    io.Folder.open,
    io.Folder.read,
    io.Folder.remove,
    io.Folder.remove_folder_if_empty,
    io.Folder.rename_new,
    io.Folder.save,
    io.Folder.save_new,
    io.Folder.stat,
    io.Folder.subfolder,
    io.Folder.swap,
    io.Folder.sync,
    io.Folder.sync_tree,
    io.File.add,
    io.File.close,
    io.File.read_with,
    io.File.resize,
    file_changes.sync_reachable,
  ]

  // It prints only by a call whose failure doesn't end the program.
  claim never uses Console except [io.write_stdout]

  // It opens only this customer's folder, and sends only what their own licenses and pins give
  // today.
  claim before Delivery.open(_, name, _) { name == customer }
  claim before Delivery.carry_out(_, run, library, _, _, _) {
    licenses = (old @catalog).licenses.get(customer) else Licenses()
    pins = (old @catalog).pins.get(customer) else Map()
    survey.sends_what_is_due(run.changes, licenses, pins, old @catalog, old @today, library.known)
  }

  // The survey goes by those licenses and pins too, and none of its changes is dropped.
  claim before Survey.propose(basis, catalog, _) {
    identical(basis.licenses, (old @catalog).licenses.get(customer) else Licenses())
      and identical(basis.pins, (old @catalog).pins.get(customer) else Map())
      and basis.today == old @today
      and identical(catalog, old @catalog)
  }

  claim if succeeds {
    any Survey.propose returned proposal {
      proposal.changes.is_empty()
        or any Delivery.carry_out(_, run, _, _, _, _) returned _ { run.changes == proposal.changes }
    }
  }

  // No change is begun for a customer who has no row, unless the run names them.
  claim before Delivery.carry_out(_, _, _, _, _, _) {
    (old @catalog).licenses.has(customer) or old @named == customer
  }

  // A statement that's owed for adoptions comes first.
  claim before Delivery.carry_out(_, _, _, _, _, _) { Delivery.state_adoptions returned _ }

  for_later.begin_turn(customer)
  var delivery = Delivery.open(@deliveries, customer, owed => @output.print(owed))
  proposal = @propose(customer, delivery.tree, delivery.records)
  delivery.forget(proposal.gone)
  if proposal.changes.is_empty() {
    return @output.print(statement.unchanged(customer, @today, proposal.problems))
  }

  run = Run(@today, proposal.changes)
  urgent = room.urgent_documents(@catalog, customer, delivery.records, @today)
  attempt = delivery.carry_out(run, @library, urgent, edit for_later, proposal.problems)
  @output.print(
    delivery.settle(attempt) else statement.unchanged(customer, @today, attempt.problems)
  )
  delivery.clear_slots()
}

// Records the exact copies of editions in the customer's tree as delivered.
pub fn Job.adopt(edit self, customer: Str) {
  // It writes nothing but the ledger and the statements, so no tree changes.
  claim never uses files except [
    files.read,
    io.Folder.make_folders,
    io.Folder.save,
    io.Folder.save_new,
    io.Folder.sync,
  ]

  claim before io.Folder.make_folders(folder, path, _, _) {
    is_home(folder, old @deliveries, customer) and path == "statements"
  }

  claim before io.Folder.save(folder, path, _, _, _) {
    is_home(folder, old @deliveries, customer) and path == "ledger.json"
  }

  claim before io.Folder.save_new(folder, path, _, _, _) {
    is_home(folder, old @deliveries, customer) and path.starts_with("statements/")
  }

  // It prints only by a call whose failure doesn't end the program.
  claim never uses Console except [io.write_stdout]

  // Nothing is saved while work/ may hold the customer's notes.
  claim before ledger.save(_, _) { cut_run.check_slots returned _ }

  // The search goes by this customer's licenses, and just what it finds is recorded, all at once.
  claim before Survey.find_adoptions(basis, catalog, _) {
    identical(basis.licenses, (old @catalog).licenses.get(customer) else Licenses())
      and basis.today == old @today
      and identical(catalog, old @catalog)
  }

  claim before adoption.record(_, _, adopted) {
    any Survey.find_adoptions returned found { adopted.adoptions == found.adoptions }
  }

  claim after Survey.find_adoptions returned found {
    found.adoptions.is_empty() or adoption.record called
  }

  home = open_if_there(@deliveries, customer) else return
  var records = cut_run.current_ledger(home)
  cut_run.check_slots(home, records)
  if records.unsettled is not none {
    message = "A delivery was cut short. Nothing is adopted until the next one has settled it."
    problem = Problem { path: ledger.file_name, message }
    return @output.print(statement.unchanged(customer, @today, [problem]))
  }

  if adoption.state(home, customer, edit records, []) is some(owed) { @output.print(owed) }

  tree = open_if_there(home, "tree")
  found = @find_adoptions(customer, tree, records)
  if found.adoptions.is_empty() {
    return @output.print(statement.unchanged(customer, @today, found.problems))
  }

  adoption.record(home, edit records, Adopted { date: @today, adoptions: found.adoptions })
  if adoption.state(home, customer, edit records, found.problems) is some(finished) {
    @output.print(finished)
  }
}

// Whether this is the customer's folder among the deliveries, and so not their tree.
spec fn is_home(folder: io.Folder, deliveries: io.Folder, customer: Str) -> Bool {
  any io.Folder.subfolder(parent, name) returned opened {
    identical(parent, deliveries) and name == customer and identical(opened, folder)
  }
}

fn Job.propose(edit self, customer: Str, tree: read io.Folder?, records: Ledger) -> Proposal {
  licenses = @catalog.licenses_of(customer)
  pins = @catalog.pins_of(customer)
  basis = Survey { tree, ledger: records, licenses, pins, today: @today }
  proposal = basis.propose(@catalog, edit @library)

  // Old rows are kept, so having none is probably a mistake. Every change would be a removal.
  is_doubtful = not @catalog.licenses.has(customer) and @named != customer
  if is_doubtful and not proposal.changes.is_empty() { fail NoRow {} }
  proposal
}

fn Job.find_adoptions(
  edit self,
  customer: Str,
  tree: read io.Folder?,
  records: Ledger,
) -> Findings {
  licenses = @catalog.licenses_of(customer)
  pins = @catalog.pins_of(customer)
  basis = Survey { tree, ledger: records, licenses, pins, today: @today }
  basis.find_adoptions(@catalog, edit @library)
}

fn Output.print_plan(edit self, report: Statement) {
  if not report.problems.is_empty() { @has_trouble = true }
  if not report.is_empty() { Console.print(report.text()) }
}

fn Output.print(edit self, report: Statement) {
  if not report.problems.is_empty() { @has_trouble = true }
  if not report.is_empty() {
    io.write_stdout("{report.text()}\n") catch e { @failure = e }
  }
}
