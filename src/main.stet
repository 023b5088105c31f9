// The command line: reads the catalog and the date, and runs one command.
import cli
import io
import system
import time { Date }
import zone
import ./catalog { Catalog }
import ./contents { Library }
import ./customer { Job, NoRow }
import ./cut_run { UnlistedSlots }
import ./delivery { MayBeOpen }
import ./ledger { Damaged, NoNumberLeft }
import ./reasons
import ./rights { Document }
import ./room { LaterRollbacks }

// The ledger is the only file that's ever saved over, so a statement never is.
claim never uses io.Folder.save except [ledger.save]

// Keeps each customer's delivery tree at the newest editions that their licenses allow.
data Options { command: Command }

type Command =
  | rights(catalog: cli.File, Scope)  // list the editions that each customer may hold
  // show what would change in the trees
  | plan(catalog: cli.File, deliveries: cli.File, Scope, Preview)
  // change the trees, and write statements
  | deliver(catalog: cli.File, deliveries: cli.File, Scope)
  // record the exact copies of editions in the trees as delivered
  | adopt(catalog: cli.File, deliveries: cli.File, Scope)

data Scope {
  on: Date?,        // the day to go by, in place of today
  customer: Text?,  // just this customer
}

data Preview {
  adopt: Bool,  // as if adopt had been run first
}

Options is cli.Cli { command as "COMMAND" }
Scope is cli.Cli { on as "--on DATE", customer as "--customer NAME" }

data UnknownCustomer { name: Text }

fn Scope.today(self) -> Date {
  @on else zone.local(system.time_zone()).to_local(Clock.now()).date
}

fn Scope.choose(self, customers: [Text]) -> List<Text> {
  name = @customer else return customers.sorted()
  if not customers.has(name) { fail UnknownCustomer { name } }
  [name]
}

fn read_catalog(folder: io.Folder) -> Catalog {
  catalog.parse(
    folder.read_text("editions.csv"),
    folder.read_text("packages.csv"),
    folder.read_text("licenses.csv"),
    read_if_there(folder, "pins.csv"),
  )
}

fn read_if_there(folder: io.Folder, name: Str) -> Text? {
  folder.read_text(name) catch io.Error { reason: :missing, .. } { return none }
}

fn list_rights(catalog_path: Path, scope: Scope) -> u8 {
  tables = read_catalog(io.Folder.open_to_read(catalog_path))
  today = scope.today()

  // Every customer goes through all the documents, so each is looked up just once.
  paths = tables.documents.keys().sorted()
  var documents = List<(Str, read Document)>()
  for path in paths { documents.push((path, tables.documents[path])) }

  for customer in scope.choose(tables.licenses.keys()) {
    licenses = tables.licenses_of(customer)
    own_pins = tables.pins_of(customer)
    for (path, document) in documents {
      pins = rights.pins_for(own_pins, path)
      edition = rights.due_edition(licenses, pins, document, today) else continue
      why = reasons.why_due(licenses, pins, document, edition, today)
      Console.print("{customer}: {path}: {why}")
    }
  }

  0
}

fn start_job(catalog_path: Path, take deliveries: io.Folder, scope: Scope) -> Job {
  source = io.Folder.open_to_read(catalog_path)
  tables = read_catalog(source)
  today = scope.today()
  Job { catalog: tables, library: Library(source), deliveries, today, named: scope.customer }
}

// One customer's trouble doesn't hold up the others. Returns the exit code.
fn for_each_customer(
  edit job: Job,
  customers: [Text],
  serve: fn(
    edit Job,
    Str,
  ) fails io.Error | Damaged | NoNumberLeft | UnlistedSlots | MayBeOpen | NoRow,
) -> u8 {
  var exit_code: u8 = 0
  for name in customers {
    serve(edit job, name) catch failure {
      exit_code = report(1, match failure {
        Damaged(e) => "{name}: {e.message}"
        NoNumberLeft(e) => "{name}: no statement can follow number {e.last}"
        UnlistedSlots(e) => "{name}: {e.message}"
        MayBeOpen(e) => "{name}: {e.message()}"
        NoRow(_) => "{name}: no row in licenses.csv, so nothing was removed. "
          + "Restore their rows, or name them with --customer."
        io.Error(e) => "{name}: {e.unquoted()}"
      })
    }
  }

  if job.output.failure is some(e) { return report(1, "output was lost: {e.unquoted()}") }
  if job.output.has_trouble { 1 } else { exit_code }
}

fn show_plan(catalog_path: Path, deliveries_path: Path, scope: Scope, adopts: Bool) -> u8 {
  deliveries = io.Folder.open_to_read(deliveries_path)
  _lock = deliveries.lock(shared: true)
  var job = start_job(catalog_path, deliveries, scope)
  customers = scope.choose(job.customers(newcomer: if adopts { scope.customer } else { none }))
  for_each_customer(edit job, customers, (edit running, name) => running.preview(name, adopts))
}

fn deliver(catalog_path: Path, deliveries_path: Path, scope: Scope) -> u8 {
  // A refused catalog changes no tree.
  claim before Job.deliver(_, _, _) { catalog.parse returned _ }

  deliveries = io.Folder.open_to_edit(deliveries_path)

  // The lock comes first, so that a run that had to wait doesn't go by a stale catalog or date.
  _lock = deliveries.lock()
  var job = start_job(catalog_path, deliveries, scope)
  customers = scope.choose(job.customers(newcomer: none))
  top = io.Folder.open_to_edit(deliveries_path)
  var for_later = LaterRollbacks(top, customers, job.catalog, job.today, edit job.library)
  exit_code = for_each_customer(edit job, customers, (edit running, name) => {
    running.deliver(name, edit for_later)
  })

  for_later.release()
  exit_code
}

fn adopt(catalog_path: Path, deliveries_path: Path, scope: Scope) -> u8 {
  claim before Job.adopt(_, _) { catalog.parse returned _ }

  deliveries = io.Folder.open_to_edit(deliveries_path)
  _lock = deliveries.lock()
  var job = start_job(catalog_path, deliveries, scope)
  customers = scope.choose(job.customers(newcomer: scope.customer))
  for_each_customer(edit job, customers, (edit running, name) => running.adopt(name))
}

fn report(exit_code: u8, message: Str) -> u8 {
  io.report(exit_code, "holdings: {system.unquoted_line(message)}")
}

fn main() -> u8 {
  options = cli.read<Options>("holdings") catch e { return cli.report(e) }
  {
    match options.command {
      :rights(source, scope) => list_rights(source.path(), scope)
      :plan(source, deliveries, scope, preview) =>
        show_plan(source.path(), deliveries.path(), scope, preview.adopt)
      :deliver(source, deliveries, scope) => deliver(source.path(), deliveries.path(), scope)
      :adopt(source, deliveries, scope) => adopt(source.path(), deliveries.path(), scope)
    }
  } catch failure {
    report(2, match failure {
      catalog.Invalid(e) => e.message
      UnknownCustomer(e) => "there's no customer called {e.name}"
      zone.UnknownZone(e) => "{e}"
      io.Error(e) => e.unquoted()
    })
  }
}
