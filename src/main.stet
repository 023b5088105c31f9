// The command line: reads the catalog and the date, and runs one command.
import cli
import io
import system
import time { Date }
import zone
import ./catalog { Catalog }
import ./reasons
import ./rights

// Keeps each customer's delivery tree at the newest editions that their licenses allow.
data Options { command: Command }

type Command =
  | rights(catalog: cli.File, Scope)  // list the editions that each customer may hold

data Scope {
  on: Date?,        // the day to go by, in place of today
  customer: Text?,  // just this customer
}

Options is cli.Cli { command as "COMMAND" }
Scope is cli.Cli { on as "--on DATE", customer as "--customer NAME" }

data UnknownCustomer { name: Text }

fn Scope.today(self) -> Date {
  @on else zone.local(system.time_zone()).to_local(Clock.now()).date
}

fn Scope.choose(self, customers: [Text]) -> List<Text> {
  name = @customer else return customers.sorted()
  if not customers.has(name) { fail UnknownCustomer { name } }
  [name]
}

fn read_catalog(folder: io.Folder) -> Catalog {
  catalog.parse(
    folder.read_text("editions.csv"),
    folder.read_text("packages.csv"),
    folder.read_text("licenses.csv"),
  )
}

fn list_rights(catalog_path: Path, scope: Scope) -> u8 {
  tables = read_catalog(io.Folder.open_to_read(catalog_path))
  today = scope.today()
  paths = tables.documents.keys().sorted()
  for customer in scope.choose(tables.licenses.keys()) {
    licenses = tables.licenses_of(customer)
    for path in paths {
      document = tables.documents[path]
      edition = rights.newest_allowed(licenses, document, today) else continue
      Console.print("{customer}: {path}: {reasons.why_allowed(licenses, document, edition, today)}")
    }
  }

  0
}

fn report(exit_code: u8, message: Str) -> u8 {
  io.report(exit_code, "holdings: {system.unquoted_line(message)}")
}

fn main() -> u8 {
  options = cli.read<Options>("holdings") catch e { return cli.report(e) }
  {
    match options.command {
      :rights(source, scope) => list_rights(source.path(), scope)
    }
  } catch failure {
    report(2, match failure {
      catalog.Invalid(e) => e.message
      UnknownCustomer(e) => "there's no customer called {e.name}"
      zone.UnknownZone(e) => "{e}"
      io.Error(e) => e.unquoted()
    })
  }
}
