// Changes a tree so that a kill or a power cut at any point leaves no half-written file, and no
// change without its statement.
//
// Each change has a numbered slot in a private work folder, and is one rename between that slot
// and the tree. The changes are listed in the ledger before any is made, so afterward the slots
// show which were. A run that was cut short is never carried on, since its editions may have been
// withdrawn by then. It's only settled, and the next run plans afresh.
import file_changes
import io
import time { Date }
import ./catalog { folders_above }
import ./contents { Library }
import ./ledger { Ledger, Run }
import ./plan { Change, Problem, Step }
import ./statement { Statement }

// A customer's folder, open for a delivery.
pub type Delivery {
  customer: Text,
  home: io.Folder,
  work: io.Folder,
  pub readonly tree: io.Folder,
  pub readonly records: Ledger,
}

pub fn Delivery.open(deliveries: io.Folder, customer: Str) -> Delivery {
  deliveries.make_folders(customer)
  home = deliveries.subfolder(customer)
  home.make_folders("tree", durable: false)
  home.make_folders("statements", durable: false)
  home.make_folders("work", mode: 0o700, durable: false)

  // This also covers a ledger that a killed run had saved but not yet synced.
  home.sync()
  records = ledger.load(home)
  Delivery { customer, work: home.subfolder("work"), tree: home.subfolder("tree"), home, records }
}

// Drops the paths from the ledger, so that whatever the customer puts there later is their own.
pub fn Delivery.forget(edit self, paths: [Text]) {
  if paths.is_empty() { return }
  for path in paths { _ = @records.files.swap_remove(path) }
  ledger.save(@home, @records)
}

// Makes as many of the changes as it can, and adds a problem for each of the others. They then
// have to be settled.
pub fn Delivery.carry_out(edit self, run: Run, library: Library, edit problems: List<Problem>) {
  require @records.unsettled is none

  var staged = List<Change>()
  try_each(run.changes, edit problems, (_, change) => {
    @stage(change.step, "{staged.size}", library)
    staged.push(change)
  })

  @work.sync_tree()
  @records.unsettled = Run { ..run, changes: staged }
  ledger.save(@home, @records)
  try_each(staged, edit problems, (slot, change) => @apply(change, "{slot}"))
}

// After a failure, the document's other changes are skipped. Otherwise a spare copy could be
// removed though the one that it gives way to never arrived.
fn try_each(changes: [Change], edit problems: List<Problem>, act: fn(Int, Change) fails io.Error) {
  var held_up = Set<Text>()
  for at, change in changes {
    if held_up.has(change.step.document()) { continue }
    act(at, change) catch e {
      held_up.add(change.step.document())
      problems.push(statement.not_done(change, e.unquoted()))
    }
  }
}

fn Delivery.stage(self, step: Step, slot: Str, library: Library) {
  // A failed change may have left part of a file in the slot.
  @work.remove(slot, durable: false)
  wanted = step.after() else return
  file = @work.create_new(slot, replacing: none)
  library.copy_to(file, wanted.contents)
  file.close()
}

fn Delivery.apply(self, change: Change, slot: Str) {
  path = change.path
  if change.step.before() is some(held) and not contents.matches(@tree, path, held.contents) {
    fail @tree.error(path, :changed)
  }

  match change.step {
    :add(_) => {
      if path.cut_last('/') is (folder, some(_)) { @tree.make_folders(folder, durable: false) }
      @work.rename_new(slot, path, durable: false, into: @tree)
    }
    :replace(_, _) => @swap(slot, path)
    :remove(_) => @tree.rename_new(path, slot, durable: false, into: @work)
  }
}

fn Delivery.swap(self, slot: Str, path: Str) {
  if not @home.swap("work/{slot}", "tree/{path}", durable: false) {
    fail @tree.error(path, :unsupported)
  }
}

// Works out which of the unsettled changes were made, and saves their statement and the ledger.
// If it's cut short, it gives the same answer the next time.
pub fn Delivery.settle(edit self, take problems: List<Problem>) -> Statement? {
  run = copy @records.unsettled else return none
  @sync_renames(run.changes)

  var made = List<Change>()
  for slot, change in run.changes {
    if @was_made(change.step, "{slot}") { made.push(change) }
  }

  @remove_emptied_folders(made, edit problems)

  result = if made.is_empty() {
    statement.unchanged(@customer, run.date, problems)
  } else {
    @save_statement(run.date, made, problems)
  }

  for change in made { @records.record(change) }
  @records.unsettled = none
  ledger.save(@home, @records)
  result
}

fn Delivery.save_statement(
  edit self,
  date: Date,
  take changes: List<Change>,
  take problems: List<Problem>,
) -> Statement {
  @records.statement_count += 1
  number = @records.statement_count
  result = Statement { heading: "Statement {number} for {@customer}, {date}", changes, problems }
  @home.save("statements/{number.zero_pad(4)}-{date}.txt", result.text())
  result
}

// Deletes the editions that have left the tree, and any that never went in.
pub fn Delivery.clear_slots(self) {
  require @records.unsettled is none

  for slot in @work.list_names() { @work.remove(slot, durable: false) }
}

fn Delivery.sync_renames(self, changes: [Change]) {
  folders = Set.of(changes.flat_map(change => folders_above("tree/{change.path}")))
  file_changes.sync_reachable(@home, folders.keys() + ["work"])
}

fn Delivery.was_made(self, step: Step, slot: Str) -> Bool {
  match step {
    :add(_) => not contents.exists(@work, slot)
    :replace(held, _) => contents.matches(@work, slot, held.contents)
    :remove(_) => contents.exists(@work, slot)
  }
}

fn Delivery.remove_emptied_folders(self, made: [Change], edit problems: List<Problem>) {
  removals = made.filter(change => change.step is :remove(_))
  for folder in reverse Set.of(removals.flat_map(change => folders_above(change.path)))
      .keys()
      .sorted() {
    _ = @tree.remove_folder_if_empty(folder) catch e {
      problems.push(Problem { path: folder, message: "It couldn't be tidied: {e.unquoted()}" })
    }
  }
}
