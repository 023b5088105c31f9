// Changes a tree so that a kill or a power cut at any point leaves no half-written file, and no
// change without its statement.
//
// Each change has a numbered slot in a private work folder, and is one rename between that slot
// and the tree. The changes are listed in the ledger before any is made, so afterward the tree
// and the slots show which were. A run that was cut short is never carried on, since its editions
// may have been withdrawn by then. It's only settled, and the next run plans afresh.
//
// This file has the order of the steps. staging.stet fills the slots, slots.stet makes the renames,
// settling.stet records what was done, and rescue.stet puts back any notes that were taken out.
part rescue, settling, slots, staging

import file_changes
import io
import ./adoption
import ./catalog { folders_above }
import ./contents { Library }
import ./cut_run { flag_name }
import ./ledger { Ledger, Run }
import ./plan { Change, Holding, Problem, Step }
import ./probes { inode_of, is_disposable, is_intact, is_vacant, lacks_folder, was_found_closed }
import ./room { Budget, LaterRollbacks }
import ./statement { Statement }

// Linux only tells root and a file's owner whether it's open. Notes may yet be written to such a
// file, so it's kept.
pub data MayBeOpen { file: Text }

pub fn MayBeOpen.message(self) -> Text {
  "{@file}: Linux won't say whether it's open for writing. Run as root or as the file's owner."
}

// A customer's folder, open for a delivery.
pub type Delivery {
  customer: Text,
  home: io.Folder,
  work: io.Folder,
  pub readonly tree: io.Folder,
  pub readonly records: Ledger,
}

// What a run knows of itself that the disk can't show. It's all lost if the run is cut short.
pub data Attempt {
  problems: List<Problem> = [],
  has_room_for_problems: Bool = true,  // in its saved statement
  untouched: Set<Int> = Set(),         // the slots of the changes that it certainly didn't make
}

// Opens a customer's folder, and finishes with any run that was cut short. The statements that were
// owed are passed to `print`.
pub fn Delivery.open(deliveries: io.Folder, customer: Str, print: fn(Statement)) -> Delivery {
  home = make_home(deliveries, customer)
  records = usable_ledger(home, customer, print)
  if not contents.exists(home, ledger.file_name) { ledger.save(home, records) }

  var delivery = Delivery {
    customer,
    work: home.subfolder("work"),
    tree: home.subfolder("tree"),
    home,
    records,
  }

  if delivery.state_adoptions() is some(owed) { print(owed) }
  if delivery.settle(Attempt {}) is some(owed) { print(owed) }
  delivery.clear_slots()
  delivery
}

fn make_home(deliveries: io.Folder, customer: Str) -> io.Folder {
  deliveries.make_folders(customer)
  home = deliveries.subfolder(customer)
  home.make_folders("tree", durable: false)
  home.make_folders("statements", durable: false)
  home.make_folders("work", mode: 0o700, durable: false)

  // This also covers a ledger that a killed run had saved but not yet synced.
  home.sync()
  home
}

// Fails unless there's a ledger that accounts for what's in work/. A person will then have to empty
// that, so the run that left it is stated first.
fn usable_ledger(home: io.Folder, customer: Str, print: fn(Statement)) -> Ledger {
  {
    records = cut_run.current_ledger(home)
    cut_run.check_slots(home, records)
    records
  } catch failure {
    if failure is ledger.Damaged(_) | cut_run.UnlistedSlots(_)
        and state_unlisted_run(home, customer) is some(owed) {
      print(owed)
    }

    fail failure
  }
}

// Saves the statement of an adoption that was cut short, before a delivery can take its number.
fn Delivery.state_adoptions(edit self) -> Statement? {
  adoption.state(@home, @customer, edit @records, [])
}

// Drops the paths from the ledger, so that whatever the customer puts there later is their own.
pub fn Delivery.forget(edit self, paths: [Text]) {
  if paths.is_empty() { return }
  for path in paths { _ = @records.files.swap_remove(path) }
  ledger.save(@home, @records)
}

// Makes as many of the changes as it can, and adds a problem for each of the others. They then
// have to be settled.
pub fn Delivery.carry_out(
  edit self,
  run: Run,
  library: Library,
  urgent: Set<Text>,
  edit for_later: LaterRollbacks,
  take problems: List<Problem>,
) -> Attempt {
  require @records.unsettled is none

  // The tree isn't touched until the new files and the list of changes are safely on the disk.
  claim before Delivery.stage(_, _, _, _) { io.Folder.sync_tree never called }
  claim before Delivery.apply(_, _, _) {
    last io.Folder.sync_tree(synced, _) returned _ and identical(synced, old @work)
  }

  claim before Delivery.apply(_, change, _) {
    last ledger.save(_, saved) returned _
      and saved.unsettled is some(listed)
      and listed.changes.has(change)
  }

  // A file leaves the tree only by way of a slot, where notes in it can still be rescued.
  claim before io.Folder.remove(folder, _, _) { identical(folder, old @work) }

  // No file is taken out unless Linux has just said that nobody has it open for writing.
  claim before Delivery.apply(_, change, _) {
    change.step.before() is none or was_found_closed(old @tree, change.path)
  }

  // No change is made but those that were asked for, each just after its file was checked again.
  claim before Delivery.apply(_, change, _) { run.changes.has(change) }
  claim before Delivery.apply(_, change, _) {
    last Delivery.check_unchanged(_, checked) returned _ and checked == change
  }

  @records.count_statements(@home)
  var attempt = Attempt { problems }, budget = Budget(@home.subfolder("work"), @records)
  staged = @stage_run(run, library, urgent, edit budget, edit for_later, edit attempt)
  if staged.changes.is_empty() { return attempt }

  @list_run(staged, edit budget)
  @make_changes(staged.changes, edit attempt)
  attempt
}

// Puts the slots, the list of their changes and the flag safely on the disk, in that order.
fn Delivery.list_run(edit self, run: Run, edit budget: Budget) {
  budget.give_way_to_list()
  @work.sync_tree()
  @records.unsettled = run
  {
    ledger.save(@home, @records)
    @work.save_new(flag_name(run), cut_run.flag_text(@records))
    budget.hold_for_settling()
  } catch e {
    // After any other failure, the next run settles this one.
    if e.reason is :full { @abandon(run) }
    fail e
  }
}

// Gives up a run that hasn't made a change, as something else has taken its room. If its slots
// stayed, the other customers would find the disk full too.
fn Delivery.abandon(edit self, run: Run) {
  @work.remove(flag_name(run))
  @records.unsettled = none
  @clear_slots()
}

fn Delivery.make_changes(self, changes: [Change], edit attempt: Attempt) {
  @make_parents(folders_of(changes.filter(change => change.step is :add(_))))

  // Settling would otherwise take the customer's own deletion, or copy, for one of these changes.
  var untouched = Set.of(List.filled_by(changes.size, slot => slot))
  try_each(changes, edit attempt.problems, (slot, change) => {
    @check_unchanged(change)
    _ = untouched.swap_remove(slot)
    @apply(change, "{slot}") catch e {
      // After any other failure, the rename may have been made all the same.
      if e.reason is :exists | :missing | :denied | :link | :not_folder { untouched.add(slot) }
      fail e
    }
  })

  attempt.untouched = untouched
}

// After a failure, the document's other changes are skipped. Otherwise a spare copy could be
// removed though the one that it gives way to never arrived.
fn try_each(
  changes: [Change],
  edit problems: List<Problem>,
  act: fn(Int, Change) fails io.Error | MayBeOpen,
) {
  var failed_paths = Map<Text, Text>()  // by document
  for at, change in changes {
    if failed_paths.get(change.step.document()) is some(path) {
      problems.push(statement.not_done(change, "{path} has to be changed first."))
      continue
    }

    act(at, change) catch failure {
      failed_paths[change.step.document()] = change.path
      problems.push(statement.not_done(change, match failure {
        io.Error(e) => e.unquoted()
        MayBeOpen(e) => e.message()
      }))
    }
  }
}
