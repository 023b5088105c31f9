// Decides what a run did, from what it left in the customer's folder. It only reads.
//
// Before its first change, a run lists its changes in the ledger, and puts a flag among their slots
// in work/. If it's then cut short, a person may lose or restore the ledger, or empty work/, before
// the next run comes. These are all the cases, and the first that fits applies.
//
// 1. The ledger lists the run, but a later run has saved a statement. That one settled it first, so
//    it now counts for nothing (`current_ledger`).
// 2. work/ has slots that the ledger doesn't account for (`check_slots`), or the ledger is damaged.
//    The run is read from its flag (`unlisted_run`), and judged by the tree. The slots may hold
//    notes, so the customer waits for a person.
// 3. The ledger lists the run, which is judged by the best `Evidence` that's left.
import io
import json
import ./contents
import ./ledger { Ledger, Run }
import ./plan { Change }
import ./probes { inode_of, is_intact, is_vacant }
import ./statement

const flag_prefix = "run-"

// A file of this name is among the slots for as long as they may hold the customer's notes.
pub fn flag_name(run: Run) -> Text { "{flag_prefix}{run.id}" }

// The flag has the ledger without its files, so that the run can be stated even if that's lost.
pub fn flag_text(records: Ledger) -> Text { json.encode(Ledger { ..records, files: Map() }) }

// Returns the customer's ledger, without its unsettled run if a later one has overtaken that. The
// ledger is then from a backup, and the tree no longer shows what that run did.
pub fn current_ledger(home: io.Folder) -> Ledger {
  var records = ledger.load(home)
  if records.unsettled is some(run) and is_overtaken(home, run, records.statement_count) {
    records.unsettled = none
  }

  records
}

// `count` is the number of statements from before the run, so only the next can be its own.
fn is_overtaken(home: io.Folder, run: Run, count: Int) -> Bool {
  last = ledger.last_statement(home)
  last > count and (last - 1 > count or stated_changes(home, run, count) is none)
}

// Returns the changes in the run's own statement, if that has been saved.
fn stated_changes(home: io.Folder, run: Run, count: Int) -> List<Change>? {
  statement.changes_in(home, try count.checked_add(1), run.date, run.changes)
}

// The slots are from a run that the ledger doesn't list, as when it has been lost or restored.
// Nothing then says which of them hold the customer's notes.
pub data UnlistedSlots { message: Text }

pub fn check_slots(home: io.Folder, records: Ledger) {
  names = home.list_names("work") catch io.Error { reason: :missing, .. } { return }
  own_flag = records.unsettled.map(run => flag_name(run))

  // A ledger is saved before any slot is used.
  state = if not names.is_empty() and not contents.exists(home, ledger.file_name) {
    "missing"
  } else if names.any(name => name.starts_with(flag_prefix) and name != own_flag) {
    "out of date"
  } else {
    return
  }

  fail UnlistedSlots {
    message: "{home.name_of(ledger.file_name)} is {state}, and {home.name_of("work")} has files "
      + "that may be the customer's. Move them out first.",
  }
}

// Returns the run that left its flag in work/, with the ledger that it wrote there. It's none if
// any statement has been saved since.
pub fn unlisted_run(home: io.Folder) -> (Run, Ledger)? {
  flag = try home.list_names("work").first_where(name => name.starts_with(flag_prefix))
  saved = home.read("work/{flag}")

  // An earlier release left its flag empty.
  records = json.decode_saved<Ledger>(saved) catch _ { return none }
  run = try records.unsettled
  if ledger.last_statement(home) > records.statement_count { none } else { (run, records) }
}

// What shows which of a listed run's changes were made, best first.
pub type Evidence =
  | slots                   // they're as the run left them, so `slots_show` can tell
  | statement(Set<Change>)  // the run got as far as saving this
  | tree                    // nothing else is left, so `tree_shows` has to do

pub fn evidence_for(home: io.Folder, work: io.Folder, run: Run, statement_count: Int) -> Evidence {
  if has_slots(work, run) { return :slots }
  stated = stated_changes(home, run, statement_count) else return :tree
  :statement(Set.of(stated))
}

// Without its flag, a run hadn't begun its changes or had settled them, or a person has emptied
// work/. A run with no id is from before there were flags.
fn has_slots(work: io.Folder, run: Run) -> Bool {
  contents.exists(work, flag_name(run)) or (run.id.is_empty() and not work.list_names().is_empty())
}

// Whether the tree is as the change would leave it.
pub fn tree_shows(tree: io.Folder, run: Run, change: Change) -> Bool {
  wanted = change.step.after() else return is_vacant(tree, change.path)
  if change.step.keeps_bytes() {
    new_inode = run.new_inodes.get(change.path) else return false
    if inode_of(tree, change.path) != new_inode { return false }
  }

  is_intact(tree, change.path, wanted)
}

// A slot shows that its change was made even if the customer has changed the file since.
pub fn slots_show(tree: io.Folder, work: io.Folder, run: Run, change: Change, slot: Str) -> Bool {
  // The tree is asked first, since a power cut can leave half of a rename between two folders.
  if tree_shows(tree, run, change) { return true }

  path = change.path
  match change.step {
    :add(_) => not contents.exists(work, slot)
    :replace(_, _) if change.step.keeps_bytes() => {
      new_inode = run.new_inodes.get(path) else return false
      taken = inode_of(work, slot) else return false
      taken != new_inode and taken != inode_of(tree, path)
    }
    :replace(held, _) => is_intact(work, slot, held) and not is_intact(tree, path, held)
    :remove(held) => contents.exists(work, slot) and not is_intact(tree, path, held)
  }
}
