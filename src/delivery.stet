// Changes a tree so that a kill or a power cut at any point leaves no half-written file, and no
// change without its statement.
//
// Each change has a numbered slot in a private work folder, and is one rename between that slot
// and the tree. The changes are listed in the ledger before any is made, so afterward the tree
// and the slots show which were. A run that was cut short is never carried on, since its editions
// may have been withdrawn by then. It's only settled, and the next run plans afresh.
part rescue, settling, slots

import file_changes
import io
import ./adoption
import ./catalog { folders_above }
import ./contents { Library }
import ./cut_run { flag_name }
import ./ledger { Ledger, Run }
import ./plan { Change, Holding, Problem, Step }
import ./probes { inode_of, is_disposable, is_intact, is_vacant, lacks_folder, was_found_closed }
import ./room { LaterRollbacks, Needs, Reserve }
import ./statement { Statement }

const reserve_name = "reserve"

// Linux only tells root and a file's owner whether it's open. Notes may yet be written to such a
// file, so it's kept.
pub data MayBeOpen { file: Text }

pub fn MayBeOpen.message(self) -> Text {
  "{@file}: Linux won't say whether it's open for writing. Run as root or as the file's owner."
}

// A customer's folder, open for a delivery.
pub type Delivery {
  customer: Text,
  home: io.Folder,
  work: io.Folder,
  pub readonly tree: io.Folder,
  pub readonly records: Ledger,
}

// What a run knows of itself that the disk can't show. It's all lost if the run is cut short.
pub data Attempt {
  problems: List<Problem> = [],
  has_room_for_problems: Bool = true,  // in its saved statement
  untouched: Set<Int> = Set(),         // the slots of the changes that it certainly didn't make
}

// The changes whose new files are in their slots, and what it takes to make and record them.
data Staged {
  needs: Needs,
  changes: List<Change> = [],
  new_folders: Set<Text> = Set(),
  new_inodes: Map<Text, Int> = Map(),
}

// Opens a customer's folder, and finishes with any run that was cut short. The statements that were
// owed are passed to `print`.
pub fn Delivery.open(deliveries: io.Folder, customer: Str, print: fn(Statement)) -> Delivery {
  home = make_home(deliveries, customer)
  records = usable_ledger(home, customer, print)
  if not contents.exists(home, ledger.file_name) { ledger.save(home, records) }

  var delivery = Delivery {
    customer,
    work: home.subfolder("work"),
    tree: home.subfolder("tree"),
    home,
    records,
  }

  if delivery.state_adoptions() is some(owed) { print(owed) }
  if delivery.settle(Attempt {}) is some(owed) { print(owed) }
  delivery.clear_slots()
  delivery
}

fn make_home(deliveries: io.Folder, customer: Str) -> io.Folder {
  deliveries.make_folders(customer)
  home = deliveries.subfolder(customer)
  home.make_folders("tree", durable: false)
  home.make_folders("statements", durable: false)
  home.make_folders("work", mode: 0o700, durable: false)

  // This also covers a ledger that a killed run had saved but not yet synced.
  home.sync()
  home
}

// Fails unless there's a ledger that accounts for what's in work/. A person will then have to empty
// that, so the run that left it is stated first.
fn usable_ledger(home: io.Folder, customer: Str, print: fn(Statement)) -> Ledger {
  {
    records = cut_run.current_ledger(home)
    cut_run.check_slots(home, records)
    records
  } catch failure {
    if failure is ledger.Damaged(_) | cut_run.UnlistedSlots(_)
        and state_unlisted_run(home, customer) is some(owed) {
      print(owed)
    }

    fail failure
  }
}

// Saves the statement of an adoption that was cut short, before a delivery can take its number.
fn Delivery.state_adoptions(edit self) -> Statement? {
  adoption.state(@home, @customer, edit @records, [])
}

// Drops the paths from the ledger, so that whatever the customer puts there later is their own.
pub fn Delivery.forget(edit self, paths: [Text]) {
  if paths.is_empty() { return }
  for path in paths { _ = @records.files.swap_remove(path) }
  ledger.save(@home, @records)
}

// Makes as many of the changes as it can, and adds a problem for each of the others. They then
// have to be settled.
//
// If the disk is tight, the `urgent` documents get its room first, then the later customers'
// reserve, and then the other documents.
pub fn Delivery.carry_out(
  edit self,
  run: Run,
  library: Library,
  urgent: Set<Text>,
  edit for_later: LaterRollbacks,
  take problems: List<Problem>,
) -> Attempt {
  require @records.unsettled is none

  // The tree isn't touched until the new files and the list of changes are safely on the disk.
  claim before Delivery.stage(_, _, _, _) { io.Folder.sync_tree never called }
  claim before Delivery.apply(_, _, _) {
    last io.Folder.sync_tree(synced, _) returned _ and identical(synced, old @work)
  }

  claim before Delivery.apply(_, change, _) {
    last ledger.save(_, saved) returned _
      and saved.unsettled is some(listed)
      and listed.changes.has(change)
  }

  // A file leaves the tree only by way of a slot, where notes in it can still be rescued.
  claim before io.Folder.remove(folder, _, _) { identical(folder, old @work) }

  // No file is taken out unless Linux has just said that nobody has it open for writing.
  claim before Delivery.apply(_, change, _) {
    change.step.before() is none or was_found_closed(old @tree, change.path)
  }

  // No change is made but those that were asked for, each just after its file was checked again.
  claim before Delivery.apply(_, change, _) { run.changes.has(change) }
  claim before Delivery.apply(_, change, _) {
    last Delivery.check_unchanged(_, checked) returned _ and checked == change
  }

  @records.count_statements(@home)
  var attempt = Attempt { problems }
  var staged = Staged { needs: Needs(@records) }
  var reserve = Reserve(@home.subfolder("work"), reserve_name)
  first = run.changes.filter(change => urgent.has(change.step.document()))
  @stage_all(first, library, edit staged, edit reserve, edit attempt.problems)

  var rest = run.changes.filter(change => not urgent.has(change.step.document()))
  {
    if not rest.is_empty() { for_later.hold() }

    // Any of the rest may fail too.
    cause = @work.error(reserve_name, :full).unquoted()
    worst = attempt.problems + rest.map(change => statement.not_done(change, cause))
    problems_size = statement.unchanged(@customer, run.date, worst).text().size
    needs = Needs { ..staged.needs, problems_size }
    reserve.hold(needs.peak())
    staged.needs = needs
  } catch e {
    attempt.has_room_for_problems = false
    attempt.problems += rest.map(change => statement.not_done(change, e.unquoted()))
    rest.clear()
  }

  @stage_all(rest, library, edit staged, edit reserve, edit attempt.problems)
  if staged.changes.is_empty() { return attempt }

  reserve.hold(0)
  @work.sync_tree()
  @records.unsettled = Run {
    ..run,
    changes: staged.changes,
    new_folders: staged.new_folders.keys(),
    new_inodes: staged.new_inodes,
  }

  {
    ledger.save(@home, @records)
    @work.save_new(flag_name(run), cut_run.flag_text(@records))
    reserve.hold(staged.needs.to_settle())
  } catch e {
    // Something else has taken the room. Give the rest back, or the other customers would find the
    // disk full too. After another kind of failure, the next run settles this one.
    if e.reason is :full {
      @work.remove(flag_name(run))
      @records.unsettled = none
      @clear_slots()
    }

    fail e
  }

  @make_parents(folders_of(staged.changes.filter(change => change.step is :add(_))))

  // Settling would otherwise take the customer's own deletion, or copy, for one of these changes.
  var untouched = Set.of(List.filled_by(staged.changes.size, slot => slot))
  try_each(staged.changes, edit attempt.problems, (slot, change) => {
    @check_unchanged(change)
    _ = untouched.swap_remove(slot)
    @apply(change, "{slot}") catch e {
      // After any other failure, the rename may have been made all the same.
      if e.reason is :exists | :missing | :denied | :link | :not_folder { untouched.add(slot) }
      fail e
    }
  })

  Attempt { ..attempt, untouched }
}

// Stages each change that there's room to make and to record, and reserves that room.
fn Delivery.stage_all(
  self,
  changes: [Change],
  library: Library,
  edit staged: Staged,
  edit reserve: Reserve,
  edit problems: List<Problem>,
) {
  claim every change in staged.changes { (old staged.changes).has(change) or changes.has(change) }

  try_each(changes, edit problems, (_, change) => {
    invariant every listed in staged.changes {
      (old staged.changes).has(listed) or changes.has(listed)
    }

    above: List<Text> = if change.step is :add(_) { folders_above(change.path) } else { [] }
    folders =
      above.filter(folder => not staged.new_folders.has(folder) and lacks_folder(@tree, folder))
    needs = staged.needs.with_change(change, folders)
    reserve.hold(needs.peak())

    slot = "{staged.changes.size}"
    @stage(change.step, slot, library)
    if change.step.keeps_bytes() and inode_of(@work, slot) is some(inode) {
      staged.new_inodes[change.path] = inode
    }

    staged.needs = needs
    staged.new_folders.extend(folders)
    staged.changes.push(change)
  })
}

// After a failure, the document's other changes are skipped. Otherwise a spare copy could be
// removed though the one that it gives way to never arrived.
fn try_each(
  changes: [Change],
  edit problems: List<Problem>,
  act: fn(Int, Change) fails io.Error | MayBeOpen,
) {
  var failed_paths = Map<Text, Text>()  // by document
  for at, change in changes {
    if failed_paths.get(change.step.document()) is some(path) {
      problems.push(statement.not_done(change, "{path} has to be changed first."))
      continue
    }

    act(at, change) catch failure {
      failed_paths[change.step.document()] = change.path
      problems.push(statement.not_done(change, match failure {
        io.Error(e) => e.unquoted()
        MayBeOpen(e) => e.message()
      }))
    }
  }
}

fn Delivery.stage(self, step: Step, slot: Str, library: Library) {
  claim before Library.copy_to(_, _, copied) { step.after()?.contents == copied }

  // A failed change may have left a file in the slot.
  @work.remove(slot, durable: false)
  wanted = step.after() else return
  {
    file = @work.create_new(slot, replacing: none)
    library.copy_to(file, wanted.contents)
    file.close()
  } catch e {
    // Part of a file mustn't take the room of the next.
    if e.reason is :full { @work.remove(slot, durable: false) }
    fail e
  }
}
