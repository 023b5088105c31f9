// Changes a tree so that a kill or a power cut at any point leaves no half-written file, and no
// change without its statement.
//
// Each change has a numbered slot in a private work folder, and is one rename between that slot
// and the tree. The changes are listed in the ledger before any is made, so afterward the tree
// and the slots show which were. A run that was cut short is never carried on, since its editions
// may have been withdrawn by then. It's only settled, and the next run plans afresh.
part rescue, slots

import file_changes
import io
import json
import ./adoption
import ./catalog { folders_above }
import ./contents { Library }
import ./ledger { Ledger, Run }
import ./plan { Change, Holding, Problem, Step }
import ./probes { inode_of, is_disposable, is_intact, is_vacant, lacks_folder, was_found_closed }
import ./room { Needs, Reserve }
import ./statement { Statement }

const reserve_name = "reserve"
const flag_prefix = "run-"

// Linux only tells root and a file's owner whether it's open. Notes may yet be written to such a
// file, so it's kept.
pub data MayBeOpen { file: Text }

pub fn MayBeOpen.message(self) -> Text {
  "{@file}: Linux won't say whether it's open for writing. Run as root or as the file's owner."
}

// A customer's folder, open for a delivery.
pub type Delivery {
  customer: Text,
  home: io.Folder,
  work: io.Folder,
  pub readonly tree: io.Folder,
  pub readonly records: Ledger,
  untouched: Set<Int> = Set(),  // the slots of changes that this run knows it didn't make
  lists_problems: Bool = true,  // whether this run's statement has room for them
}

// The changes whose new files are in their slots, and what it takes to make and record them.
data Staged {
  needs: Needs,
  changes: List<Change> = [],
  new_folders: Set<Text> = Set(),
  new_inodes: Map<Text, Int> = Map(),
}

pub fn Delivery.open(deliveries: io.Folder, customer: Str) -> Delivery {
  deliveries.make_folders(customer)
  home = deliveries.subfolder(customer)
  home.make_folders("tree", durable: false)
  home.make_folders("statements", durable: false)
  home.make_folders("work", mode: 0o700, durable: false)

  // This also covers a ledger that a killed run had saved but not yet synced.
  home.sync()
  records = ledger.load(home)
  check_slots(home, records)
  if not contents.exists(home, ledger.file_name) { ledger.save(home, records) }
  Delivery { customer, work: home.subfolder("work"), tree: home.subfolder("tree"), home, records }
}

// Fails if the slots are from a run that the ledger doesn't list, as when it has been lost or
// restored. Nothing then says which of them hold the customer's notes.
pub fn check_slots(home: io.Folder, records: Ledger) {
  names = home.list_names("work") catch io.Error { reason: :missing, .. } { return }
  own_flag = records.unsettled.map(run => flag_name(run))

  // A ledger is saved before any slot is used.
  state = if not names.is_empty() and not contents.exists(home, ledger.file_name) {
    "missing"
  } else if names.any(name => name.starts_with(flag_prefix) and name != own_flag) {
    "out of date"
  } else {
    return
  }

  fail ledger.Damaged {
    message: "{home.name_of(ledger.file_name)} is {state}, and {home.name_of("work")} has files "
      + "that may be the customer's. Move them out first.",
  }
}

// A file of this name is among the slots for as long as they may hold the customer's notes. It has
// the ledger without its files, so that the run can be stated even if the ledger is lost.
fn flag_name(run: Run) -> Text { "{flag_prefix}{run.id}" }

// Saves the statement of a cut run that the ledger no longer lists, before a person empties work/.
// They may have begun to, so this goes by the tree alone.
pub fn state_unlisted_run(deliveries: io.Folder, customer: Str) -> Statement? {
  home = deliveries.subfolder(customer)
  flag = try home.list_names("work").first_where(name => name.starts_with(flag_prefix))
  saved = home.read("work/{flag}")

  // An earlier release left its flag empty.
  var records = json.decode_saved<Ledger>(saved) catch _ { return none }
  run = copy try records.unsettled
  if ledger.last_statement(home) > records.statement_count { return none }

  sync_renames(home, run.changes)
  tree = home.subfolder("tree")
  changes = in_order(run.changes.filter(change => tree_shows(tree, run, change)))
  if changes.is_empty() { return none }
  records.issue_statement(home, customer, run.date, changes: changes)
}

// Saves the statement of an adoption that was cut short, before a delivery can take its number.
pub fn Delivery.state_adoptions(edit self) -> Statement? {
  adoption.state(@home, @customer, edit @records, [])
}

// Drops the paths from the ledger, so that whatever the customer puts there later is their own.
pub fn Delivery.forget(edit self, paths: [Text]) {
  if paths.is_empty() { return }
  for path in paths { _ = @records.files.swap_remove(path) }
  ledger.save(@home, @records)
}

// Makes as many of the changes as it can, and adds a problem for each of the others. They then
// have to be settled.
//
// If the disk is tight, the `urgent` documents get its room first, then the later customers'
// reserve, and then the other documents.
pub fn Delivery.carry_out(
  edit self,
  run: Run,
  library: Library,
  urgent: Set<Text>,
  edit for_later: Reserve,
  edit problems: List<Problem>,
) {
  require @records.unsettled is none

  // The tree isn't touched until the new files and the list of changes are safely on the disk.
  claim before Delivery.stage(_, _, _, _) { io.Folder.sync_tree never called }
  claim before Delivery.apply(_, _, _) {
    last io.Folder.sync_tree(synced, _) returned _ and identical(synced, old @work)
  }

  claim before Delivery.apply(_, change, _) {
    last ledger.save(_, saved) returned _
      and saved.unsettled is some(listed)
      and listed.changes.has(change)
  }

  // A file leaves the tree only by way of a slot, where notes in it can still be rescued.
  claim before io.Folder.remove(folder, _, _) { identical(folder, old @work) }

  // No file is taken out unless Linux has just said that nobody has it open for writing.
  claim before Delivery.apply(_, change, _) {
    change.step.before() is none or was_found_closed(old @tree, change.path)
  }

  // No change is made but those that were asked for, each just after its file was checked again.
  claim before Delivery.apply(_, change, _) { run.changes.has(change) }
  claim before Delivery.apply(_, change, _) {
    last Delivery.check_unchanged(_, checked) returned _ and checked == change
  }

  @records.count_statements(@home)
  var staged = Staged { needs: Needs(@records) }
  var reserve = Reserve(@home.subfolder("work"), reserve_name)
  first = run.changes.filter(change => urgent.has(change.step.document()))
  @stage_all(first, library, edit staged, edit reserve, edit problems)

  var rest = run.changes.filter(change => not urgent.has(change.step.document()))
  {
    // This user may have no right to write beside the customers' folders.
    if not rest.is_empty() {
      for_later.fill() catch io.Error { reason: :denied, .. } {}
    }

    // Any of the rest may fail too.
    cause = @work.error(reserve_name, :full).unquoted()
    worst = problems + rest.map(change => statement.not_done(change, cause))
    problems_size = statement.unchanged(@customer, run.date, worst).text().size
    needs = Needs { ..staged.needs, problems_size }
    reserve.hold(needs.peak())
    staged.needs = needs
  } catch e {
    @lists_problems = false
    problems += rest.map(change => statement.not_done(change, e.unquoted()))
    rest.clear()
  }

  @stage_all(rest, library, edit staged, edit reserve, edit problems)
  if staged.changes.is_empty() { return }

  reserve.hold(0)
  @work.sync_tree()
  @records.unsettled = Run {
    ..run,
    changes: staged.changes,
    new_folders: staged.new_folders.keys(),
    new_inodes: staged.new_inodes,
  }

  {
    ledger.save(@home, @records)
    @work.save_new(flag_name(run), json.encode(Ledger { ..@records, files: Map() }))
    reserve.hold(staged.needs.to_settle())
  } catch e {
    // Something else has taken the room. Give the rest back, or the other customers would find the
    // disk full too. After another kind of failure, the next run settles this one.
    if e.reason is :full {
      @work.remove(flag_name(run))
      @records.unsettled = none
      @clear_slots()
    }

    fail e
  }

  @make_parents(folders_of(staged.changes.filter(change => change.step is :add(_))))

  // Settling would otherwise take the customer's own deletion, or copy, for one of these changes.
  var untouched = Set.of(List.filled_by(staged.changes.size, slot => slot))
  try_each(staged.changes, edit problems, (slot, change) => {
    @check_unchanged(change)
    _ = untouched.swap_remove(slot)
    @apply(change, "{slot}") catch e {
      // After any other failure, the rename may have been made all the same.
      if e.reason is :exists | :missing | :denied | :link | :not_folder { untouched.add(slot) }
      fail e
    }
  })

  @untouched = untouched
}

// Stages each change that there's room to make and to record, and reserves that room.
fn Delivery.stage_all(
  self,
  changes: [Change],
  library: Library,
  edit staged: Staged,
  edit reserve: Reserve,
  edit problems: List<Problem>,
) {
  claim every change in staged.changes { (old staged.changes).has(change) or changes.has(change) }

  try_each(changes, edit problems, (_, change) => {
    invariant every listed in staged.changes {
      (old staged.changes).has(listed) or changes.has(listed)
    }

    above: List<Text> = if change.step is :add(_) { folders_above(change.path) } else { [] }
    folders =
      above.filter(folder => not staged.new_folders.has(folder) and lacks_folder(@tree, folder))
    needs = staged.needs.with_change(change, folders)
    reserve.hold(needs.peak())

    slot = "{staged.changes.size}"
    @stage(change.step, slot, library)
    if change.step.keeps_bytes() and inode_of(@work, slot) is some(inode) {
      staged.new_inodes[change.path] = inode
    }

    staged.needs = needs
    staged.new_folders.extend(folders)
    staged.changes.push(change)
  })
}

// After a failure, the document's other changes are skipped. Otherwise a spare copy could be
// removed though the one that it gives way to never arrived.
fn try_each(
  changes: [Change],
  edit problems: List<Problem>,
  act: fn(Int, Change) fails io.Error | MayBeOpen,
) {
  var failed_paths = Map<Text, Text>()  // by document
  for at, change in changes {
    if failed_paths.get(change.step.document()) is some(path) {
      problems.push(statement.not_done(change, "{path} has to be changed first."))
      continue
    }

    act(at, change) catch failure {
      failed_paths[change.step.document()] = change.path
      problems.push(statement.not_done(change, match failure {
        io.Error(e) => e.unquoted()
        MayBeOpen(e) => e.message()
      }))
    }
  }
}

fn Delivery.stage(self, step: Step, slot: Str, library: Library) {
  claim before Library.copy_to(_, _, copied) { step.after()?.contents == copied }

  // A failed change may have left a file in the slot.
  @work.remove(slot, durable: false)
  wanted = step.after() else return
  {
    file = @work.create_new(slot, replacing: none)
    library.copy_to(file, wanted.contents)
    file.close()
  } catch e {
    // Part of a file mustn't take the room of the next.
    if e.reason is :full { @work.remove(slot, durable: false) }
    fail e
  }
}

// Works out which of the unsettled changes were made, and saves their statement and the ledger.
// If it's cut short, it can be called again.
pub fn Delivery.settle(edit self, problems: [Problem]) -> Statement? {
  claim before io.Folder.remove(folder, _, _) { identical(folder, old @work) }

  run = copy @records.unsettled else return none
  sync_renames(@home, run.changes)

  // Without its slots, a run is judged by its statement if it got that far, or else by the tree.
  has_slots = @has_slots(run)
  stated = if has_slots { none } else { @records.stated_changes(@home).map(all => Set.of(all)) }

  var made = List<Change>(), own_problems = List<Problem>(), has_renamed_notes = false
  for slot, change in run.changes {
    if @untouched.has(slot) { continue }
    rescued = if has_slots { @rescue(change, "{slot}") } else { none }
    if (rescued else @new_name_of(change.path)) is some(name) {
      message = "You were changing this file during the delivery. Your version is at {name}."
      own_problems.push(Problem { path: change.path, message })
      if name != change.path { has_renamed_notes = true }
    }

    is_made = match stated {
      some(changes) => changes.has(change)
      none => tree_shows(@tree, run, change) or (has_slots and @slot_shows(run, change, "{slot}"))
    }

    if is_made {
      made.push(change)
    } else if has_slots and change.step is :add(_) {
      @empty_slot("{slot}")
    }
  }

  @remove_empty_folders(made, run.new_folders, edit own_problems)
  @work.remove(reserve_name, durable: false)

  var result = statement.unchanged(@customer, run.date, [])
  if not made.is_empty() or has_renamed_notes {
    listed = if @lists_problems { problems + own_problems } else { copy own_problems }
    result = @records.issue_statement(
      @home,
      @customer,
      run.date,
      changes: in_order(made),
      problems: listed,
    )
  }

  @work.remove(flag_name(run))
  for change in made { @records.record(change) }
  @records.unsettled = none
  @clear_slots()
  ledger.save(@home, @records)
  Statement { ..result, problems: problems + own_problems }
}

// Whether the slots are as this run left them. Without its flag, it hadn't begun its changes or had
// settled them, or a person has emptied work/. A run with no id is from before there were flags.
fn Delivery.has_slots(self, run: Run) -> Bool {
  contents.exists(@work, flag_name(run))
    or (run.id.is_empty() and not @work.list_names().is_empty())
}

// Urgent changes are made first, but a statement has them in the plan's order.
fn in_order(changes: [Change]) -> List<Change> {
  changes.sorted_by(change => change.step.document())
}

// Whether the tree is as the change would leave it. That's asked first, since a power cut can leave
// half of a rename between two folders.
fn tree_shows(tree: io.Folder, run: Run, change: Change) -> Bool {
  wanted = change.step.after() else return is_vacant(tree, change.path)
  if change.step.keeps_bytes() {
    new_inode = run.new_inodes.get(change.path) else return false
    if inode_of(tree, change.path) != new_inode { return false }
  }

  is_intact(tree, change.path, wanted)
}

// The slot shows that a change was made even if the customer has changed the file since.
fn Delivery.slot_shows(self, run: Run, change: Change, slot: Str) -> Bool {
  path = change.path
  match change.step {
    :add(_) => not contents.exists(@work, slot)
    :replace(_, _) if change.step.keeps_bytes() => {
      new_inode = run.new_inodes.get(path) else return false
      taken = inode_of(@work, slot) else return false
      taken != new_inode and taken != inode_of(@tree, path)
    }
    :replace(held, _) => is_intact(@work, slot, held) and not is_intact(@tree, path, held)
    :remove(held) => contents.exists(@work, slot) and not is_intact(@tree, path, held)
  }
}

// Removes the folders that removals have emptied, and those made for additions that never came.
fn Delivery.remove_empty_folders(
  self,
  made: [Change],
  new_folders: [Text],
  edit problems: List<Problem>,
) {
  filled = Set.of(folders_of(made.filter(change => change.step is :add(_))))
  var folders = Set.of(new_folders).difference(filled)
  folders.extend(folders_of(made.filter(change => change.step is :remove(_))))
  for folder in reverse folders.keys().sorted() {
    _ = @tree.remove_folder_if_empty(folder) catch e {
      problems.push(Problem { path: folder, message: "It couldn't be tidied: {e.unquoted()}" })
    }
  }
}
