// Brings the statements and the ledger up to date with what a run did, be it this run or one that
// was cut short. cut_run.stet decides what that was.
part of delivery

// What became of one change. `rescued_to` is where the notes in its slot have just been put back.
data Fate { is_made: Bool, rescued_to: Text? = none }

// What became of a whole run.
data Outcome {
  made: List<Change> = [],
  problems: List<Problem> = [],
  has_renamed_notes: Bool = false,
}

// Saves the statement of the unsettled run, if there is one, and then the ledger. If it's cut
// short, it can be called again.
pub fn Delivery.settle(edit self, attempt: Attempt) -> Statement? {
  claim before io.Folder.remove(folder, _, _) { identical(folder, old @work) }

  run = copy @records.unsettled else return none
  sync_renames(@home, run.changes)
  var outcome = @settle_changes(run, attempt.untouched)
  @remove_empty_folders(outcome.made, run.new_folders, edit outcome.problems)
  room.release_budget(@work)

  problems = attempt.problems + outcome.problems
  var result = statement.unchanged(@customer, run.date, [])
  if not outcome.made.is_empty() or outcome.has_renamed_notes {
    changes = in_order(outcome.made)
    listed = if attempt.has_room_for_problems { problems } else { outcome.problems }
    result = @records.issue_statement(@home, @customer, run.date, [], changes, listed)
  }

  @work.remove(flag_name(run))
  for change in outcome.made { @records.record(change) }
  @records.unsettled = none
  @clear_slots()
  ledger.save(@home, @records)
  Statement { ..result, problems }
}

fn Delivery.settle_changes(edit self, run: Run, untouched: Set<Int>) -> Outcome {
  evidence = cut_run.evidence_for(@home, @work, run, @records.statement_count)
  var outcome = Outcome {}
  for slot, change in run.changes {
    if untouched.has(slot) { continue }
    fate = match evidence {
      :slots => @settle_slot(run, change, "{slot}")
      :statement(stated) => Fate { is_made: stated.has(change) }
      :tree => Fate { is_made: cut_run.tree_shows(@tree, run, change) }
    }

    if fate.is_made { outcome.made.push(change) }
    if (fate.rescued_to else @new_name_of(change.path)) is some(name) {
      message = "You were changing this file during the delivery. Your version is at {name}."
      outcome.problems.push(Problem { path: change.path, message })
      if name != change.path { outcome.has_renamed_notes = true }
    }
  }

  outcome
}

// Leaves nothing of the customer's in the slot, nor the file of an addition that wasn't made.
fn Delivery.settle_slot(edit self, run: Run, change: Change, slot: Str) -> Fate {
  rescued_to = @rescue(change, slot)
  is_made = cut_run.slots_show(@tree, @work, run, change, slot)
  if not is_made and change.step is :add(_) { @empty_slot(slot) }
  Fate { is_made, rescued_to }
}

// Saves the statement of a cut run that no ledger lists. A person may have begun to empty work/, so
// this goes by the tree alone.
fn state_unlisted_run(home: io.Folder, customer: Str) -> Statement? {
  (run, flagged) = try cut_run.unlisted_run(home)
  sync_renames(home, run.changes)
  tree = home.subfolder("tree")
  made = run.changes.filter(change => cut_run.tree_shows(tree, run, change))
  if made.is_empty() { return none }

  var records = flagged
  records.issue_statement(home, customer, run.date, changes: in_order(made))
}

// Urgent changes are made first, but a statement has them in the plan's order.
fn in_order(changes: [Change]) -> List<Change> {
  changes.sorted_by(change => change.step.document())
}

// Removes the folders that removals have emptied, and those made for additions that never came.
fn Delivery.remove_empty_folders(
  self,
  made: [Change],
  new_folders: [Text],
  edit problems: List<Problem>,
) {
  filled = Set.of(folders_of(made.filter(change => change.step is :add(_))))
  var folders = Set.of(new_folders).difference(filled)
  folders.extend(folders_of(made.filter(change => change.step is :remove(_))))
  for folder in reverse folders.keys().sorted() {
    _ = @tree.remove_folder_if_empty(folder) catch e {
      problems.push(Problem { path: folder, message: "It couldn't be tidied: {e.unquoted()}" })
    }
  }
}
