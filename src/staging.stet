// Copies a run's new files into their slots, as far as there's room. The tree is only looked at.
part of delivery

// The changes that have their slots so far, and what `Run` has to know of them.
data Staged {
  changes: List<Change> = [],
  new_folders: Set<Text> = Set(),
  new_inodes: Map<Text, Int> = Map(),
}

// Returns the run with just the changes that were staged, in the order of their slots. They take
// their room in the order that room.stet gives.
fn Delivery.stage_run(
  self,
  run: Run,
  library: Library,
  urgent: Set<Text>,
  edit budget: Budget,
  edit for_later: LaterRollbacks,
  edit attempt: Attempt,
) -> Run {
  claim every change in result.changes { run.changes.has(change) }

  var staged = Staged {}
  first = run.changes.filter(change => urgent.has(change.step.document()))
  @stage_all(first, library, edit staged, edit budget, edit attempt.problems)

  rest = run.changes.filter(change => not urgent.has(change.step.document()))
  so_far = statement.unchanged(@customer, run.date, attempt.problems)
  if budget.hold_for_rest(rest, so_far, edit for_later) is some(shortage) {
    attempt.has_room_for_problems = false
    attempt.problems += rest.map(change => statement.not_done(change, shortage.unquoted()))
  } else {
    @stage_all(rest, library, edit staged, edit budget, edit attempt.problems)
  }

  Run {
    ..run,
    changes: staged.changes,
    new_folders: staged.new_folders.keys(),
    new_inodes: staged.new_inodes,
  }
}

// Stages each change that there's room to make and to record.
fn Delivery.stage_all(
  self,
  changes: [Change],
  library: Library,
  edit staged: Staged,
  edit budget: Budget,
  edit problems: List<Problem>,
) {
  claim every change in staged.changes { (old staged.changes).has(change) or changes.has(change) }

  try_each(changes, edit problems, (_, change) => {
    above: List<Text> = if change.step is :add(_) { folders_above(change.path) } else { [] }
    folders =
      above.filter(folder => not staged.new_folders.has(folder) and lacks_folder(@tree, folder))
    slot = "{staged.changes.size}"
    budget.add_change(change, folders, () => {
      @stage(change.step, slot, library)
      if change.step.keeps_bytes() and inode_of(@work, slot) is some(inode) {
        staged.new_inodes[change.path] = inode
      }
    })

    staged.new_folders.extend(folders)
    staged.changes.push(change)
  })
}

fn Delivery.stage(self, step: Step, slot: Str, library: Library) {
  claim before Library.copy_to(_, _, copied) { step.after()?.contents == copied }

  // A failed change may have left a file in the slot.
  @work.remove(slot, durable: false)
  wanted = step.after() else return
  {
    file = @work.create_new(slot, replacing: none)
    library.copy_to(file, wanted.contents)
    file.close()
  } catch e {
    // Part of a file mustn't take the room of the next.
    if e.reason is :full { @work.remove(slot, durable: false) }
    fail e
  }
}
