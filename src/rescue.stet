// Puts back the notes that a change took out of the tree by mishap.
part of delivery

// The customer may have saved their file in the instant before it left the tree, or have it open
// still. It then goes back, so that the slot has nothing of theirs. Returns where it went.
fn Delivery.rescue(edit self, change: Change, slot: Str) -> Text? {
  // The edition that it displaces is known to be closed too.
  claim before Delivery.swap(_, _, displaced, _) { was_found_closed(old @tree, displaced) }

  if not @has_customers_file(change.step, slot) { return none }

  // A power cut can leave a file in the tree and in its slot too.
  path = change.path
  in_tree = probes.stat(@tree, @new_name_of(path) else path)
  if in_tree is some(there) and @work.stat(slot) is some(taken) and there.is_same_file(taken) {
    return none
  }

  if change.step.after() is some(wanted) and is_disposable(@tree, path, wanted) {
    @record_name(path, path)
    @swap(slot, path, durable: true)
  }

  if @has_customers_file(change.step, slot) { @put_back(slot, path) } else { path }
}

// Fails for an edition that may be open. It can't be deleted, and if it went back as the
// customer's own, no later run would report it.
fn Delivery.has_customers_file(self, step: Step, slot: Str) -> Bool {
  claim if succeeds and not result and step.before() is not none {
    was_found_closed(@work, slot) or contents.exists returned false
  }

  held = step.before() else return false
  if not contents.exists(@work, slot) { return false }
  is_open = probes.is_open_for_writing(@work, slot)
  if is_open == true { return true }

  is_edition = is_intact(@work, slot, held)
    or (step.after() is some(wanted) and is_intact(@work, slot, wanted))
  if is_edition and is_open is none { fail MayBeOpen { file: @work.name_of(slot) } }
  not is_edition
}

// Moves a file from a slot to its path, or beside it if that has been taken, and returns where.
fn Delivery.put_back(edit self, slot: Str, path: Str) -> Text {
  @make_parent(path)
  var attempt = 0
  loop {
    name = if attempt == 0 { copy path } else { plan.beside(path, ".yours-{attempt}") }
    attempt += 1
    if contents.exists(@tree, name) { continue }

    @record_name(path, name)
    @move_in(slot, name, durable: true) catch io.Error { reason: :exists, .. } { continue }
    return name
  }
}

// Saves where the notes from a path are about to go, so that it can be stated after a cut.
fn Delivery.record_name(edit self, path: Str, name: Str) {
  if name == (@new_name_of(path) else path) { return }
  edit run = @records.unsettled else panic("notes go back only while a run is being settled")
  if name == path { _ = run.new_names.swap_remove(path) } else { run.new_names[path] = name }
  room.release_budget(@work)
  ledger.save(@home, @records)
}

fn Delivery.new_name_of(self, path: Str) -> Text? { (try @records.unsettled).new_names.get(path) }
