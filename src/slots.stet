// Moves files between the tree and their slots in work/, and clears the slots away.
part of delivery

const blank_name = "blank"

fn Delivery.check_unchanged(self, change: Change) {
  claim if succeeds and change.step.before() is some(held) {
    any contents.matches(folder, path, expected) returned true {
      identical(folder, @tree) and path == change.path and expected == held.contents
    }
  }

  held = change.step.before() else return
  path = change.path
  is_open = @tree.is_open_for_writing(path)
  if is_open == true { fail @tree.error(path, :busy) }
  if not contents.matches(@tree, path, held.contents) { fail @tree.error(path, :changed) }

  // This comes last, since Linux won't say of a link or an unreadable file either.
  if is_open is none { fail MayBeOpen { file: @tree.name_of(path) } }
}

fn Delivery.apply(self, change: Change, slot: Str) {
  path = change.path
  match change.step {
    :add(_) => {
      @make_parent(path)
      @move_in(slot, path, durable: false)
    }
    :replace(_, _) => @swap(slot, path, durable: false)
    :remove(_) => @tree.rename_new(path, slot, durable: false, into: @work)
  }
}

fn folders_of(changes: [Change]) -> List<Text> {
  Set.of(changes.flat_map(change => folders_above(change.path))).keys()
}

// Makes the folders for all the additions together, which is much quicker than syncing each in
// turn.
fn Delivery.make_parents(self, folders: [Text]) {
  if folders.is_empty() { return }
  for folder in folders {
    // A folder that can't be made is tried again for its change, and reported there.
    @tree.make_folders(folder, durable: false) catch _ {}
  }

  file_changes.sync_reachable(@home, folders.map(folder => "tree/{folder}") + ["tree"])
}

// A new folder is synced first, or a power cut could lose it along with what was moved into it.
fn Delivery.make_parent(self, path: Str) {
  (folder, some(_)) = path.cut_last('/') else return
  if @tree.stat(folder)?.kind != :folder { @tree.make_folders(folder) }
}

fn Delivery.move_in(self, slot: Str, path: Str, durable: Bool) {
  @work.rename_new(slot, path, durable: durable, into: @tree) catch e {
    fail @blame_tree(e, slot, path)
  }
}

fn Delivery.swap(self, slot: Str, path: Str, durable: Bool) {
  is_swapped = @home.swap("work/{slot}", "tree/{path}", durable: durable) catch e {
    fail @blame_tree(e, slot, path)
  }

  if not is_swapped { fail @tree.error(path, :unsupported) }
}

// A rename that's refused names its source, whichever end is at fault. The slots are private, so
// it's the path in the tree that a person should look at.
fn Delivery.blame_tree(self, failure: io.Error, slot: Str, path: Str) -> io.Error {
  if failure.path == @work.name_of(slot) { @tree.error(path, failure.reason) } else { failure }
}

fn sync_renames(home: io.Folder, changes: [Change]) {
  folders = Set.of(changes.flat_map(change => folders_above("tree/{change.path}")))
  file_changes.sync_reachable(home, folders.keys() + ["work"])
}

// Frees the room of an addition that won't be made. The slot itself stays, to show that it wasn't.
fn Delivery.empty_slot(self, slot: Str) {
  @work.remove(blank_name, durable: false)
  @work.create_new(blank_name, replacing: none).close()
  _ = @work.swap(blank_name, slot, durable: false)
  @work.remove(blank_name, durable: false)
}

// Deletes the editions that have left the tree, and any that never went in.
pub fn Delivery.clear_slots(self) {
  require @records.unsettled is none
  claim before io.Folder.remove(folder, _, _) { identical(folder, @work) }

  for slot in @work.list_names() { @work.remove(slot, durable: false) }
}
