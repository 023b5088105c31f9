// The questions that a delivery asks about a path in a tree or in work/.
//
// A path that the customer has shut off, or that's too long, stays so however often it's tried. It
// mustn't keep a run unsettled, and hold up every later one, so the answer for it is no, or none.
import io
import ./contents
import ./failures { ignore_unreachable }
import ./plan { Holding }

pub fn is_intact(folder: io.Folder, path: Str, holding: Holding) -> Bool {
  contents.matches(folder, path, holding.contents) catch e {
    ignore_unreachable(e)
    false
  }
}

// Whether the file has just the edition's bytes, and nobody can be about to write in it.
pub fn is_disposable(folder: io.Folder, path: Str, holding: Holding) -> Bool {
  claim if succeeds and result { was_found_closed(folder, path) }

  is_open_for_writing(folder, path) == false and is_intact(folder, path, holding)
}

// Returns none if Linux won't say.
pub fn is_open_for_writing(folder: io.Folder, path: Str) -> Bool? {
  folder.is_open_for_writing(path) catch e {
    ignore_unreachable(e)
    none
  }
}

pub fn stat(folder: io.Folder, path: Str) -> io.Stat? {
  folder.stat(path) catch e {
    ignore_unreachable(e)
    none
  }
}

pub fn inode_of(folder: io.Folder, path: Str) -> Int? { stat(folder, path)?.inode }

pub fn is_vacant(folder: io.Folder, path: Str) -> Bool {
  (not contents.exists(folder, path)) catch e {
    ignore_unreachable(e)
    false
  }
}

pub fn lacks_folder(tree: io.Folder, path: Str) -> Bool {
  (tree.stat(path)?.kind != :folder) catch e {
    ignore_unreachable(e)
    false
  }
}

pub spec fn was_found_closed(folder: io.Folder, path: Str) -> Bool {
  last io.Folder.is_open_for_writing(asked_in, asked) returned answer
    and answer == false
    and identical(asked_in, folder)
    and asked == path
}
