// Says which paths a tree certainly lacks. A customer may hold only a few of a large catalog's
// documents, and listing their folders once is much quicker than asking about all the others.
import io

// The names in each folder that has been listed, or none if it couldn't be.
pub type TreeIndex { names: Map<Text, Set<Text>?> }

pub fn TreeIndex.new() -> TreeIndex { TreeIndex { names: Map() } }

pub fn TreeIndex.lacks(edit self, tree: io.Folder, path: Str) -> Bool {
  var folder: Str = "", end = 0
  for name in path.split('/') {
    if not @names.has(folder) { @names[folder] = list(tree, folder) }
    if @names[folder] is some(names) and not names.has(name) { return true }
    folder = path[..end + name.size]
    end = folder.size + 1
  }

  false
}

// A folder that can't be listed may still be entered. Looking at the path itself will tell.
fn list(tree: io.Folder, folder: Str) -> Set<Text>? {
  Set.of(tree.list_names(folder)) catch _ { return none }
}
