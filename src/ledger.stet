// What the program remembers about a customer. It's kept beside the tree, out of their reach.
import io
import json { Json }
import ./plan { Holding }

pub const file_name = "ledger.json"

pub data Ledger {
  files: Map<Text, Holding>,  // what was delivered, by its path in the tree
}

pub Ledger is Json { is_saved = true }

pub data Damaged { message: Text }

// `home` is the customer's folder, which holds the tree.
pub fn load(home: io.Folder) -> Ledger {
  saved = home.read(file_name) catch io.Error { reason: :missing, .. } {
    return Ledger { files: Map() }
  }

  json.decode_saved<Ledger>(saved) catch e {
    fail Damaged { message: "{home.name_of(file_name)} is damaged: {e}" }
  }
}
