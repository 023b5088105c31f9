// Works out the room that a run needs on the disk, and keeps other files from taking it.
import io
import json
import ./ledger { Ledger }
import ./plan { Change }

// A file takes whole blocks, and a new folder takes one.
const block_size = 4096

// A statement's heading, or a run's own fields in the ledger, are no longer than this.
const heading_size = 500

const max_write_size = 1 << 20

pub fn on_disk(size: Int) -> Int { size.round_up(block_size) }

// What a run has to write besides the new files. The sizes are in bytes.
pub data Needs {
  ledger_size: Int,
  changes_size: Int = heading_size,  // in JSON, which is longer than in a statement
  problems_size: Int = 0,
  folder_count: Int = 0,
}

pub fn Needs.new(records: Ledger) -> Needs { Needs { ledger_size: json.encode(records).size } }

pub fn Needs.with_change(self, change: Change, new_folders: [Text]) -> Needs {
  names_size = change.path.size + new_folders.sum(folder => folder.size + 3)
  Needs {
    ..self,
    changes_size: @changes_size + json.encode(change).size + names_size,
    folder_count: @folder_count + new_folders.size,
  }
}

// What the records still take once the run is over. statements/ itself may have to grow.
pub fn Needs.kept(self) -> Int {
  statement = on_disk(@changes_size + @problems_size) + 2 * block_size
  statement + @longest_ledger() - on_disk(@ledger_size)
}

// The most that's needed at once. A ledger is saved beside the last one.
pub fn Needs.peak(self) -> Int { @kept() + @longest_ledger() + @folder_count * block_size }

// What's still needed once the ledger lists the changes. The flag in work/ is as long as their
// list, and gives its room back.
pub fn Needs.to_settle(self) -> Int { @kept() + on_disk(@ledger_size) - on_disk(@changes_size) }

fn Needs.longest_ledger(self) -> Int { on_disk(@ledger_size + @changes_size) }

// A file that does nothing but take up room until that's needed.
pub type Reserve { folder: io.Folder, name: Text, file: io.File?, size: Int, goal: Int }

pub fn Reserve.new(take folder: io.Folder, name: Str) -> Reserve {
  Reserve { folder, name, file: none, size: 0, goal: 0 }
}

// Gives back any room beyond the goal, but takes none.
pub fn Reserve.set_goal(edit self, goal: Int) {
  @goal = goal
  if @size > goal and @file is some(file) {
    file.resize(goal)
    @size = goal
  }
}

// Takes all the room that's missing, or fails and takes none.
pub fn Reserve.fill(edit self) {
  if @size >= @goal { return }
  if @file is none { @file = @folder.create_new(@name, replacing: none) }
  file = @file else panic("it has been created")
  for at in @size..@goal by max_write_size {
    file.add(" ".repeat(min(@goal - at, max_write_size))) catch e {
      file.resize(@size)
      fail e
    }
  }

  @size = @goal
}

pub fn Reserve.hold(edit self, size: Int) {
  @set_goal(size)
  @fill()
}

// If the file can't be removed, that holds up no delivery, and the next one tries again.
pub fn Reserve.discard(edit self) {
  @file = none
  @size = 0
  @folder.remove(@name, durable: false) catch _ {}
}
