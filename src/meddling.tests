// A customer meddles with their tree in the middle of a run, before each file operation in turn.
import file_details
import io
import sim
import server/scenarios { CommandResult, main_host, read_file, run_command, write_file }
import ./pausing { pause_anywhere }
import ./publisher { add_row, files_in }
import ./scenes {
  after_lapse, before_lapse, expect_lapse_stated_once, inode_of, lapse, times_stated, tree,
}

const documents: List<Text> = ["tax/vat.txt", "trade/duty.txt", "wills/trusts.txt"]
const folders: List<Text> = ["tax", "trade", "wills"]

// `seen` has the files that were in the tree just before the customer acted.
data Meddled { result: CommandResult, seen: List<Text> }

// Runs `lapse`, and calls `meddle` with the tree partway. Returns none if the run ended first.
fn during_lapse(meddle: concurrent fn(io.Folder) fails io.Error) -> Meddled? {
  (result, seen) = pause_anywhere(lapse, () => {
    files = tree()
    in_tree(meddle)
    files
  })

  expect_true_blame(result.stdout)
  Meddled { result, seen: try seen }
}

// Nobody meddles with work/. So a change that fails is blamed on the catalog, on its own path in
// the tree, or on a folder above that.
fn expect_true_blame(output: Str) {
  lines = output.lines()
  for at, line in lines {
    cause = line.cut_text("but couldn't: ").1 else continue
    blamed = cause.cut(':').0
    path = "out/acme/tree/{lines[at - 1].cut(':').0}"
    expect blamed.starts_with("catalog/") or "{path}/".starts_with("{blamed}/")
  }
}

fn expect_stated_if(line: Str, has_happened: Bool) {
  expect times_stated(line) == if has_happened { 1 } else { 0 }
}

fn in_tree(act: fn(io.Folder) fails io.Error) {
  main_host().run_function(() => {
    act(io.Folder.open_to_edit("out/acme/tree")) catch e { panic("the customer can do this: {e}") }
  })
}

// The bait has the delivered bytes, so that a run which followed a link would take it for its own.
// It's among the deliveries, where the program's limits don't protect it.
fn lay_bait() -> List<Text> {
  write_file("out/bait/tax/vat.txt", "vat-3")
  write_file("out/bait/trade/duty.txt", "duty-1")
  write_file("out/bait/wills/other.txt", "other")
  files_in("out/bait")
}

fn link_to_bait(path: Str) {
  target = "{"../".repeat(2 + path.count("/"))}bait/{path}"
  file_details.make_symlink_below(io.Folder.open_to_edit("out"), "acme/tree/{path}", target)
}

test "a folder that's swapped for a link at any point leads nowhere" with scenarios {
  set_time_limit(120s)
  before_lapse(() => {
    bait = lay_bait()
    run = during_lapse(
      top => for folder in folders {
        if top.exists(folder) { top.rename(folder, "{folder}.moved") }
        link_to_bait(folder)
      }
    ) else return

    expect run.result.stderr == ""
    expect run_command(lapse).exit_code == 1
    expect files_in("out/bait") == bait

    in_tree(
      top => for folder in folders {
        expect top.stat(folder)?.kind == :link
        top.remove(folder)
        if top.exists("{folder}.moved") { top.rename("{folder}.moved", folder) }
      }
    )

    expect run_command(lapse).exit_code == 0
    expect tree() == after_lapse
    expect_lapse_stated_once()
  })
}

type Stranger = link | pipe | folder

test "a link, pipe or folder that takes a file's place at any point stays there" with scenarios {
  set_time_limit(120s)
  before_lapse(() => {
    bait = lay_bait()
    stranger = each(Stranger.all)
    run = during_lapse(
      top => for at, path in documents {
        top.make_folders(folders[at])
        top.remove(path)
        match stranger {
          :link => link_to_bait(path)
          :pipe =>
            file_details.make_pipe("out/acme/tree/{folders[at]}/{path.cut('/').1 else ""}", 0o600)
          :folder => write_file("out/acme/tree/{path}/notes", "notes")
        }
      }
    ) else return

    expect run.result.stderr == ""
    expect run_command(lapse).stderr == ""
    expect files_in("out/bait") == bait
    expect read_file("out/acme/tree/tax/vat.clean-copy-1.txt") == "vat-2"
    expect read_file("out/acme/tree/wills/trusts.clean-copy-1.txt") == "trusts-1"
    in_tree(
      top => for path in documents {
        match stranger {
          :link => expect top.stat(path)?.kind == :link
          :pipe => expect top.stat(path)?.kind == :pipe
          :folder => expect top.read_text("{path}/notes") == "notes"
        }
      }
    )
  })
}

test "a file that the customer deletes during a run isn't stated as the run's change"
    with scenarios {
  set_time_limit(120s)
  before_lapse(() => {
    run = during_lapse(top => {
      for path in documents {
        if top.exists(path) { top.remove(path) }
      }
    }) else return

    expect run.result.stderr == ""
    expect run_command(lapse).exit_code == 0
    expect tree() == after_lapse
    expect_stated_if("trade/duty.txt: removed", not run.seen.has("trade/duty.txt=duty-1"))
    expect_stated_if("tax/vat.txt: rolled back", run.seen.has("tax/vat.txt=vat-2"))
    expect times_stated("tax/vat.txt: added edition 2") == 1
    expect times_stated("wills/trusts.txt: added")
      == if run.seen.has("wills/trusts.txt=trusts-1") { 2 } else { 1 }
  })
}

test "the customer's own copy of the next edition isn't stated as delivered" with scenarios {
  set_time_limit(120s)
  before_lapse(() => {
    first_inode = inode_of("tax/vat.txt")
    run = during_lapse(_ => {
      write_file("out/acme/tree/tax/vat.txt", "vat-2")
      write_file("out/acme/tree/wills/trusts.txt", "trusts-1")
    }) else return

    expect_stated_if("wills/trusts.txt: added", run.seen.has("wills/trusts.txt=trusts-1"))
    expect_stated_if("tax/vat.txt: rolled back", inode_of("tax/vat.txt") != first_inode)
  })
}

test "an edition's file that's changed during a run is never delivered unchecked" with scenarios {
  set_time_limit(120s)
  before_lapse(() => {
    _ = during_lapse(_ => write_file("catalog/vat-2", "VAT-2")) else return

    // If the ledger were wrong about the bytes, the file would be taken for the customer's.
    expect run_command(lapse).exit_code == 0
    expect tree() == ["tax/notes.txt=mine", "tax/vat.txt=VAT-2", "wills/trusts.txt=trusts-1"]
    expect_lapse_stated_once()
  })
}

// These mean that the program can't open a file, can't enter a folder, or can't change one.
table Denial        | mode: Int | usual_mode: Int {
  closed_files      | 0         | 0o644
  closed_folders    | 0         | 0o755
  read_only_folders | 0o555     | 0o755
}

fn Denial.set_modes(self, top: io.Folder, mode: Int) {
  for path in if self is :closed_files { documents } else { folders } {
    if top.exists(path) { file_details.set_metadata(top, path, mode: mode) }
  }
}

test "files and folders that are shut off at any point hold up nothing else" with scenarios {
  set_time_limit(120s)
  before_lapse(() => {
    main_host().edit_disk(disk => disk.ignores_modes = false)
    denial = each(Denial.all)
    run = during_lapse(top => denial.set_modes(top, denial.mode)) else return
    expect run.result.stderr == ""
    if run.result.exit_code == 0 { expect tree() == after_lapse }
    expect_stated_if("trade/duty.txt: removed", not tree().has("trade/duty.txt=duty-1"))
    expect_stated_if("wills/trusts.txt: added", tree().has("wills/trusts.txt=trusts-1"))
    expect_stated_if("tax/vat.txt: rolled back", tree().has("tax/vat.txt=vat-2"))

    add_row("editions.csv", "news.txt,1,2021-03-01,valid,vat-1")
    add_row("packages.csv", "Wills,news.txt,,")
    expect run_command(lapse).stderr == ""
    expect read_file("out/acme/tree/news.txt") == "vat-1"

    in_tree(top => denial.set_modes(top, denial.usual_mode))
    expect run_command(lapse).exit_code == 0
    expect tree() == ["news.txt=vat-1"] + after_lapse
    expect_lapse_stated_once()
  })
}

test "a file that's made huge at any point isn't read to its end" with scenarios {
  set_time_limit(120s)
  before_lapse(() => {
    start = sim.file_operations()
    _ = during_lapse(top => top.open_to_write("tax/vat.txt").resize(40_000_000)) else return
    expect sim.file_operations() - start < 400
  })
}

test "a note that's saved at any point in a run is kept" with scenarios {
  set_time_limit(120s)
  before_lapse(() => {
    path = each("tax/vat.txt", "trade/duty.txt", "wills/trusts.txt")
    (_, saved) = pause_anywhere(lapse, () => write_file("out/acme/tree/{path}", "notes"))
    if saved is none { return }
    expect read_file("out/acme/tree/{path}") == "notes"

    _ = run_command(lapse)
    expect read_file("out/acme/tree/{path}") == "notes"
    expect tree().map(file => file.cut('=').1 else "").sorted()
      == ["mine", "notes", "trusts-1", "vat-2"]
  })
}
