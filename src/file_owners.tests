// Linux only tells root and a file's owner whether it's open for writing.
import file_details
import io
import sim
import server/scenarios { CommandResult, main_host, run_command, write_file }
import ./pausing { kill_anywhere, pause_anywhere }
import ./publisher { files_in, withdraw }
import ./scenes { after_lapse, before_lapse, lapse, times_stated, tree }

const root = 0
const publisher_user = 1000
const customer_user = 2000
const advice = "Linux won't say whether it's open for writing. Run as root or as the file's owner."

fn become(user: Int) { main_host().edit_disk(disk => disk.user = user) }

// The path is below the deliveries.
fn give(path: Str, user: Int) {
  runner = main_host().edit_disk(disk => disk.user)
  become(root)
  main_host().run_function(() => {
    top = io.Folder.open_to_edit("out")
    if top.exists(path) { file_details.set_metadata(top, path, user: user) }
  })

  become(runner)
}

// Like `before_lapse`, but the program's user has everything, and isn't root.
fn as_publisher(scene: fn()) {
  before_lapse(() => {
    for entry in main_host().run_function(() => io.walk("out", _ => true)) {
      give(entry.name, publisher_user)
    }

    become(publisher_user)
    scene()
  })
}

test "a file that may be open stays, and is reported until root or its owner delivers"
    with scenarios {
  as_publisher(() => {
    give("acme/tree/tax/vat.txt", customer_user)
    report = """
      tax/vat.txt: NEEDS ATTENTION
        Should have rolled back from edition 3 to edition 2, but couldn't: out/acme/tree/tax/vat.txt: {advice}


      """
    first = run_command(lapse)
    expect first.exit_code == 1 and first.stdout.ends_with(report)
    expect run_command(lapse)
      == CommandResult { exit_code: 1, stdout: "No changes for acme, 2024-01-01\n{report}" }
    expect tree() == ["tax/notes.txt=mine", "tax/vat.txt=vat-3", "wills/trusts.txt=trusts-1"]
    expect files_in("out/acme/work").is_empty()

    if each(true, false) { become(root) } else { give("acme/tree/tax/vat.txt", publisher_user) }
    expect run_command(lapse).exit_code == 0
    expect times_stated("tax/vat.txt: rolled back") == 1
  })
}

fn has_file(text: Str) -> Bool { files_in("out/acme").any(file => file.ends_with("={text}")) }

test "whenever a file gets another owner, it's only deleted if it was last found closed"
    with scenarios {
  set_time_limit(120s)
  as_publisher(() => {
    (path, text) = each(("tax/vat.txt", "vat-3"), ("trade/duty.txt", "duty-1"))
    (result, was_there) = pause_anywhere(lapse, () => {
      give("acme/tree/{path}", customer_user)
      tree().has("{path}={text}")
    })

    if was_there != true { return }
    for run in [result, run_command(lapse)] {
      expect run.exit_code == 1 and (run.stdout + run.stderr).contains(advice)
    }

    expect has_file(text)
    become(root)
    expect run_command(lapse).exit_code == 0
    expect tree() == after_lapse
    expect times_stated("tax/vat.txt: rolled back") == 1
    expect times_stated("trade/duty.txt: removed") == 1
  })
}

test "wherever root's run is killed, another user's deletes no file that may be open"
    with scenarios {
  set_time_limit(120s)
  as_publisher(() => {
    for path in ["tax/vat.txt", "trade/duty.txt"] { give("acme/tree/{path}", customer_user) }
    become(root)
    if not kill_anywhere(lapse) or files_in("out/acme/statements").size > 1 { return }

    become(publisher_user)
    before = tree()
    result = run_command(lapse)
    expect result.exit_code == 1 and (result.stdout + result.stderr).contains(advice)
    expect has_file("vat-3") and has_file("duty-1")

    // Nor is an edition put in the tree as the customer's own, where no run would report it.
    expect tree().all(file => before.has(file) or file == "wills/trusts.txt=trusts-1")
    become(root)
    expect run_command(lapse).exit_code == 0
    expect tree() == after_lapse
  })
}

test "each withdrawn copy that may be open is reported by every delivery" with scenarios {
  as_publisher(() => {
    paths = ["tax/vat.txt", "tax/vat.clean-copy-1.txt", "tax/vat.clean-copy-2.txt"]
    for path in paths { write_file("out/acme/tree/{path}", "vat-3") }
    expect run_command("adopt catalog out --on 2023-06-01").exit_code == 0
    for path in paths {
      give("acme/tree/{path}", each(publisher_user, customer_user))
    }

    withdraw("vat-3")
    for _ in 0..2 {
      result = run_command(lapse)
      left = paths.filter(path => tree().has("{path}=vat-3"))
      expect result.exit_code == if left.is_empty() { 0 } else { 1 }
      for path in left { expect result.stdout.contains("\n{path}: NEEDS ATTENTION\n") }
    }
  })
}
