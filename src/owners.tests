// Linux only tells root and a file's owner whether it's open for writing.
import file_details
import io
import server/scenarios { CommandResult, main_host, run_command }
import ./publisher { files_in }
import ./scenes { before_lapse, lapse, times_stated, tree }

const root = 0
const publisher_user = 1000
const customer_user = 2000
const advice = "Linux won't say whether it's open for writing. Run as root or as the file's owner."

fn become(user: Int) { main_host().edit_disk(disk => disk.user = user) }

// The path is below the deliveries.
fn give(path: Str, user: Int) {
  runner = main_host().edit_disk(disk => disk.user)
  become(root)
  main_host().run_function(() => {
    top = io.Folder.open_to_edit("out")
    if top.exists(path) { file_details.set_metadata(top, path, user: user) }
  })

  become(runner)
}

// Like `before_lapse`, but the program's user has everything, and isn't root.
fn as_publisher(scene: fn()) {
  before_lapse(() => {
    for entry in main_host().run_function(() => io.walk("out", _ => true)) {
      give(entry.name, publisher_user)
    }

    become(publisher_user)
    scene()
  })
}

test "a file that may be open stays, and is reported until root or its owner delivers"
    with scenarios {
  as_publisher(() => {
    give("acme/tree/tax/vat.txt", customer_user)
    report = """
      tax/vat.txt: NEEDS ATTENTION
        Should have rolled back from edition 3 to edition 2, but couldn't: out/acme/tree/tax/vat.txt: {advice}


      """
    first = run_command(lapse)
    expect first.exit_code == 1 and first.stdout.ends_with(report)
    expect run_command(lapse)
      == CommandResult { exit_code: 1, stdout: "No changes for acme, 2024-01-01\n{report}" }
    expect tree() == ["tax/notes.txt=mine", "tax/vat.txt=vat-3", "wills/trusts.txt=trusts-1"]
    expect files_in("out/acme/work").is_empty()

    if each(true, false) { become(root) } else { give("acme/tree/tax/vat.txt", publisher_user) }
    expect run_command(lapse).exit_code == 0
    expect times_stated("tax/vat.txt: rolled back") == 1
  })
}
