// Starting points and helpers for the tests that run the real main on a simulated machine. The
// deliveries are in out/, and the customer is acme unless another is named.
import file_details
import io
import json
import sim
import server/scenarios {
  CommandResult, main_host, read_file, remove_file, run_command, write_file,
}
import ./ledger
import ./main as tool
import ./plan { Change, Holding, Step }
import ./publisher { add_row, files_in, write_catalog }
import ./samples { day, fingerprint_of }

pub fn with_tool(scene: fn()) {
  scenarios.run(tool.main, autostart: false, () => {
    write_catalog()
    write_file("out/about", "The deliveries' folder has to be there already.")
    scene()
  })
}

// Has the editions and packages of several worked examples in cat/, and leaves licenses.csv to the
// scene.
pub fn with_worked_example(scene: fn()) {
  with_tool(() => {
    write_file(
      "cat/editions.csv",
      """
        document,edition,published,status,file
        tax/vat.txt,1,2024-03-01,valid,f/vat-1
        tax/vat.txt,2,2025-03-01,valid,f/vat-2
        tax/vat.txt,3,2026-03-01,valid,f/vat-3
        trade/duty.txt,1,2024-09-01,valid,f/duty-1
        trade/duty.txt,2,2026-05-01,withdrawn,f/duty-2

        """,
    )
    write_file(
      "cat/packages.csv",
      """
        package,document,start,end
        Tax,tax/vat.txt,,
        Trade,tax/vat.txt,,
        Trade,trade/duty.txt,,

        """,
    )
    write_file("cat/f/vat-1", "vat one\n")
    write_file("cat/f/vat-2", "vat two\n")
    write_file("cat/f/vat-3", "vat three\n")
    write_file("cat/f/duty-1", "duty one\n")
    write_file("cat/f/duty-2", "duty two\n")
    scene()
  })
}

pub fn deliver_on(date: Str) -> CommandResult { run_command("deliver catalog out --on {date}") }

pub fn expect_output(command: Str, stdout: Str) {
  expect run_command(command) == CommandResult { stdout }
}

pub fn refused(message: Str) -> CommandResult {
  CommandResult { exit_code: 2, stderr: "holdings: {message}\n" }
}

pub fn tree() -> List<Text> { files_in("out/acme/tree") }

pub const ledger_path = "out/acme/ledger.json"

pub fn back_up_ledger() -> Text { read_file(ledger_path) else panic("it's saved") }

pub fn saved_ledger() -> ledger.Ledger { json.decode<ledger.Ledger>(back_up_ledger()) }

pub fn empty_work() {
  for file in files_in("out/acme/work") { remove_file("out/acme/work/{file.cut('=').0}") }
}

// The path is below the deliveries.
pub fn has_folder(path: Str) -> Bool { main_host().edit_disk(disk => disk.is_folder("out/{path}")) }

pub fn set_free_bytes(bytes: Int) { main_host().edit_disk(disk => disk.free_bytes = bytes) }

// Saving over a file keeps its inode, and a delivery's rename doesn't.
pub fn inode_of(path: Str) -> Int? {
  main_host().run_function(() => io.Folder.open_to_read("out/acme/tree").stat(path)?.inode)
}

// The path is below the deliveries.
pub fn set_mode(path: Str, mode: Int) {
  main_host().edit_disk(disk => disk.ignores_modes = false)
  main_host().run_function(() => {
    file_details.set_metadata(io.Folder.open_to_edit("out"), path, mode: mode)
  })
}

pub const lapse = "deliver catalog out --on 2024-01-01"

// Leaves a tree in which `lapse` has one file to add, one to roll back and one to remove.
pub fn before_lapse(scene: fn()) {
  with_tool(() => {
    add_row("editions.csv", "wills/trusts.txt,1,2021-03-01,valid,trusts-1")
    add_row("packages.csv", "Wills,wills/trusts.txt,,")
    add_row("licenses.csv", "C,acme,Wills,2024-01-01,,temporary")
    write_file("catalog/trusts-1", "trusts-1")
    write_file("out/acme/tree/tax/notes.txt", "mine")
    expect deliver_on("2023-06-01").exit_code == 0
    scene()
  })
}

pub const after_lapse: List<Text> = [
  "tax/notes.txt=mine", "tax/vat.txt=vat-2", "wills/trusts.txt=trusts-1",
]

pub fn expect_lapse_stated_once() {
  expect times_stated("tax/vat.txt: rolled back") == 1
  expect times_stated("trade/duty.txt: removed") == 1
  expect times_stated("wills/trusts.txt: added") == 1
}

// Leaves things as if a run was killed just after it took out files that the customer had saved.
pub fn cut_short_with_notes_in_slots() {
  var records = saved_ledger()
  held = records.files["tax/vat.txt"]
  rollback = Step.replace(held, Holding { ..held, edition: 2, contents: fingerprint_of("vat-2") })
  removal = Step.remove(records.files["trade/duty.txt"])
  records.unsettled = ledger.Run {
    date: day("2024-01-01"),
    changes: [rollback, removal].map(step => Change { path: step.document(), step, reasons: [] }),
  }

  write_file(ledger_path, json.encode(records))
  write_file("out/acme/work/0", "vat notes")
  write_file("out/acme/work/1", "duty notes")
  write_file("out/acme/tree/tax/vat.txt", "vat-2")
  remove_file("out/acme/tree/trade/duty.txt")
}

// What a statement or a plan says of an adoption.
pub fn adopted(path: Str, edition: Int) -> Text {
  "{path}: adopted edition {edition}\n"
    + "  This file is an exact copy of edition {edition}, so deliveries now look after it.\n"
}

// What's said of a customer who's skipped.
pub fn no_row(customer: Str) -> Text {
  "holdings: {customer}: no row in licenses.csv, so nothing was removed. "
    + "Restore their rows, or name them with --customer.\n"
}

pub fn times_stated(line: Str) -> Int { files_in("out/acme/statements").join("").count(line) }
