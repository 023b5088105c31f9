// Files in a tree that the ledger doesn't account for, but that have an edition's bytes.
import server/scenarios { CommandResult, read_file, remove_file, run_command, write_file }
import ./publisher { withdraw }
import ./scenes { deliver_on, tree, with_tool }

const withdrawn_copy = """
  tax/vat.txt: NEEDS ATTENTION
    Edition 2 was withdrawn by the publisher. This file is an unrecorded copy of edition 2, so it was left alone.

  """

test "a withdrawn edition is reported at every run, after its ledger is lost or restored"
    with scenarios {
  with_tool(() => {
    expect deliver_on("2021-06-01").exit_code == 0
    backup = read_file("out/acme/ledger.json") else panic("it's saved")
    expect deliver_on("2022-06-01").exit_code == 0
    if each(true, false) {
      remove_file("out/acme/ledger.json")
    } else {
      write_file("out/acme/ledger.json", backup)
    }

    withdraw("vat-2")
    changes = """
      tax/vat.clean-copy-1.txt: added edition 1
        Edition 1 is the newest that you may hold: license A (Tax) is in force.
        This is a clean copy. Your own file at tax/vat.txt was left alone.

      """
    expect run_command("plan catalog out --on 2022-06-02")
      == needs_attention("Plan for acme, 2022-06-02\n{changes}{withdrawn_copy}")
    expect deliver_on("2022-06-02")
      == needs_attention("Statement 3 for acme, 2022-06-02\n{changes}{withdrawn_copy}")
    expect deliver_on("2022-06-03")
      == needs_attention("No changes for acme, 2022-06-03\n{withdrawn_copy}")
    expect tree() == ["tax/vat.clean-copy-1.txt=vat-1", "tax/vat.txt=vat-2"]
  })
}

fn needs_attention(report: Str) -> CommandResult {
  CommandResult { exit_code: 1, stdout: "{report}\n" }
}
