// A customer with no row in licenses.csv has probably lost their rows by mistake.
import server/scenarios { CommandResult, run_command, write_file }
import ./pausing { kill_anywhere }
import ./publisher { files_in }
import ./scenes { before_lapse, lapse, no_row, times_stated, tree, with_worked_example }

test "a customer with no row is skipped until they're named" with scenarios {
  with_worked_example(() => {
    header = "license,customer,package,start,end,terms\n"
    baker = "L-2,baker,Tax,2024-01-01,,temporary\n"
    write_file("cat/licenses.csv", "{header}L-1,acme,Tax,2024-01-01,2025-12-31,lasting\n{baker}")
    expect run_command("deliver cat out --on 2024-06-01") == CommandResult {
      stdout: """
        Statement 1 for acme, 2024-06-01
        tax/vat.txt: added edition 1
          Edition 1 is the newest that you may hold: license L-1 (Tax) is in force.

        Statement 1 for baker, 2024-06-01
        tax/vat.txt: added edition 1
          Edition 1 is the newest that you may hold: license L-2 (Tax) is in force.


        """,
    }

    write_file("cat/licenses.csv", header)
    before = files_in("out")
    for command in ["plan", "plan --adopt", "deliver"] {
      expect run_command("{command} cat out --on 2026-06-01")
        == CommandResult { exit_code: 1, stderr: no_row("acme") + no_row("baker") }
      expect files_in("out") == before
    }

    write_file("cat/licenses.csv", header + baker)
    expect run_command("deliver cat out --on 2026-06-01") == CommandResult {
      exit_code: 1,
      stdout: """
        Statement 2 for baker, 2026-06-01
        tax/vat.txt: updated from edition 1 to edition 3
          Edition 3 is the newest that you may hold: license L-2 (Tax) is in force.


        """,
      stderr: no_row("acme"),
    }

    expect run_command("deliver cat out --on 2026-06-02 --customer acme") == CommandResult {
      stdout: """
        Statement 2 for acme, 2026-06-02
        tax/vat.txt: removed edition 1
          None of your licenses covers this document.


        """,
    }

    expect run_command("deliver cat out --on 2026-06-03") == CommandResult {}
  })
}

test "a killed run is settled for a customer who has since lost their rows, and goes no further"
    with scenarios {
  set_time_limit(120s)
  before_lapse(() => {
    if not kill_anywhere(lapse) { return }
    before = tree()
    write_file("catalog/licenses.csv", "license,customer,package,start,end,terms\n")
    result = run_command(lapse)
    expect result.exit_code == 1 and result.stderr == no_row("acme")
    expect tree() == before and files_in("out/acme/work").is_empty()
    expect times_stated("tax/vat.txt: rolled back") == before.count(file => file.ends_with("vat-2"))
    expect times_stated("trade/duty.txt: removed")
      == 1 - before.count(file => file.contains("duty"))
    expect times_stated("wills/trusts.txt: added") == before.count(file => file.contains("trusts"))
  })
}

test "a backup among the deliveries is left as it is" with scenarios {
  before_lapse(() => {
    for file in files_in("out/acme") {
      (path, text) = file.cut('=')
      write_file("out/acme.bak/{path}", text else panic("each has its contents"))
    }

    backup = files_in("out/acme.bak")
    result = run_command(lapse)
    expect result.exit_code == 1 and result.stderr == no_row("acme.bak")
    expect files_in("out/acme.bak") == backup
    expect times_stated("tax/vat.txt: rolled back") == 1
  })
}
