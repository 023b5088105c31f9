// After a kill, a person restores a ledger or empties work/. The statements still have to be true.
import server/scenarios { CommandResult, remove_file, run_command, write_file }
import ./pausing { kill_anywhere }
import ./publisher { add_row, files_in, withdraw }
import ./replay { expect_true_statements }
import ./scenes {
  back_up_ledger, before_lapse, deliver_on, empty_work, inode_of, lapse, ledger_path, times_stated,
  with_worked_example,
}

test "a killed run in a restored ledger gets no statement after later ones" with scenarios {
  with_worked_example(() => {
    write_file(
      "cat/licenses.csv",
      """
        license,customer,package,start,end,terms
        L-1,acme,Tax,2024-01-01,2025-12-31,lasting
        L-2,acme,Trade,2026-01-01,2026-12-31,temporary

        """,
    )
    write_file(
      ledger_path,
      `{"files":{"tax/vat.txt":{"document":"tax/vat.txt","edition":2,"contents":{"size":8,"sha256":"e3f38806089a33597e5dc584c6d28fcf639d8c8b9d0d8de35a49a076143facbd"}}},"statement_count":1,"unsettled":{"date":"2026-06-01","changes":[{"path":"tax/vat.txt","step":{"replace":[{"document":"tax/vat.txt","edition":2,"contents":{"size":8,"sha256":"e3f38806089a33597e5dc584c6d28fcf639d8c8b9d0d8de35a49a076143facbd"}},{"document":"tax/vat.txt","edition":3,"contents":{"size":10,"sha256":"9abd4ffb2c89ca71eec5c13be3949a3cc64e39cfe0e415972ee751355aeab404"}}]},"reasons":["Edition 3 is the newest that you may hold: license L-2 (Trade) is in force."]},{"path":"trade/duty.txt","step":{"add":{"document":"trade/duty.txt","edition":2,"contents":{"size":9,"sha256":"a32d41f0742d326f868e61f58dba21bf430cbe337a659da098ddaf707e35e9cd"}}},"reasons":["Edition 2 is the newest that you may hold: license L-2 (Trade) is in force."]}],"id":"249df392591ec6d3","new_names":{},"new_folders":["trade"]}}`,
    )
    write_file("out/acme/tree/tax/vat.txt", "vat three\n")
    write_file("out/acme/tree/trade/duty.txt", "duty one\n")
    write_file(
      "out/acme/statements/0001-2025-06-01.txt",
      """
        Statement 1 for acme, 2025-06-01
        tax/vat.txt: added edition 2
          Edition 2 is the newest that you may hold: license L-1 (Tax) is in force.

        """,
    )
    write_file(
      "out/acme/statements/0002-2026-06-02.txt",
      """
        Statement 2 for acme, 2026-06-02
        tax/vat.txt: updated from edition 2 to edition 3
          Edition 3 is the newest that you may hold: license L-2 (Trade) is in force.
        trade/duty.txt: added edition 1
          Edition 1 is the newest that you may hold: license L-2 (Trade) is in force.

        """,
    )

    expect run_command("deliver cat out --on 2026-06-03") == CommandResult {
      stdout: """
        Statement 3 for acme, 2026-06-03
        tax/vat.clean-copy-1.txt: added edition 3
          Edition 3 is the newest that you may hold: license L-2 (Trade) is in force.
          This is a clean copy. Your own file at tax/vat.txt was left alone.
        trade/duty.clean-copy-1.txt: added edition 1
          Edition 1 is the newest that you may hold: license L-2 (Trade) is in force.
          This is a clean copy. Your own file at trade/duty.txt was left alone.


        """,
    }

    expect run_command("adopt cat out --on 2026-06-03") == CommandResult {
      stdout: """
        Statement 4 for acme, 2026-06-03
        tax/vat.txt: adopted edition 3
          This file is an exact copy of edition 3, so deliveries now look after it.
        trade/duty.txt: adopted edition 1
          This file is an exact copy of edition 1, so deliveries now look after it.


        """,
    }

    expect files_in("out/acme/statements").size == 4
  })
}

test "an update to the same bytes isn't stated if the run was killed before it" with scenarios {
  before_lapse(() => {
    add_row("editions.csv", "trade/duty.txt,2,2023-07-01,valid,duty-2")
    write_file("catalog/duty-2", "duty-1")
    first_inode = inode_of("trade/duty.txt")
    if not kill_anywhere("deliver catalog out --on 2023-07-01") { return }
    was_updated = inode_of("trade/duty.txt") != first_inode

    has_notes = each(true, false)
    if has_notes { write_file("out/acme/tree/trade/duty.txt", "notes") }
    withdraw("duty-2")
    expect deliver_on("2023-07-02").exit_code == if was_updated and has_notes { 1 } else { 0 }
    expect times_stated("trade/duty.txt: updated") == if was_updated { 1 } else { 0 }
  })
}

test "wherever a run is killed, restoring its ledger after the next leaves the statements true"
    with scenarios {
  set_time_limit(120s)
  before_lapse(() => {
    if not kill_anywhere(lapse) { return }
    backup = back_up_ledger()

    // The next run makes the same changes, or other ones that day, or later ones, or undoes them.
    (date, withdraws) =
      each(("2024-01-01", false), ("2024-01-01", true), ("2024-01-02", true), ("2023-06-01", false))
    if withdraws { withdraw("trusts-1") }
    expect deliver_on(date).exit_code == 0
    expect_true_statements("acme")

    write_file(ledger_path, backup)
    result = deliver_on(date)
    expect result.stderr == "" and not result.stdout.contains("You were changing")
    expect_true_statements("acme")
  })
}

test "a ledger whose run has been overtaken is planned for like any other" with scenarios {
  set_time_limit(120s)
  before_lapse(() => {
    older = back_up_ledger()
    if not kill_anywhere(lapse) or files_in("out/acme/statements").size > 1 { return }
    backup = back_up_ledger()
    for date in ["2024-01-02", "2023-06-01"] { expect deliver_on(date).exit_code == 0 }

    command = "plan catalog out --adopt --on 2024-01-03"
    write_file(ledger_path, older)
    expected = run_command(command)
    write_file(ledger_path, backup)
    expect run_command(command) == expected
  })
}

test "wherever a run is killed, emptying work/ leaves the statements true" with scenarios {
  set_time_limit(120s)
  before_lapse(() => {
    if not kill_anywhere(lapse) { return }
    empty_work()
    if each(true, false) { withdraw("trusts-1") }
    expect deliver_on("2024-01-02").exit_code == 0
    expect_true_statements("acme")
  })
}

test "wherever a run is killed, its changes are stated though an older ledger is restored, or none"
    with scenarios {
  set_time_limit(120s)
  before_lapse(() => {
    older = back_up_ledger()
    if not kill_anywhere(lapse) { return }
    if each(true, false) { write_file(ledger_path, older) } else { remove_file(ledger_path) }
    for _ in 0..2 {
      _ = run_command(lapse)
      expect_true_statements("acme")
    }

    empty_work()
    expect run_command(lapse).stderr == ""
    expect_true_statements("acme")
  })
}
