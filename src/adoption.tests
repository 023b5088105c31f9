// What `adopt` saves and says, and what deliveries then do with its files.
import server/scenarios { CommandResult, remove_file, run_command, write_file }
import ./publisher { add_row, files_in }
import ./scenes {
  adopted, back_up_ledger, before_lapse, cut_short_with_notes_in_slots, deliver_on, has_folder,
  lapse, ledger_path, no_row, set_mode, tree, with_tool,
}

fn adopt_on(date: Str) -> CommandResult { run_command("adopt catalog out --on {date}") }

test "an adopted file is kept, updated, rolled back and removed, and a spare one dropped"
    with scenarios {
  with_tool(() => {
    write_file("out/acme/tree/tax/vat.txt", "vat-2")
    write_file("out/acme/tree/tax/vat.clean-copy-2.txt", "vat-1")
    write_file("out/acme/tree/trade/duty.txt", "duty-1")
    before = tree()
    expected = "Statement 1 for acme, 2023-06-01\n"
      + adopted("tax/vat.txt", 2)
      + adopted("tax/vat.clean-copy-2.txt", 1)
      + adopted("trade/duty.txt", 1)
    expect adopt_on("2023-06-01") == CommandResult { stdout: "{expected}\n" }
    expect files_in("out/acme/statements") == ["0001-2023-06-01.txt={expected}"]
    expect tree() == before
    expect adopt_on("2023-06-01") == CommandResult {}

    expect deliver_on("2023-06-01").stdout.starts_with("Statement 2 for acme")
    expect tree() == ["tax/vat.txt=vat-3", "trade/duty.txt=duty-1"]
    expect deliver_on("2024-01-01").exit_code == 0
    expect tree() == ["tax/vat.txt=vat-2"]
  })
}

test "an adopted file is left alone once it's written in" with scenarios {
  with_tool(() => {
    write_file("out/acme/tree/trade/duty.txt", "duty-1")
    expect adopt_on("2023-06-01").exit_code == 0
    write_file("out/acme/tree/trade/duty.txt", "DUTY-1")
    expect adopt_on("2024-01-01") == CommandResult {}
    expect deliver_on("2024-01-01").stdout.contains("You've changed this file")
    expect tree() == ["tax/vat.txt=vat-2", "trade/duty.txt=DUTY-1"]
  })
}

test "with nothing to adopt, nothing is saved or created" with scenarios {
  with_tool(() => {
    add_row("licenses.csv", "C,baker,Tax,2023-01-01,,temporary")
    add_row("licenses.csv", "D,clark,Tax,2023-01-01,,temporary")
    write_file("out/acme/tree/tax/vat.txt", "notes")
    write_file("out/baker/contract", "")
    before = files_in("out")
    expect adopt_on("2023-06-01") == CommandResult {}
    expect files_in("out") == before
    expect not ["acme/statements", "acme/work", "baker/tree", "clark"].any(path => has_folder(path))
  })
}

test "a document that couldn't be checked is reported, in the statement if there is one"
    with scenarios {
  with_tool(() => {
    write_file("out/acme/tree/tax/vat.txt", "vat-2")
    write_file("out/acme/tree/trade/duty.txt", "duty-1")
    set_mode("acme/tree/tax/vat.txt", 0)
    trouble = """
      tax/vat.txt: NEEDS ATTENTION
        It couldn't be checked: out/acme/tree/tax/vat.txt: access is denied

      """
    expected = "Statement 1 for acme, 2023-06-01\n{adopted("trade/duty.txt", 1)}{trouble}"
    expect adopt_on("2023-06-01") == CommandResult { exit_code: 1, stdout: "{expected}\n" }
    expect adopt_on("2023-06-01")
      == CommandResult { exit_code: 1, stdout: "No changes for acme, 2023-06-01\n{trouble}\n" }
    expect files_in("out/acme/statements") == ["0001-2023-06-01.txt={expected}"]
  })
}

test "after a delivery that was cut short, adopting skips the customer until it's settled"
    with scenarios {
  before_lapse(() => {
    cut_short_with_notes_in_slots()
    add_row("licenses.csv", "D,baker,Tax,2023-01-01,,temporary")
    write_file("out/baker/tree/tax/vat.txt", "vat-1")
    write_file("out/acme/tree/tax/vat.clean-copy-5.txt", "vat-1")
    before = files_in("out/acme")
    expect run_command("plan catalog out --adopt --customer acme").stdout.contains("cut short")
    expect adopt_on("2024-01-01") == CommandResult {
      exit_code: 1,
      stdout: """
        No changes for acme, 2024-01-01
        ledger.json: NEEDS ATTENTION
          A delivery was cut short. Nothing is adopted until the next one has settled it.

        Statement 1 for baker, 2024-01-01
        {adopted("tax/vat.txt", 1)}

        """,
    }

    expect files_in("out/acme") == before
    _ = run_command(lapse)
    expect adopt_on("2024-01-01").stdout.contains(adopted("tax/vat.clean-copy-5.txt", 1))
  })
}

test "adopting skips a customer whose work folder may hold notes" with scenarios {
  before_lapse(() => {
    backup = back_up_ledger()
    cut_short_with_notes_in_slots()
    write_file("out/acme/work/run-1", "")
    if each(true, false) { remove_file(ledger_path) } else { write_file(ledger_path, backup) }

    before = files_in("out")
    result = run_command(each("adopt catalog out", "plan catalog out --adopt"))
    expect result.exit_code == 1 and result.stdout == ""
    expect result.stderr.ends_with("Move them out first.\n")
    expect files_in("out") == before
  })
}

test "a folder with just a tree is served only when it's named, and only for adopting"
    with scenarios {
  with_tool(() => {
    write_file("out/gone/tree/tax/vat.txt", "vat-1")
    write_file("out/gone/inner/tree/tax/vat.txt", "vat-1")
    write_file("out/odd/tree", "a file")
    write_file("out/bare/contract", "")
    before = files_in("out")
    for command in ["adopt catalog out", "plan catalog out --adopt"] {
      expect run_command("{command} --on 2020-01-01") == CommandResult {}
      for name in ["odd", "bare", "nobody", "gone/inner", "../out/gone", "gone/"] {
        expect run_command("{command} --customer {name}").exit_code == 2
      }
    }

    for command in ["plan", "deliver"] {
      expect run_command("{command} catalog out --customer gone").exit_code == 2
    }

    planned = run_command("plan catalog out --adopt --customer gone")
    expect planned.stdout.contains("{adopted("tax/vat.txt", 1)}tax/vat.txt: removed edition 1")
    expect files_in("out") == before

    expect run_command("adopt catalog out --customer gone").stdout
      .starts_with("Statement 1 for gone")
    expect deliver_on("2020-01-01") == CommandResult { exit_code: 1, stderr: no_row("gone") }
    expect run_command("deliver catalog out --customer gone").stdout
      .starts_with("Statement 2 for gone")
    expect files_in("out/gone/tree").is_empty()
  })
}
