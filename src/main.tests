// These tests run the real main on a simulated machine.
import server/scenarios { CommandResult, read_file, remove_file, run_command, write_file }
import ./publisher { add_row, withdraw, write_catalog }

fn with_tool(scene: fn()) {
  scenarios.run(main, autostart: false, () => {
    write_catalog()
    write_file("out/about", "The deliveries' folder has to be there already.")
    scene()
  })
}

test "rights lists what each customer may hold, and why" with scenarios {
  with_tool(() => {
    add_row("licenses.csv", "C,baker,Tax,2023-01-01,,temporary")
    withdraw("vat-3")
    expect run_command("rights catalog --on 2023-06-01") == CommandResult {
      stdout: """
        acme: tax/vat.txt: Edition 2 is the newest that you may hold: license B (Trade) is in force.
        acme: trade/duty.txt: Edition 1 is the newest that you may hold: license B (Trade) is in force.
        baker: tax/vat.txt: Edition 2 is the newest that you may hold: license C (Tax) is in force.

        """,
    }

    expect run_command("rights catalog --on 2020-01-01") == CommandResult {}
    expect run_command("rights catalog --customer baker").stdout
      == "baker: tax/vat.txt: Edition 2 is the newest that you may hold: license C (Tax) is in force.\n"
  })
}

fn refused(message: Str) -> CommandResult {
  CommandResult { exit_code: 2, stderr: "holdings: {message}\n" }
}

test "bad input is refused with exit code 2" with scenarios {
  with_tool(() => {
    expect run_command("rights catalog --on soon").exit_code == 2
    expect run_command("rights catalog --customer x") == refused("there's no customer called x")
    add_row("licenses.csv", "C,baker,Txa,2023-01-01,,temporary")
    expect run_command("rights catalog")
      == refused("licenses.csv: line 4: Txa isn't in packages.csv")
    remove_file("catalog/licenses.csv")
    expect run_command("rights catalog") == refused("catalog/licenses.csv: no such file or folder")
  })
}

test "plan shows the changes, and makes none" with scenarios {
  with_tool(() => {
    write_file("out/acme/tree/tax/vat.txt", "my notes")
    expect run_command("plan catalog out --on 2023-06-01") == CommandResult {
      stdout: """
        Plan for acme, 2023-06-01
        tax/vat.clean-copy-1.txt: added edition 3
          Edition 3 is the newest that you may hold: license B (Trade) is in force.
          This is a clean copy. Your own file at tax/vat.txt was left alone.
        trade/duty.txt: added edition 1
          Edition 1 is the newest that you may hold: license B (Trade) is in force.


        """,
    }

    expect read_file("out/acme/tree/trade/duty.txt") is none
    expect run_command("plan catalog typo") == refused("typo: no such file or folder")
  })
}

test "a missing edition or a damaged ledger holds up nothing else" with scenarios {
  with_tool(() => {
    add_row("licenses.csv", "C,baker,Trade,2023-01-01,,temporary")
    write_file("out/acme/ledger.json", "[]")
    remove_file("catalog/vat-3")
    result = run_command("plan catalog out --on 2023-06-01")
    expect result.exit_code == 1
    expect result.stderr.starts_with("holdings: acme: out/acme/ledger.json is damaged")
    expect result.stdout == """
      Plan for baker, 2023-06-01
      trade/duty.txt: added edition 1
        Edition 1 is the newest that you may hold: license C (Trade) is in force.
      tax/vat.txt: NEEDS ATTENTION
        It couldn't be checked: catalog/vat-3: no such file or folder


      """
  })
}
