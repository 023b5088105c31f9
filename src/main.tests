// These tests run the real main on a simulated machine.
import server/scenarios { CommandResult, remove_file, run_command }
import ./publisher { add_row, withdraw, write_catalog }

fn with_tool(scene: fn()) {
  scenarios.run(main, autostart: false, () => {
    write_catalog()
    scene()
  })
}

test "rights lists what each customer may hold, and why" with scenarios {
  with_tool(() => {
    add_row("licenses.csv", "C,baker,Tax,2023-01-01,,temporary")
    withdraw("vat-3")
    expect run_command("rights catalog --on 2023-06-01") == CommandResult {
      stdout: """
        acme: tax/vat.txt: Edition 2 is the newest that you may hold: license B (Trade) is in force.
        acme: trade/duty.txt: Edition 1 is the newest that you may hold: license B (Trade) is in force.
        baker: tax/vat.txt: Edition 2 is the newest that you may hold: license C (Tax) is in force.

        """,
    }

    expect run_command("rights catalog --on 2020-01-01") == CommandResult {}
    expect run_command("rights catalog --customer baker").stdout
      == "baker: tax/vat.txt: Edition 2 is the newest that you may hold: license C (Tax) is in force.\n"
  })
}

fn refused(message: Str) -> CommandResult {
  CommandResult { exit_code: 2, stderr: "holdings: {message}\n" }
}

test "bad input is refused with exit code 2" with scenarios {
  with_tool(() => {
    expect run_command("rights catalog --on soon").exit_code == 2
    expect run_command("rights catalog --customer x") == refused("there's no customer called x")
    add_row("licenses.csv", "C,baker,Txa,2023-01-01,,temporary")
    expect run_command("rights catalog")
      == refused("licenses.csv: line 4: Txa isn't in packages.csv")
    remove_file("catalog/licenses.csv")
    expect run_command("rights catalog") == refused("catalog/licenses.csv: no such file or folder")
  })
}
