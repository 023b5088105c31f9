// Starting points for the tests that run the real main on a simulated machine.
import server/scenarios { CommandResult, run_command, write_file }
import ./main as tool
import ./publisher { add_row, files_in, write_catalog }

pub fn with_tool(scene: fn()) {
  scenarios.run(tool.main, autostart: false, () => {
    write_catalog()
    write_file("out/about", "The deliveries' folder has to be there already.")
    scene()
  })
}

pub fn deliver_on(date: Str) -> CommandResult { run_command("deliver catalog out --on {date}") }

pub fn tree() -> List<Text> { files_in("out/acme/tree") }

pub const lapse = "deliver catalog out --on 2024-01-01"

// Leaves a tree in which `lapse` has one file to add, one to roll back and one to remove.
pub fn before_lapse(scene: fn()) {
  with_tool(() => {
    add_row("editions.csv", "wills/trusts.txt,1,2021-03-01,valid,trusts-1")
    add_row("packages.csv", "Wills,wills/trusts.txt,,")
    add_row("licenses.csv", "C,acme,Wills,2024-01-01,,temporary")
    write_file("catalog/trusts-1", "trusts-1")
    write_file("out/acme/tree/tax/notes.txt", "mine")
    expect deliver_on("2023-06-01").exit_code == 0
    scene()
  })
}

pub fn times_stated(line: Str) -> Int { files_in("out/acme/statements").join("").count(line) }
