// Files in a tree that the ledger doesn't account for, but that have an edition's bytes.
import io
import sim
import server/scenarios {
  CommandResult, main_host, read_file, remove_file, run_command, write_file,
}
import ./pausing { pause_anywhere }
import ./publisher { Loss, add_row, withdraw }
import ./scenes { back_up_ledger, deliver_on, ledger_path, set_mode, tree, with_tool }

const withdrawn_copy = """
  tax/vat.txt: NEEDS ATTENTION
    Edition 2 was withdrawn by the publisher. This file is an unrecorded copy of edition 2, so it was left alone.

  """

test "a withdrawn edition is reported at every run, after its ledger is lost or restored"
    with scenarios {
  with_tool(() => {
    expect deliver_on("2021-06-01").exit_code == 0
    backup = back_up_ledger()
    expect deliver_on("2022-06-01").exit_code == 0
    if each(true, false) { remove_file(ledger_path) } else { write_file(ledger_path, backup) }

    withdraw("vat-2")
    changes = """
      tax/vat.clean-copy-1.txt: added edition 1
        Edition 1 is the newest that you may hold: license A (Tax) is in force.
        This is a clean copy. Your own file at tax/vat.txt was left alone.

      """
    expect run_command("plan catalog out --on 2022-06-02")
      == needs_attention("Plan for acme, 2022-06-02\n{changes}{withdrawn_copy}")
    expect deliver_on("2022-06-02")
      == needs_attention("Statement 3 for acme, 2022-06-02\n{changes}{withdrawn_copy}")
    expect deliver_on("2022-06-03")
      == needs_attention("No changes for acme, 2022-06-03\n{withdrawn_copy}")
    expect tree() == ["tax/vat.clean-copy-1.txt=vat-1", "tax/vat.txt=vat-2"]
  })
}

fn needs_attention(report: Str) -> CommandResult {
  CommandResult { exit_code: 1, stdout: "{report}\n" }
}

test "an unrecorded copy is named by its highest edition, and none is sought past a free path"
    with scenarios {
  with_tool(() => {
    write_file("catalog/licenses.csv", "license,customer,package,start,end,terms\n")
    add_row("licenses.csv", "L-1,acme,Tax,2025-01-01,2026-12-31,temporary")
    for file in ["vat-1", "vat-2"] { write_file("catalog/{file}", "alike") }
    write_file("out/acme/tree/{each("tax/vat.txt", "tax/vat.txt/in-a-folder")}", "notes")
    for path in ["tax/vat.clean-copy-1.txt", "tax/vat.clean-copy-3.txt", "mine/vat.txt"] {
      write_file("out/acme/tree/{path}", "alike")
    }

    expect run_command("plan catalog out --on 2027-01-01") == needs_attention("""
      Plan for acme, 2027-01-01
      tax/vat.clean-copy-1.txt: NEEDS ATTENTION
        Edition 2, of 2022-03-01, is no longer allowed: license L-1 (Tax) ended on 2026-12-31, and gives no lasting right. This file is an unrecorded copy of edition 2, so it was left alone.

      """)
  })
}

test "an unrecorded copy's report replaces a changed file's, but not past the first free path"
    with scenarios {
  with_tool(() => {
    write_file("out/acme/tree/tax/vat.txt", "notes")
    expect deliver_on("2023-06-01").exit_code == 0
    withdraw("vat-2")
    withdraw("vat-3")
    write_file("out/acme/tree/tax/vat.clean-copy-1.txt", "vat-2")
    report = deliver_on("2023-06-02").stdout
    expect report.contains(withdrawn_copy.replace("vat.txt", "vat.clean-copy-1.txt"))
    expect not report.contains("You've changed")

    remove_file("out/acme/tree/tax/vat.txt")
    later = deliver_on("2023-06-03").stdout
    expect later.contains("Edition 3 was withdrawn by the publisher. You've changed this file")
    expect not later.contains("unrecorded")
  })
}

test "a text that any allowed edition has isn't reported as an unrecorded copy" with scenarios {
  with_tool(() => {
    for path in ["catalog/vat-{each(1, 2)}", "catalog/vat-3", "out/acme/tree/tax/vat.txt"] {
      write_file(path, "alike")
    }

    expect deliver_on("2024-01-01").exit_code == 0
  })
}

// The customer has never had a license for wills/trusts.txt, but has its text.
fn with_unlicensed_copy(scene: fn()) {
  with_tool(() => {
    expect deliver_on("2022-06-01").exit_code == 0
    add_row("editions.csv", "wills/trusts.txt,1,2021-03-01,valid,trusts-1")
    write_file("catalog/trusts-1", "trusts-1")
    write_file("out/acme/tree/wills/trusts.txt", "trusts-1")
    scene()
  })
}

const unlicensed_copy = """
  No changes for acme, 2022-06-01
  wills/trusts.txt: NEEDS ATTENTION
    None of your licenses covers this document. This file is an unrecorded copy of edition 1, so it was left alone.

  """

test "an unrecorded copy of a document that was never licensed is reported" with scenarios {
  with_unlicensed_copy(() => {
    set_mode("acme/tree/wills", each(0o755, 0o111))
    expect deliver_on("2022-06-01") == needs_attention(unlicensed_copy)
  })
}

test "no unrecorded copy is reported if it, or its edition's file, is lost or shut off"
    with scenarios {
  with_unlicensed_copy(() => {
    if each(true, false) {
      each(Loss.all).befall("trusts-1")
    } else {
      set_mode("acme/tree/{each("wills", "wills/trusts.txt")}", 0)
    }

    expect deliver_on("2022-06-01") == CommandResult {}
  })
}

test "a file that's lost or shut off hides no other copy, and holds up no change" with scenarios {
  with_tool(() => {
    withdraw("vat-2")
    each(Loss.all).befall("vat-3")
    for name in ["vat.txt", "vat.clean-copy-1.txt"] {
      write_file("out/acme/tree/tax/{name}", "vat-2")
    }

    set_mode("acme/tree/tax/vat.txt", 0)
    result = deliver_on("2022-06-01")
    expect result.stdout.count("NEEDS ATTENTION") == 1
    expect result.stdout.contains(withdrawn_copy.replace("vat.txt", "vat.clean-copy-1.txt"))
    expect tree().has("tax/vat.clean-copy-2.txt=vat-1")
  })
}

test "whatever fails, no barred copy passes in silence, and no allowed one is reported"
    with scenarios {
  with_tool(() => {
    withdraw("vat-3")
    write_file("out/acme/tree/tax/vat.txt", "vat-3")
    is_allowed = each(false, true)
    if is_allowed { write_file("catalog/vat-1", "vat-3") }

    result = simulate(() => deliver_on("2022-06-01"))
    expect if is_allowed { not result.stdout.contains("unrecorded") } else { result.exit_code != 0 }
    expect read_file("out/acme/tree/tax/vat.txt") == "vat-3"
  })
}

fn operations_to_plan() -> Int {
  start = sim.file_operations()
  expect run_command("plan catalog out --on 2022-06-01").exit_code == 0
  sim.file_operations() - start
}

test "neither notes nor editions are read if their sizes differ" with scenarios {
  with_tool(() => {
    write_file("out/acme/tree/tax/vat.txt", "my notes")
    when_small = operations_to_plan()
    for path in ["catalog/vat-1", "catalog/vat-3"] { write_file(path, "x".repeat(1_000_000)) }
    write_file("out/acme/tree/tax/vat.txt", "x".repeat(1_000_001))
    expect operations_to_plan() == when_small
  })
}

test "a copy of the chosen edition is cleared without reading the others" with scenarios {
  with_tool(() => {
    write_file("out/acme/tree/tax/vat.txt", "vat-2")
    when_alike = operations_to_plan()
    write_file("catalog/vat-1", "of another size")
    expect operations_to_plan() == when_alike
  })
}

test "documents that a customer has no license for and no file of cost no look each"
    with scenarios {
  with_tool(() => {
    expect deliver_on("2022-06-01").exit_code == 0
    for folder in ["", "tax/"] {
      add_row("editions.csv", "{folder}a,1,2021-03-01,valid,vat-1")
    }

    with_few = operations_to_plan()
    for n in 0..20 {
      for path in ["{n}", "tax/{n}", "tax/volume-{n}/a", "wills/{n}"] {
        add_row("editions.csv", "{path},1,2021-03-01,valid,vat-1")
      }
    }

    expect operations_to_plan() == with_few
  })
}

test "a copy that's made huge at any point isn't read to its end" with scenarios {
  with_unlicensed_copy(() => {
    start = sim.file_operations()
    _ = pause_anywhere("deliver catalog out --on 2022-06-01", () => {
      main_host().run_function(() => {
        io.open_to_write("out/acme/tree/wills/trusts.txt").resize(40_000_000)
      })
    })

    expect sim.file_operations() - start < 100
  })
}
