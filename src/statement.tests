import server/scenarios { power_loss, read_file, remove_file, run_command, write_file }
import ./publisher { add_row, files_in, move_document }
import ./scenes {
  back_up_ledger, before_lapse, deliver_on, lapse, ledger_path, times_stated, tree, with_tool,
}

fn statements() -> List<Text> { files_in("out/acme/statements") }

test "a saved statement outlasts a lost ledger" with scenarios {
  with_tool(() => {
    expect deliver_on("2023-06-01").exit_code == 0
    first = statements()[0]
    remove_file(ledger_path)

    _ = simulate(() => deliver_on("2023-06-01"))
    expect deliver_on("2023-06-01").exit_code == 0
    power_loss()
    expect statements()[0] == first
    expect statements()[1].starts_with("0002-2023-06-01.txt=Statement 2 for acme")
    expect times_stated("trade/duty.clean-copy-1.txt: added") == 1
    expect times_stated("tax/vat.clean-copy-1.txt: added") == 1
  })
}

test "a saved statement outlasts a ledger that's restored from a backup" with scenarios {
  with_tool(() => {
    expect deliver_on("2022-06-01").exit_code == 0
    backup = back_up_ledger()
    expect deliver_on("2023-06-01").exit_code == 0
    before = statements()

    write_file(ledger_path, backup)
    expect deliver_on("2023-06-01").stdout.starts_with("Statement 3 for acme")
    expect statements().size == 3 and statements()[..2] == before
  })
}

test "a number isn't used again after its statement has been archived" with scenarios {
  with_tool(() => {
    expect deliver_on("2022-06-01").exit_code == 0
    remove_file("out/acme/statements/0001-2022-06-01.txt")
    write_file("out/acme/statements/2022-archive.zip", "")
    expect deliver_on("2023-06-01").stdout.starts_with("Statement 2 for acme")
  })
}

test "a statement that a run saved before it was cut short stays as it is" with scenarios {
  before_lapse(() => {
    // Only the run that met this problem knows of it, so its statement can't be written again.
    add_row("editions.csv", "wills/lost.txt,1,2021-03-01,valid,lost-1")
    add_row("packages.csv", "Wills,wills/lost.txt,,")

    _ = simulate(() => run_command(lapse))
    saved = read_file("out/acme/statements/0002-2024-01-01.txt")
    expect run_command(lapse).exit_code == 1
    power_loss()
    if saved is not none {
      expect read_file("out/acme/statements/0002-2024-01-01.txt") == saved
    }

    expect times_stated("tax/vat.txt: rolled back") == 1
  })
}

test "a folder of delivered documents isn't called the customer's own file" with scenarios {
  before_lapse(() => {
    move_document("trade/duty.txt", "trade")
    expect deliver_on("2023-06-01").exit_code == 0
    expect times_stated("Your own file") == 0
    expect times_stated("This is a clean copy, as a folder had the name trade.") == 1
  })
}

test "wherever a document moves, it arrives, and only the customer's files are called theirs"
    with scenarios {
  with_tool(() => {
    from = each("a", "a/b", "a/b/c", "d")
    to = each("a", "a/b", "a/b/c", "d")
    move_document("trade/duty.txt", from)
    expect deliver_on("2023-06-01").exit_code == 0

    can_write = not from.starts_with(to) and not to.starts_with(from)
    has_notes = can_write and each(false, true)
    if has_notes { write_file("out/acme/tree/{to}", "notes") }
    move_document(from, to)
    for _ in 0..2 { expect deliver_on("2023-06-01").exit_code == 0 }

    files: List<Text> = if has_notes {
      ["{to}.clean-copy-1=duty-1", "{to}=notes"]
    } else {
      ["{to}=duty-1"]
    }

    expect tree() == files + ["tax/vat.txt=vat-3"]
    expect times_stated("Your own file") == if has_notes { 1 } else { 0 }
  })
}

expect number_in("0012-2024-01-01.txt") == 12
expect number_in("12345-2024-01-01.txt") == 12345
expect number_in("2024-01-01.txt") is none
