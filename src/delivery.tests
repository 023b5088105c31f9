// What an ordinary delivery does to a tree, and what it says.
import server/scenarios {
  CommandResult, main_host, read_file, remove_file, run_command, write_file,
}
import ./publisher { files_in, withdraw }
import ./scenes {
  before_lapse, deliver_on, has_folder, lapse, set_mode, times_stated, tree, with_tool,
}

test "a tree follows its licenses, and a statement explains each change" with scenarios {
  with_tool(() => {
    expect deliver_on("2022-06-01").exit_code == 0
    expect tree() == ["tax/vat.txt=vat-2"]
    write_file("out/acme/tree/tax/notes.txt", "mine")

    expect deliver_on("2023-06-01").stdout.contains("updated from edition 2 to edition 3")
    expect tree() == ["tax/notes.txt=mine", "tax/vat.txt=vat-3", "trade/duty.txt=duty-1"]
    expect deliver_on("2023-12-31") == CommandResult {}

    expected = """
      Statement 3 for acme, 2024-01-01
      tax/vat.txt: rolled back from edition 3 to edition 2
        Edition 3, of 2023-03-01, is no longer allowed: license A (Tax) ended on 2022-12-31, and keeps only what was published under it; license B (Trade) ended on 2023-12-31, and gives no lasting right.
        Edition 2 is the newest that you may keep: it was published on 2022-03-01, under your lasting license A (Tax).
      trade/duty.txt: removed edition 1
        Edition 1, of 2021-03-01, is no longer allowed: license B (Trade) ended on 2023-12-31, and gives no lasting right.

      """
    expect deliver_on("2024-01-01") == CommandResult { stdout: "{expected}\n" }
    expect read_file("out/acme/statements/0003-2024-01-01.txt") == expected
    expect tree() == ["tax/notes.txt=mine", "tax/vat.txt=vat-2"]
    expect not has_folder("acme/tree/trade")
    expect files_in("out/acme/work").is_empty()

    withdraw("vat-2")
    expect deliver_on("2024-01-02").stdout.contains("Edition 2 was withdrawn by the publisher.")
    expect tree() == ["tax/notes.txt=mine", "tax/vat.txt=vat-1"]
  })
}

test "a file that the customer has written in stays, with a clean copy beside it" with scenarios {
  with_tool(() => {
    expect deliver_on("2023-06-01").exit_code == 0
    write_file("out/acme/tree/tax/vat.txt", "VAT-3")
    expect deliver_on("2023-06-02").exit_code == 0
    expect tree()
      == ["tax/vat.clean-copy-1.txt=vat-3", "tax/vat.txt=VAT-3", "trade/duty.txt=duty-1"]

    withdraw("vat-3")
    for _ in 0..2 {
      result = deliver_on("2024-01-01")
      expect result.exit_code == 1
      expect result.stdout.contains("withdrawn by the publisher. You've changed this file")
      expect tree() == ["tax/vat.clean-copy-1.txt=vat-2", "tax/vat.txt=VAT-3"]
    }

    remove_file("out/acme/tree/tax/vat.txt")
    expect deliver_on("2024-01-02").exit_code == 0
    expect tree() == ["tax/vat.txt=vat-2"]
  })
}

test "a corrected file is reissued, and a dropped customer who's named loses all" with scenarios {
  with_tool(() => {
    expect deliver_on("2022-06-01").exit_code == 0
    write_file("catalog/vat-2", "corrected")
    expect deliver_on("2022-06-01").stdout.contains("reissued edition 2")
    expect tree() == ["tax/vat.txt=corrected"]

    write_file("catalog/licenses.csv", "license,customer,package,start,end,terms\n")
    expect run_command("deliver catalog out --on 2022-06-01 --customer acme").stdout
      .contains("None of your licenses covers this document.")
    expect tree().is_empty()
  })
}

test "a document that's dropped from the catalog is removed" with scenarios {
  with_tool(() => {
    expect deliver_on("2023-06-01").exit_code == 0
    for name in ["catalog/editions.csv", "catalog/packages.csv"] {
      rows = (read_file(name) else panic("it's written")).lines()
      write_file(name, rows.filter(row => not row.contains("duty")).join("\n"))
    }

    expect deliver_on("2023-06-01").stdout.contains("Edition 1 is no longer in the catalog.")
    expect tree() == ["tax/vat.txt=vat-3"]
  })
}

test "a spare copy stays if the document can't go back to its own path" with scenarios {
  with_tool(() => {
    write_file("out/acme/tree/tax/vat.txt", "notes")
    expect deliver_on("2022-06-01").exit_code == 0
    remove_file("out/acme/tree/tax/vat.txt")

    main_host().edit_disk(disk => disk.denied = ["out/acme/work/0"])
    expect deliver_on("2022-06-01").stdout.contains("Should have added edition 2, but couldn't")
    expect tree() == ["tax/vat.clean-copy-1.txt=vat-2"]
  })
}

test "a disk that can't exchange two files keeps the old edition, and says so" with scenarios {
  before_lapse(() => {
    main_host().edit_disk(disk => disk.supports_swaps = false)
    expect run_command(lapse).exit_code == 1
    expect tree() == ["tax/notes.txt=mine", "tax/vat.txt=vat-3", "wills/trusts.txt=trusts-1"]
    expect times_stated("tax/vat.txt: rolled back") == 0
    expect times_stated("Should have rolled back") == 1
  })
}

test "a change that a read-only folder refuses is blamed on its path in the tree" with scenarios {
  before_lapse(() => {
    write_file("out/acme/tree/wills/notes.txt", "mine")
    path = each("tax/vat.txt", "wills/trusts.txt", "trade/duty.txt")
    set_mode("acme/tree/{path.cut('/').0}", 0o555)
    result = run_command(lapse)
    expect result.exit_code == 1
    expect result.stdout.contains("but couldn't: out/acme/tree/{path}: access is denied\n")
  })
}
