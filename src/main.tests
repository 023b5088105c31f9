// These tests run the real main on a simulated machine.
import sim
import server/scenarios {
  CommandResult, check_concurrent, main_host, move_clock, power_loss, read_file, remove_file,
  run_command, start_command, wait, write_file,
}
import ./pausing { pause_anywhere }
import ./publisher { add_row, files_in, withdraw }
import ./samples { day }
import ./scenes {
  after_lapse, before_lapse, cut_short_with_notes_in_slots, deliver_on, expect_lapse_stated_once,
  has_folder, lapse, ledger_path, refused, set_free_bytes, set_mode, times_stated, tree, with_tool,
  with_worked_example,
}

test "rights lists what each customer may hold, and why" with scenarios {
  with_tool(() => {
    add_row("licenses.csv", "C,baker,Tax,2023-01-01,,temporary")
    withdraw("vat-3")
    expect run_command("rights catalog --on 2023-06-01") == CommandResult {
      stdout: """
        acme: tax/vat.txt: Edition 2 is the newest that you may hold: license B (Trade) is in force.
        acme: trade/duty.txt: Edition 1 is the newest that you may hold: license B (Trade) is in force.
        baker: tax/vat.txt: Edition 2 is the newest that you may hold: license C (Tax) is in force.

        """,
    }

    expect run_command("rights catalog --on 2020-01-01") == CommandResult {}
    expect run_command("rights catalog --customer baker").stdout
      == "baker: tax/vat.txt: Edition 2 is the newest that you may hold: license C (Tax) is in force.\n"
  })
}

test "among renewals, the first license in force is named, or else the first that keeps it"
    with scenarios {
  with_worked_example(() => {
    write_file(
      "cat/licenses.csv",
      """
        license,customer,package,start,end,terms
        A-26,acme,Tax,2026-01-01,2026-12-31,temporary
        A-24,acme,Trade,2024-01-01,2024-12-31,lasting
        A-25,acme,Tax,2025-01-01,2025-12-31,lasting
        A-25b,acme,Trade,2025-01-01,2025-12-31,lasting
        B-24,baker,Trade,2024-01-01,2024-08-31,lasting
        B-25,baker,Trade,2024-09-02,2025-02-28,lasting
        B-26,baker,Trade,2025-03-02,2026-02-28,lasting
        C-25,clark,Trade,2025-01-01,2025-12-31,lasting
        C-26,clark,Trade,2026-01-01,2026-12-31,lasting
        C-27,clark,Trade,2027-01-01,2027-12-31,lasting

        """,
    )

    expect run_command("rights cat --on 2027-06-01") == CommandResult {
      stdout: """
        acme: tax/vat.txt: Edition 2 is the newest that you may keep: it was published on 2025-03-01, under your lasting license A-25 (Tax).
        acme: trade/duty.txt: Edition 1 is the newest that you may keep: it was published on 2024-09-01, under your lasting license A-24 (Trade).
        baker: tax/vat.txt: Edition 1 is the newest that you may keep: it was published on 2024-03-01, under your lasting license B-24 (Trade).
        clark: tax/vat.txt: Edition 3 is the newest that you may hold: license C-27 (Trade) is in force.
        clark: trade/duty.txt: Edition 1 is the newest that you may hold: license C-27 (Trade) is in force.

        """,
    }
  })
}

test "bad input is refused with exit code 2" with scenarios {
  with_tool(() => {
    expect run_command("rights catalog --on soon").exit_code == 2
    expect run_command("rights catalog --customer x") == refused("there's no customer called x")
    add_row("licenses.csv", "C,baker,Txa,2023-01-01,,temporary")
    expect run_command("rights catalog")
      == refused("licenses.csv: line 4: Txa isn't in packages.csv")
    remove_file("catalog/licenses.csv")
    expect run_command("rights catalog") == refused("catalog/licenses.csv: no such file or folder")
  })
}

test "a catalog whose revision was saved over the last one is refused, and changes no tree"
    with scenarios {
  before_lapse(() => {
    add_row("editions.csv", "tax/vat.txt,4,2024-01-01,valid,vat-2")
    write_file("catalog/vat-2", "vat-4")
    before = files_in("out")
    command = each("rights catalog", "plan catalog out", "deliver catalog out", "adopt catalog out")
    expect run_command("{command} --on 2024-01-01")
      == refused("editions.csv: vat-2 is the file of both editions 2 and 4 of tax/vat.txt")
    expect files_in("out") == before
  })
}

test "plan shows the changes, and makes none" with scenarios {
  with_tool(() => {
    write_file("out/acme/tree/tax/vat.txt", "my notes")
    expect run_command("plan catalog out --on 2023-06-01") == CommandResult {
      stdout: """
        Plan for acme, 2023-06-01
        tax/vat.clean-copy-1.txt: added edition 3
          Edition 3 is the newest that you may hold: license B (Trade) is in force.
          This is a clean copy. Your own file at tax/vat.txt was left alone.
        trade/duty.txt: added edition 1
          Edition 1 is the newest that you may hold: license B (Trade) is in force.


        """,
    }

    expect read_file("out/acme/tree/trade/duty.txt") is none
    expect run_command("plan catalog typo") == refused("typo: no such file or folder")
  })
}

test "a missing edition or a damaged ledger holds up nothing else" with scenarios {
  with_tool(() => {
    add_row("licenses.csv", "C,baker,Trade,2023-01-01,,temporary")
    write_file(ledger_path, "[]")
    remove_file("catalog/vat-3")
    result = run_command("plan catalog out --on 2023-06-01")
    expect result.exit_code == 1
    expect result.stderr.starts_with("holdings: acme: out/acme/ledger.json is damaged")
    expect result.stdout == """
      Plan for baker, 2023-06-01
      trade/duty.txt: added edition 1
        Edition 1 is the newest that you may hold: license C (Trade) is in force.
      tax/vat.txt: NEEDS ATTENTION
        It couldn't be checked: catalog/vat-3: no such file or folder


      """
  })
}

test "a tree follows its licenses, and a statement explains each change" with scenarios {
  with_tool(() => {
    expect deliver_on("2022-06-01").exit_code == 0
    expect tree() == ["tax/vat.txt=vat-2"]
    write_file("out/acme/tree/tax/notes.txt", "mine")

    expect deliver_on("2023-06-01").stdout.contains("updated from edition 2 to edition 3")
    expect tree() == ["tax/notes.txt=mine", "tax/vat.txt=vat-3", "trade/duty.txt=duty-1"]
    expect deliver_on("2023-12-31") == CommandResult {}

    expected = """
      Statement 3 for acme, 2024-01-01
      tax/vat.txt: rolled back from edition 3 to edition 2
        Edition 3, of 2023-03-01, is no longer allowed: license A (Tax) ended on 2022-12-31, and keeps only what was published under it; license B (Trade) ended on 2023-12-31, and gives no lasting right.
        Edition 2 is the newest that you may keep: it was published on 2022-03-01, under your lasting license A (Tax).
      trade/duty.txt: removed edition 1
        Edition 1, of 2021-03-01, is no longer allowed: license B (Trade) ended on 2023-12-31, and gives no lasting right.

      """
    expect deliver_on("2024-01-01") == CommandResult { stdout: "{expected}\n" }
    expect read_file("out/acme/statements/0003-2024-01-01.txt") == expected
    expect tree() == ["tax/notes.txt=mine", "tax/vat.txt=vat-2"]
    expect not has_folder("acme/tree/trade")
    expect files_in("out/acme/work").is_empty()

    withdraw("vat-2")
    expect deliver_on("2024-01-02").stdout.contains("Edition 2 was withdrawn by the publisher.")
    expect tree() == ["tax/notes.txt=mine", "tax/vat.txt=vat-1"]
  })
}

test "a file that the customer has written in stays, with a clean copy beside it" with scenarios {
  with_tool(() => {
    expect deliver_on("2023-06-01").exit_code == 0
    write_file("out/acme/tree/tax/vat.txt", "VAT-3")
    expect deliver_on("2023-06-02").exit_code == 0
    expect tree()
      == ["tax/vat.clean-copy-1.txt=vat-3", "tax/vat.txt=VAT-3", "trade/duty.txt=duty-1"]

    withdraw("vat-3")
    for _ in 0..2 {
      result = deliver_on("2024-01-01")
      expect result.exit_code == 1
      expect result.stdout.contains("withdrawn by the publisher. You've changed this file")
      expect tree() == ["tax/vat.clean-copy-1.txt=vat-2", "tax/vat.txt=VAT-3"]
    }

    remove_file("out/acme/tree/tax/vat.txt")
    expect deliver_on("2024-01-02").exit_code == 0
    expect tree() == ["tax/vat.txt=vat-2"]
  })
}

test "a corrected file is reissued, and a dropped customer who's named loses all" with scenarios {
  with_tool(() => {
    expect deliver_on("2022-06-01").exit_code == 0
    write_file("catalog/vat-2", "corrected")
    expect deliver_on("2022-06-01").stdout.contains("reissued edition 2")
    expect tree() == ["tax/vat.txt=corrected"]

    write_file("catalog/licenses.csv", "license,customer,package,start,end,terms\n")
    expect run_command("deliver catalog out --on 2022-06-01 --customer acme").stdout
      .contains("None of your licenses covers this document.")
    expect tree().is_empty()
  })
}

test "a document that's dropped from the catalog is removed" with scenarios {
  with_tool(() => {
    expect deliver_on("2023-06-01").exit_code == 0
    for name in ["catalog/editions.csv", "catalog/packages.csv"] {
      rows = (read_file(name) else panic("it's written")).lines()
      write_file(name, rows.filter(row => not row.contains("duty")).join("\n"))
    }

    expect deliver_on("2023-06-01").stdout.contains("Edition 1 is no longer in the catalog.")
    expect tree() == ["tax/vat.txt=vat-3"]
  })
}

test "a disk that can't exchange two files keeps the old edition, and says so" with scenarios {
  before_lapse(() => {
    main_host().edit_disk(disk => disk.supports_swaps = false)
    expect run_command(lapse).exit_code == 1
    expect tree() == ["tax/notes.txt=mine", "tax/vat.txt=vat-3", "wills/trusts.txt=trusts-1"]
    expect times_stated("tax/vat.txt: rolled back") == 0
    expect times_stated("Should have rolled back") == 1
  })
}

test "a run for one customer leaves the others alone, even if they're due a change" with scenarios {
  with_tool(() => {
    add_row("licenses.csv", "C,acme-east,Trade,2023-01-01,2023-12-31,temporary")
    expect deliver_on("2023-06-01").exit_code == 0
    add_row("licenses.csv", "D,baker,Trade,2024-01-01,,temporary")
    before = files_in("out/acme-east")

    expect run_command("{lapse} --customer acme").exit_code == 0
    expect tree() == ["tax/vat.txt=vat-2"]
    expect files_in("out/acme-east") == before
    expect not has_folder("baker")

    expect run_command("{lapse} --customer {each("acm", "../out/acme")}").exit_code == 2
    expect files_in("out/acme-east") == before
  })
}

// Sets the clock to 30 s before the end of 1 March 2027, in a zone that's this far ahead of UTC.
fn approach_midnight(offset: Duration) {
  move_clock(day("2027-03-02").start_of_day() - offset - 30s - Clock.now())
}

const last_day = "C,acme,Trade,2027-01-01,2027-03-01,temporary"

test "without --on, a license runs until local midnight" with scenarios {
  (rule, offset) = each(("UTC", 0h), ("JST-9", 9h), ("PST8", -8h), ("IST-5:30", 330m))
  with_tool(() => {
    add_row("licenses.csv", last_day)
    approach_midnight(offset)
    command = "TZ={rule} deliver catalog out"
    expect run_command(command).stdout.starts_with("Statement 1 for acme, 2027-03-01\n")
    expect tree() == ["tax/vat.txt=vat-3", "trade/duty.txt=duty-1"]

    wait(1m)
    expect run_command(command).stdout.starts_with("Statement 2 for acme, 2027-03-02\n")
    expect tree() == ["tax/vat.txt=vat-2"]
  })
}

test "a run that waits for its turn goes by the date and the catalog as they are then"
    with scenarios {
  with_tool(() => {
    add_row("licenses.csv", last_day)
    approach_midnight(0h)
    waiting = main_host().run_function(() => {
      _lock = io.Folder.open_to_edit("out").lock()
      process = start_command("deliver catalog out")
      wait(1m)
      withdraw("vat-2")
      process
    })

    expect waiting.wait_for_exit(1m) == 0
    expect tree() == ["tax/vat.txt=vat-1"]
  })
}

test "an unknown time zone changes nothing" with scenarios {
  with_tool(() => {
    expect run_command("TZ=Europe/Atlantis deliver catalog out").exit_code == 2
    expect files_in("out/acme").is_empty()
  })
}

test "whatever fails, files stay whole and each change is stated once" with scenarios {
  before_lapse(() => {
    first = simulate(() => run_command(lapse))
    power_loss()
    if first.exit_code == 0 { expect tree() == after_lapse }
    expect read_file("out/acme/tree/tax/vat.txt") is some("vat-2" | "vat-3")
    expect read_file("out/acme/tree/wills/trusts.txt") is none | some("trusts-1")

    expect run_command(lapse).exit_code == 0
    power_loss()
    expect tree() == after_lapse
    expect_lapse_stated_once()
  })
}

test "an edition that's withdrawn after a run was cut short isn't delivered" with scenarios {
  before_lapse(() => {
    _ = simulate(() => run_command(lapse))
    had_arrived = read_file("out/acme/tree/wills/trusts.txt") is not none
    withdraw("trusts-1")
    withdraw("vat-2")
    expect run_command(lapse).exit_code == 0
    power_loss()
    expect tree() == ["tax/notes.txt=mine", "tax/vat.txt=vat-1"]
    expect times_stated("wills/trusts.txt: added") == if had_arrived { 1 } else { 0 }
    expect times_stated("wills/trusts.txt: removed") == if had_arrived { 1 } else { 0 }
  })
}

test "a full disk leaves the tree as it was, and no space taken" with scenarios {
  before_lapse(() => {
    before = tree()
    set_free_bytes(100)
    expect run_command(lapse).exit_code == 1
    expect tree() == before
    expect files_in("out/acme/work").is_empty()
  })
}

test "a note that's saved at any point in a run is kept" with scenarios {
  set_time_limit(120s)
  before_lapse(() => {
    path = each("tax/vat.txt", "trade/duty.txt", "wills/trusts.txt")
    (_, saved) = pause_anywhere(lapse, () => write_file("out/acme/tree/{path}", "notes"))
    if saved is none { return }
    expect read_file("out/acme/tree/{path}") == "notes"

    _ = run_command(lapse)
    expect read_file("out/acme/tree/{path}") == "notes"
    expect tree().map(file => file.cut('=').1 else "").sorted()
      == ["mine", "notes", "trusts-1", "vat-2"]
  })
}

test "two runs at once act as if one came after the other" with scenarios {
  set_time_limit(120s)
  before_lapse(() => {
    check_concurrent(lapse, each(lapse, "plan catalog out --on 2024-01-01"))
  })
}

test "notes that a killed run took out go back, whatever else fails" with scenarios {
  before_lapse(() => {
    cut_short_with_notes_in_slots()
    expect run_command("plan catalog out").stdout.contains("A delivery was cut short.")
    _ = simulate(() => run_command(lapse))
    expect run_command(lapse).exit_code == 1
    expect tree() == [
      "tax/notes.txt=mine",
      "tax/vat.clean-copy-1.txt=vat-2",
      "tax/vat.txt=vat notes",
      "trade/duty.txt=duty notes",
      "wills/trusts.txt=trusts-1",
    ]
  })
}

test "a change that a read-only folder refuses is blamed on its path in the tree" with scenarios {
  before_lapse(() => {
    write_file("out/acme/tree/wills/notes.txt", "mine")
    path = each("tax/vat.txt", "wills/trusts.txt", "trade/duty.txt")
    set_mode("acme/tree/{path.cut('/').0}", 0o555)
    result = run_command(lapse)
    expect result.exit_code == 1
    expect result.stdout.contains("but couldn't: out/acme/tree/{path}: access is denied\n")
  })
}

test "notes that can't go back are kept until they can, and hold up no other customer"
    with scenarios {
  before_lapse(() => {
    cut_short_with_notes_in_slots()
    add_row("licenses.csv", "D,baker,Wills,2024-01-01,,temporary")
    set_mode("acme/tree/trade", each(0, 0o555))
    for _ in 0..2 {
      result = run_command(lapse)
      expect result.exit_code == 1
      expect result.stderr == "holdings: acme: out/acme/tree/trade/duty.txt: access is denied\n"
      expect read_file("out/acme/work/1") == "duty notes"
      expect files_in("out/baker/tree") == ["wills/trusts.txt=trusts-1"]
    }

    set_mode("acme/tree/trade", 0o755)
    expect run_command(lapse).stderr == ""
    expect read_file("out/acme/tree/tax/vat.txt") == "vat notes"
    expect read_file("out/acme/tree/trade/duty.txt") == "duty notes"
  })
}

test "a run that was cut short is settled, though the customer has shut its folders since"
    with scenarios {
  before_lapse(() => {
    _ = simulate(only: [:crash], () => run_command(lapse))
    had_rolled_back = read_file("out/acme/tree/tax/vat.txt") == "vat-2"
    set_mode("acme/tree/tax", 0)
    result = run_command(lapse)
    expect result.exit_code == 1 and result.stderr == ""
    expect result.stdout.contains("tax/vat.txt: NEEDS ATTENTION\n  It couldn't be checked")
    expect times_stated("tax/vat.txt: rolled back") == if had_rolled_back { 1 } else { 0 }
    expect times_stated("trade/duty.txt: removed") == 1

    set_mode("acme/tree/tax", 0o755)
    expect run_command(lapse).exit_code == 0
    expect times_stated("tax/vat.txt: rolled back") == 1
  })
}

test "a spare copy stays if the document can't go back to its own path" with scenarios {
  with_tool(() => {
    write_file("out/acme/tree/tax/vat.txt", "notes")
    expect deliver_on("2022-06-01").exit_code == 0
    remove_file("out/acme/tree/tax/vat.txt")

    main_host().edit_disk(disk => disk.denied = ["out/acme/work/0"])
    expect deliver_on("2022-06-01").stdout.contains("Should have added edition 2, but couldn't")
    expect tree() == ["tax/vat.clean-copy-1.txt=vat-2"]
  })
}

test "a closed folder among the deliveries is passed over" with scenarios {
  with_tool(() => {
    write_file("out/lost+found/12", "")
    set_mode("lost+found", 0)
    expect deliver_on("2022-06-01").exit_code == 0
  })
}

test "notes whose name has been taken meanwhile go back beside it" with scenarios {
  before_lapse(() => {
    cut_short_with_notes_in_slots()
    write_file("out/acme/tree/tax/vat.txt", "newer notes")
    expect run_command(lapse).stdout.contains("Your version is at tax/vat.yours-1.txt.")
    expect read_file("out/acme/tree/tax/vat.txt") == "newer notes"
    expect read_file("out/acme/tree/tax/vat.yours-1.txt") == "vat notes"
    expect times_stated("Your version is at tax/vat.yours-1.txt.") == 1
  })
}

test "notes that were taken out aren't cleared away because the ledger is lost" with scenarios {
  before_lapse(() => {
    cut_short_with_notes_in_slots()
    remove_file(ledger_path)
    for _ in 0..2 {
      expect run_command(lapse) == CommandResult {
        exit_code: 1,
        stderr: "holdings: acme: out/acme/ledger.json is missing, and out/acme/work has files that may be the customer's. Move them out first.\n",
      }

      expect files_in("out/acme/work") == ["0=vat notes", "1=duty notes"]
    }
  })
}

test "whatever fails in a first delivery, the next one finishes it" with scenarios {
  with_tool(() => {
    _ = simulate(() => deliver_on("2023-06-01"))
    expect deliver_on("2023-06-01").exit_code == 0
    power_loss()
    expect tree() == ["tax/vat.txt=vat-3", "trade/duty.txt=duty-1"]
    expect times_stated("tax/vat.txt: added") == 1
    expect times_stated("trade/duty.txt: added") == 1
  })
}
