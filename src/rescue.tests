// Notes that a run took out of the tree are kept, and go back.
import json
import server/scenarios {
  CommandResult, power_loss, read_file, remove_file, run_command, write_file,
}
import ./pausing { kill_anywhere }
import ./publisher { add_row, files_in }
import ./samples { day }
import ./scenes {
  back_up_ledger, before_lapse, cut_short_with_notes_in_slots, empty_work, lapse, ledger_path,
  set_mode, times_stated, tree,
}

test "notes that a killed run took out go back, whatever else fails" with scenarios {
  before_lapse(() => {
    cut_short_with_notes_in_slots()
    expect run_command("plan catalog out").stdout.contains("A delivery was cut short.")
    _ = simulate(() => run_command(lapse))
    expect run_command(lapse).exit_code == 1
    expect tree() == [
      "tax/notes.txt=mine",
      "tax/vat.clean-copy-1.txt=vat-2",
      "tax/vat.txt=vat notes",
      "trade/duty.txt=duty notes",
      "wills/trusts.txt=trusts-1",
    ]
  })
}

test "notes that can't go back are kept until they can, and hold up no other customer"
    with scenarios {
  before_lapse(() => {
    cut_short_with_notes_in_slots()
    add_row("licenses.csv", "D,baker,Wills,2024-01-01,,temporary")
    set_mode("acme/tree/trade", each(0, 0o555))
    for _ in 0..2 {
      result = run_command(lapse)
      expect result.exit_code == 1
      expect result.stderr == "holdings: acme: out/acme/tree/trade/duty.txt: access is denied\n"
      expect read_file("out/acme/work/1") == "duty notes"
      expect files_in("out/baker/tree") == ["wills/trusts.txt=trusts-1"]
    }

    set_mode("acme/tree/trade", 0o755)
    expect run_command(lapse).stderr == ""
    expect read_file("out/acme/tree/tax/vat.txt") == "vat notes"
    expect read_file("out/acme/tree/trade/duty.txt") == "duty notes"
  })
}

test "notes whose name has been taken meanwhile go back beside it" with scenarios {
  before_lapse(() => {
    cut_short_with_notes_in_slots()
    write_file("out/acme/tree/tax/vat.txt", "newer notes")
    expect run_command(lapse).stdout.contains("Your version is at tax/vat.yours-1.txt.")
    expect read_file("out/acme/tree/tax/vat.txt") == "newer notes"
    expect read_file("out/acme/tree/tax/vat.yours-1.txt") == "vat notes"
    expect times_stated("Your version is at tax/vat.yours-1.txt.") == 1
  })
}

test "notes that were taken out aren't cleared away because the ledger is lost" with scenarios {
  before_lapse(() => {
    cut_short_with_notes_in_slots()
    remove_file(ledger_path)
    for _ in 0..2 {
      expect run_command(lapse) == CommandResult {
        exit_code: 1,
        stderr: "holdings: acme: out/acme/ledger.json is missing, and out/acme/work has files that may be the customer's. Move them out first.\n",
      }

      expect files_in("out/acme/work") == ["0=vat notes", "1=duty notes"]
    }
  })
}

// The customer saves a file that they had open as the killed run took it out of the tree. Returns
// false if it hadn't been taken out, or the run had gone on to find it closed.
fn write_in_taken_file(edition: Str) -> Bool {
  if files_in("out/acme/statements").size > 1 { return false }
  file =
    files_in("out/acme/work").first_where(file => file.ends_with("={edition}")) else return false
  write_file("out/acme/work/{file.cut('=').0}", "notes")
  true
}

fn count_notes(files: [Text]) -> Int { files.count(file => file.ends_with("=notes")) }

type LedgerFate = kept | lost | restored | restored_from_mid_run

fn LedgerFate.befall(self, backup: Str) {
  match self {
    :kept => {}
    :lost => remove_file(ledger_path)
    :restored => write_file(ledger_path, backup)
    :restored_from_mid_run => {
      unsettled = Run { date: day("2023-06-01"), changes: [] }
      write_file(ledger_path, json.encode(Ledger { ..json.decode<Ledger>(backup), unsettled }))
    }
  }
}

test "notes that were taken out are kept, whatever becomes of the ledger" with scenarios {
  set_time_limit(120s)
  before_lapse(() => {
    backup = back_up_ledger()
    if not kill_anywhere(lapse) or not write_in_taken_file(each("vat-3", "duty-1")) { return }
    fate = each(LedgerFate.all)
    fate.befall(backup)

    planned = run_command("plan catalog out --on 2024-01-01")
    result = run_command(lapse)
    expect planned.stderr == result.stderr
    if fate is :kept {
      expect result.stderr == "" and count_notes(tree()) == 1
      return
    }

    expect result.exit_code == 1 and result.stderr.ends_with("Move them out first.\n")
    expect count_notes(files_in("out/acme/work")) == 1

    empty_work()
    expect run_command(lapse).stderr == ""
  })
}

test "the new name of notes that were put back is stated, wherever that run is killed"
    with scenarios {
  set_time_limit(120s)
  before_lapse(() => {
    cut_short_with_notes_in_slots()
    write_file("out/acme/tree/tax/vat.txt", "newer notes")
    if not kill_anywhere(lapse) { return }

    _ = run_command(lapse)
    expect read_file("out/acme/tree/tax/vat.yours-1.txt") == "vat notes"
    expect times_stated("Your version is at tax/vat.yours-1.txt.") == 1
  })
}

test "whatever fails, notes go back once, and any new name is stated truly" with scenarios {
  set_time_limit(120s)
  before_lapse(() => {
    cut_short_with_notes_in_slots()
    (stem, notes) = each(("tax/vat", "vat notes"), ("trade/duty", "duty notes"))
    write_file("out/acme/tree/{stem}.txt", "newer notes")
    write_file("out/acme/tree/{stem}.yours-1.txt", "older notes")
    _ = simulate(() => run_command(lapse))
    power_loss()

    // The notes' own name may be free again by the next run.
    if each(false, true) { remove_file("out/acme/tree/{stem}.txt") }
    expect run_command(lapse).stderr == ""

    paths = tree().filter_map(file => file.strip_suffix("={notes}").map(path => "{path}"))
    expect paths == ["{stem}.txt"] or paths == ["{stem}.yours-2.txt"]
    renamings = if paths == ["{stem}.txt"] { 0 } else { 1 }
    expect times_stated("Your version is at {stem}.yours-") == renamings
    expect times_stated("Your version is at {stem}.yours-2.txt.") == renamings
  })
}
