// A run is killed before each of its file operations in turn, and the next one has to recover.
import io
import json
import server/scenarios { main_host, power_loss, read_file, remove_file, run_command, write_file }
import ./ledger { Ledger, Run }
import ./pausing { kill_anywhere }
import ./publisher { add_row, files_in, withdraw }
import ./samples { day }
import ./scenes {
  back_up_ledger, before_lapse, cut_short_with_notes_in_slots, empty_work, has_folder, lapse,
  ledger_path, times_stated, tree,
}

// The customer saves a file that they had open as the killed run took it out of the tree. Returns
// false if it hadn't been taken out, or the run had gone on to find it closed.
fn write_in_taken_file(edition: Str) -> Bool {
  if files_in("out/acme/statements").size > 1 { return false }
  file =
    files_in("out/acme/work").first_where(file => file.ends_with("={edition}")) else return false
  write_file("out/acme/work/{file.cut('=').0}", "notes")
  true
}

fn count_notes(files: [Text]) -> Int { files.count(file => file.ends_with("=notes")) }

type LedgerFate = kept | lost | restored | restored_from_mid_run

fn LedgerFate.befall(self, backup: Str) {
  match self {
    :kept => {}
    :lost => remove_file(ledger_path)
    :restored => write_file(ledger_path, backup)
    :restored_from_mid_run => {
      unsettled = Run { date: day("2023-06-01"), changes: [] }
      write_file(ledger_path, json.encode(Ledger { ..json.decode<Ledger>(backup), unsettled }))
    }
  }
}

test "notes that were taken out are kept, whatever becomes of the ledger" with scenarios {
  set_time_limit(120s)
  before_lapse(() => {
    backup = back_up_ledger()
    if not kill_anywhere(lapse) or not write_in_taken_file(each("vat-3", "duty-1")) { return }
    fate = each(LedgerFate.all)
    fate.befall(backup)

    planned = run_command("plan catalog out --on 2024-01-01")
    result = run_command(lapse)
    expect planned.stderr == result.stderr
    if fate is :kept {
      expect result.stderr == "" and count_notes(tree()) == 1
      return
    }

    expect result.exit_code == 1 and result.stderr.ends_with("Move them out first.\n")
    expect count_notes(files_in("out/acme/work")) == 1

    empty_work()
    expect run_command(lapse).stderr == ""
  })
}

test "the new name of notes that were put back is stated, wherever that run is killed"
    with scenarios {
  set_time_limit(120s)
  before_lapse(() => {
    cut_short_with_notes_in_slots()
    write_file("out/acme/tree/tax/vat.txt", "newer notes")
    if not kill_anywhere(lapse) { return }

    _ = run_command(lapse)
    expect read_file("out/acme/tree/tax/vat.yours-1.txt") == "vat notes"
    expect times_stated("Your version is at tax/vat.yours-1.txt.") == 1
  })
}

test "whatever fails, notes go back once, and any new name is stated truly" with scenarios {
  set_time_limit(120s)
  before_lapse(() => {
    cut_short_with_notes_in_slots()
    (stem, notes) = each(("tax/vat", "vat notes"), ("trade/duty", "duty notes"))
    write_file("out/acme/tree/{stem}.txt", "newer notes")
    write_file("out/acme/tree/{stem}.yours-1.txt", "older notes")
    _ = simulate(() => run_command(lapse))
    power_loss()

    // The notes' own name may be free again by the next run.
    if each(false, true) { remove_file("out/acme/tree/{stem}.txt") }
    expect run_command(lapse).stderr == ""

    paths = tree().filter_map(file => file.strip_suffix("={notes}").map(path => "{path}"))
    expect paths == ["{stem}.txt"] or paths == ["{stem}.yours-2.txt"]
    renamings = if paths == ["{stem}.txt"] { 0 } else { 1 }
    expect times_stated("Your version is at {stem}.yours-") == renamings
    expect times_stated("Your version is at {stem}.yours-2.txt.") == renamings
  })
}

test "a killed run leaves no folder for a document that never arrives" with scenarios {
  set_time_limit(120s)
  before_lapse(() => {
    if not kill_anywhere(lapse) { return }
    withdraw("trusts-1")
    expect run_command(lapse).exit_code == 0
    expect not has_folder("acme/tree/wills")
  })
}

test "whatever fails, a tree ends with only its files' folders and the customer's own"
    with scenarios {
  set_time_limit(120s)
  before_lapse(() => {
    main_host().run_function(() => io.make_folders("out/acme/tree/mine"))
    add_row("editions.csv", "mine/forms/new/gift.txt,1,2021-03-01,valid,gift-1")
    add_row("packages.csv", "Wills,mine/forms/new/gift.txt,,")
    write_file("catalog/gift-1", "gift-1")
    first = simulate(() => run_command(lapse))
    power_loss()

    had_arrived = tree().has("mine/forms/new/gift.txt=gift-1")
    withdraw("gift-1")
    expect run_command(lapse).exit_code == 0
    expect has_folder("acme/tree/tax") and has_folder("acme/tree/wills")
    expect not has_folder("acme/tree/trade")
      or first.stdout.contains("trade: NEEDS ATTENTION\n  It couldn't be tidied")
    expect not has_folder("acme/tree/mine/forms")

    // Any folder goes when a document's removal empties it.
    expect has_folder("acme/tree/mine") == not had_arrived
  })
}
