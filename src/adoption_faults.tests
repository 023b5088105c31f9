// An adoption is cut short, meets a failing disk, or has others act while it runs.
import file_details
import io
import json
import sim
import server/scenarios {
  check_concurrent, main_host, power_loss, read_file, remove_file, run_command, write_file,
}
import ./ledger { Ledger }
import ./pausing { kill_anywhere, kill_at, pause_anywhere }
import ./publisher { files_in }
import ./scenes {
  adopted, back_up_ledger, deliver_on, lapse, ledger_path, times_stated, tree, with_tool,
}

const adopt = "adopt catalog out --on 2023-06-01"
const copies: List<Text> = ["tax/vat.txt=vat-3", "trade/duty.txt=duty-1"]

type Past = never_served | ledger_lost | ledger_restored

// Leaves two files to adopt.
fn with_copies(past: Past, scene: fn()) {
  with_tool(() => {
    if past is :never_served {
      write_file("out/acme/tree/tax/vat.txt", "vat-3")
      write_file("out/acme/tree/trade/duty.txt", "duty-1")
    } else {
      expect deliver_on("2022-06-01").exit_code == 0
      backup = back_up_ledger()
      expect deliver_on("2023-06-01").exit_code == 0

      // Those were long ago, so no power cut brings back the slots that they cleared.
      main_host().run_function(() => io.sync_tree("out"))
      if past is :ledger_lost { remove_file(ledger_path) } else { write_file(ledger_path, backup) }
    }

    scene()
  })
}

fn recorded_edition(path: Str) -> Int? {
  json.decode<Ledger>(try read_file(ledger_path)).files.get(path)?.edition
}

fn are_adopted() -> (Bool, Bool) {
  (recorded_edition("tax/vat.txt") == 3, recorded_edition("trade/duty.txt") == 1)
}

fn expect_adoptions_stated(times: Int) {
  expect times_stated(adopted("tax/vat.txt", 3)) == times
  expect times_stated(adopted("trade/duty.txt", 1)) == times
  numbers = files_in("out/acme/statements").filter_map(file => file.cut('-').0.to_int())
  expect numbers == List.filled_by(numbers.size, at => at + 1)
}

test "wherever adopt is killed, it adopts all or none, and the next run states them"
    with scenarios {
  set_time_limit(120s)
  with_copies(each(Past.all), () => {
    if not kill_anywhere(adopt) { return }
    (has_vat, has_duty) = are_adopted()
    expect has_vat == has_duty and tree() == copies

    if each(true, false) {
      expect run_command("adopt catalog out --on 2023-06-02").exit_code == 0
      expect_adoptions_stated(1)
      expect times_stated("for acme, 2023-06-02") == if has_vat { 0 } else { 1 }
    } else {
      before = files_in("out")
      expect run_command("plan catalog out --on 2023-06-02").stdout.is_empty() == has_vat
      expect files_in("out") == before
      expect run_command(lapse).stderr == ""
      expect_adoptions_stated(if has_vat { 1 } else { 0 })
      expect (tree() == ["tax/vat.txt=vat-2"]) == has_vat
    }
  })
}

test "wherever adopt is killed, restoring its ledger after a delivery states each adoption once"
    with scenarios {
  set_time_limit(120s)
  with_copies(:never_served, () => {
    if not kill_anywhere(adopt) { return }
    backup = read_file(ledger_path) else return
    if each(true, false) { remove_file(ledger_path) }

    // A killed save leaves a hidden draft, which isn't a statement.
    for file in files_in("out/acme/statements") {
      if file.starts_with(".") { remove_file("out/acme/statements/{file.cut('=').0}") }
    }

    date = each("2023-06-01", "2023-06-02")
    expect deliver_on(date).exit_code == 0

    for _ in 0..2 {
      write_file(ledger_path, backup)
      expect deliver_on(date).exit_code == 0
      expect_adoptions_stated(1)
    }
  })
}

test "whatever fails, the tree stays as it is and each adoption is stated once" with scenarios {
  set_time_limit(120s)
  with_copies(each(Past.all), () => {
    first = simulate(() => run_command(adopt))
    power_loss()
    expect tree() == copies
    if first.exit_code == 0 { expect_adoptions_stated(1) }

    // Only a document that's reported is left out from the others.
    (has_vat, has_duty) = are_adopted()
    if has_vat != has_duty { expect first.exit_code != 0 }
    expect run_command(adopt).exit_code == 0
    power_loss()
    expect_adoptions_stated(1)
    expect are_adopted() == (true, true) and tree() == copies
  })
}

test "whatever fails as an owed statement is saved, it's saved once" with scenarios {
  set_time_limit(120s)
  with_copies(:never_served, () => {
    // The last of these is killed with its ledger in place, but not yet synced.
    var operation = 0
    while read_file(ledger_path) is none {
      operation += 1
      expect kill_at(operation, adopt)
    }

    expect files_in("out/acme/statements").is_empty()
    next = each(adopt, "deliver catalog out --on 2023-06-01")
    _ = simulate(() => run_command(next))
    power_loss()

    // On another day, a second statement of the same files would get a name of its own.
    expect run_command("adopt catalog out --on 2023-06-02").exit_code == 0
    expect_adoptions_stated(1)
  })
}

test "whatever fails, a file isn't recorded as a worse edition with the same bytes" with scenarios {
  with_copies(:never_served, () => {
    for file in ["vat-1", "vat-2"] { write_file("catalog/{file}", "vat-3") }
    result = simulate(() => run_command("adopt catalog out --on 2024-01-01"))
    edition = recorded_edition("tax/vat.txt")
    expect edition == 2 or (edition is none and result.exit_code != 0)
  })
}

test "adopt and another run at once act as if one came after the other" with scenarios {
  set_time_limit(120s)
  with_copies(:never_served, () => {
    check_concurrent(adopt, each(adopt, lapse, "plan catalog out --adopt --on 2024-01-01"))
  })
}

// Runs `adopt`, and calls `meddle` with the deliveries partway. Returns the tree as that left it,
// or none if the run ended first.
fn during_adopt(meddle: concurrent fn(io.Folder) fails io.Error) -> List<Text>? {
  (result, left) = pause_anywhere(adopt, () => {
    main_host().run_function(() => meddle(io.Folder.open_to_edit("out")))
    tree()
  })

  expect result.exit_code == 0
  left
}

test "a note that's saved at any point in an adoption is kept" with scenarios {
  with_copies(:never_served, () => {
    notes = each("DUTY-1", "duty-1, and more")
    left = during_adopt(_ => write_file("out/acme/tree/trade/duty.txt", notes)) else return
    expect tree() == left
    _ = run_command(lapse)
    expect tree() == ["tax/vat.txt=vat-2", "trade/duty.txt={notes}"]
  })
}

test "what's swapped for a link at any point in an adoption leads nowhere" with scenarios {
  with_copies(:never_served, () => {
    write_file("out/acme/tree/tax/vat.txt", "notes")
    write_file("out/bait/tax/vat.txt", "vat-3")
    (path, target) = each(("tax", "../../bait/tax"), ("tax/vat.txt", "../../../bait/tax/vat.txt"))
    _ = during_adopt(top => {
      top.rename("acme/tree/{path}", "acme/tree/moved")
      file_details.make_symlink_below(top, "acme/tree/{path}", target)
    }) else return

    expect are_adopted() == (false, true)
  })
}
