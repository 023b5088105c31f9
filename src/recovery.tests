// A delivery is killed, loses power or meets a failing disk, and the next one has to recover.
import io
import server/scenarios { main_host, power_loss, read_file, run_command, write_file }
import ./pausing { kill_anywhere }
import ./publisher { add_row, withdraw }
import ./scenes {
  after_lapse, before_lapse, deliver_on, expect_lapse_stated_once, has_folder, lapse, set_mode,
  times_stated, tree, with_tool,
}

test "a killed run leaves no folder for a document that never arrives" with scenarios {
  set_time_limit(120s)
  before_lapse(() => {
    if not kill_anywhere(lapse) { return }
    withdraw("trusts-1")
    expect run_command(lapse).exit_code == 0
    expect not has_folder("acme/tree/wills")
  })
}

test "whatever fails, a tree ends with only its files' folders and the customer's own"
    with scenarios {
  set_time_limit(120s)
  before_lapse(() => {
    main_host().run_function(() => io.make_folders("out/acme/tree/mine"))
    add_row("editions.csv", "mine/forms/new/gift.txt,1,2021-03-01,valid,gift-1")
    add_row("packages.csv", "Wills,mine/forms/new/gift.txt,,")
    write_file("catalog/gift-1", "gift-1")
    first = simulate(() => run_command(lapse))
    power_loss()

    had_arrived = tree().has("mine/forms/new/gift.txt=gift-1")
    withdraw("gift-1")
    expect run_command(lapse).exit_code == 0
    expect has_folder("acme/tree/tax") and has_folder("acme/tree/wills")
    expect not has_folder("acme/tree/trade")
      or first.stdout.contains("trade: NEEDS ATTENTION\n  It couldn't be tidied")
    expect not has_folder("acme/tree/mine/forms")

    // Any folder goes when a document's removal empties it.
    expect has_folder("acme/tree/mine") == not had_arrived
  })
}

test "whatever fails in a delivery, files stay whole and each change is stated once"
    with scenarios {
  before_lapse(() => {
    first = simulate(() => run_command(lapse))
    power_loss()
    if first.exit_code == 0 { expect tree() == after_lapse }
    expect read_file("out/acme/tree/tax/vat.txt") is some("vat-2" | "vat-3")
    expect read_file("out/acme/tree/wills/trusts.txt") is none | some("trusts-1")

    expect run_command(lapse).exit_code == 0
    power_loss()
    expect tree() == after_lapse
    expect_lapse_stated_once()
  })
}

test "whatever fails in a first delivery, the next one finishes it" with scenarios {
  with_tool(() => {
    _ = simulate(() => deliver_on("2023-06-01"))
    expect deliver_on("2023-06-01").exit_code == 0
    power_loss()
    expect tree() == ["tax/vat.txt=vat-3", "trade/duty.txt=duty-1"]
    expect times_stated("tax/vat.txt: added") == 1
    expect times_stated("trade/duty.txt: added") == 1
  })
}

test "an edition that's withdrawn after a run was cut short isn't delivered" with scenarios {
  before_lapse(() => {
    _ = simulate(() => run_command(lapse))
    had_arrived = read_file("out/acme/tree/wills/trusts.txt") is not none
    withdraw("trusts-1")
    withdraw("vat-2")
    expect run_command(lapse).exit_code == 0
    power_loss()
    expect tree() == ["tax/notes.txt=mine", "tax/vat.txt=vat-1"]
    expect times_stated("wills/trusts.txt: added") == if had_arrived { 1 } else { 0 }
    expect times_stated("wills/trusts.txt: removed") == if had_arrived { 1 } else { 0 }
  })
}

test "a run that was cut short is settled, though the customer has shut its folders since"
    with scenarios {
  before_lapse(() => {
    _ = simulate(only: [:crash], () => run_command(lapse))
    had_rolled_back = read_file("out/acme/tree/tax/vat.txt") == "vat-2"
    set_mode("acme/tree/tax", 0)
    result = run_command(lapse)
    expect result.exit_code == 1 and result.stderr == ""
    expect result.stdout.contains("tax/vat.txt: NEEDS ATTENTION\n  It couldn't be checked")
    expect times_stated("tax/vat.txt: rolled back") == if had_rolled_back { 1 } else { 0 }
    expect times_stated("trade/duty.txt: removed") == 1

    set_mode("acme/tree/tax", 0o755)
    expect run_command(lapse).exit_code == 0
    expect times_stated("tax/vat.txt: rolled back") == 1
  })
}
