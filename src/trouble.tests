// Trouble with one document, customer or stream holds up nothing else.
import io
import json
import server/scenarios { remove_file, run_command, write_file }
import ./ledger { Ledger }
import ./publisher { Loss, add_row, files_in, withdraw }
import ./scenes {
  before_lapse, deliver_on, lapse, ledger_path, saved_ledger, set_mode, times_stated, tree,
  with_tool,
}

test "an edition that's no longer allowed goes, even if the right one's file is lost"
    with scenarios {
  before_lapse(() => {
    loss = each(Loss.all)
    loss.befall("vat-2")
    is_withdrawn = each(true, false)
    if is_withdrawn { withdraw("vat-3") }
    date = if is_withdrawn { "2023-06-02" } else { "2024-01-01" }

    result = deliver_on(date)
    expect result.exit_code == 1 and result.stdout.contains("tax/vat.txt: NEEDS ATTENTION")
    expect result.stdout.contains(io.Error { path: "", reason: loss.reason }.unquoted())
    expect not tree().any(file => file.starts_with("tax/vat"))
    expect times_stated("tax/vat.txt: removed edition 3\n  Edition 3") == 1

    loss.mend("vat-2")
    expect deliver_on(date).exit_code == 0
    expect tree().has("tax/vat.txt=vat-2")
  })
}

test "an edition that's still allowed stays while the right one's file is lost" with scenarios {
  before_lapse(() => {
    before = tree()
    if each(true, false) {
      add_row("editions.csv", "tax/vat.txt,4,2023-06-02,valid,lost")
    } else {
      remove_file("catalog/vat-3")
    }

    expect deliver_on("2023-06-02").exit_code == 1
    expect tree() == before
  })
}

test "whatever the last statement's number, no change goes unstated and no other customer waits"
    with scenarios {
  before_lapse(() => {
    add_row("licenses.csv", "D,baker,Wills,2024-01-01,,temporary")
    number = each(Int.min_value(), -1, 9999, Int.max_value() - 1, Int.max_value())
    if each(false, true) {
      write_file("out/acme/statements/{number}-2023-06-01.txt", "")
    } else {
      saved = saved_ledger()
      write_file(ledger_path, json.encode(Ledger { ..saved, statement_count: number }))
    }

    has_next = number < Int.max_value()
    expect run_command(lapse).exit_code == if has_next { 0 } else { 1 }
    expect tree().has("tax/vat.txt=vat-2") == has_next
    expect times_stated("tax/vat.txt: rolled back") == if has_next { 1 } else { 0 }
    expect files_in("out/baker/tree") == ["wills/trusts.txt=trusts-1"]
  })
}

test "a missing edition or a damaged ledger holds up nothing else" with scenarios {
  with_tool(() => {
    add_row("licenses.csv", "C,baker,Trade,2023-01-01,,temporary")
    write_file(ledger_path, "[]")
    remove_file("catalog/vat-3")
    result = run_command("plan catalog out --on 2023-06-01")
    expect result.exit_code == 1
    expect result.stderr.starts_with("holdings: acme: out/acme/ledger.json is damaged")
    expect result.stdout == """
      Plan for baker, 2023-06-01
      trade/duty.txt: added edition 1
        Edition 1 is the newest that you may hold: license C (Trade) is in force.
      tax/vat.txt: NEEDS ATTENTION
        It couldn't be checked: catalog/vat-3: no such file or folder


      """
  })
}

test "a closed folder among the deliveries is passed over" with scenarios {
  with_tool(() => {
    write_file("out/lost+found/12", "")
    set_mode("lost+found", 0)
    expect deliver_on("2022-06-01").exit_code == 0
  })
}
