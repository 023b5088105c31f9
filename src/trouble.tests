// Trouble with one document, customer or stream holds up nothing else.
import io
import json
import server/scenarios { remove_file, run_command, write_file }
import ./ledger { Ledger }
import ./publisher { Loss, add_row, files_in, withdraw }
import ./scenes {
  before_lapse, deliver_on, lapse, ledger_path, saved_ledger, set_free_bytes, times_stated, tree,
}

test "an edition that's too big for the disk doesn't hold up a lapse" with scenarios {
  before_lapse(() => {
    write_file("catalog/trusts-1", "x".repeat(200_000))
    set_free_bytes(100_000)
    expect run_command(lapse).exit_code == 1
    expect tree() == ["tax/notes.txt=mine", "tax/vat.txt=vat-2"]
    expect times_stated("Should have added edition 1, but couldn't") == 1
    expect files_in("out/acme/work").is_empty()
  })
}

test "whatever the new editions' sizes, a lapse is carried out and stated" with scenarios {
  set_time_limit(120s)
  before_lapse(() => {
    // It may be copied first or last, and may fit easily, with too little to spare, or not at all.
    path = each("annex.txt", "yearbook.txt")
    size = each(1000, 50_000, 97_000, 98_000, 99_000, 99_900, 100_000, 200_000)
    add_row("editions.csv", "{path},1,2021-03-01,valid,large")
    add_row("packages.csv", "Wills,{path},,")
    write_file("catalog/large", "x".repeat(size))
    set_free_bytes(100_000)

    result = run_command(lapse)
    has_arrived = tree().any(file => file.starts_with(path))
    if size <= 50_000 { expect has_arrived }
    expect result.stderr == "" and result.exit_code == if has_arrived { 0 } else { 1 }
    expect times_stated("{path}: added") == if has_arrived { 1 } else { 0 }
    expect times_stated("tax/vat.txt: rolled back") == 1
    expect times_stated("trade/duty.txt: removed") == 1
    expect files_in("out/acme/work").is_empty()
  })
}

test "an edition that's no longer allowed goes, even if the right one's file is lost"
    with scenarios {
  before_lapse(() => {
    loss = each(Loss.all)
    loss.befall("vat-2")
    is_withdrawn = each(true, false)
    if is_withdrawn { withdraw("vat-3") }
    date = if is_withdrawn { "2023-06-02" } else { "2024-01-01" }

    result = deliver_on(date)
    expect result.exit_code == 1 and result.stdout.contains("tax/vat.txt: NEEDS ATTENTION")
    expect result.stdout.contains(io.Error { path: "", reason: loss.reason }.unquoted())
    expect not tree().any(file => file.starts_with("tax/vat"))
    expect times_stated("tax/vat.txt: removed edition 3\n  Edition 3") == 1

    loss.mend("vat-2")
    expect deliver_on(date).exit_code == 0
    expect tree().has("tax/vat.txt=vat-2")
  })
}

test "an edition that's still allowed stays while the right one's file is lost" with scenarios {
  before_lapse(() => {
    before = tree()
    if each(true, false) {
      add_row("editions.csv", "tax/vat.txt,4,2023-06-02,valid,lost")
    } else {
      remove_file("catalog/vat-3")
    }

    expect deliver_on("2023-06-02").exit_code == 1
    expect tree() == before
  })
}

test "whatever the last statement's number, no change goes unstated and no other customer waits"
    with scenarios {
  before_lapse(() => {
    add_row("licenses.csv", "D,baker,Wills,2024-01-01,,temporary")
    number = each(Int.min_value(), -1, 9999, Int.max_value() - 1, Int.max_value())
    if each(false, true) {
      write_file("out/acme/statements/{number}-2023-06-01.txt", "")
    } else {
      saved = saved_ledger()
      write_file(ledger_path, json.encode(Ledger { ..saved, statement_count: number }))
    }

    has_next = number < Int.max_value()
    expect run_command(lapse).exit_code == if has_next { 0 } else { 1 }
    expect tree().has("tax/vat.txt=vat-2") == has_next
    expect times_stated("tax/vat.txt: rolled back") == if has_next { 1 } else { 0 }
    expect files_in("out/baker/tree") == ["wills/trusts.txt=trusts-1"]
  })
}
