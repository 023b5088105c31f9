// The command line: its commands and options, refusals, today's date, and taking turns.
import sim
import server/scenarios {
  CommandResult, check_concurrent, main_host, move_clock, read_file, remove_file, run_command,
  start_command, wait, write_file,
}
import ./publisher { add_row, files_in, withdraw }
import ./samples { day }
import ./scenes {
  before_lapse, deliver_on, has_folder, lapse, refused, tree, with_tool, with_worked_example,
}

test "rights lists what each customer may hold, and why" with scenarios {
  with_tool(() => {
    add_row("licenses.csv", "C,baker,Tax,2023-01-01,,temporary")
    withdraw("vat-3")
    expect run_command("rights catalog --on 2023-06-01") == CommandResult {
      stdout: """
        acme: tax/vat.txt: Edition 2 is the newest that you may hold: license B (Trade) is in force.
        acme: trade/duty.txt: Edition 1 is the newest that you may hold: license B (Trade) is in force.
        baker: tax/vat.txt: Edition 2 is the newest that you may hold: license C (Tax) is in force.

        """,
    }

    expect run_command("rights catalog --on 2020-01-01") == CommandResult {}
    expect run_command("rights catalog --customer baker").stdout
      == "baker: tax/vat.txt: Edition 2 is the newest that you may hold: license C (Tax) is in force.\n"
  })
}

test "among renewals, rights names the first license in force, or else the first that keeps the edition"
    with scenarios {
  with_worked_example(() => {
    write_file(
      "cat/licenses.csv",
      """
        license,customer,package,start,end,terms
        A-26,acme,Tax,2026-01-01,2026-12-31,temporary
        A-24,acme,Trade,2024-01-01,2024-12-31,lasting
        A-25,acme,Tax,2025-01-01,2025-12-31,lasting
        A-25b,acme,Trade,2025-01-01,2025-12-31,lasting
        B-24,baker,Trade,2024-01-01,2024-08-31,lasting
        B-25,baker,Trade,2024-09-02,2025-02-28,lasting
        B-26,baker,Trade,2025-03-02,2026-02-28,lasting
        C-25,clark,Trade,2025-01-01,2025-12-31,lasting
        C-26,clark,Trade,2026-01-01,2026-12-31,lasting
        C-27,clark,Trade,2027-01-01,2027-12-31,lasting

        """,
    )

    expect run_command("rights cat --on 2027-06-01") == CommandResult {
      stdout: """
        acme: tax/vat.txt: Edition 2 is the newest that you may keep: it was published on 2025-03-01, under your lasting license A-25 (Tax).
        acme: trade/duty.txt: Edition 1 is the newest that you may keep: it was published on 2024-09-01, under your lasting license A-24 (Trade).
        baker: tax/vat.txt: Edition 1 is the newest that you may keep: it was published on 2024-03-01, under your lasting license B-24 (Trade).
        clark: tax/vat.txt: Edition 3 is the newest that you may hold: license C-27 (Trade) is in force.
        clark: trade/duty.txt: Edition 1 is the newest that you may hold: license C-27 (Trade) is in force.

        """,
    }
  })
}

test "bad input is refused with exit code 2" with scenarios {
  with_tool(() => {
    expect run_command("rights catalog --on soon").exit_code == 2
    expect run_command("rights catalog --customer x") == refused("there's no customer called x")
    add_row("licenses.csv", "C,baker,Txa,2023-01-01,,temporary")
    expect run_command("rights catalog")
      == refused("licenses.csv: line 4: Txa isn't in packages.csv")
    remove_file("catalog/licenses.csv")
    expect run_command("rights catalog") == refused("catalog/licenses.csv: no such file or folder")
  })
}

test "a catalog whose revision was saved over the last one is refused, and changes no tree"
    with scenarios {
  before_lapse(() => {
    add_row("editions.csv", "tax/vat.txt,4,2024-01-01,valid,vat-2")
    write_file("catalog/vat-2", "vat-4")
    before = files_in("out")
    command = each("rights catalog", "plan catalog out", "deliver catalog out", "adopt catalog out")
    expect run_command("{command} --on 2024-01-01")
      == refused("editions.csv: vat-2 is the file of both editions 2 and 4 of tax/vat.txt")
    expect files_in("out") == before
  })
}

test "plan shows the changes, and makes none" with scenarios {
  with_tool(() => {
    write_file("out/acme/tree/tax/vat.txt", "my notes")
    expect run_command("plan catalog out --on 2023-06-01") == CommandResult {
      stdout: """
        Plan for acme, 2023-06-01
        tax/vat.clean-copy-1.txt: added edition 3
          Edition 3 is the newest that you may hold: license B (Trade) is in force.
          This is a clean copy. Your own file at tax/vat.txt was left alone.
        trade/duty.txt: added edition 1
          Edition 1 is the newest that you may hold: license B (Trade) is in force.


        """,
    }

    expect read_file("out/acme/tree/trade/duty.txt") is none
    expect run_command("plan catalog typo") == refused("typo: no such file or folder")
  })
}

test "a run for one customer leaves the others alone, even if they're due a change" with scenarios {
  with_tool(() => {
    add_row("licenses.csv", "C,acme-east,Trade,2023-01-01,2023-12-31,temporary")
    expect deliver_on("2023-06-01").exit_code == 0
    add_row("licenses.csv", "D,baker,Trade,2024-01-01,,temporary")
    before = files_in("out/acme-east")

    expect run_command("{lapse} --customer acme").exit_code == 0
    expect tree() == ["tax/vat.txt=vat-2"]
    expect files_in("out/acme-east") == before
    expect not has_folder("baker")

    expect run_command("{lapse} --customer {each("acm", "../out/acme")}").exit_code == 2
    expect files_in("out/acme-east") == before
  })
}

// Sets the clock to 30 s before the end of 1 March 2027, in a zone that's this far ahead of UTC.
fn approach_midnight(offset: Duration) {
  move_clock(day("2027-03-02").start_of_day() - offset - 30s - Clock.now())
}

const last_day = "C,acme,Trade,2027-01-01,2027-03-01,temporary"

test "without --on, a license runs until local midnight" with scenarios {
  (rule, offset) = each(("UTC", 0h), ("JST-9", 9h), ("PST8", -8h), ("IST-5:30", 330m))
  with_tool(() => {
    add_row("licenses.csv", last_day)
    approach_midnight(offset)
    command = "TZ={rule} deliver catalog out"
    expect run_command(command).stdout.starts_with("Statement 1 for acme, 2027-03-01\n")
    expect tree() == ["tax/vat.txt=vat-3", "trade/duty.txt=duty-1"]

    wait(1m)
    expect run_command(command).stdout.starts_with("Statement 2 for acme, 2027-03-02\n")
    expect tree() == ["tax/vat.txt=vat-2"]
  })
}

test "a run that waits for its turn goes by the date and the catalog as they are then"
    with scenarios {
  with_tool(() => {
    add_row("licenses.csv", last_day)
    approach_midnight(0h)
    waiting = main_host().run_function(() => {
      _lock = io.Folder.open_to_edit("out").lock()
      process = start_command("deliver catalog out")
      wait(1m)
      withdraw("vat-2")
      process
    })

    expect waiting.wait_for_exit(1m) == 0
    expect tree() == ["tax/vat.txt=vat-1"]
  })
}

test "an unknown time zone changes nothing" with scenarios {
  with_tool(() => {
    expect run_command("TZ=Europe/Atlantis deliver catalog out").exit_code == 2
    expect files_in("out/acme").is_empty()
  })
}

test "two runs at once act as if one came after the other" with scenarios {
  set_time_limit(120s)
  before_lapse(() => {
    check_concurrent(lapse, each(lapse, "plan catalog out --on 2024-01-01"))
  })
}
