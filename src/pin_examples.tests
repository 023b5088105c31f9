// Worked examples of pinning, word for word.
import server/scenarios { run_command, write_file }
import ./main as tool
import ./scenes { expect_output }

fn with_pins(rows: [Str], scene: fn()) {
  scenarios.run(tool.main, autostart: false, () => {
    write_file(
      "cat/editions.csv",
      """
        document,edition,published,status,file
        tax/duty.txt,1,2024-06-01,valid,f/duty-1
        tax/duty.txt,2,2026-02-01,valid,f/duty-2
        tax/vat.txt,1,2024-03-01,valid,f/vat-1
        tax/vat.txt,2,2025-03-01,valid,f/vat-2
        tax/vat.txt,3,2026-03-01,valid,f/vat-3

        """,
    )
    write_file(
      "cat/packages.csv",
      """
        package,document,start,end
        Tax,tax/duty.txt,,
        Tax,tax/vat.txt,,

        """,
    )
    write_file(
      "cat/licenses.csv",
      """
        license,customer,package,start,end,terms
        L-1,acme,Tax,2024-01-01,,temporary
        L-2,baker,Tax,2024-01-01,2025-12-31,lasting

        """,
    )
    write_file("cat/f/duty-1", "duty one\n")
    write_file("cat/f/duty-2", "duty two\n")
    write_file("cat/f/vat-1", "vat one\n")
    write_file("cat/f/vat-2", "vat two\n")
    write_file("cat/f/vat-3", "vat three\n")
    write_file("out/.keep", "")
    write_file("cat/pins.csv", "customer,document,edition,start,end\n{rows.join("\n")}\n")
    scene()
  })
}

fn expect_refused_at(command: Str, place: Str) {
  result = run_command(command)
  expect result.exit_code == 2 and result.stdout == "" and result.stderr.contains(place)
}

test "a pin rolls one customer's document back, until it ends" with scenarios {
  pins: [Str] = [
    "acme,tax/vat.txt,1,2026-06-01,2026-09-30", "acme,tax/duty.txt,2,2026-06-01,2026-06-30",
  ]
  with_pins(pins, () => {
    expect_output(
      "deliver cat out --on 2026-05-31 --customer acme",
      """
        Statement 1 for acme, 2026-05-31
        tax/duty.txt: added edition 2
          Edition 2 is the newest that you may hold: license L-1 (Tax) is in force.
        tax/vat.txt: added edition 3
          Edition 3 is the newest that you may hold: license L-1 (Tax) is in force.


        """,
    )

    expect_output(
      "deliver cat out --on 2026-06-01",
      """
        Statement 2 for acme, 2026-06-01
        tax/vat.txt: rolled back from edition 3 to edition 1
          Edition 1 is pinned for you until 2026-09-30.

        Statement 1 for baker, 2026-06-01
        tax/duty.txt: added edition 1
          Edition 1 is the newest that you may keep: it was published on 2024-06-01, under your lasting license L-2 (Tax).
        tax/vat.txt: added edition 2
          Edition 2 is the newest that you may keep: it was published on 2025-03-01, under your lasting license L-2 (Tax).


        """,
    )

    expect_output("deliver cat out --on 2026-09-30", "")

    expect_output(
      "deliver cat out --on 2026-10-01",
      """
        Statement 3 for acme, 2026-10-01
        tax/vat.txt: updated from edition 1 to edition 3
          Edition 3 is the newest that you may hold: license L-1 (Tax) is in force.


        """,
    )
  })
}

test "rights names the pins in force" with scenarios {
  pins: [Str] = [
    "acme,tax/vat.txt,1,,2026-05-31", "acme,tax/vat.txt,2,2026-06-01,",
    "acme,tax/duty.txt,2,2026-06-01,2026-06-01", "baker,tax/vat.txt,1,,",
  ]
  with_pins(pins, () => {
    expect_output(
      "rights cat --on 2026-06-01",
      """
        acme: tax/duty.txt: Edition 2 is pinned for you until 2026-06-01.
        acme: tax/vat.txt: Edition 2 is pinned for you.
        baker: tax/duty.txt: Edition 1 is the newest that you may keep: it was published on 2024-06-01, under your lasting license L-2 (Tax).
        baker: tax/vat.txt: Edition 1 is pinned for you.

        """,
    )
  })
}

test "an adopted file and a clean copy go by pins" with scenarios {
  pins: [Str] = ["acme,tax/vat.txt,2,,", "acme,tax/duty.txt,1,,2026-12-31"]
  with_pins(pins, () => {
    write_file("out/acme/tree/tax/duty.txt", "duty two\n")
    write_file("out/acme/tree/tax/vat.txt", "vat three\nmy note\n")
    expect_output(
      "plan cat out --adopt --on 2026-06-01 --customer acme",
      """
        Plan for acme, 2026-06-01
        tax/duty.txt: adopted edition 2
          This file is an exact copy of edition 2, so deliveries now look after it.
        tax/duty.txt: rolled back from edition 2 to edition 1
          Edition 1 is pinned for you until 2026-12-31.
        tax/vat.clean-copy-1.txt: added edition 2
          Edition 2 is pinned for you.
          This is a clean copy. Your own file at tax/vat.txt was left alone.


        """,
    )
  })
}

test "pins that share a day are refused" with scenarios {
  pins: [Str] = [
    "acme,tax/vat.txt,1,2025-01-01,2025-06-30", "baker,tax/vat.txt,1,,",
    "acme,tax/vat.txt,2,2025-06-30,2025-12-31",
  ]
  with_pins(pins, () => {
    expect_refused_at("deliver cat out --on 2026-06-01", "pins.csv: line 4")
  })
}

test "a pin of another document's edition is refused" with scenarios {
  pins: [Str] = ["acme,tax/duty.txt,3,,"]
  with_pins(pins, () => {
    expect_refused_at("plan cat out --on 2026-06-01", "pins.csv: line 2")
  })
}
