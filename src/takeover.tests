// Worked examples of adopting, word for word.
import server/scenarios { CommandResult, run_command, write_file }
import ./main as tool
import ./scenes { expect_output, ledger_path, no_row }

test "existing trees are planned for, adopted and then delivered to" with scenarios {
  scenarios.run(tool.main, autostart: false, () => {
    write_file(
      "cat/editions.csv",
      """
        document,edition,published,status,file
        tax/stamp.txt,1,2024-01-15,valid,f/stamp-1
        tax/vat.txt,1,2024-03-01,valid,f/vat-1
        tax/vat.txt,2,2025-03-01,valid,f/vat-2
        tax/vat.txt,3,2026-03-01,valid,f/vat-3
        trade/duty.txt,1,2024-09-01,valid,f/duty-1
        trade/duty.txt,2,2025-09-01,withdrawn,f/duty-2

        """,
    )
    write_file(
      "cat/packages.csv",
      """
        package,document,start,end
        Tax,tax/stamp.txt,,
        Tax,tax/vat.txt,,
        Trade,trade/duty.txt,,

        """,
    )
    write_file(
      "cat/licenses.csv",
      """
        license,customer,package,start,end,terms
        L-1,acme,Tax,2024-01-01,,temporary

        """,
    )
    write_file("cat/f/stamp-1", "stamp one\n")
    write_file("cat/f/vat-1", "vat one\n")
    write_file("cat/f/vat-2", "vat two\n")
    write_file("cat/f/vat-3", "vat three\n")
    write_file("cat/f/duty-1", "duty one\n")
    write_file("cat/f/duty-2", "duty two\n")
    write_file("out/acme/tree/tax/vat.txt", "vat two\n")
    write_file(
      "out/acme/tree/tax/stamp.txt",
      """
        stamp one
        my note

        """,
    )
    write_file("out/acme/tree/tax/mine.txt", "vat one\n")
    write_file("out/acme/tree/trade/duty.txt", "duty two\n")
    write_file("out/gone/tree/tax/vat.txt", "vat one\n")
    write_file("out/gone/tree/tax/stamp.txt", "vat one\n")

    expect_output(
      "plan cat out --adopt --on 2026-06-01",
      """
        Plan for acme, 2026-06-01
        tax/vat.txt: adopted edition 2
          This file is an exact copy of edition 2, so deliveries now look after it.
        trade/duty.txt: adopted edition 2
          This file is an exact copy of edition 2, so deliveries now look after it.
        tax/stamp.clean-copy-1.txt: added edition 1
          Edition 1 is the newest that you may hold: license L-1 (Tax) is in force.
          This is a clean copy. Your own file at tax/stamp.txt was left alone.
        tax/vat.txt: updated from edition 2 to edition 3
          Edition 3 is the newest that you may hold: license L-1 (Tax) is in force.
        trade/duty.txt: removed edition 2
          Edition 2 was withdrawn by the publisher.


        """,
    )

    expect_output(
      "adopt cat out --on 2026-06-01",
      """
        Statement 1 for acme, 2026-06-01
        tax/vat.txt: adopted edition 2
          This file is an exact copy of edition 2, so deliveries now look after it.
        trade/duty.txt: adopted edition 2
          This file is an exact copy of edition 2, so deliveries now look after it.


        """,
    )

    expect_output("adopt cat out --on 2026-06-01", "")

    expect_output(
      "adopt cat out --customer gone --on 2026-06-01",
      """
        Statement 1 for gone, 2026-06-01
        tax/vat.txt: adopted edition 1
          This file is an exact copy of edition 1, so deliveries now look after it.


        """,
    )

    expect run_command("deliver cat out --on 2026-06-01") == CommandResult {
      exit_code: 1,
      stdout: """
        Statement 2 for acme, 2026-06-01
        tax/stamp.clean-copy-1.txt: added edition 1
          Edition 1 is the newest that you may hold: license L-1 (Tax) is in force.
          This is a clean copy. Your own file at tax/stamp.txt was left alone.
        tax/vat.txt: updated from edition 2 to edition 3
          Edition 3 is the newest that you may hold: license L-1 (Tax) is in force.
        trade/duty.txt: removed edition 2
          Edition 2 was withdrawn by the publisher.


        """,
      stderr: no_row("gone"),
    }

    expect_output(
      "deliver cat out --customer gone --on 2026-06-01",
      """
        Statement 2 for gone, 2026-06-01
        tax/vat.txt: removed edition 1
          None of your licenses covers this document.


        """,
    )
  })
}

test "copies are adopted in order, each as the best edition that has its bytes" with scenarios {
  scenarios.run(tool.main, autostart: false, () => {
    write_file(
      "cat/editions.csv",
      """
        document,edition,published,status,file
        tax/vat.txt,1,2024-03-01,valid,f/vat-1
        tax/vat.txt,2,2024-09-01,valid,f/vat-2
        tax/vat.txt,3,2025-03-01,valid,f/vat-3
        tax/vat.txt,4,2026-03-01,withdrawn,f/vat-4
        tax/vat.txt,5,2026-09-01,valid,f/vat-5

        """,
    )
    write_file(
      "cat/packages.csv",
      """
        package,document,start,end
        Tax,tax/vat.txt,,

        """,
    )
    write_file(
      "cat/licenses.csv",
      """
        license,customer,package,start,end,terms
        L-1,acme,Tax,2024-01-01,2024-12-31,lasting

        """,
    )
    write_file("cat/f/vat-1", "same\n")
    write_file("cat/f/vat-2", "same\n")
    write_file("cat/f/vat-3", "same\n")
    write_file("cat/f/vat-4", "later\n")
    write_file("cat/f/vat-5", "later\n")
    write_file("out/acme/tree/tax/vat.txt", "same\n")
    write_file("out/acme/tree/tax/vat.clean-copy-2.txt", "later\n")
    write_file("out/acme/tree/tax/vat.clean-copy-10.txt", "same\n")
    write_file("out/acme/tree/tax/vat.clean-copy-01.txt", "same\n")

    expect_output(
      "adopt cat out --on 2026-06-01",
      """
        Statement 1 for acme, 2026-06-01
        tax/vat.txt: adopted edition 2
          This file is an exact copy of edition 2, so deliveries now look after it.
        tax/vat.clean-copy-2.txt: adopted edition 5
          This file is an exact copy of edition 5, so deliveries now look after it.
        tax/vat.clean-copy-10.txt: adopted edition 2
          This file is an exact copy of edition 2, so deliveries now look after it.


        """,
    )
  })
}

test "after an old ledger is restored, the file that has changed since is adopted" with scenarios {
  scenarios.run(tool.main, autostart: false, () => {
    write_file(
      "cat/editions.csv",
      """
        document,edition,published,status,file
        tax/vat.txt,1,2024-03-01,valid,f/vat-1
        tax/vat.txt,2,2025-03-01,valid,f/vat-2
        tax/vat.txt,3,2026-03-01,valid,f/vat-3

        """,
    )
    write_file(
      "cat/packages.csv",
      """
        package,document,start,end
        Tax,tax/vat.txt,,

        """,
    )
    write_file(
      "cat/licenses.csv",
      """
        license,customer,package,start,end,terms
        L-1,acme,Tax,2024-01-01,2025-12-31,lasting

        """,
    )
    write_file("cat/f/vat-1", "vat one\n")
    write_file("cat/f/vat-2", "vat two\n")
    write_file("cat/f/vat-3", "vat three\n")
    write_file("out/acme/tree/tax/vat.txt", "vat three\n")
    write_file("out/acme/tree/tax/vat.clean-copy-1.txt", "vat two\n")
    write_file(
      ledger_path,
      `{"files":{"tax/vat.txt":{"document":"tax/vat.txt","edition":1,"contents":{"size":8,"sha256":"54e5e74c98fed634c1cfebe85d47d80ed87732e04818bfbc0154f4eac4214076"}},"tax/vat.clean-copy-1.txt":{"document":"tax/vat.txt","edition":2,"contents":{"size":8,"sha256":"e3f38806089a33597e5dc584c6d28fcf639d8c8b9d0d8de35a49a076143facbd"}}},"statement_count":2}`,
    )
    write_file("out/acme/statements/0003-2026-03-01.txt", "An earlier statement.\n")

    expect_output(
      "adopt cat out --on 2026-06-01",
      """
        Statement 4 for acme, 2026-06-01
        tax/vat.txt: adopted edition 3
          This file is an exact copy of edition 3, so deliveries now look after it.


        """,
    )

    expect_output(
      "deliver cat out --on 2026-06-01",
      """
        Statement 5 for acme, 2026-06-01
        tax/vat.txt: rolled back from edition 3 to edition 2
          Edition 3, of 2026-03-01, is no longer allowed: license L-1 (Tax) ended on 2025-12-31, and keeps only what was published under it.
          Edition 2 is the newest that you may keep: it was published on 2025-03-01, under your lasting license L-1 (Tax).
        tax/vat.clean-copy-1.txt: removed edition 2
          This copy is spare, as the document goes under an earlier name.


        """,
    )
  })
}
