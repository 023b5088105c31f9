// Worked examples of the reasons that are given, and of what a cut run leaves, word for word.
import server/scenarios { CommandResult, read_file, run_command, write_file }
import ./publisher { files_in }
import ./scenes { ledger_path, with_tool }

test "rights names the first row's license across packages, and passes over idle pins"
    with scenarios {
  with_tool(() => {
    write_file(
      "cat/editions.csv",
      """
        document,edition,published,status,file
        tax/vat.txt,1,2024-03-01,valid,f/1
        tax/vat.txt,2,2025-03-01,withdrawn,f/2
        tax/vat.txt,3,2026-03-01,valid,f/3
        tax/vat.txt,4,2026-09-01,valid,f/4

        """,
    )
    write_file(
      "cat/packages.csv",
      """
        package,document,start,end
        Tax,tax/vat.txt,,
        Trade,tax/vat.txt,2026-01-01,
        Old,tax/vat.txt,,2025-12-31

        """,
    )
    write_file(
      "cat/licenses.csv",
      """
        license,customer,package,start,end,terms
        L-1,acme,Trade,2026-01-01,,temporary
        L-2,acme,Tax,2024-01-01,,temporary
        L-3,baker,Tax,2024-01-01,2025-12-31,lasting
        L-4,clark,Old,2026-01-01,,lasting
        L-5,clark,Tax,2026-01-01,,temporary

        """,
    )
    write_file(
      "cat/pins.csv",
      """
        customer,document,edition,start,end
        acme,tax/vat.txt,2,,
        baker,tax/vat.txt,3,,
        clark,tax/vat.txt,4,,

        """,
    )
    write_file("cat/f/1", "vat one\n")
    write_file("cat/f/2", "vat two\n")
    write_file("cat/f/3", "vat three\n")
    write_file("cat/f/4", "vat four\n")

    expect run_command("rights cat --on 2026-06-01") == CommandResult {
      stdout: """
        acme: tax/vat.txt: Edition 3 is the newest that you may hold: license L-1 (Trade) is in force.
        baker: tax/vat.txt: Edition 1 is the newest that you may keep: it was published on 2024-03-01, under your lasting license L-3 (Tax).
        clark: tax/vat.txt: Edition 3 is the newest that you may hold: license L-5 (Tax) is in force.

        """,
    }
  })
}

test "a folder in the way, and each kind of change to the catalog, has its own reason"
    with scenarios {
  with_tool(() => {
    write_file(
      "cat/editions.csv",
      """
        document,edition,published,status,file
        tax/duty.txt,1,2024-03-01,valid,f/duty
        tax/gift.txt,1,2024-03-01,valid,f/gift
        tax/stamp.txt,1,2024-03-01,valid,f/stamp
        tax/vat.txt,1,2024-03-01,valid,f/vat

        """,
    )
    write_file(
      "cat/packages.csv",
      """
        package,document,start,end
        Tax,tax/duty.txt,,
        Tax,tax/gift.txt,,
        Tax,tax/stamp.txt,,
        Tax,tax/vat.txt,,

        """,
    )
    write_file(
      "cat/licenses.csv",
      """
        license,customer,package,start,end,terms
        L-1,acme,Tax,2024-01-01,,temporary

        """,
    )
    write_file("cat/f/duty", "duty one\n")
    write_file("cat/f/gift", "gift one\n")
    write_file("cat/f/stamp", "stamp one\n")
    write_file("cat/f/vat", "vat one\n")
    write_file(
      "later/editions.csv",
      """
        document,edition,published,status,file
        tax/duty.txt,1,2024-03-01,valid,f/duty
        tax/gift.txt,1,2024-03-01,valid,f/gift
        tax/vat.txt,1,2024-03-01,valid,f/vat

        """,
    )
    write_file(
      "later/packages.csv",
      """
        package,document,start,end
        Tax,tax/duty.txt,,2026-06-01
        Trade,tax/duty.txt,,
        Tax,tax/gift.txt,,
        Tax,tax/vat.txt,,

        """,
    )
    write_file(
      "later/licenses.csv",
      """
        license,customer,package,start,end,terms
        L-1,acme,Tax,2024-01-01,,temporary
        L-2,acme,Trade,2027-01-01,,lasting

        """,
    )
    write_file("later/f/duty", "duty one\n")
    write_file("later/f/gift", "gift one\n")
    write_file("later/f/vat", "vat one, corrected\n")
    write_file("out/acme/tree/tax/gift.txt/mine.txt", "my note\n")

    expect run_command("deliver cat out --on 2026-06-01") == CommandResult {
      stdout: """
        Statement 1 for acme, 2026-06-01
        tax/duty.txt: added edition 1
          Edition 1 is the newest that you may hold: license L-1 (Tax) is in force.
        tax/gift.clean-copy-1.txt: added edition 1
          Edition 1 is the newest that you may hold: license L-1 (Tax) is in force.
          This is a clean copy, as a folder had the name tax/gift.txt.
        tax/stamp.txt: added edition 1
          Edition 1 is the newest that you may hold: license L-1 (Tax) is in force.
        tax/vat.txt: added edition 1
          Edition 1 is the newest that you may hold: license L-1 (Tax) is in force.


        """,
    }

    expect run_command("deliver later out --on 2026-06-02") == CommandResult {
      stdout: """
        Statement 2 for acme, 2026-06-02
        tax/duty.txt: removed edition 1
          Edition 1, of 2024-03-01, is no longer allowed: license L-1 (Tax) doesn't include this document now, and gives no lasting right; license L-2 (Trade) doesn't begin until 2027-01-01.
        tax/stamp.txt: removed edition 1
          Edition 1 is no longer in the catalog.
        tax/vat.txt: reissued edition 1
          The publisher has corrected this edition's file.
          Edition 1 is the newest that you may hold: license L-1 (Tax) is in force.


        """,
    }
  })
}

// Has the catalog, and acme's statement of vat 3 and duty 1. The scene writes the rest of their
// folder.
fn after_first_statement(scene: fn()) {
  with_tool(() => {
    write_file(
      "cat/editions.csv",
      """
        document,edition,published,status,file
        tax/vat.txt,2,2025-03-01,valid,f/vat-2
        tax/vat.txt,3,2026-03-01,valid,f/vat-3
        trade/duty.txt,1,2024-09-01,valid,f/duty-1

        """,
    )
    write_file(
      "cat/packages.csv",
      """
        package,document,start,end
        Tax,tax/vat.txt,,
        Trade,tax/vat.txt,,
        Trade,trade/duty.txt,,

        """,
    )
    write_file(
      "cat/licenses.csv",
      """
        license,customer,package,start,end,terms
        L-1,acme,Tax,2024-01-01,2025-12-31,lasting
        L-2,acme,Trade,2026-01-01,2026-12-31,temporary

        """,
    )
    write_file("cat/f/vat-2", "vat two\n")
    write_file("cat/f/vat-3", "vat three\n")
    write_file("cat/f/duty-1", "duty one\n")
    write_file(
      "out/acme/statements/0001-2026-06-01.txt",
      """
        Statement 1 for acme, 2026-06-01
        tax/vat.txt: added edition 3
          Edition 3 is the newest that you may hold: license L-2 (Trade) is in force.
        trade/duty.txt: added edition 1
          Edition 1 is the newest that you may hold: license L-2 (Trade) is in force.

        """,
    )
    scene()
  })
}

test "an edition that isn't out yet is rolled back, and a deleted one comes again" with scenarios {
  after_first_statement(() => {
    write_file(
      ledger_path,
      `{"files":{"tax/vat.txt":{"document":"tax/vat.txt","edition":3,"contents":{"size":10,"sha256":"9abd4ffb2c89ca71eec5c13be3949a3cc64e39cfe0e415972ee751355aeab404"}},"trade/duty.txt":{"document":"trade/duty.txt","edition":1,"contents":{"size":9,"sha256":"1571ab867246fad3258cd260d45ef77ab73de5d63f91ea0dd0d78d0c2bd5b924"}}},"statement_count":1}`,
    )
    write_file("out/acme/tree/tax/vat.txt", "vat three\n")

    expect run_command("deliver cat out --on 2026-02-28") == CommandResult {
      stdout: """
        Statement 2 for acme, 2026-02-28
        tax/vat.txt: rolled back from edition 3 to edition 2
          Edition 3 isn't out until 2026-03-01.
          Edition 2 is the newest that you may hold: license L-2 (Trade) is in force.
        trade/duty.txt: added edition 1
          The file was missing from your tree.
          Edition 1 is the newest that you may hold: license L-2 (Trade) is in force.


        """,
    }
  })
}

// A run has rolled vat back and removed duty, and was killed before it could say so. The scene
// writes the ledger, if there is one, and the slot that vat went to.
fn after_cut_run(scene: fn()) {
  after_first_statement(() => {
    write_file(
      "out/acme/work/run-249df392591ec6d3",
      `{"files":{},"statement_count":1,"unsettled":{"date":"2027-01-01","changes":[{"path":"tax/vat.txt","step":{"replace":[{"document":"tax/vat.txt","edition":3,"contents":{"size":10,"sha256":"9abd4ffb2c89ca71eec5c13be3949a3cc64e39cfe0e415972ee751355aeab404"}},{"document":"tax/vat.txt","edition":2,"contents":{"size":8,"sha256":"e3f38806089a33597e5dc584c6d28fcf639d8c8b9d0d8de35a49a076143facbd"}}]},"reasons":["Edition 3, of 2026-03-01, is no longer allowed: license L-1 (Tax) ended on 2025-12-31, and keeps only what was published under it; license L-2 (Trade) ended on 2026-12-31, and gives no lasting right.","Edition 2 is the newest that you may keep: it was published on 2025-03-01, under your lasting license L-1 (Tax)."]},{"path":"trade/duty.txt","step":{"remove":{"document":"trade/duty.txt","edition":1,"contents":{"size":9,"sha256":"1571ab867246fad3258cd260d45ef77ab73de5d63f91ea0dd0d78d0c2bd5b924"}}},"reasons":["Edition 1, of 2024-09-01, is no longer allowed: license L-2 (Trade) ended on 2026-12-31, and gives no lasting right."]}],"id":"249df392591ec6d3","new_names":{},"new_folders":[],"new_inodes":{}}}`,
    )
    write_file("out/acme/work/1", "duty one\n")
    write_file("out/acme/tree/tax/vat.txt", "vat two\n")
    scene()
  })
}

test "a cut run holds up a plan, and the next delivery puts back the notes that it took out"
    with scenarios {
  after_cut_run(() => {
    write_file(
      ledger_path,
      `{"files":{"tax/vat.txt":{"document":"tax/vat.txt","edition":3,"contents":{"size":10,"sha256":"9abd4ffb2c89ca71eec5c13be3949a3cc64e39cfe0e415972ee751355aeab404"}},"trade/duty.txt":{"document":"trade/duty.txt","edition":1,"contents":{"size":9,"sha256":"1571ab867246fad3258cd260d45ef77ab73de5d63f91ea0dd0d78d0c2bd5b924"}}},"statement_count":1,"unsettled":{"date":"2027-01-01","changes":[{"path":"tax/vat.txt","step":{"replace":[{"document":"tax/vat.txt","edition":3,"contents":{"size":10,"sha256":"9abd4ffb2c89ca71eec5c13be3949a3cc64e39cfe0e415972ee751355aeab404"}},{"document":"tax/vat.txt","edition":2,"contents":{"size":8,"sha256":"e3f38806089a33597e5dc584c6d28fcf639d8c8b9d0d8de35a49a076143facbd"}}]},"reasons":["Edition 3, of 2026-03-01, is no longer allowed: license L-1 (Tax) ended on 2025-12-31, and keeps only what was published under it; license L-2 (Trade) ended on 2026-12-31, and gives no lasting right.","Edition 2 is the newest that you may keep: it was published on 2025-03-01, under your lasting license L-1 (Tax)."]},{"path":"trade/duty.txt","step":{"remove":{"document":"trade/duty.txt","edition":1,"contents":{"size":9,"sha256":"1571ab867246fad3258cd260d45ef77ab73de5d63f91ea0dd0d78d0c2bd5b924"}}},"reasons":["Edition 1, of 2024-09-01, is no longer allowed: license L-2 (Trade) ended on 2026-12-31, and gives no lasting right."]}],"id":"249df392591ec6d3","new_names":{},"new_folders":[],"new_inodes":{}}}`,
    )
    write_file(
      "out/acme/work/0",
      """
        vat three
        my note

        """,
    )

    expect run_command("plan cat out --on 2027-01-02") == CommandResult {
      exit_code: 1,
      stdout: """
        Plan for acme, 2027-01-02
        ledger.json: NEEDS ATTENTION
          A delivery was cut short. There's no plan until the next one has settled it.


        """,
    }

    expect run_command("deliver cat out --on 2027-01-02") == CommandResult {
      exit_code: 1,
      stdout: """
        Statement 2 for acme, 2027-01-01
        trade/duty.txt: removed edition 1
          Edition 1, of 2024-09-01, is no longer allowed: license L-2 (Trade) ended on 2026-12-31, and gives no lasting right.
        tax/vat.txt: NEEDS ATTENTION
          You were changing this file during the delivery. Your version is at tax/vat.txt.

        Statement 3 for acme, 2027-01-02
        tax/vat.clean-copy-1.txt: added edition 2
          Edition 2 is the newest that you may keep: it was published on 2025-03-01, under your lasting license L-1 (Tax).
          This is a clean copy. Your own file at tax/vat.txt was left alone.
        tax/vat.txt: NEEDS ATTENTION
          Edition 3, of 2026-03-01, is no longer allowed: license L-1 (Tax) ended on 2025-12-31, and keeps only what was published under it; license L-2 (Trade) ended on 2026-12-31, and gives no lasting right. You've changed this file, so it was left alone.


        """,
    }

    expect read_file("out/acme/tree/tax/vat.txt") == "vat three\nmy note\n"
    expect files_in("out/acme/work").is_empty()
  })
}

test "a cut run whose ledger is lost is stated once, and its slots are left alone" with scenarios {
  after_cut_run(() => {
    write_file("out/acme/work/0", "vat three\n")
    work = files_in("out/acme/work")
    refusal = "holdings: acme: out/acme/ledger.json is missing, and out/acme/work has files "
      + "that may be the customer's. Move them out first.\n"

    expect run_command("deliver cat out --on 2027-01-02") == CommandResult {
      exit_code: 1,
      stdout: """
        Statement 2 for acme, 2027-01-01
        tax/vat.txt: rolled back from edition 3 to edition 2
          Edition 3, of 2026-03-01, is no longer allowed: license L-1 (Tax) ended on 2025-12-31, and keeps only what was published under it; license L-2 (Trade) ended on 2026-12-31, and gives no lasting right.
          Edition 2 is the newest that you may keep: it was published on 2025-03-01, under your lasting license L-1 (Tax).
        trade/duty.txt: removed edition 1
          Edition 1, of 2024-09-01, is no longer allowed: license L-2 (Trade) ended on 2026-12-31, and gives no lasting right.


        """,
      stderr: refusal,
    }

    expect run_command("deliver cat out --on 2027-01-03")
      == CommandResult { exit_code: 1, stderr: refusal }

    expect files_in("out/acme/work") == work
    expect files_in("out/acme/statements").size == 2
  })
}
