// Which files are adopted, and as which editions, as `plan --adopt` shows it.
import file_details
import io
import server/scenarios { CommandResult, main_host, run_command, write_file }
import ./publisher { Loss, add_row, files_in, withdraw }
import ./scenes { adopted, deliver_on, set_mode, with_tool }

fn plan_on(date: Str) -> CommandResult { run_command("plan catalog out --adopt --on {date}") }

fn adoptions_on(date: Str) -> List<Text> {
  plan_on(date).stdout.lines().filter_map(line => {
    (path, number) = line.cut_text(": adopted edition ")
    "{path}={try number}"
  })
}

fn put(path: Str, text: Str) { write_file("out/acme/tree/{path}", text) }

test "a plan shows the adoptions, then the changes, then what needs attention" with scenarios {
  with_tool(() => {
    add_row("editions.csv", "tax/stamp.txt,1,2021-03-01,valid,lost")
    add_row("packages.csv", "Tax,tax/stamp.txt,,")
    put("tax/vat.txt", "vat-1")
    put("trade/duty.txt", "duty-1")
    before = files_in("out")
    rest = """
      tax/vat.txt: updated from edition 1 to edition 2
        Edition 2 is the newest that you may hold: license A (Tax) is in force.
      trade/duty.txt: removed edition 1
        Edition 1, of 2021-03-01, is no longer allowed: license B (Trade) doesn't begin until 2023-01-01.
      tax/stamp.txt: NEEDS ATTENTION
        It couldn't be checked: catalog/lost: no such file or folder

      """
    adoptions = adopted("tax/vat.txt", 1) + adopted("trade/duty.txt", 1)
    expect plan_on("2022-06-01")
      == CommandResult { exit_code: 1, stdout: "Plan for acme, 2022-06-01\n{adoptions}{rest}\n" }
    expect files_in("out") == before
    expect not run_command("plan catalog out --on 2022-06-01").stdout.contains("adopted")
  })
}

test "only files at a document's own paths are adopted, in order, even past a free one"
    with scenarios {
  with_tool(() => {
    for mark in ["-10", "-2", "-01", "-0", "--1", "-"] {
      put("tax/vat.clean-copy{mark}.txt", "vat-1")
    }

    for path in ["vat.txt", "tax/mine.txt", "tax/vat.yours-1.txt"] { put(path, "vat-1") }
    put("tax/vat.txt", "vat-3")
    put("tax/vat.clean-copy-3.txt", "VAT-1")
    put("trade/duty.txt", "vat-1")
    put("trade/duty.clean-copy-1.txt", "duty-1")
    expect adoptions_on("2022-06-01") == [
      "tax/vat.txt=3",
      "tax/vat.clean-copy-2.txt=1",
      "tax/vat.clean-copy-10.txt=1",
      "trade/duty.clean-copy-1.txt=1",
    ]
  })
}

test "a file is adopted as the highest edition with its text that may be held, or else the highest"
    with scenarios {
  with_tool(() => {
    for number in 1..=3 { write_file("catalog/vat-{number}", "alike") }
    put("tax/vat.txt", "alike")
    expect adoptions_on("2020-01-01") == ["tax/vat.txt=3"]
    expect adoptions_on("2024-01-01") == ["tax/vat.txt=2"]
    withdraw("vat-2")
    expect adoptions_on("2024-01-01") == ["tax/vat.txt=1"]
    withdraw("vat-1")
    withdraw("vat-3")
    expect adoptions_on("2024-01-01") == ["tax/vat.txt=3"]
  })
}

test "a recorded file is adopted only if it has another edition's bytes" with scenarios {
  with_tool(() => {
    expect deliver_on("2022-06-01").exit_code == 0
    expect plan_on("2022-06-01") == CommandResult {}
    put("tax/vat.txt", "vat-1")
    expect adoptions_on("2022-06-01") == ["tax/vat.txt=1"]
  })
}

test "adopting follows no link, and takes no pipe or folder for a copy" with scenarios {
  with_tool(() => {
    put("mine/duty.txt", "duty-1")
    put("tax/mine", "vat-1")
    put("tax/vat.clean-copy-1.txt/vat.txt", "vat-1")
    main_host().run_function(() => {
      tree = io.Folder.open_to_edit("out/acme/tree")
      file_details.make_symlink_below(tree, "trade", "mine")
      file_details.make_symlink_below(tree, "tax/vat.txt", "mine")
      file_details.make_pipe("out/acme/tree/tax/vat.clean-copy-2.txt", 0o600)
    })

    expect plan_on("2020-01-01") == CommandResult {}
  })
}

test "an edition whose file is lost or shut off matches nothing, and hides no other"
    with scenarios {
  with_tool(() => {
    each(Loss.all).befall("vat-3")
    put("tax/vat.txt", "vat-3")
    put("tax/vat.clean-copy-1.txt", "vat-2")
    expect plan_on("2022-06-01") == CommandResult {
      stdout: "Plan for acme, 2022-06-01\n{adopted("tax/vat.clean-copy-1.txt", 2)}\n",
    }
  })
}

test "a file or a folder that's shut off holds up just its own document" with scenarios {
  with_tool(() => {
    for path in ["tax/vat.txt", "tax/vat.clean-copy-1.txt"] { put(path, "vat-1") }
    put("trade/duty.txt", "duty-1")
    (path, mode) = each(("tax/vat.clean-copy-1.txt", 0), ("tax", 0), ("tax", 0o111), ("tax", 0o444))
    set_mode("acme/tree/{path}", mode)
    expect adoptions_on("2020-01-01") == ["trade/duty.txt=1"]

    result = plan_on("2020-01-01")
    expect result.exit_code == 1
    expect result.stdout.count("tax/vat.txt: NEEDS ATTENTION\n  It couldn't be checked") == 1
  })
}

test "a plan reports once what neither adopting nor a delivery could read" with scenarios {
  with_tool(() => {
    expect deliver_on("2022-06-01").exit_code == 0
    set_mode("acme/tree/tax/vat.txt", 0)
    expect plan_on("2022-06-01").stdout.count("It couldn't be checked") == 1
  })
}
