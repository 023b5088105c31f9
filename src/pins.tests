// Pins, where they meet the program's other rules.
import file_details
import io
import system
import server/scenarios {
  CommandResult, main_host, power_loss, remove_file, run_command, write_file,
}
import ./publisher { Loss, files_in, withdraw, write_pins }
import ./scenes { adopted, before_lapse, deliver_on, refused, times_stated, tree, with_tool }

fn expect_all_commands_refused(message: Str) {
  before = files_in("out")
  for command in [
    "rights catalog",
    "plan catalog out",
    "deliver catalog out",
    "adopt catalog out",
  ] {
    expect run_command("{command} --on 2024-01-01") == refused(message)
  }

  expect files_in("out") == before
}

test "a doubtful pin stops every command, and changes no tree" with scenarios {
  before_lapse(() => {
    write_pins(["acme,tax/vat.txt,1,,", "acme,trade/duty.txt,2,,2021-12-31"])
    expect_all_commands_refused(
      "pins.csv: line 3: edition 2 of trade/duty.txt isn't in editions.csv"
    )
  })
}

type Unreadable = shut_off | folder | dangling_link | pipe | not_text

test "a pins.csv that can't be read isn't taken for a missing one" with scenarios {
  before_lapse(() => {
    kind = each(Unreadable.all)
    main_host().edit_disk(disk => disk.ignores_modes = false)
    reason: system.FsError = main_host().run_function(() => {
      folder = io.Folder.open_to_edit("catalog")
      match kind {
        :shut_off => {
          folder.save("pins.csv", "customer,document,edition,start,end\n")
          file_details.set_metadata(folder, "pins.csv", mode: 0)
          system.FsError.denied
        }
        :folder => {
          folder.make_folders("pins.csv")
          :is_folder
        }
        :dangling_link => {
          file_details.make_symlink_below(folder, "pins.csv", "lost.csv")
          :link
        }
        :pipe => {
          file_details.make_pipe("catalog/pins.csv", 0o600)
          :not_file
        }
        :not_text => {
          folder.save("pins.csv", [0xff])
          :not_utf8
        }
      }
    })

    expect_all_commands_refused(io.Error { path: "catalog/pins.csv", reason }.unquoted())
  })
}

// Leaves acme on edition 1 of vat, by a pin with no end, though they may hold edition 3.
fn while_pinned(scene: fn()) {
  with_tool(() => {
    write_pins(["acme,tax/vat.txt,1,,"])
    expect deliver_on("2023-06-01").exit_code == 0
    expect tree() == ["tax/vat.txt=vat-1", "trade/duty.txt=duty-1"]
    scene()
  })
}

test "the newest edition comes back once a pin's row goes" with scenarios {
  while_pinned(() => {
    if each(false, true) { write_pins([]) } else { remove_file("catalog/pins.csv") }
    expect deliver_on("2023-06-01") == CommandResult {
      stdout: """
        Statement 2 for acme, 2023-06-01
        tax/vat.txt: updated from edition 1 to edition 3
          Edition 3 is the newest that you may hold: license B (Trade) is in force.


        """,
    }
  })
}

test "a pinned edition that's withdrawn gives way to the newest" with scenarios {
  while_pinned(() => {
    withdraw("vat-1")
    expect deliver_on("2023-06-02") == CommandResult {
      stdout: """
        Statement 2 for acme, 2023-06-02
        tax/vat.txt: updated from edition 1 to edition 3
          Edition 1 was withdrawn by the publisher.
          Edition 3 is the newest that you may hold: license B (Trade) is in force.


        """,
    }
  })
}

test "a pin keeps no edition once its license has lapsed" with scenarios {
  with_tool(() => {
    write_pins(["acme,tax/vat.txt,3,,", "acme,trade/duty.txt,1,,"])
    expect deliver_on("2023-12-31").stdout.count("is pinned for you.") == 2
    result = deliver_on("2024-01-01")
    expect result.exit_code == 0 and not result.stdout.contains("pinned")
    expect tree() == ["tax/vat.txt=vat-2"]
  })
}

test "a rollback to a pinned edition also says if the one that it replaces was withdrawn"
    with scenarios {
  before_lapse(() => {
    write_pins(["acme,tax/vat.txt,1,2023-06-02,2023-06-02"])
    withdraw("vat-3")
    expect deliver_on("2023-06-02") == CommandResult {
      stdout: """
        Statement 2 for acme, 2023-06-02
        tax/vat.txt: rolled back from edition 3 to edition 1
          Edition 3 was withdrawn by the publisher.
          Edition 1 is pinned for you until 2023-06-02.


        """,
    }
  })
}

test "a copy of a newer edition isn't reported for a pin, and is adopted as that edition"
    with scenarios {
  while_pinned(() => {
    write_file("out/acme/tree/tax/vat.txt", "vat-3")
    expect deliver_on("2023-06-01").exit_code == 0
    expect tree()
      == ["tax/vat.clean-copy-1.txt=vat-1", "tax/vat.txt=vat-3", "trade/duty.txt=duty-1"]
    expect run_command("adopt catalog out --on 2023-06-01")
      == CommandResult { stdout: "Statement 3 for acme, 2023-06-01\n{adopted("tax/vat.txt", 3)}\n" }
  })
}

test "a newer edition stays while the pinned one's file is lost" with scenarios {
  before_lapse(() => {
    before = tree()
    write_pins(["acme,tax/vat.txt,1,,"])
    each(Loss.all).befall("vat-1")
    result = deliver_on("2023-06-02")
    expect result.exit_code == 1 and result.stdout.contains("tax/vat.txt: NEEDS ATTENTION")
    expect tree() == before
  })
}

test "a pinned customer doesn't need the newest edition's file" with scenarios {
  while_pinned(() => {
    each(Loss.all).befall("vat-3")
    expect deliver_on("2023-06-02") == CommandResult {}
  })
}

test "if a run is cut short on a pin's last day, the pin is stated only under that date"
    with scenarios {
  before_lapse(() => {
    before = tree()
    write_pins(["acme,tax/vat.txt,1,2023-06-02,2023-06-02"])
    _ = simulate(only: [:crash], () => deliver_on("2023-06-02"))
    times = if tree() == before { 0 } else { 1 }

    expect deliver_on("2023-06-03").exit_code == 0
    power_loss()
    expect tree() == before
    expect times_stated("pinned") == times
    expect times_stated("2023-06-02\ntax/vat.txt: rolled back from edition 3 to edition 1") == times
    expect times_stated("2023-06-03\ntax/vat.txt: updated from edition 1 to edition 3") == times
  })
}
