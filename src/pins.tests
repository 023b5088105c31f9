// Pins, where they meet the program's other rules.
import file_details
import io
import system
import server/scenarios { CommandResult, main_host, run_command, write_file }
import ./publisher { files_in, write_pins }
import ./scenes { before_lapse }

fn expect_refusal(message: Str) {
  before = files_in("out")
  for command in [
    "rights catalog",
    "plan catalog out",
    "deliver catalog out",
    "adopt catalog out",
  ] {
    expect run_command("{command} --on 2024-01-01")
      == CommandResult { exit_code: 2, stderr: "holdings: {message}\n" }
  }

  expect files_in("out") == before
}

test "a doubtful pin stops every command, and changes no tree" with scenarios {
  before_lapse(() => {
    write_pins(["acme,tax/vat.txt,1,,", "acme,trade/duty.txt,2,,2021-12-31"])
    expect_refusal("pins.csv: line 3: edition 2 of trade/duty.txt isn't in editions.csv")
  })
}

type Unreadable = shut_off | folder | dangling_link | pipe | not_text

test "a pins.csv that can't be read isn't taken for a missing one" with scenarios {
  before_lapse(() => {
    kind = each(Unreadable.all)
    main_host().edit_disk(disk => disk.ignores_modes = false)
    reason: system.FsError = main_host().run_function(() => {
      folder = io.Folder.open_to_edit("catalog")
      match kind {
        :shut_off => {
          folder.save("pins.csv", "customer,document,edition,start,end\n")
          file_details.set_metadata(folder, "pins.csv", mode: 0)
          system.FsError.denied
        }
        :folder => {
          folder.make_folders("pins.csv")
          :is_folder
        }
        :dangling_link => {
          file_details.make_symlink_below(folder, "pins.csv", "lost.csv")
          :link
        }
        :pipe => {
          file_details.make_pipe("catalog/pins.csv", 0o600)
          :not_file
        }
        :not_text => {
          folder.save("pins.csv", [0xff])
          :not_utf8
        }
      }
    })

    expect_refusal(io.Error { path: "catalog/pins.csv", reason }.unquoted())
  })
}
