// Trouble with one document, customer or stream holds up nothing else.
import server/scenarios { main_host, run_command, write_file }
import ./publisher { files_in }
import ./scenes { before_lapse, lapse, times_stated, tree }

test "an edition that's too big for the disk doesn't hold up a lapse" with scenarios {
  before_lapse(() => {
    write_file("catalog/trusts-1", "x".repeat(200_000))
    main_host().edit_disk(disk => disk.free_bytes = 100_000)
    expect run_command(lapse).exit_code == 1
    expect tree() == ["tax/notes.txt=mine", "tax/vat.txt=vat-2"]
    expect times_stated("Should have added edition 1, but couldn't") == 1
    expect files_in("out/acme/work").is_empty()
  })
}
