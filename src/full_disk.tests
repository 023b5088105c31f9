// Deliveries on a disk that's full, or nearly so.
import json
import sim
import server/scenarios { CommandResult, power_loss, run_command, write_file }
import ./ledger { Ledger, Run }
import ./pausing { kill_anywhere, pause_anywhere }
import ./plan { Change, Holding, Step }
import ./publisher { add_row, files_in, withdraw }
import ./replay { expect_true_statements }
import ./samples { day, fingerprint_of }
import ./scenes {
  before_lapse, deliver_on, lapse, ledger_path, saved_ledger, set_free_bytes, times_stated, tree,
  with_tool,
}

const customers: List<Text> = ["acme", "baker"]
const deliver = "deliver catalog out --on 2023-06-02"

type Count = Int where 0 <= it <= 40
type Kilobytes = Int where 0 <= it <= 200

// An edition that two customers hold is withdrawn as new documents come.
data Demand {
  new_count: Count,
  new_size: Kilobytes,
  rollback_size: Kilobytes,
  baker_count: Count,  // other documents of baker's, which make their ledger longer
  baker_gets_new: Bool,
}

fn add_document(package: Str, name: Str, size: Int) {
  add_row("editions.csv", "{name}/text.txt,1,2021-03-01,valid,{name}")
  add_row("packages.csv", "{package},{name}/text.txt,,")
  write_file("catalog/{name}", "text-1 {"x".repeat(size)}")
}

fn Demand.arise(self, scene: fn()) {
  with_tool(() => {
    add_row(
      "licenses.csv",
      "C,baker,{if @baker_gets_new { "Trade" } else { "Tax" }},2023-01-01,,lasting",
    )
    add_row("licenses.csv", "D,baker,Own,2023-01-01,,lasting")
    for n in 0..=@baker_count { add_document("Own", "own{n}", 0) }
    write_file("catalog/vat-2", "vat-2 {"x".repeat(@rollback_size * 1000)}")
    expect deliver_on("2023-06-01").exit_code == 0

    for n in 0..@new_count { add_document("Trade", "new{n}", @new_size * 1000) }
    withdraw("vat-3")
    scene()
  })
}

fn has(customer: Str, start: Str) -> Bool {
  files_in("out/{customer}/tree").any(file => file.starts_with(start))
}

// Whatever fitted, it's stated, the rest is reported, and no room is left taken.
fn Demand.expect_tidy_end(self, result: CommandResult) {
  var missing = 0
  for customer in customers {
    expect_true_statements(customer)
    expect files_in("out/{customer}/work").is_empty()
    if has(customer, "tax/vat.txt=vat-3") { missing += 1 }
    if customer == "baker" and not @baker_gets_new { continue }
    missing += @new_count - files_in("out/{customer}/tree").count(file => file.starts_with("new"))
  }

  expect files_in("out").count(file => not file.cut('=').0.has('/')) == 1
  expect result.stderr == "" and result.exit_code == min(missing, 1)
  expect result.stdout.count("the disk is full\n") == missing
}

test "new documents never take the room that anyone's withdrawal needs" (
  demand: Demand,
  spare: Kilobytes,
) with scenarios {
  set_time_limit(120s)
  demand.arise(() => {
    records_size = 25_000
    set_free_bytes((2 * demand.rollback_size + spare) * 1000 + records_size)
    result = run_command(deliver)
    demand.expect_tidy_end(result)
    for customer in customers { expect has(customer, "tax/vat.txt=vat-2") }

    // Nor is much more held back than the records of the new documents need.
    fitting = (spare - 50) / (demand.new_size + 6)
    added = files_in("out/acme/tree").count(file => file.starts_with("new"))
    expect added >= min(fitting, demand.new_count)
  })
}

test "however little room there is, no run gets stuck" (demand: Demand, free_bytes: u16)
    with scenarios {
  set_time_limit(120s)
  demand.arise(() => {
    set_free_bytes(Int(free_bytes))
    for _ in 0..3 { demand.expect_tidy_end(run_command(deliver)) }
  })
}

const crowd = Demand {
  new_count: 3,
  new_size: 40,
  rollback_size: 0,
  baker_count: 0,
  baker_gets_new: false,
}

test "wherever a run is killed on a tight disk, the next rolls everyone back" with scenarios {
  set_time_limit(120s)
  crowd.arise(() => {
    set_free_bytes(130_000)
    if not kill_anywhere(deliver) { return }
    crowd.expect_tidy_end(run_command(deliver))
    for customer in customers { expect has(customer, "tax/vat.txt=vat-2") }
  })
}

test "whenever something else fills the disk, the statements stay true" with scenarios {
  set_time_limit(120s)
  crowd.arise(() => {
    (_, filled) = pause_anywhere(deliver, () => set_free_bytes(0))
    if filled is none { return }

    // If the new documents are in work/, the room that they take is enough to go on.
    is_staged = files_in("out/acme/work").any(file => file.size > 40_000)
    if not is_staged { set_free_bytes(30_000) }
    crowd.expect_tidy_end(run_command(deliver))
    for customer in customers { expect has(customer, "tax/vat.txt=vat-2") }
  })
}

// Leaves acme with a cut run, whose one addition is still in its slot, and has no reserve.
fn cut_short_before_adding(text: Str) {
  records = saved_ledger()
  contents = fingerprint_of(text)
  step = Step.add(Holding { document: "new.txt", edition: 1, contents })
  changes: List<Change> = [Change { path: "new.txt", step, reasons: [] }]
  unsettled = Run { date: day("2023-06-02"), changes, id: "1" }
  write_file(ledger_path, json.encode(Ledger { ..records, unsettled }))
  write_file("out/acme/work/0", text)
  write_file("out/acme/work/run-1", "")
}

test "an unmade addition gives up its room, and isn't stated, whatever fails" with scenarios {
  set_time_limit(120s)
  with_tool(() => {
    expect deliver_on("2023-06-01").exit_code == 0
    cut_short_before_adding("text-1 {"x".repeat(30_000)}")
    withdraw("vat-3")
    set_free_bytes(0)
    _ = simulate(() => run_command(deliver))
    power_loss()
    expect run_command(deliver).exit_code == 0
    expect has("acme", "tax/vat.txt=vat-2")
    expect_true_statements("acme")
  })
}

test "a full disk leaves the tree as it was, and no space taken" with scenarios {
  before_lapse(() => {
    before = tree()
    set_free_bytes(100)
    expect run_command(lapse).exit_code == 1
    expect tree() == before
    expect files_in("out/acme/work").is_empty()
  })
}

test "an edition that's too big for the disk doesn't hold up a lapse" with scenarios {
  before_lapse(() => {
    write_file("catalog/trusts-1", "x".repeat(200_000))
    set_free_bytes(100_000)
    expect run_command(lapse).exit_code == 1
    expect tree() == ["tax/notes.txt=mine", "tax/vat.txt=vat-2"]
    expect times_stated("Should have added edition 1, but couldn't") == 1
    expect files_in("out/acme/work").is_empty()
  })
}

test "whatever the new editions' sizes, a lapse is carried out and stated" with scenarios {
  set_time_limit(120s)
  before_lapse(() => {
    // It may be copied first or last, and may fit easily, with too little to spare, or not at all.
    path = each("annex.txt", "yearbook.txt")
    size = each(1000, 50_000, 97_000, 98_000, 99_000, 99_900, 100_000, 200_000)
    add_row("editions.csv", "{path},1,2021-03-01,valid,large")
    add_row("packages.csv", "Wills,{path},,")
    write_file("catalog/large", "x".repeat(size))
    set_free_bytes(100_000)

    result = run_command(lapse)
    has_arrived = tree().any(file => file.starts_with(path))
    if size <= 50_000 { expect has_arrived }
    expect result.stderr == "" and result.exit_code == if has_arrived { 0 } else { 1 }
    expect times_stated("{path}: added") == if has_arrived { 1 } else { 0 }
    expect times_stated("tax/vat.txt: rolled back") == 1
    expect times_stated("trade/duty.txt: removed") == 1
    expect files_in("out/acme/work").is_empty()
  })
}
