// Shares out the room on a tight disk. An edition that may no longer be held has to go, so its
// document is urgent. Room goes first to a customer's urgent documents, then to those of the
// customers after them, and only then to their other documents.
//
// Room is held by filling a file, so that nothing else can take it. `Budget` has one for a run's
// statement and ledger, and `LaterRollbacks` has another for the customers who are still to come.
import io
import json
import time { Date }
import ./catalog { Catalog }
import ./contents { Library }
import ./cut_run
import ./ledger { Ledger }
import ./plan { Change, Holding }
import ./reasons
import ./rights { Document }
import ./statement { Statement }

// It's in a customer's work/.
const budget_reserve_name = "reserve"

// It's among the deliveries, where no customer's name begins with a dot.
const rollbacks_reserve_name = ".holdings-reserve"

// A file takes whole blocks, and a new folder takes one.
const block_size = 4096

// A statement's heading, or a run's own fields in the ledger, are no longer than this.
const heading_size = 500

// In a JSON list, each name has two quotes and a comma.
const list_item_overhead = 3

const max_write_size = 1 << 20

fn on_disk(size: Int) -> Int { size.round_up(block_size) }

// Returns the documents of which the ledger lists an edition that the customer may no longer hold.
pub fn urgent_documents(
  catalog: Catalog,
  customer: Str,
  records: Ledger,
  today: Date,
) -> Set<Text> {
  Set.of(why_urgent(catalog, customer, records, today).keys())
}

// Returns the reason for each urgent document.
fn why_urgent(catalog: Catalog, customer: Str, records: Ledger, today: Date) -> Map<Text, Text> {
  licenses = catalog.licenses_of(customer)
  var urgent = Map<Text, Text>()
  for _, held in records.files {
    // Any number of a document's copies may have been adopted.
    if urgent.has(held.document) { continue }

    document = catalog.documents.get(held.document) else Document {}
    why = reasons.why_not_allowed(licenses, document, held.edition, today) else continue
    urgent[held.document] = why
  }

  urgent
}

// Holds the room for one run's records, from its first change until it's settled.
pub type Budget { needs: Needs, reserve: Reserve }

pub fn Budget.new(take work: io.Folder, records: Ledger) -> Budget {
  Budget { needs: Needs(records), reserve: Reserve(work, budget_reserve_name) }
}

// Takes the room to record a change, and then calls `stage`. The change only counts if both work.
pub fn Budget.add_change(
  edit self,
  change: Change,
  new_folders: [Text],
  stage: fn() fails io.Error,
) {
  needs = @needs.with_change(change, new_folders)
  @reserve.hold(needs.peak())
  stage()
  @needs = needs
}

// Takes the room that comes before the changes that aren't urgent: that of the later customers, and
// enough to state every problem. `so_far` has those up to now. Returns the failure if it can't.
pub fn Budget.hold_for_rest(
  edit self,
  rest: [Change],
  take so_far: Statement,
  edit for_later: LaterRollbacks,
) -> io.Error? {
  if not rest.is_empty() {
    for_later.hold() catch e { return e }
  }

  // Any of the rest may fail too.
  cause = @reserve.folder.error(budget_reserve_name, :full).unquoted()
  problems = so_far.problems + rest.map(change => statement.not_done(change, cause))
  needs = Needs { ..@needs, problems_size: Statement { ..so_far, problems }.text().size }
  @reserve.hold(needs.peak()) catch e { return e }
  @needs = needs
  none
}

// Gives the room back, so that the run's changes can be listed in the ledger and the flag.
pub fn Budget.give_way_to_list(edit self) { @reserve.hold(0) }

pub fn Budget.hold_for_settling(edit self) { @reserve.hold(@needs.to_settle()) }

// Gives the room back for good, just before the records need it. The run that took it may have been
// cut short, so this goes by the file's name.
pub fn release_budget(work: io.Folder) { work.remove(budget_reserve_name, durable: false) }

// What a run has to write besides the new files. The sizes are in bytes.
data Needs {
  ledger_size: Int,
  changes_size: Int = heading_size,  // in JSON, which is longer than in a statement
  problems_size: Int = 0,
  folder_count: Int = 0,
}

fn Needs.new(records: Ledger) -> Needs { Needs { ledger_size: json.encode(records).size } }

fn Needs.with_change(self, change: Change, new_folders: [Text]) -> Needs {
  // The run may list the path again, as with a new inode, and lists each new folder.
  names_size = change.path.size + new_folders.sum(folder => folder.size + list_item_overhead)
  Needs {
    ..self,
    changes_size: @changes_size + json.encode(change).size + names_size,
    folder_count: @folder_count + new_folders.size,
  }
}

// What the records still take once the run is over. statements/ itself may have to grow.
fn Needs.kept(self) -> Int {
  statement = on_disk(@changes_size + @problems_size) + 2 * block_size
  statement + @longest_ledger() - on_disk(@ledger_size)
}

// The most that's needed at once. A ledger is saved beside the last one.
fn Needs.peak(self) -> Int { @kept() + @longest_ledger() + @folder_count * block_size }

// What's still needed once the ledger lists the changes. The flag in work/ is as long as their
// list, and gives its room back.
fn Needs.to_settle(self) -> Int { @kept() + on_disk(@ledger_size) - on_disk(@changes_size) }

fn Needs.longest_ledger(self) -> Int { on_disk(@ledger_size + @changes_size) }

// Keeps room for the urgent changes of the customers whose turn hasn't come.
pub type LaterRollbacks {
  reserve: Reserve,
  to_leave: Map<Text, Int>,  // the bytes that each customer has to leave for those after them
}

// `customers` are in the order of their turns. No room is taken yet.
pub fn LaterRollbacks.new(
  take deliveries: io.Folder,
  customers: [Text],
  catalog: Catalog,
  today: Date,
  edit library: Library,
) -> LaterRollbacks {
  to_leave = room_to_leave(deliveries, customers, catalog, today, edit library)
  var reserve = Reserve(deliveries, rollbacks_reserve_name)
  reserve.discard()  // A killed run may have left one.
  LaterRollbacks { reserve, to_leave }
}

// Gives back the room that was kept for this customer.
pub fn LaterRollbacks.begin_turn(edit self, customer: Str) {
  @reserve.set_goal(@to_leave[customer])
}

fn LaterRollbacks.hold(edit self) {
  // This user may have no right to write beside the customers' folders.
  @reserve.fill() catch io.Error { reason: :denied, .. } {}
}

pub fn LaterRollbacks.release(edit self) { @reserve.discard() }

fn room_to_leave(
  deliveries: io.Folder,
  customers: [Text],
  catalog: Catalog,
  today: Date,
  edit library: Library,
) -> Map<Text, Int> {
  claim never uses files except [files.read]

  var to_leave = Map<Text, Int>(), needed = 0
  for at, customer in reverse customers {
    to_leave[customer] = needed

    // Nobody comes before the first, and a customer with no row is skipped.
    if at == 0 or not catalog.licenses.has(customer) { continue }

    // Any trouble is reported in the customer's own turn.
    records = {
      home = contents.open_if_there(deliveries, customer) else continue
      cut_run.current_ledger(home)
    } catch _ {
      continue
    }

    rollbacks = estimate_rollbacks(catalog, customer, records, today, edit library) else continue
    needed = rollbacks.room_needed(needed)
  }

  to_leave
}

// What one customer's urgent changes take. The sizes are those on the disk.
data Rollbacks { needs: Needs, sent_size: Int = 0, taken_size: Int = 0 }

// Returns none if nothing is urgent. It goes by the ledger, so that no tree is read twice, and
// counts each urgent document as if it were sent afresh, and all its files were removed.
fn estimate_rollbacks(
  catalog: Catalog,
  customer: Str,
  records: Ledger,
  today: Date,
  edit library: Library,
) -> Rollbacks? {
  urgent = why_urgent(catalog, customer, records, today)
  if urgent.is_empty() { return none }

  licenses = catalog.licenses_of(customer)
  own_pins = catalog.pins_of(customer)
  var estimate = Rollbacks { needs: Needs(records) }
  for name, _ in urgent {
    document = catalog.documents.get(name) else continue
    pins = rights.pins_for(own_pins, name)
    edition = rights.due_edition(licenses, pins, document, today) else continue

    // An edition that can't be read won't be sent.
    text = library.read_to_compare(edition.file) catch _ { continue }
    sent = Holding { document: name, edition: edition.number, contents: text }
    why = reasons.why_due(licenses, pins, document, edition, today)
    estimate.count(Change { path: name, step: :add(sent), reasons: [why] })
  }

  for path, held in records.files {
    why = urgent.get(held.document) else continue
    estimate.count(Change { path, step: :remove(held), reasons: [why] })
  }

  estimate
}

fn Rollbacks.count(edit self, change: Change) {
  @needs = @needs.with_change(change, [])
  if change.step.after() is some(sent) { @sent_size += on_disk(sent.contents.size) }
  if change.step.before() is some(taken) { @taken_size += on_disk(taken.contents.size) }
}

// Returns the room that has to be left before this customer's turn, if `later` has to be left after
// it. The two needs come one after the other, so the larger is taken and not their sum. That can
// fall short, since the reserve goes on holding `later` during the turn. NOTES.md asks about it.
fn Rollbacks.room_needed(self, later: Int) -> Int {
  // The old files stay on the disk until the run is settled, so they free nothing yet.
  during_turn = @sent_size + @needs.peak()

  // Once they're gone, their room makes up for the new files, but isn't promised to anyone else.
  after_turn = max(@sent_size - @taken_size, 0) + @needs.kept() + later
  max(during_turn, after_turn)
}

// A file that does nothing but take up room until that's needed.
type Reserve { folder: io.Folder, name: Text, file: io.File?, size: Int, goal: Int }

fn Reserve.new(take folder: io.Folder, name: Str) -> Reserve {
  Reserve { folder, name, file: none, size: 0, goal: 0 }
}

// Gives back any room beyond the goal, but takes none.
fn Reserve.set_goal(edit self, goal: Int) {
  @goal = goal
  if @size > goal and @file is some(file) {
    file.resize(goal)
    @size = goal
  }
}

// Takes all the room that's missing, or fails and takes none.
fn Reserve.fill(edit self) {
  if @size >= @goal { return }
  if @file is none { @file = @folder.create_new(@name, replacing: none) }
  file = @file else panic("it has been created")
  for at in @size..@goal by max_write_size {
    file.add(" ".repeat(min(@goal - at, max_write_size))) catch e {
      file.resize(@size)
      fail e
    }
  }

  @size = @goal
}

fn Reserve.hold(edit self, size: Int) {
  @set_goal(size)
  @fill()
}

// If the file can't be removed, that holds up no delivery, and the next one tries again.
fn Reserve.discard(edit self) {
  @file = none
  @size = 0
  @folder.remove(@name, durable: false) catch _ {}
}
