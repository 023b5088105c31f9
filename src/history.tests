// Runs generated histories on the program and on the model, and compares them after each run.
import server/scenarios { CommandResult, read_file, remove_file, run_command, write_file }
import ./audit { Audit }
import ./model {
  Customer, Day, Delivered, Document, Edition, License, Listing, Pin, Publisher, Span, Tree, date,
}
import ./publisher { files_in }
import ./scenes { adopted, no_row, with_tool }

type Rank = Int where 0 <= it <= 1

type Event =
  | withdraw(edition: u8)
  | correct(edition: u8)
  | repeat_text(edition: u8, other: u8)
  | end_license(license: u8, Day)
  | annotate(Customer, Document, Rank)
  | copy_edition(Customer, Document, Rank, edition: u8)
  | delete(Customer, Document, Rank)
  | lose_ledger(Customer)
  | restore_ledger(Customer, backup: u8)

// Some events, and then a run, which may be for just one customer.
data Turn { events: [Event?; 2], today: Day, only: Customer? }
data PinRow { customer: Customer, edition: u8, span: Span, has_no_start: Bool }
data Revision { document: Document, day: Day, is_withdrawn: Bool }

// A customer's ledger as one run left it, on the disk and in the model.
data Backup { customer: Customer, saved: Text, ledger: Map<Text, Delivered> }

data World { publisher: Publisher, trees: [Tree; 2], backups: List<Backup> = [] }

fn World.play(edit self, event: Event) {
  count = @publisher.editions.size
  match event {
    :withdraw(at) => @publisher.editions[Int(at) % count].is_withdrawn = true
    :correct(at) => @publisher.editions[Int(at) % count].corrections += 1
    :repeat_text(at, other) => @publisher.editions[Int(at) % count].worded_like = Int(other) % count
    :end_license(at, day) => {
      edit span = @publisher.licenses[Int(at) % @publisher.licenses.size].span
      span = Span { one: span.first(), other: day, has_no_end: false }
    }
    :annotate(customer, document, rank) => @save(customer, document.path(rank), "notes")
    :copy_edition(customer, document, rank, at) =>
      @save(customer, document.path(rank), @publisher.text_of(Int(at) % count))
    :delete(customer, document, rank) => {
      remove_file("out/{customer.name}/tree/{document.path(rank)}")
      @trees[Int(customer)].alter(document.path(rank), none)
    }
    :lose_ledger(customer) => {
      remove_file("out/{customer.name}/ledger.json")
      @trees[Int(customer)].set_ledger(Map())
    }
    :restore_ledger(customer, at) => {
      backups = @backups.filter(backup => backup.customer == customer)
      if backups.is_empty() { return }
      backup = backups[Int(at) % backups.size]
      write_file("out/{customer.name}/ledger.json", backup.saved)
      @trees[Int(customer)].set_ledger(backup.ledger)
    }
  }
}

fn World.save(edit self, customer: Customer, path: Str, text: Str) {
  write_file("out/{customer.name}/tree/{path}", text)
  @trees[Int(customer)].alter(path, text)
}

fn World.run(edit self, today: Day, only: Customer?) {
  @publisher.write_catalog()
  scope = if only is some(customer) { " --customer {customer.name}" } else { "" }
  folders = Customer.all.map(customer => files_in("out/{customer.name}"))
  statements = Customer.all.map(customer => files_in("out/{customer.name}/statements"))
  planned = run_command("plan catalog out --on {date(today)}{scope}")
  expect Customer.all.map(customer => files_in("out/{customer.name}")) == folders
  result = run_command("deliver catalog out --on {date(today)}{scope}")
  rights = run_command("rights catalog --on {date(today)}{scope}")

  var plan = "", report = "", errors = "", exit_code = 0
  for at, customer in Customer.all {
    home = "out/{customer.name}"
    has_row = not @publisher.lost_rows.has(customer)
    is_known = has_row or folders[at].any(file => file.starts_with("ledger.json="))
    if only == customer and not is_known {
      errors = "holdings: there's no customer called {customer.name}\n"
      exit_code = 2
    }

    if not is_known or (only is some(other) and other != customer) {
      expect files_in(home) == folders[at]
      continue
    }

    after = @publisher.deliver(customer, @trees[at], today)
    if not has_row and only is none and after.files() != @trees[at].files() {
      expect files_in(home) == folders[at]
      errors.add(no_row(customer.name))
      exit_code = 1
      continue
    }

    expect files_in("{home}/tree") == after.files()
    expect files_in("{home}/work").is_empty()

    audit = Audit { publisher: @publisher, customer, today, before: @trees[at], after }
    title = "for {customer.name}, {date(today)}\n"
    body = section(result.stdout, title)
    audit.check(body)
    audit.check_rights(rights.stdout)
    if not audit.troubled_paths().is_empty() { exit_code = 1 }

    // What's printed is saved just if something changed, and the earlier statements stay.
    var saved = copy statements[at]
    if audit.has_changes() {
      number = saved.size + 1
      saved.push("{number.zero_pad(4)}-{date(today)}.txt=Statement {number} {title}{body}")
      report.add("Statement {number} {title}{body}\n")
    } else if not body.is_empty() {
      report.add("No changes {title}{body}\n")
    }

    expect files_in("{home}/statements") == saved
    if not body.is_empty() { plan.add("Plan {title}{body}\n") }
    json = read_file("{home}/ledger.json") else panic("a run saves it")
    @backups.push(Backup { customer, saved: json, ledger: after.ledger() })
    @trees[at] = after
  }

  expect result == CommandResult { exit_code, stdout: report, stderr: errors }
  expect planned == CommandResult { exit_code, stdout: plan, stderr: errors }
}

fn World.adopt(edit self, today: Day, only: Customer?) {
  @publisher.write_catalog()
  scope = if only is some(customer) { " --customer {customer.name}" } else { "" }
  folders = Customer.all.map(customer => files_in("out/{customer.name}"))
  statements = Customer.all.map(customer => files_in("out/{customer.name}/statements"))
  planned = run_command("plan catalog out --adopt --on {date(today)}{scope}")
  expect Customer.all.map(customer => files_in("out/{customer.name}")) == folders
  result = run_command("adopt catalog out --on {date(today)}{scope}")

  // `run` checks that a plain plan is what a delivery does.
  next = run_command("plan catalog out --on {date(today)}{scope}")
  var plan = "", report = ""
  for at, customer in Customer.all {
    home = "out/{customer.name}"
    is_served = only is none or only == customer
    adoptions = if is_served { @publisher.adoptions(customer, @trees[at], today) } else { Map() }
    title = "for {customer.name}, {date(today)}\n"
    body = adoptions.map((path, file) => adopted(path, file.number)).join("")
    both = body + section(next.stdout, title)
    if not both.is_empty() { plan.add("Plan {title}{both}\n") }
    if adoptions.is_empty() {
      expect files_in(home) == folders[at]
      continue
    }

    number = statements[at].size + 1
    text = "Statement {number} {title}{body}"
    report.add("{text}\n")
    expect files_in("{home}/statements")
      == statements[at] + ["{number.zero_pad(4)}-{date(today)}.txt={text}"]
    expect files_in("{home}/tree") == @trees[at].files()

    var ledger = @trees[at].ledger()
    for path, file in adoptions { ledger[path] = file }
    @trees[at].set_ledger(ledger)
    json = read_file("{home}/ledger.json") else panic("adopting saves it")
    @backups.push(Backup { customer, saved: json, ledger })
  }

  expect result == CommandResult { stdout: report }
  expect planned == CommandResult { exit_code: next.exit_code, stdout: plan }
}

// Replaces the pins. One that shares a day with an earlier one has to be refused, and is left out.
fn World.set_pins(edit self, rows: [PinRow]) {
  @publisher.pins = []
  for row in rows {
    edition = Int(row.edition) % @publisher.editions.size
    pin = Pin { customer: row.customer, edition, span: row.span, has_no_start: row.has_no_start }
    has_room = @publisher.has_room_for(pin)
    @publisher.pins.push(pin)
    if has_room { continue }

    @publisher.write_catalog()
    result = run_command("deliver catalog out")
    expect result.exit_code == 2
    expect result.stderr.starts_with("holdings: pins.csv: line {@publisher.pins.size + 1}: ")
    _ = @publisher.pins.pop()
  }
}

// Returns the lines from a heading to the next blank one, or "" if there's no such heading.
fn section(output: Str, title: Str) -> Text {
  rest = output.cut_text(title).1 else return ""
  "{rest.cut_text("\n\n").0}\n"
}

// Tax has vat, and trade has both documents, each for a time or always. One more row may repeat
// one.
fn listings_for(spans: [Span?; 3], extra: Listing) -> List<Listing> {
  pairs: [(model.Package, Document); 3] = [(:tax, :vat), (:trade, :vat), (:trade, :duty)]
  var listings: List<Listing> = [extra]
  for at, (package, document) in pairs {
    span = spans[at] else Span { one: 0, other: 0, has_no_end: true }
    listings.push(Listing { package, document, span, has_no_start: spans[at] is none })
  }

  listings
}

fn World.new(
  licenses: [License],
  spans: [Span?; 3],
  extra: Listing,
  revisions: [Revision],
) -> World {
  originals = Document.all.map(document => Revision { document, day: 0, is_withdrawn: false })
  editions = (originals + revisions.sorted_by(revision => revision.day)).map(revision => {
    Edition { document: revision.document, day: revision.day, is_withdrawn: revision.is_withdrawn }
  })

  World {
    publisher: Publisher { editions, listings: listings_for(spans, extra), licenses },
    trees: [Tree {}, Tree {}],
  }
}

fn World.play_all(edit self, events: [Event?]) {
  for event in events {
    if event is some(happening) { @play(happening) }
  }
}

test "any history leaves the trees and statements that a simple model gives" (
  licenses: [License; 6],
  spans: [Span?; 3],
  extra: Listing,
  revisions: [Revision; 4],
  turns: [Turn; 8],
) with scenarios {
  set_time_limit(120s)
  var world = World(licenses, spans, extra, revisions)
  with_tool(
    () => for turn in turns {
      world.play_all(turn.events)
      world.run(turn.today, turn.only)
    }
  )
}

test "any history in which customers' rows go missing and come back matches the model" (
  licenses: [License; 6],
  spans: [Span?; 3],
  extra: Listing,
  revisions: [Revision; 4],
  turns: [(Turn, [Customer?; 2]); 8],
) with scenarios {
  set_time_limit(120s)
  var world = World(licenses, spans, extra, revisions)
  with_tool(
    () => for (turn, lost) in turns {
      world.publisher.lost_rows = Customer.all.filter(customer => lost.has(customer))
      world.play_all(turn.events)
      world.run(turn.today, turn.only)
    }
  )
}

// A file that's put in a tree ahead of an adoption, so that most have something to find.
data Leftover { customer: Customer, rank: Rank, edition: u8 }

test "any history in which files are adopted between the deliveries matches the model" (
  licenses: [License; 6],
  spans: [Span?; 3],
  extra: Listing,
  revisions: [Revision; 4],
  rounds: [([Leftover; 2], Turn, Turn); 4],
) with scenarios {
  set_time_limit(120s)
  var world = World(licenses, spans, extra, revisions)
  with_tool(
    () => for (leftovers, adoption, delivery) in rounds {
      for leftover in leftovers {
        editions = world.publisher.editions
        document = editions[Int(leftover.edition) % editions.size].document
        world.play(:copy_edition(leftover.customer, document, leftover.rank, leftover.edition))
      }

      world.play_all(adoption.events)
      world.adopt(adoption.today, adoption.only)
      world.play_all(delivery.events)
      world.run(delivery.today, delivery.only)
    }
  )
}

test "any history in which pins come and go matches the model" (
  licenses: [License; 6],
  spans: [Span?; 3],
  extra: Listing,
  revisions: [Revision; 4],
  rounds: [([PinRow; 6], [(Turn, Bool); 2]); 3],
) with scenarios {
  set_time_limit(120s)
  var world = World(licenses, spans, extra, revisions)
  with_tool(
    () => for (pins, turns) in rounds {
      world.set_pins(pins)
      for (turn, adopts) in turns {
        world.play_all(turn.events)
        if adopts { world.adopt(turn.today, turn.only) }
        world.run(turn.today, turn.only)
      }
    }
  )
}
