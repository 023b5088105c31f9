// Checks a statement against the model: it has each change, no other, and only true reasons.
import ./model { Customer, Day, Document, Publisher, Tree, date }

// One run for one customer, as the model has it.
pub data Audit {
  publisher: read Publisher,
  customer: Customer,
  today: Day,
  before: read Tree,
  after: read Tree,
}

// A line of a statement, with the indented ones below it.
data Entry { line: Text, reasons: List<Text> = [] }

fn entries_in(text: Str) -> List<Entry> {
  var entries = List<Entry>()
  for line in text.lines() {
    if line.strip_prefix("  ") is some(reason) {
      entries[entries.size - 1].reasons.push(reason)
    } else {
      entries.push(Entry { line })
    }
  }

  entries
}

pub fn Audit.has_changes(self) -> Bool { @before.intact != @after.intact }

// The unrecorded copies, and the files that the customer has written in and whose editions they may
// no longer hold.
pub fn Audit.troubled_paths(self) -> List<Text> {
  changed: List<Text> =
    @after.altered.filter_map((path, file) => if @is_allowed(file.number) { none } else { path })
  Set.of(@unrecorded().keys() + changed).keys()
}

fn Audit.unrecorded(self) -> Map<Text, Int> { @publisher.unrecorded(@customer, @before, @today) }

// Takes a statement without its heading.
pub fn Audit.check(self, body: Str) {
  entries = entries_in(body)
  paths = Set.of(@before.intact.keys() + @after.intact.keys())
  expected = paths.filter_map(path => "{path}: {try @change_at(path)}")
    + @troubled_paths().map(path => "{path}: NEEDS ATTENTION")
  expect entries.map(entry => entry.line).sorted() == expected.sorted()

  for entry in entries {
    path = entry.line.cut(':').0
    if entry.line.ends_with("NEEDS ATTENTION") {
      expect entry.reasons.size == 1
      @check_warning(path, entry.reasons[0])
    } else {
      @check_reasons(path, entry.reasons)
    }
  }
}

fn Audit.check_warning(self, path: Str, message: Str) {
  if @unrecorded().get(path) is some(number) {
    (why, rest) = message.cut_text(" This file is")
    expect rest == " an unrecorded copy of edition {number}, so it was left alone."
    @check_loss(number, why)
  } else {
    (why, rest) = message.cut_text(" You've changed")
    expect rest == " this file, so it was left alone."
    @check_loss(@after.altered[path].number, why)
  }
}

// Takes the lines that `rights` prints for everyone.
pub fn Audit.check_rights(self, output: Str) {
  for document in Document.all {
    start = "{@customer.name}: {document.path()}: "
    reasons = output.lines().filter_map(line => line.strip_prefix(start))
    if @publisher.due(@customer, document, @today) is some(number) {
      expect reasons.size == 1 and @grant(number) == reasons[0]
    } else {
      expect reasons.is_empty()
    }
  }
}

fn Audit.is_allowed(self, number: Int) -> Bool { @publisher.allows(@customer, number, @today) }

fn Audit.change_at(self, path: Str) -> Text? {
  match (@before.intact.get(path), @after.intact.get(path)) {
    (none, some(now)) => "added edition {now.number}"
    (some(was), none) => "removed edition {was.number}"
    (some(was), some(now)) if was.number < now.number =>
      "updated from edition {was.number} to edition {now.number}"
    (some(was), some(now)) if was.number > now.number =>
      "rolled back from edition {was.number} to edition {now.number}"
    (some(was), some(now)) if was.text != now.text => "reissued edition {now.number}"
    else => none
  }
}

// Each fact that bears on the change is given once, and nothing else is.
fn Audit.check_reasons(self, path: Str, reasons: [Text]) {
  var rest = copy reasons
  was = @before.intact.get(path)
  if was is some(file) and not @is_allowed(file.number) {
    expect not rest.is_empty()
    @check_loss(file.number, rest.remove(0))
  }

  var facts = List<Text>()
  if @after.intact.get(path) is some(now) {
    grant = rest.find_where(reason => @grant(now.number) == reason)
    expect grant is not none
    if grant is some(at) { _ = rest.remove(at) }

    own_path = @publisher.editions[now.number].document.path()
    if @before.altered.has(path) { facts.push("The file was missing from your tree.") }
    if was?.number == now.number {
      facts.push("The publisher has corrected this edition's file.")
    }

    if @after.own.has(own_path) {
      facts.push("This is a clean copy. Your own file at {own_path} was left alone.")
    }
  } else if was is some(file) and @holds(@publisher.editions[file.number].document) {
    facts.push("This copy is spare, as the document goes under an earlier name.")
  }

  expect rest == facts
}

fn Audit.holds(self, document: Document) -> Bool {
  @after.intact.any((_, file) => @publisher.editions[file.number].document == document)
}

// Says why the customer may have this edition. The license that's named is the first in force, or
// else the first that keeps it.
fn Audit.grant(self, number: Int) -> Text? {
  edition = @publisher.editions[number]
  if @publisher.pin_on(@customer, edition.document, @today) is some(pin) and pin.edition == number {
    last = pin.span.last() else return "Edition {number} is pinned for you."
    return "Edition {number} is pinned for you until {date(last)}."
  }

  start = "Edition {number} is the newest that you may"
  for (id, license) in @publisher.licenses_of(@customer) {
    if @publisher.pays_for(license, edition.document, @today) {
      return "{start} hold: license {id} ({license.package.name}) is in force."
    }
  }

  for (id, license) in @publisher.licenses_of(@customer) {
    if license.is_lasting and @publisher.pays_for(license, edition.document, edition.day) {
      title = "license {id} ({license.package.name})"
      return "{start} keep: it was published on {date(edition.day)}, under your lasting {title}."
    }
  }

  none
}

// Checks why an edition is said to be no longer allowed.
fn Audit.check_loss(self, number: Int, reason: Str) {
  edition = @publisher.editions[number]
  if edition.is_withdrawn {
    expect reason == "Edition {number} was withdrawn by the publisher."
    return
  }

  if @today < edition.day {
    expect reason == "Edition {number} isn't out until {date(edition.day)}."
    return
  }

  // Each license is accounted for if its package has ever had the document.
  var lapses = List<Text>()
  for (id, license) in @publisher.licenses_of(@customer) {
    rows = @publisher.listings.filter(listing => listing.package == license.package)
    if not rows.any(listing => listing.document == edition.document) { continue }

    kept = if license.is_lasting {
      "keeps only what was published under it"
    } else {
      "gives no lasting right"
    }

    fact = match license.span.last() {
      _ if @today < license.span.first() => "doesn't begin until {date(license.span.first())}"
      some(last) if last < @today => "ended on {date(last)}, and {kept}"
      else => "doesn't include this document now, and {kept}"
    }

    lapses.push("license {id} ({license.package.name}) {fact}")
  }

  if lapses.is_empty() {
    expect reason == "None of your licenses covers this document."
    return
  }

  expect reason
    == "Edition {number}, of {date(edition.day)}, is no longer allowed: {lapses.join("; ")}."
}
