// Reads the publisher's tables. A slip in one could take documents from a customer who has
// paid for them, so anything doubtful is refused.
import csv
import time { Date }
import ./plan { clean_copy_mark }
import ./rights { Document, Edition, License, Licenses, Listing, Period, Pin, Pins, Terms }

pub data Catalog {
  documents: Map<Text, Document> = Map(),  // by their path in a delivery tree
  licenses: Map<Text, Licenses> = Map(),   // by customer
  pins: Map<Text, Pins> = Map(),           // by customer
}

pub data Invalid { message: Text }

data EditionRow { document: Text, edition: Int, published: Date, status: Status, file: Text }
type Status = valid | withdrawn
data PackageRow { package: Text, document: Text, start: Date?, end: Date? }

data LicenseRow {
  license: Text,
  customer: Text,
  package: Text,
  start: Date,
  end: Date?,
  terms: Terms,
}

data PinRow { customer: Text, document: Text, edition: Int, start: Date?, end: Date? }

EditionRow is csv.Csv
PackageRow is csv.Csv
LicenseRow is csv.Csv
PinRow is csv.Csv

pub fn parse(editions: Str, packages: Str, licenses: Str, pins: Text? = none) -> Catalog {
  // Whoever is sent an edition's file gets no other edition of that document with it.
  claim if succeeds {
    every _, document in result.documents { has_own_files(document.editions) }
  }

  // On any day, at most one pin is in force for a customer and a document.
  claim if succeeds { result.has_no_rival_pins() }

  var catalog = Catalog {}
  each_row<EditionRow>("editions.csv", editions, row => catalog.add_edition(row))
  catalog.check_paths()
  catalog.check_withdrawn_files()

  var package_names = Set<Text>()
  each_row<PackageRow>("packages.csv", packages, row => {
    catalog.add_listing(row)
    package_names.add(row.package)
  })

  each_row<LicenseRow>("licenses.csv", licenses, row => {
    if not package_names.has(row.package) { refuse("{row.package} isn't in packages.csv") }
    catalog.add_license(row)
  })

  if pins is some(text) {
    each_row<PinRow>("pins.csv", text, row => catalog.add_pin(row))
  }

  for path, document in catalog.documents { check_own_files(path, document.editions) }
  catalog
}

// Only editions that are never sent share a file.
spec fn has_own_files(editions: [Edition]) -> Bool {
  every later in 0..editions.size {
    every earlier in 0..later {
      editions[earlier].file != editions[later].file
        or (editions[earlier].is_withdrawn and editions[later].is_withdrawn)
    }
  }
}

spec fn Catalog.has_no_rival_pins(self) -> Bool {
  every _, by_document in @pins {
    every _, pins in by_document { rights.never_overlap(pins) }
  }
}

spec fn Catalog.pins_on(self, customer: Text, path: Text) -> [Pin] {
  if @pins.get(customer) is some(by_document) and by_document.get(path) is some(pins) {
    pins
  } else {
    []
  }
}

pub fn Catalog.licenses_of(self, customer: Str) -> Licenses {
  @licenses.get(customer) else Licenses()
}

pub fn Catalog.pins_of(self, customer: Str) -> Pins { @pins.get(customer) else Map() }

fn refuse(message: Str) { fail Invalid { message } }

fn each_row<Row: csv.Csv + Owned>(name: Str, text: Str, add: fn(Row) fails Invalid) {
  var line = 1
  {
    var reader = csv.named_reader(text, ',')
    reader.rename_columns(column => column.trim())

    // A file that was emptied by accident mustn't read as a table in which nobody has any rights.
    for column in csv.column_names<Row>() {
      if not reader.names.has(column) { refuse("the column {column} is missing") }
    }

    while reader.next() {
      line = reader.line
      add(reader.decode<Row>(csv.RecordOptions { trim_cells: true }))
    }
  } catch failure {
    match failure {
      Invalid(invalid) => refuse("{name}: line {line}: {invalid.message}")
      csv.ParseError(e) => refuse("{name}: {e}")
      csv.RecordError(e) => refuse("{name}: {e}")
    }
  }
}

fn Catalog.add_edition(edit self, row: EditionRow) {
  check_path("document", row.document)
  check_path("file", row.file)
  if row.document.contains(clean_copy_mark) {
    refuse("a document's path can't have {clean_copy_mark} in it")
  }

  edit document = @documents.get_or_insert(row.document, Document {})
  for other in document.editions {
    if other.number == row.edition { refuse("edition {row.edition} is listed twice") }
    if other.published != row.published
        and (other.number < row.edition) != (other.published < row.published) {
      refuse("the dates of editions {other.number} and {row.edition} are out of order")
    }
  }

  document.editions.push(Edition {
    number: row.edition,
    published: row.published,
    is_withdrawn: row.status is :withdrawn,
    file: row.file,
  })
}

fn Catalog.add_listing(edit self, row: PackageRow) {
  check_label("package", row.package)
  edit document = @documents.get(row.document)
    else fail Invalid { message: "{row.document} isn't in editions.csv" }
  document.listings.push(Listing { package: row.package, period: period(row.start, row.end) })
}

fn Catalog.add_license(edit self, row: LicenseRow) {
  check_label("license", row.license)
  check_label("customer", row.customer)
  if row.customer.has('/') or row.customer.starts_with(".") {
    refuse("the customer names a folder, so it can't have a slash or begin with a dot")
  }

  @licenses.get_or_insert(row.customer, Licenses()).add(License {
    id: row.license,
    package: row.package,
    period: period(row.start, row.end),
    terms: row.terms,
  })
}

// An edition that the customer may not hold is accepted, or a pin would hold up its withdrawal.
fn Catalog.add_pin(edit self, row: PinRow) {
  claim if succeeds and (old self).has_no_rival_pins() { @has_no_rival_pins() }

  // A row pins nothing for any other customer or document.
  claim every customer: Text {
    every path: Text {
      (customer == row.customer and path == row.document)
        or @pins_on(customer, path) == (old self).pins_on(customer, path)
    }
  }

  claim if succeeds {
    pin = Pin { edition: row.edition, period: Period { first: row.start, last: row.end } }
    @pins_on(row.customer, row.document) == (old self).pins_on(row.customer, row.document) + [pin]
  }

  if not @licenses.has(row.customer) { refuse("{row.customer} isn't in licenses.csv") }
  document = @documents.get(row.document)
    else fail Invalid { message: "{row.document} isn't in editions.csv" }
  if not document.editions.any(edition => edition.number == row.edition) {
    refuse("edition {row.edition} of {row.document} isn't in editions.csv")
  }

  pin = Pin { edition: row.edition, period: period(row.start, row.end) }
  edit pins = @pins.get_or_insert(row.customer, Map()).get_or_insert(row.document, [])
  if pins.any(other => other.period.overlaps(pin.period)) {
    refuse("{row.customer} has another pin for {row.document} on one of these days")
  }

  pins.push(pin)
}

// All the documents have to fit in one tree.
fn Catalog.check_paths(self) {
  for path, _ in @documents {
    for folder in folders_above(path) {
      if @documents.has(folder) {
        refuse("editions.csv: {folder} is both a document and a folder")
      }
    }
  }
}

// Otherwise a row that was copied carelessly would deliver a withdrawn text under a new number.
fn Catalog.check_withdrawn_files(self) {
  var is_withdrawn = Map<Text, Bool>()
  for _, document in @documents {
    for edition in document.editions {
      if is_withdrawn.get_or_insert(edition.file, edition.is_withdrawn) != edition.is_withdrawn {
        refuse("editions.csv: {edition.file} is the file of a withdrawn edition and of a valid one")
      }
    }
  }
}

// Otherwise a revision that was saved over the last would go to those who only keep the older one.
fn check_own_files(document: Str, editions: [Edition]) {
  claim if succeeds { has_own_files(editions) }

  var by_file = Map<Text, Edition>()
  for at, edition in editions {
    invariant every seen in editions[..at] {
      by_file.get(seen.file) is some(other) and other.is_withdrawn == seen.is_withdrawn
    }

    if by_file.get(edition.file) is some(other)
        and not (other.is_withdrawn and edition.is_withdrawn) {
      both = "both editions {other.number} and {edition.number} of {document}"
      refuse("editions.csv: {edition.file} is the file of {both}")
    }

    by_file[edition.file] = edition
  }
}

// For a/b/c, returns a and a/b.
pub fn folders_above(path: Str) -> List<Text> {
  var folders = List<Text>()
  for at, byte in path.bytes {
    if byte == '/' { folders.push(path[..at]) }
  }

  folders
}

fn period(first: Date?, last: Date?) -> Period {
  result = Period { first, last }
  if first is some(day) and result.ends_before(day) { refuse("the end is before the start") }
  result
}

// Labels are printed in statements, where a line break could forge an entry.
fn check_label(column: Str, label: Str) {
  if label.is_empty() { refuse("the {column} is blank") }
  if label.char_list().any(char => char.is_unsafe_to_print() or Int(char) < 32) {
    refuse("the {column} has a control character")
  }
}

fn check_path(column: Str, path: Str) {
  check_label(column, path)
  if path.split('/').any(name => name is "" | "." | "..") {
    refuse("the {column} has to be a relative path, with no . or .. in it")
  }
}
