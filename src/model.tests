// The spec, in the plainest way, for a small publisher. It shares no code with the program.
import server/scenarios { remove_file, write_file }

// The days are in a row, so runs often fall on a period's edge or next to it.
pub type Day = Int where 0 <= it <= 8

pub fn date(day: Day) -> Text {
  if day < 4 { "2023-12-{28 + day}" } else { "2024-01-0{day - 3}" }
}

pub type Customer = acme | baker
pub type Package = tax | trade

pub table Document | stem: Str    | extension: Str {
  vat              | "vat"        | ""
  duty             | "trade/duty" | ".txt"
}

// Rank 0 is the document's own path, and the others are its clean copies'.
pub fn Document.path(self, rank: Int = 0) -> Text {
  if rank == 0 { "{@stem}{@extension}" } else { "{@stem}.clean-copy-{rank}{@extension}" }
}

// The two days may be in either order. An open end leaves out the day at that end.
pub data Span { one: Day, other: Day, has_no_end: Bool }

pub fn Span.first(self) -> Day { min(@one, @other) }

pub fn Span.last(self) -> Day? {
  if @has_no_end { none } else { max(@one, @other) }
}

fn Span.end_cell(self) -> Text {
  if @last() is some(day) { date(day) } else { "" }
}

pub data License { package: Package, span: Span, is_lasting: Bool }
pub data Listing { package: Package, document: Document, span: Span, has_no_start: Bool }

pub data Edition {
  document: Document,
  day: Day,
  is_withdrawn: Bool,
  corrections: Int = 0,
  worded_like: Int? = none,  // another edition, whose text this one repeats
}

pub data Pin { customer: Customer, edition: Int, span: Span, has_no_start: Bool }

fn Pin.is_in_force(self, day: Day) -> Bool {
  (@has_no_start or @span.first() <= day) and day <= (@span.last() else day)
}

// An edition's number is its position. The licenses belong to acme and baker in turn.
pub data Publisher {
  editions: List<Edition>,
  listings: List<Listing>,
  licenses: List<License>,
  pins: List<Pin> = [],
  lost_rows: List<Customer> = [],  // those whose rows are missing from licenses.csv
}

pub fn Publisher.text_of(self, number: Int) -> Text {
  edition = @editions[number]
  "edition {edition.worded_like else number}, with {edition.corrections} corrections"
}

// Returns each of the customer's licenses, with its id.
pub fn Publisher.licenses_of(self, customer: Customer) -> List<(Text, License)> {
  var own = List<(Text, License)>()
  if @lost_rows.has(customer) { return own }
  for at, license in @licenses {
    if Customer.all[at % 2] == customer { own.push(("L{at}", license)) }
  }

  own
}

pub fn Publisher.pays_for(self, license: License, document: Document, day: Day) -> Bool {
  license.span.first() <= day <= (license.span.last() else day) and @listings.any(listing => {
    listing.package == license.package
      and listing.document == document
      and (listing.has_no_start or listing.span.first() <= day)
      and day <= (listing.span.last() else day)
  })
}

pub fn Publisher.allows(self, customer: Customer, number: Int, today: Day) -> Bool {
  edition = @editions[number]
  if edition.is_withdrawn or edition.day > today { return false }
  @licenses_of(customer).any(((_, license)) => {
    @pays_for(license, edition.document, today)
      or (license.is_lasting and @pays_for(license, edition.document, edition.day))
  })
}

fn Publisher.newest(self, customer: Customer, document: Document, today: Day) -> Int? {
  for number, edition in reverse @editions {
    if edition.document == document and @allows(customer, number, today) { return number }
  }

  none
}

pub fn Publisher.pin_on(self, customer: Customer, document: Document, day: Day) -> Pin? {
  @pins.first_where(pin => {
    pin.customer == customer
      and @editions[pin.edition].document == document
      and pin.is_in_force(day)
  })
}

pub fn Publisher.has_room_for(self, pin: Pin) -> Bool {
  for day in 0..=8 {
    if pin.is_in_force(day)
        and @pin_on(pin.customer, @editions[pin.edition].document, day) is not none {
      return false
    }
  }

  true
}

pub fn Publisher.due(self, customer: Customer, document: Document, today: Day) -> Int? {
  if @pin_on(customer, document, today) is some(pin) and @allows(customer, pin.edition, today) {
    return pin.edition
  }

  @newest(customer, document, today)
}

pub fn Publisher.write_catalog(self) {
  var rows = "document,edition,published,status,file\n"
  for number, edition in @editions {
    status = if edition.is_withdrawn { "withdrawn" } else { "valid" }
    rows.add("{edition.document.path()},{number},{date(edition.day)},{status},e{number}\n")
    write_file("catalog/e{number}", @text_of(number))
  }

  write_file("catalog/editions.csv", rows)

  rows = "package,document,start,end\n"
  for listing in @listings {
    start = if listing.has_no_start { "" } else { date(listing.span.first()) }
    rows.add("{listing.package.name},{listing.document.path()},{start},{listing.span.end_cell()}\n")
  }

  write_file("catalog/packages.csv", rows)

  rows = "license,customer,package,start,end,terms\n"
  for customer in Customer.all {
    for (id, license) in @licenses_of(customer) {
      period = "{date(license.span.first())},{license.span.end_cell()}"
      terms = if license.is_lasting { "lasting" } else { "temporary" }
      rows.add("{id},{customer.name},{license.package.name},{period},{terms}\n")
    }
  }

  write_file("catalog/licenses.csv", rows)

  if @pins.is_empty() { return remove_file("catalog/pins.csv") }
  rows = "customer,document,edition,start,end\n"
  for pin in @pins {
    path = @editions[pin.edition].document.path()
    start = if pin.has_no_start { "" } else { date(pin.span.first()) }
    rows.add("{pin.customer.name},{path},{pin.edition},{start},{pin.span.end_cell()}\n")
  }

  write_file("catalog/pins.csv", rows)
}

pub data Delivered { number: Int, text: Text }

// One customer's files, by their paths.
pub data Tree {
  own: Map<Text, Text> = Map(),
  intact: Map<Text, Delivered> = Map(),
  altered: Map<Text, Delivered> = Map(),  // what was delivered where they've written or deleted
}

// The customer saves a file, or deletes it if the text is none.
pub fn Tree.alter(edit self, path: Str, text: Text?) {
  ledger = @ledger()
  @set_ledger(Map())
  if text is some(saved) { @own[path] = saved } else { _ = @own.swap_remove(path) }
  @set_ledger(ledger)
}

pub fn Tree.ledger(self) -> Map<Text, Delivered> {
  var ledger = copy @altered
  for path, file in @intact { ledger[path] = file }
  ledger
}

// A file is the customer's unless the ledger lists it with the text that it has.
pub fn Tree.set_ledger(edit self, ledger: Map<Text, Delivered>) {
  for path, file in @intact { @own[path] = file.text }
  @intact = Map()
  @altered = Map()
  for path, file in ledger {
    if @own.get(path) == file.text {
      _ = @own.swap_remove(path)
      @intact[path] = file
    } else {
      @altered[path] = file
    }
  }
}

// Returns "path=contents" for each file, in order.
pub fn Tree.files(self) -> List<Text> {
  delivered = @intact.map((path, file) => "{path}={file.text}")
  (@own.map((path, text) => "{path}={text}") + delivered).sorted()
}

// Returns the edition that each unrecorded copy should be reported as, by the copy's path.
pub fn Publisher.unrecorded(self, customer: Customer, tree: Tree, today: Day) -> Map<Text, Int> {
  var copies = Map<Text, Int>()
  for document in Document.all {
    var rank = 0
    while tree.own.get(document.path(rank)) is some(text) {
      var alike = List<Int>()
      for number, edition in @editions {
        if edition.document == document and @text_of(number) == text { alike.push(number) }
      }

      if alike.max() is some(highest) and not alike.any(n => @allows(customer, n, today)) {
        copies[document.path(rank)] = highest
      }

      rank += 1
    }
  }

  copies
}

// Returns the files that should be adopted, by their paths, in the order of their statement.
pub fn Publisher.adoptions(
  self,
  customer: Customer,
  tree: Tree,
  today: Day,
) -> Map<Text, Delivered> {
  var adoptions = Map<Text, Delivered>()
  for document in Document.all.sorted_by(document => document.path()) {
    // No history is long enough to make this many clean copies.
    for rank in 0..20 {
      text = tree.own.get(document.path(rank)) else continue
      var alike = List<Int>()
      for number, edition in @editions {
        if edition.document == document and @text_of(number) == text { alike.push(number) }
      }

      number = alike.filter(n => @allows(customer, n, today)).max() else alike.max() else continue
      adoptions[document.path(rank)] = Delivered { number, text }
    }
  }

  adoptions
}

// Returns the tree as a delivery should leave it.
pub fn Publisher.deliver(self, customer: Customer, before: Tree, today: Day) -> Tree {
  var after = Tree { own: before.own, altered: before.altered }
  after.altered.retain((path, _) => before.own.has(path))
  for document in Document.all {
    number = @due(customer, document, today) else continue
    var rank = 0
    while before.own.has(document.path(rank)) { rank += 1 }
    after.intact[document.path(rank)] = Delivered { number, text: @text_of(number) }
  }

  after
}
