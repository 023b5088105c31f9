import ./samples { day, license, pin }

const edition_rows = "document,edition,published,status,file\ntax/vat,2,2022-03-01,withdrawn,v2\n"
const package_rows = "package,document,start,end\nTax,tax/vat,,\n"
const license_rows = "license,customer,package,start,end,terms\nA, acme ,Tax,2021-01-01,,lasting\n"
const pin_header = "customer,document,edition,start,end\n"
const pin_rows = pin_header + "acme, tax/vat ,2,2023-06-01,2023-06-30\n"

// Returns why the tables are refused once these rows have been added to them.
fn refusal(editions: Str = "", packages: Str = "", licenses: Str = "", pins: Str = "") -> Text {
  _ = parse(
    edition_rows + editions,
    package_rows + packages,
    license_rows + licenses,
    pin_rows + pins,
  ) catch e {
    return e.message
  }

  "accepted"
}

test "the tables give each document its editions and packages, and each customer their licenses" {
  catalog = parse(edition_rows, package_rows, license_rows)
  expect catalog.licenses_of("acme").rows == [license("A", "Tax", "2021-01-01", "", :lasting)]
  expect catalog.licenses_of("nobody").rows.is_empty()
  expect catalog.documents["tax/vat"] == Document {
    editions: [Edition { number: 2, published: day("2022-03-01"), is_withdrawn: true, file: "v2" }],
    listings: [Listing { package: "Tax", period: Period { first: none, last: none } }],
  }
}

test "a doubtful edition is refused" {
  expect refusal("tax/vat,3,2022-03-01,valid,v3") == "accepted"
  expect refusal("tax/vat,2,2023-03-01,valid,v3")
    == "editions.csv: line 3: edition 2 is listed twice"
  expect refusal("tax/vat,3,2021-03-01,valid,v3")
    == "editions.csv: line 3: the dates of editions 2 and 3 are out of order"
  expect refusal("tax/vat,1,2023-03-01,valid,v1")
    == "editions.csv: line 3: the dates of editions 2 and 1 are out of order"
  expect refusal("tax/vat,3,2023-03-01,valid,v2")
    == "editions.csv: v2 is the file of a withdrawn edition and of a valid one"
  expect refusal("tax,1,2023-03-01,valid,t") == "editions.csv: tax is both a document and a folder"
  expect refusal("a,1,2023-03-01,{each("", "withdrawm")},a").contains("status")
  expect refusal("a.clean-copy-1,1,2023-03-01,valid,a")
    == "editions.csv: line 3: a document's path can't have .clean-copy- in it"
  expect refusal("a,1,2023-02-29,valid,a").contains("published")
}

test "withdrawn editions may share a file, and so may documents, but not one's valid editions" {
  expect refusal("tax/vat,3,2023-03-01,withdrawn,v2") == "accepted"
  expect refusal("a,1,2023-03-01,valid,f\nb,1,2023-03-01,valid,f") == "accepted"
  expect refusal("a,3,2023-03-01,valid,f\na,2,2023-03-01,valid,g\na,1,2023-03-01,valid,f")
    == "editions.csv: f is the file of both editions 3 and 1 of a"
}

test "a path can't leave its folder, or break a statement's line" {
  path = each("../a", "/a", "a//b", "a/", "a/./b", "\"a\nb\"", "a\tb", "a\u{1b}b")
  expect refusal("{path},1,2023-03-01,valid,a")
    .starts_with("editions.csv: line 3: the document has")
  expect refusal("a,1,2023-03-01,valid,{path}").starts_with("editions.csv: line 3: the file has")
}

test "a doubtful package or license is refused" {
  expect refusal(packages: "Tax,tax/vta,,") == "packages.csv: line 3: tax/vta isn't in editions.csv"
  expect refusal(licenses: "B,acme,Txa,2021-01-01,,lasting")
    == "licenses.csv: line 3: Txa isn't in packages.csv"
  expect refusal(licenses: "B,acme,Tax,2021-01-02,2021-01-01,lasting")
    == "licenses.csv: line 3: the end is before the start"
  expect refusal(licenses: "B,{each("..", "a/b")},Tax,2021-01-01,,lasting")
    .contains("names a folder")
  expect refusal(licenses: "B,acme,Tax,2021-01-01,,").contains("terms")
}

test "pins are kept by customer and document, and there needn't be any" {
  catalog = parse(edition_rows, package_rows, license_rows, pin_rows + "acme,tax/vat,2,,2022-01-01")
  expect catalog.pins_of("acme").keys() == ["tax/vat"]
  expect catalog.pins_of("acme")["tax/vat"]
    == [pin(2, "2023-06-01", "2023-06-30"), pin(2, "", "2022-01-01")]
  expect catalog.pins_of("nobody").is_empty()
  expect parse(edition_rows, package_rows, license_rows).pins.is_empty()
  expect parse(edition_rows, package_rows, license_rows, pin_header).pins.is_empty()
}

test "a doubtful pin is refused" {
  expect refusal(pins: "acne,tax/vat,2,,") == "pins.csv: line 3: acne isn't in licenses.csv"
  expect refusal(pins: "acme,tax/vta,2,,") == "pins.csv: line 3: tax/vta isn't in editions.csv"
  expect refusal("a,1,2023-03-01,valid,a", pins: "acme,tax/vat,1,,")
    == "pins.csv: line 3: edition 1 of tax/vat isn't in editions.csv"
  expect refusal(pins: "acme,tax/vat,2,2024-01-02,2024-01-01")
    == "pins.csv: line 3: the end is before the start"

  expect refusal(pins: "acme,tax/vat,2,2024-01-01{each("", ",,")}")
    == "pins.csv: a row has a different number of cells than the header, on line 3"

  for (cells, column) in [(",,", "edition"), ("two,,", "edition"), ("2,2024-02-30,", "start")] {
    message = refusal(pins: "acme,tax/vat,{cells}")
    expect message.starts_with("pins.csv: {column}: ") and message.ends_with(", on line 3")
  }
}

test "pins.csv needs every column, even if it has no rows" {
  column = each("customer", "document", "edition", "start", "end")
  expect parse(
    edition_rows,
    package_rows,
    license_rows,
    pin_header.replace(column, "note"),
  ) fails Invalid { message: "pins.csv: line 1: the column {column} is missing" }
  expect parse(edition_rows, package_rows, license_rows, "") fails Invalid {
    message: "pins.csv: line 1: the column customer is missing",
  }
}

test "two pins for one customer and document can't share a day, and the later line is named" {
  shared = each(
    ",",
    ",2023-06-01",
    "2023-06-30,",
    "2023-01-01,2023-06-01",
    "2023-06-01,2023-06-30",
    "2023-06-15,2023-06-15",
    "2023-05-01,2023-07-31",
  )
  expect refusal(pins: "acme,tax/vat,2,2020-01-01,2020-01-01\nacme,tax/vat,2,{shared}")
    == "pins.csv: line 4: acme has another pin for tax/vat on one of these days"
}

test "pins may follow each other in any order, and others' may share their days" {
  expect refusal(pins: "acme,tax/vat,2,2023-07-01,\nacme,tax/vat,2,,2023-05-31") == "accepted"
  expect refusal("a,1,2023-03-01,valid,a", pins: "acme,a,1,,") == "accepted"
  expect refusal(licenses: "B,baker,Tax,2021-01-01,,lasting", pins: "baker,tax/vat,2,,")
    == "accepted"
}

test "a lost header or column isn't taken for an empty one" {
  expect parse(edition_rows, package_rows, "") fails Invalid { .. }
  expect parse(edition_rows, package_rows, "license,custo") fails Invalid { .. }
  expect parse(edition_rows, package_rows, license_rows.replace(",end,", ",ends,")) fails Invalid {
    ..,
  }
}

test "a damaged table is read or refused, with no panic" (position: u16, new_byte: u8?) {
  var tables = [edition_rows, package_rows, license_rows, pin_rows].map(text => copy text.bytes)
  edit damaged = tables[Int(position) % 4]
  at = Int(position) / 4 % damaged.size
  if new_byte is some(byte) { damaged[at] = byte } else { damaged.truncate(at) }
  texts = tables.map(bytes => bytes.utf8_lossy())
  _ = parse(texts[0], texts[1], texts[2], texts[3]) catch _ { return }
}
