import ./samples { commentary, day, license, period, pin }

fn held(licenses: [License], today: Str, document: Document = commentary()) -> Int? {
  newest_allowed(Licenses(licenses), document, day(today))?.number
}

test "a license is in force from its first day through its last" {
  licenses = [license("A", "Tax", "2021-06-01", "2023-03-01", :temporary)]
  expect held(licenses, "2021-05-31") is none
  expect held(licenses, "2021-06-01") == 1
  expect held(licenses, "2023-02-28") == 2
  expect held(licenses, "2023-03-01") == 3
  expect held(licenses, "2023-03-02") is none
}

test "a lasting license keeps just what was published while it was in force" {
  expect held([license("A", "Tax", "2021-01-01", "2023-03-01", :lasting)], "9999-12-31") == 3
  expect held([license("A", "Tax", "2021-01-01", "2023-02-28", :lasting)], "9999-12-31") == 2
  expect held([license("A", "Tax", "2022-03-01", "2022-03-01", :lasting)], "9999-12-31") == 2
  expect held([license("A", "Tax", "2022-03-02", "2023-02-28", :lasting)], "2023-03-01") is none
}

test "when a license ends, another package's license still counts" {
  licenses = [
    license("A", "Tax", "2021-01-01", "2022-12-31", :lasting),
    license("B", "Trade", "2023-01-01", "2024-12-31", :temporary),
    license("C", "Family", "2021-01-01", "", :lasting),
  ]

  expect held(licenses, "2024-12-31") == 4
  expect held(licenses, "2025-01-01") == 2
}

test "a withdrawn edition gives way to the one before it, in whatever order they're listed" {
  var document = commentary()
  document.editions[3].is_withdrawn = true
  if each(false, true) { document.editions.reverse() }
  expect held([license("A", "Tax", "2021-01-01", "", :lasting)], "2025-01-01", document) == 3
  expect held([license("A", "Tax", "2024-01-01", "2024-12-31", :lasting)], "2025-01-01", document)
    is none
}

test "a document is covered only while it's in the package" {
  listings: List<Listing> = [Listing { package: "Tax", period: period("2022-01-01", "2023-12-31") }]
  document = Document { ..commentary(), listings }
  expect held([license("A", "Tax", "2021-01-01", "", :lasting)], "2025-01-01", document) == 3
  expect held([license("A", "Tax", "2021-01-01", "", :temporary)], "2025-01-01", document) is none
  expect held([license("A", "Tax", "2021-01-01", "2021-12-31", :lasting)], "2022-06-01", document)
    is none
}

test "a document's licenses are those of its packages, once each and in their rows' order" {
  licenses = Licenses([
    license("A", "Trade", "2021-01-01", "", :lasting),
    license("B", "Family", "2021-01-01", "", :lasting),
    license("C", "Tax", "2021-01-01", "", :lasting),
    license("D", "Trade", "2022-01-01", "", :lasting),
  ])

  var document = commentary()
  document.listings.push(Listing { package: "Tax", period: period("", "2020-12-31") })
  expect licenses.for_document(document).map(found => found.id).join("") == "ACD"
  expect licenses.for_document(Document {}).is_empty()
}

fn due(pins: [Pin], today: Str, document: Document = commentary()) -> Int? {
  licenses = [license("A", "Tax", "2022-01-01", "2023-12-31", :lasting)]
  due_edition(Licenses(licenses), pins, document, day(today))?.number
}

test "a pin is in force from its first day through its last, in whatever order pins are listed" {
  var pins: List<Pin> = [pin(1, "2023-06-01", "2023-06-30"), pin(2, "2023-07-02", "")]
  if each(false, true) { pins.reverse() }
  expect due(pins, "2023-05-31") == 3
  expect due(pins, "2023-06-01") == 1
  expect due(pins, "2023-06-30") == 1
  expect due(pins, "2023-07-01") == 3
  expect due(pins, "2023-07-02") == 2
  expect due(pins, "9999-12-31") == 2
}

test "a pin does nothing while its edition isn't out, isn't licensed or is withdrawn" {
  expect due([pin(3, "", "")], "2023-02-28") == 2
  expect due([pin(4, "", "")], "2025-01-01") == 3
  expect due([pin(1, "", "")], "2021-12-31") is none
  expect due([pin(1, "", "")], "2023-12-31") == 1
  expect due([pin(1, "", "")], "2024-01-01") == 3

  var document = commentary()
  document.editions[1].is_withdrawn = true
  expect due([pin(2, "", "")], "2023-06-01", document) == 3
}

expect held([], "2025-01-01") is none
expect held([license("A", "Tax", "2021-01-01", "", :lasting)], "2025-01-01", Document {}) is none
