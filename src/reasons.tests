import ./samples { commentary, day, license, period }

fn lapsed() -> Licenses {
  Licenses([
    license("A", "Tax", "2021-01-01", "2022-12-31", :lasting),
    license("B", "Trade", "2023-01-01", "2024-12-31", :temporary),
  ])
}

test "an allowed edition is put down to the license that allows it" {
  document = commentary()
  expect why_allowed(lapsed(), document, document.editions[1], day("2023-01-01"))
    == "Edition 2 is the newest that you may hold: license B (Trade) is in force."
  expect why_allowed(lapsed(), document, document.editions[1], day("2025-01-01"))
    == "Edition 2 is the newest that you may keep: it was published on 2022-03-01, "
      + "under your lasting license A (Tax)."
}

test "a lost edition is explained for each license that might have allowed it" {
  licenses = Licenses(lapsed().rows + [license("C", "Tax", "2026-01-01", "", :lasting)])
  expect why_not_allowed(licenses, commentary(), 2, day("2025-01-01")) is none
  expect why_not_allowed(licenses, commentary(), 4, day("2025-01-01"))
    == "Edition 4, of 2024-03-01, is no longer allowed: "
      + "license A (Tax) ended on 2022-12-31, and keeps only what was published under it; "
      + "license B (Trade) ended on 2024-12-31, and gives no lasting right; "
      + "license C (Tax) doesn't begin until 2026-01-01."
}

test "an edition can be lost through a change to the catalog" {
  var document = commentary()
  document.editions[0].is_withdrawn = true
  document.listings[1].period = period("", "2023-06-30")
  today = day("2023-07-01")
  expect why_not_allowed(lapsed(), document, 1, today)
    == "Edition 1 was withdrawn by the publisher."
  expect why_not_allowed(lapsed(), document, 4, today) == "Edition 4 isn't out until 2024-03-01."
  expect why_not_allowed(lapsed(), document, 5, today) == "Edition 5 is no longer in the catalog."
  expect why_not_allowed(Licenses(), document, 2, today)
    == "None of your licenses covers this document."
  expect why_not_allowed(Licenses(lapsed().rows[1..]), document, 3, today)
    == "Edition 3, of 2023-03-01, is no longer allowed: "
      + "license B (Trade) doesn't include this document now, and gives no lasting right."
}
