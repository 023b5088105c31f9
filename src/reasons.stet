// Puts the decisions of the rights module into words that a customer can follow.
import time { Date }
import ./rights { Document, Edition, License, Licenses, Pin }

// Says why this edition is the one that's due. `pins` are the customer's for the document.
pub fn why_due(
  licenses: Licenses,
  pins: [Pin],
  document: Document,
  edition: Edition,
  today: Date,
) -> Text {
  // An edition is only said to be pinned by a pin of that edition that's in force.
  claim before why_pinned(pin) {
    pins.has(pin) and pin.edition == edition.number and rights.is_during(today, pin.period)
  }

  if rights.pin_in_force(pins, today) is some(pin) and pin.edition == edition.number {
    return why_pinned(pin)
  }

  why_allowed(licenses, document, edition, today)
}

fn why_pinned(pin: Pin) -> Text {
  until = if pin.period.last is some(last) { " until {last}" } else { "" }
  "Edition {pin.edition} is pinned for you{until}."
}

// Names the license that allows an edition. A license in force comes before one that has ended.
fn why_allowed(licenses: Licenses, document: Document, edition: Edition, today: Date) -> Text {
  own = licenses.for_document(document)
  if own.first_where(license => license.covers(document, today)) is some(current) {
    return "Edition {edition.number} is the newest that you may hold: {title(current)} is in force."
  }

  keeper = own.first_where(license => license.allows(document, edition, today))
    else panic("only an allowed edition is explained")
  "Edition {edition.number} is the newest that you may keep: it was published on "
    + "{edition.published}, under your lasting {title(keeper)}."
}

// Says why an edition may no longer be held, or returns none if it may.
pub fn why_not_allowed(licenses: Licenses, document: Document, number: Int, today: Date) -> Text? {
  claim if result is none { rights.allows_number(licenses, document, number, today) }

  edition = document.editions.first_where(edition => edition.number == number)
    else return "Edition {number} is no longer in the catalog."
  if rights.is_allowed(licenses, document, edition, today) { return none }
  if edition.is_withdrawn { return "Edition {number} was withdrawn by the publisher." }
  if today < edition.published {
    return "Edition {number} isn't out until {edition.published}."
  }

  lapses = licenses.for_document(document).map(license => why_lapsed(license, today))
  if lapses.is_empty() { return "None of your licenses covers this document." }
  "Edition {number}, of {edition.published}, is no longer allowed: {lapses.join("; ")}."
}

// The license's package has had the document, but the license doesn't allow the edition.
fn why_lapsed(license: License, today: Date) -> Text {
  if license.period.first is some(first) and today < first {
    return "{title(license)} doesn't begin until {first}"
  }

  lapse = if license.period.last is some(last) and last < today {
    "ended on {last}"
  } else {
    "doesn't include this document now"
  }

  remainder = match license.terms {
    :lasting => "keeps only what was published under it"
    :temporary => "gives no lasting right"
  }

  "{title(license)} {lapse}, and {remainder}"
}

fn title(license: License) -> Text { "license {license.id} ({license.package})" }
