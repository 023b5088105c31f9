// Decides which edition of a document a customer may hold on a given day.
import time { Date }

// A run of days that includes both of its ends. An end that's none is open.
pub data Period { first: Date?, last: Date? }

pub fn Period.has(self, day: Date) -> Bool {
  claim result == is_during(day, self)

  not @starts_after(day) and not @ends_before(day)
}

pub fn Period.starts_after(self, day: Date) -> Bool { @first is some(first) and day < first }

pub fn Period.ends_before(self, day: Date) -> Bool { @last is some(last) and last < day }

pub fn Period.overlaps(self, other: Period) -> Bool {
  claim result or share_no_day(self, other)

  not @precedes(other) and not other.precedes(self)
}

fn Period.precedes(self, other: Period) -> Bool { other.first is some(day) and @ends_before(day) }

// A lasting license keeps what was published while it was in force. A temporary one keeps nothing.
pub type Terms = lasting | temporary

pub data License { id: Text, package: Text, period: Period, terms: Terms }

// A higher number is a newer edition. `file` is where its contents are in the catalog.
pub data Edition { number: Int, published: Date, is_withdrawn: Bool, file: Text }

// A time during which a document belongs to a package.
pub data Listing { package: Text, period: Period }

pub data Document { editions: List<Edition> = [], listings: List<Listing> = [] }

// A time during which a customer stays on one edition of a document.
pub data Pin { edition: Int, period: Period }

// One customer's pins, by document.
pub type Pins = Map<Text, List<Pin>>

// One customer's licenses.
pub type Licenses {
  pub readonly rows: List<License>,  // in the order of licenses.csv
  positions: Map<Text, List<Int>>,   // in `rows`, by package
}
  claim every at, license in @rows { @positions.get(license.package) is some(own) and own.has(at) }
  claim every _, own in @positions {
    every at in own { 0 <= at < @rows.size }
  }

pub fn Licenses.new(rows: [License] = []) -> Licenses {
  claim result.rows == rows

  var licenses = Licenses { rows: [], positions: Map() }
  for license in rows { licenses.add(license) }
  licenses
}

pub fn Licenses.add(edit self, take license: License) {
  claim @rows == old @rows + [license]

  @positions.get_or_insert(license.package, []).push(@rows.size)
  @rows.push(license)
}

// Returns the licenses whose packages have ever had the document, in their rows' order. No other
// can give a right to it. That rules out most of a large catalog, in a time that doesn't grow with
// the customer's renewals.
pub fn Licenses.for_document(self, document: Document) -> List<read License> {
  claim every license in result { @rows.has(license) }
  claim every license in @rows {
    every listing in document.listings { listing.package != license.package or result.has(license) }
  }

  var found = List<Int>()
  for done, listing in document.listings {
    invariant every at in found { 0 <= at < @rows.size }
    invariant every at, license in @rows {
      every seen in document.listings[..done] { seen.package != license.package or found.has(at) }
    }

    if @positions.get(listing.package) is some(own) { found.extend(own) }
  }

  if found.is_empty() { return [] }

  // A package may have had the document more than once.
  found.sort()
  found.dedup()
  List<read License>.filled_by(found.size, at => @rows[found[at]])
}

// Returns whether the license is in force on that day, for a package that then has the document.
pub fn License.covers(self, document: Document, day: Date) -> Bool {
  claim result == is_paid_for(document, self, day)

  @period.has(day)
    and document.listings.any(listing => listing.package == @package and listing.period.has(day))
}

pub fn License.allows(self, document: Document, edition: Edition, today: Date) -> Bool {
  claim result == gives_right(self, document, edition, today)

  if edition.is_withdrawn or today < edition.published { return false }
  @covers(document, today) or (@terms is :lasting and @covers(document, edition.published))
}

pub fn is_allowed(licenses: Licenses, document: Document, edition: Edition, today: Date) -> Bool {
  claim result == any license in licenses.rows { gives_right(license, document, edition, today) }

  licenses.rows.any(license => license.allows(document, edition, today))
}

pub fn pins_for(pins: Pins, document: Str) -> List<Pin> { pins.get(document) else [] }

pub fn pin_in_force(pins: [Pin], today: Date) -> Pin? {
  claim if result is some(found) { pins.has(found) and is_during(today, found.period) }
  claim if result is none {
    every pin in pins { not is_during(today, pin.period) }
  }

  pins.first_where(pin => pin.period.has(today))
}

// Returns the edition that a customer with these licenses, and these pins for the document, should
// hold. A pin only picks among the editions that the licenses allow.
pub fn due_edition(licenses: Licenses, pins: [Pin], document: Document, today: Date) -> Edition? {
  // A pin that's in force gives its edition, if a license allows that.
  claim if never_overlap(pins) {
    every pin in pins {
      if is_during(today, pin.period) and allows_number(licenses, document, pin.edition, today) {
        result is some(chosen) and chosen.number == pin.edition
      }
    }
  }

  // Nothing else keeps a customer from the newest, so a pin changes nothing outside its dates.
  claim result == newest_allowed(licenses, document, today)
    or (result is some(chosen) and any pin in pins {
      is_during(today, pin.period) and pin.edition == chosen.number
    })

  // Whatever the pins say, nobody gets an edition that's unlicensed, withdrawn or not out yet.
  claim if result is some(chosen) {
    document.editions.has(chosen)
      and not chosen.is_withdrawn
      and chosen.published <= today
      and any license in licenses.rows { gives_right(license, document, chosen, today) }
  }

  // Nor does a pin ever cost a customer the document.
  claim every edition in document.editions {
    every license in licenses.rows {
      if gives_right(license, document, edition, today) { result is not none }
    }
  }

  if pin_in_force(pins, today) is some(pin) {
    for edition in document.editions {
      if edition.number == pin.edition and is_allowed(licenses, document, edition, today) {
        return edition
      }
    }
  }

  newest_allowed(licenses, document, today)
}

// Returns the newest edition that a customer with these licenses may hold, if there is one.
pub fn newest_allowed(licenses: Licenses, document: Document, today: Date) -> Edition? {
  // It's one of the document's editions, and a license allows it.
  claim if result is some(chosen) {
    document.editions.has(chosen)
      and any license in licenses.rows { gives_right(license, document, chosen, today) }
  }

  // No license allows a newer one, and it's none only if no license allows any.
  claim every edition in document.editions {
    every license in licenses.rows {
      if gives_right(license, document, edition, today) {
        result is some(chosen) and chosen.number >= edition.number
      }
    }
  }

  // Whatever the licenses say, nobody gets an edition that's withdrawn or not out yet.
  claim if result is some(chosen) { not chosen.is_withdrawn and chosen.published <= today }

  own = licenses.for_document(document)

  // Rows are usually in the order of time, and then the first edition that's allowed rules out the
  // rest.
  var newest: Edition? = none
  for at, license in reverse own {
    invariant every tried in own[at..] {
      every edition in document.editions {
        if gives_right(tried, document, edition, today) {
          newest is some(best) and best.number >= edition.number
        }
      }
    }

    for edition in reverse document.editions {
      if newest is some(best) and best.number >= edition.number { continue }
      if license.allows(document, edition, today) { newest = edition }
    }
  }

  newest
}

pub spec fn is_during(day: Date, period: Period) -> Bool {
  (if period.first is some(first) { first <= day } else { true })
    and (if period.last is some(last) { day <= last } else { true })
}

spec fn share_no_day(one: Period, other: Period) -> Bool {
  every day: Date { not (is_during(day, one) and is_during(day, other)) }
}

pub spec fn never_overlap(pins: [Pin]) -> Bool {
  every later in 0..pins.size {
    every earlier in 0..later { share_no_day(pins[earlier].period, pins[later].period) }
  }
}

spec fn is_paid_for(document: Document, license: License, day: Date) -> Bool {
  is_during(day, license.period) and any listing in document.listings {
    listing.package == license.package and is_during(day, listing.period)
  }
}

spec fn gives_right(license: License, document: Document, edition: Edition, today: Date) -> Bool {
  is_available = not edition.is_withdrawn and edition.published <= today
  is_kept = license.terms == :lasting and is_paid_for(document, license, edition.published)
  is_available and (is_paid_for(document, license, today) or is_kept)
}

pub spec fn allows_number(
  licenses: Licenses,
  document: Document,
  number: Int,
  today: Date,
) -> Bool {
  any edition in document.editions {
    edition.number == number
      and any license in licenses.rows { gives_right(license, document, edition, today) }
  }
}

// Whatever becomes of a customer's other licenses, they hold at least what this one alone gives.
pub proof fn other_licenses_take_nothing_away(
  licenses: Licenses,
  license: License,
  document: Document,
  today: Date,
) {
  require licenses.rows.has(license)
  claim if newest_allowed(Licenses([license]), document, today) is some(alone) {
    newest_allowed(licenses, document, today) is some(held) and held.number >= alone.number
  }
}

// An edition that came out under a lasting license is never lost, unless it's withdrawn.
pub proof fn a_lasting_right_never_runs_out(
  licenses: Licenses,
  license: License,
  document: Document,
  edition: Edition,
  later: Date,
) {
  require licenses.rows.has(license), license.terms == :lasting
  require document.editions.has(edition), not edition.is_withdrawn
  require is_paid_for(document, license, edition.published), edition.published <= later
  claim newest_allowed(licenses, document, later) is some(held) and held.number >= edition.number
}

// Once every license has ended, nothing is held but what came out during a lasting one.
pub proof fn a_lapsed_customer_gets_nothing_unpaid(
  licenses: Licenses,
  document: Document,
  today: Date,
) {
  require every license in licenses.rows { license.period.last is some(last) and last < today }
  claim if newest_allowed(licenses, document, today) is some(held) {
    any license in licenses.rows {
      license.terms == :lasting and is_during(held.published, license.period)
    }
  }
}
