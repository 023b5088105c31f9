// Short ways to write the values that tests need.
import codec
import sha256
import time { Date }
import ./plan { Fingerprint }
import ./rights { Document, Edition, License, Listing, Period, Pin, Terms }

pub fn day(text: Str) -> Date { Date.parse(text) else panic("a test's date is valid") }

// An end that's "" is open.
pub fn period(first: Str, last: Str) -> Period {
  Period {
    first: if first == "" { none } else { day(first) },
    last: if last == "" { none } else { day(last) },
  }
}

pub fn license(id: Str, package: Str, first: Str, last: Str, terms: Terms) -> License {
  License { id, package, period: period(first, last), terms }
}

pub fn pin(edition: Int, first: Str, last: Str) -> Pin {
  Pin { edition, period: period(first, last) }
}

pub fn fingerprint_of(text: Str) -> Fingerprint {
  Fingerprint { size: text.size, sha256: codec.hex(sha256.sha256(text)) }
}

// It's in the packages Tax and Trade. Edition N came out on 1 March 202N, for N from 1 to 4.
pub fn commentary() -> Document {
  Document {
    editions: [1, 2, 3, 4].map(number => {
      Edition {
        number,
        published: day("202{number}-03-01"),
        is_withdrawn: false,
        file: "v{number}",
      }
    }),
    listings: ["Tax", "Trade"].map(package => Listing { package, period: period("", "") }),
  }
}
