fn edition(number: Int) -> Holding {
  Holding {
    document: "vat",
    edition: number,
    contents: Fingerprint { size: 1, sha256: "{number}" },
  }
}

test "a document is added, replaced and removed at its own path" {
  expect steps_for([:nothing], edition(1)) == [some(:add(edition(1)))]
  expect steps_for([:delivered(edition(2))], edition(1)) == [some(:replace(edition(2), edition(1)))]
  expect steps_for([:delivered(edition(1))], edition(1)) == [none]
  expect steps_for([:delivered(edition(1))], none) == [some(:remove(edition(1)))]
}

test "a clean copy goes beside the customer's file, and moves back when that's gone" {
  expect steps_for([:customers, :nothing], edition(1)) == [none, some(:add(edition(1)))]
  expect steps_for([:nothing, :delivered(edition(1))], edition(1))
    == [some(:add(edition(1))), some(:remove(edition(1)))]
}

expect path_for("tax/vat.pdf", 0) == "tax/vat.pdf"
expect path_for("tax/vat.en.pdf", 2) == "tax/vat.en.clean-copy-2.pdf"
expect path_for("tax.en/vat", 1) == "tax.en/vat.clean-copy-1"

test "each path that a document can be given leads back to it" (rank: Size) {
  document = each("tax/vat.pdf", "tax/vat.en.pdf", "tax.en/vat", ".vat", "vat.", "vat.clean-copy")
  expect document_at(path_for(document, rank)) == (document, rank)
}

test "a name with an odd number, or its mark in the wrong place, isn't a clean copy's" {
  number = each("", "0", "01", "-1", "+1", "1 ", "1a", "1.en", "99999999999999999999")
  expect document_at("vat.clean-copy-{number}.pdf") is none
  expect document_at("vat.pdf.clean-copy-1") is none
}
