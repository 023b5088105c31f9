// The terms in which the survey's claims are stated.
part of survey

// `known` has the contents that were read from each of the catalog's files.
spec fn is_chosen(holding: Holding, edition: Edition?, known: Map<Text, Fingerprint>) -> Bool {
  edition is some(chosen)
    and holding.edition == chosen.number
    and known.get(chosen.file) == holding.contents
}

// Whether this is the edition that the licenses and pins give of its document, with that edition's
// file.
spec fn is_due(
  holding: Holding,
  licenses: Licenses,
  pins: Pins,
  catalog: Catalog,
  today: Date,
  known: Map<Text, Fingerprint>,
) -> Bool {
  own_pins = pins.get(holding.document) else []
  catalog.documents.get(holding.document) is some(document)
    and is_chosen(holding, rights.due_edition(licenses, own_pins, document, today), known)
}

// Whether some license allows this edition of its document, be it the newest or not.
spec fn may_stay(holding: Holding, licenses: Licenses, catalog: Catalog, today: Date) -> Bool {
  catalog.documents.get(holding.document) is some(document)
    and rights.allows_number(licenses, document, holding.edition, today)
}

pub spec fn sends_what_is_due(
  changes: [Change],
  licenses: Licenses,
  pins: Pins,
  catalog: Catalog,
  today: Date,
  known: Map<Text, Fingerprint>,
) -> Bool {
  every change in changes {
    if change.step.after() is some(sent) { is_due(sent, licenses, pins, catalog, today, known) }
  }
}

spec fn takes_what_was_delivered(changes: [Change], ledger: Ledger) -> Bool {
  every change in changes {
    if change.step.before() is some(taken) {
      ledger.files.get(change.path) == taken and was_found_intact(change.path)
    }
  }
}

// Whether the document's chosen edition is sent, or else is in the tree already and stays there.
spec fn provides(
  changes: [Change],
  ledger: Ledger,
  name: Str,
  edition: Edition?,
  known: Map<Text, Fingerprint>,
) -> Bool {
  edition is none or sends(changes, name) or any path, held in ledger.files {
    held.document == name
      and is_chosen(held, edition, known)
      and was_found_intact(path)
      and not takes_out(changes, path)
  }
}

spec fn sends(changes: [Change], name: Str) -> Bool {
  any change in changes { change.step.after() is some(sent) and sent.document == name }
}

spec fn takes_out(changes: [Change], path: Str) -> Bool {
  any change in changes { change.path == path and change.step.before() is not none }
}

spec fn was_found_intact(path: Str) -> Bool {
  any Survey.inspect returned place { place.path == path and place.found is :delivered(_) }
}

// The delivered file has been changed or removed.
spec fn was_found_changed(path: Str) -> Bool {
  any Survey.inspect returned place { place.path == path and place.found is not :delivered(_) }
}

// A file of the document's couldn't be read, in the catalog or in the tree.
spec fn could_not_check(name: Str) -> Bool { Survey.propose_document(name: name) failed _ }

// Its check failed, and not because a file is lost or shut off.
spec fn met_passing_fault(name: Str) -> Bool {
  any Survey.propose_document(name: checked) failed e {
    checked == name and not is_lost_or_shut_off(e.reason)
  }
}

// A file is lost too if something else has its name or its folder's, or no file can have that name.
spec fn is_lost_or_shut_off(reason: FsError) -> Bool {
  reason is :missing | :denied | :is_folder | :link | :not_file | :not_folder | :invalid
}

spec fn could_not_inspect(path: Str) -> Bool { Survey.inspect(path: path) failed _ }

// Some path is open to the document, and none that is comes twice.
spec fn has_room_and_no_repeats(places: [Place]) -> Bool {
  (any place in places { place.found is not :customers }) and every later in 0..places.size {
    every earlier in 0..later {
      places[earlier].found is :customers or places[earlier].path != places[later].path
    }
  }
}

// Whether each file was read, and had the contents that were read from its edition's file.
pub spec fn are_exact_copies(
  adoptions: [Adoption],
  catalog: Catalog,
  known: Map<Text, Fingerprint>,
) -> Bool {
  every adoption in adoptions {
    was_read(adoption.path, adoption.holding.contents)
      and catalog.documents.get(adoption.holding.document) is some(document)
      and has_text(document, adoption.holding.edition, adoption.holding.contents, known)
  }
}

spec fn was_read(path: Str, text: Fingerprint) -> Bool {
  any contents.read_expecting(_, opened, _) returned found { opened == path and found == text }
}

spec fn has_text(
  document: Document,
  number: Int,
  text: Fingerprint,
  known: Map<Text, Fingerprint>,
) -> Bool {
  any edition in document.editions { edition.number == number and known.get(edition.file) == text }
}
