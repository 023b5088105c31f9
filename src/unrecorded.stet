// Finds the files that count as the customer's own, but are copies of editions that they may not
// hold. A lost or restored ledger leaves these behind. They're only reported.
part of survey

// For a document with nothing to deliver or take back, looks at its paths for as long as they're
// the customer's.
fn Survey.own_places(self, name: Str) -> List<Place> {
  var places = List<Place>()
  loop {
    place = @inspect(name, plan.path_for(name, places.size)) catch e {
      ignore_lost_or_shut_off(e)
      return places
    }

    if place.found is not :customers { return places }
    places.push(place)
  }
}

// Returns the edition that each unrecorded copy is of, by its path.
fn Survey.unrecorded_copies(
  self,
  name: Str,
  document: Document,
  places: [Place],
  edit library: Library,
) -> Map<Text, Int> {
  claim library.still_knows(old library.known)

  tree = @tree else return Map()
  own = places[..(places.find_where(place => place.found is not :customers) else places.size)]
  if own.is_empty() { return Map() }

  var barred_sizes = Set<Int>()
  for edition in document.editions {
    if rights.is_allowed(@licenses, document, edition, @today) { continue }
    if edition_size(edition, edit library) is some(size) { barred_sizes.add(size) }
  }

  paths = own.map(place => place.path[..])
  var suspects =
    read_texts(tree, paths, barred_sizes, at => own[at].size, e => ignore_lost_or_shut_off(e))

  // After a lost ledger, most are copies of the chosen edition, whose file has been read already.
  if @due_edition(name, document) is some(chosen) {
    suspects.retain((_, text) => library.known.get(chosen.file) != text)
  }

  if suspects.is_empty() { return Map() }

  read_editions(document, suspects, edit library)
  barred = @barred_texts(document, library.known)
  Map.of_pairs(suspects.filter_map((path, text) => (copy path, try barred.get(text))))
}

// Takes the contents of the catalog's files, as far as they've been read. Returns those that only
// editions which aren't allowed have, each with the highest such edition.
fn Survey.barred_texts(
  self,
  document: Document,
  known: Map<Text, Fingerprint>,
) -> Map<Fingerprint, Int> {
  // Nobody is blamed for a text that they may hold.
  claim every edition in document.editions {
    if known.get(edition.file) is some(text) and result.has(text) {
      not rights.is_allowed(@licenses, document, edition, @today)
    }
  }

  // No other text is missed, and no edition that has it is higher than the one that's named.
  claim every edition in document.editions {
    if known.get(edition.file) is some(text) {
      (result.get(text) is some(number) and number >= edition.number)
        or any other in document.editions {
          known.get(other.file) == text and rights.is_allowed(@licenses, document, other, @today)
        }
    }
  }

  claim every text, number in result {
    any edition in document.editions {
      edition.number == number and known.get(edition.file) == text
    }
  }

  var highest = highest_by_text(document.editions, known)
  for edition in document.editions {
    text = known.get(edition.file) else continue
    if rights.is_allowed(@licenses, document, edition, @today) { _ = highest.swap_remove(text) }
  }

  highest
}
