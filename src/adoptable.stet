// Finds the files in a tree that are exact copies of editions, and can be recorded as delivered.
part of survey

pub data Findings { adoptions: List<Adoption> = [], problems: List<Problem> = [] }

// The paths in a tree that a delivery could have given, as far as its folders have been listed.
data Candidates { listed: Set<Text> = Set(), ranks: Map<Text, List<Int>> = Map() }

pub fn Survey.find_adoptions(self, catalog: Catalog, edit library: Library) -> Findings {
  claim are_exact_copies(result.adoptions, catalog, library.known)

  tree = @tree else return Findings {}
  var findings = Findings {}, candidates = Candidates {}
  for name in catalog.documents.keys().sorted() {
    findings.adoptions += {
      paths = candidates.paths_of(tree, name)
      @adoptions_of(tree, name, catalog.documents[name], paths, edit library)
    } catch e {
      findings.problems.push(not_checked(name, e))
      continue
    }
  }

  findings
}

// Returns the document's paths that are taken, best first. A clean copy may have any number, so
// only a listing finds them all.
fn Candidates.paths_of(edit self, tree: io.Folder, document: Str) -> List<Text> {
  folder: Str = if document.cut_last('/') is (above, some(_)) { above } else { "" }
  if not @listed.has(folder) {
    names = tree.list_names(folder) catch e {
      ignore_lost(e)
      List<Text>()
    }

    for name in names {
      path = if folder.is_empty() { copy name } else { "{folder}/{name}" }
      if plan.document_at(path) is some((owner, rank)) {
        @ranks.get_or_insert(owner, []).push(rank)
      }
    }

    @listed.add(folder)
  }

  ranks = @ranks.get(document) else return []
  ranks.sorted().map(rank => plan.path_for(document, rank))
}

// Returns those of the files at these paths that are exact copies of the document's editions.
fn Survey.adoptions_of(
  self,
  tree: io.Folder,
  name: Str,
  document: Document,
  paths: [Text],
  edit library: Library,
) -> List<Adoption> {
  claim library.still_knows(old library.known)
  claim if succeeds {
    every adoption in result {
      adoption.holding.document == name
        and was_read(adoption.path, adoption.holding.contents)
        and has_text(document, adoption.holding.edition, adoption.holding.contents, library.known)
    }
  }

  claim before contents.read_expecting(folder, _, _) { identical(folder, tree) }

  if paths.is_empty() { return [] }

  var sizes = Set<Int>()
  for edition in document.editions {
    if edition_size(edition, edit library) is some(size) { sizes.add(size) }
  }

  // A file that's shut off may be a copy, so it fails the whole document.
  var texts = read_texts(
    tree,
    paths.map(path => path[..]),
    sizes,
    at => contents.regular_size(tree.stat(paths[at])),
    e => ignore_lost(e),
  )
  texts.retain((path, text) => @ledger.files.get(path)?.contents != text)
  read_editions(document, texts, edit library)
  numbers = @editions_to_adopt(document, library.known)
  var adoptions = List<Adoption>()
  for path, text in texts {
    edition = numbers.get(text) else continue
    adoptions.push(Adoption { path, holding: Holding { document: name, edition, contents: text } })
  }

  adoptions
}

// Takes the contents of the catalog's files, as far as they've been read. Returns the edition that
// a file with each of the document's texts is recorded as.
fn Survey.editions_to_adopt(
  self,
  document: Document,
  known: Map<Text, Fingerprint>,
) -> Map<Fingerprint, Int> {
  claim every text, number in result { has_text(document, number, text, known) }

  // A text that may be held is recorded as the highest allowed edition that has it.
  claim every edition in document.editions {
    if known.get(edition.file) is some(text)
        and rights.is_allowed(@licenses, document, edition, @today) {
      result.get(text) is some(number)
        and number >= edition.number
        and any chosen in document.editions {
          chosen.number == number
            and known.get(chosen.file) == text
            and rights.is_allowed(@licenses, document, chosen, @today)
        }
    }
  }

  // Any other is recorded as the highest edition that has it.
  claim every edition in document.editions {
    if known.get(edition.file) is some(text) {
      (result.get(text) is some(number) and number >= edition.number)
        or any other in document.editions {
          known.get(other.file) == text and rights.is_allowed(@licenses, document, other, @today)
        }
    }
  }

  allowed =
    document.editions.filter(edition => rights.is_allowed(@licenses, document, edition, @today))
  var best = highest_by_text(document.editions, known)
  best_allowed = highest_by_text(allowed, known)
  for text, number in best_allowed {
    invariant every done, chosen in best_allowed { _rest.has(done) or best.get(done) == chosen }

    best[text] = number
  }

  prove every edition in document.editions {
    allowed.has(edition) == rights.is_allowed(@licenses, document, edition, @today)
  }

  best
}
