// Reads a tree's files and a document's editions, to see which have the same text. Sizes are
// compared first, so most notes and editions aren't read. An edition whose file is lost or shut off
// matches nothing.
part of survey

fn edition_size(edition: Edition, edit library: Library) -> Int? {
  library.size_of(edition.file) catch e {
    ignore_lost_or_shut_off(e)
    none
  }
}

// Reads the files that have one of these sizes, and returns their contents by path. `size_at` gives
// the size of the nth, if it's a regular file. If one can't be looked at or read, `on_failure`
// either fails or lets it be left out.
fn read_texts(
  tree: io.Folder,
  paths: [Str],
  sizes: Set<Int>,
  size_at: fn(Int) -> Int? fails io.Error,
  on_failure: fn(io.Error) fails io.Error,
) -> Map<Text, Fingerprint> {
  claim if succeeds {
    every path, text in result { was_read(path, text) }
  }

  var texts = Map<Text, Fingerprint>()
  for at, path in paths {
    texts[path] = {
      size = size_at(at) else continue
      if not sizes.has(size) { continue }
      contents.read_expecting(tree, path, size)
    } catch e {
      on_failure(e)
      continue
    }
  }

  texts
}

// Reads the editions that are as long as one of these texts.
fn read_editions(document: Document, texts: Map<Text, Fingerprint>, edit library: Library) {
  claim library.still_knows(old library.known)

  sizes = Set.of(texts.map((_, text) => text.size))
  for edition in document.editions {
    if edition_size(edition, edit library) is some(size) and sizes.has(size) {
      _ = library.read_to_compare(edition.file) catch e { ignore_lost_or_shut_off(e) }
    }
  }
}

// Returns the highest of these editions that has each text, among those whose files have been read.
fn highest_by_text(editions: [Edition], known: Map<Text, Fingerprint>) -> Map<Fingerprint, Int> {
  claim every edition in editions {
    if known.get(edition.file) is some(text) {
      result.get(text) is some(number) and number >= edition.number
    }
  }

  claim every text, number in result {
    any edition in editions { edition.number == number and known.get(edition.file) == text }
  }

  var highest = Map<Fingerprint, Int>()
  for edition in editions {
    text = known.get(edition.file) else continue
    highest[text] = max(edition.number, highest.get(text) else edition.number)
  }

  highest
}
