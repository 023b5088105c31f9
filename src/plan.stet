// Decides what to do with the files of one document, given what's in the tree.
//
// A document normally sits at its own path. If a file of the customer's is there, such as a copy
// that they've written in, the document goes beside it as a clean copy.
import json { Json }

pub data Fingerprint { size: Int, sha256: Text }

// One edition, as it's delivered.
pub data Holding { document: Text, edition: Int, contents: Fingerprint }

// What's at a path. Anything but the very bytes that were delivered there is the customer's.
pub type Found = nothing | delivered(Holding) | customers

pub type Step = add(Holding) | replace(held: Holding, wanted: Holding) | remove(Holding)

pub data Change { path: Text, step: Step, reasons: List<Text> }

pub Change is Json

// A file that was in the tree already, and is recorded as if it had been delivered.
pub data Adoption { path: Text, holding: Holding }

// Something that a person has to look at.
pub data Problem { path: Text, message: Text }

pub fn Step.document(self) -> Str {
  match self {
    :add(holding) | :replace(holding, _) | :remove(holding) => holding.document
  }
}

pub fn Step.before(self) -> Holding? {
  match self {
    :add(_) => none
    :replace(held, _) | :remove(held) => held
  }
}

pub fn Step.after(self) -> Holding? {
  match self {
    :add(wanted) | :replace(_, wanted) => wanted
    :remove(_) => none
  }
}

pub fn Step.keeps_bytes(self) -> Bool {
  self is :replace(held, wanted) and held.contents == wanted.contents
}

// Takes what's at each of a document's paths, best path first, and returns the step for each.
pub fn steps_for(places: [Found], wanted: Holding?) -> List<Step?> {
  claim result.size == places.size

  // No step touches a file of the customer's, and each expects just what was found.
  claim every at, found in places {
    if result[at] is some(step) { fits(step, found) }
  }

  // Afterward, the best path that isn't the customer's has the wanted edition, and no other has
  // any.
  claim every at, found in places {
    is_best = found is not :customers and every earlier in 0..at { places[earlier] is :customers }
    left_by(result[at], found) == if is_best { wanted } else { none }
  }

  // A file that's right already is left alone.
  claim every at, found in places {
    if result[at] is some(step) { left_by(step, found) != left_by(none, found) }
  }

  best = places.find_where(found => found is not :customers)
  List.filled_by(places.size, at => step_for(places[at], if best == at { wanted } else { none }))
}

fn step_for(found: Found, wanted: Holding?) -> Step? {
  match (found, wanted) {
    (:customers, _) | (:nothing, none) => none
    (:nothing, some(edition)) => :add(edition)
    (:delivered(held), none) => :remove(held)
    (:delivered(held), some(edition)) => if held == edition {
      none
    } else {
      :replace(held, edition)
    }
  }
}

pub spec fn fits(step: Step, found: Found) -> Bool {
  match step {
    :add(_) => found is :nothing
    :replace(held, _) | :remove(held) => found is :delivered(there) and there == held
  }
}

// The publisher's edition that's at a path once the step has been taken.
spec fn left_by(step: Step?, found: Found) -> Holding? {
  match step {
    some(:add(wanted)) | some(:replace(_, wanted)) => wanted
    some(:remove(_)) => none
    none => if found is :delivered(held) { held } else { none }
  }
}

// No document's path may have this in it, so a clean copy never takes another document's place.
pub const clean_copy_mark = ".clean-copy-"

// A document's paths, best first, are tax/vat.pdf, tax/vat.clean-copy-1.pdf and so on.
pub fn path_for(document: Str, rank: Int) -> Text {
  if rank == 0 { document } else { beside(document, "{clean_copy_mark}{rank}") }
}

// Undoes `path_for`. Returns none for a name that it never gives, such as vat.clean-copy-01.pdf.
pub fn document_at(path: Str) -> (Text, Int)? {
  (stem, some(rest)) = path.cut_text(clean_copy_mark) else return (path, 0)
  digits = rest.cut('.').0
  rank = try digits.parse_digits(10)
  document = "{stem}{rest[digits.size..]}"
  if path_for(document, rank) == path { (document, rank) } else { none }
}

// Puts a mark in a file's name, before its extension.
pub fn beside(path: Str, mark: Str) -> Text {
  (stem, some(extension)) = path.cut_last('.') else return "{path}{mark}"
  if extension.has('/') { "{path}{mark}" } else { "{stem}{mark}.{extension}" }
}
