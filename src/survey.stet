// Compares a customer's tree with their rights, and proposes the changes. It only reads.
import io
import time { Date }
import ./catalog { Catalog }
import ./contents { Library }
import ./ledger { Ledger }
import ./plan { Change, Found, Holding, Problem, Step }
import ./reasons
import ./rights { Document, Edition, License }

pub data Proposal {
  changes: List<Change> = [],
  problems: List<Problem> = [],
  gone: List<Text> = [],  // paths in the ledger whose files the customer has removed
}

// What a survey goes by. `tree` is none before the customer's first delivery.
pub data Survey { tree: read io.Folder?, ledger: read Ledger, licenses: [License], today: Date }

data Place { path: Text, found: Found }

pub fn Survey.propose(self, catalog: Catalog, edit library: Library) -> Proposal {
  // The ledger may have documents that the catalog has dropped.
  var delivered = Map.of(catalog.documents.keys(), name => (name, List<Text>()))
  for path, held in @ledger.files { delivered.get_or_insert(held.document, []).push(path) }

  var proposal = Proposal {}
  for name in delivered.keys().sorted() {
    document = catalog.documents.get(name) else Document {}

    // Trouble with one document mustn't hold up another's withdrawal.
    @add_document(edit proposal, name, document, delivered[name], edit library) catch e {
      proposal.problems.push(Problem {
        path: name,
        message: "It couldn't be checked: {e.unquoted()}",
      })
    }
  }

  proposal
}

fn Survey.add_document(
  self,
  edit proposal: Proposal,
  name: Str,
  document: Document,
  delivered_paths: [Text],
  edit library: Library,
) {
  edition = rights.newest_allowed(@licenses, document, @today)
  if edition is none and delivered_paths.is_empty() { return }

  wanted: Holding? = if edition is some(chosen) {
    Holding { document: name, edition: chosen.number, contents: library.fingerprint(chosen.file) }
  } else {
    none
  }

  places = @places(name, delivered_paths)
  steps = plan.steps_for(places.map(place => place.found), wanted)
  for at, place in places {
    if steps[at] is some(step) {
      reasons = @explain(place.path, step, document, edition)
      proposal.changes.push(Change { path: place.path, step, reasons })
    }

    held = @ledger.files.get(place.path) else continue
    if place.found is :nothing { proposal.gone.push(place.path) }
    if place.found is :customers and @why_lost(document, held) is some(why) {
      message = "{why} You've changed this file, so it was left alone."
      proposal.problems.push(Problem { path: place.path, message })
    }
  }
}

// Looks at a document's paths as far as the first that isn't the customer's, and then at any
// others where it has been delivered.
fn Survey.places(self, name: Str, delivered_paths: [Text]) -> List<Place> {
  var places = List<Place>()
  while places.all(place => place.found is :customers) {
    places.push(@inspect(plan.path_for(name, places.size)))
  }

  for path in delivered_paths {
    if not places.any(place => place.path == path) { places.push(@inspect(path)) }
  }

  places
}

fn Survey.inspect(self, path: Str) -> Place {
  tree = @tree else return Place { path, found: :nothing }
  if @ledger.files.get(path) is some(held) and contents.matches(tree, path, held.contents) {
    return Place { path, found: :delivered(held) }
  }

  Place { path, found: if contents.exists(tree, path) { :customers } else { :nothing } }
}

fn Survey.why_lost(self, document: Document, held: Holding) -> Text? {
  reasons.why_not_allowed(@licenses, document, held.edition, @today)
}

fn Survey.explain(
  self,
  path: Str,
  step: Step,
  document: Document,
  edition: Edition?,
) -> List<Text> {
  var lines = List<Text>()
  if step.before() is some(held) and @why_lost(document, held) is some(why) { lines.push(why) }

  chosen = edition else return lines
  match step {
    :add(_) => if @ledger.files.has(path) { lines.push("The file was missing from your tree.") }
    :replace(held, wanted) => if held.edition == wanted.edition {
      lines.push("The publisher has corrected this edition's file.")
    }
    :remove(_) => return lines + ["This copy is spare, as the document goes under an earlier name."]
  }

  lines.push(reasons.why_allowed(@licenses, document, chosen, @today))
  if step.after() is some(wanted) and wanted.document != path {
    lines.push("This is a clean copy. Your own file at {wanted.document} was left alone.")
  }

  lines
}
