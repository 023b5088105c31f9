// Compares a customer's tree with their rights, and proposes the changes. It only reads.
import io
import time { Date }
import ./catalog { Catalog }
import ./contents { Library }
import ./ledger { Ledger }
import ./plan { Change, Fingerprint, Found, Holding, Problem, Step }
import ./reasons
import ./rights { Document, Edition, License }

pub data Proposal {
  changes: List<Change> = [],
  problems: List<Problem> = [],
  gone: List<Text> = [],  // paths in the ledger whose files the customer has removed
}

// What a survey goes by. `tree` is none before the customer's first delivery.
pub data Survey { tree: read io.Folder?, ledger: read Ledger, licenses: [License], today: Date }

data Place { path: Text, found: Found }

// Whether this is the edition that the licenses give of its document, with that edition's file.
pub spec fn is_due(
  holding: Holding,
  licenses: [License],
  catalog: Catalog,
  today: Date,
  known: Map<Text, Fingerprint>,
) -> Bool {
  catalog.documents.get(holding.document) is some(document)
    and is_chosen(holding, rights.newest_allowed(licenses, document, today), known)
}

spec fn is_chosen(holding: Holding, edition: Edition?, known: Map<Text, Fingerprint>) -> Bool {
  edition is some(chosen)
    and holding.edition == chosen.number
    and known.get(chosen.file) == holding.contents
}

pub spec fn sends_what_is_due(
  changes: [Change],
  licenses: [License],
  catalog: Catalog,
  today: Date,
  known: Map<Text, Fingerprint>,
) -> Bool {
  every change in changes {
    if change.step.after() is some(sent) { is_due(sent, licenses, catalog, today, known) }
  }
}

spec fn takes_what_was_delivered(changes: [Change], ledger: Ledger) -> Bool {
  every change in changes {
    if change.step.before() is some(taken) { ledger.files.get(change.path) == taken }
  }
}

pub fn Survey.propose(self, catalog: Catalog, edit library: Library) -> Proposal {
  claim sends_what_is_due(result.changes, @licenses, catalog, @today, library.known)
  claim takes_what_was_delivered(result.changes, @ledger)

  // The ledger may have documents that the catalog has dropped.
  var delivered = Map.of(catalog.documents.keys(), name => (name, List<Text>()))
  for path, held in @ledger.files { delivered.get_or_insert(held.document, []).push(path) }

  var proposal = Proposal {}
  for name in delivered.keys().sorted() {
    invariant sends_what_is_due(proposal.changes, @licenses, catalog, @today, library.known)
    invariant takes_what_was_delivered(proposal.changes, @ledger)

    document = catalog.documents.get(name) else Document {}

    // Trouble with one document mustn't hold up another's withdrawal.
    part = @propose_document(name, document, delivered[name], edit library) catch e {
      problem = Problem { path: name, message: "It couldn't be checked: {e.unquoted()}" }
      Proposal { problems: [problem] }
    }

    proposal.changes += part.changes
    proposal.problems += part.problems
    proposal.gone += part.gone
  }

  proposal
}

fn Survey.propose_document(
  self,
  name: Str,
  document: Document,
  delivered_paths: [Text],
  edit library: Library,
) -> Proposal {
  claim library.still_knows(old library.known)
  claim if succeeds {
    every change in result.changes {
      if change.step.after() is some(sent) {
        sent.document == name
          and is_chosen(sent, rights.newest_allowed(@licenses, document, @today), library.known)
      }
    }
  }

  claim if succeeds { takes_what_was_delivered(result.changes, @ledger) }

  edition = rights.newest_allowed(@licenses, document, @today)
  if edition is none and delivered_paths.is_empty() { return Proposal {} }

  wanted: Holding? = if edition is some(chosen) {
    Holding { document: name, edition: chosen.number, contents: library.fingerprint(chosen.file) }
  } else {
    none
  }

  places = @places(name, delivered_paths)
  var proposal = Proposal { changes: @changes_for(places, wanted, document, edition) }
  for place in places {
    held = @ledger.files.get(place.path) else continue
    if place.found is :nothing { proposal.gone.push(place.path) }
    if place.found is :customers and @why_lost(document, held) is some(why) {
      message = "{why} You've changed this file, so it was left alone."
      proposal.problems.push(Problem { path: place.path, message })
    }
  }

  proposal
}

fn Survey.changes_for(
  self,
  places: [Place],
  wanted: Holding?,
  document: Document,
  edition: Edition?,
) -> List<Change> {
  claim every change in result { change.step.after() is none or change.step.after() == wanted }
  claim every change in result {
    any place in places {
      place.path == change.path and plan.fits(change.step, place.found)
    }
  }

  steps = plan.steps_for(places.map(place => place.found), wanted)
  var changes = List<Change>()
  for at, place in places {
    step = steps[at] else continue
    changes.push(Change {
      path: place.path,
      step,
      reasons: @explain(place.path, step, document, edition),
    })
  }

  changes
}

// Looks at a document's paths as far as the first that isn't the customer's, and then at any
// others where it has been delivered.
fn Survey.places(self, name: Str, delivered_paths: [Text]) -> List<Place> {
  claim if succeeds {
    every place in result {
      if place.found is :delivered(held) { @ledger.files.get(place.path) == held }
    }
  }

  var places = List<Place>()
  while places.all(place => place.found is :customers) {
    places.push(@inspect(plan.path_for(name, places.size)))
  }

  for path in delivered_paths {
    if not places.any(place => place.path == path) { places.push(@inspect(path)) }
  }

  places
}

fn Survey.inspect(self, path: Str) -> Place {
  tree = @tree else return Place { path, found: :nothing }
  if @ledger.files.get(path) is some(held) and contents.matches(tree, path, held.contents) {
    return Place { path, found: :delivered(held) }
  }

  Place { path, found: if contents.exists(tree, path) { :customers } else { :nothing } }
}

fn Survey.why_lost(self, document: Document, held: Holding) -> Text? {
  reasons.why_not_allowed(@licenses, document, held.edition, @today)
}

fn Survey.explain(
  self,
  path: Str,
  step: Step,
  document: Document,
  edition: Edition?,
) -> List<Text> {
  var lines = List<Text>()
  if step.before() is some(held) and @why_lost(document, held) is some(why) { lines.push(why) }

  chosen = edition else return lines
  match step {
    :add(_) => if @ledger.files.has(path) { lines.push("The file was missing from your tree.") }
    :replace(held, wanted) => if held.edition == wanted.edition {
      lines.push("The publisher has corrected this edition's file.")
    }
    :remove(_) => return lines + ["This copy is spare, as the document goes under an earlier name."]
  }

  lines.push(reasons.why_allowed(@licenses, document, chosen, @today))
  if step.after() is some(wanted) and wanted.document != path {
    lines.push("This is a clean copy. Your own file at {wanted.document} was left alone.")
  }

  lines
}
