// Compares a customer's tree with their rights, and proposes the changes. It only reads.
part adoptable, survey_terms, texts, unrecorded

import io
import system { FsError }
import time { Date }
import ./catalog { Catalog }
import ./contents { Library }
import ./failures { ignore_lost, ignore_lost_or_shut_off, is_fault }
import ./ledger { Ledger }
import ./plan { Adoption, Change, Fingerprint, Found, Holding, Problem, Step }
import ./reasons
import ./rights { Document, Edition, Licenses, Pins }
import ./tree_index { TreeIndex }

pub data Proposal {
  changes: List<Change> = [],
  problems: List<Problem> = [],
  gone: List<Text> = [],  // paths in the ledger whose files the customer has removed
}

// What a survey goes by. `tree` is none before the customer's first delivery.
pub data Survey {
  tree: read io.Folder?,
  ledger: read Ledger,
  licenses: read Licenses,
  pins: read Pins,
  today: Date,
}

// `size` is none unless it's a regular file of the customer's.
data Place { path: Text, found: Found, is_folder: Bool = false, size: Int? = none }

pub fn Survey.propose(self, catalog: Catalog, edit library: Library) -> Proposal {
  claim sends_what_is_due(result.changes, @licenses, @pins, catalog, @today, library.known)
  claim takes_what_was_delivered(result.changes, @ledger)

  // Nothing that's paid for is left out or lost.
  claim every name, document in catalog.documents {
    edition = rights.due_edition(@licenses, @pins.get(name) else [], document, @today)
    provides(result.changes, @ledger, name, edition, library.known) or could_not_check(name)
  }

  // No delivered file stays that isn't due, unless the customer has changed it.
  claim every path, held in @ledger.files {
    is_due(held, @licenses, @pins, catalog, @today, library.known)
      or takes_out(result.changes, path)
      or was_found_changed(path)
      or could_not_check(held.document)
  }

  // An intact file of an edition that isn't allowed is taken out, though others are lost or shut.
  claim every path, held in @ledger.files {
    may_stay(held, @licenses, catalog, @today)
      or takes_out(result.changes, path)
      or was_found_changed(path)
      or could_not_inspect(path)
      or met_passing_fault(held.document)
  }

  delivered = @paths_by_document(catalog)
  names = delivered.keys().sorted()
  var proposal = Proposal {}, index = TreeIndex.new()
  for at, name in names {
    invariant sends_what_is_due(proposal.changes, @licenses, @pins, catalog, @today, library.known)
    invariant takes_what_was_delivered(proposal.changes, @ledger)
    invariant every change in proposal.changes {
      if change.step.before() is some(taken) { names[..at].has(taken.document) }
    }

    invariant every done in names[..at] {
      if catalog.documents.get(done) is some(document) {
        edition = @due_edition(done, document)
        provides(proposal.changes, @ledger, done, edition, library.known) or could_not_check(done)
      }
    }

    invariant every path, held in @ledger.files {
      not names[..at].has(held.document)
        or is_due(held, @licenses, @pins, catalog, @today, library.known)
        or takes_out(proposal.changes, path)
        or was_found_changed(path)
        or could_not_check(held.document)
    }

    invariant every path, held in @ledger.files {
      not names[..at].has(held.document)
        or may_stay(held, @licenses, catalog, @today)
        or takes_out(proposal.changes, path)
        or was_found_changed(path)
        or could_not_inspect(path)
        or met_passing_fault(held.document)
    }

    document = catalog.documents.get(name) else Document {}

    // Trouble with one document mustn't hold up another's withdrawal.
    part = @propose_document(name, document, delivered[name], edit library, edit index) catch e {
      // A fault mustn't cost the customer a document that the next run could have rolled back.
      changes = if is_fault(e) { [] } else { @take_back(name, document, delivered[name]) }
      Proposal { changes, problems: [not_checked(name, e)] }
    }

    prove not names[..at].has(name)

    // One document's changes never take out another's file.
    prove every path, held in @ledger.files {
      not takes_out(if held.document == name { proposal.changes } else { part.changes }, path)
    }

    proposal.changes += part.changes
    proposal.problems += part.problems
    proposal.gone += part.gone
  }

  proposal
}

fn Survey.due_edition(self, name: Str, document: Document) -> Edition? {
  rights.due_edition(@licenses, rights.pins_for(@pins, name), document, @today)
}

// The ledger may have documents that the catalog has dropped.
fn Survey.paths_by_document(self, catalog: Catalog) -> Map<Text, List<Text>> {
  claim every name, _ in catalog.documents { result.has(name) }
  claim every path, held in @ledger.files {
    result.get(held.document) is some(paths) and paths.has(path)
  }

  var delivered = Map.of(catalog.documents.keys(), name => (name, List<Text>()))
  for path, held in @ledger.files { delivered.get_or_insert(held.document, []).push(path) }
  delivered
}

fn Survey.propose_document(
  self,
  name: Str,
  document: Document,
  delivered_paths: [Text],
  edit library: Library,
  edit index: TreeIndex,
) -> Proposal {
  spec due = @due_edition(name, document)
  claim library.still_knows(old library.known)
  claim if succeeds {
    every change in result.changes {
      if change.step.after() is some(sent) {
        sent.document == name and is_chosen(sent, due, library.known)
      }
    }
  }

  claim if succeeds {
    every change in result.changes {
      if change.step.before() is some(taken) { taken.document == name }
    }
  }

  claim if succeeds { takes_what_was_delivered(result.changes, @ledger) }
  claim if succeeds { provides(result.changes, @ledger, name, due, library.known) }
  claim if succeeds {
    every path in delivered_paths {
      (@ledger.files.get(path) is some(held) and is_chosen(held, due, library.known))
        or takes_out(result.changes, path)
        or was_found_changed(path)
    }
  }

  // Comparing the customer's files with the editions holds up no change.
  claim if fails { Survey.changes_for never called }

  edition = @due_edition(name, document)
  if edition is none and delivered_paths.is_empty() {
    tree = @tree else return Proposal {}
    if index.lacks(tree, name) { return Proposal {} }
    return Proposal { problems: @warnings(name, document, @own_places(name), edit library) }
  }

  wanted: Holding? = if edition is some(chosen) {
    Holding {
      document: name,
      edition: chosen.number,
      contents: library.read_to_deliver(chosen.file),
    }
  } else {
    none
  }

  places = @places(name, delivered_paths)
  var proposal = Proposal { changes: @changes_for(places, wanted, document, edition) }
  for place in places {
    if place.found is :nothing and @ledger.files.has(place.path) { proposal.gone.push(place.path) }
  }

  proposal.problems = @warnings(name, document, places, edit library)
  proposal
}

// Reports the customer's files that have, or were made from, an edition that they may not hold.
fn Survey.warnings(
  self,
  name: Str,
  document: Document,
  places: [Place],
  edit library: Library,
) -> List<Problem> {
  claim library.still_knows(old library.known)

  var problems = List<Problem>()
  copies = @unrecorded_copies(name, document, places, edit library) catch e {
    problems.push(not_checked(name, e))
    Map<Text, Int>()
  }

  for place in places {
    if copies.get(place.path) is some(number) {
      why = reasons.why_not_allowed(@licenses, document, number, @today)
        else panic("an unrecorded copy's edition isn't allowed")
      message = "{why} This file is an unrecorded copy of edition {number}, so it was left alone."
      problems.push(Problem { path: place.path, message })
    } else if place.found is :customers
        and @ledger.files.get(place.path) is some(held)
        and @why_lost(document, held) is some(why) {
      message = "{why} You've changed this file, so it was left alone."
      problems.push(Problem { path: place.path, message })
    }
  }

  problems
}

fn not_checked(name: Str, failure: io.Error) -> Problem {
  Problem { path: name, message: "It couldn't be checked: {failure.unquoted()}" }
}

// For a document that can't be put right, removes the copies that the customer may not hold.
fn Survey.take_back(self, name: Str, document: Document, delivered_paths: [Text]) -> List<Change> {
  claim every change in result { change.step is :remove(taken) and taken.document == name }
  claim takes_what_was_delivered(result, @ledger)
  claim every path in delivered_paths {
    if @ledger.files.get(path) is some(held) {
      rights.allows_number(@licenses, document, held.edition, @today)
        or takes_out(result, path)
        or was_found_changed(path)
        or could_not_inspect(path)
    }
  }

  var changes = List<Change>()
  for path in delivered_paths {
    held = @ledger.files.get(path) else continue
    why = @why_lost(document, held) else continue

    // The document is reported already.
    place = @inspect(name, path) catch _ { continue }
    if place.found is :delivered(_) {
      changes.push(Change { path, step: :remove(held), reasons: [why] })
    }
  }

  changes
}

fn Survey.changes_for(
  self,
  places: [Place],
  wanted: Holding?,
  document: Document,
  edition: Edition?,
) -> List<Change> {
  claim every change in result { change.step.after() is none or change.step.after() == wanted }
  claim every change in result {
    any place in places {
      place.path == change.path and plan.fits(change.step, place.found)
    }
  }

  claim every place in places {
    if place.found is :delivered(held) { held == wanted or takes_out(result, place.path) }
  }

  claim if wanted is some(holding) and has_room_and_no_repeats(places) {
    sends(result, holding.document) or any place in places {
      place.found is :delivered(held) and held == holding and not takes_out(result, place.path)
    }
  }

  steps = plan.steps_for(places.map(place => place.found), wanted)
  var changes = List<Change>()
  for at, place in places {
    step = steps[at] else continue
    changes.push(Change {
      path: place.path,
      step,
      reasons: @explain(place.path, step, places[0], document, edition),
    })
  }

  changes
}

// Looks at a document's paths as far as the first that isn't the customer's, and then at any
// others where it has been delivered.
fn Survey.places(self, name: Str, delivered_paths: [Text]) -> List<Place> {
  claim if succeeds {
    every place in result {
      if place.found is :delivered(held) {
        @ledger.files.get(place.path) == held
          and held.document == name
          and was_found_intact(place.path)
      } else {
        was_found_changed(place.path)
      }
    }
  }

  claim if succeeds { has_room_and_no_repeats(result) }
  claim if succeeds {
    every path in delivered_paths {
      any place in result { place.path == path }
    }
  }

  var places = List<Place>()
  while places.is_empty() or places[places.size - 1].found is :customers {
    places.push(@inspect(name, plan.path_for(name, places.size)))
  }

  // Any number of a document's copies may have been adopted.
  var seen = Set.of(places.map(place => place.path))
  for path in delivered_paths {
    invariant every other in seen {
      any place in places { place.path == other }
    }

    if seen.has(path) { continue }
    seen.add(path)
    places.push(@inspect(name, path))
  }

  places
}

fn Survey.inspect(self, name: Str, path: Str) -> Place {
  tree = @tree else return Place { path, found: :nothing }
  if @ledger.files.get(path) is some(held)
      and held.document == name
      and contents.matches(tree, path, held.contents) {
    return Place { path, found: :delivered(held) }
  }

  stat = tree.stat(path) else return Place { path, found: :nothing }
  Place {
    path,
    found: :customers,
    is_folder: stat.kind is :folder,
    size: contents.regular_size(stat),
  }
}

fn Survey.why_lost(self, document: Document, held: Holding) -> Text? {
  reasons.why_not_allowed(@licenses, document, held.edition, @today)
}

fn Survey.explain(
  self,
  path: Str,
  step: Step,
  own_place: Place,
  document: Document,
  edition: Edition?,
) -> List<Text> {
  var lines = List<Text>()
  if step.before() is some(held) and @why_lost(document, held) is some(why) { lines.push(why) }

  chosen = edition else return lines
  match step {
    :add(_) => if @ledger.files.has(path) { lines.push("The file was missing from your tree.") }
    :replace(held, wanted) => if held.edition == wanted.edition {
      lines.push("The publisher has corrected this edition's file.")
    }
    :remove(_) => return lines + ["This copy is spare, as the document goes under an earlier name."]
  }

  pins = rights.pins_for(@pins, step.document())
  lines.push(reasons.why_due(@licenses, pins, document, chosen, @today))
  if path != own_place.path {
    // A folder may hold nothing but delivered documents.
    lines.push(
      if own_place.is_folder {
        "This is a clean copy, as a folder had the name {own_place.path}."
      } else {
        "This is a clean copy. Your own file at {own_place.path} was left alone."
      }
    )
  }

  lines
}
