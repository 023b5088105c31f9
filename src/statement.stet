// Lays out changes and their reasons, for a statement or a plan, and saves statements.
import io
import time { Date }
import ./plan { Adoption, Change, Problem, Step }

const attention_mark = ": NEEDS ATTENTION"

pub data Statement {
  heading: Text,
  adoptions: List<Adoption> = [],
  changes: List<Change>,
  problems: List<Problem>,
}

pub fn Statement.is_empty(self) -> Bool {
  @adoptions.is_empty() and @changes.is_empty() and @problems.is_empty()
}

pub fn Statement.text(self) -> Text {
  var out = "{@heading}\n"
  for adoption in @adoptions {
    number = adoption.holding.edition
    out.add("{adoption.path}: adopted edition {number}\n")
    out.add("  This file is an exact copy of edition {number}, so deliveries now look after it.\n")
  }

  for change in @changes {
    out.add("{line_for(change)}\n")
    for reason in change.reasons { out.add("  {reason}\n") }
  }

  for problem in @problems {
    out.add("{problem.path}{attention_mark}\n  {problem.message}\n")
  }

  out
}

// `home` is the customer's folder.
pub fn Statement.save(self, home: io.Folder, number: Int, date: Date) {
  claim if succeeds {
    io.Folder.save_new returned _ or any io.Folder.save_new failed e { e.reason is :exists }
  }

  path = "statements/{file_name(number, date)}"
  home.save_new(path, @text()) catch io.Error { reason: :exists, .. } {
    // It was saved just before a cut, and may have been read since.
    home.sync("statements")
  }
}

// Returns those of the changes that a saved statement tells of. It's none if there's no such
// statement, or if it tells of anything else, and so is another run's.
pub fn changes_in(home: io.Folder, number: Int, date: Date, changes: [Change]) -> List<Change>? {
  saved = home.read(
    "statements/{file_name(number, date)}"
  ) catch io.Error { reason: :missing, .. } {
    return none
  }

  var entries = Set<Text>()
  for at, line in saved.utf8_lossy().lines() {
    if at > 0 and not line.starts_with("  ") and not line.ends_with(attention_mark) {
      entries.add(line)
    }
  }

  stated = changes.filter(change => entries.has(line_for(change)))
  if stated.size == entries.size { stated } else { none }
}

// Returns the number of a saved statement of these adoptions, if there's one after `count`.
pub fn find_adoptions(home: io.Folder, count: Int, date: Date, adoptions: [Adoption]) -> Int? {
  body = Statement { heading: "", adoptions, changes: [], problems: [] }.text()
  for name in home.list_names("statements") {
    number = number_in(name) else continue
    if number <= count or name != file_name(number, date) { continue }
    if home.read("statements/{name}").contains(body) { return number }
  }

  none
}

pub fn heading(number: Int, customer: Str, date: Date) -> Text {
  "Statement {number} for {customer}, {date}"
}

fn file_name(number: Int, date: Date) -> Text { "{number.zero_pad(4)}-{date}.txt" }

// Returns a statement's number from its file's name, or none if it's some other file.
pub fn number_in(name: Str) -> Int? {
  (digits, rest) = (try name.strip_suffix(".txt")).cut('-')
  if Date.parse(try rest) is none { none } else { digits.to_int() }
}

pub fn unchanged(customer: Str, date: Date, take problems: List<Problem>) -> Statement {
  Statement { heading: "No changes for {customer}, {date}", changes: [], problems }
}

pub fn not_done(change: Change, cause: Str) -> Problem {
  Problem {
    path: change.path,
    message: "Should have {describe(change.step)}, but couldn't: {cause}",
  }
}

fn line_for(change: Change) -> Text { "{change.path}: {describe(change.step)}" }

fn describe(step: Step) -> Text {
  match step {
    :add(wanted) => "added edition {wanted.edition}"
    :remove(held) => "removed edition {held.edition}"
    :replace(held, wanted) if wanted.edition > held.edition =>
      "updated from edition {held.edition} to edition {wanted.edition}"
    :replace(held, wanted) if wanted.edition < held.edition =>
      "rolled back from edition {held.edition} to edition {wanted.edition}"
    :replace(_, wanted) => "reissued edition {wanted.edition}"
  }
}
