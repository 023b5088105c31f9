// Knows files by their contents. Nothing here follows a link.
import codec
import io
import sha256
import system
import ./failures
import ./plan { Fingerprint }

// Reads a file a piece at a time, and passes each piece on.
fn fingerprint_with(
  file: io.File,
  max_bytes: Size,
  pass_on: fn([u8]) fails io.Error,
) -> Fingerprint {
  var hash = sha256.Sha256.new()
  file.read_with(max_bytes: max_bytes, piece => {
    hash.add(piece)
    pass_on(piece)
  })

  Fingerprint { size: hash.size(), sha256: codec.hex(hash.digest()) }
}

fn fingerprint(folder: io.Folder, path: Str) -> Fingerprint {
  fingerprint_with(folder.open(path), system.no_limit, _ => {})
}

// Reads a file that had this size. If it has grown, one more byte is enough to tell it apart.
pub fn read_expecting(folder: io.Folder, path: Str, size: Int) -> Fingerprint {
  claim before io.File.read_with(_, _, limit, _) { limit <= size + 1 }

  fingerprint_with(folder.open(path), size + 1, _ => {})
}

// Returns whether there's a regular file at the path, with exactly these contents.
pub fn matches(folder: io.Folder, path: Str, contents: Fingerprint) -> Bool {
  // Whatever a customer does to the file meanwhile, they can't keep a run reading.
  claim before io.File.read_with(_, _, limit, _) { limit <= contents.size + 1 }

  stat = folder.stat(path) else return false
  if stat.kind is not :file or stat.size != contents.size { return false }

  // The file may have gone, grown or been swapped since that look.
  (read_expecting(folder, path, contents.size) == contents) catch e {
    failures.ignore_no_file(e)
    false
  }
}

pub fn exists(folder: io.Folder, path: Str) -> Bool { folder.stat(path) is not none }

pub fn open_if_there(parent: io.Folder, path: Str) -> io.Folder? {
  parent.subfolder(path) catch io.Error { reason: :missing, .. } { return none }
}

pub fn regular_size(stat: io.Stat?) -> Int? {
  if stat?.kind == :file { stat?.size } else { none }
}

// The files of the catalog's editions. Each is fingerprinted once, however many customers hold it.
pub type Library {
  folder: io.Folder,
  pub readonly known: Map<Text, Fingerprint>,  // by file
  files: Map<Fingerprint, Text>,               // the ones to copy from
  sizes: Map<Text, Int?>,                      // by file
}
  // A copy is made from a file that had the contents asked for.
  claim every contents, file in @files { @known.get(file) == contents }

// Whether no file that had been fingerprinted has since been forgotten, or given other contents.
pub spec fn Library.still_knows(self, earlier: Map<Text, Fingerprint>) -> Bool {
  every file, contents in earlier { @known.get(file) == contents }
}

pub fn Library.new(take folder: io.Folder) -> Library {
  Library { folder, known: Map(), files: Map(), sizes: Map() }
}

// Returns none if there's no regular file of that name.
pub fn Library.size_of(edit self, file: Str) -> Int? {
  if not @sizes.has(file) { @sizes[file] = regular_size(@folder.stat(file)) }
  @sizes[file]
}

// Returns a file's contents, and makes it the one that `copy_to` copies them from.
pub fn Library.read_to_deliver(edit self, file: Str) -> Fingerprint {
  claim @still_knows(old @known)
  claim if succeeds { @known.get(file) == result }

  // Nothing is remembered but what was read from this very file.
  claim every other: Text {
    other == file or @known.get(other) == (old @known).get(other)
  }

  claim if @known.get(file) is some(contents) and not (old @known).has(file) {
    any fingerprint(_, path) returned read { path == file and read == contents }
  }

  contents = @read_to_compare(file)
  @files[contents] = file
  contents
}

// Returns a file's contents, but doesn't make it one to copy from, since it may be withdrawn.
pub fn Library.read_to_compare(edit self, file: Str) -> Fingerprint {
  claim @still_knows(old @known)
  claim if succeeds { @known.get(file) == result }

  // Nothing is remembered but what was read from this very file.
  claim every other: Text {
    other == file or @known.get(other) == (old @known).get(other)
  }

  claim if @known.get(file) is some(contents) and not (old @known).has(file) {
    any fingerprint(_, path) returned read { path == file and read == contents }
  }

  if @known.get(file) is some(contents) { return contents }
  contents = fingerprint(@folder, file)
  @known[file] = contents
  contents
}

// Fails if the edition's file has changed since it was fingerprinted.
pub fn Library.copy_to(self, target: io.File, contents: Fingerprint) {
  claim before io.Folder.open(_, file) { @known.get(file) == contents }
  claim if succeeds { fingerprint_with returned contents }

  file = @files.get(contents) else panic("a planned edition has been read to deliver")
  copied = fingerprint_with(@folder.open(file), contents.size + 1, piece => target.add(piece))
  if copied != contents { fail @folder.error(file, :changed) }
}
