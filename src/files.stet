// Reads and writes the draft's file and the files beside it, and reads its sources.
import file_changes { Snapshot }
import file_details
import io
import system
import ./library { SourceFault }

const byte_order_mark = "\u{feff}"

pub data Paths { draft: Path, export: Path }

// Why the export's file mustn't be replaced. The words follow its name.
pub table Clash | words: Str {
  the_draft     | "is the draft itself"
  link          | "is a symbolic link"
  source        | "is listed as a source"
}

// What a file has that the editor hides, and puts back when it saves.
data Encoding { has_mark: Bool, uses_crlf: Bool }

// The draft's file, as it was when it was last read or saved.
pub type Stored { pub readonly text: Text, encoding: Encoding, snapshot: Snapshot }

fn decode(contents: Str) -> (Text, Encoding) {
  text = contents.trim_prefix(byte_order_mark)

  // A file with both kinds of line ending is left as it is.
  uses_crlf = text.has('\n') and text.count("\r\n") == text.count("\n")
  encoding = Encoding { has_mark: text.size < contents.size, uses_crlf }
  (if uses_crlf { text.replace("\r\n", "\n") } else { copy text }, encoding)
}

fn encode(text: Str, encoding: Encoding) -> Text {
  mark = if encoding.has_mark { byte_order_mark } else { "" }
  if encoding.uses_crlf { mark + text.replace("\n", "\r\n") } else { mark + text }
}

// A missing file is an empty draft.
pub fn load(path: Path) -> Stored {
  snapshot = file_changes.snapshot(path)
  contents = if snapshot.bytes is some(bytes) {
    bytes.utf8() else fail io.error(path, :not_utf8)
  } else {
    ""
  }

  (text, encoding) = decode(contents)
  Stored { text, encoding, snapshot }
}

// Returns none if the file has the bytes that are stored, or can't be read as a draft just now.
pub fn load_if_changed(path: Path, stored: Stored) -> Stored? {
  contents = read_ordinary_file(path) catch _ { return none }
  if stored.snapshot.bytes is some(bytes) and bytes == contents.bytes { return none }
  (text, encoding) = decode(contents)
  Stored { text, encoding, snapshot: Snapshot { bytes: contents.into_bytes() } }
}

// Fails with `changed` if someone else has changed the file, unless it may overwrite their work.
pub fn save(path: Path, stored: Stored, text: Str, may_overwrite: Bool) -> Stored {
  claim if not may_overwrite { io.save never called }
  claim never uses files except [io.save, Snapshot.replace_if_unchanged]
  claim if succeeds {
    io.save returned _ or Snapshot.replace_if_unchanged returned _
  }

  bytes = encode(text, stored.encoding).into_bytes()
  if may_overwrite {
    io.save(path, bytes)
  } else {
    stored.snapshot.replace_if_unchanged(path, bytes)
  }

  Stored { text, encoding: stored.encoding, snapshot: Snapshot { bytes } }
}

// `sources` has the location of each file that's listed as one.
pub fn export(paths: Paths, text: Str, sources: [Text]) {
  claim never uses files except [files.read, save_unless_link]
  claim before save_unless_link(written, _) { io.is_same_file(paths.draft, written) returned false }

  is_link = file_details.metadata(paths.export, follow: false)?.kind == :link

  // One of them could be a link to the other.
  is_draft = io.is_same_file(paths.draft, paths.export) catch e {
    if is_link { false } else { fail e }
  }

  if is_draft { fail Clash.the_draft }
  if is_link { fail Clash.link }
  for location in sources {
    // A source's path that can't be followed leads to no file.
    is_source = io.is_same_file(source_path(location), paths.export) catch _ { false }
    if is_source { fail Clash.source }
  }

  save_unless_link(paths.export, text)
}

// Unlike `io.save`, this never writes through a link, even one that has only just been made.
fn save_unless_link(path: Path, text: Str) {
  file_details.with_parent(path, (folder, name) => folder.save(name, text))
}

// Keeps unsaved text in a new file beside the draft, and returns that file's path.
pub fn rescue(path: Path, stored: Stored, text: Str) -> Path {
  claim never uses files except [save_beside]

  var number = 1
  loop {
    rescued: Path = "{path}.unsaved-{number}"
    save_beside(
      path,
      rescued,
      encode(text, stored.encoding),
    ) catch io.Error { reason: :exists, .. } {
      number += 1
      continue
    }

    return rescued
  }
}

// Writes a new file that has the draft's permissions.
fn save_beside(draft: Path, path: Path, contents: Str) {
  // It touches no file but the one that it creates.
  claim never uses files except [
    io.create_new,
    io.File.add,
    io.File.sync,
    io.sync_parent,
    io.remove,
  ]
  claim before io.remove(removed, _) { io.create_new(path: removed) returned _ }

  file = io.create_new(path, replacing: draft)
  file.add(contents) catch e {
    io.remove(path)
    fail e
  }

  file.sync()
  io.sync_parent(path)
}

// A document may list any file as a source. It's only ever read.
fn source_path(path: Str) -> Path { system.any_path(path) }

// Returns a path that's written in the document at `location`.
pub fn beside(location: Str, path: Str) -> Text {
  if path.starts_with("/") { return path }
  if location.find_last('/') is some(slash) { location[..=slash] + path } else { path }
}

// Returns where a path leads, with no links in it. The file needn't exist, since a draft may never
// have been saved. A path that can't be followed is left for the read to report.
pub fn locate(path: Str) -> Text {
  io.real_path(source_path(path)) catch _ {
    locate_missing(path) catch _ { copy path }
  }
}

fn locate_missing(path: Str) -> Text {
  target = file_details.resolve_link(source_path(path)).display()
  name = if target.find_last('/') is some(slash) { target[slash + 1..] } else { target[..] }
  "{io.real_path(source_path(beside(target, "."))).trim_suffix("/")}/{name}"
}

// Whether two results of `locate` are one file.
pub fn is_same(one: Str, other: Str) -> Bool {
  one == other or (io.is_same_file(source_path(one), source_path(other)) catch _ { false })
}

pub fn read_source(location: Str) -> Text fails SourceFault {
  claim never uses files except [files.read]

  contents = read_ordinary_file(source_path(location)) catch e {
    fail match e.reason {
      :missing | :not_folder => SourceFault.missing
      :is_folder | :not_file => SourceFault.not_ordinary
      :not_utf8 => SourceFault.not_utf8
      else => SourceFault.unreadable
    }
  }

  contents.trim_prefix(byte_order_mark)
}

// This reads no further than the file's size, since some of the system's files never end.
fn read_ordinary_file(path: Path) -> Text fails io.Error {
  file = file_details.open_regular_file(path)
  file.fail_if_changed(() => {
    size = file.size()

    // A path that's half typed may name a disk's image or a film, which its start gives away.
    start = file.read_exact(0, min(size, 4096)) else fail file.error(:changed)
    if start.trim_partial_char().utf8() is none { fail file.error(:not_utf8) }
    bytes = file.read_exact(0, size) else fail file.error(:changed)
    bytes.into_text() else fail file.error(:not_utf8)
  })
}

test "a file that isn't edited is saved byte for byte" (pieces: List<u8>) {
  choices = ["a", "\r", "\n", "\r\n", byte_order_mark]
  contents = pieces.map(piece => choices[piece % 5]).join("")
  (text, encoding) = decode(contents)
  expect encode(text, encoding) == contents
}
