import file_details
import io
import system { FakeDisk }
import ./disk { write }
import ./draft
import ./drafts { fenced }
import ./library { SourceFault }

with Fs, Disk, FileInfo, FileControl = FakeDisk.new()

fn listing(lines: Str) -> Text { fenced("sources", lines) }

fn read_for(lines: Str, draft_path: Path = "draft.md", earlier: Shelf = Shelf {}) -> Shelf {
  read(draft_path, sources.read(draft.read(listing(lines)).blocks).paths, earlier)
}

fn scopes(shelf: Shelf) -> List<Scope> { shelf.sources.filter_map((_, source) => source.scope()) }

// Returns each source's title and the names of its rules.
fn contents(shelf: Shelf) -> List<Text> {
  scopes(shelf).map(scope => "{scope.title} {scope.book.rules.keys().join(" ")}")
}

test "a source is a draft if its name ends in .md, and otherwise is bare ABNF" {
  text = "\u{feff}a = b\r\n```abnf\r\nc = d\r\n```\r\n"
  for name in ["x.md", "x.MD", "x"] { write(name, text) }
  listed = "[A] x.md\n[B] x.MD\n[C] x"
  shelf = read_for(listed)
  expect contents(shelf) == ["[A] c"]
  expect shelf.links.values()[1..] == List.filled(2, Link.unavailable(:stray_line(1)))

  for name in ["x.md", "x.MD", "x"] { write(name, text.replace("```", ";")) }
  expect contents(read_for(listed, earlier: shelf)) == ["[A] ", "[B] a c", "[C] a c"]
}

test "a relative path starts from the folder that its document is really in" {
  write("work/refs/b.md", listing("[C] c.abnf\n[D] /here/d.abnf"))
  for folder in ["", "work/", "work/refs/"] { write("{folder}c.abnf", "c{folder.size} = BIT") }
  write("d.abnf", "d = BIT")
  file_details.make_symlink("refs/b.md", "work/link.md")
  expect contents(read_for(each("[B] refs/b.md", "[B] link.md"), "work/draft.md"))
    == ["[B] ", "[C] c10", "[D] d"]
}

test "a file is one source, however many paths and circles lead to it" {
  write("a.md", listing("[1] ./a.md\n[2] loop/a.md\n[3] ../here/loop/loop/a.md"))
  file_details.make_symlink(".", "loop")
  shelf = read_for("[A] a.md\n[B] loop/a.md")
  expect shelf.links.values() == [:found(1), :found(1)]
  expect scopes(shelf).map(scope => scope.links.values()) == [List.filled(3, Link.found(1))]
}

test "a file with a flaw has it by every path, until it's mended" {
  write("a", "a = BIT\n[Page 4]")
  listed = "[A] a\n[B] ./a"
  shelf = read_for(listed)
  expect shelf.links.values() == List.filled(2, Link.unavailable(:stray_line(1)))
  expect shelf.sources.size == 1 and scopes(shelf).is_empty()
  expect read_for(listed, earlier: shelf) == shelf

  write("a", "a = BIT\n;Page 4]")
  expect read_for(listed, earlier: shelf).links.values() == [:found(1), :found(1)]
}

test "a circle comes back to the draft by any path, even if it has never been saved" {
  if each(false, true) { write("draft.md", "Old.") }
  file_details.make_symlink("draft.md", "link")
  write("sub/b.md", listing("[A] " + each("../draft.md", "/here/sub/../draft.md", "../link")))
  shelf = read_for("[B] sub/b.md", if each(false, true) { "link" } else { "draft.md" })
  expect scopes(shelf).map(scope => scope.links.values()) == [[:found(own)]]
}

test "a source that can't be read says why" {
  write("private", "a = BIT")
  file_details.chmod("private", 0)
  Fs.files["early"] = [0xff]
  Fs.files["late"] = List.filled(100_000, u8(' ')) + [0xff]
  io.make_folders("folder")
  file_details.make_pipe("pipe", 0o600)
  file_details.make_symlink("knot", "knot")
  (path, fault) = each(
    ("nothing", SourceFault.missing),
    ("no/folder", SourceFault.missing),
    ("early/below", SourceFault.missing),
    ("private", SourceFault.unreadable),
    ("knot", SourceFault.unreadable),
    ("a\0b", SourceFault.unreadable),
    ("early", SourceFault.not_utf8),
    ("late", SourceFault.not_utf8),
    ("folder", SourceFault.not_ordinary),
    ("/", SourceFault.not_ordinary),
    ("pipe", SourceFault.not_ordinary),
    ("/dev/null", SourceFault.not_ordinary),
    ("a\n[A] b", SourceFault.two_paths),
  )

  expect read_for("[A] {path}").links["A"] == :unavailable(fault)
}

test "a character may lie across any boundary in a source" {
  write("a", "a = BIT ;{" ".repeat(each(0..3))}{"日".repeat(5000)}")
  expect contents(read_for("[A] a")) == ["[A] a"]
}

test "a source is named by the draft's label, and never by one that names another document" {
  write("b.md", listing("[X] c\n[B] d\n[E] e"))
  for name in ["c", "d", "e"] { write(name, "{name} = BIT") }
  expect contents(read_for("[B] b.md\n[C] c")) == ["[B] ", "[C] c", "[B] via [B] d", "[E] e"]
}

test "a change is seen even if it keeps the file's size and time" {
  write("a", "a = BIT")
  earlier = read_for("[A] a")
  expect read_for("[A] a", earlier: earlier) == earlier

  before = io.stat("a")
  Fs.files["a"][0] = 'b'
  expect io.stat("a") == before and contents(read_for("[A] a", earlier: earlier)) == ["[A] b"]
}

test "a change is seen if two sources with one title only trade places" {
  for folder in ["x", "y"] {
    write("{folder}/b.md", listing("[B] link"))
    write("{folder}.abnf", "{folder} = BIT")
  }

  file_details.make_symlink("../x.abnf", "x/link")
  file_details.make_symlink("../y.abnf", "y/link")
  write("a.md", listing("[X] x/b.md\n[Y] y/b.md"))
  earlier = read_for("[B] a.md")
  _ = io.swap("x/link", "y/link")
  expect read_for("[B] a.md", earlier: earlier) != earlier
}

test "any text is read as a source, or has a flaw" (start: Text, picks: List<u8>) {
  pieces = [
    "a",
    " = ",
    "=/",
    "\n",
    "\r",
    " ",
    "\x0c",
    "é",
    "<",
    ", see [",
    "]",
    ">",
    "[A] ",
    "(",
    ";",
    "```",
    "```abnf\n",
    "```sources\n",
    "x.md",
    "/",
    "(".repeat(199),
    ")".repeat(199),
  ]
  name = each("x", "x.md")
  write(name, start + picks.map(pick => pieces[pick % pieces.size]).join(""))
  shelf = read_for("[A] {name}")
  expect shelf.links["A"] is :found(1) | :unavailable(:stray_line(_) | :unclosed_block(_))
  expect read_for("[A] {name}", earlier: shelf) == shelf
}
