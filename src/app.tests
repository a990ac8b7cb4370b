// Tests of when a reload happens, and what it leaves. main.tests runs the whole program.
import file_details
import io
import system { FakeDisk }
import ./disk { file, write }
import ./drafts { fenced }

with Fs, Disk, FileInfo, FileControl = FakeDisk.new()

fn open() -> App {
  var app = App.new("d.md", files.load("d.md"))
  app.document.read_sources("d.md")
  app
}

fn App.reload_as(edit self, contents: Str) {
  write("d.md", contents)
  @reload("d.md")
}

fn App.type_x(edit self) { _ = @document.handle(:key(:char('x'), :plain)) }

fn App.undo(edit self) { _ = @document.handle(:key(:char('z'), :ctrl)) }

fn App.says(self, words: Str) -> Bool {
  @notice is some(:info(message) | :failure(message)) and message.starts_with(words)
}

test "a file that's created is loaded, even if it's empty" {
  var app = open()
  contents = each("", "new")
  app.reload_as(contents)
  expect app.says("Reloaded") and app.document.text() == contents
  app.save("d.md")
  expect app.says("Saved.")
}

test "a change to just the line endings is reloaded, and later saves keep it" {
  write("d.md", "a\n")
  var app = open()
  app.reload_as("a\r\n")
  expect app.says("Reloaded")
  app.type_x()
  app.save("d.md")
  expect file("d.md") == "xa\r\n"
}

test "unsaved text holds a reload back until it's undone" {
  write("d.md", "old")
  var app = open()
  app.type_x()
  app.reload_as("theirs")
  expect app.holds_reload_back() and app.document.text() == "xold"
  app.reload("d.md")
  expect app.holds_reload_back() and app.has_unsaved_changes()

  app.undo()
  expect not app.holds_reload_back()
  app.reload("d.md")
  expect app.says("Reloaded") and app.document.text() == "theirs"
}

test "a change that's held back takes the place of a message only when it's news" {
  write("d.md", "old")
  var app = open()
  app.type_x()
  app.go_to_next_trouble()
  app.reload_as("theirs")
  expect app.notice is none

  app.go_to_next_trouble()
  app.reload("d.md")
  expect app.says("No problems")
}

test "unsaved text counts as saved if the file is changed to that very text" {
  write("d.md", "old")
  var app = open()
  app.reload_as("new")
  app.undo()
  app.reload_as("old")
  expect app.says("Reloaded") and app.document.text() == "old" and not app.has_unsaved_changes()
}

test "a reload isn't held back once I've typed the file's very text" {
  write("d.md", "old")
  var app = open()
  app.type_x()
  app.reload_as("xxold")
  app.type_x()
  app.reload("d.md")
  expect not app.holds_reload_back() and not app.has_unsaved_changes()
}

test "a save that fails isn't a change, however far it got" {
  write("d.md", "old")
  var app = open()
  app.type_x()
  syncs = each(0, 1)
  Fs.syncs_before_failure = syncs
  app.save("d.md")
  expect file("d.md") == ["old", "xold"][syncs]
  app.reload("d.md")
  expect app.says("Not saved") and app.has_unsaved_changes() and not app.holds_reload_back()

  app.reload_as("theirs")
  expect app.says("Not saved") and app.document.text() == "xold" and app.holds_reload_back()
}

test "a reload withdraws the question about overwriting, and one that's held back doesn't" {
  write("d.md", "old")
  var app = open()
  has_typed = each(false, true)
  if has_typed { app.type_x() }
  write("d.md", "theirs")
  app.save("d.md")
  expect app.mode is :confirming_overwrite
  app.reload("d.md")
  expect app.mode == if has_typed { :confirming_overwrite } else { :editing }
}

test "a link that now leads to another folder brings that folder's sources" {
  text = fenced("sources", "[S] s") + fenced("abnf", "a = <a, see [S]>") + fenced("valid a", "2")
  for folder in ["1", "2"] {
    write("{folder}/d.md", "{text}{folder}")
    write("{folder}/s", "a = \"{folder}\"")
  }

  file_details.make_symlink("1/d.md", "d.md")
  var app = open()
  expect app.document.report.verdicts() == [:failed]
  io.remove("d.md")
  file_details.make_symlink("2/d.md", "d.md")
  app.reload("d.md")
  expect app.document.report.verdicts() == [:passed]
}

const pieces = [
  "é\u{301}",
  "\n",
  "\r",
  "\u{feff}",
  "<!--\n",
  "-->\n",
  fenced("abnf", "a = DIGIT"),
  fenced("abnf", "a =/ <a, see [S]>"),
  fenced("abnf", "b = a b"),
  fenced("sources", "[S] s"),
  fenced("sources", "[S] d.md"),
  fenced("valid a", "1"),
  fenced("invalid a", "s"),
  fenced("valid b", "11"),
]

data Version { picks: List<u8>, has_mark: Bool, uses_crlf: Bool }

fn Version.contents(self) -> Text {
  text = @picks.first_items(12).map(pick => pieces[pick % pieces.size]).join("")
  mark = if @has_mark { "\u{feff}" } else { "" }
  mark + if @uses_crlf { text.replace("\n", "\r\n") } else { text }
}

fn App.exported(self) -> Text? {
  export.markdown(@document.report.value) catch _ { none }
}

test "a reload writes nothing, and leaves what opening the file afresh would" (
  versions: [Version; 4],
) {
  write("s", `a = "s"`)
  var app = open()
  for version in versions {
    write("d.md", version.contents())
    changes = Fs.changes_tried
    app.reload("d.md")
    expect Fs.changes_tried == changes

    fresh = open()
    expect app.document.text() == fresh.document.text() and not app.has_unsaved_changes()
    expect app.document.report.verdicts() == fresh.document.report.verdicts()
    expect app.document.report.outline.problems == fresh.document.report.outline.problems
    expect app.exported() == fresh.exported()

    app.save("d.md")
    expect app.says("Saved.") and file("d.md") == version.contents()
  }
}
