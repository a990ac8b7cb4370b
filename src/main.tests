// These tests run the real main on a fake terminal. Time is simulated, so waiting takes no time.
import file_details
import sockets { FakeSignals }
import system { FakeDisk, FakeEnv, FakeLog, FakeStdin, FakeStdout }
import unix { FakeTerminal }
import extra/tui
import ./disk { file, write }
import ./drafts {
  fenced, host_draft, slow_draft, slow_message, slow_rule, uri_rules, uri_rules_with_underscore,
}
import ./keys {
  backspace, ctrl_c, discard, down, end, escape, export, overwrite, paste, pasted, quit, redo,
  right, save, undo,
}

with Env = FakeEnv { vars: Map(), arguments: ["draft.md"] },
  Fs, Disk, FileInfo, FileControl = FakeDisk.new(),
  Log = FakeLog.new(),
  Signals = FakeSignals.new(),
  Stdin = FakeStdin { input: [], stays_open: true },
  Stdout, Console = FakeStdout.new(),
  Terminal = FakeTerminal.new()

// Types each group of keys a second after the one before it, and returns the exit code.
fn run_with(groups: [Str]) -> u8 {
  run_as_written()  // If a key were lost, the program would rightly keep running.
  for second, keys in groups { Stdin.after(1s * (second + 1), keys) }
  main()
}

test "a new draft is typed and saved, and the terminal is put back" {
  expect run_with(["one\r{save}", "two{save}{quit}"]) == 0 and Terminal.mode is :normal
  expect file("draft.md") == "one\ntwo"
}

test "a draft keeps its line endings and its byte order mark" {
  write("draft.md", "\u{feff}b\r\n")
  expect run_with(["a\r{save}{quit}"]) == 0
  expect file("draft.md") == "\u{feff}a\r\nb\r\n"
}

test "quitting asks about unsaved changes" {
  key = each(quit, ctrl_c)
  (answer, expected) = each((save, "ab"), (discard, ""))
  write("draft.md", "")
  expect run_with(["a{key}", escape, "b{key}", answer]) == 0
  expect file("draft.md") == expected
}

// Returns the screen as it is now.
fn screen() -> Text {
  var pane = tui.Pane.new(80, 24, 0)
  _ = pane.push(Stdout.out)
  pane.frame(0).text()
}

test "typing on after Ctrl-C doesn't answer the question about quitting" {
  write("draft.md", "Old.")
  _ = tasks.all(
    () => run_with(["Work {ctrl_c} and yes, no\r{pasted("n")}", escape, "{save}{quit}"]),
    () => {
      _ = tasks.sleep(1500ms)
      expect screen().contains("Save your changes") and file("draft.md") == "Old."
      _ = tasks.sleep(1s)
      expect screen().starts_with(" draft.md (unsaved)\n  1   Work Old.\n")
    },
  )

  expect file("draft.md") == "Work Old."
}

test "the question about quitting names its keys, and Ctrl-S and Ctrl-D answer it" {
  (answer, expected) = each((save, "Work Old."), (discard, "Old."))
  write("draft.md", "Old.")
  (code, _) = tasks.all(
    () => run_with(["Work {ctrl_c}", each(escape, ctrl_c), quit, answer]),
    () => {
      _ = tasks.sleep(3500ms)
      expect ["Ctrl-S saves", "Ctrl-D discards", "Escape or Ctrl-C goes back"].all(
        words => screen().contains(words)
      )
    },
  )

  expect code == 0 and file("draft.md") == expected and Fs.files.keys() == ["draft.md"]
}

test "a save that fails says so, and doesn't quit" {
  write("draft.md", "old")
  Fs.free_bytes = 0
  expect run_with(["a{quit}", save, "b{quit}", discard]) == 0
  expect Stdout.out.contains("Not saved") and file("draft.md") == "old"
  expect Stdout.out.utf8_lossy().count("Save your changes") == 2
}

test "someone else's change is overwritten only on request" {
  (answer, expected) = each((overwrite, "mine"), (escape, "theirs"))
  write("draft.md", "")
  _ = tasks.all(
    () => run_with(["mine", save, answer, "{quit}{discard}"]),
    () => {
      _ = tasks.sleep(1500ms)
      write("draft.md", "theirs")
    },
  )

  expect file("draft.md") == expected
}

// Returns what's in the file after these keys, if someone else wrote to it before they were typed.
fn after_their_change(keys: Str) -> Text? {
  write("draft.md", "")
  _ = tasks.all(
    () => run_with(["mine", keys, escape, "{quit}{discard}"]),
    () => {
      _ = tasks.sleep(1500ms)
      write("draft.md", "theirs")
    },
  )

  file("draft.md")
}

test "typing on after a save doesn't answer the question about someone else's change" {
  expect after_their_change("{save} and so on") == "theirs"
}

test "no key that's used in writing overwrites someone else's change" {
  typing = List.filled_by(95, index => "{Char(u8(32 + index))}")
  key = each(typing + ["é", "\r", "\t", backspace, down, end, save, paste])
  expect after_their_change("{save}{key}{key}") == "theirs"
}

test "saving on the way out asks about someone else's change too, and doesn't quit" {
  write("draft.md", "")
  _ = tasks.all(
    () => run_with(["mine{quit}", save, escape, "!{save}", overwrite, quit]),
    () => {
      _ = tasks.sleep(1500ms)
      write("draft.md", "theirs")
      _ = tasks.sleep(3s)
      expect file("draft.md") == "theirs"
    },
  )

  expect file("draft.md") == "mine!"
}

test "typing changes nothing else in a draft, whatever it holds" (text: Text) {
  contents = "a{text}"
  write("draft.md", contents)
  expect run_with(["x{save}{quit}"]) == 0 and file("draft.md") == "x{contents}"
}

test "a power cut during a save leaves the old text or the new" {
  io.save("draft.md", "old")
  changes = each(0..12)
  _ = tasks.all(
    () => run_with(["new {save}", "{quit}{discard}"]),
    () => {
      _ = tasks.sleep(500ms)
      Fs.power_loss_after = changes
    },
  )

  Fs.restart(each(0..4))
  is_saved = Stdout.out.contains("Saved.")
  expect file("draft.md") == "new old" or (file("draft.md") == "old" and not is_saved)

  // The range has to cover the whole of a save.
  expect (changes > 0 or not is_saved) and (changes < 11 or is_saved)
}

test "a lost terminal leaves unsaved text in a new file, or prints it if the disk is full" {
  write("draft.md", "old")
  is_full = each(false, true)
  if is_full { Fs.free_bytes = 0 }
  Stdin.stays_open = false
  expect run_with(["new "]) == 1 and file("draft.md") == "old"
  if is_full {
    expect Stdout.out.ends_with("new old\n") and file("draft.md.unsaved-1") is none
  } else {
    expect file("draft.md.unsaved-1") == "new old"
  }
}

test "a signal leaves unsaved text in a new file" {
  write("draft.md", "old")
  write("draft.md.unsaved-1", "earlier")
  signal = each(unix.SignalKind.term, :hup)
  Signals.after(2s, signal)
  _ = run_with(["new "])
  expect Terminal.mode is :normal and Signals.exit_signal == signal
  expect file("draft.md") == "old" and file("draft.md.unsaved-1") == "earlier"
  expect file("draft.md.unsaved-2") == "new old"
}

test "unsaved text is rescued to a file that's as private as the draft" {
  mode = each(0o600, 0o640, 0o400, 0o664)
  write("draft.md", "old")
  file_details.chmod("draft.md", mode)
  Signals.after(2s, :term)
  _ = run_with(["new "])
  expect file("draft.md.unsaved-1") == "new old"
  expect file_details.metadata("draft.md.unsaved-1", follow: false)?.mode == mode
}

test "a file that isn't UTF-8 is refused" {
  Fs.files["draft.md"] = [0xff]
  expect main() == 1 and Log.lines.any(line => line.contains("UTF-8"))
}

test "it says so if there's no terminal" {
  Terminal.attached = false
  expect main() == 1 and Log.lines.any(line => line.contains("can't use the terminal"))
}

test "slow checks finish by themselves, and keys that come meanwhile replace them" {
  write("draft.md", slow_draft)
  (keys, expected) =
    each(("", "✓ 1 passing"), ("y", "✗ 1 failing"), ("y{backspace}x", "✓ 1 passing"))
  var seen = ""
  _ = tasks.all(
    () => {
      _ = tasks.sleep(1500ms)
      seen = screen().lines()[0]
    },
    () => run_with(["{down}{end}x{keys}", "{quit}{discard}"]),
  )

  expect seen.ends_with(expected)
}

test "the export is written beside the draft, from the text on the screen" {
  draft = fenced("abnf", "a = DIGIT") + fenced("valid a", "x")
  write("draft.md", draft)
  expect run_with(["Title\r{export}", "{quit}{discard}"]) == 0
  expect file("draft.export.md") is some(text)
    and text.starts_with("Title\n")
    and text.contains("Appendix")
  expect file("draft.md") == draft
  expect Stdout.out.contains("1 example marked as failing")
}

// Exports a draft that holds its own name.
fn export_named(name: Str) {
  write(name, "I am {name}")
  Env.arguments = [copy name]
  expect run_with([export, quit]) == 0
}

test "drafts whose names differ after a dot have an export each" {
  names = ["draft-1.0", "draft-1.1", "spec-1.2.md", "spec-1.2.txt"]
  exports = [
    "draft-1.0.export.md", "draft-1.1.export.md", "spec-1.2.export.md", "spec-1.2.txt.export.md",
  ]
  for name in names { export_named(name) }
  for index, name in names {
    expect file(exports[index]) is some(text) and text.starts_with("I am {name}\n")
  }

  expect Fs.files.size == 8
}

test "an export's name has all of the draft's but a final .md, and is in its folder" {
  folder = each("", "old.md/")
  stem = each("a", "a.", "a.md", ".", "")
  ending = each(".md", ".MD", ".1", ".mdx", ".cmd", "_md")
  name = folder + stem + ending
  kept = if ending == ".md" { "" } else { ending }
  io.make_folders("old.md")
  export_named(name)
  expect Set.of(Fs.files.keys()) == Set.of([name, "{folder}{stem}{kept}.export.md"])
}

test "an export that's refused leaves the last one alone" {
  write("draft.md", fenced("abnf", "a = DIGIT\na = ALPHA"))
  write("draft.export.md", "earlier")
  expect run_with([export, quit]) == 0
  expect file("draft.export.md") == "earlier" and Stdout.out.contains("error on line 3")
}

test "an export doesn't replace the draft through a link" {
  write("draft.md", "mine")
  file_details.make_symlink("draft.md", "draft.export.md")
  expect run_with([export, quit]) == 0
  expect file("draft.md") == "mine" and Stdout.out.contains("is the draft itself")
}

// Waits as long as the marks may take to follow a source, and returns the top of the screen.
fn top_line_soon() -> Text {
  _ = tasks.sleep(2s)
  screen().lines()[0]
}

// Runs the editor beside `meanwhile`. These keys come after 5 s, and it quits after 20 s.
fn run_beside(keys: Str, meanwhile: concurrent fn() fails io.Error) {
  run_as_written()
  Stdin.after(5s, keys)
  Stdin.after(19s, escape)
  Stdin.after(20s, "{quit}{discard}")
  expect tasks.all(() => main(), () => meanwhile()).0 == 0
}

test "the marks follow a source that's removed, replaced and put back, without a key" {
  write("draft.md", host_draft)
  write("refs/uri.abnf", uri_rules)
  replacement = each("nothing", "folder", "pipe", "bytes")
  run_beside("Typed\r", () => {
    expect top_line_soon().ends_with("  ✓ 1 passing  ✗ 1 failing")
    io.remove("refs/uri.abnf")
    match replacement {
      "folder" => io.make_folders("refs/uri.abnf")
      "pipe" => file_details.make_pipe("refs/uri.abnf", 0o600)
      "bytes" => io.save("refs/uri.abnf", [0xff])
      else => {}
    }

    expect top_line_soon().ends_with("  ? 2 unchecked  ! 1 warning")
    expect screen().contains("  2 ! [URI]")
    expect top_line_soon().contains("(unsaved)") and screen().contains("  1   Typed")

    io.remove("refs/uri.abnf")
    io.save("refs/uri.abnf", uri_rules_with_underscore)
    expect top_line_soon().ends_with("   ✓ 2 passing")
  })
}

test "the marks follow a source's source, and a slow check of it, whatever has the keyboard" {
  cites = fenced("abnf", "a = <a, see [S]>")
  write("draft.md", cites + fenced("sources", "[S] b.md") + fenced("valid a", slow_message))
  write("b.md", cites + fenced("sources", "[S] deep/c.abnf"))
  run_beside(each("", keys.f5, keys.find, " {quit}"), () => {
    _ = tasks.sleep(4s)
    expect top_line_soon().ends_with("? 1 unchecked")
    write("deep/c.abnf", slow_rule)
    expect top_line_soon().ends_with("✓ 1 passing")
    write("other.abnf", slow_rule.replace("x", "y"))
    write("b.md", cites + fenced("sources", "[S] other.abnf"))
    expect top_line_soon().ends_with("✗ 1 failing")
  })
}

const years = "# Years\n\n" + fenced("abnf", "year = 4DIGIT") + "\n" + fenced("valid year", "27")
const mended = years.replace("4DIGIT", "2*4DIGIT")
const reloaded = "Reloaded: the file was changed by something else."
const held_back = "The file has changed, but your unsaved text stays. A save will ask first."

// Opens a draft, and runs `steps` beside the editor. They must leave nothing unsaved, since it then
// has to quit at once.
fn run_on(text: Str, steps: concurrent fn() fails io.Error) {
  write("draft.md", text)
  run_as_written()

  // A read that's waiting only wakes for what was scheduled before it began.
  for tick in 0..400 { Stdin.after(50ms * tick, "") }
  (code, _) = tasks.all(
    () => main(),
    () => {
      _ = tasks.sleep(250ms)
      steps()
      press(quit)
      expect Terminal.mode is :normal
    },
  )

  expect code == 0
}

fn press(keys: Str) {
  Stdin.after(0s, keys)
  _ = tasks.sleep(200ms)
}

// Changes the file, and waits as long as a reload may take.
fn change_to(contents: Str) {
  write("draft.md", contents)
  _ = tasks.sleep(2s)
}

// Returns the words at the top of the screen.
fn top() -> Text { screen().lines()[0].words().list().join(" ") }

fn bottom() -> Text { screen().lines()[23] }

test "a file that's rewritten or replaced is shown without a key, and exported" {
  is_renamed = each(false, true)
  run_on(years, () => {
    expect top() == "draft.md ✗ 1 failing"
    write(if is_renamed { "new.md" } else { "draft.md" }, mended)
    if is_renamed { io.rename("new.md", "draft.md") }
    _ = tasks.sleep(2s)
    expect screen().contains("  4   year = 2*4DIGIT") and top() == "draft.md ✓ 1 passing"
    expect bottom() == reloaded
    _ = tasks.sleep(10s)
    expect bottom() == reloaded
    press(down)
    expect bottom().contains("save")
    press(export)
    expect file("draft.export.md") is some(text) and text.count("year = 2*4DIGIT") == 2
  })
}

fn cursor() -> (Int, Int)? {
  var pane = tui.Pane.new(80, 24, 0)
  _ = pane.push(Stdout.out)
  pane.frame(0).cursor
}

test "a reload keeps the cursor's place, or goes to the end of its line or of the text" {
  run_on(years, () => {
    press(down.repeat(7) + right)
    expect cursor() == (7, 8)
    change_to(years.replace("27", "é0271"))
    expect cursor() == (7, 8) and screen().contains("  8 │ é0271")
    change_to(years.replace("27", ""))
    expect cursor() == (6, 8)
    change_to("# Years")
    expect cursor() == (13, 1)
  })
}

test "a reload is one step for Ctrl-Z and Ctrl-Y" {
  run_on(years, () => {
    change_to(mended)
    press(undo)
    _ = tasks.sleep(3s)
    expect screen().contains("year = 4DIGIT") and top() == "draft.md (unsaved) ✗ 1 failing"
    expect file("draft.md") == mended
    press(redo)
    expect screen().contains("year = 2*4DIGIT") and top() == "draft.md ✓ 1 passing"
  })
}

test "a save after a reload doesn't ask, and keeps the new line endings and byte order mark" {
  crlf = mended.replace("\n", "\r\n")
  run_on(years, () => {
    change_to("\u{feff}{crlf}")
    press("x{save}")
    expect bottom() == "Saved." and file("draft.md") == "\u{feff}x{crlf}"
  })
}

test "neither the same bytes nor my own save is a change" {
  run_on(years, () => {
    before = screen()
    io.save("draft.md", years)
    _ = tasks.sleep(3s)
    expect screen() == before
    press("x{save}")
    _ = tasks.sleep(3s)
    expect bottom() == "Saved."
    press(undo)
    expect screen().contains("  1   # Years")
    press(redo)
  })
}

test "the text stays while the file can't be read, and follows it again when it can" {
  replacement = each("nothing", "pipe", "bytes", "folder", "private")
  run_on(years, () => {
    before = screen()
    io.remove("draft.md")
    match replacement {
      "pipe" => file_details.make_pipe("draft.md", 0o600)
      "bytes" => io.save("draft.md", [0xff])
      "folder" => io.make_folders("draft.md")
      "private" => {
        io.save("draft.md", "secret")
        file_details.chmod("draft.md", 0o200)
      }
      else => {}
    }

    _ = tasks.sleep(3s)
    expect screen() == before and io.exists("draft.md") == (replacement != "nothing")
    press(down + right)
    expect cursor() == (6, 3)
    io.remove("draft.md")
    change_to(mended)
    expect top() == "draft.md ✓ 1 passing" and bottom() == reloaded
  })
}

test "a reload reads the sources that the new text lists" {
  write("y.abnf", "yy = 2DIGIT")
  run_on(years, () => {
    change_to(fenced("sources", "[Y] y.abnf") + years.replace("4DIGIT", "<yy, see [Y]>"))
    expect top() == "draft.md ✓ 1 passing"
  })
}

test "the find bar stays open through a reload, with its text and the keyboard" {
  run_on(years, () => {
    press("{keys.find}ye")
    change_to(mended)
    expect screen().contains("year = 2*4DIGIT") and bottom() == "Find: ye"
    press("ar")
    expect bottom() == "Find: year" and top() == "draft.md ✓ 1 passing"
    press(escape)
  })
}

test "the help and the whole panel stay open through a reload" {
  key = each(keys.f1, keys.f5)
  run_on(years, () => {
    press(key)
    change_to(mended)
    expect not screen().contains("# Years") and screen().contains("╭ Help") == (key == keys.f1)
    press(escape)
    expect screen().contains("year = 2*4DIGIT") and top() == "draft.md ✓ 1 passing"
  })
}

test "a change to the file doesn't take my unsaved text, and a quit and a save still ask" {
  run_on(years, () => {
    press("x")
    change_to(mended)
    expect screen().contains("x# Years") and top() == "draft.md (unsaved) ✗ 1 failing"
    expect bottom() == held_back
    press(quit)
    expect screen().contains("Save your changes")
    press(save)
    _ = tasks.sleep(2s)
    expect screen().contains("Saving will replace") and file("draft.md") == mended
    press(escape)
    press(undo)
    _ = tasks.sleep(2s)
    expect top() == "draft.md ✓ 1 passing" and bottom() == reloaded
  })
}

test "a file that's put back just after my save is reloaded, whenever that comes" {
  delay = 50ms * each(0..10)
  run_on(years, () => {
    _ = tasks.sleep(delay)
    press("x{save}")
    change_to(years)
    expect screen().contains("  1   # Years") and bottom() == reloaded
  })
}

test "a file that's empty for a moment while it's written doesn't cost the cursor its place" {
  delay = 25ms * each(0..20)
  run_on(years, () => {
    press(down.repeat(7))
    _ = tasks.sleep(delay)
    write("draft.md", "")
    _ = tasks.sleep(50ms)
    change_to(mended)
    expect cursor() == (6, 8) and bottom() == reloaded
  })
}

test "a source with a page's footer inside a rule isn't used until that's gone" {
  rules = "   a = \"x\"\nFOOTER     / \"y\"\n   b = \"z\"\n"
  footer = "Smith    Standards Track    [Page 4]\n"
  write("s.abnf", rules.replace("FOOTER", footer))
  draft = fenced("sources", "[S] s.abnf")
    + fenced("abnf", "d = <a, see [S]>\ne = <b, see [S]>")
    + fenced("invalid d", "y")
    + fenced("valid e", "z")

  run_on(draft, () => {
    expect top() == "draft.md ? 2 unchecked ! 1 warning" and screen().contains("  2 ! [S]")
    expect screen().contains("It relies on `a [S]`, whose source can't be read: its line 2 neither")
    press(down)
    expect screen().contains("The source [S] can't be read: its line 2 neither starts a rule")
    press(export)
    expect file("draft.export.md") is some(text)
      and text.count("**Unchecked:**") == 2
      and not text.contains("s.abnf")

    whole = rules.replace("FOOTER", each("", ";{footer}"))
    write("s.abnf", whole)
    expect top_line_soon().ends_with("  ✓ 1 passing  ✗ 1 failing")
    expect screen().contains("✗ ```invalid d")
    write("s.abnf", whole.replace(`b = "z"`, "b = ("))
    expect top_line_soon().ends_with("  ✗ 1 failing  ? 1 unchecked  ! 1 warning")
    expect screen().contains("✗ ```invalid d")
  })
}

test "a source with an unclosed block isn't used until that's closed" {
  unclosed = "```abnf\na = \"x\"\n\na =/ \"y\"\n"
  write("s.md", unclosed)
  draft =
    fenced("sources", "[S] s.md") + fenced("abnf", "d = <a, see [S]>") + fenced("invalid d", "y")

  run_on(draft, () => {
    expect top() == "draft.md ? 1 unchecked ! 1 warning" and screen().contains("  2 ! [S]")
    press(down)
    expect screen().contains("[S] can't be read: the block on its line 1 has no closing fence.")
    write("s.md", "{unclosed}```\n")
    expect top_line_soon().ends_with("  ✗ 1 failing")
  })
}

test "text that I've undone can be brought back after a reload" {
  is_undone_first = each(false, true)
  run_on(years, () => {
    press(pasted("My paragraph.\n\n"))
    if is_undone_first { press(undo) }
    change_to(mended)
    if not is_undone_first { press(undo) }
    _ = tasks.sleep(2s)
    changes = Fs.changes_tried
    expect screen().contains("year = 2*4DIGIT")

    for has_paragraph in [false, true, false] {
      press(undo)
      expect screen().contains("year = 4DIGIT")
      expect screen().contains("My paragraph.") == has_paragraph
    }

    press(redo.repeat(3))
    expect screen().contains("year = 2*4DIGIT") and not screen().contains("My paragraph.")
    expect top() == "draft.md ✓ 1 passing"
    expect file("draft.md") == mended and Fs.changes_tried == changes
  })
}

test "an export is refused if its name is a symbolic link, even to nothing" {
  other: Text? = if each(true, false) { "Other" } else { none }
  if other is some(text) { write("other.txt", text) }
  file_details.make_symlink("other.txt", "draft.export.md")
  run_on(years, () => {
    press(export)
    expect bottom() == "Not exported: draft.export.md is a symbolic link."
    expect file("other.txt") == other
    expect file_details.link_target("draft.export.md") == "other.txt".bytes
  })
}

test "an export is refused while it's listed as a source, by my draft or by a source" {
  write("draft.export.md", "Earlier")
  write("t.md", fenced("sources", "[E] draft.export.md"))
  listed = each("[S] ./draft.export.md", "[T] t.md")
  run_on(years, () => {
    press(pasted(fenced("sources", listed)) + export)
    expect bottom() == "Not exported: draft.export.md is listed as a source."
    expect file("draft.export.md") == "Earlier"
    press(undo + export)
    expect bottom().starts_with("Exported to draft.export.md")
    expect file("draft.export.md") is some(text) and text.starts_with("# Years")
  })
}

fn shows_keys() -> Bool {
  ["help", "save", "export", "quit"].all(word => bottom().contains(word))
}

test "the bottom line says that the file has changed until I save, and so does an export" {
  run_on(years, () => {
    press("{down.repeat(3)}{end} ({export}")
    change_to(mended)
    _ = tasks.sleep(1s)
    expect bottom().starts_with("Not exported:")
    for key in [backspace, down, down, right, keys.up, keys.left] {
      press(key)
      expect bottom() == held_back
    }

    press(export)
    _ = tasks.sleep(2s)
    expect bottom().starts_with("The file has changed. Exported to draft.export.md, with 1 example")
    expect file("draft.export.md") is some(text) and text.count("year = 4DIGIT") == 2
    press(down)
    expect bottom() == held_back
    press(save + overwrite + down)
    expect shows_keys()
  })
}

test "a change that comes behind the help or a failed search is told, until it's taken back" {
  opening = each(keys.f1, "{keys.find}zzz\r")
  run_on(years, () => {
    press("x{opening}")
    change_to(mended)
    _ = tasks.sleep(1s)
    press(escape)
    expect bottom() == held_back
    change_to(years)
    expect shows_keys() and top().contains("(unsaved)")
    press(undo)
  })
}

type Deed = write_more | save_anyway | look_away(u8)

// I do something, and then the file gets one of its versions, or is removed if there's none.
data Round { deed: Deed, version: u8?, exports_at_once: Bool }

test "I'm told that the file has changed just while my unsaved text holds a reload back" (
  rounds: [Round; 5],
) {
  covers: List<Text> = [keys.f1, keys.f5, "{keys.find}zzz\r", quit, save, export]
  run_on(years, () => {
    var known = copy years
    press("x")
    for round in rounds {
      match round.deed {
        :write_more => press("x")
        :save_anyway => press("{save}{overwrite}x")
        :look_away(pick) => press(covers[pick % covers.size])
      }

      if bottom() == "Saved." or round.deed is :save_anyway {
        known = file("draft.md") else panic("it wasn't saved")
        press("x")
      }

      versions = [mended, known, "Other\n{known}"]
      contents = round.version.map(pick => versions[pick % versions.size])
      if contents is some(text) { write("draft.md", text) } else { io.remove("draft.md") }
      is_changed = contents is some(text) and text != known
      if round.exports_at_once {
        press(escape)
        press(export)
        warning = if is_changed { "The file has changed. " } else { "" }
        expect bottom().starts_with("{warning}Exported to")
      }

      _ = tasks.sleep(2s)
      press(escape)
      expect if is_changed { bottom() == held_back } else { shows_keys() }
    }

    press(save + overwrite)
  })
}

test "a change takes the place of an export's success, and goes if only an export saw it" {
  delay = 100ms * each(0..6)
  run_on(years, () => {
    press("x{export}")
    change_to(mended)
    expect bottom() == held_back
    change_to(years)

    _ = tasks.sleep(delay)
    write("draft.md", mended)
    press(export)
    expect bottom().starts_with("The file has changed. Exported")
    change_to(years)
    press(down)
    expect shows_keys()
    press(undo)
  })
}
