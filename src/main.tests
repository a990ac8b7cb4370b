// These tests run the real main on a fake terminal. Time is simulated, so waiting takes no time.
import file_details
import sockets { FakeSignals }
import system { FakeDisk, FakeEnv, FakeLog, FakeStdin, FakeStdout }
import unix { FakeTerminal }
import extra/tui
import ./disk { file, write }
import ./drafts {
  fenced, host_draft, slow_draft, slow_message, slow_rule, uri_rules, uri_rules_with_underscore,
}
import ./keys {
  backspace, ctrl_c, discard, down, end, escape, export, overwrite, paste, pasted, quit, redo,
  right, save, undo,
}

with Env = FakeEnv { vars: Map(), arguments: ["draft.md"] },
  Fs, Disk, FileInfo, FileControl = FakeDisk.new(),
  Log = FakeLog.new(),
  Signals = FakeSignals.new(),
  Stdin = FakeStdin { input: [], stays_open: true },
  Stdout, Console = FakeStdout.new(),
  Terminal = FakeTerminal.new()

const years = "# Years\n\n" + fenced("abnf", "year = 4DIGIT") + "\n" + fenced("valid year", "27")
const mended = years.replace("4DIGIT", "2*4DIGIT")
const reloaded = "Reloaded: the file was changed by something else."
const held_back = "The file has changed, but your unsaved text stays. A save will ask first."

// How soon the screen has to follow a change to the draft's file or to a source.
const time_to_follow = 2s

// No key can be pressed after this. If the terminal doesn't stay open, it's lost then.
const session_length = 20s

// Runs the editor beside `steps`, which have to end it. Any text is first written to draft.md.
fn run_on(text: Str?, exit_code: u8 = 0, steps: concurrent fn() fails io.Error) {
  if text is some(contents) { write("draft.md", contents) }
  run_as_written()  // If a key were lost, the program would rightly keep running.

  // A read that's waiting only wakes for what was scheduled before it began.
  for tick in 0..session_length.ms() / 50 { Stdin.after(50ms * tick, "") }
  (code, _) = tasks.all(
    () => main(),
    () => {
      wait(250ms)
      steps()
      expect Terminal.mode is :normal
    },
  )

  expect code == exit_code
}

fn wait(time: Duration) { _ = tasks.sleep(time) }

// The editor mustn't have ended yet.
fn press(keys: Str) {
  expect Terminal.mode is not :normal
  Stdin.after(0s, keys)
  wait(200ms)
}

// Leaves a second after each, which gives the watchers a turn.
fn press_each(presses: [Str]) {
  for keys in presses {
    press(keys)
    wait(800ms)
  }
}

// Changes a file, and waits as long as the screen may take to follow it.
fn change(name: Str, contents: Str) {
  write(name, contents)
  wait(time_to_follow)
}

fn frame() -> tui.Frame {
  var pane = tui.Pane.new(80, 24, 0)
  _ = pane.push(Stdout.out)
  pane.frame(0)
}

fn screen() -> Text { frame().text() }

fn cursor() -> (Int, Int)? { frame().cursor }

// Returns the words of the top line, with one space between each two.
fn top() -> Text { screen().lines()[0].words().list().join(" ") }

fn bottom() -> Text { screen().lines()[23] }

fn shows_keys() -> Bool {
  ["help", "save", "export", "quit"].all(word => bottom().contains(word))
}

test "a new draft is typed and saved, and the terminal is put back" {
  run_on(none, () => {
    press("one\r{save}")
    wait(1s)
    press("two{save}{quit}")
  })

  expect file("draft.md") == "one\ntwo" and Terminal.mode is :normal
}

test "a draft keeps its line endings and its byte order mark" {
  run_on("\u{feff}b\r\n", () => press("a\r{save}{quit}"))
  expect file("draft.md") == "\u{feff}a\r\nb\r\n"
}

test "quitting asks about unsaved changes" {
  key = each(quit, ctrl_c)
  (answer, expected) = each((save, "ab"), (discard, ""))
  run_on("", () => press_each(["a{key}", escape, "b{key}", answer]))
  expect file("draft.md") == expected
}

test "typing on after Ctrl-C doesn't answer the question about quitting" {
  run_on("Old.", () => {
    press("Work {ctrl_c} and yes, no\r{pasted("n")}")
    expect screen().contains("Save your changes") and file("draft.md") == "Old."
    press(escape)
    expect screen().starts_with(" draft.md (unsaved)\n  1   Work Old.\n")
    press("{save}{quit}")
  })

  expect file("draft.md") == "Work Old."
}

test "the question about quitting names its keys, and Ctrl-S and Ctrl-D answer it" {
  (answer, expected) = each((save, "Work Old."), (discard, "Old."))
  run_on("Old.", () => {
    press_each(["Work {ctrl_c}", each(escape, ctrl_c), quit])
    expect ["Ctrl-S saves", "Ctrl-D discards", "Escape or Ctrl-C goes back"].all(
      words => screen().contains(words)
    )

    press(answer)
  })

  expect file("draft.md") == expected and Fs.files.keys() == ["draft.md"]
}

test "a save that fails says so, and doesn't quit" {
  Fs.free_bytes = 0
  run_on("old", () => press_each(["a{quit}", save, "b{quit}", discard]))
  expect Stdout.out.contains("Not saved") and file("draft.md") == "old"
  expect Stdout.out.utf8_lossy().count("Save your changes") == 2
}

// Returns what's in the file after these keys, if someone else wrote to it before they were typed.
// The editor may or may not have noticed that by then.
fn after_their_change(presses: [Str]) -> Text? {
  run_on("", () => {
    press("mine")
    write("draft.md", "theirs")
    wait(each(0s, 2s))
    press_each(presses)
    press("{quit}{discard}")
  })

  file("draft.md")
}

test "someone else's change is overwritten only on request" {
  (answer, expected) = each((overwrite, "mine"), (escape, "theirs"))
  expect after_their_change([save, answer]) == expected
}

test "typing on after a save doesn't answer the question about someone else's change" {
  expect after_their_change(["{save} and so on", escape]) == "theirs"
}

test "no key that's used in writing overwrites someone else's change" {
  typing = List.filled_by(95, index => "{Char(u8(32 + index))}")
  key = each(typing + ["é", "\r", "\t", backspace, down, end, save, paste])
  expect after_their_change(["{save}{key}{key}", escape]) == "theirs"
}

test "saving on the way out asks about someone else's change too, and doesn't quit" {
  run_on("", () => {
    press("mine{quit}")
    write("draft.md", "theirs")
    press_each([save, escape, "!{save}"])
    expect file("draft.md") == "theirs"
    press_each([overwrite, quit])
  })

  expect file("draft.md") == "mine!"
}

test "typing changes nothing else in a draft, whatever it holds" (text: Text) {
  contents = "a{text}"
  run_on(contents, () => press("x{save}{quit}"))
  expect file("draft.md") == "x{contents}"
}

test "a power cut during a save leaves the old text or the new" {
  io.save("draft.md", "old")
  changes = each(0..12)
  run_on(none, () => {
    Fs.power_loss_after = changes
    press_each(["new {save}", "{quit}{discard}"])
  })

  Fs.restart(each(0..4))
  is_saved = Stdout.out.contains("Saved.")
  expect file("draft.md") == "new old" or (file("draft.md") == "old" and not is_saved)

  // The range has to cover the whole of a save.
  expect (changes > 0 or not is_saved) and (changes < 11 or is_saved)
}

test "a lost terminal leaves unsaved text in a new file, or prints it if the disk is full" {
  is_full = each(false, true)
  if is_full { Fs.free_bytes = 0 }
  Stdin.stays_open = false
  run_on("old", exit_code: 1, () => {
    press("new ")
    wait(session_length)
  })

  expect file("draft.md") == "old"
  if is_full {
    expect Stdout.out.ends_with("new old\n") and file("draft.md.unsaved-1") is none
  } else {
    expect file("draft.md.unsaved-1") == "new old"
  }
}

test "a signal leaves unsaved text in a new file" {
  write("draft.md.unsaved-1", "earlier")
  signal = each(unix.SignalKind.term, :hup)
  Signals.after(2s, signal)
  run_on("old", exit_code: 1, () => {
    press("new ")
    wait(2s)
  })

  expect Terminal.mode is :normal and Signals.exit_signal == signal
  expect file("draft.md") == "old" and file("draft.md.unsaved-1") == "earlier"
  expect file("draft.md.unsaved-2") == "new old"
}

test "unsaved text is rescued to a file that's as private as the draft" {
  mode = each(0o600, 0o640, 0o400, 0o664)
  write("draft.md", "old")
  file_details.chmod("draft.md", mode)
  Signals.after(2s, :term)
  run_on(none, exit_code: 1, () => {
    press("new ")
    wait(2s)
  })

  expect file("draft.md.unsaved-1") == "new old"
  expect file_details.metadata("draft.md.unsaved-1", follow: false)?.mode == mode
}

test "a file that isn't UTF-8 is refused" {
  Fs.files["draft.md"] = [0xff]
  expect main() == 1 and Log.lines.any(line => line.contains("UTF-8"))
}

test "it says so if there's no terminal" {
  Terminal.attached = false
  expect main() == 1 and Log.lines.any(line => line.contains("can't use the terminal"))
}

test "slow checks finish by themselves, and keys that come meanwhile replace them" {
  (keys, expected) =
    each(("", "✓ 1 passing"), ("y", "✗ 1 failing"), ("y{backspace}x", "✓ 1 passing"))
  run_on(slow_draft, () => {
    press("{down}{end}x{keys}")
    expect top() == "draft.md (unsaved) {expected}"
    press("{quit}{discard}")
  })
}

test "the export is written beside the draft, from the text on the screen" {
  draft = fenced("abnf", "a = DIGIT") + fenced("valid a", "x")
  run_on(draft, () => press_each(["Title\r{export}", "{quit}{discard}"]))
  expect file("draft.export.md") is some(text)
    and text.starts_with("Title\n")
    and text.contains("Appendix")
  expect file("draft.md") == draft
  expect Stdout.out.contains("1 example marked as failing")
}

// Exports a draft that holds its own name.
fn export_named(name: Str) {
  write(name, "I am {name}")
  Env.arguments = [copy name]
  run_on(none, () => press_each([export, quit]))
}

test "drafts whose names differ after a dot have an export each" {
  names = ["draft-1.0", "draft-1.1", "spec-1.2.md", "spec-1.2.txt"]
  exports = [
    "draft-1.0.export.md", "draft-1.1.export.md", "spec-1.2.export.md", "spec-1.2.txt.export.md",
  ]
  for name in names { export_named(name) }
  for index, name in names {
    expect file(exports[index]) is some(text) and text.starts_with("I am {name}\n")
  }

  expect Fs.files.size == 8
}

test "an export's name has all of the draft's but a final .md, and is in its folder" {
  folder = each("", "old.md/")
  stem = each("a", "a.", "a.md", ".", "")
  ending = each(".md", ".MD", ".1", ".mdx", ".cmd", "_md")
  name = folder + stem + ending
  kept = if ending == ".md" { "" } else { ending }
  io.make_folders("old.md")
  export_named(name)
  expect Set.of(Fs.files.keys()) == Set.of([name, "{folder}{stem}{kept}.export.md"])
}

test "an export that's refused leaves the last one alone" {
  write("draft.export.md", "earlier")
  run_on(fenced("abnf", "a = DIGIT\na = ALPHA"), () => press_each([export, quit]))
  expect file("draft.export.md") == "earlier" and Stdout.out.contains("error on line 3")
}

test "an export doesn't replace the draft through a link" {
  file_details.make_symlink("draft.md", "draft.export.md")
  run_on("mine", () => press_each([export, quit]))
  expect file("draft.md") == "mine" and Stdout.out.contains("is the draft itself")
}

test "the marks follow a source that's removed, replaced and put back, without a key" {
  write("refs/uri.abnf", uri_rules)
  replacement = each("nothing", "folder", "pipe", "bytes")
  run_on(host_draft, () => {
    expect top() == "draft.md ✓ 1 passing ✗ 1 failing"
    io.remove("refs/uri.abnf")
    match replacement {
      "folder" => io.make_folders("refs/uri.abnf")
      "pipe" => file_details.make_pipe("refs/uri.abnf", 0o600)
      "bytes" => io.save("refs/uri.abnf", [0xff])
      else => {}
    }

    wait(time_to_follow)
    expect top() == "draft.md ? 2 unchecked ! 1 warning" and screen().contains("  2 ! [URI]")
    press("Typed\r")
    expect top().contains("(unsaved)") and screen().contains("  1   Typed")

    io.remove("refs/uri.abnf")
    change("refs/uri.abnf", uri_rules_with_underscore)
    expect top() == "draft.md (unsaved) ✓ 2 passing"
    press("{quit}{discard}")
  })
}

test "the marks follow a source's source, and a slow check of it, whatever has the keyboard" {
  cites = fenced("abnf", "a = <a, see [S]>")
  write("b.md", cites + fenced("sources", "[S] deep/c.abnf"))
  opening = each("", keys.f5, keys.find, " {quit}")
  run_on(cites + fenced("sources", "[S] b.md") + fenced("valid a", slow_message), () => {
    press(opening)
    expect top().ends_with("? 1 unchecked")
    change("deep/c.abnf", slow_rule)
    expect top().ends_with("✓ 1 passing")
    write("other.abnf", slow_rule.replace("x", "y"))
    change("b.md", cites + fenced("sources", "[S] other.abnf"))
    expect top().ends_with("✗ 1 failing")
    press_each([escape, "{quit}{discard}"])
  })
}

test "a file that's rewritten or replaced is shown without a key, and exported" {
  is_renamed = each(false, true)
  run_on(years, () => {
    expect top() == "draft.md ✗ 1 failing"
    write(if is_renamed { "new.md" } else { "draft.md" }, mended)
    if is_renamed { io.rename("new.md", "draft.md") }
    wait(2s)
    expect screen().contains("  4   year = 2*4DIGIT") and top() == "draft.md ✓ 1 passing"
    expect bottom() == reloaded
    wait(10s)
    expect bottom() == reloaded
    press(down)
    expect bottom().contains("save")
    press(export)
    expect file("draft.export.md") is some(text) and text.count("year = 2*4DIGIT") == 2
    press(quit)
  })
}

test "a reload keeps the cursor's place, or goes to the end of its line or of the text" {
  run_on(years, () => {
    press(down.repeat(7) + right)
    expect cursor() == (7, 8)
    change("draft.md", years.replace("27", "é0271"))
    expect cursor() == (7, 8) and screen().contains("  8 │ é0271")
    change("draft.md", years.replace("27", ""))
    expect cursor() == (6, 8)
    change("draft.md", "# Years")
    expect cursor() == (13, 1)
    press(quit)
  })
}

test "a reload is one step for Ctrl-Z and Ctrl-Y" {
  run_on(years, () => {
    change("draft.md", mended)
    press(undo)
    wait(3s)
    expect screen().contains("year = 4DIGIT") and top() == "draft.md (unsaved) ✗ 1 failing"
    expect file("draft.md") == mended
    press(redo)
    expect screen().contains("year = 2*4DIGIT") and top() == "draft.md ✓ 1 passing"
    press(quit)
  })
}

test "a save after a reload doesn't ask, and keeps the new line endings and byte order mark" {
  crlf = mended.replace("\n", "\r\n")
  run_on(years, () => {
    change("draft.md", "\u{feff}{crlf}")
    press("x{save}")
    expect bottom() == "Saved." and file("draft.md") == "\u{feff}x{crlf}"
    press(quit)
  })
}

test "neither the same bytes nor my own save is a change" {
  run_on(years, () => {
    before = screen()
    io.save("draft.md", years)
    wait(3s)
    expect screen() == before
    press("x{save}")
    wait(3s)
    expect bottom() == "Saved."
    press(undo)
    expect screen().contains("  1   # Years")
    press(redo)
    press(quit)
  })
}

test "the text stays while the file can't be read, and follows it again when it can" {
  replacement = each("nothing", "pipe", "bytes", "folder", "private")
  run_on(years, () => {
    before = screen()
    io.remove("draft.md")
    match replacement {
      "pipe" => file_details.make_pipe("draft.md", 0o600)
      "bytes" => io.save("draft.md", [0xff])
      "folder" => io.make_folders("draft.md")
      "private" => {
        io.save("draft.md", "secret")
        file_details.chmod("draft.md", 0o200)
      }
      else => {}
    }

    wait(3s)
    expect screen() == before and io.exists("draft.md") == (replacement != "nothing")
    press(down + right)
    expect cursor() == (6, 3)
    io.remove("draft.md")
    change("draft.md", mended)
    expect top() == "draft.md ✓ 1 passing" and bottom() == reloaded
    press(quit)
  })
}

test "a reload reads the sources that the new text lists" {
  write("y.abnf", "yy = 2DIGIT")
  run_on(years, () => {
    change("draft.md", fenced("sources", "[Y] y.abnf") + years.replace("4DIGIT", "<yy, see [Y]>"))
    expect top() == "draft.md ✓ 1 passing"
    press(quit)
  })
}

test "the find bar stays open through a reload, with its text and the keyboard" {
  run_on(years, () => {
    press("{keys.find}ye")
    change("draft.md", mended)
    expect screen().contains("year = 2*4DIGIT") and bottom() == "Find: ye"
    press("ar")
    expect bottom() == "Find: year" and top() == "draft.md ✓ 1 passing"
    press(escape)
    press(quit)
  })
}

test "the help and the whole panel stay open through a reload" {
  key = each(keys.f1, keys.f5)
  run_on(years, () => {
    press(key)
    change("draft.md", mended)
    expect not screen().contains("# Years") and screen().contains("╭ Help") == (key == keys.f1)
    press(escape)
    expect screen().contains("year = 2*4DIGIT") and top() == "draft.md ✓ 1 passing"
    press(quit)
  })
}

test "a change to the file doesn't take my unsaved text, and a quit and a save still ask" {
  run_on(years, () => {
    press("x")
    change("draft.md", mended)
    expect screen().contains("x# Years") and top() == "draft.md (unsaved) ✗ 1 failing"
    expect bottom() == held_back
    press(quit)
    expect screen().contains("Save your changes")
    press(save)
    wait(2s)
    expect screen().contains("Saving will replace") and file("draft.md") == mended
    press(escape)
    press(undo)
    wait(2s)
    expect top() == "draft.md ✓ 1 passing" and bottom() == reloaded
    press(quit)
  })
}

test "a file that's put back just after my save is reloaded, whenever that comes" {
  delay = 50ms * each(0..10)
  run_on(years, () => {
    wait(delay)
    press("x{save}")
    change("draft.md", years)
    expect screen().contains("  1   # Years") and bottom() == reloaded
    press(quit)
  })
}

test "a file that's empty for a moment while it's written doesn't cost the cursor its place" {
  delay = 25ms * each(0..20)
  run_on(years, () => {
    press(down.repeat(7))
    wait(delay)
    write("draft.md", "")
    wait(50ms)
    change("draft.md", mended)
    expect cursor() == (6, 8) and bottom() == reloaded
    press(quit)
  })
}

test "a source with a page's footer inside a rule isn't used until that's gone" {
  rules = "   a = \"x\"\nFOOTER     / \"y\"\n   b = \"z\"\n"
  footer = "Smith    Standards Track    [Page 4]\n"
  write("s.abnf", rules.replace("FOOTER", footer))
  draft = fenced("sources", "[S] s.abnf")
    + fenced("abnf", "d = <a, see [S]>\ne = <b, see [S]>")
    + fenced("invalid d", "y")
    + fenced("valid e", "z")

  run_on(draft, () => {
    expect top() == "draft.md ? 2 unchecked ! 1 warning" and screen().contains("  2 ! [S]")
    expect screen().contains("It relies on `a [S]`, whose source can't be read: its line 2 neither")
    press(down)
    expect screen().contains("The source [S] can't be read: its line 2 neither starts a rule")
    press(export)
    expect file("draft.export.md") is some(text)
      and text.count("**Unchecked:**") == 2
      and not text.contains("s.abnf")

    whole = rules.replace("FOOTER", each("", ";{footer}"))
    change("s.abnf", whole)
    expect top() == "draft.md ✓ 1 passing ✗ 1 failing"
    expect screen().contains("✗ ```invalid d")
    change("s.abnf", whole.replace(`b = "z"`, "b = ("))
    expect top() == "draft.md ✗ 1 failing ? 1 unchecked ! 1 warning"
    expect screen().contains("✗ ```invalid d")
    press(quit)
  })
}

test "a source with an unclosed block isn't used until that's closed" {
  unclosed = "```abnf\na = \"x\"\n\na =/ \"y\"\n"
  write("s.md", unclosed)
  draft =
    fenced("sources", "[S] s.md") + fenced("abnf", "d = <a, see [S]>") + fenced("invalid d", "y")

  run_on(draft, () => {
    expect top() == "draft.md ? 1 unchecked ! 1 warning" and screen().contains("  2 ! [S]")
    press(down)
    expect screen().contains("[S] can't be read: the block on its line 1 has no closing fence.")
    change("s.md", "{unclosed}```\n")
    expect top() == "draft.md ✗ 1 failing"
    press(quit)
  })
}

test "text that I've undone can be brought back after a reload" {
  is_undone_first = each(false, true)
  run_on(years, () => {
    press(pasted("My paragraph.\n\n"))
    if is_undone_first { press(undo) }
    change("draft.md", mended)
    if not is_undone_first { press(undo) }
    wait(2s)
    changes = Fs.changes_tried
    expect screen().contains("year = 2*4DIGIT")

    for has_paragraph in [false, true, false] {
      press(undo)
      expect screen().contains("year = 4DIGIT")
      expect screen().contains("My paragraph.") == has_paragraph
    }

    press(redo.repeat(3))
    expect screen().contains("year = 2*4DIGIT") and not screen().contains("My paragraph.")
    expect top() == "draft.md ✓ 1 passing"
    expect file("draft.md") == mended and Fs.changes_tried == changes
    press(quit)
  })
}

test "an export is refused if its name is a symbolic link, even to nothing" {
  other: Text? = if each(true, false) { "Other" } else { none }
  if other is some(text) { write("other.txt", text) }
  file_details.make_symlink("other.txt", "draft.export.md")
  run_on(years, () => {
    press(export)
    expect bottom() == "Not exported: draft.export.md is a symbolic link."
    expect file("other.txt") == other
    expect file_details.link_target("draft.export.md") == "other.txt".bytes
    press(quit)
  })
}

test "an export is refused while it's listed as a source, by my draft or by a source" {
  write("draft.export.md", "Earlier")
  write("t.md", fenced("sources", "[E] draft.export.md"))
  listed = each("[S] ./draft.export.md", "[T] t.md")
  run_on(years, () => {
    press(pasted(fenced("sources", listed)) + export)
    expect bottom() == "Not exported: draft.export.md is listed as a source."
    expect file("draft.export.md") == "Earlier"
    press(undo + export)
    expect bottom().starts_with("Exported to draft.export.md")
    expect file("draft.export.md") is some(text) and text.starts_with("# Years")
    press(quit)
  })
}

test "the bottom line says that the file has changed until I save, and so does an export" {
  run_on(years, () => {
    press("{down.repeat(3)}{end} ({export}")
    change("draft.md", mended)
    wait(1s)
    expect bottom().starts_with("Not exported:")
    for key in [backspace, down, down, right, keys.up, keys.left] {
      press(key)
      expect bottom() == held_back
    }

    press(export)
    wait(2s)
    expect bottom().starts_with("The file has changed. Exported to draft.export.md, with 1 example")
    expect file("draft.export.md") is some(text) and text.count("year = 4DIGIT") == 2
    press(down)
    expect bottom() == held_back
    press(save + overwrite + down)
    expect shows_keys()
    press(quit)
  })
}

test "a change that comes behind the help or a failed search is told, until it's taken back" {
  opening = each(keys.f1, "{keys.find}zzz\r")
  run_on(years, () => {
    press("x{opening}")
    change("draft.md", mended)
    wait(1s)
    press(escape)
    expect bottom() == held_back
    change("draft.md", years)
    expect shows_keys() and top().contains("(unsaved)")
    press(undo)
    press(quit)
  })
}

type Deed = write_more | save_anyway | look_away(u8)

// I do something, and then the file gets one of its versions, or is removed if there's none.
data Round { deed: Deed, version: u8?, exports_at_once: Bool }

test "I'm told that the file has changed just while my unsaved text holds a reload back" (
  rounds: [Round; 5],
) {
  covers: List<Text> = [keys.f1, keys.f5, "{keys.find}zzz\r", quit, save, export]
  run_on(years, () => {
    var known = copy years
    press("x")
    for round in rounds {
      match round.deed {
        :write_more => press("x")
        :save_anyway => press("{save}{overwrite}x")
        :look_away(pick) => press(covers[pick % covers.size])
      }

      if bottom() == "Saved." or round.deed is :save_anyway {
        known = file("draft.md") else panic("it wasn't saved")
        press("x")
      }

      versions = [mended, known, "Other\n{known}"]
      contents = round.version.map(pick => versions[pick % versions.size])
      if contents is some(text) { write("draft.md", text) } else { io.remove("draft.md") }
      is_changed = contents is some(text) and text != known
      if round.exports_at_once {
        press(escape)
        press(export)
        warning = if is_changed { "The file has changed. " } else { "" }
        expect bottom().starts_with("{warning}Exported to")
      }

      wait(2s)
      press(escape)
      expect if is_changed { bottom() == held_back } else { shows_keys() }
    }

    press(save + overwrite)
    press(quit)
  })
}

test "a change takes the place of an export's success, and goes if only an export saw it" {
  delay = 100ms * each(0..6)
  run_on(years, () => {
    press("x{export}")
    change("draft.md", mended)
    expect bottom() == held_back
    change("draft.md", years)

    wait(delay)
    write("draft.md", mended)
    press(export)
    expect bottom().starts_with("The file has changed. Exported")
    change("draft.md", years)
    press(down)
    expect shows_keys()
    press(undo)
    press(quit)
  })
}
