// Tests of the whole program while something else changes the draft's file.
import file_details
import io
import ./disk { file, write }
import ./drafts { fenced, years }
import ./keys {
  backspace, down, end, escape, export, overwrite, pasted, quit, redo, right, save, undo,
}
import ./main { bottom, change, cursor, press, run_on, screen, shows_keys, top, wait }

with main

const mended = years.replace("4DIGIT", "2*4DIGIT")
const reloaded = "Reloaded: the file was changed by something else."
const held_back = "The file has changed, but your unsaved text stays. A save will ask first."

test "a file that's rewritten or replaced is shown without a key, and exported" {
  is_renamed = each(false, true)
  run_on(years, () => {
    expect top() == "draft.md ✗ 1 failing"
    write(if is_renamed { "new.md" } else { "draft.md" }, mended)
    if is_renamed { io.rename("new.md", "draft.md") }
    wait(2s)
    expect screen().contains("  4   year = 2*4DIGIT") and top() == "draft.md ✓ 1 passing"
    expect bottom() == reloaded
    wait(10s)
    expect bottom() == reloaded
    press(down)
    expect bottom().contains("save")
    press(export)
    expect file("draft.export.md") is some(text) and text.count("year = 2*4DIGIT") == 2
    press(quit)
  })
}

test "a reload keeps the cursor's place, or goes to the end of its line or of the text" {
  run_on(years, () => {
    press(down.repeat(7) + right)
    expect cursor() == (7, 8)
    change("draft.md", years.replace("27", "é0271"))
    expect cursor() == (7, 8) and screen().contains("  8 │ é0271")
    change("draft.md", years.replace("27", ""))
    expect cursor() == (6, 8)
    change("draft.md", "# Years")
    expect cursor() == (13, 1)
    press(quit)
  })
}

test "a reload is one step for Ctrl-Z and Ctrl-Y" {
  run_on(years, () => {
    change("draft.md", mended)
    press(undo)
    wait(3s)
    expect screen().contains("year = 4DIGIT") and top() == "draft.md (unsaved) ✗ 1 failing"
    expect file("draft.md") == mended
    press(redo)
    expect screen().contains("year = 2*4DIGIT") and top() == "draft.md ✓ 1 passing"
    press(quit)
  })
}

test "text that I've undone can be brought back after a reload" {
  is_undone_first = each(false, true)
  run_on(years, () => {
    press(pasted("My paragraph.\n\n"))
    if is_undone_first { press(undo) }
    change("draft.md", mended)
    if not is_undone_first { press(undo) }
    wait(2s)
    changes = Fs.changes_tried
    expect screen().contains("year = 2*4DIGIT")

    for has_paragraph in [false, true, false] {
      press(undo)
      expect screen().contains("year = 4DIGIT")
      expect screen().contains("My paragraph.") == has_paragraph
    }

    press(redo.repeat(3))
    expect screen().contains("year = 2*4DIGIT") and not screen().contains("My paragraph.")
    expect top() == "draft.md ✓ 1 passing"
    expect file("draft.md") == mended and Fs.changes_tried == changes
    press(quit)
  })
}

test "a save after a reload doesn't ask, and keeps the new line endings and byte order mark" {
  crlf = mended.replace("\n", "\r\n")
  run_on(years, () => {
    change("draft.md", "\u{feff}{crlf}")
    press("x{save}")
    expect bottom() == "Saved." and file("draft.md") == "\u{feff}x{crlf}"
    press(quit)
  })
}

test "neither the same bytes nor my own save is a change" {
  run_on(years, () => {
    before = screen()
    io.save("draft.md", years)
    wait(3s)
    expect screen() == before
    press("x{save}")
    wait(3s)
    expect bottom() == "Saved."
    press(undo)
    expect screen().contains("  1   # Years")
    press(redo)
    press(quit)
  })
}

test "the text stays while the file can't be read, and follows it again when it can" {
  replacement = each("nothing", "pipe", "bytes", "folder", "private")
  run_on(years, () => {
    before = screen()
    io.remove("draft.md")
    match replacement {
      "pipe" => file_details.make_pipe("draft.md", 0o600)
      "bytes" => io.save("draft.md", [0xff])
      "folder" => io.make_folders("draft.md")
      "private" => {
        io.save("draft.md", "secret")
        file_details.chmod("draft.md", 0o200)
      }
      else => {}
    }

    wait(3s)
    expect screen() == before and io.exists("draft.md") == (replacement != "nothing")
    press(down + right)
    expect cursor() == (6, 3)
    io.remove("draft.md")
    change("draft.md", mended)
    expect top() == "draft.md ✓ 1 passing" and bottom() == reloaded
    press(quit)
  })
}

test "a reload reads the sources that the new text lists" {
  write("y.abnf", "yy = 2DIGIT")
  run_on(years, () => {
    change("draft.md", fenced("sources", "[Y] y.abnf") + years.replace("4DIGIT", "<yy, see [Y]>"))
    expect top() == "draft.md ✓ 1 passing"
    press(quit)
  })
}

test "the find bar stays open through a reload, with its text and the keyboard" {
  run_on(years, () => {
    press("{keys.find}ye")
    change("draft.md", mended)
    expect screen().contains("year = 2*4DIGIT") and bottom() == "Find: ye"
    press("ar")
    expect bottom() == "Find: year" and top() == "draft.md ✓ 1 passing"
    press(escape)
    press(quit)
  })
}

test "the help and the whole panel stay open through a reload" {
  key = each(keys.f1, keys.f5)
  run_on(years, () => {
    press(key)
    change("draft.md", mended)
    expect not screen().contains("# Years") and screen().contains("╭ Help") == (key == keys.f1)
    press(escape)
    expect screen().contains("year = 2*4DIGIT") and top() == "draft.md ✓ 1 passing"
    press(quit)
  })
}

test "a file that's put back just after my save is reloaded, whenever that comes" {
  delay = 50ms * each(0..10)
  run_on(years, () => {
    wait(delay)
    press("x{save}")
    change("draft.md", years)
    expect screen().contains("  1   # Years") and bottom() == reloaded
    press(quit)
  })
}

test "a file that's empty for a moment while it's written doesn't cost the cursor its place" {
  delay = 25ms * each(0..20)
  run_on(years, () => {
    press(down.repeat(7))
    wait(delay)
    write("draft.md", "")
    wait(50ms)
    change("draft.md", mended)
    expect cursor() == (6, 8) and bottom() == reloaded
    press(quit)
  })
}

// In the rest, unsaved text holds the reload back.

test "a change to the file doesn't take my unsaved text, and a quit and a save still ask" {
  run_on(years, () => {
    press("x")
    change("draft.md", mended)
    expect screen().contains("x# Years") and top() == "draft.md (unsaved) ✗ 1 failing"
    expect bottom() == held_back
    press(quit)
    expect screen().contains("Save your changes")
    press(save)
    wait(2s)
    expect screen().contains("Saving will replace") and file("draft.md") == mended
    press(escape)
    press(undo)
    wait(2s)
    expect top() == "draft.md ✓ 1 passing" and bottom() == reloaded
    press(quit)
  })
}

test "the bottom line says that the file has changed until I save, and so does an export" {
  run_on(years, () => {
    press("{down.repeat(3)}{end} ({export}")
    change("draft.md", mended)
    wait(1s)
    expect bottom().starts_with("Not exported:")
    for key in [backspace, down, down, right, keys.up, keys.left] {
      press(key)
      expect bottom() == held_back
    }

    press(export)
    wait(2s)
    expect bottom().starts_with("The file has changed. Exported to draft.export.md, with 1 example")
    expect file("draft.export.md") is some(text) and text.count("year = 4DIGIT") == 2
    press(down)
    expect bottom() == held_back
    press(save + overwrite + down)
    expect shows_keys()
    press(quit)
  })
}

test "a change that comes behind the help or a failed search is told, until it's taken back" {
  opening = each(keys.f1, "{keys.find}zzz\r")
  run_on(years, () => {
    press("x{opening}")
    change("draft.md", mended)
    wait(1s)
    press(escape)
    expect bottom() == held_back
    change("draft.md", years)
    expect shows_keys() and top().contains("(unsaved)")
    press(undo)
    press(quit)
  })
}

type Deed = write_more | save_anyway | look_away(u8)

// I do something, and then the file gets one of its versions, or is removed if there's none.
data Round { deed: Deed, version: u8?, exports_at_once: Bool }

test "I'm told that the file has changed just while my unsaved text holds a reload back" (
  rounds: [Round; 5],
) {
  covers: List<Text> = [keys.f1, keys.f5, "{keys.find}zzz\r", quit, save, export]
  run_on(years, () => {
    var known = copy years
    press("x")
    for round in rounds {
      match round.deed {
        :write_more => press("x")
        :save_anyway => press("{save}{overwrite}x")
        :look_away(pick) => press(covers[pick % covers.size])
      }

      if bottom() == "Saved." or round.deed is :save_anyway {
        known = file("draft.md") else panic("it wasn't saved")
        press("x")
      }

      versions = [mended, known, "Other\n{known}"]
      contents = round.version.map(pick => versions[pick % versions.size])
      if contents is some(text) { write("draft.md", text) } else { io.remove("draft.md") }
      is_changed = contents is some(text) and text != known
      if round.exports_at_once {
        press(escape)
        press(export)
        warning = if is_changed { "The file has changed. " } else { "" }
        expect bottom().starts_with("{warning}Exported to")
      }

      wait(2s)
      press(escape)
      expect if is_changed { bottom() == held_back } else { shows_keys() }
    }

    press(save + overwrite)
    press(quit)
  })
}

test "a change takes the place of an export's success, and goes if only an export saw it" {
  delay = 100ms * each(0..6)
  run_on(years, () => {
    press("x{export}")
    change("draft.md", mended)
    expect bottom() == held_back
    change("draft.md", years)

    wait(delay)
    write("draft.md", mended)
    press(export)
    expect bottom().starts_with("The file has changed. Exported")
    change("draft.md", years)
    press(down)
    expect shows_keys()
    press(undo)
    press(quit)
  })
}
