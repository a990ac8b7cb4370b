// Tests of the whole program as it starts, saves and ends. The other main_*.tests have the rest.
import file_details
import unix
import ./disk { file, write }
import ./keys {
  backspace, ctrl_c, discard, down, end, escape, overwrite, paste, pasted, quit, save,
}

with main

test "a file that isn't UTF-8 is refused" {
  Fs.files["draft.md"] = [0xff]
  expect main() == 1 and Log.lines.any(line => line.contains("UTF-8"))
}

test "it says so if there's no terminal" {
  Terminal.attached = false
  expect main() == 1 and Log.lines.any(line => line.contains("can't use the terminal"))
}

test "a new draft is typed and saved, and the terminal is put back" {
  run_on(none, () => {
    press("one\r{save}")
    wait(1s)
    press("two{save}{quit}")
  })

  expect file("draft.md") == "one\ntwo" and Terminal.mode is :normal
}

test "a draft keeps its line endings and its byte order mark" {
  run_on("\u{feff}b\r\n", () => press("a\r{save}{quit}"))
  expect file("draft.md") == "\u{feff}a\r\nb\r\n"
}

test "Tab types four spaces, and Ctrl-Home and Ctrl-End go to the ends of the text" {
  run_on("a\nb", () => press("{keys.ctrl_end}\tc{keys.ctrl_home}\t{save}{quit}"))
  expect file("draft.md") == "    a\nb    c"
}

test "typing changes nothing else in a draft, whatever it holds" (text: Text) {
  contents = "a{text}"
  run_on(contents, () => press("x{save}{quit}"))
  expect file("draft.md") == "x{contents}"
}

test "a power cut during a save leaves the old text or the new" {
  io.save("draft.md", "old")
  changes = each(0..12)
  run_on(none, () => {
    Fs.power_loss_after = changes
    press_each(["new {save}", "{quit}{discard}"])
  })

  Fs.restart(each(0..4))
  is_saved = Stdout.out.contains("Saved.")
  expect file("draft.md") == "new old" or (file("draft.md") == "old" and not is_saved)

  // The range has to cover the whole of a save.
  expect (changes > 0 or not is_saved) and (changes < 11 or is_saved)
}

test "a save that fails says so, and doesn't quit" {
  Fs.free_bytes = 0
  run_on("old", () => press_each(["a{quit}", save, "b{quit}", discard]))
  expect Stdout.out.contains("Not saved") and file("draft.md") == "old"
  expect Stdout.out.utf8_lossy().count("Save your changes") == 2
}

// Returns what's in the file after these keys, if someone else wrote to it before they were typed.
// The editor may or may not have noticed that by then.
fn after_their_change(presses: [Str]) -> Text? {
  run_on("", () => {
    press("mine")
    write("draft.md", "theirs")
    wait(each(0s, 2s))
    press_each(presses)
    press("{quit}{discard}")
  })

  file("draft.md")
}

test "someone else's change is overwritten only on request" {
  (answer, expected) = each((overwrite, "mine"), (escape, "theirs"))
  expect after_their_change([save, answer]) == expected
}

test "typing on after a save doesn't answer the question about someone else's change" {
  expect after_their_change(["{save} and so on", escape]) == "theirs"
}

test "no key that's used in writing overwrites someone else's change" {
  typing = List.filled_by(95, index => "{Char(u8(32 + index))}")
  key = each(typing + ["é", "\r", "\t", backspace, down, end, save, paste])
  expect after_their_change(["{save}{key}{key}", escape]) == "theirs"
}

test "saving on the way out asks about someone else's change too, and doesn't quit" {
  run_on("", () => {
    press("mine{quit}")
    write("draft.md", "theirs")
    press_each([save, escape, "!{save}"])
    expect file("draft.md") == "theirs"
    press_each([overwrite, quit])
  })

  expect file("draft.md") == "mine!"
}

test "quitting asks about unsaved changes" {
  key = each(quit, ctrl_c)
  (answer, expected) = each((save, "ab"), (discard, ""))
  run_on("", () => press_each(["a{key}", escape, "b{key}", answer]))
  expect file("draft.md") == expected
}

test "typing on after Ctrl-C doesn't answer the question about quitting" {
  run_on("Old.", () => {
    press("Work {ctrl_c} and yes, no\r{pasted("n")}")
    expect screen().contains("Save your changes") and file("draft.md") == "Old."
    press(escape)
    expect screen().starts_with(" draft.md (unsaved)\n  1   Work Old.\n")
    press("{save}{quit}")
  })

  expect file("draft.md") == "Work Old."
}

test "the question about quitting names its keys, and Ctrl-S and Ctrl-D answer it" {
  (answer, expected) = each((save, "Work Old."), (discard, "Old."))
  run_on("Old.", () => {
    press_each(["Work {ctrl_c}", each(escape, ctrl_c), quit])
    expect ["Ctrl-S saves", "Ctrl-D discards", "Escape or Ctrl-C goes back"].all(
      words => screen().contains(words)
    )

    press(answer)
  })

  expect file("draft.md") == expected and Fs.files.keys() == ["draft.md"]
}

test "a lost terminal leaves unsaved text in a new file, or prints it if the disk is full" {
  is_full = each(false, true)
  if is_full { Fs.free_bytes = 0 }
  Stdin.stays_open = false
  run_on("old", exit_code: 1, () => {
    press("new ")
    wait(session_length)
  })

  expect file("draft.md") == "old"
  if is_full {
    expect Stdout.out.ends_with("new old\n") and file("draft.md.unsaved-1") is none
  } else {
    expect file("draft.md.unsaved-1") == "new old"
  }
}

test "a signal leaves unsaved text in a new file" {
  write("draft.md.unsaved-1", "earlier")
  signal = each(unix.SignalKind.term, :hup)
  Signals.after(2s, signal)
  run_on("old", exit_code: 1, () => {
    press("new ")
    wait(2s)
  })

  expect Terminal.mode is :normal and Signals.exit_signal == signal
  expect file("draft.md") == "old" and file("draft.md.unsaved-1") == "earlier"
  expect file("draft.md.unsaved-2") == "new old"
}

test "unsaved text is rescued to a file that's as private as the draft" {
  mode = each(0o600, 0o640, 0o400, 0o664)
  write("draft.md", "old")
  file_details.chmod("draft.md", mode)
  Signals.after(2s, :term)
  run_on(none, exit_code: 1, () => {
    press("new ")
    wait(2s)
  })

  expect file("draft.md.unsaved-1") == "new old"
  expect file_details.metadata("draft.md.unsaved-1", follow: false)?.mode == mode
}
