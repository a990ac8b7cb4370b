// Tests of the file that the whole program exports, and of when it refuses to.
import file_details
import io
import ./disk { file, write }
import ./drafts { fenced, years }
import ./keys { discard, export, pasted, quit, undo }
import ./main { bottom, press, press_each, run_on, time_to_follow, top, wait }

with main

test "the export is written beside the draft, from the text on the screen" {
  draft = fenced("abnf", "a = DIGIT") + fenced("valid a", "x")
  run_on(draft, () => press_each(["Title\r{export}", "{quit}{discard}"]))
  expect file("draft.export.md") is some(text)
    and text.starts_with("Title\n")
    and text.contains("Appendix")
  expect file("draft.md") == draft
  expect Stdout.out.contains("1 example marked as failing")
}

// Exports a draft that holds its own name.
fn export_named(name: Str) {
  write(name, "I am {name}")
  Env.arguments = [copy name]
  run_on(none, () => press_each([export, quit]))
}

test "drafts whose names differ after a dot have an export each" {
  names = ["draft-1.0", "draft-1.1", "spec-1.2.md", "spec-1.2.txt"]
  exports = [
    "draft-1.0.export.md", "draft-1.1.export.md", "spec-1.2.export.md", "spec-1.2.txt.export.md",
  ]
  for name in names { export_named(name) }
  for index, name in names {
    expect file(exports[index]) is some(text) and text.starts_with("I am {name}\n")
  }

  expect Fs.files.size == 8
}

test "an export's name has all of the draft's but a final .md, and is in its folder" {
  folder = each("", "old.md/")
  stem = each("a", "a.", "a.md", ".", "")
  ending = each(".md", ".MD", ".1", ".mdx", ".cmd", "_md")
  name = folder + stem + ending
  kept = if ending == ".md" { "" } else { ending }
  io.make_folders("old.md")
  export_named(name)
  expect Set.of(Fs.files.keys()) == Set.of([name, "{folder}{stem}{kept}.export.md"])
}

test "an export that's refused leaves the last one alone" {
  write("draft.export.md", "earlier")
  run_on(fenced("abnf", "a = DIGIT\na = ALPHA"), () => press_each([export, quit]))
  expect file("draft.export.md") == "earlier" and Stdout.out.contains("error on line 3")
}

test "an export that's refused puts the cursor at the error" {
  write("d.md", "Prose\n\n" + fenced("abnf", "a = BIT | CR"))
  Env.arguments = ["d.md"]
  run_on(none, () => {
    press(export)
    expect bottom() == "Not exported: mend the error on line 4 first."
    press("{keys.delete}/{export}")
    expect bottom() == "Exported to d.export.md."
    press("{quit}{discard}")
  })

  expect file("d.export.md") is some(text) and text.count("a = BIT / CR") == 2
}

test "an export doesn't replace the draft through a link" {
  file_details.make_symlink("draft.md", "draft.export.md")
  run_on("mine", () => press_each([export, quit]))
  expect file("draft.md") == "mine" and Stdout.out.contains("is the draft itself")
}

test "an export is refused if its name is a symbolic link, even to nothing" {
  other: Text? = if each(true, false) { "Other" } else { none }
  if other is some(text) { write("other.txt", text) }
  file_details.make_symlink("other.txt", "draft.export.md")
  run_on(years, () => {
    press(export)
    expect bottom() == "Not exported: draft.export.md is a symbolic link."
    expect file("other.txt") == other
    expect file_details.link_target("draft.export.md") == "other.txt".bytes
    press(quit)
  })
}

test "an export is refused while it's listed as a source, by my draft or by a source" {
  write("draft.export.md", "Earlier")
  write("t.md", fenced("sources", "[E] draft.export.md"))
  listed = each("[S] ./draft.export.md", "[T] t.md")
  run_on(years, () => {
    press(pasted(fenced("sources", listed)) + export)
    expect bottom() == "Not exported: draft.export.md is listed as a source."
    expect file("draft.export.md") == "Earlier"
    press(undo + export)
    expect bottom().starts_with("Exported to draft.export.md")
    expect file("draft.export.md") is some(text) and text.starts_with("# Years")
    press(quit)
  })
}

test "an export may create a source that's missing, and the next is refused" {
  write("d.md", fenced("sources", "[E] d.export.md"))
  Env.arguments = ["d.md"]
  run_on(none, () => {
    expect top() == "d.md ! 1 warning"
    press(export)
    expect bottom() == "Exported to d.export.md."
    wait(time_to_follow - 200ms)
    expect top() == "d.md"
    press(export)
    expect bottom() == "Not exported: d.export.md is listed as a source."
    press(quit)
  })
}
