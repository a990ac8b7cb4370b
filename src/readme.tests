// Tests that the README's examples run as they're shown.
import ./disk { file, write }
import ./draft
import ./editor { Editor }
import ./keys { export, left, next_problem, quit, save }
import ./main { press, run_on, screen }

with main

const readme: [u8] = embed "../README.md"
const parcel: [u8] = embed "../examples/parcel.md"
const host: [u8] = embed "../examples/host.md"
const host_source: [u8] = embed "../examples/refs/uri.abnf"

// Returns the text of each block in the first run, in order.
fn first_run_pictures() -> List<Text> {
  text = readme.utf8_lossy()
  section = text.cut_text("## A first run").1 else panic("there's no first run")
  draft.read(section.cut_text("\n## ").0).blocks
    .map(block => { block.lines.map(line => line.text).join("\n") })
}

test "the first run goes as it's shown" {
  [counts, failing, panel, mended, message, caption] =
    first_run_pictures() else panic("the pictures have changed")

  write("parcel.md", parcel.utf8_lossy())
  Env.arguments = ["parcel.md"]
  run_on(none, () => {
    expect screen().starts_with(counts)
    press(next_problem)
    expect screen().contains(failing) and screen().contains(panel)
    press("{left}0")
    expect screen().contains(mended)
    press(save + export)
    expect screen().contains(message)
    press(quit)
  })

  expect file("parcel.export.md") is some(text) and text.contains(caption)
}

test "the draft that cites a source runs as it's shown" {
  expect readme.contains(host) and readme.contains(host_source)
  write("work/refs/uri.abnf", host_source.utf8_lossy())
  editor = Editor.open(host.utf8_lossy(), columns: 120, rows: 40, folder: "work")
  expect editor.counts() == "✓ 1 passing  ✗ 1 failing"

  screen_text = editor.screen()
  panel = screen_text.lines().filter(line => line.starts_with("│"))
  expect panel.size == 4
    and panel.all(line => readme.contains(line.trim_suffix("│").trim_end() + " "))
}
