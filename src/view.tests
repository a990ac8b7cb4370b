// A Session runs the view with no terminal.
import system { FakeDisk }
import unicode
import ./app { Mode }
import ./disk { file, write }
import ./drafts { fenced, slow_message, slow_rule }
import ./editor { Editor }
import ./keys {
  backspace, ctrl_c, down, end, f1, f2, f3, f4, f5, find, next_problem, previous_problem, undo,
}

with Fs, Disk, FileInfo, FileControl = FakeDisk.new()

fn frame_after(text: Str, keys: Str, columns: Size = 80) -> tui.Frame {
  var editor = Editor.open(text, columns)
  editor.press(keys)
  editor.frame
}

test "the screen shows the text as it's typed, with line numbers and the cursor" {
  frame = frame_after("world", "hello\r")
  expect frame.text().lines()[..3] == [" draft.md (unsaved)", "  1   hello", "  2   world"]
  expect frame.cursor == (6, 2)
}

const year = fenced("abnf", "year = 4DIGIT") + fenced("valid year", "20x7")

// Returns the text that's drawn in reverse.
fn highlighted(frame: tui.Frame) -> List<Text> {
  frame.runs().flat_map(runs => runs.filter(run => run.style.reverse).map(run => run.text))
}

test "a failing example is marked where it stops matching" {
  frame = frame_after(year, "")
  expect frame.text().lines()[0].ends_with("✗ 1 failing")
  expect frame.text().lines()[4..6] == ["  4 ✗ ```valid year  failing", "  5 │ 20x7"]
  expect highlighted(frame) == ["x"]
  expect highlighted(frame_after(year.replace("20x7", "202"), "")) == [" "]
}

test "the marks follow each key, in an example or in a rule" {
  expect frame_after(year, "{down.repeat(4)}{end}{backspace}{backspace}27")
    .text()
    .contains("✓ 1 passing")
  in_rule = "{down}{end} / \"20x7"
  expect frame_after(year, in_rule).text().lines()[0].ends_with("? 1 unchecked  ! 1 error")
  expect frame_after(year, "{in_rule}\"").text().contains("✓ 1 passing")
  expect frame_after(year, "{down}{end}S").text().lines()[0].ends_with("? 1 unchecked  ! 1 warning")
  expect frame_after(year, "{down}{end}S{undo}").text().contains("✗ 1 failing")
}

test "tabs and wide characters line up with the cursor and the marks" {
  frame = frame_after(fenced("valid ALPHA", "a\t日\tb"), "{down}{end}")
  expect frame.text().lines()[2] == "  2 │ a       日      b" and frame.cursor == (23, 2)
}

// Returns the title and the rows of the panel of details.
fn details(frame: tui.Frame) -> List<Text> {
  text = frame.text()
  lines = text.lines()
  top = lines.find_last_where(line => line.starts_with("╭")) else panic("there's no panel")
  lines[top..lines.size - 2].map(line => {
    copy unicode.trim_where(line, char => "╭╮│─".contains("{char}")).trim_prefix(" ").trim_end()
  })
}

test "a failing example is explained while the cursor is in a rule far away" {
  text = fenced("abnf", "year = 4DIGIT") + "\n".repeat(100) + fenced("valid year", "20x7")
  expect details(frame_after(text, down)) == [
    "✗ Line 105: failing example",
    "It's labeled valid, but it stops matching `year` at \"x\".",
    "20x7",
    "  ^",
    "Could come next: DIGIT in year",
  ]
}

test "the example at the cursor is explained, even if it passes" {
  text = fenced("invalid year", "1") + year
  expect details(frame_after(text, ""))[0] == "✓ Line 2: passing example"
}

test "from the prose, the panel prefers an error, a failure, an unchecked example and a warning" {
  blocks = [
    fenced("abnf", "w = nowhere"),
    fenced("valid w", "x"),
    fenced("valid BIT", "2"),
    fenced("abnf", "e = ("),
  ]

  (count, title) = each(
    (4, "! Line 12: error"),
    (3, "✗ Line 9: failing example"),
    (2, "? Line 5: unchecked example"),
    (1, "! Line 3: warning"),
  )

  expect details(frame_after("Prose\n" + blocks[..count].join(""), ""))[0] == title
}

test "a long line is cut down to the place that matters" {
  text = fenced("valid a", "{"a".repeat(300)}1{"b".repeat(300)}") + fenced("abnf", "a = *ALPHA")
  rows = details(frame_after(text, ""))
  expect rows[2].char_list().find('1') == rows[3].find('^') and rows.size == 5
}

// What may be around the "!" that an example stops at.
const fillers = [
  "a",
  " ",
  "\t",
  "é",
  "e\u{301}",
  "日",
  "😀",
  "\x0c",
  "\rb",
  "\u{200b}",
  "\u{2028}",
  "\x1b",
  "\\t",
  "\\x41",
  "\n",
  "some longer words ",
  "                    ",
]

fn filler(picks: [u8]) -> Text {
  picks.first_items(20).map(pick => fillers[pick % fillers.size]).join("")
}

// Returns the screen's column for the first such character in a row.
fn column_of(row: Str, sign: Str) -> Size { tui.display_width(row.cut_text(sign).0) }

type Columns = Size where 40 <= it <= 120

test "the caret, the highlight and the cursor are all on the symbol that stops an example" (
  before: List<u8>,
  after: List<u8>,
  options: [Bool; 3],
  is_indented: Bool,
  columns: Columns,
) {
  words = ["crlf", "escaped", "bytes"]
  label = "valid a "
    + List.filled_by(3, index => if options[index] { words[index] } else { "" }).join(" ")
  block = fenced(label, "{filler(before)}!{filler(after)}")
  indent = if is_indented { "  " } else { "" }
  rules = fenced("abnf", "a = *(%x00-20 / %x22-10FFFF)")
  frame = frame_after(rules + indent + block.replace("\n", "\n{indent}"), next_problem, columns)

  panel = details(frame)
  expect panel[0] == "✗ Line {5 + filler(before).count("\n")}: failing example"
  expect panel.join(" ").contains(`at "!".`)

  text = frame.text()
  rows = text.lines()
  caret =
    rows.find_where(row => row.starts_with("│") and row.has('^')) else panic("there's no caret")
  expect rows[caret - 1].has('!') and column_of(rows[caret - 1], "!") == column_of(rows[caret], "^")

  (x, y) = frame.cursor else panic("there's no cursor")
  expect highlighted(frame) == ["!"] and rows[y].has('!') and column_of(rows[y], "!") == x
}

test "a character that breaks a row doesn't part a symbol from its caret" {
  blank = each("\r", "\x0b", "\x0c", "\u{85}", "\u{2028}", "\u{2029}")
  text = fenced("valid a", "a{blank}!{blank}b") + fenced("abnf", "a = *(%x00-20 / %x22-FFFF)")
  expect details(frame_after(text, ""))[2..4] == ["a ! b", "  ^"]
}

const hint = "F5 shows the rest."

// Returns a failing example, and then its rule, which is a choice of these strings.
fn choice_of(words: [Text], example: Str = "?") -> Text {
  fenced("valid command", example)
    + fenced("abnf", "command = " + words.map(word => "\"{word}\"").join(" / "))
}

fn commands(count: Size) -> List<Text> {
  List.filled_by(count, index => "WORD{(index + 1).zero_pad(3)}")
}

// Returns the screen after each of the keys.
fn screens_after(text: Str, presses: [Text], columns: Size = 80) -> List<Text> {
  var editor = Editor.open(text, columns)
  presses.map(key => {
    editor.press(key)
    editor.screen()
  })
}

test "F5 shows all of a list that's cut short, by the arrows or the page keys" {
  (forward, back, count) = each((down, keys.up, 40), (keys.page_down, keys.page_up, 3))
  presses: List<Text> = [down, f5]
  screens = screens_after(
    choice_of(commands(300)),
    presses + List.filled(count, copy forward) + List.filled(count, copy back),
  )

  expect screens[0].contains(hint) and not screens[0].contains("WORD300")
  expect commands(300).all(word => screens[1..].any(screen => screen.contains("\"{word}\"")))
  expect screens.last() == screens[1]
}

test "the whole panel takes no typing, and goes back to the screen as it was" {
  text = "\n".repeat(50) + choice_of(commands(300))
  start = next_problem + each("", "{keys.right}!", "{find}W")
  meanwhile = "{f5}x{keys.page_down}{backspace}{keys.pasted("x")}{each(keys.escape, ctrl_c)}"
  (before, after) = (frame_after(text, start), frame_after(text, start + meanwhile))
  expect after.runs() == before.runs() and after.cursor == before.cursor
}

test "in the whole panel, a long line of the example stays above its caret" {
  text = choice_of(commands(300), example: "?".repeat(200))
  screen = frame_after(text, f5, each(79, 80)).text()
  expect screen.lines()[3].starts_with("│ ???") and screen.lines()[4].starts_with("│ ^")
}

test "the screen names F5 just when the panel is cut short, even beside a notice" {
  text = choice_of(commands(each(1..45)), example: each("?", ""))
  screen = frame_after(text, down + each("", keys.save), each(30, 57, 80)).text()
  panel = screen.cut_text("╭").1 else panic("there's no panel")
  is_whole = panel.replace("│", " ").words().list().join(" ").contains("\" in command ╰")
  expect screen.contains(hint) == not is_whole
}

test "the screen names F5 just when a sentence is cut short, whatever it quotes" {
  words = each(fillers.filter(piece => piece != "\n")).repeat(each(0..30) * each(1, 7))
  screen = frame_after(fenced("valid a", "") + fenced("abnf", "a = <{words}>"), "", 40).text()
  expect screen.contains(hint) == not screen.contains("prose.")
}

test "every letter of what could come next can be read, however the words wrap" (
  sizes: List<u8>,
  columns: Columns,
) {
  words = List.filled_by(min(sizes.size, 20) + 1, index => {
    "{index}" + "abc-de fghijk".repeat(20)[..sizes.get(index) else 255]
  })

  presses: List<Text> = [f5]
  most_rows = words.sum(word => word.size + 5) / 20
  screens = screens_after(choice_of(words), presses + List.filled(most_rows, copy down), columns)

  // Each step down that moves the view brings one more row into sight.
  var rows = screens[0].lines()[2..22].map(row => copy row)
  for index in 1..screens.size {
    if screens[index] != screens[index - 1] { rows.push(screens[index].lines()[21]) }
  }

  read = rows.join("").bytes.filter(byte => byte < 128 and byte != ' ').utf8_lossy()
  listed = read.cut_text("Couldcomenext:").1?.strip_suffix("incommand") else panic("it's cut short")
  expect listed.split('/').map(word => copy word).sorted()
    == words.map(word => "\"{word}\"".replace(" ", "")).sorted()
}

test "keys go to each problem in turn, and round again" {
  text = year + fenced("invalid year", "1") + fenced("valid b", "1") + fenced("abnf", "c = a | b")
  cursors = List.filled_by(4, count => frame_after(text, next_problem.repeat(count + 1)).cursor)
  expect cursors == [(8, 5), (6, 10), (12, 14), (8, 5)]
  expect frame_after(text, previous_problem.repeat(2)).cursor == (6, 10)
  expect frame_after("", next_problem).text().contains("No problems")
}

test "a rule with no way out is counted, visited and exported, until it's given one" {
  text = fenced("abnf", "list = item \",\" list\nitem = 1*ALPHA") + fenced("invalid list", "a,,b")
  frame = frame_after(text, each(next_problem, previous_problem))
  expect frame.text().lines()[0].ends_with("  ✓ 1 passing  ! 1 warning") and frame.cursor == (6, 2)
  expect details(frame)[..2] == [
    "! Line 2: warning",
    "Nothing can match `list`, since it needs a recursion with no way out.",
  ]
  expect frame_after(text, keys.export).text().contains("Exported to draft.export.md.")

  mended = frame_after(text + fenced("abnf", "list =/ item"), "")
  expect mended.text().lines()[0].ends_with("  ✓ 1 passing")
}

test "an endless rule leaves the verdict on a rule that can avoid it" {
  rules = "a = \"x\" b\nb = \"y\" a\ntop = \"go\" a\nfine = \"z\" [a] / a"
  frame = frame_after(fenced("abnf", rules) + fenced("valid fine", "z"), "")
  expect frame.text().lines()[0].ends_with("  ✓ 1 passing  ! 3 warnings")
}

test "a rule's undefined name doesn't hide that nothing can match it" {
  expect details(frame_after(fenced("abnf", "list = item list"), next_problem))[..3] == [
    "! Line 2: warning",
    "`list` uses `item`, which isn't defined.",
    "Nothing can match `list`, since it needs a recursion with no way out.",
  ]
}

test "a search moves the cursor, and typing goes on from there" {
  expect frame_after("a x b x", "{find}x\r\r{ctrl_c}!").text().contains("a x b !x")
  expect frame_after("a", "{find}x\r").text().contains("doesn't have that text")
}

test "a draft is written from nothing with the keys that start blocks" {
  text = frame_after("", "{f2}year = 4DIGIT{f3}2027{f4}27").text()
  expect text.contains("✓ 2 passing") and text.contains("  9 ✓ ```invalid year")
  expect frame_after("Prose", "{f3}BIT{down}1").text().contains("  3 ✓ ```valid BIT")
}

test "the help fits a standard terminal, and takes the keys until it's closed" {
  expect frame_after("", f1).text().contains("and not characters.")
  expect frame_after("", f1).text().contains("F5  read the whole of the panel")
  expect ["```sources", "<host, see [URI]>", "go back"].all(
    words => frame_after("", f1).text().contains(words)
  )
  expect not frame_after("", f1).text().contains("…")
  expect frame_after("", "{f1}lost{f1}kept").text().contains("  1   kept\n")
}

test "no key that's used in writing, and no paste, answers a question or ends the editor" {
  key = each(keys.writing())
  (opening, mode) = each(
    ("", Mode.editing),
    (find, Mode.finding),
    (f1, Mode.reading_help),
    (f5, Mode.reading_details(:editing)),
    (ctrl_c, Mode.confirming_quit),
    (keys.quit, Mode.confirming_quit),
    (keys.save, Mode.confirming_overwrite),
  )

  var editor = Editor.open("Old.")
  write("draft.md", "Theirs.")
  editor.press("Work {opening}{key}{key}\r")

  expect not editor.session.has_quit() and editor.app.mode == mode
  expect mode is :editing or editor.app.document.text() == "Work Old."
  expect file("draft.md") == "Theirs."
}

const pieces = [
  "x",
  "é",
  "\u{301}",
  "日",
  " ",
  "\t",
  "\r",
  "```",
  "abnf",
  "valid a",
  "a = ",
  "\"x\"",
  " / ",
  "*a",
  "(",
  "\x1b[200~\x0c\u{feff}\u{2028}\x1b[201~",
  backspace,
  down,
  end,
  undo,
  keys.up,
  keys.right,
  keys.cut,
  keys.paste,
  keys.redo,
  keys.export,
  keys.page_down,
  next_problem,
  previous_problem,
  find,
  f1,
  f2,
  f3,
  f4,
  f5,
]

test "any keys on any screen leave the verdicts as a fresh check would" (
  start: Text,
  picks: List<u8>,
  columns: u8,
  rows: u8,
) {
  var editor = Editor.open(start + "\n" + year, columns % 100, rows % 30)
  for pick in picks.first_items(60) {
    editor.press(pieces[pick % pieces.size])
    expect editor.verdicts() == report.Report.new(editor.app.document.text()).verdicts()
  }
}

test "an export that comes before a check has finished doesn't call a failing example unchecked" {
  text = fenced("valid a", "{slow_message}y") + fenced("abnf", slow_rule)
  screen = frame_after(text, keys.export).text()
  expect screen.contains("… 1 checking") and not Fs.files.has("draft.export.md")
  expect screen.contains("Not exported: some examples are still being checked.")
}
