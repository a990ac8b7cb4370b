// Tests of where a rule starts and continues, from its text to its verdicts and its export.
import system { FakeDisk }
import extra/tui
import ./disk { file, write }
import ./drafts { fenced }
import ./editor { Editor }
import ./export { appendix_rules, exported }
import ./keys
import ./report { Report }

with Fs, Disk, FileInfo, FileControl = FakeDisk.new()

test "each line has one role, which goes by the rule above it" {
  (text, role) = each(
    ("      ", Role.spacing),
    ("  ; level", Role.spacing),
    ("b = c", Role.start),
    ("    b =/ c", Role.start),
    ("    ; further in", Role.continuation),
    ("    b", Role.continuation),
    ("    = c", Role.continuation),
    ("  b", Role.bare_name),
    ("  / b", Role.nameless),
    ("= c", Role.nameless),
  )

  lines = draft.bare_rules("  a = b\n{text}").lines
  expect role_of(lines[1], lines[0]) == role
}

test "a rule's = may be on the line after its name in my draft, but not in a source" {
  rule = "a\n  = \"x\""
  expect Editor.open(fenced("abnf", rule) + fenced("valid a", "x")).counts() == "✓ 1 passing"

  write("s.abnf", rule)
  editor = Editor.open(
    fenced("sources", "[S] s.abnf") + fenced("abnf", "d = <a, see [S]>") + fenced("valid d", "x")
  )

  expect editor.counts() == "? 1 unchecked  ! 1 warning"
  expect editor.problems()
    == ["2: The source [S] can't be read: its line 1 neither starts a rule nor continues one."]
}

test "a line that starts with a tab continues a rule that's indented as in an RFC" {
  rules = "   date = 4DIGIT \"-\"\n\t  month\n   month = 2DIGIT"
  write("s.abnf", rules)
  cites = fenced("sources", "[S] s.abnf") + fenced("abnf", "d = <date, see [S]>")
  examples = fenced("valid d", "2027-") + fenced("invalid d", "2027-01")
  expect Editor.open(cites + examples).counts() == "✗ 2 failing"

  var editor = Editor.open(fenced("abnf", rules) + examples.replace(" d\n", " date\n"))
  expect editor.counts() == "✗ 2 failing"
  editor.press(keys.export)
  expect file("draft.export.md") is some(text)
    and text.contains("```abnf\ndate = 4DIGIT \"-\"\n       month\n\nmonth = 2DIGIT\n```")
}

test "a tab before a rule or its next line is as wide as eight spaces" {
  (first, second, counts) = each(
    ("   ", "\t", "✓ 1 passing"),
    ("\t", "      ", "? 1 unchecked  ! 1 error"),
    ("        ", "      ", "? 1 unchecked  ! 1 error"),
  )

  rules = "{first}a = \"x\"\n{second}/ \"y\""
  expect Editor.open(fenced("abnf", rules) + fenced("valid a", "y")).counts() == counts
}

type Margin = List<Bool>

fn margin_text(margin: Margin) -> Text {
  margin.first_items(5).map(is_tab => if is_tab { "\t" } else { "   " }).join("")
}

test "a line continues a rule just when the screen shows it further in, and is exported with it" (
  margins: [Margin; 2],
  has_extra_space: Bool,
) {
  (fence_margin, fence_column) = each(("", 0), ("  ", 2), ("    ", 4), ("\t", 4), ("\t\t", 8))
  first = margin_text(margins[0])
  second = margin_text(margins[1]) + if has_extra_space { " " } else { "" }
  rules = "{first}a = \"x\"\n{second}/ \"y\""
  text = "{fence_margin}```abnf\n{rules}\n{fence_margin}```\n" + fenced("valid a", "y")
  is_further_in = tui.display_width(second) > tui.display_width(first)
  expect (first_stray_line(draft.bare_rules(rules)) is none) == is_further_in

  // In Markdown, no line of a block is further out than its fence.
  if is_further_in and tui.display_width(second) > fence_column {
    expect Report.new(text).verdicts() == [:passed]
    expect Report.new(fenced("abnf", appendix_rules(text)) + fenced("valid a", "y")).verdicts()
      == [:passed]
    expect Report.new(text.replace("/ ", "| ")).outline.problems.map(problem => problem.place)
      == [Place { line: 2, offset: second.size }]
  } else {
    expect Report.new(text).verdicts() == [:unchecked]
    expect exported(text) fails Problem { message: "Indent this line to continue `a`.", .. }
  }
}

test "the appendix keeps the tabs that follow a rule's own margin" {
  margin = each("", "  ", "\t")
  expect appendix_rules(fenced("abnf", "{margin}a = b\n{margin}\t/ c")) == "a = b\n\t/ c"
}
