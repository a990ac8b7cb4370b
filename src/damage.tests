// Draws sources that may have been damaged in pasting, and checks what a draft makes of them.
import system { FakeDisk }
import ./disk { write }
import ./document { Document }
import ./drafts { fenced }
import ./explain
import ./report { Verdict }

with Fs, Disk, FileInfo, FileControl = FakeDisk.new()

// What comes next in the source. The first two give the rule `a` one more alternative.
type Piece =
  | continuation
  | addition
  | blank(u8)
  | comment
  | broken_rule
  | stray(u8)
  | next_block(is_closed: Bool)
  | other_block(is_closed: Bool)

const strays = [
  "Smith    Standards Track    [Page 4]",
  "RFC 9999",
  "[Page 4]",
  "   Appendix",
  "   / \"z\"",
  "a ::= \"z\"",
  "= \"z\"",
  "\x0cé",
]

// A source that's being written. `flaws` has what should be said of each, by its line's number.
data Paste {
  is_draft: Bool,
  lines: List<Text> = [],
  alternatives: Size = 1,
  open_fence: Size = 0,
  is_in_a: Bool = true,
  flaws: List<(Size, Text)> = [],
}

fn Paste.open_block(edit self, kind: Str) {
  @lines.push("```{kind}")
  (@open_fence, @is_in_a) = (@lines.size, false)
}

fn Paste.end_block(edit self, is_closed: Bool) {
  if is_closed { return @lines.push("```") }
  @flaws.push((@open_fence, "the block on its line {@open_fence} has no closing fence"))
}

fn Paste.add(edit self, piece: Piece) {
  match piece {
    :continuation | :addition => {
      start = if piece is :continuation and @is_in_a { "     /" } else { "   a =/" }
      @lines.push("{start} \"{@alternatives}\"")
      (@alternatives, @is_in_a) = (@alternatives + 1, true)
    }
    :blank(pick) => @lines.push(["", "  ", "\x0c"][pick % 3])
    :comment => @lines.push("; Smith    [Page 4]")
    :broken_rule => {
      @lines.push("   bad = (")
      @is_in_a = false
    }
    :stray(pick) => {
      @lines.push(strays[pick % strays.size])
      @flaws.push((@lines.size, "its line {@lines.size} neither starts a rule nor continues one"))
    }
    :next_block(is_closed) => if @is_draft {
      @end_block(is_closed)
      @open_block("abnf")
    }
    :other_block(is_closed) => if @is_draft {
      @end_block(true)
      @lines.push("Prose")
      @open_block("json")
      @lines.push("[1]")
      @end_block(is_closed)
      @open_block("abnf")
    }
  }
}

test "an example goes by the whole of a source's rule, or is told of the source's first flaw" (
  pieces: List<Piece>,
  is_draft: Bool,
  is_nested: Bool,
) {
  var paste = Paste { is_draft }
  if is_draft { paste.open_block("abnf") }
  paste.lines.push(`   a = "0"`)
  paste.is_in_a = true
  for piece in pieces.first_items(8) { paste.add(piece) }
  if is_draft { paste.end_block(true) }

  name = if is_draft { "s.md" } else { "s.abnf" }
  cites = fenced("abnf", "a = <a, see [S]>")
  write(name, paste.lines.join(each("\n", "\r\n")))
  write("t.md", fenced("sources", "[S] {name}") + cites)
  var document = Document.new(
    fenced("sources", "[S] {if is_nested { "t.md" } else { name }}")
      + cites
      + List.filled_by(paste.alternatives, number => fenced("invalid a", "{number}")).join("")
  )

  document.read_sources("d.md")
  report = document.report.value
  warnings = report.outline.problems.map(problem => problem.message)
  if paste.flaws.min_by(flaw => flaw.0) is some((_, words)) {
    expect report.verdicts() == List.filled(paste.alternatives, Verdict.unchecked)
    expect explain.summary(report, 0).ends_with("whose source can't be read: {words}.")
    expect warnings == if is_nested { [] } else { ["The source [S] can't be read: {words}."] }
  } else {
    expect report.verdicts() == List.filled(paste.alternatives, Verdict.failed) and warnings == []
  }
}

test "my own draft's flaws are still just errors, even in a circle" {
  write("s.md", fenced("sources", "[D] d.md") + fenced("abnf", "b = <a, see [D]>"))
  text = fenced("sources", "[S] s.md")
    + fenced("abnf", "a = \"x\"\nc = <b, see [S]>")
    + fenced("valid c", "x")
    + each(fenced("abnf", "Smith [Page 4]"), "```abnf\n")

  write("d.md", text)
  var document = Document.new(text)
  document.read_sources("d.md")
  expect document.report.verdicts() == [:passed]
  expect document.report.outline.problems.map(problem => problem.severity) == [:error]
}
