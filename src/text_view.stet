// Draws the draft's text, with its line numbers and the marks on its examples and rules.
import unicode
import extra/term_ui as ui
import extra/tui { Frame, Style, StyledRange }
import ./definition
import ./document { Document }
import ./draft { Place }
import ./explain
import ./marks
import ./report { Report }

const dim = Style { dim: true }

// What's added to one line. The ranges count bytes from the start of the line, and may pass its
// end.
data Decoration {
  sign: Text = "",
  note: Text = "",
  color: tui.Color = :usual,
  ranges: List<StyledRange> = [],
}

pub fn show(edit document: Document) {
  ui.with_size((columns, rows) => {
    margin = max("{document.buffer.page.line_count()}".size, 3) + 3

    // The last column is left for the cursor.
    width = max(columns - margin - 1, 1)
    document.change((edit buffer) => buffer.fit(width, rows))
    ui.canvas((edit frame) => draw(edit frame, document, margin, width))
  })
}

fn draw(edit frame: Frame, document: Document, margin: Size, width: Size) {
  page = document.buffer.page
  cursor = document.buffer.cursor()
  var stops = Map<Size, Place?>()
  for y, row in document.buffer.visible_rows() {
    decoration = decorate(document.report.value, row.line, page.line(row.line), edit stops)
    style = Style { color: decoration.color, bold: true }
    offset = row.start - page.line_start(row.line)
    if offset == 0 {
      frame.put(0, y, "{row.line + 1}".pad_start(margin - 3), dim)
      frame.put(margin - 2, y, decoration.sign, style)
    }

    // The extra space shows a mark that's at the end of the line.
    is_last = row.end == page.line_end(row.line)
    text = page.text[row.start..row.end].replace("\r", " ") + if is_last { " " } else { "" }
    frame.put(margin, y, "", Style {})
    for run in tui.styled_runs(text, decoration.ranges, offset) {
      frame.append(run.text, run.style)
    }

    if is_last { frame.append(" {decoration.note}", style) }

    // Spaces at the end of a row may pass its edge.
    if row.start <= cursor <= row.end {
      frame.cursor = (margin + min(page.column_of(row, cursor), width), y)
    }
  }
}

// `stops` remembers each example's stop, which takes a walk over the example to find.
fn decorate(report: Report, line: Size, text: Str, edit stops: Map<Size, Place?>) -> Decoration {
  var decoration = if report.outline.entry_at(line) is some(index) {
    decorate_example(
      report,
      index,
      line,
      text,
      stops.get_or_insert_by(index, () => explain.stop_place(report, index)),
    )
  } else {
    Decoration { ranges: syntax(report, line, text) }
  }

  if report.outline.problem_at(line) is some(problem) {
    mark = marks.of_severity(problem.severity)
    (decoration.sign, decoration.color) = (mark.sign, mark.color)
    if problem.severity is :error {
      decoration.ranges.push(spot(text, problem.place.offset, Style {
        color: mark.color,
        reverse: true,
      }))
    }
  }

  decoration
}

fn decorate_example(
  report: Report,
  index: Size,
  line: Size,
  text: Str,
  stop: Place?,
) -> Decoration {
  block = report.outline.entries[index].example.block
  verdict = report.verdict(index)
  mark = marks.of_verdict(verdict)
  if line == block.first_line {
    return Decoration {
      sign: mark.sign,
      note: mark.word,
      color: mark.color,
      ranges: [whole(text, dim)],
    }
  }

  var ranges = List<StyledRange>()
  if block.is_closed and line == block.last_line() { ranges.push(whole(text, dim)) }
  if stop is some(place) and place.line == line {
    ranges.push(spot(text, place.offset, Style {
      color: mark.color,
      reverse: verdict is :failed,
      underline: true,
    }))
  }

  Decoration { sign: "│", color: mark.color, ranges }
}

fn syntax(report: Report, line: Size, text: Str) -> List<StyledRange> {
  block = report.outline.block_at(line) else {
    return if text.starts_with("#") { [whole(text, Style { bold: true })] } else { [] }
  }

  if line == block.first_line or (block.is_closed and line == block.last_line()) {
    return [whole(text, dim)]
  }

  if block.kind() != "abnf" { return [] }
  name = definition.name_before_sign(text.trim_start()) else return []
  [
    StyledRange {
      start: 0,
      end: draft.indentation(text) + name.size,
      style: Style { color: :cyan },
    },
  ]
}

fn whole(text: Str, style: Style) -> StyledRange { StyledRange { start: 0, end: text.size, style } }

// Styles the character at `offset`, or the space after the end of the line.
fn spot(text: Str, offset: Size, style: Style) -> StyledRange {
  start = unicode.grapheme_start(text, offset)
  StyledRange { start, end: start + 1, style }
}
