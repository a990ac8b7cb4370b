// Draws the panel that explains one example or problem.
import unicode
import extra/term_ui as ui
import extra/tui { Run, Style }
import ./attention { Subject }
import ./document { Document }
import ./draft { Place }
import ./explain
import ./marks { Mark }

// The panel is never shorter than this, so that the text above it seldom moves.
const usual_rows = 4

data Details { title: Text, color: tui.Color = :usual, paragraphs: List<List<Run>> }

pub fn show(document: Document, columns: Size, max_rows: Size) {
  width = max(columns - 4, 1)
  details = at_cursor(document, width)
  needed = details.rows(width).size
  rows = min(max(needed, usual_rows), max_rows)
  panel(details, :fixed(rows + 2), () => {
    for runs in details.paragraphs { ui.styled_text(runs) }
  })

  if needed > rows {
    ui.label("F5 shows the rest.", style: Style { bold: true }, align: :right)
  }
}

// Draws the panel as large as there's room for, and lets the keys scroll it.
pub fn show_in_full(document: Document, columns: Size) {
  // The scrollbar takes a column.
  width = max(columns - 5, 1)
  details = at_cursor(document, width)
  rows = details.rows(width)
  panel(
    details,
    :fill,
    () => ui.scroll_list("details", rows.size, row => ui.styled_text(rows[row])),
  )
}

// Even an empty paragraph takes a row.
fn Details.rows(self, width: Size) -> List<List<Run>> {
  @paragraphs.flat_map(runs => {
    var rows = tui.wrap(runs, width)
    for edit row in rows { tui.trim_row_end(edit row) }
    if rows.is_empty() { [runs] } else { rows }
  })
}

fn panel(details: Details, height: ui.Length, contents: fn()) {
  border_style = Style { color: details.color }
  ui.panel(details.title, height: height, padding: (1, 0), border_style: border_style, contents)
}

fn at_cursor(document: Document, width: Size) -> Details {
  if attention.subject_at(document.report.value, document.buffer.cursor_line()) is some(subject) {
    describe(document, subject, width)
  } else {
    Details { title: "Examples", paragraphs: [plain(all_is_well(document))] }
  }
}

fn all_is_well(document: Document) -> Str {
  if document.report.progress.is_empty() {
    return "There are no examples yet. F2 starts a block of rules, F3 a valid example, and F4 an invalid one."
  }

  if document.report.is_finished() {
    "Every example agrees with the grammar."
  } else {
    "Some examples are still being checked."
  }
}

fn describe(document: Document, subject: Subject, width: Size) -> Details {
  report = document.report.value
  place = attention.place_of(report, subject)
  match subject {
    :problem(problem) => {
      mark = marks.of_severity(problem.severity)
      paragraphs: List<List<Run>> = match problem.severity {
        :error => [plain(problem.message)] + excerpt(document, place, mark, width)
        // The cursor and the keys go by lines, so this is the only place to read a line's others.
        :warning => report.outline.warnings_at(place.line).map(warning => plain(warning.message))
      }

      Details { title: title(mark, mark.word, place), color: mark.color, paragraphs }
    }
    :example(index) => {
      mark = marks.of_verdict(report.verdict(index))
      var paragraphs: List<List<Run>> = [plain(explain.summary(report, index))]
      if report.progress[index] is :answered(:stops(stop)) {
        paragraphs.append(excerpt(document, place, mark, width))
        paragraphs.push([
          Run { text: "Could come next: ", style: Style { bold: true } },
          Run { text: explain.could_come_next(report.outline.grammar, stop) },
        ])
      }

      Details { title: title(mark, "{mark.word} example", place), color: mark.color, paragraphs }
    }
  }
}

fn title(mark: Mark, what: Str, place: Place) -> Text {
  "{mark.sign} Line {place.line + 1}: {what}"
}

fn plain(sentence: Str) -> List<Run> { [Run { text: sentence }] }

// Returns the part of a line that's around a place, and a second row that points to it.
fn excerpt(document: Document, place: Place, mark: Mark, width: Size) -> List<List<Run>> {
  line = document.buffer.page.line(place.line).trim_suffix("\r")
  split = unicode.grapheme_start(line, place.offset)
  before = unicode.truncate_start(flattened(line[..split]), width * 2 / 3)
  column = tui.display_width(before)
  after = tui.truncate(flattened(line[split..]), max(width - column, 0))
  style = Style { color: mark.color, bold: true }
  [
    [Run { text: before }, Run { text: after, style }],
    [Run { text: " ".repeat(column) + "^", style }],
  ]
}

// A tab has no fixed width, and the panel starts a new row at each of the others. Either would part
// a symbol from its caret.
fn flattened(text: Str) -> Text {
  var row = copy text
  for blank in ["\t", "\r", "\x0b", "\x0c", "\u{85}", "\u{2028}", "\u{2029}"] {
    row = row.replace(blank, " ")
  }

  row
}
