// A text as the editor lays it out: split into lines, each of which is wrapped into rows. A
// position is a byte offset in the text.
import unicode
import extra/tui

pub type Page { pub readonly text: Text, line_starts: List<Size> }

// The part of a line that fits on one row of the screen. It doesn't include the line break.
pub data Row { line: Size, start: Size, end: Size }

pub fn Page.new(take text: Text) -> Page {
  var line_starts: List<Size> = [0]
  for at, byte in text.bytes {
    if byte == '\n' { line_starts.push(at + 1) }
  }

  Page { text, line_starts }
}

pub fn Page.line_count(self) -> Size { @line_starts.size }

pub fn Page.line_at(self, offset: Size) -> Size {
  @line_starts.partition_point(start => start <= offset) - 1
}

pub fn Page.line_start(self, line: Size) -> Size { @line_starts[line] }

pub fn Page.line_end(self, line: Size) -> Size {
  if @line_starts.get(line + 1) is some(next) { next - 1 } else { @text.size }
}

pub fn Page.line(self, line: Size) -> Str { @text[@line_start(line)..@line_end(line)] }

// Returns the position that has the same line, and as many characters before it on that line, as
// `offset` has in `earlier`. Failing that, it's the end of that line, or of the text.
pub fn Page.same_place(self, earlier: Page, offset: Size) -> Size {
  line = earlier.line_at(offset)
  if line >= @line_count() { return @text.size }
  count = unicode.grapheme_count(earlier.text[earlier.line_start(line)..offset])
  kept = unicode.graphemes(@line(line)).list().first_items(count).sum(grapheme => grapheme.size)

  // A line may end with a CR, which is one grapheme with the LF.
  unicode.grapheme_start(@text, @line_start(line) + kept)
}

// Even an empty line has a row.
fn Page.wrap_line(self, line: Size, width: Size) -> List<Row> {
  var rows = List<Row>(), start = @line_start(line)
  for runs in tui.wrap([tui.Run { text: @text[start..@line_end(line)] }], width) {
    end = start + runs.sum(run => run.text.size)
    rows.push(Row { line, start, end })
    start = end
  }

  if rows.is_empty() { rows.push(Row { line, start, end: start }) }
  rows
}

// Returns the row that has `offset`, followed by at most `count` more.
pub fn Page.rows_down(self, offset: Size, count: Size, width: Size) -> List<Row> {
  first_line = @line_at(offset)
  var rows = @wrap_line(first_line, width)
  rows.remove_range(0, rows.partition_point(row => row.start <= offset) - 1)
  for line in first_line + 1..@line_count() {
    if rows.size > count { break }
    rows.append(@wrap_line(line, width))
  }

  rows.truncate(count + 1)
  rows
}

// Returns the row that's `count` above the one that has `offset`, or else the first row.
pub fn Page.row_above(self, offset: Size, count: Size, width: Size) -> Row {
  var line = @line_at(offset), rows = @wrap_line(line, width)
  var index = rows.partition_point(row => row.start <= offset) - 1 - count
  while index < 0 and line > 0 {
    line -= 1
    rows = @wrap_line(line, width)
    index += rows.size
  }

  rows[max(index, 0)]
}

pub fn Page.row_at(self, offset: Size, width: Size) -> Row { @row_above(offset, 0, width) }

pub fn Page.column_of(self, row: Row, offset: Size) -> Size {
  tui.display_width(@text[row.start..offset])
}

// Returns the last position in the row that isn't to the right of `column`. The end of a row that's
// continued doesn't count, since it's the start of the next.
pub fn Page.offset_at(self, row: Row, column: Size) -> Size {
  var offset = row.start
  for grapheme in unicode.graphemes(@text[row.start..row.end]) {
    next = offset + grapheme.size
    if @column_of(row, next) > column or next == row.end < @line_end(row.line) { break }
    offset = next
  }

  offset
}
