// Finds the fenced blocks in a draft, which is written in Markdown. Lines are counted from 0.

// A position in the draft. `offset` counts bytes from the start of the line.
pub data Place { line: Size, offset: Size }

// Something to mend in the draft. An error stops the export, and a warning doesn't.
pub data Problem { place: Place, message: Text, severity: Severity = :error }
pub type Severity = error | warning

// A line of a block. `start` is where `text` begins, after the fence's indentation. `screen_column`
// is how far in its first word is, with the screen's tab stops.
pub data Line { start: Place, text: Text, screen_column: Size }

// The blocks that a reader of the draft sees, and the problems in the prose between them. A
// quotation is prose, so its fences make no blocks, and are only listed in `quoted`.
pub data Draft { blocks: List<Block>, quoted: List<(Place, Fence)>, problems: List<Problem> }

pub data Block { fence: Fence, first_line: Size, lines: List<Line>, is_closed: Bool }

// `marks` is the run of backticks or tildes, and `words` is what follows it. What's before it takes
// `indent` bytes, and Markdown takes that for `markdown_column` spaces.
pub data Fence { indent: Size, markdown_column: Size, marks: Text, words: List<Text> }

pub fn Place.moved_by(self, bytes: Size) -> Place { Place { ..self, offset: @offset + bytes } }

pub fn Block.start(self) -> Place { Place { line: @first_line, offset: @fence.indent } }

pub fn Block.last_line(self) -> Size {
  @first_line + @lines.size + if @is_closed { 1 } else { 0 }
}

// The first word after the fence, in lower case.
pub fn Fence.kind(self) -> Text {
  if @words.first() is some(word) { word.lower_ascii() } else { "" }
}

pub fn Block.kind(self) -> Text { @fence.kind() }

pub fn Block.problem(self) -> Problem? {
  if @is_closed { return none }
  Problem { place: @start(), message: "This block needs a closing {@fence.marks}." }
}

pub fn indentation(line: Str) -> Size { line.size - line.trim_start().size }

// Unlike `Str.lines`, this keeps a last line that's empty, as the editor does.
pub fn split_lines(text: Str) -> List<Str> { text.split('\n').map(line => line.trim_suffix("\r")) }

// The columns between tab stops. Fences go by Markdown's, and rules by the screen's.
const markdown_tab = 4
const screen_tab = 8

fn column_after(column: Size, byte: u8, tab: Size) -> Size {
  if byte == '\t' { (column / tab + 1) * tab } else { column + 1 }
}

fn width(margin: Str, tab: Size) -> Size {
  var column: Size = 0
  for byte in margin.bytes { column = column_after(column, byte, tab) }
  column
}

// Returns how many bytes of the line's indentation fit in this many columns.
fn indentation_within(line: Str, columns: Size) -> Size {
  var column: Size = 0
  for at, byte in line.bytes {
    column = column_after(column, byte, markdown_tab)
    if byte is not ' ' | '\t' or column > columns { return at }
  }

  line.size
}

// If the text starts with a quotation's > or a list's marker, such as - or 10., returns its size.
fn marker_size(text: Str) -> Size? {
  if text.starts_with(">") { return 1 }
  digits = text.bytes.find_where(byte => not byte.is_digit()) else text.size
  signs = if digits == 0 { "-*+" } else { ".)" }
  [sign, ' ' | '\t', ..] = text.bytes[digits..] else return none
  if signs.bytes.has(sign) { digits + 1 } else { none }
}

// Returns where a line of prose starts, after its indentation and any markers.
fn content_start(line: Str) -> Size {
  var start = indentation(line)
  while marker_size(line[start..]) is some(size) {
    start += size + indentation(line[start + size..])
  }

  start
}

fn read_fence(line: Str, indent: Size) -> Fence? {
  text = line[indent..]
  if not (text.starts_with("```") or text.starts_with("~~~")) { return none }
  size = text.bytes.find_where(byte => byte != text[0]) else text.size

  // More backticks on the line make it inline code.
  if text[0] == '`' and text[size..].has('`') { return none }
  Fence {
    indent,
    markdown_column: width(line[..indent], markdown_tab),
    marks: text[..size],
    words: text[size..].words().map(word => copy word),
  }
}

// Returns the line's fence, if it ends this one's block. One that's shorter or further in is part
// of the block, except that Markdown lets any fence have three spaces.
fn Fence.ending(self, line: Str) -> Fence? {
  other = try read_fence(line, indentation(line))
  if other.marks.starts_with(@marks) and other.markdown_column <= max(@markdown_column, 3) {
    other
  } else {
    none
  }
}

fn Fence.line_inside(self, number: Size, line: Str) -> Line {
  offset = indentation_within(line, @markdown_column)

  // Markdown removes up to that many spaces from each line, so a line with fewer is level with one
  // that has them all. The two measures can be compared, since they agree on the width of a space.
  screen_column = max(width(line[..indentation(line)], screen_tab), @markdown_column)
  Line { start: Place { line: number, offset }, text: line[offset..], screen_column }
}

// A block that's still being typed mustn't swallow the rest of the draft. So if the next fence
// opens another block, or there's none, this one is unclosed and ends at its first blank line.
fn read_block(lines: [Str], first_line: Size, take fence: Fence) -> Block {
  rest = lines[first_line + 1..]
  next = rest.find_where(line => fence.ending(line) is not none)
  is_closed = next is some(at) and fence.ending(rest[at]) is some(other) and other.words.is_empty()

  var body = List<Line>()
  for index, line in rest[..next else rest.size] {
    if not is_closed and line.is_blank() { break }
    body.push(fence.line_inside(first_line + 1 + index, line))
  }

  Block { fence, first_line, lines: body, is_closed }
}

pub fn read(text: Str) -> Draft {
  lines = split_lines(text)
  var found = Draft { blocks: [], quoted: [], problems: [] }, at = 0
  while at < lines.size {
    start = content_start(lines[at])
    place = Place { line: at, offset: start }
    if lines[at][..start].has('>') {
      if read_fence(lines[at], start) is some(fence) { found.quoted.push((place, fence)) }
    } else if read_fence(lines[at], start) is some(fence) {
      block = read_block(lines, at, fence)
      at = block.last_line()
      found.blocks.push(block)
    } else if lines[at][start..].starts_with("<!--") {
      // Like a block, a comment that's still being typed doesn't swallow the rest of the draft.
      if lines[at..].find_where(line => line.contains("-->")) is some(end) {
        at += end
      } else {
        found.problems.push(Problem { place, message: "This comment needs a closing -->." })
      }
    }

    at += 1
  }

  found
}

// Returns a file of bare ABNF as one block of rules.
pub fn bare_rules(text: Str) -> Block {
  fence = Fence { indent: 0, markdown_column: 0, marks: "", words: ["abnf"] }
  var lines = List<Line>()
  for number, line in split_lines(text) { lines.push(fence.line_inside(number, line)) }
  Block { fence, first_line: 0, lines, is_closed: true }
}
