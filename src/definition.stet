// Splits a block of grammar into definitions, such as `name = ...` and `name =/ ...`.
import scan
import ./abnf { Citation, Expression }
import ./draft { Block, Line, Place, Problem }

pub data Definition {
  name: Text,
  place: Place,
  // As it's written, with its comments but without its indentation.
  text: Text,
  body: Body,
}

pub type Body = readable(Reading) | unreadable(Problem)

// An addition has =/ in place of =. `sign` is where that starts in the definition's text.
pub data Reading { is_addition: Bool, sign: Size, expression: Expression }

pub fn Definition.is_addition(self) -> Bool { @body is :readable(reading) and reading.is_addition }

pub fn Definition.used_names(self) -> List<Text> {
  if @body is :readable(reading) { abnf.names(reading.expression) } else { [] }
}

pub fn Definition.citations(self) -> List<Citation> {
  if @body is :readable(reading) { abnf.citations(reading.expression) } else { [] }
}

// Returns the block's definitions, and a problem for each line that's part of none.
pub fn read_all(block: Block) -> (List<Definition>, List<Problem>) {
  var groups = List<List<Line>>(), problems = List<Problem>()
  for line in block.lines {
    text = line.text.trim_start()
    name = abnf.leading_name(text)
    is_indented = groups.last() is some(group) and continues(group[0], line)
    if text.is_empty() or (text.starts_with(";") and not is_indented) { continue }

    // No = can follow a name inside a rule, so that starts a new one however it's indented.
    if starts_definition(text) or (not name.is_empty() and not is_indented) {
      groups.push([line])
    } else if groups.is_empty() {
      problems.push(Problem { place: line.start, message: "A rule has to start with its name." })
    } else {
      groups[groups.size - 1].push(line)
    }
  }

  (groups.map(group => read(group)), problems)
}

// Returns the first line that isn't blank or a comment, and neither starts a definition nor
// continues one.
pub fn first_stray_line(block: Block) -> Size? {
  var start: read Line? = none
  for line in block.lines {
    text = line.text.trim_start()
    if text.is_empty() or text.starts_with(";") { continue }
    if starts_definition(text) {
      start = line
    } else if not (start is some(first) and continues(first, line)) {
      return line.start.line
    }
  }

  none
}

fn starts_definition(text: Str) -> Bool {
  name = abnf.leading_name(text)
  not name.is_empty() and text[name.size..].trim_start().starts_with("=")
}

fn continues(first: Line, line: Line) -> Bool { line.column > first.column }

// A line of a definition's text is its `margin` and then its `words`, which are at `start`.
data Row { margin: Text, words: Text, start: Place }

// What a line's indentation adds to the first's is kept as it's written. If it can't be, because
// they mix tabs and spaces differently, it becomes spaces.
fn row_of(line: Line, first: Line) -> Row {
  indent = draft.indentation(line.text)
  added = line.text[..indent].strip_prefix(first.text[..draft.indentation(first.text)])
  margin: Text = if added is some(written) and not written.is_empty() {
    written
  } else {
    " ".repeat(max(line.column - first.column, 0))
  }

  Row { margin, words: line.text.trim(), start: line.start.moved_by(indent) }
}

fn read(group: [Line]) -> Definition {
  rows = group.map(line => row_of(line, group[0]))
  name = abnf.leading_name(rows[0].words)
  text = rows.map(row => row.margin + row.words).join("\n")
  body: Body = if group[1..].find_where(line => not continues(group[0], line)) is some(index) {
    stray = rows[index + 1]
    :unreadable(Problem { place: stray.start, message: "Indent this line to continue `{name}`." })
  } else {
    Body.readable(read_body(text, name.size)) catch e {
      :unreadable(Problem { place: place_of(rows, e.offset), message: "In `{name}`, {e.message}." })
    }
  }

  Definition { name, place: rows[0].start, text, body }
}

fn read_body(text: Str, name_size: Size) -> Reading fails abnf.SyntaxError {
  var input = scan.new(text[name_size..], scan.Comments { line: ";" })
  _ = input.skip_to_token()
  sign = name_size + input.offset()
  is_addition = input.eat("=/")
  if not is_addition and not input.eat("=") {
    fail abnf.SyntaxError { offset: sign, message: "an = has to follow the name" }
  }

  expression = abnf.parse(input.rest) catch e {
    fail abnf.SyntaxError { ..e, offset: name_size + input.offset() + e.offset }
  }

  Reading { is_addition, sign, expression }
}

// `offset` is in the text that joins these rows. One in a margin is taken for the start of the
// words.
fn place_of(rows: [Row], offset: Size) -> Place {
  var rest: Int = offset
  for row in rows {
    rest -= row.margin.size
    if rest <= row.words.size { return row.start.moved_by(max(rest, 0)) }
    rest -= row.words.size + 1
  }

  panic("the offset is inside the text")
}
