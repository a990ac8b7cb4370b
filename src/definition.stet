// Splits a block of grammar into definitions, such as `name = ...` and `name =/ ...`.
import scan
import ./abnf { Citation, Expression }
import ./draft { Block, Line, Place, Problem }

pub data Definition {
  name: Text,
  place: Place,
  // As it's written, with its comments but without its indentation.
  text: Text,
  body: Body,
}

pub type Body = readable(Reading) | unreadable(Problem)

// An addition has =/ in place of =. `sign` is where that starts in the definition's text.
pub data Reading { is_addition: Bool, sign: Size, expression: Expression }

pub fn Definition.is_addition(self) -> Bool { @body is :readable(reading) and reading.is_addition }

pub fn Definition.used_names(self) -> List<Text> {
  if @body is :readable(reading) { abnf.names(reading.expression) } else { [] }
}

pub fn Definition.citations(self) -> List<Citation> {
  if @body is :readable(reading) { abnf.citations(reading.expression) } else { [] }
}

// Returns the block's definitions, and a problem for each line that's part of none.
pub fn read_all(block: Block) -> (List<Definition>, List<Problem>) {
  var groups = List<List<Line>>(), problems = List<Problem>()
  for line in block.lines {
    text = line.text.trim_start()
    name = abnf.leading_name(text)
    is_indented = groups.last() is some(group) and continues(group[0], line)
    if text.is_empty() or (text.starts_with(";") and not is_indented) { continue }

    // No = can follow a name inside a rule, so that starts a new one however it's indented.
    if starts_definition(text) or (not name.is_empty() and not is_indented) {
      groups.push([line])
    } else if groups.is_empty() {
      problems.push(Problem { place: line.start, message: "A rule has to start with its name." })
    } else {
      groups[groups.size - 1].push(line)
    }
  }

  (groups.map(group => read(group)), problems)
}

// Returns the first line that isn't blank or a comment, and neither starts a definition nor
// continues one.
pub fn first_stray_line(block: Block) -> Size? {
  var start: read Line? = none
  for line in block.lines {
    text = line.text.trim_start()
    if text.is_empty() or text.starts_with(";") { continue }
    if starts_definition(text) {
      start = line
    } else if not (start is some(first) and continues(first, line)) {
      return line.start.line
    }
  }

  none
}

fn starts_definition(text: Str) -> Bool {
  name = abnf.leading_name(text)
  not name.is_empty() and text[name.size..].trim_start().starts_with("=")
}

fn continues(first: Line, line: Line) -> Bool {
  draft.indentation(line.text) > draft.indentation(first.text)
}

fn read(group: [Line]) -> Definition {
  indent = draft.indentation(group[0].text)
  lines = group.map(line => {
    skipped = min(indent, draft.indentation(line.text))
    Line { start: line.start.moved_by(skipped), text: line.text[skipped..].trim_end() }
  })

  name = abnf.leading_name(lines[0].text)
  text = lines.map(line => line.text).join("\n")
  body: Body = if lines[1..].first_where(line => not continues(lines[0], line)) is some(stray) {
    :unreadable(Problem { place: stray.start, message: "Indent this line to continue `{name}`." })
  } else {
    Body.readable(read_body(text, name.size)) catch e {
      :unreadable(Problem {
        place: place_of(lines, e.offset),
        message: "In `{name}`, {e.message}.",
      })
    }
  }

  Definition { name, place: lines[0].start, text, body }
}

fn read_body(text: Str, name_size: Size) -> Reading fails abnf.SyntaxError {
  var input = scan.new(text[name_size..], scan.Comments { line: ";" })
  _ = input.skip_to_token()
  sign = name_size + input.offset()
  is_addition = input.eat("=/")
  if not is_addition and not input.eat("=") {
    fail abnf.SyntaxError { offset: sign, message: "an = has to follow the name" }
  }

  expression = abnf.parse(input.rest) catch e {
    fail abnf.SyntaxError { ..e, offset: name_size + input.offset() + e.offset }
  }

  Reading { is_addition, sign, expression }
}

// `offset` is in the text that joins these lines.
fn place_of(lines: [Line], offset: Size) -> Place {
  var rest = offset
  for line in lines {
    if rest <= line.text.size { return line.start.moved_by(rest) }
    rest -= line.text.size + 1
  }

  panic("the offset is inside the text")
}
