// Splits a block of grammar into definitions, such as `name = ...` and `name =/ ...`.
import scan
import ./abnf { Citation, Expression }
import ./draft { Block, Line, Place, Problem }

pub data Definition {
  name: Text,
  place: Place,
  // As it's written, with its comments but without its indentation.
  text: Text,
  body: Body,
}

pub type Body = readable(Reading) | unreadable(Problem)

// An addition has =/ in place of =. `sign` is where that starts in the definition's text.
pub data Reading { is_addition: Bool, sign: Size, expression: Expression }

pub fn Definition.is_addition(self) -> Bool { @body is :readable(reading) and reading.is_addition }

pub fn Definition.used_names(self) -> List<Text> {
  if @body is :readable(reading) { abnf.names(reading.expression) } else { [] }
}

pub fn Definition.citations(self) -> List<Citation> {
  if @body is :readable(reading) { abnf.citations(reading.expression) } else { [] }
}

// What a line of grammar is to the rule above it.
type Role =
  // A blank line, or a comment that isn't indented further than the rule.
  | spacing
  // A name and an =. No = can follow a name inside a rule, so this is one however it's indented.
  | start
  // Anything else that's indented further than the rule, even a comment.
  | continuation
  // The other two are stray lines. The draft makes the best of them, since it can point to any
  // mistake, but either damages a source. This one has a name, whose = may be on a later line.
  | bare_name
  | nameless

// `first` is the first line of the rule above, if there is one.
fn role_of(line: Line, first: read Line?) -> Role {
  text = line.text.trim_start()
  if text.is_empty() { return :spacing }
  if name_before_sign(text) is some(name) and not name.is_empty() { return :start }
  if first is some(above) and line.screen_column > above.screen_column { return :continuation }
  if text.starts_with(";") { return :spacing }
  if abnf.leading_name(text).is_empty() { :nameless } else { :bare_name }
}

// If the text has an = with no more than a name before it, returns that name, which may be empty.
pub fn name_before_sign(text: Str) -> Str? {
  name = abnf.leading_name(text)
  if text[name.size..].trim_start().starts_with("=") { name } else { none }
}

// The lines of one definition. `unindented` is the index of the first that's there only because it
// has no name to start another.
data Group { lines: List<Line>, unindented: Size? = none }

// Returns the block's definitions, and a problem for each line that's part of none.
pub fn read_all(block: Block) -> (List<Definition>, List<Problem>) {
  var groups = List<Group>(), problems = List<Problem>()
  for line in block.lines {
    match role_of(line, groups.last()?.lines[0]) {
      :spacing => {}
      :start | :bare_name => groups.push(Group { lines: [line] })
      :continuation => groups[groups.size - 1].lines.push(line)
      :nameless if groups.is_empty() =>
        problems.push(Problem { place: line.start, message: "A rule has to start with its name." })
      :nameless => {
        edit group = groups[groups.size - 1]
        if group.unindented is none { group.unindented = group.lines.size }
        group.lines.push(line)
      }
    }
  }

  (groups.map(group => read(group)), problems)
}

pub fn first_stray_line(block: Block) -> Size? {
  var first: read Line? = none
  for line in block.lines {
    match role_of(line, first) {
      :spacing | :continuation => {}
      :start => first = line
      :bare_name | :nameless => return line.start.line
    }
  }

  none
}

// A line of a definition's text is its `margin` and then its `words`, which are at `start`.
data Row { margin: Text, words: Text, start: Place }

// What a line's indentation adds to the first's is kept as it's written. If it can't be, because
// they mix tabs and spaces differently, it becomes spaces.
fn row_of(line: Line, first: Line) -> Row {
  indent = draft.indentation(line.text)
  added = line.text[..indent].strip_prefix(first.text[..draft.indentation(first.text)])
  margin: Text = if added is some(written) and not written.is_empty() {
    written
  } else {
    " ".repeat(max(line.screen_column - first.screen_column, 0))
  }

  Row { margin, words: line.text.trim(), start: line.start.moved_by(indent) }
}

fn read(group: Group) -> Definition {
  rows = group.lines.map(line => row_of(line, group.lines[0]))
  name = abnf.leading_name(rows[0].words)
  text = rows.map(row => row.margin + row.words).join("\n")
  body: Body = if group.unindented is some(index) {
    place = rows[index].start
    :unreadable(Problem { place, message: "Indent this line to continue `{name}`." })
  } else {
    Body.readable(read_body(text, name.size)) catch e {
      :unreadable(Problem { place: place_of(rows, e.offset), message: "In `{name}`, {e.message}." })
    }
  }

  Definition { name, place: rows[0].start, text, body }
}

fn read_body(text: Str, name_size: Size) -> Reading fails abnf.SyntaxError {
  var input = scan.new(text[name_size..], scan.Comments { line: ";" })
  _ = input.skip_to_token()
  sign = name_size + input.offset()
  is_addition = input.eat("=/")
  if not is_addition and not input.eat("=") {
    fail abnf.SyntaxError { offset: sign, message: "an = has to follow the name" }
  }

  expression = abnf.parse(input.rest) catch e {
    fail abnf.SyntaxError { ..e, offset: name_size + input.offset() + e.offset }
  }

  Reading { is_addition, sign, expression }
}

// `offset` is in the text that joins these rows. One in a margin is taken for the start of the
// words.
fn place_of(rows: [Row], offset: Size) -> Place {
  var rest: Int = offset
  for row in rows {
    rest -= row.margin.size
    if rest <= row.words.size { return row.start.moved_by(max(rest, 0)) }
    rest -= row.words.size + 1
  }

  panic("the offset is inside the text")
}
