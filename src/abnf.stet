// Reads the right-hand side of a rule, in the notation of RFC 5234 and RFC 7405.
import scan { Scanner }

pub type Expression =
  | name(Text)
  // A description in angle brackets, which only a person can apply.
  | prose(Text)
  // This is boxed so that it doesn't make every expression larger.
  | citation(Box<Citation>)
  | literal(Text, Case)
  | range(u32, u32)
  | sequence(List<Expression>)
  | choice(List<Expression>)
  | repeat(Expression, Times)

// Prose such as <host, see [URI], Section 3.2.2>. `words` is all that's between its brackets.
pub data Citation { name: Text, label: Text, words: Text }

// A number that's lower for each part than for the whole, which shows that a walk over it ends.
pub spec fn weight(expression: Expression) -> Int {
  claim result >= 0

  match expression {
    :sequence(parts) | :choice(parts) => 1 + parts.sum(part => weight(part))
    :repeat(part, _) => 1 + weight(part)
    else => 0
  }
}

// Whether it refers to any rule.
pub spec fn has_name(expression: Expression) -> Bool {
  match expression {
    :name(_) | :citation(_) => true
    :sequence(parts) | :choice(parts) => parts.any(part => has_name(part))
    :repeat(part, _) => has_name(part)
    else => false
  }
}

// Returns the names that it refers to, as they're written.
pub fn names(expression: Expression) -> List<Text> {
  match expression {
    :name(name) => [name]
    :sequence(parts) | :choice(parts) => parts.flat_map(part => names(part))
    :repeat(part, _) => names(part)
    else => []
  }
}

pub fn citations(expression: Expression) -> List<Citation> {
  match expression {
    :citation(citation) => [citation.value]
    :sequence(parts) | :choice(parts) => parts.flat_map(part => citations(part))
    :repeat(part, _) => citations(part)
    else => []
  }
}

pub type Case = any_case | exact_case

// `most` is none if there's no limit.
pub data Times { least: Size, most: Size? }

pub fn Times.has_room_after(self, done: Size) -> Bool {
  if @most is some(most) { done < most } else { true }
}

// `offset` counts bytes in the text that was parsed.
pub data SyntaxError { offset: Size, message: Text }

const digits = ascii_set("0123456789")
const alphanumerics = ascii_set_where(c => c.is_letter() or c.is_digit())
const name_characters = ascii_set_where(c => c.is_letter() or c.is_digit() or c == '-')
const element_starts = ascii_set_where(c => c.is_letter() or c.is_digit() or `*(["%<`.has(c))
const printable = ascii_set_where(c => c is ' '..='~')

// Returns the rule name that the text starts with, which is empty if there's none.
pub fn leading_name(text: Str) -> Str {
  if text.get(0) is some(first) and first.is_letter() {
    text[..text.skip(0, name_characters)]
  } else {
    ""
  }
}

// Names that differ only in case are the same name.
pub fn key(name: Str) -> Text { name.lower_ascii() }

pub fn parse(text: Str) -> Expression fails SyntaxError {
  var input = scan.new(text, scan.Comments { line: ";" })
  expression = alternation(edit input) catch TooDeep {} {
    fail error(input, "the brackets are nested too deeply")
  }

  if input.skip_to_token() is not none { fail unexpected(input) }
  expression
}

fn error(input: Scanner, message: Str) -> SyntaxError {
  SyntaxError { offset: input.offset(), message }
}

fn unexpected(input: Scanner) -> SyntaxError {
  error(input, match input.peek() {
    none => "the rule ends too soon"
    some('|') => "alternatives are separated by /, and not by |"
    some('\'') => "text goes in double quotes"
    some(char) => "{char} can't come here"
  })
}

fn alternation(edit input: Scanner) -> Expression {
  max_depth 200  // This keeps every walk over an Expression well within the stack.
  claim if succeeds { input.remaining() < old input.remaining() }

  var options: List<Expression> = [concatenation(edit input)]
  while input.eat_token("/") {
    decreases input.remaining()

    options.push(concatenation(edit input))
  }

  if options.size == 1 { options.remove(0) } else { :choice(options) }
}

fn concatenation(edit input: Scanner) -> Expression {
  claim if succeeds { input.remaining() < old input.remaining() }

  var parts = List<Expression>()
  while input.skip_to_token() is some(next) and element_starts.has(next) {
    decreases input.remaining()

    parts.push(repetition(edit input))
  }

  if parts.is_empty() { fail unexpected(input) }
  if parts.size == 1 { parts.remove(0) } else { :sequence(parts) }
}

fn repetition(edit input: Scanner) -> Expression {
  claim if succeeds { input.remaining() < old input.remaining() }

  least = count(edit input)
  times = if input.eat("*") {
    Times { least: least else 0, most: count(edit input) }
  } else {
    Times { least: least else return element(edit input), most: least }
  }

  if times.most is some(most) and most < times.least {
    fail error(input, "the least count is above the most")
  }

  part = element(edit input)

  // RFC 3986 and others spell the empty text as 0<anything>.
  if part is :prose(_) | :citation(_) and times.most == 0 { return :sequence([]) }
  :repeat(part, times)
}

fn count(edit input: Scanner) -> Size? {
  written = input.eat_while(digits)
  if written.is_empty() { return none }
  if written.to_int() is some(number) and Size.of(number) is some(size) { return size }
  fail error(input, "the count is too large")
}

fn element(edit input: Scanner) -> Expression {
  claim if succeeds { input.remaining() < old input.remaining() }

  if input.eat("(") { return group(edit input, ")") }
  if input.eat("[") {
    return :repeat(group(edit input, "]"), Times { least: 0, most: 1 })
  }

  if input.eat("<") { return prose(enclosed(edit input, '>')) }
  if input.eat("\"") or input.eat("%i\"") or input.eat("%I\"") {
    return literal(edit input, :any_case)
  }

  if input.eat("%s\"") or input.eat("%S\"") { return literal(edit input, :exact_case) }
  if input.eat("%") { return values(edit input) }
  if leading_name(input.rest).is_empty() {
    fail error(input, "a count goes right before what it repeats")
  }

  :name(input.eat_while(name_characters))
}

fn group(edit input: Scanner, closing: Str) -> Expression {
  claim if succeeds { input.remaining() < old input.remaining() }

  inner = alternation(edit input)
  if input.eat_token(closing) { return inner }
  fail if input.is_at_end() { error(input, "a {closing} is missing") } else { unexpected(input) }
}

fn enclosed(edit input: Scanner, closing: Char) -> Text {
  text: Text = input.eat_chars_while(char => char != closing and char != '\n')
  if not input.eat("{closing}") { fail error(input, "a closing {closing} is missing") }
  text
}

fn prose(words: Str) -> Expression {
  name = leading_name(words)
  rest = words[name.size..].strip_prefix(", see [") else return :prose(words)
  (label, after) = rest.cut(']')
  if name.is_empty() or after is none { return :prose(words) }
  :citation(Box.of(Citation { name, label, words }))
}

fn literal(edit input: Scanner, case: Case) -> Expression {
  text = enclosed(edit input, '"')
  if text.skip(0, printable) < text.size {
    fail error(input, "quotes can only hold printable ASCII, so use %x for other characters")
  }

  :literal(text, case)
}

// Reads what follows a %, such as x41, x41-5A or d13.10.
fn values(edit input: Scanner) -> Expression {
  radix = match input.next()?.lower_ascii() {
    some('b') => 2
    some('d') => 10
    some('x') => 16
    else => fail error(input, "% has to be followed by b, d or x, or by s or i and a quote")
  }

  first = value(edit input, radix)
  if input.eat("-") {
    last = value(edit input, radix)
    if last < first { fail error(input, "the range ends below its start") }
    return :range(first, last)
  }

  var parts: List<Expression> = [:range(first, first)]
  while input.eat(".") {
    next = value(edit input, radix)
    parts.push(:range(next, next))
  }

  if parts.size == 1 { parts.remove(0) } else { :sequence(parts) }
}

fn value(edit input: Scanner, radix: Int) -> u32 {
  if input.eat_while(alphanumerics).parse_digits(radix) is some(number)
      and u32.of(number) is some(code) {
    return code
  }

  fail error(input, "expected a number in base {radix}, of at most 32 bits")
}
