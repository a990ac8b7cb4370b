// Writes a rule in any of the ways that RFC 5234 allows, for tests that read it back.
import ./abnf { Case, Expression, Times }

// An expression that can be written down. Its numbers pick from the lists below.
pub type Form =
  | name(u8)
  | prose(u8)
  | literal(u8, Case)
  | range(u32, u32)
  | codes(u32, u32, List<u32>)
  | sequence(Form, Form, List<Form>)
  | choice(Form, Form, List<Form>)
  | repeat(Form, u8, u8?)

pub const names = ["a", "b-2", "Rule", "x41", "DIGIT"]

// These hold what would mean something else outside quotes.
const texts = ["", "x", "GET", " ", "a;b", "a = b", "=/", "(/]", "%x41", "\\", "<", "```"]

const gaps = [" ", "  ", "\t", "\n ", "\n\t", " \n\n   ", " ; a = \"b\n  ", "\n ; é =/ (\n; x\n "]

fn picked(list: [Str], pick: u8) -> Str { list[pick % list.size] }

pub fn meaning(form: Form) -> Expression {
  match form {
    :name(pick) => :name(picked(names, pick))
    :prose(pick) => :prose(picked(texts, pick))
    :literal(pick, case) => :literal(picked(texts, pick), case)
    :range(one, other) => :range(min(one, other), max(one, other))
    :codes(first, second, rest) =>
      :sequence(([first, second] + rest).map(code => :range(code, code)))
    :sequence(first, second, rest) => :sequence(([first, second] + rest).map(meaning))
    :choice(first, second, rest) => :choice(([first, second] + rest).map(meaning))
    :repeat(:prose(_), 0, some(0)) => :sequence([])
    :repeat(part, least, extra) =>
      :repeat(meaning(part), Times { least, most: extra.map(more => Size(Int(least) + more)) })
  }
}

// Makes each choice that doesn't change the meaning, by going round its `picks`.
pub data Writer { picks: List<u8>, used: Size = 0 }

pub fn Writer.one_of(edit self, options: [Str]) -> Text {
  @used += 1
  picked(options, if @picks.is_empty() { 0 } else { @picks[@used % @picks.size] })
}

fn Writer.gap(edit self) -> Text { @one_of(gaps) }

fn Writer.gap_or_none(edit self) -> Text { @one_of(["", @gap()]) }

// `sign` is = or =/.
pub fn Writer.definition(edit self, name: Str, sign: Str, form: Form) -> Text {
  start = name + @gap_or_none() + sign + @gap_or_none()
  start + @alternation(form) + @one_of(["", " ", " ; = last", "\n  ; below"])
}

fn Writer.alternation(edit self, form: Form) -> Text {
  :choice(first, second, rest) = form else return @concatenation(form)
  var text = @concatenation(first)
  for option in [second] + rest {
    text.add(@gap_or_none() + "/" + @gap_or_none() + @concatenation(option))
  }

  text
}

fn Writer.concatenation(edit self, form: Form) -> Text {
  :sequence(first, second, rest) = form else return @repetition(form)
  var text = @repetition(first)
  for part in [second] + rest { text.add(@gap() + @repetition(part)) }
  text
}

fn Writer.repetition(edit self, form: Form) -> Text {
  :repeat(part, least, extra) = form else return @element(form)
  if least == 0 and extra == 1 and @one_of(["[", "*1"]) == "[" { return @bracketed("[", part, "]") }
  low = if least == 0 { @one_of(["", "0"]) } else { "{least}" }
  count = match extra {
    none => "{low}*"
    some(0) => @one_of(["{least}", "{low}*{least}"])
    some(more) => "{low}*{Int(least) + more}"
  }

  count + @element(part)
}

fn Writer.element(edit self, form: Form) -> Text {
  text = match form {
    :name(pick) => copy picked(names, pick)
    :prose(pick) => "<{picked(texts, pick)}>"
    :literal(pick, :any_case) => "{@one_of(["", "%i", "%I"])}\"{picked(texts, pick)}\""
    :literal(pick, :exact_case) => "{@one_of(["%s", "%S"])}\"{picked(texts, pick)}\""
    :range(one, other) if one == other => @numbers([one], "")
    :range(one, other) => @numbers([min(one, other), max(one, other)], "-")
    :codes(first, second, rest) => @numbers([first, second] + rest, ".")
    :sequence(..) | :choice(..) | :repeat(..) => @bracketed("(", form, ")")
  }

  @one_of([text, text, "({text})"])
}

fn Writer.bracketed(edit self, opening: Str, form: Form, closing: Str) -> Text {
  opening + @gap_or_none() + @alternation(form) + @gap_or_none() + closing
}

fn Writer.numbers(edit self, codes: [u32], separator: Str) -> Text {
  base = @one_of(["x", "d", "b"])
  radix = if base == "x" { 16 } else if base == "d" { 10 } else { 2 }
  text = "%{base}{codes.map(code => code.to_radix(radix, 2)).join(separator)}"
  @one_of([text, text.upper_ascii()])
}

// Puts definitions in blocks of every shape, among prose and other code that looks like rules.
pub fn Writer.draft(edit self, definitions: [Text]) -> Text {
  var text = "", at = 0
  while at < definitions.size {
    together = definitions[at..].first_items(@one_of([".", "..", "..."]).size)
    at += together.size
    margin = @one_of(["", "  ", "\t"])

    // A line that's further in than the rule above it continues that rule, unless its = says not.
    body = together.map(each => {
      has_sign = each.cut('\n').0.cut(';').0.has('=')
      indented(each, margin + if has_sign { @one_of(["", "   "]) } else { "" })
    })

    fence = @one_of(["```", "~~~", "````"])
    block =
      "{fence}{@one_of(["abnf", "ABNF", " abnf"])}\n{body.join(@one_of(["\n", "\n\n"]))}\n{fence}"
    text.add(@one_of([
      "",
      "a = prose\n\n",
      "```c\na = code\n```\n",
      "> ```abnf\n> a = quoted\n> ```\n",
    ]))
    text.add(indented(block, @one_of(["", "   "])) + "\n")
  }

  text.replace("\n", @one_of(["\n", "\r\n"]))
}

fn indented(text: Str, indent: Str) -> Text { indent + text.replace("\n", "\n{indent}") }
