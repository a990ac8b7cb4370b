import ./abnf { Expression }
import ./drafts { fenced, finished }
import ./model
import ./report { Verdict }
import ./spelling { Form, Writer }

pub fn exported(text: Str) -> Text { markdown(Report.new(text)) }

// Returns the rules in the export's last block.
pub fn appendix_rules(text: Str) -> Text {
  block = draft.read(exported(text)).blocks.last() else panic("there's no appendix")
  block.lines.map(line => line.text).join("\n")
}

test "the export has the prose, captioned examples and the appendix" {
  text = [
    "# Votes\n",
    fenced("abnf", `vote = "yes" CRLF ; the usual one`),
    fenced("valid vote crlf", "yes"),
    "\n",
    fenced("invalid vote crlf", "no"),
    fenced("valid ballot", "x"),
    fenced("abnf", "ballot = 1*vote seal\nVOTE =/ \"no\" CRLF"),
  ].join("")

  expect exported(text) == """
    # Votes
    ```abnf
    vote = "yes" CRLF ; the usual one
    ```

    Valid example of `vote`, in which each line ends with CR LF:

    ```
    yes
    ```

    Invalid example of `vote`, in which each line ends with CR LF. **Failing:** It's labeled invalid, but all of it matches `vote`.

    ```
    no
    ```

    Valid example of `ballot`. **Unchecked:** It relies on `seal`, which isn't defined.

    ```
    x
    ```
    ```abnf
    ballot = 1*vote seal
    VOTE =/ "no" CRLF
    ```

    ## Appendix: Collected grammar

    ```abnf
    vote = "yes" CRLF ; the usual one
         / "no" CRLF

    ballot = 1*vote seal
    ```

    These rules are defined in RFC 5234, Appendix B: CRLF.

    These rules aren't defined in this document: seal.

    """
}

test "a rule is listed once, even if it's quoted again, unused or only added to" {
  rules = "a =/ z\n  a = b\n       c\nA = b c\nunused = a\nd =/ a\nd =/ b"
  expect appendix_rules(fenced("abnf", rules))
    == "a = b\n     c\n  / z\n\nunused = a\n\nd =/ a\n  / b"
}

test "an error stops the export" {
  text = each(
    fenced("abnf", "a = b\na = c"),
    fenced("abnf", "a = ("),
    fenced("abnf", "= b"),
    "```abnf\na = b\n\nc = d",
  )
  expect exported(text) fails Problem { .. }
}

type RuleNumber = Int where 0 <= it <= 2

test "the appendix defines each rule once, and means what the draft means" (
  bases: [model.Pattern; 3],
  additions: List<(RuleNumber, model.Pattern, Bool)>,
) {
  var whole = model.Rules { own: bases, other: :absent, digit: :absent }
  var text = fenced("abnf", model.write_rules(whole)).repeat(2)
  for (number, pattern, comes_first) in additions.first_items(4) {
    block = fenced("abnf", "R{number} =/ {model.write(pattern)} ; more")
    text = if comes_first { block + text } else { text + block }
    whole.own[number] = :either(whole.own[number], pattern)
  }

  rules = appendix_rules(text)
  expect rules.count("=") == 3 and ["r0 =", "r1 =", "r2 ="].all(start => rules.count(start) == 1)

  matching = model.short_matches(whole, :r0)
  examples = model.short_texts().keys().filter(each => each.size <= 3).map(each => {
    fenced(if matching.has(each) { "valid r0" } else { "invalid r0" }, each)
  })

  report = finished(Report.new(fenced("abnf", rules) + examples.join("")))
  expected: Verdict = if model.is_unchecked(whole, :r0) { :unchecked } else { :passed }
  expect report.verdicts().all(verdict => verdict == expected)
}

// Returns what's between the slashes at the top of a rule.
fn alternatives(expression: Expression) -> List<Expression> {
  if expression is :choice(options) { options } else { [expression] }
}

type NameNumber = Int where 0 <= it < 5
type FormNumber = Int where 0 <= it < 3

// A name's definitions with = all have its first form, and those with =/ may repeat any.
data Mention { name: NameNumber, is_upper_case: Bool, addition: FormNumber? }

test "the appendix has each rule once, with all of its alternatives, however it was written" (
  forms: [[Form; 3]; 5],
  mentions: List<Mention>,
  picks: List<u8>,
) {
  var writer = Writer { picks }, definitions = List<Text>()
  var by_name = Map<NameNumber, List<FormNumber?>>()
  for mention in mentions.first_items(12) {
    name = spelling.names[mention.name]
    written_name = if mention.is_upper_case { name.upper_ascii() } else { copy name }
    sign = if mention.addition is none { "=" } else { "=/" }
    definitions.push(
      writer.definition(written_name, sign, forms[mention.name][mention.addition else 0])
    )
    by_name.get_or_insert(mention.name, []).push_unique(mention.addition)
  }

  text = appendix_rules(writer.draft(definitions))
  starts = text.lines().filter(line => draft.indentation(line) == 0 and not line.is_empty())
  expect starts.map(line => abnf.leading_name(line).lower_ascii())
    == by_name.map((name, _) => spelling.names[name].lower_ascii())

  book = rulebook.read(draft.read(fenced("abnf", text)).blocks)
  expect book.errors() == [] and book.rules.size == by_name.size
  for name, used in by_name {
    var parts = List<Expression>()
    for form in used.filter_map(each => each) {
      parts.push_unique(spelling.meaning(forms[name][form]))
    }

    if used.has(none) { parts.insert(0, spelling.meaning(forms[name][0])) }

    [only] =
      book.rules[spelling.names[name].lower_ascii()].definitions else panic("it's listed twice")
    :readable(reading) = only.body else panic("it can't be read")
    expect reading.is_addition == not used.has(none)
    expect alternatives(reading.expression) == parts.flat_map(alternatives)
  }
}

test "a rule that's commented out isn't in the appendix, and no example passes by it" {
  dropped = "<!-- Dropped\n" + fenced("abnf", "a =/ \"y\"\nsecret = \"z\"") + "-->\n"
  text = fenced("abnf", `a = "x"`) + dropped + fenced("valid a", "y")
  expect Report.new(text).verdicts() == [:failed]
  expect appendix_rules(text) == `a = "x"`
}

test "a comment with no end stops the export, since it would hide the appendix" {
  text = "<!-- To do\n" + fenced("valid DIGIT", "1")
  expect exported(text) fails Problem { place: draft.Place { line: 0, offset: 0 }, .. }
  expect Report.new(text).verdicts() == [:passed]
}

test "examples that start the items of a list are checked, and captioned in those items" {
  list = "- ```valid BIT\n  1\n  ```\n10. ```valid BIT\n    2\n    ```\n"
  expect Report.new(list).verdicts() == [:passed, :failed]
  expect exported(list).starts_with("""
    - Valid example of `BIT`:

      ```
      1
      ```

    10. Valid example of `BIT`. **Failing:** It's labeled valid, but it stops matching `BIT` at "2".

        ```
        2
        ```
    """)
}

test "the names in an addition to another document's rule are noted like any others" {
  text = fenced("abnf", `capability =/ "SIZE=" 1*DIGIT unit`)
  expect exported(text).ends_with("""
    These rules are defined in RFC 5234, Appendix B: DIGIT.

    These rules aren't defined in this document: capability, unit.

    """)
}

// Returns the names that the export lists after these words, in lower case.
fn noted(export: Str, words: Str) -> Set<Text> {
  rest = export.cut_text(words).1 else return Set()
  Set.of(rest.cut('.').0.split_text(", ").map(name => name.lower_ascii()))
}

fn names_in(form: Form) -> List<Text> {
  match form {
    :name(pick) => [spelling.names[pick % spelling.names.size].lower_ascii()]
    :sequence(first, second, rest) | :choice(first, second, rest) =>
      ([first, second] + rest).flat_map(names_in)
    :repeat(part, _, _) => names_in(part)
    else => []
  }
}

test "each name in the rules is defined there, or noted as a core rule or as undefined" (
  forms: [[Form; 3]; 5],
  mentions: List<Mention>,
) {
  var writer = Writer { picks: [] }, definitions = List<Text>()
  var heads = Set<Text>(), used = Set<Text>(), defined = Set<Text>()
  for mention in mentions.first_items(6) {
    name = spelling.names[mention.name].lower_ascii()
    form = forms[mention.name][mention.addition else 0]
    definitions.push(
      writer.definition(name, if mention.addition is none { "=" } else { "=/" }, form)
    )
    heads.add(name)
    used.extend(names_in(form))
    if mention.addition is none { defined.add(name) }
  }

  report = Report.new(writer.draft(definitions))
  text = markdown(report)
  (core, missing) = (Set.of<Text>(["digit"]), heads.union(used).difference(defined))
  expect noted(text, "Appendix B: ") == missing.intersection(core)
  expect noted(text, "in this document: ") == missing.difference(core)

  warned = report.outline.problems.filter_map(problem => problem.message.split('`').get(3))
  expect Set.of(warned.map(name => name.lower_ascii())) == used.difference(heads).difference(core)
}

test "a caption shows the backslash that an example stops at" {
  expect exported(fenced("valid DIGIT", "\\")).contains(`at "\\".`)
}

// Returns a sentence as Markdown shows it, where a backslash outside code escapes punctuation.
fn unescaped(sentence: Str) -> Text {
  var shown = "", is_code = false, is_escaped = false
  for char in sentence.chars {
    if char == '\\' and not is_code and not is_escaped {
      is_escaped = true
      continue
    }

    if char == '`' and not is_escaped { is_code = not is_code }
    shown.push_char(char)
    is_escaped = false
  }

  shown
}

test "a caption says what the editor says, whatever character it has to name" {
  char = Char(u8(each(0x20..0x7f)))
  text = each(
    fenced("valid CTL", "{char}"),
    fenced("valid a", "") + fenced("abnf", "a = <\"{if char == '>' { '<' } else { char }}\">"),
  )

  report = Report.new(text)
  expect unescaped(markdown(report).lines()[0]).ends_with(explain.summary(report, 0))
}

test "the sources are left out, and the prose around them stays apart" {
  (before, after) = (each("", "\n"), each("", "\n"))
  text = "One.\n{before}{fenced("sources", "[A] private/a.abnf").repeat(each(1, 2))}{after}Two."
  expect exported(text).starts_with("One.\n\nTwo.\n\n## Appendix")
}

test "sources are left out at either end of the draft, in a list and beside an example" {
  block = fenced("sources", "[A] private/a.abnf")
  expect exported(block + fenced("valid BIT", "1") + block.trim_end())
    .starts_with("\nValid example of `BIT`:\n\n```\n1\n```\n\n## Appendix")
  expect exported("One.\n1. ~~~sources\n   [A] private/a.abnf\n   ~~~\n   Two.")
    .starts_with("One.\n\n1.\n   Two.\n\n## Appendix")
}

test "a mistake among the sources stops the export" {
  text = each(fenced("sources", each("[A]", "[A] a\n[A] b")), "```sources\n[A] a\n\n[B] b")
  expect exported(text) fails Problem { .. }
}

test "a comment or a quotation is exported as it's written, even with sources inside" {
  block = fenced("sources", "[A] private/a.abnf")
  text = each("<!--\n{block}-->", "> " + block.trim_end().replace("\n", "\n> "))
  expect exported(text).starts_with("{text}\n\n## Appendix")
}
