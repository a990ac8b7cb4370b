import ./core_rules
import ./drafts { fenced, grammar_of, symbols }
import ./library { Key }
import ./model { Letter, Name, Pattern }

fn checked(rules: Str, label: Str, message: Str) -> Report {
  Report.new(fenced(label, message) + fenced("abnf", rules))
}

fn said(rules: Str, label: Str, message: Str) -> Text { summary(checked(rules, label, message), 0) }

fn next(rules: Str, message: Str) -> Text {
  report = checked(rules, "valid a escaped", message)
  :answered(:stops(stop)) = report.progress[0] else panic("it doesn't stop")
  could_come_next(report.outline.grammar, stop)
}

test "each verdict has a sentence" {
  rule = "a = 2DIGIT"
  expect said(rule, "valid a", "12") == "It's valid, as labeled: all of it matches `a`."
  expect said(rule, "invalid a", "12") == "It's labeled invalid, but all of it matches `a`."
  expect said(rule, "valid a", "1x") == "It's labeled valid, but it stops matching `a` at \"x\"."
  expect said(rule, "invalid a", "1") == "It's invalid, as labeled: it ends before `a` is complete."
  expect said("a = b b <c>", "valid a", "")
    == "It relies on `b`, which isn't defined, and on `<c>`, which is prose."
  expect said(rule, "valid", "") == "A rule's name has to follow `valid`."
}

test "a symbol that's hard to see is named" {
  expect said("a = DIGIT", "valid a", "1 ").ends_with("at SP.")
  expect said("a = DIGIT", "valid a", "1\n").ends_with("at LF.")
  expect said("a = DIGIT", "valid a", "é").ends_with(`at "é" (%xE9).`)
  expect said("a = DIGIT", "valid a bytes", "é").ends_with("at %xC3.")
}

test "what could come next is written as ABNF, with its rule" {
  expect next("a = 1*DIGIT [\".\" / b]\nb = %x41-46 / %x00", "1x")
    == `DIGIT / "." in a, or %x41-46 / %x00 in b, or the end of the example`
  expect next(`a = "POST" / "PUT" / %s"Patch" SP`, "Px") == `"OST" / "UT" / %s"atch" in a`
  expect next("a = CRLF", `\n`) == "CRLF in a" and next("a = CRLF", `\r`) == "LF in a"
  expect next("a = LWSP", `\r `) == "LF in a"
  expect next("a = LWSP", `\r\n\r`) == `" " / HTAB in a`
  expect next(`a = "a" %s"b" / %s"c" %x30-39 / %s"d" SP`, "") == `"a" / %s"c" / %s"d" in a`
  expect next("a = a", "") == "nothing, since the rule's recursion has no way out"
}

test "a stop has a place in the draft" {
  expect stop_place(checked("a = *(ALPHA / CRLF)", "valid a crlf", "ab\nc1"), 0)
    == Place { line: 2, offset: 1 }
}

test "a reading is followed into a recursion that has no way out, so that its rule is named" {
  rules = "a = \"x\" list / \"y\"\nlist = \"z\" list"
  expect said(rules, "valid a", "xzz") == "It's labeled valid, but it ends before `a` is complete."
  expect next(rules, "xzz") == `"z" in list`
}

fn letters(text: Str) -> List<Letter> {
  text.bytes.map(
    byte => Letter.all.first_where(letter => letter.text[0] == byte) else panic("it's no letter")
  )
}

// Reads one of the things that could come next, as a user would.
fn read_term(term: Str) -> Pattern {
  if term == "DIGIT" { return :exact([:seven]) }
  if term == "ALPHA" { return :range(:capital_x, :y) }
  if term.starts_with("%s\"") {
    return :exact(letters(term[3..term.size - 1]).first_items(3))
  }

  if term.starts_with("\"") {
    return :quoted(letters(term[1..term.size - 1]).first_items(3))
  }

  ends = term.trim_prefix("%x")
    .split('-')
    .list()
    .flat_map(code => letters("{Char(u8(code.parse_digits(16) else 0))}"))
  :range(ends[0], ends[1])
}

test "the words offer just what a plain model says could come next, each in its own rule" (
  rules: model.Rules,
) {
  grammar = grammar_of(model.write_rules(rules))
  starts = Name.all.map(name => model.short_starts(rules, name))
  matching = model.short_matches(rules, :r0)
  for text in model.short_texts().keys().filter(each => each.size < model.longest) {
    outcome = earley.recognize(
      grammar.nodes,
      grammar.roots[Key.own("r0")],
      symbols(text + "!"),
      10_000_000,
    ).0
    :stopped(stop) = outcome else panic("no rule takes a !")
    if stop.at < text.size { continue }

    words = could_come_next(grammar, stop)
    groups = words.split_text(", or ").list()
    expect groups.has("the end of the example") == matching.has(text)
    for name in Name.all {
      terms = groups
        .filter_map(group => group.strip_suffix(" in {name}"))
        .flat_map(each => each.split_text(" / ").list())
      offered = terms.flat_map(term => model.texts_of(read_term(term)).keys())
      for word in offered {
        expect starts[Int(name)].has((text + word).first_bytes(model.longest))
      }

      for letter in Letter.all {
        expect starts[Int(name)].has(text + letter.text)
          == offered.any(word => word.starts_with(letter.text))
      }
    }
  }
}

// Whether a reading of the rule `a` takes all of the message.
fn takes_all(grammar: Grammar, message: [u32]) -> Bool {
  match earley.recognize(grammar.nodes, grammar.roots[Key.own("a")], message, 10_000).0 {
    :stopped(stop) => stop.at == message.size
    :matched => true
    :out_of_steps => panic("the rule is small")
  }
}

// The model has only letters and a digit. Here the words are read as ABNF by the program itself.
test "what's offered for any core rule or code is what the rule takes next" {
  element = each(
    core_rules.all.map((_, core) => core.name)
      + ["%x09.0A.0D.20.22.7F", "%x20.21.22", "%x7E.7F.80", `"!" SP`]
  )
  grammar = grammar_of("a = {element}")
  for typed in ["", "\r", "\r\n", "\r\n ", "\t", "\t\n", "\t\n\r", "\t\n\r ", " ", " !", "!", "~"] {
    start = symbols(typed)
    if not takes_all(grammar, start) { continue }
    :stopped(stop) = earley.recognize(
      grammar.nodes,
      grammar.roots[Key.own("a")],
      start + [0x100],
      10_000,
    ).0 else panic("nothing takes that code")
    terms = could_come_next(grammar, stop).cut_text(" in a")
    offered = grammar_of("a = {if terms.1 is none { `""` } else { terms.0 }}")
    for code in 0..=0xff {
      expect takes_all(offered, [u32(code)]) == takes_all(grammar, start + [u32(code)])
    }
  }
}
