import ./spelling { Form, Writer }

fn book(rules: Str) -> Rulebook { read(draft.read("```abnf\n{rules}\n```").blocks) }

// Returns the text of each part of each rule.
fn texts(rules: Str) -> List<List<Text>> {
  book(rules).rules.map((_, rule) => rule.parts().map(((each, _)) => each.text))
}

fn errors(rules: Str) -> List<Text> {
  book(rules).errors().map(error => "{error.place.line}:{error.place.offset} {error.message}")
}

test "a rule goes on over indented lines, with its comments" {
  expect texts(
    "; heading\n  a = b ; one\n    / c\n    ; two\n\n  ; heading\n  b\n   = c\n     c = a"
  ) == [["a = b ; one\n  / c\n  ; two"], ["b\n = c"], ["c = a"]]
}

test "a name's definitions are gathered from every block, whatever their case and order" {
  expect texts("a =/ x\nb = y\n```\nProse\n```abnf\nA = z\na =/ y")
    == [["A = z", "a =/ x", "a =/ y"], ["b = y"]]
}

test "a rule may be quoted again, but not changed" {
  expect texts("a = x y\na =/ z\na=x  y ; again\na =/ z") == [["a = x y", "a =/ z"]]
  expect errors("a = x\nA = y")
    == ["2:0 `A` is defined differently on line 2. To add to it, use =/."]
}

test "a mistake is reported where it is" {
  expect errors(" a = b\n   / c | d")
    == ["2:7 In `a`, alternatives are separated by /, and not by |."]
  expect errors("a ::= b") == ["1:2 In `a`, an = has to follow the name."]
  expect errors("a = b\n/ c") == ["2:0 Indent this line to continue `a`."]
  expect errors("= b\na = b") == ["1:0 A rule has to start with its name."]
}

test "rules read back as they were meant, however they're written" (
  forms: List<(Form, Bool)>,
  picks: List<u8>,
) {
  var writer = Writer { picks }, definitions = List<Text>()
  for number, (form, is_addition) in forms {
    definitions.push(writer.definition("r{number}", if is_addition { "=/" } else { "=" }, form))
  }

  found = read(draft.read(writer.draft(definitions)).blocks)
  expect found.errors() == [] and found.rules.size == forms.size
  for number, (form, is_addition) in forms {
    expect found.rules["r{number}"].parts().map(((_, each)) => (each.expression, each.is_addition))
      == [(spelling.meaning(form), is_addition)]
  }
}
