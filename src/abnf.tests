const a: Expression = :name("a")
const b: Expression = :name("b-2")

fn repeated(least: Size, most: Size?) -> Expression { :repeat(a, Times { least, most }) }

fn message(text: Str) -> Text {
  _ = parse(text) catch e { return e.message }
  "no error"
}

test "a sequence binds more tightly than a choice" {
  expect parse("a b-2 / a") == :choice([:sequence([a, b]), a])
  expect parse("a ( b-2/a )") == :sequence([a, :choice([b, a])])
}

test "counts" {
  expect parse("*a") == repeated(0, none) and parse("2*a") == repeated(2, none)
  expect parse("*3a") == repeated(0, 3) and parse("2*3a") == repeated(2, 3)
  expect parse("4a") == repeated(4, 4) and parse("[ a ]") == repeated(0, 1)
}

test "literals, numbers and prose" {
  expect parse(`"a;b"`) == :literal("a;b", :any_case) and parse(`%i""`) == :literal("", :any_case)
  expect parse(`%s"GET"`) == :literal("GET", :exact_case)
  expect parse("%x41-5a") == :range(65, 90) and parse("%B101") == :range(5, 5)
  expect parse("%d13.10") == :sequence([:range(13, 13), :range(10, 10)])
  expect parse("<see; below>") == :prose("see; below") and parse("0<pchar>") == :sequence([])
}

test "prose that cites a rule" {
  words = "uri-Host, see [RFC 3986]" + each("", ", Section [3]")
  expect parse("<{words}>")
    == :citation(Box.of(Citation { name: "uri-Host", label: "RFC 3986", words }))
  expect parse("0<{words}>") == :sequence([])
}

test "prose in any other form cites nothing" {
  words = each("a see [A]", "a, See [A]", "a, see A", "a, see [A", ", see [A]", "a b, see [A]")
  expect parse("<{words}>") == :prose(words)
}

test "comments and line breaks are skipped" {
  expect parse(" a ; or \"this\n  / b-2 ; last") == :choice([a, b])
}

test "mistakes are explained" {
  expect message("") == "the rule ends too soon" and message("a /") == "the rule ends too soon"
  expect message("a | b") == "alternatives are separated by /, and not by |"
  expect message("(a") == "a ) is missing" and message("[a)") == ") can't come here"
  expect message("\"a\n\"") == "a closing \" is missing"
  expect message("3*2a") == "the least count is above the most"
  expect message("2 a") == "a count goes right before what it repeats"
  expect message("{"9".repeat(30)}a") == "the count is too large"
  expect message("%x5A-41") == "the range ends below its start"
  expect message(each("%x", "%x1G", "%x100000000")).starts_with("expected a number in base 16")
  expect message(`"é"`).starts_with("quotes can only hold")
  expect message("(".repeat(100_000)) == "the brackets are nested too deeply"
  expect parse("a\n  = b") fails SyntaxError { offset: 4, .. }
}

test "any text is read or refused at a place inside it" (picks: List<u8>) {
  pieces = [
    "a", " ", "/", "(", ")", "[", "]", "*", "2", "\"", "%", "x", "-", ".", "<", ">", ";", "\n", "é",
  ]
  text = picks.map(pick => pieces[pick % pieces.size]).join("")
  _ = parse(text) catch e {
    expect e.offset <= text.size
    return
  }
}
