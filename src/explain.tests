import ./drafts { fenced }

fn checked(rules: Str, label: Str, message: Str) -> Report {
  Report.new(fenced(label, message) + fenced("abnf", rules))
}

fn said(rules: Str, label: Str, message: Str) -> Text { summary(checked(rules, label, message), 0) }

fn next(rules: Str, message: Str) -> Text {
  report = checked(rules, "valid a escaped", message)
  :answered(:stops(stop)) = report.progress[0] else panic("it doesn't stop")
  could_come_next(report.outline.grammar, stop)
}

test "each verdict has a sentence" {
  rule = "a = 2DIGIT"
  expect said(rule, "valid a", "12") == "It's valid, as labeled: all of it matches `a`."
  expect said(rule, "invalid a", "12") == "It's labeled invalid, but all of it matches `a`."
  expect said(rule, "valid a", "1x") == "It's labeled valid, but it stops matching `a` at \"x\"."
  expect said(rule, "invalid a", "1") == "It's invalid, as labeled: it ends before `a` is complete."
  expect said("a = b b <c>", "valid a", "")
    == "It relies on `b`, which isn't defined, and on `<c>`, which is prose."
  expect said(rule, "valid", "") == "A rule's name has to follow `valid`."
}

test "a symbol that's hard to see is named" {
  expect said("a = DIGIT", "valid a", "1 ").ends_with("at SP.")
  expect said("a = DIGIT", "valid a", "1\n").ends_with("at LF.")
  expect said("a = DIGIT", "valid a", "é").ends_with(`at "é" (%xE9).`)
  expect said("a = DIGIT", "valid a bytes", "é").ends_with("at %xC3.")
}

test "what could come next is written as ABNF, with its rule" {
  expect next("a = 1*DIGIT [\".\" / b]\nb = %x41-46 / %x00", "1x")
    == `DIGIT / "." in a, or %x41-46 / %x00 in b, or the end of the example`
  expect next(`a = "POST" / "PUT" / %s"Patch" SP`, "Px") == `"OST" / "UT" / %s"atch" in a`
  expect next("a = CRLF", `\n`) == "CRLF in a" and next("a = CRLF", `\r`) == "LF in a"
  expect next("a = a", "") == "nothing, since the rule's recursion has no way out"
}

test "a stop has a place in the draft" {
  expect stop_place(checked("a = *(ALPHA / CRLF)", "valid a crlf", "ab\nc1"), 0)
    == Place { line: 2, offset: 1 }
}
