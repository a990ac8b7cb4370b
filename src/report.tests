import ./draft
import ./drafts { fenced, finished, slow_draft }
import ./model

test "each label meets each answer" {
  examples = ["valid a", "invalid a"].flat_map(label => [fenced(label, "7"), fenced(label, "7x")])
  others = [fenced("valid b", "7"), fenced("invalid b", "x"), fenced("invalid a oops", "x")]
  report = Report.new((examples + others).join("") + fenced("abnf", "a = DIGIT\nb = a / c"))
  expect report.verdicts()
    == [:passed, :failed, :failed, :passed, :unchecked, :unchecked, :unchecked]
}

test "a slow example doesn't hold up the others, and gets its verdict later" {
  report = Report.new(slow_draft + fenced("valid a", "xx"))
  expect report.verdicts() == [:checking, :passed]
  expect finished(report).verdicts() == [:passed, :passed]
}

test "an answer is kept until the grammar or the example changes" {
  report = finished(Report.new(slow_draft))
  expect Report.new("More prose.\n{slow_draft}", report).verdicts() == [:passed]
  expect Report.new(slow_draft.replace("valid", "invalid"), report).verdicts() == [:failed]
  expect Report.new(slow_draft.replace(`"x"`, `"y"`), report).verdicts() == [:failed]
  expect Report.new(slow_draft.replace("x\n", "xx\n"), report).verdicts() == [:checking]
}

test "a key doesn't wait for all of a great many examples" {
  report = Report.new(fenced("valid a", "x".repeat(200)).repeat(500) + fenced("abnf", "a = *ALPHA"))
  expect report.verdict(0) == :passed and report.verdict(499) == :checking
  expect finished(report).verdicts().all(verdict => verdict is :passed)
}

test "verdicts follow a plain model as the rules are edited" (
  versions: [model.Rules; 2],
  name: model.Name,
  label: example.Label,
) {
  texts = model.short_texts().keys().filter(text => text.size <= 3)
  examples = [model.Name.r0, name]
    .flat_map(rule => texts.map(text => fenced("{label} {rule}", text)))
    .join("")
  var report = Report.new(examples)
  for rules in versions {
    report = finished(Report.new(examples + fenced("abnf", model.write_rules(rules)), report))
    expect report.verdicts() == [model.Name.r0, name].flat_map(rule => {
      if model.is_unchecked(rules, rule) { return List.filled(texts.size, Verdict.unchecked) }
      matching = model.short_matches(rules, rule)
      texts.map(text => if matching.has(text) == (label is :valid) {
        Verdict.passed
      } else {
        :failed
      })
    })
  }
}

test "my own DIGIT replaces the core rule, and leaves HEXDIG as it is" {
  examples =
    fenced("valid HEXDIG", "7") + fenced("invalid HEXDIG", "x") + fenced("invalid DIGIT", "7")
  expect Report.new(fenced("abnf", `DIGIT = "x"`) + examples).verdicts()
    == [:passed, :passed, :passed]
}

test "brackets nest at most 199 deep" {
  (depth, verdict, errors) = each((199, Verdict.passed, 0), (200, Verdict.unchecked, 1))
  rule = "a = {"(".repeat(depth)}BIT{")".repeat(depth)}"
  report = Report.new(fenced("abnf", rule) + fenced("valid a", "1"))
  expect report.verdicts() == [verdict]
  expect report.outline.problems.map(problem => problem.severity)
    == List.filled(errors, draft.Severity.error)
}

const sample: [u8] = embed "../examples/parcel.md"

test "the sample draft has the verdicts that its prose promises" {
  report = Report.new(sample.utf8_lossy())
  expect report.verdicts() == [:passed, :passed, :passed, :failed, :unchecked]
}

// This needs backtracking all through, and is known to defeat parsers that take the first choice.
const ip_addresses = """
  IPv6address =                            6( h16 ":" ) ls32
              /                       "::" 5( h16 ":" ) ls32
              / [               h16 ] "::" 4( h16 ":" ) ls32
              / [ *1( h16 ":" ) h16 ] "::" 3( h16 ":" ) ls32
              / [ *2( h16 ":" ) h16 ] "::" 2( h16 ":" ) ls32
              / [ *3( h16 ":" ) h16 ] "::"    h16 ":"   ls32
              / [ *4( h16 ":" ) h16 ] "::"              ls32
              / [ *5( h16 ":" ) h16 ] "::"              h16
              / [ *6( h16 ":" ) h16 ] "::"
  h16         = 1*4HEXDIG
  ls32        = ( h16 ":" h16 ) / IPv4address
  IPv4address = dec-octet "." dec-octet "." dec-octet "." dec-octet
  dec-octet   = DIGIT                 ; 0-9
              / %x31-39 DIGIT         ; 10-99
              / "1" 2DIGIT            ; 100-199
              / "2" %x30-34 DIGIT     ; 200-249
              / "25" %x30-35          ; 250-255
  """

test "the addresses of RFC 3986" {
  valid = ["::", "2001:db8::7", "1:2:3:4:5:6:7:8", "::FFFF:192.0.2.255", "1:2:3:4:5:6:7::"]
  invalid = ["", ":::", "1::2::3", "1:2:3:4:5:6:7", "12345::", "::1.2.3.256", "1:2:3:4::5:6:7:8"]
  text = fenced("abnf", ip_addresses)
    + valid.map(each => fenced("valid IPv6address", each)).join("")
    + invalid.map(each => fenced("invalid IPv6address", each)).join("")
  expect Report.new(text).verdicts() == List.filled(12, Verdict.passed)
}

test "a fence that's indented inside an example doesn't cut it short" {
  example = fenced("valid a", "x\n    ```\n    code\n    ```")
  expect Report.new(fenced("abnf", `a = "x"`) + example).verdicts() == [:failed]
}

test "a fence's indentation isn't part of its example, whether it's a tab or spaces" {
  example = "1. Item\n\n\t```valid a\n    x\n\t```\n"
  expect Report.new(fenced("abnf", `a = "x"`) + example).verdicts() == [:passed]
}
