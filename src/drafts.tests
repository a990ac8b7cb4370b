// Helpers for tests that start from a draft's text.
import ./compile
import ./draft
import ./grammar { Grammar }
import ./library { Library, Link, Scope }
import ./report { Report }
import ./rulebook

pub fn fenced(label: Str, body: Str) -> Text { "```{label}\n{body}\n```\n" }

// This rule is ambiguous: it can split a run of x's at any place, so a check takes some n³ steps
// for n of them. With 150 that's more than a key waits for, and little enough to finish soon after.
pub const slow_rule = `a = a a / "x"`
pub const slow_message = "x".repeat(150)
pub const slow_draft = fenced("valid a", slow_message) + fenced("abnf", slow_rule)

// Runs all the checks that are left, as the background would.
pub fn finished(take report: Report) -> Report {
  while not report.is_finished() { report = report.continued() }
  report
}

// The first rules are the draft's. Every document lists the nth as [n].
pub fn grammar_of_all(documents: [Str]) -> Grammar {
  links = Map.of_pairs(List.filled_by(documents.size, id => ("{id}", Link.found(id))))
  compile.compile(Library {
    scopes: List.filled_by(documents.size, id => Scope {
      title: "[{id}]",
      book: Frozen.of(rulebook.read(draft.read(fenced("abnf", documents[id])).blocks)),
      links,
    }),
  })
}

pub fn grammar_of(rules: Str) -> Grammar { grammar_of_all([rules]) }

pub fn symbols(text: Str) -> List<u32> { text.char_list().map(char => u32(Int(char))) }

// Its example fails.
pub const years =
  "# Years\n\n" + fenced("abnf", "year = 4DIGIT") + "\n" + fenced("valid year", "27")

pub const uri_rules = """
  host = 1*( ALPHA / DIGIT / "." )
  port = *DIGIT
  authority = host [ ":" port ]
  """

pub const uri_rules_with_underscore = uri_rules.replace(`"." )`, `"." / "_" )`)

// With `uri_rules` as its source, the first example passes and the second fails.
pub const host_draft = """
  ```sources
  [URI] refs/uri.abnf
  ```
  ```abnf
  Host = uri-host [ ":" port ]
  uri-host = <host, see [URI], Section 3.2.2>
  port = <port, see [URI]>
  ```
  ```valid Host
  example.org:80
  ```
  ```valid Host
  a_b
  ```

  """
