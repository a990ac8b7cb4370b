// Writes the draft for its readers: with a caption on each example, and the grammar in an appendix.
import ./abnf
import ./core_rules
import ./definition { Definition, Reading }
import ./draft { Block, Problem }
import ./explain
import ./report { Report }
import ./rulebook { Rule, Rulebook }
import ./sources

// One rule as the appendix prints it.
data PrintedRule { key: Text, text: Text }

pub data StillChecking {}

// Fails with the draft's first error, since the appendix could otherwise miss a rule or misstate
// one.
pub fn markdown(report: Report) -> Text fails Problem | StillChecking {
  claim if report.outline.problems.any(problem => problem.severity is :error) { fails }

  // Every example has its final verdict, so what readers are told doesn't depend on timing.
  claim if succeeds {
    every each in report.progress { each is not :waiting(_) }
  }

  claim if succeeds {
    result.contains(grammar_section(printed_rules(report.outline.book.value)))
  }

  claim terminates

  if report.outline.problems.first_where(problem => problem.severity is :error) is some(error) {
    fail error
  }

  if not report.is_finished() { fail StillChecking {} }
  "{body(report)}\n\n{appendix(report.outline.book.value)}"
}

fn body(report: Report) -> Text fails Problem {
  var lines = draft.split_lines(report.text.value).map(line => copy line)
  for index, entry in report.outline.entries {
    block = entry.example.block

    // The caption takes the fence's place, after any list marker.
    margin: Text = lines[block.first_line][..block.fence.indent]
    fence = " ".repeat(block.fence.markdown_column) + block.fence.marks
    follows_text = lines.get(block.first_line - 1) is some(before) and not before.is_blank()
    gap = if follows_text { "\n" } else { "" }
    lines[block.first_line] = "{gap}{margin}{caption(report, index)}\n\n{fence}"
  }

  without_sources(lines, report.outline.blocks).join("\n").trim_end()
}

// The paths are private. A blank line takes each block's place, so that the prose on either side
// stays apart, and a list's item keeps its marker.
fn without_sources(lines: [Text], blocks: [Block]) -> List<Text> {
  var kept = List<Text>(), next = 0
  for block in blocks {
    if block.kind() != sources.kind { continue }
    kept.extend(lines[next..block.first_line])
    next = block.last_line() + 1
    if kept.last() is some(before) and not before.is_blank() { kept.push("") }

    marker = lines[block.first_line][..block.fence.indent].trim_end()
    if not marker.is_empty() {
      kept.push(marker)
    } else if lines.get(next) is some(after) and after.is_blank() {
      next += 1
    }
  }

  kept + lines[next..]
}

fn caption(report: Report, index: Size) -> Text fails Problem {
  example = report.outline.entries[index].example
  label = if example.label is :valid { "Valid" } else { "Invalid" }
  notes = example.notes().map(note => ", {note}").join("")
  title = "{label} example of `{example.rule()}`{notes}"
  match report.verdict(index) {
    :passed => "{title}:"
    // The symbol at a stop is in plain quotes, where Markdown would take a backslash as an escape.
    :failed => "{title}. **Failing:** {explain.summary(report, index).replace(`\`, `\\`)}"
    :unchecked => "{title}. **Unchecked:** {explain.summary(report, index)}"
    :checking => panic("only a finished report is exported")
  }
}

// The appendix's heading and its block, which has these rules and nothing else.
spec fn grammar_section(rules: [PrintedRule]) -> [u8] {
  "## Appendix: Collected grammar\n\n```abnf\n".bytes
    + rules.map(printed => printed.text.bytes + "\n".bytes).join("\n".bytes)
    + "```\n".bytes
}

fn appendix(book: Rulebook) -> Text fails Problem {
  claim if succeeds {
    grammar_section(printed_rules(book)).is_prefix_of(result.bytes)
  }

  rules = printed_rules(book).map(printed => "{printed.text}\n").join("\n")
  var text = "## Appendix: Collected grammar\n\n```abnf\n{rules}```\n"

  outside = outside_names(book)
  core = core_rules.all.filter_map((key, rule) => if outside.has(key) { rule.name } else { none })
  if not core.is_empty() {
    text.add("\nThese rules are defined in RFC 5234, Appendix B: {core.join(", ")}.\n")
  }

  undefined = outside.filter_map((key, name) => if core_rules.all.has(key) { none } else { name })
  if not undefined.is_empty() {
    text.add("\nThese rules aren't defined in this document: {undefined.join(", ")}.\n")
  }

  text
}

fn printed_rules(book: Rulebook) -> List<PrintedRule> fails Problem {
  // Every rule is listed exactly once, and nothing else is.
  claim if succeeds { result.map(printed => printed.key) == book.rules.keys() }
  claim if succeeds {
    every key, _ in book.rules { result.count(printed => printed.key == key) == 1 }
  }

  // Each has its own rule's text.
  claim if succeeds {
    every printed in result { states(printed.text, book.rules[printed.key]) }
  }

  claim succeeds == every _, rule in book.rules { rule.is_clear() }

  book.rules.keys().map(key => PrintedRule { key, text: merged(book.rules[key]) })
}

// Whether the text is the rule's first part as it's written, and then each other part just once, as
// an alternative on a new line. `are_parts` says that those are all of its definitions.
spec fn states(text: [u8], rule: Rule) -> Bool {
  any parts: List<(Definition, Reading)>, indent: Size {
    rulebook.are_parts(parts, rule.definitions) and joins(text, parts, indent)
  }
}

spec fn joins(text: [u8], parts: [(Definition, Reading)], indent: Int) -> Bool {
  parts.size > 0
    and text == parts[0].0.text.bytes + parts[1..].flat_map(part => alternative(part, indent))
}

spec fn alternative(part: (Definition, Reading), indent: Int) -> [u8] {
  (addition, reading) = part
  "\n".bytes
    + repeated_byte(' ', indent)
    + "/".bytes
    + addition.text.bytes[min(reading.sign + 2, addition.text.size)..]
}

// Each =/ becomes one more alternative, lined up under the first sign.
fn merged(rule: Rule) -> Text fails Problem {
  claim succeeds == rule.is_clear()
  claim if succeeds { states(result, rule) }

  parts = rule.parts()
  (first, reading) = parts[0]
  column = reading.sign
    - if first.text[..reading.sign].find_last('\n') is some(at) { at + 1 } else { 0 }

  var text = copy first.text
  for index, (addition, added) in parts[1..] {
    invariant text.bytes
      == first.text.bytes + parts[1..][..index].flat_map(part => alternative(part, column))

    text.add("\n{" ".repeat(column)}/{addition.text[added.sign + "=/".size..]}")
  }

  // These are the parts and the indentation that `states` asks for.
  prove joins(text, parts, column)
  text
}

// Returns the names in the rules that the draft doesn't define with =, by their `abnf.key`.
fn outside_names(book: Rulebook) -> Map<Text, Text> {
  var names = Map<Text, Text>()
  for _, rule in book.rules {
    for name in rule.definitions.flat_map(each => [each.name] + each.used_names()) {
      _ = names.get_or_insert(abnf.key(name), name)
    }
  }

  names.retain((key, _) => {
    rule = book.rules.get(key) else return true
    rule.definitions.all(each => each.is_addition())
  })

  names
}
