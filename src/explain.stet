// Puts the verdict on an example into words.
import unicode
import ./draft { Place }
import ./earley { Expectation, Stop }
import ./grammar { Grammar, Id, Symbol }
import ./report { Report }

// Returns where the example stops matching, if it does.
pub fn stop_place(report: Report, index: Size) -> Place? {
  claim terminates

  :answered(:stops(stop)) = report.progress[index] else return none
  report.outline.entries[index].example.place_of(stop.at)
}

// Returns one sentence.
pub fn summary(report: Report, index: Size) -> Text {
  claim terminates

  entry = report.outline.entries[index]
  rule = entry.example.rule()
  label = entry.example.label
  opening = if report.verdict(index) is :passed {
    "It's {label}, as labeled:"
  } else {
    "It's labeled {label}, but"
  }

  match report.progress[index] {
    :malformed => {
      _ = entry.example.question() catch problem { return problem.message }
      panic("a malformed example has no question")
    }
    :waiting(_) => "It's still being checked against `{rule}`."
    :answered(:matches) => "{opening} all of it matches `{rule}`."
    :answered(:stops(stop)) => match entry.question?.message.get(stop.at) {
      some(code) =>
        "{opening} it stops matching `{rule}` at {found_symbol(code, entry.example.is_bytes())}."
      none => "{opening} it ends before `{rule}` is complete."
    }
    :answered(:relies_on(gaps)) =>
      "It relies on {Set.of(gaps.map(gap => gap.description())).keys().join(", and on ")}."
    :answered(:out_of_steps) => "Checking it against `{rule}` takes too long. Try a shorter example, or a less ambiguous rule."
  }
}

// Lists what could come next at a stop, by the rule that it's written in.
pub fn could_come_next(grammar: Grammar, stop: Stop) -> Text {
  claim terminates

  var by_rule = Map<Text, Set<Text>>()
  for expectation in stop.expected {
    rule = grammar.origins[expectation.symbol].rule
    by_rule.get_or_insert(rule, Set()).add(describe_expectation(grammar, expectation))
  }

  var groups = by_rule.map((rule, options) => "{options.keys().join(" / ")} in {rule}")
  if stop.could_end { groups.push("the end of the example") }
  if groups.is_empty() {
    "nothing, since the rule's recursion has no way out"
  } else {
    groups.join(", or ")
  }
}

fn describe_expectation(grammar: Grammar, expectation: Expectation) -> Text {
  item = expectation.item
  parts: [Id] = if grammar.nodes[item.node] is :sequence(all) {
    all[item.done..]
  } else {
    [expectation.symbol]
  }

  // A core rule's name is only right at its start. Halfway through a CRLF, it's LF that comes next,
  // and an item doesn't show how far an LWSP has got.
  core_rule = grammar.origins[expectation.symbol].core_rule
  is_inside_crlf = item.done > 0 and grammar.origins[item.node].core_rule == "CRLF"
  if core_rule is some(name) and name != "LWSP" and not is_inside_crlf { return name }

  :symbol(first) = grammar.nodes[expectation.symbol] else panic("only symbols are expected")
  if first.low != first.high { return "%x{hex(first.low)}-{hex(first.high)}" }
  if not is_quotable(first.low) { return code_name(first.low) }

  // It helps more to see the rest of a word than its next letter.
  var word = ""
  for part in parts {
    :symbol(symbol) = grammar.nodes[part] else break
    if symbol.low != symbol.high or symbol.case != first.case or not is_quotable(symbol.low) {
      break
    }

    if part != expectation.symbol and grammar.origins[part].core_rule is not none { break }
    word.push_char(Char(u8(symbol.low)))
  }

  has_case = first.case is :exact_case and word.bytes.any(byte => byte.is_letter())
  if has_case { "%s\"{word}\"" } else { "\"{word}\"" }
}

fn is_quotable(code: u32) -> Bool { 0x20 <= code <= 0x7e and code != 0x22 }

fn hex(code: u32) -> Text { code.hex(2).upper_ascii() }

fn code_name(code: u32) -> Text {
  match code {
    0x09 => "HTAB"
    0x0a => "LF"
    0x0d => "CR"
    0x20 => "SP"
    0x22 => "DQUOTE"
    else => "%x{hex(code)}"
  }
}

fn found_symbol(code: u32, is_byte: Bool) -> Text {
  if is_quotable(code) and code != 0x20 { return "\"{Char(u8(code))}\"" }
  if code > 0x7f and not is_byte and Char.of(code) is some(char) and unicode.is_printable(char) {
    return "\"{char}\" ({code_name(code)})"
  }

  code_name(code)
}
