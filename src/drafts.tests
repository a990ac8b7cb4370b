// Helpers for tests that start from a draft's text.
import ./compile
import ./draft
import ./grammar { Grammar }
import ./rulebook

pub fn fenced(label: Str, body: Str) -> Text { "```{label}\n{body}\n```\n" }

pub fn grammar_of(rules: Str) -> Grammar {
  compile.compile(rulebook.read(draft.read(fenced("abnf", rules)).blocks))
}

pub fn symbols(text: Str) -> List<u32> { text.char_list().map(char => u32(Int(char))) }
