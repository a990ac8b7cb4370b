// Helpers for tests that start from a draft's text.
import ./compile
import ./draft
import ./grammar { Grammar }
import ./library { Library, Link, Scope }
import ./rulebook

pub fn fenced(label: Str, body: Str) -> Text { "```{label}\n{body}\n```\n" }

// The first rules are the draft's. Every document lists the nth as [n].
pub fn grammar_of_all(documents: [Str]) -> Grammar {
  links = Map.of_pairs(List.filled_by(documents.size, id => ("{id}", Link.found(id))))
  compile.compile(Library {
    scopes: List.filled_by(documents.size, id => Scope {
      title: "[{id}]",
      book: Frozen.of(rulebook.read(draft.read(fenced("abnf", documents[id])).blocks)),
      links,
    }),
  })
}

pub fn grammar_of(rules: Str) -> Grammar { grammar_of_all([rules]) }

pub fn symbols(text: Str) -> List<u32> { text.char_list().map(char => u32(Int(char))) }
