// A slow, plain reading of RFC 5234, for small grammars. It calls none of the program's code.
type Small = Int where 0 <= it <= 2

pub type Letter = x | y | capital_x

// A grammar is three of these, which are the rules r0, r1 and r2.
pub type Pattern =
  | quoted(Letter)
  | exact(Letter)
  | nothing
  | rule(Small)
  | both(Pattern, Pattern)
  | either(Pattern, Pattern)
  | optional(Pattern)
  | at_least(Small, Pattern)
  | between(Small, Small, Pattern)

pub table spell(letter: Letter) -> Str {
  :x         => "x"
  :y         => "y"
  :capital_x => "X"
}

pub fn write(pattern: Pattern) -> Text {
  match pattern {
    :quoted(letter) => "\"{spell(letter)}\""
    :exact(letter) => "%d{spell(letter)[0]}"
    :nothing => `""`
    :rule(number) => "R{number}"
    :both(first, second) => "({write(first)} {write(second)})"
    :either(first, second) => "({write(first)} / {write(second)})"
    :optional(part) => "[{write(part)}]"
    :at_least(least, part) => "{least}*({write(part)})"
    :between(least, extra, part) => "{least}*{least + extra}({write(part)})"
  }
}

pub fn write_rules(rules: [Pattern]) -> Text {
  List.filled_by(rules.size, number => "r{number} = {write(rules[number])}").join("\n")
}

// The texts of at most `longest` letters that a pattern matches.
type Language = Set<Text>

const longest = 4

fn joined(firsts: Language, seconds: Language) -> Language {
  var texts = Language()
  for first in firsts {
    for second in seconds {
      if first.size + second.size <= longest { texts.add(first + second) }
    }
  }

  texts
}

fn repeated(part: Language, least: Int, most: Int) -> Language {
  var texts = Language(), power = only("")
  for count in 0..=most {
    if count >= least { texts.add_all(power) }
    power = joined(power, part)
  }

  texts
}

fn only(text: Str) -> Language { Set.of([copy text]) }

fn language(pattern: Pattern, known: [Language]) -> Language {
  match pattern {
    :quoted(letter) => only(spell(letter).lower_ascii()).union(only(spell(letter).upper_ascii()))
    :exact(letter) => only(spell(letter))
    :nothing => only("")
    :rule(number) => known[number]
    :both(first, second) => joined(language(first, known), language(second, known))
    :either(first, second) => language(first, known).union(language(second, known))
    :optional(part) => language(part, known).union(only(""))
    :at_least(least, part) => repeated(language(part, known), least, longest)
    :between(least, extra, part) => repeated(language(part, known), least, least + extra)
  }
}

// Returns the short texts that r0 matches, by applying the rules until they give nothing new.
pub fn short_matches(rules: [Pattern]) -> Set<Text> {
  var known = List.filled(rules.size, Language())
  loop {
    next = rules.map(rule => language(rule, known))
    if next == known { return next[0] }
    known = next
  }
}

pub fn short_texts() -> Set<Text> {
  repeated(Set.of(Letter.all.map(letter => copy spell(letter))), 0, longest)
}
