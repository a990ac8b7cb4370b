// A slow, plain reading of RFC 5234, for small grammars. It calls none of the program's code.
type Small = Int where 0 <= it <= 2

// These are in the order of their codes.
pub table Letter | text: Str {
  seven          | "7"
  capital_x      | "X"
  x              | "x"
  y              | "y"
}

type Word = List<Letter> where 1 <= it.size <= 3

// Of these, only DIGIT and ALPHA are core rules.
pub type Name = r0 | r1 | r2 | other | digit | alpha

pub type Pattern =
  | quoted(Word)
  | exact(Word)
  | codes(Word)
  | range(Letter, Letter)
  | nothing
  | prose
  | rule(Name)
  | both(Pattern, Pattern)
  | either(Pattern, Pattern)
  | optional(Pattern)
  | at_least(Small, Pattern)
  | between(Small, Small, Pattern)

// What a draft says about a name.
pub type Treatment = absent | defined(Pattern) | added_to(Pattern) | unreadable | contradicted

// `own` has r0, r1 and r2.
pub data Rules { own: [Pattern; 3], other: Treatment, digit: Treatment }

pub fn Rules.treatment(self, name: Name) -> Treatment {
  match name {
    :r0 | :r1 | :r2 => :defined(@own[Int(name)])
    :other => @other
    :digit => @digit
    :alpha => :absent
  }
}

fn spell(word: [Letter]) -> Text { word.map(letter => letter.text).join("") }

// Returns the letters from one to the other, whichever comes first.
fn span(one: Letter, other: Letter) -> [Letter] {
  Letter.all[min(Int(one), Int(other))..=max(Int(one), Int(other))]
}

pub fn write(pattern: Pattern) -> Text {
  match pattern {
    :quoted(word) => "\"{spell(word)}\""
    :exact(word) => "%s\"{spell(word)}\""
    :codes(word) => "%d{word.map(letter => "{letter.text[0]}").join(".")}"
    :range(one, other) => {
      codes = span(one, other).map(letter => letter.text[0].hex(2))
      "%x{codes[0]}-{codes[codes.size - 1]}"
    }
    :nothing => `""`
    :prose => "<some words>"
    :rule(name) => name.name.upper_ascii()
    :both(first, second) => "({write(first)} {write(second)})"
    :either(first, second) => "({write(first)} / {write(second)})"
    :optional(part) => "[{write(part)}]"
    :at_least(least, part) => "{least}*({write(part)})"
    :between(least, extra, part) => "{least}*{least + extra}({write(part)})"
  }
}

pub fn write_rules(rules: Rules) -> Text {
  Name.all
    .map(name => match rules.treatment(name) {
      :absent => ""
      :defined(pattern) => "{name} = {write(pattern)}\n"
      :added_to(pattern) => "{name} =/ {write(pattern)}\n"
      :unreadable => "{name} = \"x\" /\n"
      :contradicted => "{name} = \"x\"\n{name} = \"y\"\n"
    })
    .join("")
}

// Returns what a name stands for, or none if the draft gives it no meaning.
pub fn Rules.meaning(self, name: Name) -> Pattern? {
  core: Pattern? = match name {
    :digit => :exact([:seven])
    :alpha => :range(:capital_x, :y)
    else => none
  }

  match @treatment(name) {
    :absent => core
    :defined(pattern) => pattern
    :added_to(pattern) => :either(try core, pattern)
    :unreadable | :contradicted => none
  }
}

pub fn is_unclear(pattern: Pattern, unclear: [Bool]) -> Bool {
  match pattern {
    :prose => true
    :between(0, 0, :prose) => false
    :rule(name) => unclear[Int(name)]
    :both(first, second) | :either(first, second) =>
      is_unclear(first, unclear) or is_unclear(second, unclear)
    :optional(part) | :at_least(_, part) | :between(_, _, part) => is_unclear(part, unclear)
    else => false
  }
}

// Whether the rule relies on prose, or on a name that has no meaning.
pub fn is_unchecked(rules: Rules, name: Name) -> Bool {
  var unclear = List.filled(Name.all.size, false)
  for _ in Name.all {
    unclear = Name.all.map(each => is_unclear(rules.meaning(each) else :prose, unclear))
  }

  unclear[Int(name)]
}

pub fn has_way_out(pattern: Pattern, finishing: [Bool]) -> Bool {
  match pattern {
    :rule(name) => finishing[Int(name)]
    :both(first, second) => has_way_out(first, finishing) and has_way_out(second, finishing)
    :either(first, second) => has_way_out(first, finishing) or has_way_out(second, finishing)
    :at_least(least, part) | :between(least, _, part) => least == 0 or has_way_out(part, finishing)
    else => true
  }
}

// Whether some way through the rule comes to an end. Prose does, and so does a name with no
// meaning.
pub fn can_finish(rules: Rules, name: Name) -> Bool {
  var finishing = List.filled(Name.all.size, false)
  for _ in Name.all {
    finishing = Name.all.map(each => has_way_out(rules.meaning(each) else :prose, finishing))
  }

  finishing[Int(name)]
}

// The texts of at most `longest` letters that a pattern matches.
pub type Language = Set<Text>

pub const longest = 4

fn joined(firsts: Language, seconds: Language) -> Language {
  var texts = Language()
  shortest_first = seconds.keys().sorted_by(second => second.size)
  for first in firsts {
    for second in shortest_first {
      if first.size + second.size > longest { break }
      texts.add(first + second)
    }
  }

  texts
}

fn repeated(part: Language, least: Int, most: Int) -> Language {
  var texts = Language(), power = only("")
  for count in 0..=most {
    if count >= least { texts.add_all(power) }
    power = joined(power, part)
  }

  texts
}

fn only(text: Str) -> Language { Set.of([copy text]) }

fn one_of(letters: [Letter]) -> Language { Set.of(letters.map(letter => copy letter.text)) }

pub fn language(pattern: Pattern, known: [Language]) -> Language {
  match pattern {
    :quoted(word) => {
      var texts = only("")
      for letter in word {
        texts =
          joined(texts, one_of(if letter is :x | :capital_x { [:x, :capital_x] } else { [letter] }))
      }

      texts
    }
    :exact(word) | :codes(word) => only(spell(word))
    :range(one, other) => one_of(span(one, other))
    :nothing => only("")
    :prose => Language()
    :rule(name) => known[Int(name)]
    :both(first, second) => joined(language(first, known), language(second, known))
    :either(first, second) => language(first, known).union(language(second, known))
    :optional(part) => language(part, known).union(only(""))
    :at_least(least, part) => repeated(language(part, known), least, longest)
    :between(least, extra, part) => repeated(language(part, known), least, least + extra)
  }
}

// Returns the short texts that each name matches, by applying the rules until they give nothing
// new.
fn languages(rules: Rules) -> List<Language> {
  var known = List.filled(Name.all.size, Language())
  loop {
    next = Name.all.map(name => language(rules.meaning(name) else :prose, known))
    if next == known { return next }
    known = next
  }
}

pub fn short_matches(rules: Rules, name: Name) -> Set<Text> { languages(rules)[Int(name)] }

pub fn short_texts() -> Set<Text> { repeated(one_of(Letter.all), 0, longest) }

// Returns the texts that a pattern with no names matches.
pub fn texts_of(pattern: Pattern) -> Set<Text> { language(pattern, []) }

// Returns the short texts that a reading of r0 can start with, and whose last letter it takes by
// something that's written in the rule `by`. A core rule counts as written where it's used.
pub fn short_starts(rules: Rules, by: Name) -> Set<Text> {
  var search = Search {
    rules,
    whole: languages(rules),
    starts: List.filled(Name.all.size, Language()),
  }

  loop {
    next = Name.all.map(name => search.starts_of(rules.meaning(name) else :prose, name == by))
    if next == search.starts { return next[0] }
    search.starts = next
  }
}

// The lists have what's known so far for each name.
data Search { rules: Rules, whole: List<Language>, starts: List<Language> }

fn Search.starts_of(self, pattern: Pattern, is_counted: Bool) -> Language {
  match pattern {
    :rule(name) if @rules.treatment(name) is not :absent => @starts[Int(name)]
    :both(first, second) => @starts_of(first, is_counted)
      .union(joined(language(first, @whole), @starts_of(second, is_counted)))
    :either(first, second) => @starts_of(first, is_counted).union(@starts_of(second, is_counted))
    :optional(part) => @starts_of(part, is_counted)
    :at_least(_, part) => @repeated_starts(part, longest, is_counted)
    :between(least, extra, part) => @repeated_starts(part, least + extra, is_counted)
    _ if not is_counted => Language()
    else => Set.of(
      language(pattern, @whole)
        .keys()
        .flat_map(text => List.filled_by(text.size, last => copy text[..=last]))
    )
  }
}

fn Search.repeated_starts(self, part: Pattern, most: Int, is_counted: Bool) -> Language {
  joined(repeated(language(part, @whole), 0, most - 1), @starts_of(part, is_counted))
}
