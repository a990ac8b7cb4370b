// The plain model, for a draft and two sources that cite each other. It calls none of the program's
// code. All three have the same few names, so a name that leaked would change what's matched.
import ./model { Language, Name, Pattern, Rules }

pub type Number = Int where 0 <= it <= 2

pub type Label = a | b | c

// What a document's `sources` block says of a label. Document 0 is the draft.
pub type Target = document(Number) | unlisted | missing

pub data Citation { label: Label, name: Name }

// Where `citations` has one for a name, each use of that name is written as that citation instead.
pub data Paper { rules: Rules, citations: [Citation?; 6], targets: [Target; 3] }

pub type Papers = [Paper; 3]

pub const paths: List<Text> = ["draft.md", "one.md", "two.md"]

// Nearly every rule in generated papers leads to something with no meaning. This one has no such
// thing.
pub fn without_gaps(paper: Paper) -> Paper {
  own = paper.rules.own
  rules = Rules {
    own: [without_prose(own[0]), without_prose(own[1]), without_prose(own[2])],
    other: :defined(without_prose(paper.rules.meaning(:other) else :quoted([:y]))),
    digit: match paper.rules.digit {
      :defined(pattern) => :defined(without_prose(pattern))
      :added_to(pattern) => :added_to(without_prose(pattern))
      else => :absent
    },
  }

  var targets = paper.targets
  for index in 0..3 {
    if targets[index] is not :document(_) { targets[index] = :document((index + 1) % 3) }
  }

  Paper { ..paper, rules, targets }
}

fn without_prose(pattern: Pattern) -> Pattern {
  match pattern {
    :prose => :rule(:digit)
    :both(first, second) => :both(without_prose(first), without_prose(second))
    :either(first, second) => :either(without_prose(first), without_prose(second))
    :optional(part) => :optional(without_prose(part))
    :at_least(least, part) => :at_least(least, without_prose(part))
    :between(least, extra, part) => :between(least, extra, without_prose(part))
    else => pattern
  }
}

pub fn write(paper: Paper) -> Text {
  var rules = model.write_rules(paper.rules)
  for name in Name.all {
    citation = paper.citations[Int(name)] else continue
    (used, cited) = (name.name.upper_ascii(), "<{citation.name}, see [{citation.label}], 1.2>")

    // 0<…> would be the empty text, which the model has other ways to write.
    rules = rules.replace("0*0({used})", "0*0(1{cited})").replace(used, cited)
  }

  listed = Label.all.map(label => match paper.targets[Int(label)] {
    :document(number) => "[{label}] {paths[number]}"
    :unlisted => ""
    :missing => "[{label}] missing.md"
  })

  "```abnf\n{rules}```\n```sources\n{listed.join("\n")}\n```\n"
}

// Returns the document and the name that a use of a name leads to, if it leads to any.
fn destination(papers: Papers, number: Number, name: Name) -> (Number, Name)? {
  citation = papers[number].citations[Int(name)] else return (number, name)
  :document(source) = papers[number].targets[Int(citation.label)] else return none
  (source, citation.name)
}

// Works out something about each of the draft's names, by applying every document's rules until
// they give nothing new. A citation that leads nowhere is like prose.
fn settled<T: Copy + Equal + Owned>(
  papers: Papers,
  start: T,
  apply: fn(Pattern, [T]) -> T,
) -> List<T> {
  var known = List.filled(3, List.filled(Name.all.size, start))
  loop {
    next = List.filled_by(3, number => {
      uses = Name.all.map(name => match destination(papers, number, name) {
        some((source, cited)) => known[source][Int(cited)]
        none => apply(:prose, [])
      })

      Name.all.map(name => apply(papers[number].rules.meaning(name) else :prose, uses))
    })

    if next == known { return next[0] }
    known = next
  }
}

pub fn unchecked(papers: Papers) -> List<Bool> { settled(papers, false, model.is_unclear) }

pub fn finishing(papers: Papers) -> List<Bool> { settled(papers, false, model.has_way_out) }

pub fn short_matches(papers: Papers) -> List<Language> {
  settled(papers, Language(), model.language)
}
