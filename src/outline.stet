// All that can be read from a draft's text and its sources without running the parser.
import ./abnf
import ./compile
import ./draft { Block, Draft, Fence, Place, Problem }
import ./endless
import ./example { Example, Label, Question }
import ./grammar { Gap, Grammar }
import ./library { Key, Library, own }
import ./rulebook { Rulebook }
import ./shelf { Shelf }
import ./sources { Listing }

// An example that's written wrongly has a problem, and no question.
pub data Entry { example: Example, question: Question? }

// The lists are in the draft's order.
pub type Outline {
  pub readonly blocks: List<Block>,
  pub readonly book: Frozen<Rulebook>,
  pub readonly listing: Listing,
  pub readonly library: Library,
  pub readonly grammar: Grammar,
  pub readonly entries: List<Entry>,
  pub readonly problems: List<Problem>,
}
  claim identical(@library.scopes[own].book, @book)
  claim compile.is_compiled(@library, @grammar)
  claim every entry in @entries { is_faithful(entry) }

// Whether the entry asks about its example's own rule and message.
spec fn is_faithful(entry: Entry) -> Bool {
  question = entry.question else return not (entry.example.question() returns _)
  question.rule == entry.example.rule()
    and question.key == Key.own(question.rule)
    and if entry.example.question() returns asked { question == asked } else { true }
}

pub fn read(text: Str, shelf: Shelf = Shelf {}) -> Outline {
  claim result.blocks == draft.read(text).blocks
    and identical(result.book.value, rulebook.read(result.blocks))

  claim identical(result.listing, sources.read(result.blocks))
    and identical(result.library, shelf.library(result.book, result.listing.paths))

  // No example is overlooked.
  claim result.entries.map(entry => entry.example)
    == result.blocks.filter_map(block => Example.of(block))

  // Nor is any rule that can never finish.
  claim every each in endless.warnings(result.library, result.grammar) { result.problems.has(each) }
  claim terminates

  Draft { blocks, quoted, problems: in_prose } = draft.read(text)
  book = Frozen.of(rulebook.read(blocks))
  listing = sources.read(blocks)
  library = shelf.library(book, listing.paths)
  grammar = compile.compile(library)

  var entries = List<Entry>()
  var problems = in_prose + book.errors() + undefined_names(book.value, grammar)
  problems.append(listing.errors + unavailable_sources(listing, library))
  problems.append(meaningless_citations(library, grammar))
  problems.append(endless.warnings(library, grammar))
  for block in blocks {
    if Example.of(block) is some(example) {
      question: Question? = example.question() catch problem {
        problems.push(problem)
        none
      }

      entries.push(Entry { example, question })
    } else if (block.problem() else mistaken_label(block, grammar)) is some(problem) {
      problems.push(problem)
    }
  }

  problems.append(quoted.filter_map(((place, fence)) => quoted_block(place, fence)))
  problems.sort_by(problem => problem.place.line)
  Outline { blocks, book, listing, library, grammar, entries, problems }
}

pub fn Outline.block_at(self, line: Size) -> read Block? {
  block = try @blocks.get(@blocks.partition_point(each => each.last_line() < line))
  if block.first_line <= line { block } else { none }
}

// Returns the index of the example that has this line.
pub fn Outline.entry_at(self, line: Size) -> Size? {
  index = @entries.partition_point(entry => entry.example.block.last_line() < line)
  if (try @entries.get(index)).example.block.first_line <= line { index } else { none }
}

pub fn Outline.problem_at(self, line: Size) -> read Problem? {
  problem = try @problems.get(@problems.partition_point(each => each.place.line < line))
  if problem.place.line == line { problem } else { none }
}

pub fn Outline.warnings_at(self, line: Size) -> List<Problem> {
  @problems.filter(problem => problem.place.line == line and problem.severity is :warning)
}

// These are only warnings, since a draft may take rules from another document.
fn undefined_names(book: Rulebook, grammar: Grammar) -> List<Problem> {
  var problems = List<Problem>(), reported = Set<(Text, Text)>()
  for key, rule in book.rules {
    for each in rule.definitions {
      for name in each.used_names() {
        if grammar.roots.has(Key.own(name)) or not reported.add((key, abnf.key(name))) { continue }
        problems.push(Problem {
          place: each.place,
          message: "`{rule.name()}` uses `{name}`, which isn't defined.",
          severity: :warning,
        })
      }
    }
  }

  problems
}

fn unavailable_sources(listing: Listing, library: Library) -> List<Problem> {
  library.scopes[own].links.filter_map((label, link) => {
    :unavailable(fault) = link else return none

    // That's already an error.
    if fault is :two_paths { return none }
    Problem {
      place: listing.places[label],
      message: "The source [{label}] {fault.words()}.",
      severity: :warning,
    }
  })
}

// Only the cited name itself counts. What's wrong further on in a source isn't the draft's problem.
fn meaningless_citations(library: Library, grammar: Grammar) -> List<Problem> {
  scope = library.scopes[own]
  if scope.links.is_empty() { return [] }

  var problems = List<Problem>(), reported = Set<(Text, Key)>()
  for key, rule in scope.book.rules {
    for each in rule.definitions {
      for citation in each.citations() {
        some(:found(source)) = scope.links.get(citation.label) else continue
        cited = Key(source, citation.name)
        gap: Gap = match grammar.roots.get(cited).map(root => grammar.nodes[root]) {
          none => :undefined(library.full_name(source, citation.name))
          some(:gap(found)) => found
          some(_) => continue
        }

        if not reported.add((key, cited)) { continue }
        problems.push(Problem {
          place: each.place,
          message: "`{rule.name()}` cites {gap.description()}.",
          severity: :warning,
        })
      }
    }
  }

  problems
}

fn is_label(word: Str) -> Bool { Label.from_name(word.lower_ascii()) is not none }

// Without this, a slip such as "vaild" or "http valid" would quietly turn an example into plain
// code.
fn mistaken_label(block: Block, grammar: Grammar) -> Problem? {
  second = try block.fence.words.get(1)
  message = if is_label(second) {
    "To have this checked, put `{second}` right after the fence."
  } else if block.kind() != "abnf"
      and block.kind() != sources.kind
      and grammar.roots.has(Key.own(second)) {
    "To have this checked against `{second}`, label it as valid or invalid."
  } else {
    return none
  }

  Problem { place: block.start(), message, severity: :warning }
}

// This is only a warning, since a draft may quote another document.
fn quoted_block(place: Place, fence: Fence) -> Problem? {
  message = if fence.kind() == sources.kind {
    "This block is in a quotation, so no source in it counts, and the export will show its paths."
  } else if fence.kind() == "abnf" or is_label(fence.kind()) {
    "This block is in a quotation, so it isn't checked, and no rule in it counts."
  } else {
    return none
  }

  Problem { place, message, severity: :warning }
}

test "problems of every kind are listed in the draft's order" {
  text = "```vaild a\n```\n```valid\n```\n```abnf\na = b B\nc = (\n```\n```json\n"
  expect read(text).problems.map(problem => (problem.place.line, problem.severity))
    == [(0, :warning), (2, :error), (5, :warning), (6, :error), (8, :error)]
}
