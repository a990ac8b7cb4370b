// A grammar in the form that the parser runs: numbered nodes, which refer to each other.
import ./abnf { Case, Times }
import ./library { Key, SourceFault }

pub type Id = Size

pub type Node =
  | symbol(Symbol)
  | sequence(List<Id>)
  | choice(List<Id>)
  | repeat(Id, Times)
  | gap(Gap)

// One character or byte from `low` to `high`. With `any_case`, an ASCII letter may be in either
// case.
pub data Symbol { low: u32, high: u32, case: Case }

// Something that a rule refers to, and that has no meaning that could be checked. A source's names
// have its label.
pub type Gap =
  | undefined(Text)
  // The draft has only =/ for this name, as when it extends another document's rule.
  | incomplete(Text)
  // A citation whose label leads to no document.
  | unavailable(Box<Unavailable>)
  // A rule of the draft's whose definition can't be read, or has two that disagree.
  | broken_in_draft(Text)
  | prose_in_draft(Text)
  // A source has no marks to look at, so these say more than the two above.
  | unreadable_in_source(Text)
  | conflicting_in_source(Text)
  | prose_in_source(Box<SourceProse>)

// These are boxed in a Gap so that they don't make every node larger.
pub data Unavailable { name: Text, fault: SourceFault }
pub data SourceProse { words: Text, rule: Text }

pub fn Gap.description(self) -> Text {
  match self {
    :undefined(name) => "`{name}`, which isn't defined"
    :incomplete(name) => "`{name}`, which is added to but isn't defined"
    :broken_in_draft(name) => "`{name}`, whose definition has an error"
    :prose_in_draft(words) => "`<{words}>`, which is prose"
    :unavailable(cited) => "`{cited.name}`, whose source {cited.fault.words()}"
    :unreadable_in_source(name) => "`{name}`, whose definition can't be read"
    :conflicting_in_source(name) => "`{name}`, which has conflicting definitions"
    :prose_in_source(prose) => "`<{prose.words}>` in `{prose.rule}`, which is prose"
  }
}

pub fn Symbol.accepts(self, code: u32) -> Bool {
  @low <= code <= @high or (@case is :any_case and @low <= other_case(code) <= @high)
}

fn other_case(code: u32) -> u32 {
  match code {
    0x41..=0x5a => code + 0x20
    0x61..=0x7a => code - 0x20
    else => code
  }
}

// Where a node comes from, for messages. `core_rule` is set in a copy of a rule such as DIGIT.
pub data Origin { rule: Text, core_rule: Text? = none }

// `origins` has an entry for each node, and `roots` has each rule's node in any document. There
// are no line numbers here, so editing the prose leaves the grammar equal to what it was.
pub data Grammar { nodes: List<Node>, origins: List<Origin>, roots: Map<Key, Id> }
