// Reads one file that's listed as a source: its rules, the sources that it lists, and any damage.
import ./definition
import ./draft { Block }
import ./files
import ./library { SourceFault }
import ./rulebook { Rulebook }
import ./sources { Listing }

// A file is one source however its path is spelled, and so a circle comes to an end.
pub data Identity { location: Text, is_draft: Bool }

pub fn Identity.of(path: Str) -> Identity {
  Identity { location: files.locate(path), is_draft: path.ends_with(".md") }
}

pub data SourceFile { text: Text, listing: Listing, rules: Rules }

// Damage could hide a part of any rule, so none of a damaged file's rules is used.
pub type Rules = whole(Frozen<Rulebook>) | damaged(SourceFault)

// What a read finds. The rules of a new text are left until they're asked for, since they take the
// longest to parse, and an export only needs the paths.
pub type Found = as_before(Frozen<SourceFile>) | new_text(Text, List<Block>)

// This always reads the file, since its size and time can hide a change.
pub fn read(identity: Identity, earlier: read Frozen<SourceFile>?) -> Found fails SourceFault {
  text = files.read_source(identity.location)
  if earlier is some(file) and file.text == text { return :as_before(file) }
  blocks = if identity.is_draft { draft.read(text).blocks } else { [draft.bare_rules(text)] }
  :new_text(text, blocks)
}

pub fn Found.all_paths(self) -> List<Text> {
  match self {
    :as_before(file) => file.listing.all_paths
    :new_text(_, blocks) => sources.read(blocks).all_paths
  }
}

pub fn Found.parsed(take self) -> Frozen<SourceFile> {
  match take self {
    :as_before(file) => file
    :new_text(text, blocks) =>
      Frozen.of(SourceFile { text, listing: sources.read(blocks), rules: read_rules(blocks) })
  }
}

fn read_rules(blocks: [Block]) -> Rules {
  for block in blocks {
    if not block.is_closed { return :damaged(:unclosed_block(block.first_line)) }
    if block.kind() == "abnf" and definition.first_stray_line(block) is some(line) {
      return :damaged(:stray_line(line))
    }
  }

  :whole(Frozen.of(rulebook.read(blocks)))
}
