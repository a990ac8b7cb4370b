// The rules of the draft and of its sources. Each document is a scope, with names of its own.
import ./abnf { Citation }
import ./rulebook { Rulebook }

pub type ScopeId = Size

// The draft in the editor.
pub const own: ScopeId = 0

pub data Library { scopes: List<Scope> } where scopes.size > 0

// `title` is what messages call a source, such as "[URI]". `links` has each label that it lists.
pub data Scope { title: Text, book: Frozen<Rulebook>, links: Map<Text, Link> }

pub type Link = found(ScopeId) | unavailable(SourceFault)

// Why a label leads to no document.
pub type SourceFault =
  | missing
  | unreadable
  | not_utf8
  | not_ordinary
  | two_paths
  // The source is damaged.
  | unclosed_block(line: Size)
  | stray_line(line: Size)

// The words follow "its source". They're exported, so they quote nothing from it.
pub fn SourceFault.words(self) -> Text {
  match self {
    :missing => "is missing"
    :unreadable => "can't be read"
    :not_utf8 => "isn't UTF-8"
    :not_ordinary => "isn't an ordinary file"
    :two_paths => "is listed with two different paths"
    :unclosed_block(line) => "can't be read: the block on its line {line + 1} has no closing fence"
    :stray_line(line) =>
      "can't be read: its line {line + 1} neither starts a rule nor continues one"
  }
}

// A name in one document. `name` is its `abnf.key`.
pub data Key { scope: ScopeId, name: Text }

pub fn Key.new(scope: ScopeId, name: Str) -> Key { Key { scope, name: abnf.key(name) } }

pub fn Key.own(name: Str) -> Key { Key.new(own, name) }

// Returns a name as messages give it, such as "host [URI]".
pub fn Library.full_name(self, scope: ScopeId, name: Str) -> Text {
  if scope == own { name } else { "{name} {@scopes[scope].title}" }
}

// The same for a citation in `scope` that leads to no document. It says which source has that
// label.
pub fn Library.cited_name(self, scope: ScopeId, citation: Citation) -> Text {
  name = "{citation.name} [{citation.label}]"
  if scope == own { name } else { "{name} via {@scopes[scope].title}" }
}
