// The rules of RFC 5234's Appendix B, which every draft may use without defining them.
import ./abnf { Expression }

// None refers to another, so a draft that defines its own `digit` doesn't change HEXDIG.
pub type CoreRule { pub readonly name: Text, pub readonly expression: Expression }
  claim not abnf.has_name(@expression)

const written: List<(Text, Text)> = [
  ("ALPHA", "%x41-5A / %x61-7A"),
  ("BIT", "%x30-31"),
  ("CHAR", "%x01-7F"),
  ("CR", "%x0D"),
  ("CRLF", "%x0D.0A"),
  ("CTL", "%x00-1F / %x7F"),
  ("DIGIT", "%x30-39"),
  ("DQUOTE", "%x22"),
  ("HEXDIG", "%x30-39 / %x41-46 / %x61-66"),
  ("HTAB", "%x09"),
  ("LF", "%x0A"),
  ("LWSP", "*([%x0D.0A] (%x20 / %x09))"),
  ("OCTET", "%x00-FF"),
  ("SP", "%x20"),
  ("VCHAR", "%x21-7E"),
  ("WSP", "%x20 / %x09"),
]

// This is keyed by `abnf.key`.
pub const all: Map<Text, CoreRule> =
  Map.of(written, ((name, text)) => (abnf.key(name), read(name, text)))

fn read(name: Str, text: Str) -> CoreRule {
  expression = abnf.parse(text) catch _ { panic("a core rule is well formed") }
  if uses_rule(expression) { panic("a core rule refers to no other") }
  CoreRule { name, expression }
}

fn uses_rule(expression: Expression) -> Bool {
  claim result == abnf.has_name(expression)

  match expression {
    :name(_) | :citation(_) => true
    :sequence(parts) | :choice(parts) => parts.any(part => uses_rule(part))
    :repeat(part, _) => uses_rule(part)
    else => false
  }
}
