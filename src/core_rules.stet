// The rules of RFC 5234's Appendix B, which every draft may use without defining them.
import ./abnf { Expression }

pub data CoreRule { name: Text, expression: Expression }

// None refers to another, so a draft that defines its own `digit` doesn't change HEXDIG.
const written: List<(Text, Text)> = [
  ("ALPHA", "%x41-5A / %x61-7A"),
  ("BIT", "%x30-31"),
  ("CHAR", "%x01-7F"),
  ("CR", "%x0D"),
  ("CRLF", "%x0D.0A"),
  ("CTL", "%x00-1F / %x7F"),
  ("DIGIT", "%x30-39"),
  ("DQUOTE", "%x22"),
  ("HEXDIG", "%x30-39 / %x41-46 / %x61-66"),
  ("HTAB", "%x09"),
  ("LF", "%x0A"),
  ("LWSP", "*([%x0D.0A] (%x20 / %x09))"),
  ("OCTET", "%x00-FF"),
  ("SP", "%x20"),
  ("VCHAR", "%x21-7E"),
  ("WSP", "%x20 / %x09"),
]

pub const all: List<CoreRule> = written.map(((name, text)) => CoreRule {
  name,
  expression: abnf.parse(text) catch _ { panic("a core rule is well formed") },
})

pub fn find(name: Str) -> read CoreRule? {
  all.first_where(rule => rule.name.equals_no_case_ascii(name))
}
