import ./drafts { grammar_of }
import ./library { Key }
import ./earley
import ./grammar { Grammar }

// As RFC 5234 prints them in Appendix B.1, where some refer to others.
const appendix_b = """
  ALPHA  = %x41-5A / %x61-7A
  BIT    = "0" / "1"
  CHAR   = %x01-7F
  CR     = %x0D
  CRLF   = CR LF
  CTL    = %x00-1F / %x7F
  DIGIT  = %x30-39
  DQUOTE = %x22
  HEXDIG = DIGIT / "A" / "B" / "C" / "D" / "E" / "F"
  HTAB   = %x09
  LF     = %x0A
  LWSP   = *(WSP / CRLF WSP)
  OCTET  = %x00-FF
  SP     = %x20
  VCHAR  = %x21-7E
  WSP    = SP / HTAB
  """

fn matches(grammar: Grammar, name: Str, message: [u32]) -> Bool {
  earley.recognize(grammar.nodes, grammar.roots[Key.own(name)], message, 10_000).0 is :matched
}

test "the core rules match what the RFC's do" {
  names = appendix_b.lines().map(line => copy abnf.leading_name(line))
  expect all.map((_, rule) => rule.name) == names

  // Every code, and every run of up to four that could be white space.
  var messages: List<List<u32>> = [[]]
  for _ in 0..4 {
    messages =
      [[]] + messages.flat_map(start => [0x09, 0x0a, 0x0d, 0x20].map(code => start + [u32(code)]))
  }

  for code in 0..=0x100 { messages.push([u32(code)]) }

  (built_in, printed) = (grammar_of(""), grammar_of(appendix_b))
  for name in names {
    expect messages.filter(message => matches(built_in, name, message))
      == messages.filter(message => matches(printed, name, message))
  }
}
