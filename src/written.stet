// What a draft's rules mean as they're written, by RFC 5234 and RFC 7405. It says nothing of nodes
// or of the parser.
import ./abnf { Expression }
import ./core_rules
import ./rulebook { Rulebook }

// Whether the name with this key has a meaning, from the draft or else from the core rules.
pub spec fn is_defined(book: Rulebook, key: Str) -> Bool {
  rule = book.rules.get(key) else return core_rules.all.has(key)
  rule.is_clear() and (rule.has_base() or core_rules.all.has(key))
}

// Whether this is one of the name's alternatives. An = replaces a core rule, and a =/ adds to it.
pub spec fn is_option(book: Rulebook, key: Str, option: Expression) -> Bool {
  is_core = core_rules.all.get(key) is some(core) and core.expression == option
  rule = book.rules.get(key) else return is_core
  is_defined(book, key) and (rule.says(option) or (is_core and not rule.has_base()))
}
