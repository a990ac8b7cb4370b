# Notes

## Open questions about the spec
- **Which notation?** The spec names none. Rules are in ABNF (RFC 5234 and RFC 7405), which most
  standards use, inside a Markdown file. The export is Markdown too.
- **What if one name has two different definitions, or a rule can't be read?** There's then no one
  rule to check against or to print. Examples that rely on it are unchecked, and the export is
  refused until it's mended.
- **May a draft with failing examples be exported?** Yes, since drafts circulate unfinished. The
  export says which examples fail or are unchecked.
- **Where does an example stop in a recursion that has no way out,** such as `list = item "," list`?
  It's followed as far as the rules go, and what could come next is what they ask for there, though
  no message could ever finish. That names the faulty rule, where stopping before it wouldn't. Every
  invalid example of such a rule passes, and the rule gets no warning. It could have one.
- **Should rules and examples in a `>` quotation count?** They don't, since a draft may quote another
  document, and each gets a warning. Reading them would suit a draft that has examples in notes.
- **Is a fence that's indented by four spaces outside a list a block?** It is here, so that no
  indented example goes unchecked. Markdown shows it as plain code, with its fences. To show a block
  without its counting, put it inside a longer fence.
- **Does changing a core rule change the others?** It doesn't: a draft's own DIGIT leaves HEXDIG as it
  is, and `WSP =/` leaves LWSP. A tool that appended RFC 5234's rules to the draft would differ.
- **Should one letter discard unsaved text?** After Ctrl-Q or Ctrl-C, `n` does, as in other editors.
  Someone who hits Ctrl-C to copy, and types on, can lose her changes. It could take a Ctrl key.
- **What's the export called, and who may read it?** It replaces the draft's extension, so draft-1.0
  and draft-1.1 overwrite each other's export. It's meant for readers, so it has the permissions of
  any new file, even if the draft is private.

## Rules that must always hold
1. An example passes as valid only if the whole of it matches its named rule, and as invalid only if
   it doesn't.
2. No rule hangs the editor, however it recurses.
3. An example that relies on an undefined rule is marked as unchecked. It neither passes nor fails.
4. The appendix contains every rule exactly once.
5. The marks that I see are about the text that I see, and never about an earlier version.
6. I don't lose what I typed, or overwrite someone else's changes, without being asked.

## Other rules
- The draft has to be UTF-8. It keeps its line endings and its byte order mark.
- If something else has changed the file, a save asks first, and only Ctrl-O says yes.
- If a signal or a lost terminal ends the editor, unsaved text goes to a new file,
  FILE.unsaved-N, with the draft's permissions, or is printed if that fails.
- Spaces at the end of an example's line are part of it. The fence's indentation isn't.
- A fence has to start its line or a list's item. Rules and examples inside a `>` quotation are
  prose, and get a warning. So does a block whose second word is a label or a rule's name, as in
  `http valid request` or `vaild request`.
- A closing fence may be indented as far as its opening one, or by three spaces. One that's further
  in is part of the block.
- A block with no closing fence is an error, and is read as far as its first blank line.
- From a line that starts with `<!--` to the next that has `-->`, blocks don't count. A comment with
  no end is an error, and hides nothing.
- A line that's indented further than the rule above it continues that rule, unless it starts with a
  name and an `=`.
- A rule may be quoted again if it's the same, apart from spacing and comments.
- Brackets in a rule nest at most 200 deep, and a value has at most 32 bits.
- A name that isn't defined gets one warning for each rule that uses it, at the first definition
  that does.
- A draft's own rule replaces a core rule of the same name, and `=/` adds to one.
- An example is also unchecked if it relies on `<prose>` (apart from `0<prose>`), or on a name that
  has only `=/`. That holds even if it would match without that part of the rule.
- What could come next names a core rule only at its start. For LWSP it lists the characters. The
  panel takes at most a third of the screen, and cuts a longer list short with an ellipsis.
- A check that takes more than about 130 million steps (a few seconds) is given up, so that it can't
  use all the memory, and its example is unchecked. That allows for about a megabyte of JSON, 5,000
  levels of right recursion, or 700 characters under `a = a a / "x"`.
- The export is refused while any example is still being checked.
- The export replaces the last one without asking. It names the core rules that the draft uses, and
  the rules that it leaves undefined, below the appendix's rules.
