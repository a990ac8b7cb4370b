# Notes

## Open questions about the spec
- **May a source's rule have its `=` on the line after its name?** RFC 5234 allows that, and so does
  my own draft. But the name's line doesn't start with a name and `=`, so as the ticket words it, the
  whole source can't be read. The warning gives that line.

## Rules that must always hold
1. An example passes as valid only if the whole of it matches its named rule, and as invalid only if
   it doesn't.
2. No rule hangs the editor, however it recurses.
3. An example that relies on an undefined rule is marked as unchecked. It neither passes nor fails.
4. The appendix contains every rule of my own exactly once, and none of a source's.
5. The marks that I see are about the text that I see, and never about an earlier version.
6. I don't lose what I typed, or overwrite someone else's changes, without being asked.
7. A rule of mine gets the warning that nothing can match it just when it can never finish, and
   finding that out never hangs the editor.
8. Everything that could come next can be read on a screen of 80 by 24.
9. Nothing that I type as prose can throw my unsaved text away or end the editor.
10. A cited rule matches just the messages that it matches in its own document, whatever names my
    draft or another source uses.
11. An example that relies on a source's missing or broken rule never passes or fails.
12. No source hangs the editor, however the documents cite each other.
13. After a reload, the marks and the export are just those that I'd get by opening that text afresh.
14. A reload never writes to any file.
15. No example passes or fails by just a part of a source's rule.
16. Whatever Ctrl-Z or Ctrl-Y could bring back before a reload, they can bring back after it.
17. An export changes no file but its own, and never a source.

## Other rules
- Rules are in ABNF, inside a Markdown file. The export is Markdown too.
- The draft has to be UTF-8. It keeps its line endings and its byte order mark.
- Quitting with unsaved text, by Ctrl-Q or Ctrl-C, asks first. Ctrl-S saves and quits, Ctrl-D discards
  and quits, and Escape or Ctrl-C goes back. If that save fails, or meets someone else's change, the
  editor stays open. With nothing unsaved, both keys quit at once.
- If something else has changed the file, and it hasn't been reloaded, a save asks first, and only
  Ctrl-O says yes. A reload withdraws that question.
- Unsaved text holds a reload back, unless the file now has that very text. If I undo all that's
  unsaved, the reload follows. No key takes the file's text.
- The message that a reload is held back replaces an earlier one of success, but not one of failure.
  It goes while the file is missing or can't be read.
- An export looks at the draft's file just then. If its message starts `The file has changed.`, it
  keeps to one row, and its end may be cut off.
- Undo has no limit, so each reload keeps the part of the text that it replaced until the editor ends.
- A save that failed isn't a change either, even if its text reached the file. It's still unsaved.
- In a reload, the cursor counts characters as the arrow keys do, so a letter with its accents is one.
  The view keeps its top line, if the cursor is then in sight.
- A reload that leaves the text as it is, as when only the line endings change, is no step for Ctrl-Z.
  Undoing a reload doesn't bring back the old line endings or byte order mark.
- If a signal or a lost terminal ends the editor, unsaved text goes to a new file,
  FILE.unsaved-N, with the draft's permissions, or is printed if that fails.
- Spaces at the end of an example's line are part of it. The fence's indentation isn't.
- A fence has to start its line or a list's item. Rules, examples and sources inside a `>`
  quotation are prose, and get a warning. So does a block whose second word is a label or a rule's
  name, as in `http valid request` or `vaild request`.
- A fence that's indented by four spaces counts, though Markdown shows it as plain code. To show a
  block without its counting, put it inside a longer fence.
- A closing fence may be indented as far as its opening one, or by three spaces. One that's further
  in is part of the block.
- A block with no closing fence is an error, and is read as far as its first blank line.
- From a line that starts with `<!--` to the next that has `-->`, blocks don't count. A comment with
  no end is an error, and hides nothing.
- A line that's indented further than the rule above it continues that rule, unless it starts with a
  name and an `=`. There a tab reaches the next multiple of eight columns from the line's start, as on
  the screen, in a source too. A line that's further out than its fence counts as level with it.
- In the appendix, a rule's later lines keep the indentation that they add to its first. If their
  tabs and spaces don't allow that, they get spaces.
- A rule may be quoted again if it's the same, apart from spacing and comments.
- Brackets in a rule nest at most 200 deep, and a value has at most 32 bits.
- A name that isn't defined gets one warning for each rule that uses it, at the first definition
  that does.
- A draft's own rule replaces a core rule of the same name, and `=/` adds to one. Changing one core
  rule doesn't change the others: a draft's own DIGIT leaves HEXDIG as it is.
- A rule can never finish if every way through it needs a recursion with no way out, its own or
  another rule's. It gets one warning, at its first definition in the draft, even if that's a `=/`.
  Every `=/` is a way through. Prose is taken to be able to finish, and so is a name that's
  undefined, conflicting, unreadable or only added to, or cited from a source that can't be read.
- In a recursion with no way out, an example is followed as far as the rules go, and what could come
  next is what they ask for there.
- An example is also unchecked if it relies on `<prose>` (apart from `0<prose>`), or on a name that
  has only `=/`. That holds even if it would match without that part of the rule.
- What could come next names a core rule only at its start. For LWSP it lists the characters.
- When the panel shows a warning, it shows all the warnings on that line.
- The panel takes at most a third of the screen. If it cuts something short at its foot, the screen
  says that F5 shows the rest. F5 works in the text and in the find bar. In its view, nothing can be
  typed, and Escape or Ctrl-C goes back.
- A check that takes more than about 130 million steps (a few seconds) is given up, so that it can't
  use all the memory, and its example is unchecked. That allows for about a megabyte of JSON, 5,000
  levels of right recursion, or 700 characters under `a = a a / "x"`.
- A conflicting or unreadable rule refuses the export, and so does an example that's still being
  checked. Failing and unchecked examples don't, and are flagged in it.
- The export names the core rules that the draft uses, and the rules that it leaves undefined, below
  the appendix's rules.
- A file is kept from an export even if it's listed by a damaged source, under a label with two paths,
  or by a hard link. A source that can't be opened or isn't UTF-8 lists nothing. If a listed file is
  missing, an export may create it, and the next is refused.
- Comments and quotations are exported as they're written, even with a `sources` block inside.
- An export has the permissions of any new file, even if the draft is private.
- In a `sources` block, a label is any text but `]`, and the path is the rest of the line, without the
  spaces around it. Two paths are the same only if they're spelled the same. Each line that gives a
  label another path than its first is an error, and that label then leads to no source.
- A citation has exactly `, see [` between its name and its label. `0<…>` is the empty text even if
  it's a citation, and relies on nothing.
- A source is a draft if the path that lists it ends in `.md`, in lower case. A document that's
  reached by a symbolic link, even my draft, lists its sources from the folder that it's really in.
- A source that can't be read has its warning at the first line with its label, and the rules that
  cite it get none. A cited name with no meaning gets one warning for each rule of mine that cites it.
- A source that has several labels is named by the first, and by mine before another source's. If a
  source's label for a document is also one for another, the name adds the label of mine that leads
  there, as in `host [URI] via [HTTP]`. My own rules have no label, even in a circle.
- If a source has just changed, and its examples take a while to check, Ctrl-E is refused until then.
