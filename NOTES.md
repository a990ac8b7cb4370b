# Notes

## Rules that must always hold
1. An example passes as valid only if the whole of it matches its named rule, and as invalid only if
   it doesn't.
2. Nothing hangs the editor, however the rules recurse or the documents cite each other. That
   includes finding out which rules can never finish.
3. An example that relies on an undefined rule, or on a source's missing or broken one, is marked as
   unchecked. It never passes or fails, even by the part of a source's rule that could be read.
4. A cited rule matches just the messages that it matches in its own document, whatever names my
   draft or another source uses.
5. A rule of mine gets the warning that nothing can match it just when it can never finish.
6. The marks that I see are about the text that I see, and never about an earlier version. After a
   reload, they and the export are just those that I'd get by opening that text afresh.
7. Everything that could come next can be read on a screen of 80 by 24.
8. The appendix contains every rule of my own exactly once, and none of a source's.
9. I don't lose what I typed, or overwrite someone else's changes, without being asked. Nothing that
   I type as prose can throw my unsaved text away or end the editor. Whatever Ctrl-Z or Ctrl-Y could
   bring back before a reload, they can bring back after it.
10. A reload never writes to any file. An export changes no file but its own, and never a source.

## Other rules
These are the ones that neither SPEC.md nor README.md gives.

### Blocks
- A fence has to start its line or a list's item. One that's indented by four spaces counts, though
  Markdown shows it as plain code. To show a block without its counting, put it inside a longer fence.
- A closing fence may be indented as far as its opening one, or by three spaces. One that's further
  in is part of the block.
- A block with no closing fence is an error, and is read as far as its first blank line.
- A comment runs from a line that starts with `<!--` to the next that has `-->`. One with no end is an
  error, and hides nothing.
- Rules, examples and sources inside a `>` quotation get a warning. So does a block whose second word
  is a label or a rule's name, as in `http valid request` or `vaild request`.
- Spaces at the end of an example's line are part of it. The fence's indentation isn't.

### Rules
- A line that's indented further than the rule above it continues that rule, unless it starts with a
  name and an `=`. There a tab reaches the next multiple of eight columns from the line's start, as on
  the screen, in a source too. A line that's further out than its fence counts as level with it.
- A rule may be quoted again if it's the same, apart from spacing and comments. Two different
  definitions are an error, and so is one that can't be read.
- Brackets in a rule nest at most 199 deep, and a value has at most 32 bits.
- A name that isn't defined gets one warning for each rule that uses it, at the first definition
  that does.
- A draft's own rule replaces a core rule of the same name, and `=/` adds to one. Neither changes the
  other core rules: a draft's own DIGIT leaves HEXDIG as it is.
- A rule can never finish if every way through it needs a recursion with no way out, its own or
  another rule's. Its warning is at its first definition in the draft, even if that's a `=/`. Every
  `=/` is a way through. Prose is taken to be able to finish, and so is a name that's undefined,
  conflicting, unreadable or only added to, or cited from a source that can't be read.

### Examples and the panel
- An example is unchecked if it relies on `<prose>`, or on a name that has only `=/`, even if it would
  match without that part of the rule. But `0<…>` is the empty text, and relies on nothing, even if
  it's a citation.
- A check that takes more than about 130 million steps (a few seconds) is given up, so that it can't
  use all the memory. That allows for about a megabyte of JSON, 5,000 levels of right recursion, or
  700 characters under `a = a a / "x"`.
- In a recursion with no way out, an example is followed as far as the rules go, and what could come
  next is what they ask for there.
- What could come next names a core rule only at its start. For LWSP it lists the characters.
- When the panel shows a warning, it shows all the warnings on that line.
- The panel takes at most a third of the screen. If it cuts something short at its foot, the screen
  says that F5 shows the rest. F5 works in the text and in the find bar. In its view, nothing can be
  typed, and Ctrl-C goes back as Escape does.

### Sources
- In a `sources` block, a label is any text but `]`, and the path is the rest of the line, without the
  spaces around it. Two paths are the same only if they're spelled the same. A label with two paths
  leads to no source, and its error is on each line that differs from its first.
- A citation has exactly `, see [` between its name and its label.
- It's the path that lists a source that has to end in `.md`, in lower case, for it to be read as a
  draft. A document that's reached by a symbolic link, even my draft, lists its sources from the
  folder that it's really in.
- A source that can't be read has its warning at the first line with its label, and the rules that
  cite it get none. A cited name with no meaning gets one warning for each rule of mine that cites it.
- A source that has several labels is named by the first, and by mine before another source's. If a
  source's label for a document is also one for another, the name adds the label of mine that leads
  there, as in `host [URI] via [HTTP]`. My own rules have no label, even in a circle.

### Saving and reloading
- The draft has to be UTF-8. It keeps its line endings and its byte order mark.
- Ctrl-C takes back the question about quitting, as Escape does. If the save that answers it fails, or
  meets someone else's change, the editor stays open.
- A reload withdraws the question about overwriting someone else's change.
- Unsaved text doesn't hold a reload back if the file now has that very text.
- The message that a reload is held back replaces an earlier one of success, but not one of failure.
  It goes while the file is missing or can't be read.
- What a failed save left in the file isn't a change, and that text is still unsaved.
- In a reload, the cursor counts characters as the arrow keys do, so a letter with its accents is one.
  The view keeps its top line, if the cursor is then in sight.
- Undo has no limit, so each reload keeps the part of the text that it replaced until the editor ends.
- A reload that leaves the text as it is, as when every LF becomes CR LF, is no step for Ctrl-Z, and
  undoing a reload doesn't bring back the old byte order mark or line endings. But in a file with
  mixed line endings, the CRs are part of the text. So undoing that file's reload does bring them back,
  and a save can then write CR CR LF.
- If a signal or a lost terminal ends the editor, the file of rescued text has the draft's
  permissions. If it can't be written, the text is printed.

### Exporting
- The export names the core rules that the draft uses, and the rules that it leaves undefined, below
  the appendix's rules.
- In the appendix, a rule's later lines keep the indentation that they add to its first. If their
  tabs and spaces don't allow that, they get spaces.
- A file is kept from an export even if it's listed by a damaged source, under a label with two paths,
  or by a hard link. A source that can't be opened or isn't UTF-8 lists nothing. If a listed file is
  missing, an export may create it, and the next is refused.
- An export looks at the draft's file just then. If its message starts `The file has changed.`, it
  keeps to one row, and its end may be cut off.
- An export has the permissions of any new file, even if the draft is private.
