# Reviews

## 2027-01-08, at 9ebe981
I read the code and ran the built program in a terminal of 80 by 24. I tried reloads with unsaved
text, with undo, with each kind of line ending, through a link, from a slow writer, after a merge
conflict and with two editors on one file. I tried nested, broken and cut-off sources, an export
as a draft and as a source, blocks in lists, a draft of a megabyte, and examples of 800 KB. In 400
random sessions of keys, pastes, odd Unicode, resizes and reloads, nothing panicked.

Below, d.md is the ticket's draft of nine lines, with `year = 4DIGIT`. To change it is to rewrite
that rule as `year = 2*4DIGIT` from another program.

### Bugs, worst first
1. **A change to the file may never be announced, so an old draft is exported without warning.**
   - Input: open d.md, type ` (` at the end of line 4, and press Ctrl-E, which is refused. Change the
     file, and wait three seconds. Press Backspace, wait three seconds more, and press Ctrl-E.
   - Right: the bottom line says that the file has changed, at the latest once the refusal is gone.
     README.md and NOTES.md both say so of a reload that unsaved text holds back.
   - Seen: it never says so. The screen and the export have `4DIGIT`, and the bottom line says
     `Exported`. Only a save would ask.
   - It's the same if I type `x`, and the change comes after a search that found nothing (Ctrl-F,
     `zzz`, Enter). It's also the same if I type `x` and open the help: that covers all of the message
     but `Th`, and closing the help clears it.
2. **A save after undoing a reload can end lines with CR CR LF.**
   - Input: d.md has LF after its first line, and CR LF after the others. Open it. Another program
     gives every line CR LF, with or without changing the rule. After the reload, press Ctrl-Z and
     Ctrl-S.
   - Right: every line ends with one CR LF. The ticket says that later saves keep the new file's line
     endings. NOTES.md says that a change to just the endings is no step for Ctrl-Z, and that undoing
     a reload doesn't bring the old ones back.
   - Seen: Ctrl-Z makes the draft unsaved, and the save writes `# Years\r\n\r\r\n` and so on. Eight
     of the nine lines end with `\r\r\n`, which neither version had. The screen doesn't show it, and
     opening the file again and saving keeps it.
   - If the other program gives every line LF instead, the same keys write the old mixed endings back.
3. **Making the same edit as the file doesn't count as saved.** This one is minor.
   - Input: open d.md and type `x`. Another program puts `xy` at the start of the file. Once the
     bottom line says that it has changed, type `y`, and wait three seconds.
   - Right: the draft counts as saved. NOTES.md says that unsaved text holds a reload back "unless the
     file now has that very text".
   - Seen: the top still says unsaved, and Ctrl-S asks about overwriting a file with the same bytes.

### For the owner to decide
These look deliberate or aren't ruled out, but each could hurt. I saw them all.
- **Text that I've undone can be lost for good.** I paste a paragraph, the file changes, and I press
  Ctrl-Z once to compare. The reload follows, and neither Ctrl-Y nor Ctrl-Z brings the paragraph
  back. It's the same if the change comes just after the Ctrl-Z. NOTES.md says that there's nothing to
  redo, but rule 6 says that I'm asked first, and README.md advises that undo with no warning.
- **With unsaved text, Ctrl-E still exports the old draft after a pull,** which is what the ticket
  complained of. Even without bug 1, the one message goes at the next key. While typing steadily, I
  had it for about a tenth of a second. Should it stay, or should the export repeat it?
- **A source's error is silent unless it's in a rule that I rely on.** Let a.md have an `abnf` block
  with `a = "x"`, a blank line and `a =/ "y"`, but no closing fence. In a draft that cites `a`, an
  example that labels `y` as invalid passes, with no warning, and is exported. It's the same for bare
  ABNF with an RFC's page footer between `a = "x"` and its next line, `/ "y"`. Does rule 11 cover these?
- **If the file is removed, Ctrl-Q quits at once,** though the editor has the only copy. Nothing on
  the screen says that the file is gone.
- **A slow writer's empty file is reloaded.** After `(sleep 1; sed … copy.md) > d.md`, the cursor is
  at the start of the text, and undoing the reload gives an empty draft.
- **An export that has `=/` conflicts with itself.** With `a = "x"` and `a =/ "y"`, its appendix
  counts as a different definition of `a`. So examples that cite `a` from the export are unchecked.

## 2027-01-08, a second look, at 67c7e16
The code is the same, so the review above still stands. I looked where it didn't, in the built
program at 80 by 24: tabs, control characters and odd spaces, the limits of ABNF, the words and the
caret at a stop, captions and the appendix, finding, cutting, slow pastes and pastes of 20 MB,
signals, a lost terminal, and links, pipes and folders in place of the draft or its export. I timed
RFC 5322's ambiguous rules, a line of a megabyte, and typing after 22 large reloads. The slowest was
5,000 examples under a choice of 10,000 rules, at 31 seconds in the background. In 1,500 sessions of
random keys on drafts with odd layouts, nothing panicked, and undoing it all gave back the same bytes.

### Bugs, worst first
1. **A line that's indented by a tab may not continue its rule, so examples get wrong verdicts.**
   - Input: s.abnf has these lines, indented as in an RFC. `<TAB>` is a tab, so the second line starts
     ten columns in. It's what `unexpand` makes of ten spaces.

     ```
        date = 4DIGIT "-"
     <TAB>  month
        month = 2DIGIT
     ```

     The draft lists `[S] s.abnf`, and has `d = <date, see [S]>`, a `valid d` block with `2027-` and
     an `invalid d` block with `2027-01`. Press Ctrl-E.
   - Right: both examples fail, as they do with ten spaces. NOTES.md says that a line that's indented
     further than the rule above it continues that rule, and rule 1 says that an example passes as
     valid only if it matches.
   - Seen: the top counts 2 passing, with no warning, and both are exported as good examples. This
     isn't the earlier question about a source's errors, since this source has none.
   - With those lines in the draft's own `abnf` block, examples of `date` also pass wrongly. The export
     is then refused for a false error, on a line that the screen shows further in than `date`. If the
     line is `<TAB>/ "y"`, the error is "Indent this line to continue", though it's indented.
2. **The top doesn't say unsaved if the draft's name is long.**
   - Input: draft-ietf-httpbis-cache-19.md has `year = 4DIGIT` and `b = c`, `valid year` blocks with
     `2027` and `27`, and a `valid b` block. Open it in 80 columns, and press Enter.
   - Right: the top says unsaved, as in the ticket's case 3. That's an ordinary name for a draft, and
     nothing else on the screen says whether the text is saved.
   - Seen: before and after the key, the top is
     `draft-ietf-httpbis-cach…  ✓ 1 passing  ✗ 1 failing  ? 1 unchecked  ! 1 warning`. A quit still asks.
3. **Find can stick at one match, and never reach the others.** This one is minor.
   - Input: the draft has two lines, `क्षमा` and `भाषा`. Press Ctrl-F, type `ष`, and press Enter five times.
   - Right: the cursor gets to line 2. The bar says that Enter goes to the next match.
   - Seen: it stays at the start of line 1, with no message. With `कषमा` as line 1, it moves on. It
     also sticks in a search for a combining accent.

### For the owner to decide
These look deliberate or aren't ruled out, but each could hurt. I saw them all.
- **An export can overwrite another file without asking.** If d.export.md is a symbolic link, as a pull
  could make it, Ctrl-E replaces the file that it leads to. It also replaces a d.export.md that the
  draft lists as a source, and the rules that were cited from it are then gone.
- **Rescued text is easy to miss.** After a lost terminal it's in d.md.unsaved-1, but the message
  has nowhere to go. Opening d.md again shows the old text, and says nothing of that file.
- **Ctrl-S and Ctrl-Q do nothing while the find bar is open,** and there's no message. The bar stays
  open after a search, and with bug 2 nothing shows that the text wasn't saved.
- **An example can be passed over in silence.** With a no-break space in `valid year`, the fence looks
  right, but the block gets no mark or warning, and is exported with no caption. It's the same for
  `valid-year`. A block that's labeled `source`, for `sources`, has its paths exported with no warning.
- **A save parts the draft from its hard links,** which keep the old text.
