# Reviews

## 2027-01-08, at 9ebe981
I read the code and ran the built program in a terminal of 80 by 24. I tried reloads with unsaved
text, with undo, with each kind of line ending, through a link, from a slow writer, after a merge
conflict and with two editors on one file. I tried nested, broken and cut-off sources, an export
as a draft and as a source, blocks in lists, a draft of a megabyte, and examples of 800 KB. In 400
random sessions of keys, pastes, odd Unicode, resizes and reloads, nothing panicked.

Below, d.md is the ticket's draft of nine lines, with `year = 4DIGIT`. To change it is to rewrite
that rule as `year = 2*4DIGIT` from another program.

### Bugs, worst first
1. **A change to the file may never be announced, so an old draft is exported without warning.**
   - Input: open d.md, type ` (` at the end of line 4, and press Ctrl-E, which is refused. Change the
     file, and wait three seconds. Press Backspace, wait three seconds more, and press Ctrl-E.
   - Right: the bottom line says that the file has changed, at the latest once the refusal is gone.
     README.md and NOTES.md both say so of a reload that unsaved text holds back.
   - Seen: it never says so. The screen and the export have `4DIGIT`, and the bottom line says
     `Exported`. Only a save would ask.
   - It's the same if I type `x`, and the change comes after a search that found nothing (Ctrl-F,
     `zzz`, Enter). It's also the same if I type `x` and open the help: that covers all of the message
     but `Th`, and closing the help clears it.
2. **A save after undoing a reload can end lines with CR CR LF.**
   - Input: d.md has LF after its first line, and CR LF after the others. Open it. Another program
     gives every line CR LF, with or without changing the rule. After the reload, press Ctrl-Z and
     Ctrl-S.
   - Right: every line ends with one CR LF. The ticket says that later saves keep the new file's line
     endings. NOTES.md says that a change to just the endings is no step for Ctrl-Z, and that undoing
     a reload doesn't bring the old ones back.
   - Seen: Ctrl-Z makes the draft unsaved, and the save writes `# Years\r\n\r\r\n` and so on. Eight
     of the nine lines end with `\r\r\n`, which neither version had. The screen doesn't show it, and
     opening the file again and saving keeps it.
   - If the other program gives every line LF instead, the same keys write the old mixed endings back.
3. **Making the same edit as the file doesn't count as saved.** This one is minor.
   - Input: open d.md and type `x`. Another program puts `xy` at the start of the file. Once the
     bottom line says that it has changed, type `y`, and wait three seconds.
   - Right: the draft counts as saved. NOTES.md says that unsaved text holds a reload back "unless the
     file now has that very text".
   - Seen: the top still says unsaved, and Ctrl-S asks about overwriting a file with the same bytes.

### For the owner to decide
These look deliberate or aren't ruled out, but each could hurt. I saw them all.
- **Text that I've undone can be lost for good.** I paste a paragraph, the file changes, and I press
  Ctrl-Z once to compare. The reload follows, and neither Ctrl-Y nor Ctrl-Z brings the paragraph
  back. It's the same if the change comes just after the Ctrl-Z. NOTES.md says that there's nothing to
  redo, but rule 6 says that I'm asked first, and README.md advises that undo with no warning.
- **With unsaved text, Ctrl-E still exports the old draft after a pull,** which is what the ticket
  complained of. Even without bug 1, the one message goes at the next key. While typing steadily, I
  had it for about a tenth of a second. Should it stay, or should the export repeat it?
- **A source's error is silent unless it's in a rule that I rely on.** Let a.md have an `abnf` block
  with `a = "x"`, a blank line and `a =/ "y"`, but no closing fence. In a draft that cites `a`, an
  example that labels `y` as invalid passes, with no warning, and is exported. It's the same for bare
  ABNF with an RFC's page footer between `a = "x"` and its next line, `/ "y"`. Does rule 11 cover these?
- **If the file is removed, Ctrl-Q quits at once,** though the editor has the only copy. Nothing on
  the screen says that the file is gone.
- **A slow writer's empty file is reloaded.** After `(sleep 1; sed … copy.md) > d.md`, the cursor is
  at the start of the text, and undoing the reload gives an empty draft.
- **An export that has `=/` conflicts with itself.** With `a = "x"` and `a =/ "y"`, its appendix
  counts as a different definition of `a`. So examples that cite `a` from the export are unchecked.
