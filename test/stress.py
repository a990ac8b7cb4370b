#!/usr/bin/env python3
"""Types into the built program, PROGRAM, with a huge draft, slow rules and files that change."""
import fcntl, os, pathlib, pty, re, select, signal, struct, termios, time

PROGRAM = os.environ["PROGRAM"]
REDRAW, EXPORT, SAVE, QUIT, DISCARD, GO_BACK = "\x0c", "\x05", "\x13", "\x11", "\x04", "\x03"
DOWN, END, F5, UNDO, NEXT_PROBLEM = "\x1b[B", "\x1b[F", "\x1b[15~", "\x1a", "\x0e"


def fenced(label, body):
    return f"```{label}\n{body}\n```\n"


def visible(output):
    """Leaves out escape sequences, and spaces, which the program may skip over with the cursor."""
    return re.sub(rb"\x1b\[[0-9;?]*[a-zA-Z]| ", b"", output)


class Editor:
    def __init__(self, name, text):
        pathlib.Path(name).write_text(text)
        self.pid, self.terminal = pty.fork()
        if self.pid == 0:
            fcntl.ioctl(0, termios.TIOCSWINSZ, struct.pack("HHHH", 24, 100, 0, 0))
            os.execve(PROGRAM, [PROGRAM, name], {**os.environ, "TERM": "xterm"})
        self.press("", name)

    def press(self, keys, expected, limit=10, redraws=True):
        """Types the keys, and waits for the screen to show the text. Only what has changed is
        drawn, so this keeps asking for the whole screen, unless no key may be pressed."""
        os.write(self.terminal, keys.encode())
        start, output = time.monotonic(), b""
        while visible(expected.encode()) not in visible(output):
            assert time.monotonic() - start < limit, f"no {expected!r} in {visible(output)[-2000:]!r}"
            if select.select([self.terminal], [], [], 0.05)[0]:
                output += os.read(self.terminal, 1 << 16)
            elif redraws:
                os.write(self.terminal, REDRAW.encode())
        print(f"{time.monotonic() - start:6.3f} s  {expected}")

    def wait(self):
        try:
            while select.select([self.terminal], [], [], 10)[0] and os.read(self.terminal, 1 << 16):
                pass
        except OSError:
            pass  # The program has closed the terminal.
        return os.waitstatus_to_exitcode(os.waitpid(self.pid, 0)[1])


def huge_text(count):
    sections = (
        "Some prose about this message. " * 14 + "\n"
        + fenced("abnf", f'm{n} = "M{n}" 1*(SP 1*ALPHA) [";" m{n // 2}]')
        + fenced(f"valid m{n}", f"M{n} hello world;M{n // 2} again")
        for n in range(count)
    )
    return "\n" + "".join(sections)


def huge_draft():
    count = 2000
    editor = Editor("huge.md", huge_text(count))
    editor.press("", f"{count} passing", limit=30)
    editor.press("twenty keys of prose", "twenty keys of prose")

    # Every other rule leads to the first one.
    editor.press(DOWN * 7 + END + " oops", f"{count} unchecked", limit=30)
    editor.press("\x7f" * 5, f"{count} passing", limit=30)
    editor.press(EXPORT + SAVE, "Saved.")
    os.write(editor.terminal, QUIT.encode())
    assert editor.wait() == 0
    appendix = pathlib.Path("huge.export.md").read_text().split("## Appendix")[1]
    assert re.findall(r"^m(\d+) =", appendix, re.M) == [str(n) for n in range(count)]


def changing_draft():
    """A draft of a megabyte is rewritten, replaced by a pipe, and then renamed over."""
    draft, text = pathlib.Path("pulled.md"), huge_text(2000)
    editor = Editor(draft.name, "First" + text)
    editor.press("", "2000 passing", limit=30)

    # This keeps the file's size and time.
    before = draft.stat()
    draft.write_text("Later" + text)
    os.utime(draft, ns=(before.st_atime_ns, before.st_mtime_ns))
    editor.press("", "Reloaded: the file was changed by something else.", limit=2, redraws=False)
    editor.press("", "Later")

    draft.unlink()
    os.mkfifo(draft)
    time.sleep(1.5)
    editor.press("x", "xLater", limit=2)
    editor.press(SAVE, "Not saved", limit=2)
    editor.press(UNDO, "1 Later")

    pathlib.Path("new.md").write_text("Renamed" + text.replace('"M1999"', '"N1999"'))
    os.rename("new.md", draft)
    editor.press("", "Renamed", limit=2)
    editor.press("", "1999 passing  ✗ 1 failing", limit=30)
    os.write(editor.terminal, QUIT.encode())
    assert editor.wait() == 0


def many_reloads():
    """An undone edit outlasts 24 reloads, each of which replaces a megabyte."""
    draft, text = pathlib.Path("often.md"), "Some prose about this message.\n" * 34000
    editor = Editor(draft.name, "Start\n" + text)
    editor.press("Mine", "MineStart")
    editor.press(UNDO, "1 Start")
    for n in range(24):
        draft.write_text(f"Version{n}.\n{text}{n}")
        editor.press("", f"Version{n}.")
    editor.press(UNDO * 25, "MineStart", limit=30)
    draft.write_text("Last")
    editor.press("", "your unsaved text stays")

    # Asking for a redraw would clear a message, so another comes between the two that start alike.
    editor.press(NEXT_PROBLEM, "No problems have been found.", redraws=False)
    editor.press(EXPORT, "The file has changed. Exported to often.export.md.", redraws=False)
    os.write(editor.terminal, (QUIT + DISCARD).encode())
    assert editor.wait() == 0


def slow_rules():
    rules = 'ambiguous = ambiguous ambiguous / "x"\nright = "x" right / "x"'
    text = "\n" + fenced("valid ambiguous", "x" * 3000) + fenced("valid right", "x" * 1000)
    editor = Editor("slow.md", text + fenced("abnf", rules))
    editor.press("", "1 passing  … 1 checking")
    editor.press("still typing", "still typing", limit=3)
    editor.press("", "1 passing  ? 1 unchecked", limit=60)

    # A check that's under way doesn't hold up the end, or the rescue of unsaved text.
    editor.press(DOWN * 2 + "x", "1 checking")
    os.kill(editor.pid, signal.SIGHUP)
    assert editor.wait() == -signal.SIGHUP
    assert pathlib.Path("slow.md.unsaved-1").read_text().startswith("still typing\n")


def endless_rules():
    """One way out reaches every rule by a long chain, and each step bears on two wide rules."""
    count = 20000
    names = [f"r{n}" for n in range(count)]
    chain = [f'{name} = "x" {later}' for name, later in zip(names, names[1:] + names[:1])]
    wide = ["all = " + " ".join(reversed(names)), "any = " + " / ".join(names)]
    editor = Editor("endless.md", fenced("abnf", "\n".join(chain + wide)))
    editor.press("", f"{count + 2:,} warnings")
    editor.press(DOWN + END + ' / ""', "no examples yet", limit=30)
    os.write(editor.terminal, (QUIT + DISCARD).encode())
    assert editor.wait() == 0


def long_list():
    count = 100000
    rule = "command = " + "\n  / ".join(f'"WORD{n + 1}"' for n in range(count))
    editor = Editor("list.md", fenced("valid command", "?") + fenced("abnf", rule))
    editor.press("", "F5 shows the rest", limit=30)
    editor.press(F5 + END, f'"WORD{count}"', limit=30)
    os.write(editor.terminal, (GO_BACK + QUIT).encode())
    assert editor.wait() == 0


def changing_source():
    """The draft isn't in the working folder, and its source has 2,000 rules."""
    os.makedirs("work/refs")
    source = pathlib.Path("work/refs/big.abnf")
    rules = "".join(f'm{n} = "M{n}" 1*(SP 1*ALPHA) [";" m{n // 2}]\n' for n in range(2000))
    source.write_text(rules)
    text = fenced("sources", "[BIG] refs/big.abnf") + fenced("abnf", "m = <m1999, see [BIG]>")
    editor = Editor("work/cites.md", "\n" + text + fenced("valid m", "M1999 a;M999 b"))
    editor.press("", "1 passing")
    editor.press("twenty keys of prose", "twenty keys of prose")

    # This keeps the file's size and time.
    before = source.stat()
    source.write_text(rules.replace('"M999"', '"N999"'))
    os.utime(source, ns=(before.st_atime_ns, before.st_mtime_ns))
    editor.press("", '"N999" in m999 [BIG]', limit=2)

    source.write_text(rules + "Smith [Page 4]\n")
    editor.press("", "its line 2001 neither", limit=2)

    source.unlink()
    editor.press("", "whose source is missing", limit=2)
    os.mkfifo(source)
    editor.press("", "isn't an ordinary file", limit=2)
    editor.press(" and more", "prose and more")
    source.unlink()
    source.write_text(rules)
    editor.press(EXPORT, "Exported to work/cites.export.md.")
    os.write(editor.terminal, (QUIT + DISCARD).encode())
    assert editor.wait() == 0


def tangled_sources():
    """A circle of 1,000 documents, each of which also lists itself, the draft and endless files."""
    count = 1000
    os.mkdir("tangle")
    os.symlink(".", "tangle/again")

    def document(n):
        listed = f"[NEXT] again/{(n + 1) % count}.md\n[SELF] ../tangle/{n}.md\n[DRAFT] 0.md"
        endless = "[ZERO] /dev/zero\n[PAGES] /proc/self/pagemap"
        rule = 'a = <a, see [NEXT]> / <a, see [SELF]> / "(" <a, see [DRAFT]> ")"'
        return fenced("abnf", rule) + fenced("sources", listed + (f"\n{endless}" if n else ""))

    for n in range(1, count):
        pathlib.Path(f"tangle/{n}.md").write_text(document(n))
    editor = Editor("tangle/0.md", "\n" + document(0) + fenced("valid a", "(x)"))
    editor.press("", "1 failing  ! 1 warning")
    editor.press("twenty keys of prose", "twenty keys of prose")
    pathlib.Path(f"tangle/{count - 1}.md").write_text(document(count - 1) + fenced("abnf", 'a =/ "x"'))
    editor.press("", "1 passing")

    export = pathlib.Path("tangle/0.export.md")
    export.symlink_to("other.txt")
    editor.press(EXPORT, "Not exported: tangle/0.export.md is a symbolic link.", redraws=False)
    assert not os.path.exists("tangle/other.txt")
    export.unlink()
    editor.press(EXPORT, "Exported to tangle/0.export.md.", redraws=False)
    pathlib.Path("tangle/500.md").write_text(document(500) + fenced("sources", "[E] again/0.export.md"))
    editor.press(EXPORT, "Not exported: tangle/0.export.md is listed as a source.", redraws=False)
    os.write(editor.terminal, (QUIT + DISCARD).encode())
    assert editor.wait() == 0


huge_draft()
changing_draft()
many_reloads()
changing_source()
tangled_sources()
endless_rules()
long_list()
slow_rules()
