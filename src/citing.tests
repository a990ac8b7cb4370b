// Tests of whole drafts that cite other documents. The draft isn't in the working folder.
import system { FakeDisk }
import ./cited_model { Papers }
import ./disk { file, write }
import ./document { Document }
import ./drafts { fenced, finished, host_draft, uri_rules, uri_rules_with_underscore }
import ./editor { Editor }
import ./explain
import ./keys { backspace, down, end, export, next_problem }
import ./model { Name }
import ./report { Verdict }

with Fs, Disk, FileInfo, FileControl = FakeDisk.new()

fn open(text: Str) -> Editor { Editor.open(text, columns: 120, rows: 40, folder: "work") }

fn exported() -> Text? { file("work/draft.export.md") }

test "examples are checked through citations, and what could come next names the source" {
  write("work/refs/uri.abnf", uri_rules)
  editor = open(host_draft)
  expect editor.verdicts() == [:passed, :failed] and editor.counts() == "✓ 1 passing  ✗ 1 failing"
  expect editor.screen().contains("it stops matching `Host` at \"_\".")
  expect editor.screen().contains(
    `Could come next: DIGIT / "." / ALPHA in host [URI], or ":" in Host, or the end of the example`
  )
}

test "my additions and my core rules don't reach a source, and its names don't reach me" {
  write("work/refs/uri.abnf", uri_rules)
  editor = open(
    [
      host_draft,
      fenced("abnf", "port =/ \"http\"\nDIGIT = \"x\"\ntarget = <authority, see [URI]>"),
      fenced("valid Host", "a:80"),
      fenced("valid target", "a:80"),
      fenced("valid Host", "a:http"),
      fenced("invalid target", "a:http"),
      fenced("valid authority", "a:80"),
    ].join("")
  )

  expect editor.verdicts() == [:passed, :failed, :passed, :passed, :passed, :passed, :unchecked]
}

test "the export has my own rules alone, and no path, even if the source is missing" {
  if each(true, false) { write("work/refs/uri.abnf", uri_rules) }
  var editor = open(host_draft)
  editor.press(export)
  text = exported() else panic("it wasn't exported")
  expect not text.contains("refs") and not text.contains("uri.abnf")
  expect text.ends_with("""
    ## Appendix: Collected grammar

    ```abnf
    Host = uri-host [ ":" port ]

    uri-host = <host, see [URI], Section 3.2.2>

    port = <port, see [URI]>
    ```

    """)
}

test "an export goes by a source that has only just changed" {
  write("work/refs/uri.abnf", uri_rules)
  var editor = open(host_draft)
  write("work/refs/uri.abnf", uri_rules_with_underscore)
  editor.press(export)
  expect exported() is some(text) and text.count("Valid example of `Host`:") == 2
}

test "a circle comes back to the text in the editor, and a source's examples don't count" {
  write(
    "work/sub/b.md",
    fenced("sources", "[A] ../draft.md")
      + fenced("abnf", `item = "x" / <list, see [A]>`)
      + fenced("valid item", "y"),
  )

  var editor = open(
    fenced("abnf", `list = "(" *<item, see [B]> ")"`)
      + fenced("sources", "[B] sub/b.md")
      + fenced("valid list", "(x(x))")
      + fenced("valid list", "(x(nil))")
  )

  expect editor.counts() == "✓ 1 passing  ✗ 1 failing"
  expect editor.screen().contains(`")" / "(" in list, or "x" in item [B]`)
  editor.press("{down}{end}\rlist =/ \"nil\"")
  expect editor.counts() == "✓ 2 passing"
}

test "a label may be listed again, but with another path it's an error and leads nowhere" {
  for name in ["refs/uri.abnf", "other.abnf"] { write("work/{name}", uri_rules) }
  expect open(host_draft + fenced("sources", "[URI] refs/uri.abnf")).counts()
    == "✓ 1 passing  ✗ 1 failing"
  expect open(host_draft + fenced("sources", "[EXTRA]")).counts()
    == "✓ 1 passing  ✗ 1 failing  ! 1 error"

  var editor = open(host_draft + fenced("sources", "[URI] " + each("other.abnf", "missing.abnf")))
  expect editor.counts() == "? 2 unchecked  ! 1 error"
  editor.press(export)
  expect exported() is none and editor.screen().contains("mend the error on line 16 first")
}

test "a source with two labels is named by the first, even if the other cites it" {
  write("s.abnf", `a = "x"`)
  editor = Editor.open(
    fenced("sources", "[B] s.abnf\n[A] ./s.abnf")
      + fenced("abnf", "d = <a, see [A]>")
      + fenced("valid d", "y")
  )

  expect editor.verdicts() == [:failed]
  expect editor.screen().contains(`Could come next: "x" in a [B]`)
}

test "the marks follow each key in a source's line" {
  write("work/refs/uri.abnf", uri_rules)
  write("work/refs/uri.abnf2", uri_rules_with_underscore)
  var editor = open(host_draft)
  editor.press("{down}{end}2")
  expect editor.verdicts() == [:passed, :passed]
  editor.press("2")
  expect editor.verdicts() == [:unchecked, :unchecked]
  editor.press(backspace.repeat(2))
  expect editor.verdicts() == [:passed, :failed]
}

test "a cited rule with no meaning or no way out gets a warning, and the draft is still exported" {
  write("work/s.abnf", "good = \"g\"\nbad = (\nloop = \"l\" loop")
  rules = """
    a = <good, see [S]>
    b = <bad, see [S]>
    c = <none, see [S]>
    d = <loop, see [S]>
    e = <good, see [T]>
    """
  examples = ["a", "b", "c", "d", "e"].map(name => fenced("valid {name}", "g")).join("")
  var editor = open(fenced("abnf", rules) + fenced("sources", "[S] s.abnf") + examples)
  expect editor.verdicts() == [:passed, :unchecked, :unchecked, :failed, :unchecked]
  expect editor.counts().ends_with("? 3 unchecked  ! 3 warnings")
  expect editor.problems() == [
    "3: `b` cites `bad [S]`, whose definition can't be read.",
    "4: `c` cites `none [S]`, which isn't defined.",
    "5: Nothing can match `d`, since it needs a recursion with no way out.",
  ]

  editor.press(export)
  expect exported() is not none
}

test "a source that can't be read gets one warning, on its line" {
  var editor = open(host_draft + fenced("sources", "[URI] refs/uri.abnf"))
  expect editor.counts() == "? 2 unchecked  ! 1 warning"
  expect editor.screen()
    .contains("It relies on `host [URI]`, whose source is missing, and on `port")
  editor.press(next_problem)
  expect editor.screen().contains("Line 2: warning")
    and editor.screen().contains("[URI] is missing.")
}

test "the panel says which source and rule leave an example unchecked, and why" {
  (rule, is_mine, reason) = each(
    ("other = BIT", true, "`x [S]`, which isn't defined"),
    ("x = BIT\nx = CR", true, "`x [S]`, which has conflicting definitions"),
    ("x = BIT\nx =/ (", true, "`x [S]`, whose definition can't be read"),
    ("x =/ x", true, "`x [S]`, which is added to but isn't defined"),
    ("x = a", false, "`a [S]`, which isn't defined"),
    ("x = y\ny = (", false, "`y [S]`, whose definition can't be read"),
    ("x = <a, see [S]>", false, "`<a, see [S]>` in `x [S]`, which is prose"),
    ("x = <y, see [Empty]>", false, "`y [Empty]`, which isn't defined"),
    ("x = <y, see [Gone]>", false, "`y [Gone] via [S]`, whose source is missing"),
    (
      "x = <y, see [Two]>",
      false,
      "`y [Two] via [S]`, whose source is listed with two different paths",
    ),
  )

  write("work/empty", "")
  listed = "[Empty] empty\n[Gone] gone\n[Two] empty\n[Two] s.md\nnonsense"
  write("work/s.md", fenced("sources", listed) + fenced("abnf", "{rule}\nfine = BIT"))
  var editor = open(
    fenced("abnf", "a = <x, see [S]> <X, see [S], again>\nb = <fine, see [S]>")
      + fenced("sources", "[S] s.md")
      + fenced("invalid a", "1")
      + fenced("valid b", "1")
  )

  expect editor.verdicts() == [:unchecked, :passed]
  expect explain.summary(editor.app.document.report.value, 0)
    .lower_ascii()
    .starts_with("It relies on {reason}".lower_ascii())
  expect editor.problems() == if is_mine { ["2: `a` cites {reason}."] } else { [] }
  editor.press(export)
  expect exported() is some(text) and text.contains(reason) and not text.contains("s.md")
}

test "verdicts and endless rules follow a plain model as the sources change" (drawn: [Papers; 2]) {
  var versions = drawn
  if each(false, true) {
    for edit version in versions {
      for edit paper in version { paper = cited_model.without_gaps(paper) }
    }
  }

  names = [Name.r0, :r1, :r2, :digit]
  texts = model.short_texts().keys().filter(text => text.size <= 2)
  examples = names.flat_map(name => texts.map(text => fenced("valid {name}", text))).join("")
  var document = Document.new(cited_model.write(versions[0][0]) + examples)
  for version in versions {
    papers: Papers = [versions[0][0], version[1], version[2]]
    for number in 1..3 {
      write("work/{cited_model.paths[number]}", cited_model.write(papers[number]))
    }

    document.read_sources("work/draft.md")
    report = finished(document.report.value)

    (unchecked, matching) = (cited_model.unchecked(papers), cited_model.short_matches(papers))
    expect report.verdicts() == names.flat_map(name => texts.map(text => {
      if unchecked[Int(name)] { return Verdict.unchecked }
      if matching[Int(name)].has(text) { Verdict.passed } else { :failed }
    }))

    finishing = cited_model.finishing(papers)
    expect report.outline.problems.filter_map(problem => {
      copy (try problem.message.strip_prefix("Nothing can match `")).cut('`').0
    }) == Name.all.filter(name => not finishing[Int(name)]).map(name => copy name.name)
  }
}
