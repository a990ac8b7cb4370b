// Tests that the whole program's marks follow slow checks and changes to sources, without a key.
import file_details
import io
import ./disk { file, write }
import ./drafts {
  fenced, host_draft, slow_draft, slow_message, slow_rule, uri_rules, uri_rules_with_underscore,
}
import ./keys { backspace, discard, down, end, escape, export, quit }
import ./main { change, press, press_each, run_on, screen, time_to_follow, top, wait }

with main

test "slow checks finish by themselves, and keys that come meanwhile replace them" {
  (keys, expected) =
    each(("", "✓ 1 passing"), ("y", "✗ 1 failing"), ("y{backspace}x", "✓ 1 passing"))
  run_on(slow_draft, () => {
    press("{down}{end}x{keys}")
    expect top() == "draft.md (unsaved) {expected}"
    press("{quit}{discard}")
  })
}

test "the marks follow a source that's removed, replaced and put back, without a key" {
  write("refs/uri.abnf", uri_rules)
  replacement = each("nothing", "folder", "pipe", "bytes")
  run_on(host_draft, () => {
    expect top() == "draft.md ✓ 1 passing ✗ 1 failing"
    io.remove("refs/uri.abnf")
    match replacement {
      "folder" => io.make_folders("refs/uri.abnf")
      "pipe" => file_details.make_pipe("refs/uri.abnf", 0o600)
      "bytes" => io.save("refs/uri.abnf", [0xff])
      else => {}
    }

    wait(time_to_follow)
    expect top() == "draft.md ? 2 unchecked ! 1 warning" and screen().contains("  2 ! [URI]")
    press("Typed\r")
    expect top().contains("(unsaved)") and screen().contains("  1   Typed")

    io.remove("refs/uri.abnf")
    change("refs/uri.abnf", uri_rules_with_underscore)
    expect top() == "draft.md (unsaved) ✓ 2 passing"
    press("{quit}{discard}")
  })
}

test "the marks follow a source's source, and a slow check of it, whatever has the keyboard" {
  cites = fenced("abnf", "a = <a, see [S]>")
  write("b.md", cites + fenced("sources", "[S] deep/c.abnf"))
  opening = each("", keys.f5, keys.find, " {quit}")
  run_on(cites + fenced("sources", "[S] b.md") + fenced("valid a", slow_message), () => {
    press(opening)
    expect top().ends_with("? 1 unchecked")
    change("deep/c.abnf", slow_rule)
    expect top().ends_with("✓ 1 passing")
    write("other.abnf", slow_rule.replace("x", "y"))
    change("b.md", cites + fenced("sources", "[S] other.abnf"))
    expect top().ends_with("✗ 1 failing")
    press_each([escape, "{quit}{discard}"])
  })
}

test "a source with a page's footer inside a rule isn't used until that's gone" {
  rules = "   a = \"x\"\nFOOTER     / \"y\"\n   b = \"z\"\n"
  footer = "Smith    Standards Track    [Page 4]\n"
  write("s.abnf", rules.replace("FOOTER", footer))
  draft = fenced("sources", "[S] s.abnf")
    + fenced("abnf", "d = <a, see [S]>\ne = <b, see [S]>")
    + fenced("invalid d", "y")
    + fenced("valid e", "z")

  run_on(draft, () => {
    expect top() == "draft.md ? 2 unchecked ! 1 warning" and screen().contains("  2 ! [S]")
    expect screen().contains("It relies on `a [S]`, whose source can't be read: its line 2 neither")
    press(down)
    expect screen().contains("The source [S] can't be read: its line 2 neither starts a rule")
    press(export)
    expect file("draft.export.md") is some(text)
      and text.count("**Unchecked:**") == 2
      and not text.contains("s.abnf")

    whole = rules.replace("FOOTER", each("", ";{footer}"))
    change("s.abnf", whole)
    expect top() == "draft.md ✓ 1 passing ✗ 1 failing"
    expect screen().contains("✗ ```invalid d")
    change("s.abnf", whole.replace(`b = "z"`, "b = ("))
    expect top() == "draft.md ✗ 1 failing ? 1 unchecked ! 1 warning"
    expect screen().contains("✗ ```invalid d")
    press(quit)
  })
}

test "a source with an unclosed block isn't used until that's closed" {
  unclosed = "```abnf\na = \"x\"\n\na =/ \"y\"\n"
  write("s.md", unclosed)
  draft =
    fenced("sources", "[S] s.md") + fenced("abnf", "d = <a, see [S]>") + fenced("invalid d", "y")

  run_on(draft, () => {
    expect top() == "draft.md ? 1 unchecked ! 1 warning" and screen().contains("  2 ! [S]")
    press(down)
    expect screen().contains("[S] can't be read: the block on its line 1 has no closing fence.")
    change("s.md", "{unclosed}```\n")
    expect top() == "draft.md ✗ 1 failing"
    press(quit)
  })
}
