// Draws documents that list each other, and checks which files an export changes.
import file_details
import io
import system { FakeDisk }
import ./app { App }
import ./disk { write }
import ./drafts { fenced }
import ./files { Paths }

with Fs, Disk, FileInfo, FileControl = FakeDisk.new()

// The draft, two other documents and the export.
const names: List<Text> = ["d.md", "one.md", "two.md", "d.export.md"]

type Number = Int where 0 <= it <= 3

type Route = plain | dotted | absolute | symbolic_link | hard_link

// What may be wrong with a source that lists others.
type Flaw = sound | stray_line | unclosed_block | one_label

data Paper { listed: List<(Number, Route)>, flaw: Flaw }

// What has the export's name.
type Occupant = nothing | earlier_export | not_utf8 | link(Number) | dangling_link | link_to_folder

fn path_to(number: Number, route: Route) -> Text {
  name = names[number]
  match route {
    :plain => name
    :dotted => "../work/./{name}"
    :absolute => "/here/work/{name}"
    :symbolic_link => "soft-{name}"
    :hard_link => "hard-{name}"
  }
}

fn Paper.text(self) -> Text {
  var lines = List<Text>()
  for index, (number, route) in @listed {
    lines.push("[{if @flaw is :one_label { 0 } else { index }}] {path_to(number, route)}")
  }

  fenced("sources", lines.join("\n")) + match @flaw {
    :stray_line => fenced("abnf", "[Page 4]")
    :unclosed_block => "```abnf\n"
    :sound | :one_label => ""
  }
}

fn is_export_listed(papers: [Paper]) -> Bool {
  var reached: List<Number> = [0]
  for _ in papers {
    for number in copy reached {
      paper = papers.get(number) else continue
      for (next, _) in paper.listed { reached.push_unique(next) }
    }
  }

  reached.has(3)
}

// Returns each name but the export's and the symbolic links', and what it holds.
fn other_files() -> List<(Text, List<u8>)> {
  io.list_names("work")
    .filter(name => name != "d.export.md" and not name.starts_with("soft-"))
    .map(name => (name, io.read("work/{name}")))
}

test "an export changes no file but its own, and that only if it's neither a link nor a source" (
  drawn: [Paper; 3],
  occupant: Occupant,
) {
  var papers = drawn.map(paper => Paper { ..paper, listed: paper.listed.first_items(3) })
  papers[0].flaw = :sound  // An error in the draft would refuse any export.
  for number, paper in papers { write("work/{names[number]}", paper.text()) }
  match occupant {
    :nothing => {}
    :earlier_export => io.save("work/d.export.md", "Earlier")
    :not_utf8 => io.save("work/d.export.md", [0xff])
    :link(number) => file_details.make_symlink(system.any_path(names[number]), "work/d.export.md")
    :dangling_link => file_details.make_symlink("other.txt", "work/d.export.md")
    :link_to_folder => file_details.make_symlink(".", "work/d.export.md")
  }

  is_file = occupant is :earlier_export | :not_utf8
  for name in names {
    file_details.make_symlink(system.any_path(name), "work/soft-{name}")
    if is_file or name != "d.export.md" {
      file_details.make_hard_link("work/{name}", "work/hard-{name}")
    }
  }

  var app = App.new("d.md", files.load("work/d.md"))
  (others, changes) = (other_files(), Fs.changes_tried)
  app.export(Paths { draft: "work/d.md", export: "work/d.export.md" })
  expect other_files() == others
  if occupant is :nothing or (is_file and not is_export_listed(papers)) {
    expect io.read_text("work/d.export.md").contains("## Appendix")
  } else {
    expect app.notice is some(:failure(message))
      and message.starts_with("Not exported: work/d.export.md is ")
    expect Fs.changes_tried == changes
  }
}

test "a source that's only listed in the draft's file, and not in the editor, doesn't count" {
  write("d.md", fenced("sources", "[T] t.md"))
  var app = App.new("d.md", files.load("d.md"))
  write("d.md", fenced("sources", "[E] d.export.md"))
  write("t.md", fenced("sources", "[D] d.md"))
  io.save("d.export.md", "Earlier")
  app.export(Paths { draft: "d.md", export: "d.export.md" })
  expect io.read_text("d.export.md").contains("## Appendix")
}

test "a source is spared even if it's listed two documents past damage or a label with two paths" {
  write("d.md", fenced("sources", "[A] one.md"))
  write("one.md", fenced("sources", "[B] two.md") + each("```abnf\n", fenced("sources", "[B] x")))
  write("two.md", fenced("sources", "[E] d.export.md"))
  write("d.export.md", "Earlier")
  var app = App.new("d.md", files.load("d.md"))
  app.export(Paths { draft: "d.md", export: "d.export.md" })
  expect app.notice == some(:failure("Not exported: d.export.md is listed as a source."))
  expect io.read_text("d.export.md") == "Earlier"
}
