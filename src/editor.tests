// Runs the view on a fake disk, with no terminal and nothing in the background.
import tasks { Notify }
import extra/term_ui as ui
import extra/tui
import ./app { App }
import ./disk { write }
import ./files { Paths }
import ./report { Verdict }
import ./view
import ./watch { SourcesWatch, Watch }

// `frame` is what was last drawn.
pub data Editor { app: App, paths: Paths, session: ui.Session, frame: tui.Frame }

// Writes draft.md in the folder, and opens it.
pub fn Editor.open(text: Str, columns: Size = 80, rows: Size = 24, folder: Path? = none) -> Editor {
  paths = if folder is some(name) {
    Paths { draft: "{name}/draft.md", export: "{name}/draft.export.md" }
  } else {
    Paths { draft: "draft.md", export: "draft.export.md" }
  }

  write(paths.draft.display(), text)
  var app = App.new("draft.md", files.load(paths.draft)), session = ui.Session.new((columns, rows))
  frame = render(edit session, edit app, paths)
  Editor { app, paths, session, frame }
}

pub fn Editor.press(edit self, keys: Str) {
  @session.send_keys(keys)
  @frame = render(edit @session, edit @app, @paths)
}

fn render(edit session: ui.Session, edit app: App, paths: Paths) -> tui.Frame {
  with SourcesWatch = Watch.new(Notify.new()) {
    session.render((edit provider) => with ui.View = edit provider {
      watch.follow_sources(edit app.document, paths.draft)
      view.show(edit app, paths)
    })
  }
}

pub fn Editor.screen(self) -> Text { @frame.text() }

pub fn Editor.verdicts(self) -> List<Verdict> { @app.document.report.verdicts() }

// Returns each problem's line and message.
pub fn Editor.problems(self) -> List<Text> {
  @app.document.report.outline.problems.map(each => "{each.place.line + 1}: {each.message}")
}

// Returns the counts at the top of the screen.
pub fn Editor.counts(self) -> Text {
  @screen().lines()[0].trim_prefix(" draft.md").trim_prefix(" (unsaved)").trim()
}
