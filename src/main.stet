// specimen FILE
//
// An editor for technical drafts, which checks their examples against their grammar.
import cli
import io
import screen_io { ScreenIo }
import system { Setting }
import tasks
import terminal
import extra/term_ui as ui
import ./app { App }
import ./background
import ./files { Paths }
import ./view
import ./watch { DraftWatch, SourcesWatch, Watch }

// Edits a draft, and checks its examples against its grammar as you type.
data Options { file: cli.File }

Options is cli.Cli { file as "FILE" }

// How long the program has to finish after a signal such as SIGTERM.
const time_to_stop = 5s

// Runs the view until it ends, with the slow checks and the watch on the files beside it.
fn run_editor(edit app: App, paths: Paths) -> ui.Ending {
  (wake_worker, wake_view) = (tasks.Notify.new(), tasks.Notify.new())

  // Without the mouse, the terminal's own selecting and copying still work.
  options = ui.Options { uses_mouse: false, redraw_on: wake_view }
  with background.Handoff = background.Tray.new(wake_worker, wake_view),
      DraftWatch = Watch.new(wake_view),
      SourcesWatch = Watch.new(wake_view) {
    tasks.cancel_when(
      () => ui.run(edit app, options, (edit draft, edit provider) => with ui.View = edit provider {
        watch.follow_draft(edit draft, paths.draft)
        watch.follow_sources(edit draft.document, paths.draft)
        background.exchange(edit draft.document)
        view.show(edit draft, paths)
      }),
      () => _ = tasks.all(
        () => background.work(wake_worker),
        () => watch.watch_sources(paths.draft),
        () => watch.watch_draft(paths.draft),
      ),
    )
  }
}

// Takes over the terminal, runs the editor, and then puts the terminal back.
fn run_on_screen(edit app: App, paths: Paths) -> ui.Ending {
  (ending, received) = terminal.full_screen(time_to_stop, screen => with ScreenIo = screen.io() {
    run_editor(edit app, paths)
  })

  // If a signal stopped the program, it exits by that signal once main has returned.
  if received is some(signal) { Signals.exit_with_signal(signal) }
  ending
}

// Keeps the changes of a user who was cut off before she could be asked about them.
fn rescue_changes(app: App, path: Path) {
  if not app.has_unsaved_changes() { return }
  text = app.document.text()
  rescued = files.rescue(path, app.file.stored.value, text) catch e {
    Console.print(text)
    return io.print_error("specimen: your text is printed above, since it can't be saved: {e}")
  }

  io.print_error("specimen: your unsaved text is in {rescued.display()}")
}

// Only a final .md is dropped, so draft-1.0 and draft-1.1 have an export each. Returns none if the
// draft's path doesn't end in a name.
fn export_path(draft: Setting) -> Path? {
  replaced = try draft.with_extension("export.md")
  if not draft.ends_with(".md") { return "{draft}.export.md" }

  // The library sees no extension in a name that's just .md.
  if draft == ".md" or draft.ends_with("/.md") { return "{draft.parent_folder()}/.export.md" }
  "{replaced}"
}

fn main() -> u8 {
  options = cli.read<Options>("specimen") catch e { return cli.report(e) }
  path = options.file.path()
  export = export_path(options.file.setting())
    else return cli.report(cli.invalid("specimen", "FILE has to name a file"))

  paths = Paths { draft: path, export }
  stored = files.load(path) catch e { return io.report(1, "specimen: {e}") }
  var app = App.new(options.file.text(), stored)
  ending = run_on_screen(edit app, paths) catch e {
    rescue_changes(app, path)
    return io.report(1, "specimen: can't use the terminal: {e}")
  }

  match ending {
    :quit => 0
    :interrupted => {
      rescue_changes(app, path)
      1
    }
  }
}
