// What the screen shows, and what each key does.
import extra/term_ui as ui
import extra/tui { Style }
import ./app { App }
import ./text_view

pub fn show(edit app: App) {
  if ui.is_pressed(:char('q'), mods: :ctrl, help: "quit") { ui.quit() }
  ui.on_event(event => app.buffer.handle(event))

  ui.label(" {app.name}", style: Style { bold: true })
  text_view.show(edit app)
  ui.key_help()
}
