// What the screen shows, and what each key does.
import extra/term_ui as ui
import extra/tui { Style }
import ./app { App }
import ./details_view
import ./draft { Severity }
import ./files { Paths }
import ./help_view
import ./marks
import ./report { Verdict }
import ./text_view

const held_back = "The file has changed, but your unsaved text stays. A save will ask first."

pub fn show(edit app: App, paths: Paths) {
  // Whatever has the keyboard, it takes a Ctrl key to end the editor, so typing can't.
  claim before ui.quit() {
    last ui.is_pressed(_, mods, _) returned true and mods is :ctrl
  }

  ui.intercept_keys(_ => {
    app.notice = none
    false
  })

  title_bar(app)
  ui.with_size((columns, rows) => {
    if app.mode is :reading_details(_) { return details_view.show_in_full(app.document, columns) }
    text_view.show(edit app.document)
    details_view.show(app.document, columns, max_rows: rows / 3)
  })

  status_line(app)
  if app.mode is :editing | :finding and ui.is_pressed(:function(5)) {
    app.mode = :reading_details(app.mode)
  }

  match app.mode {
    :editing => editing_keys(edit app, paths)
    :finding => find_bar(edit app)
    :reading_help => if help_view.show() { app.mode = :editing }
    :reading_details(back_to) => if is_canceled() { app.mode = back_to }
    :confirming_quit => quit_dialog(edit app, paths)
    :confirming_overwrite => overwrite_dialog(edit app, paths)
  }
}

fn editing_keys(edit app: App, paths: Paths) {
  // Only the dialog that asks may quit with unsaved changes.
  claim before ui.quit() { last App.has_unsaved_changes returned false }

  if ui.is_pressed(:function(1), help: "help") { app.mode = :reading_help }
  if ui.is_pressed(:function(2)) { app.document.start_rules() }
  if ui.is_pressed(:function(3)) { app.document.start_example(:valid) }
  if ui.is_pressed(:function(4)) { app.document.start_example(:invalid) }
  if ui.is_pressed(:char('s'), mods: :ctrl, help: "save") { app.save(paths.draft) }
  if ui.is_pressed(:char('e'), mods: :ctrl, help: "export") { app.export(paths) }
  if ui.is_pressed(:char('q'), mods: :ctrl, help: "quit")
      or ui.is_pressed(:char('c'), mods: :ctrl) {
    if app.has_unsaved_changes() { app.mode = :confirming_quit } else { ui.quit() }
  }

  if ui.is_pressed(:char('n'), mods: :ctrl, help: "next problem") { app.go_to_next_trouble() }
  if ui.is_pressed(:char('p'), mods: :ctrl) { app.go_to_previous_trouble() }
  if ui.is_pressed(:char('f'), mods: :ctrl) { app.mode = :finding }
  ui.on_event(event => app.document.handle(event))
}

fn title_bar(app: App) {
  unsaved = if app.has_unsaved_changes() { " (unsaved)" } else { "" }
  report = app.document.report
  ui.row(gap: 2, padding: (1, 0), () => {
    ui.label("{app.name}{unsaved}", style: Style { bold: true }, width: :fill)
    verdicts = report.verdicts()
    for verdict in Verdict.all {
      count = verdicts.count(each => each == verdict)
      mark = marks.of_verdict(verdict)
      if count > 0 {
        ui.label("{mark.sign} {count} {mark.word}", style: Style { color: mark.color })
      }
    }

    for severity in Severity.all {
      count = report.outline.problems.count(problem => problem.severity == severity)
      mark = marks.of_severity(severity)
      if count > 0 {
        ui.label("{mark.sign} {count.with_noun(mark.word, "{mark.word}s")}", style: Style {
          color: mark.color,
        })
      }
    }
  })
}

fn status_line(app: App) {
  urgent = Style { color: :red, bold: true }
  match app.notice {
    none if app.holds_reload_back() => ui.text(held_back, style: urgent)
    none => ui.key_help()
    some(:info(message)) => ui.text(message, style: Style { color: :green })
    some(:failure(message)) => ui.text(message, style: urgent)
    some(:one_row_alert(message)) => ui.label(message, style: urgent)
  }
}

fn find_bar(edit app: App) {
  ui.row(gap: 1, () => {
    ui.label("Find:", style: Style { bold: true })
    if ui.text_input("find", edit app.search, placeholder: "Enter goes to the next match") {
      app.find()
    }
  })

  if is_canceled() { app.mode = :editing }
}

fn is_canceled() -> Bool {
  ui.is_pressed(:escape, help: "go back") or ui.is_pressed(:char('c'), mods: :ctrl)
}

fn quit_dialog(edit app: App, paths: Paths) {
  // Only Ctrl-D quits with unsaved changes.
  claim before ui.quit() {
    last App.has_unsaved_changes returned false
      or (last ui.is_pressed(key, _, _) returned true and key == :char('d'))
  }

  ui.dialog("quit", "Save your changes before you quit?", () => {
    ui.text("Ctrl-S saves and quits.\nCtrl-D discards and quits.\nEscape or Ctrl-C goes back.")
    if ui.is_pressed(:char('s'), mods: :ctrl, help: "save") {
      app.save(paths.draft)
      if not app.has_unsaved_changes() { ui.quit() }
    }

    if ui.is_pressed(:char('d'), mods: :ctrl, help: "discard") { ui.quit() }
    if is_canceled() { app.mode = :editing }
  })
}

fn overwrite_dialog(edit app: App, paths: Paths) {
  proved require app.mode is :confirming_overwrite

  ui.dialog("overwrite", "The file was changed by something else", () => {
    ui.text("Saving will replace those changes with your text.")

    // This dialog comes as a surprise, so no key of someone who's still typing may answer it.
    if ui.is_pressed(:char('o'), mods: :ctrl, help: "overwrite") {
      app.save(paths.draft, may_overwrite: true)
    }

    if is_canceled() { app.mode = :editing }
    ui.key_help()
  })
}
