// Draws the draft's text, with its line numbers.
import extra/term_ui as ui
import extra/tui { Frame, Style }
import ./app { App }

pub fn show(edit app: App) {
  ui.with_size((columns, rows) => {
    margin = "{app.buffer.page.line_count()}".size + 3

    // The last column is left for the cursor.
    width = max(columns - margin - 1, 1)
    app.buffer.fit(width, rows)
    ui.canvas((edit frame) => draw(edit frame, app, margin, width))
  })
}

fn draw(edit frame: Frame, app: App, margin: Size, width: Size) {
  page = app.buffer.page
  cursor = app.buffer.cursor()
  for y, row in app.buffer.visible_rows() {
    if row.start == page.line_start(row.line) {
      frame.put(0, y, "{row.line + 1}".pad_start(margin - 3), Style { dim: true })
    }

    frame.put(margin, y, page.text[row.start..row.end], Style {})

    // Spaces at the end of a row may pass its edge.
    if row.start <= cursor <= row.end {
      frame.cursor = (margin + min(page.column_of(row, cursor), width), y)
    }
  }
}
