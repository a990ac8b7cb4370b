// The text that's being edited, with its cursor and the part of it that's in view.
import unicode
import extra/tui
import ./page { Page, Row }

pub type Buffer {
  pub readonly page: Frozen<Page>,
  editor: tui.Editor,
  width: Size = 80,
  height: Size = 24,
  // A position in the first row that's in view.
  top: Size = 0,
  // The column that Up and Down return to after they pass a shorter row.
  goal_column: Size? = none,
  // The lines that were last cut, and whether the next cut adds to them.
  clipboard: Text = "",
  is_cutting: Bool = false,
}

pub fn Buffer.new(text: Str) -> Buffer {
  var editor = tui.Editor.with_text(text, [])
  editor.set_cursor(0)

  // Under a limit, a large reload would push the oldest edits out of reach.
  editor.max_undo_bytes = Size.largest()
  Buffer { page: Frozen.of(Page.new(text)), editor }
}

pub fn Buffer.cursor(self) -> Size { @editor.before_cursor.size }

pub fn Buffer.cursor_line(self) -> Size { @page.line_at(@cursor()) }

// Sets the size of the view, and scrolls no further than it takes to show the cursor.
pub fn Buffer.fit(edit self, width: Size, height: Size) {
  (@width, @height) = (width, height)
  highest = @page.row_above(@cursor(), max(height - 1, 0), width)
  @top = @top.clamp(highest.start, @cursor())
}

pub fn Buffer.visible_rows(self) -> List<Row> { @page.rows_down(@top, max(@height - 1, 0), @width) }

// Moves the cursor, and centers the view on it if it's gone out of sight.
pub fn Buffer.jump_to(edit self, offset: Size) {
  @move_to(offset)
  if not @visible_rows().any(row => row.start <= offset <= row.end) {
    @top = @page.row_above(offset, @height / 2, @width).start
  }
}

fn Buffer.move_to(edit self, offset: Size) {
  @editor.set_cursor(offset)
  (@goal_column, @is_cutting) = (none, false)
}

// Returns false if the event isn't one that edits or moves.
pub fn Buffer.handle(edit self, event: tui.Event) -> Bool {
  match event {
    :key(:up, _) => @move_by_rows(-1)
    :key(:down, _) => @move_by_rows(1)
    :key(:page_up, _) => @move_by_rows(-@height)
    :key(:page_down, _) => @move_by_rows(@height)
    :key(:home, :ctrl) => @move_to(0)
    :key(:end, :ctrl) => @move_to(@page.text.size)
    :key(:enter, :plain) => @insert("\n")
    :key(:tab, :plain) => @insert("    ")
    :key(:char('k'), :ctrl) => @cut_line()
    :key(:char('u'), :ctrl) => @insert(@clipboard)
    :key(:char('z'), :ctrl) => _ = @editor.undo()
    :key(:char('y'), :ctrl) => _ = @editor.redo()
    else => if not @editor.handle_event(event) { return false }
  }

  if event is not :key(:up | :down | :page_up | :page_down, _) { @goal_column = none }
  @is_cutting = event is :key(:char('k'), :ctrl)
  @update_page()
  true
}

fn Buffer.insert(edit self, text: Str) {
  _ = @editor.replace(@cursor(), @cursor(), text)
  @editor.end_undo_step()
}

// Adds text below a line, and leaves the cursor between `before` and `after`.
pub fn Buffer.insert_below(edit self, line: Size, before: Str, after: Str) {
  @move_to(@page.line_end(line))
  gap = if @page.line(line).is_blank() { "\n" } else { "\n\n" }
  opening = if @page.text.is_empty() { "" } else { gap }
  @insert("{opening}{before}{after}")
  @move_to(@cursor() - after.size)
  @update_page()
}

// Replaces the whole text, as one step for undo. The cursor and the view keep their places.
pub fn Buffer.replace_text(edit self, text: Str) {
  claim @page.text == text

  if text == @page.text { return }
  page = Page.new(text)
  cursor = page.same_place(@page.value, @cursor())
  @keep_undone_steps()
  @editor.set_text(text[..cursor], text[cursor..])
  @move_to(cursor)

  // An edit may have left the top inside a character.
  @top = page.same_place(@page.value, unicode.grapheme_start(@page.text, @top))
  @page = Frozen.of(page)
}

// A change drops whatever could be redone. So this redoes it all, and then comes back to the same
// text and cursor by one more step, which leaves all of that to be undone.
fn Buffer.keep_undone_steps(edit self) {
  cursor = @cursor()
  if not @editor.redo() { return }
  while @editor.redo() {}
  if @editor.text() == @page.text {
    // `set_text` would make no step of this.
    _ = @editor.replace(0, 0, "\n")
    _ = @editor.replace(0, 1, "")
  } else {
    @editor.set_text(@page.text[..cursor], @page.text[cursor..])
  }

  @editor.set_cursor(cursor)
}

fn Buffer.cut_line(edit self) {
  line = @cursor_line()
  end = min(@page.line_end(line) + 1, @page.text.size)
  removed = @editor.replace(@page.line_start(line), end, "")
  @editor.end_undo_step()
  if @is_cutting { @clipboard.add(removed) } else if not removed.is_empty() { @clipboard = removed }
}

// Goes to the next place that has the text, in either case of ASCII, and round again at the end.
// Returns false if there's none.
pub fn Buffer.find(edit self, wanted: Str) -> Bool {
  (text, part) = (@page.text.lower_ascii(), wanted.lower_ascii())
  from = min(@cursor() + 1, text.size)
  found = text.bytes[from..].find_bytes(part).map(at => from + at) else text.bytes.find_bytes(part)
  @jump_to(found else return false)
  true
}

fn Buffer.update_page(edit self) {
  text = @editor.text()
  if text != @page.text { @page = Frozen.of(Page.new(text)) }
}

fn Buffer.move_by_rows(edit self, count: Int) {
  column = @goal_column else @page.column_of(@page.row_at(@cursor(), @width), @cursor())
  row = if count < 0 {
    @page.row_above(@cursor(), -count, @width)
  } else {
    rows = @page.rows_down(@cursor(), count, @width)
    rows[rows.size - 1]
  }

  @editor.set_cursor(@page.offset_at(row, column))
  @goal_column = column
}
