// The text that's being edited, together with the verdicts on it.
import extra/tui
import ./buffer { Buffer }
import ./draft { Place }
import ./example { Label }
import ./report { Report }
import ./shelf

pub type Document {
  pub readonly buffer: Buffer,
  pub readonly report: Frozen<Report>,
  // This goes up with each change to the text or to a source.
  pub readonly version: Int = 0,
}
  // The verdicts are always about the text as it is now.
  claim @report.text.value == @buffer.page.text

pub fn Document.new(text: Str) -> Document {
  buffer = Buffer.new(text)
  Document { report: Frozen.of(Report.new(buffer.page.text)), buffer }
}

pub fn Document.text(self) -> Str { @buffer.page.text }

// Every change to the buffer comes through here, and is followed by a new check if it's needed.
pub fn Document.change(edit self, action: fn(edit Buffer)) {
  action(edit @buffer)
  if @report.text.value != @buffer.page.text {
    @report = Frozen.of(Report.new(@buffer.page.text, @report.value, @report.shelf))
    @version += 1
  }
}

pub fn Document.lists_unread_sources(self) -> Bool {
  @report.outline.listing.paths != @report.shelf.paths
}

// Reads the sources as they are now, and starts a new check if any has changed.
pub fn Document.read_sources(edit self, draft_path: Path) {
  // The verdicts are then about the sources that were just read.
  claim any shelf.read(_, _, _) returned current { @report.shelf.value == current }
  claim @text() == old @text()

  current = shelf.read(draft_path, @report.outline.listing.paths, @report.shelf.value)
  if current != @report.shelf.value {
    @report = Frozen.of(Report.new(@buffer.page.text, @report.value, Frozen.of(current)))
    @version += 1
  }
}

// Takes a report that has got further with its checks, unless it's about another text or other
// sources.
pub fn Document.adopt(edit self, take report: Frozen<Report>) {
  claim @report.shelf == old @report.shelf

  if report.text.value == @buffer.page.text and report.shelf == @report.shelf { @report = report }
}

pub fn Document.handle(edit self, event: tui.Event) -> Bool {
  var is_handled = false
  @change((edit buffer) => is_handled = buffer.handle(event))
  is_handled
}

pub fn Document.go_to(edit self, place: Place) {
  @change((edit buffer) => buffer.jump_to(buffer.page.line_start(place.line) + place.offset))
}

pub fn Document.start_rules(edit self) { @start_block("```abnf\n", "\n```") }

// An example is most often of the rule that's just above it. If there's none, the cursor is left
// where the rule's name goes.
pub fn Document.start_example(edit self, label: Label) {
  if @report.outline.book.last_defined_by(@buffer.cursor_line()) is some(name) {
    @start_block("```{label} {name}\n", "\n```")
  } else {
    @start_block("```{label} ", "\n\n```")
  }
}

// The new block goes below the cursor's line, or below the block that has it.
fn Document.start_block(edit self, before: Str, after: Str) {
  cursor_line = @buffer.cursor_line()
  line = if @report.outline.block_at(cursor_line) is some(block) {
    block.last_line()
  } else {
    cursor_line
  }

  @change((edit buffer) => buffer.insert_below(line, before, after))
}
