// The editor's state, and what the user can do to it. It knows nothing about the screen.
import io
import ./attention
import ./document { Document }
import ./draft { Place, Problem }
import ./export
import ./files { Paths, Stored }

// What has the keyboard.
pub type Mode =
  | editing
  | finding
  | reading_help
  | reading_details(back_to: Mode)
  | confirming_quit
  | confirming_overwrite

// The result of the last command, which is shown until the next key.
pub type Notice = info(Text) | failure(Text)

// The event loop copies this for each key, so what's large is Frozen.
pub data App {
  name: Text,
  document: Document,
  stored: Frozen<Stored>,
  mode: Mode = :editing,
  notice: Notice? = none,
  search: Text = "",
}

pub fn App.new(name: Str, take stored: Stored) -> App {
  App { name, document: Document.new(stored.text), stored: Frozen.of(stored) }
}

pub fn App.has_unsaved_changes(self) -> Bool { @document.text() != @stored.text }

pub fn App.save(edit self, path: Path, may_overwrite: Bool = false) {
  // Someone else's changes are overwritten only from the dialog that asks about them.
  proved require not may_overwrite or @mode is :confirming_overwrite

  // The text counts as saved only once it has been.
  claim @document.text() == old @document.text()
  claim @stored.text == old @stored.text or any files.save(_, _, text, _) returned _ {
    text == @stored.text and text == @document.text()
  }

  @mode = :editing
  stored = files.save(path, @stored.value, @document.text(), may_overwrite) catch e {
    if e.reason is :changed and not may_overwrite {
      @mode = :confirming_overwrite
    } else {
      @notice = :failure("Not saved: {e.unquoted()}")
    }

    return
  }

  @stored = Frozen.of(stored)
  @notice = :info("Saved.")
}

// Exports the text as it is now, whether or not it's saved, by the sources as they are now.
pub fn App.export(edit self, paths: Paths) {
  claim before export.markdown(_) { Document.read_sources called }

  @document.read_sources(paths.draft)
  text = export.markdown(@document.report.value) catch e {
    match e {
      Problem(problem) => {
        @document.go_to(problem.place)
        @notice = :failure("Not exported: mend the error on line {problem.place.line + 1} first.")
      }
      export.StillChecking(_) =>
        @notice = :failure("Not exported: some examples are still being checked. Try again soon.")
    }

    return
  }

  files.export(paths, text) catch e {
    @notice = :failure(match e {
      io.Error(error) => "Not exported: {error.unquoted()}"
      files.ExportIsDraft(_) => "Not exported: {paths.export.display()} is the draft itself."
    })

    return
  }

  doubtful = @document.report.verdicts().count(verdict => verdict is not :passed)
  remark = if doubtful > 0 {
    ", with {doubtful.with_noun("example", "examples")} marked as failing or unchecked"
  } else {
    ""
  }

  @notice = :info("Exported to {paths.export.display()}{remark}.")
}

pub fn App.go_to_next_trouble(edit self) {
  @go_to_trouble(attention.next_trouble(@document.report.value, @document.buffer.cursor_line()))
}

pub fn App.go_to_previous_trouble(edit self) {
  @go_to_trouble(attention.previous_trouble(@document.report.value, @document.buffer.cursor_line()))
}

fn App.go_to_trouble(edit self, found: Place?) {
  if found is some(place) {
    @document.go_to(place)
  } else {
    @notice = :info("No problems have been found.")
  }
}

pub fn App.find(edit self) {
  var is_found = false
  search = copy @search
  @document.change((edit buffer) => is_found = buffer.find(search))
  if not is_found { @notice = :failure("The draft doesn't have that text.") }
}
