// The editor's state, and what the user can do to it. It knows nothing about the screen.
import ./attention
import ./document { Document }
import ./draft { Place }
import ./draft_file { DraftFile }
import ./export
import ./export_file
import ./files { Paths, Stored }
import ./shelf

// What has the keyboard.
pub type Mode =
  | editing
  | finding
  | reading_help
  | reading_details(back_to: Mode)
  | confirming_quit
  | confirming_overwrite

// The result of the last command, which is shown until the next key.
pub type Notice =
  | info(Text)
  | failure(Text)
  // This looks like a failure, but it's cut off and not wrapped, so the bottom line has its start.
  | one_row_alert(Text)

// The event loop copies this for each key, so what's large is Frozen.
pub data App {
  name: Text,
  document: Document,
  file: DraftFile,
  mode: Mode = :editing,
  notice: Notice? = none,
  search: Text = "",
}

pub fn App.new(name: Str, take stored: Stored) -> App {
  App { name, document: Document.new(stored.text), file: DraftFile.new(stored) }
}

pub fn App.has_unsaved_changes(self) -> Bool { @document.text() != @file.stored.text }

pub fn App.holds_reload_back(self) -> Bool { @file.has_waiting_change and @has_unsaved_changes() }

pub fn App.save(edit self, path: Path, may_overwrite: Bool = false) {
  // Someone else's changes are overwritten only from the dialog that asks about them.
  proved require not may_overwrite or @mode is :confirming_overwrite

  // The text counts as saved only once it has been.
  claim @document.text() == old @document.text()
  claim @file.stored.text == old @file.stored.text or any files.save(_, _, text, _) returned _ {
    text == @file.stored.text and text == @document.text()
  }

  @mode = :editing
  stored = files.save(path, @file.stored.value, @document.text(), may_overwrite) catch e {
    if e.reason is :changed and not may_overwrite {
      @mode = :confirming_overwrite
    } else {
      @notice = :failure("Not saved: {e.unquoted()}")
      @file.remember_failed_save(@document.text())
    }

    return
  }

  @file = DraftFile.new(stored)
  @notice = :info("Saved.")
}

// Shows the file's new text if something else has changed it, unless that would lose unsaved text.
pub fn App.reload(edit self, path: Path) {
  claim never uses files except [files.read]

  // What's unsaved is never replaced, and counts as saved only if the file was seen to have it.
  claim if (old self).has_unsaved_changes() { @document.text() == old @document.text() }
  claim (identical(@file.stored, old @file.stored) and @document.text() == old @document.text())
    or any files.load_if_changed(_, _) returned some(loaded) {
      identical(@file.stored.value, loaded) and @document.text() == loaded.text
    }

  // With nothing unsaved, any change that's found is shown, and its sources are read.
  claim any files.load_if_changed(_, _) returned found {
    if found is some(loaded) and not (old self).has_unsaved_changes() {
      @document.text() == loaded.text
        and not @has_unsaved_changes()
        and Document.read_sources called
    }
  }

  state = @file.state(path, @document.text())

  // The news goes before an earlier success, but mustn't hide that a save or an export has failed.
  is_news = state is :held_back and not @file.has_waiting_change
  if is_news and @notice is some(:info(_)) { @notice = none }
  @file.remember(state)

  :reloadable(current) = take state else return
  @document.change((edit buffer) => buffer.replace_text(current.text))

  // Even the same list may now lead to other sources, if the draft is a link that was changed.
  @document.read_sources(path)
  @file = DraftFile.new(current)
  @notice = :info("Reloaded: the file was changed by something else.")
  if @mode is :confirming_overwrite { @mode = :editing }
}

// Exports the text as it is now, whether or not it's saved, by the sources as they are now.
pub fn App.export(edit self, paths: Paths) {
  claim before export.markdown(_) { Document.read_sources called }
  claim never uses files except [files.read, files.export]
  claim before files.export(_, _, spared) { shelf.listed_files returned spared }

  @document.read_sources(paths.draft)
  export_file.write(@document.report.value, paths) catch refusal {
    if refusal.error_at is some(place) { @document.go_to(place) }
    @notice = :failure(refusal.message)
    return
  }

  // The watcher may not have seen a change yet.
  @file.remember(@file.state(paths.draft, @document.text()))
  message = export_file.success_message(@document.report.value, paths)
  @notice = if @holds_reload_back() {
    :one_row_alert("The file has changed. {message}")
  } else {
    :info(message)
  }
}

pub fn App.go_to_next_trouble(edit self) {
  @go_to_trouble(attention.next_trouble(@document.report.value, @document.buffer.cursor_line()))
}

pub fn App.go_to_previous_trouble(edit self) {
  @go_to_trouble(attention.previous_trouble(@document.report.value, @document.buffer.cursor_line()))
}

fn App.go_to_trouble(edit self, found: Place?) {
  if found is some(place) {
    @document.go_to(place)
  } else {
    @notice = :info("No problems have been found.")
  }
}

pub fn App.find(edit self) {
  var is_found = false
  search = copy @search
  @document.change((edit buffer) => is_found = buffer.find(search))
  if not is_found { @notice = :failure("The draft doesn't have that text.") }
}
