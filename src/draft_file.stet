// What the editor knows of the draft's file, and the states that the file and the text can be in.
import ./files { Stored }

// A reload, or a save that succeeds, starts a new one. The event loop copies this for each key, so
// what's large is Frozen.
pub type DraftFile {
  // The file as it was last loaded or saved. Any other text in the editor is unsaved.
  pub readonly stored: Frozen<Stored>,
  // What a failed save may have left in the file, until someone else's change is found there.
  failed_save: Frozen<Text>? = none,
  // Whether the last state that was remembered is `held_back`.
  pub readonly has_waiting_change: Bool = false,
}

// How the file stands against the editor's text, whether or not that's saved.
pub type State =
  // The file has the stored bytes, or can't be read just now.
  | unchanged
  // It has changed, and loading it loses nothing: the text is saved, or is just what it now has.
  | reloadable(Stored)
  // The text is unsaved, and the file has what a failed save left, which is nobody else's change.
  | left_by_failed_save
  // The text is unsaved, and someone else has changed the file.
  | held_back

pub fn DraftFile.new(take stored: Stored) -> DraftFile { DraftFile { stored: Frozen.of(stored) } }

// Reads the file. `text` is the editor's.
pub fn DraftFile.state(self, path: Path, text: Str) -> State {
  current = files.load_if_changed(path, @stored.value) else return :unchanged
  if text == @stored.text { return :reloadable(current) }
  if @failed_save is some(left) and left.value == current.text { return :left_by_failed_save }
  if text == current.text { :reloadable(current) } else { :held_back }
}

pub fn DraftFile.remember(edit self, state: State) {
  @has_waiting_change = state is :held_back
  if state is :held_back { @failed_save = none }
}

pub fn DraftFile.remember_failed_save(edit self, text: Str) { @failed_save = Frozen.of(copy text) }
