import system { FakeDisk }
import ./disk { write }

with Fs, Disk, FileInfo, FileControl = FakeDisk.new()

// Returns a file that was loaded with "old", after a save of "failed" didn't succeed.
fn after_failed_save() -> DraftFile {
  write("d.md", "old")
  var file = DraftFile.new(files.load("d.md"))
  file.remember_failed_save("failed")
  file
}

fn DraftFile.state_with(self, in_file: Str, in_editor: Str) -> State {
  write("d.md", in_file)
  @state("d.md", in_editor)
}

test "the state goes by what's in the file and in the editor" {
  file = after_failed_save()
  expect file.state_with("old", each("old", "mine")) is :unchanged
  expect file.state_with(each("theirs", "failed"), "old") is :reloadable(_)
  expect file.state_with("mine", "mine") is :reloadable(_)
  expect file.state_with("failed", each("failed", "mine")) is :left_by_failed_save
  expect file.state_with("theirs", "mine") is :held_back
}

test "after someone else's change, the text of a failed save is theirs too" {
  var file = after_failed_save()
  file.remember(file.state_with("theirs", "mine"))
  expect file.has_waiting_change and file.state_with("failed", "mine") is :held_back
  file.remember(file.state_with("old", "mine"))
  expect not file.has_waiting_change
}
