// Helpers for tests that have a fake disk.
import system { FakeDisk }

with Fs, Disk, FileInfo, FileControl = FakeDisk.new()

// Changes a file as another program would. The disk doesn't count that among its `changes_tried`.
pub fn write(name: Str, text: Str) { Fs.files[name] = copy text.bytes }

// Returns none if it's missing, or isn't UTF-8.
pub fn file(name: Str) -> Text? { copy try (try Fs.files.get(name)).utf8() }
