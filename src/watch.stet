// Watches the draft's file and its sources, so that the screen follows them without a key.
//
// A watcher only says that something has changed, and the view then reads the files itself. So what
// a watcher saw can never replace a later reading, and a save that it saw too soon is never taken
// for someone else's change.
import tasks { Notify }
import ./app { App }
import ./document { Document }
import ./draft_file { DraftFile }
import ./files
import ./shelf { Shelf }

// A change to the draft or a source has to show within two seconds.
const interval = 500ms

// A program that empties the draft and then writes it gets this long to finish.
const time_to_settle = 100ms

pub shared port DraftWatch = Watch<DraftFile> { show, last_shown, note_change, take_change }
pub shared port SourcesWatch = Watch<Frozen<Shelf>> { show, last_shown, note_change, take_change }

// What the view last showed, and whether a watcher has since asked it to read the files again.
pub type Watch<T: Copy> { wake_view: Notify, shown: T? = none, has_change: Bool = false }

pub fn Watch.new(wake_view: Notify) -> Watch<T> { Watch { wake_view } }

pub fn Watch.show(edit self, take shown: T) { @shown = shown }

pub fn Watch.last_shown(self) -> T? { @shown }

pub fn Watch.note_change(edit self) {
  @has_change = true
  @wake_view.wake_all()
}

pub fn Watch.take_change(edit self) -> Bool { replace(edit @has_change, false) }

// The view calls this before `follow_sources`, since a reload may list others.
pub fn follow_draft(edit app: App, path: Path) {
  claim never uses files except [files.read]

  if DraftWatch.take_change() { app.reload(path) }
  DraftWatch.show(app.file)
}

// The view calls this before it draws.
pub fn follow_sources(edit document: Document, draft_path: Path) {
  if SourcesWatch.take_change() or document.lists_unread_sources() {
    document.read_sources(draft_path)
  }

  SourcesWatch.show(document.report.shelf)
}

// Runs until it's canceled. It compares the bytes, since a file's size and time can hide a change.
pub fn watch_draft(path: Path) {
  claim never uses files except [files.read]

  while tasks.sleep(interval) is :woke {
    shown = DraftWatch.last_shown() else continue

    // While a change waits, the view also has to learn if the file gets its old bytes back.
    if not shown.has_waiting_change and files.load_if_changed(path, shown.stored.value) is none {
      continue
    }

    if tasks.sleep(time_to_settle) is :woke { DraftWatch.note_change() }
  }
}

// Runs until it's canceled.
pub fn watch_sources(draft_path: Path) {
  while tasks.sleep(interval) is :woke {
    shown = SourcesWatch.last_shown() else continue
    if shelf.read(draft_path, shown.paths, shown.value) != shown.value {
      SourcesWatch.note_change()
    }
  }
}
