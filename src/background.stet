// Finishes slow checks on another thread, so that no key waits for one, and watches the files.
import cores
import tasks { Notify }
import ./app { App }
import ./document { Document }
import ./files { Stored }
import ./report { Report }
import ./shelf { Shelf }

// A change to the draft or a source has to show within two seconds.
const watch_interval = 500ms

// A program that empties the draft and then writes it gets this long to finish.
const time_to_settle = 100ms

// Where the view and the worker leave reports for each other.
pub shared port Handoff = Tray {
  swap,
  has_request,
  take_request,
  deliver,
  shown_sources,
  note_change,
  take_change,
  shown_draft,
  is_change_waiting,
  show_draft,
  note_draft_change,
  take_draft_change,
}

pub type Tray {
  wake_worker: Notify,
  wake_view: Notify,
  // The version of the document that the view last showed.
  version: Int? = none,
  request: Job? = none,
  result: Frozen<Report>? = none,
  // The sources of that version, and whether the files have been seen to differ from them.
  shelf: Frozen<Shelf> = Frozen.of(Shelf {}),
  has_change: Bool = false,
  // The same for the draft's own file.
  stored: Frozen<Stored>? = none,
  has_draft_change: Bool = false,
  // Whether the view has a change to that file that it can't reload yet.
  has_waiting_change: Bool = false,
}

pub data Job { version: Int, report: Frozen<Report> }

pub fn Tray.new(wake_worker: Notify, wake_view: Notify) -> Tray { Tray { wake_worker, wake_view } }

// Returns any progress on this version. A new version replaces all the work on older ones.
pub fn Tray.swap(edit self, take job: Job) -> Frozen<Report>? {
  if @version == job.version { return @result.take() }
  (@version, @result, @shelf) = (job.version, none, job.report.shelf)
  @request = job
  @wake_worker.wake_all()
  none
}

pub fn Tray.has_request(self) -> Bool { @request is not none }

pub fn Tray.take_request(edit self) -> Job? { @request.take() }

pub fn Tray.deliver(edit self, take job: Job) {
  if @version != job.version { return }
  @result = take job.report
  @wake_view.wake_all()
}

pub fn Tray.shown_sources(self) -> Frozen<Shelf> { @shelf }

pub fn Tray.note_change(edit self) {
  @has_change = true
  @wake_view.wake_all()
}

pub fn Tray.take_change(edit self) -> Bool { replace(edit @has_change, false) }

pub fn Tray.shown_draft(self) -> Frozen<Stored>? { @stored }

pub fn Tray.is_change_waiting(self) -> Bool { @has_waiting_change }

pub fn Tray.show_draft(edit self, take stored: Frozen<Stored>, has_waiting_change: Bool) {
  (@stored, @has_waiting_change) = (stored, has_waiting_change)
}

pub fn Tray.note_draft_change(edit self) {
  @has_draft_change = true
  @wake_view.wake_all()
}

pub fn Tray.take_draft_change(edit self) -> Bool { replace(edit @has_draft_change, false) }

// The view calls this before `exchange`. It reads the file itself, so that a save that the watcher
// saw too soon is never taken for someone else's change.
pub fn follow_draft(edit app: App, path: Path) {
  claim never uses files except [files.read]

  if Handoff.take_draft_change() { app.reload(path) }
  Handoff.show_draft(app.file.stored, app.file.has_waiting_change)
}

// The view calls this before it draws. It reads the sources itself, so that what the watcher saw
// can never replace a later reading.
pub fn exchange(edit document: Document, draft_path: Path) {
  if Handoff.take_change() or document.lists_unread_sources() { document.read_sources(draft_path) }
  job = Job { version: document.version, report: document.report }
  if Handoff.swap(job) is some(report) { document.adopt(report) }
}

// Runs until it's canceled.
pub fn work(wake_worker: Notify) {
  while wake_worker.wait_for_item(() => Handoff.take_request()) is :ok(job) {
    tasks.cancel_when(
      () => finish(job),
      () => _ = wake_worker.wait_until(forever, () => Handoff.has_request()),
    )
  }
}

// Runs until it's canceled.
pub fn watch_sources(draft_path: Path) {
  while tasks.sleep(watch_interval) is :woke {
    shown = Handoff.shown_sources()
    if shelf.read(draft_path, shown.paths, shown.value) != shown.value { Handoff.note_change() }
  }
}

// Runs until it's canceled. It compares the bytes, since a file's size and time can hide a change.
pub fn watch_draft(path: Path) {
  claim never uses files except [files.read]

  while tasks.sleep(watch_interval) is :woke {
    shown = Handoff.shown_draft() else continue

    // While a change waits, the view also has to learn if the file gets its old bytes back.
    if not Handoff.is_change_waiting() and files.load_if_changed(path, shown.value) is none {
      continue
    }

    if tasks.sleep(time_to_settle) is :woke { Handoff.note_draft_change() }
  }
}

fn finish(job: Job) {
  var report = job.report
  while not report.is_finished() {
    report = cores.compute(() => Frozen.of(report.value.continued())) else return
    Handoff.deliver(Job { version: job.version, report })
  }
}
