// Finishes slow checks on another thread, so that no key waits for one, and watches the sources.
import cores
import tasks { Notify }
import ./document { Document }
import ./report { Report }
import ./shelf { Shelf }

// A change to a source has to show within two seconds.
const watch_interval = 500ms

// Where the view and the worker leave reports for each other.
pub shared port Handoff = Tray {
  swap,
  has_request,
  take_request,
  deliver,
  shown_sources,
  note_change,
  take_change,
}

pub type Tray {
  wake_worker: Notify,
  wake_view: Notify,
  // The version of the document that the view last showed.
  version: Int? = none,
  request: Job? = none,
  result: Frozen<Report>? = none,
  // The sources of that version, and whether the files have been seen to differ from them.
  shelf: Frozen<Shelf> = Frozen.of(Shelf {}),
  has_change: Bool = false,
}

pub data Job { version: Int, report: Frozen<Report> }

pub fn Tray.new(wake_worker: Notify, wake_view: Notify) -> Tray { Tray { wake_worker, wake_view } }

// Returns any progress on this version. A new version replaces all the work on older ones.
pub fn Tray.swap(edit self, take job: Job) -> Frozen<Report>? {
  if @version == job.version { return @result.take() }
  (@version, @result, @shelf) = (job.version, none, job.report.shelf)
  @request = job
  @wake_worker.wake_all()
  none
}

pub fn Tray.has_request(self) -> Bool { @request is not none }

pub fn Tray.take_request(edit self) -> Job? { @request.take() }

pub fn Tray.deliver(edit self, take job: Job) {
  if @version != job.version { return }
  @result = take job.report
  @wake_view.wake_all()
}

pub fn Tray.shown_sources(self) -> Frozen<Shelf> { @shelf }

pub fn Tray.note_change(edit self) {
  @has_change = true
  @wake_view.wake_all()
}

pub fn Tray.take_change(edit self) -> Bool { replace(edit @has_change, false) }

// The view calls this before it draws. It reads the sources itself, so that what the watcher saw
// can never replace a later reading.
pub fn exchange(edit document: Document, draft_path: Path) {
  if Handoff.take_change() or document.lists_unread_sources() { document.read_sources(draft_path) }
  job = Job { version: document.version, report: document.report }
  if Handoff.swap(job) is some(report) { document.adopt(report) }
}

// Runs until it's canceled.
pub fn work(wake_worker: Notify) {
  while wake_worker.wait_for_item(() => Handoff.take_request()) is :ok(job) {
    tasks.cancel_when(
      () => finish(job),
      () => _ = wake_worker.wait_until(forever, () => Handoff.has_request()),
    )
  }
}

// Runs until it's canceled.
pub fn watch_sources(draft_path: Path) {
  while tasks.sleep(watch_interval) is :woke {
    shown = Handoff.shown_sources()
    if shelf.read(draft_path, shown.paths, shown.value) != shown.value { Handoff.note_change() }
  }
}

fn finish(job: Job) {
  var report = job.report
  while not report.is_finished() {
    report = cores.compute(() => Frozen.of(report.value.continued())) else return
    Handoff.deliver(Job { version: job.version, report })
  }
}
