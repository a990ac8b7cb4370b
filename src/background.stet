// Finishes slow checks on another thread, so that no key waits for one.
import cores
import tasks { Notify }
import ./document { Document }
import ./report { Report }

// Where the view and the worker leave reports for each other.
pub shared port Handoff = Tray { swap, has_request, take_request, deliver }

pub type Tray {
  wake_worker: Notify,
  wake_view: Notify,
  // The version of the document that the view last showed.
  version: Int? = none,
  request: Job? = none,
  result: Frozen<Report>? = none,
}

pub data Job { version: Int, report: Frozen<Report> }

pub fn Tray.new(wake_worker: Notify, wake_view: Notify) -> Tray { Tray { wake_worker, wake_view } }

// Returns any progress on this version. A new version replaces all the work on older ones.
pub fn Tray.swap(edit self, take job: Job) -> Frozen<Report>? {
  if @version == job.version { return @result.take() }
  (@version, @result) = (job.version, none)
  @request = job
  @wake_worker.wake_all()
  none
}

pub fn Tray.has_request(self) -> Bool { @request is not none }

pub fn Tray.take_request(edit self) -> Job? { @request.take() }

pub fn Tray.deliver(edit self, take job: Job) {
  if @version != job.version { return }
  @result = take job.report
  @wake_view.wake_all()
}

// The view calls this before it draws.
pub fn exchange(edit document: Document) {
  job = Job { version: document.version, report: document.report }
  if Handoff.swap(job) is some(report) { document.adopt(report) }
}

// Runs until it's canceled.
pub fn work(wake_worker: Notify) {
  while wake_worker.wait_for_item(() => Handoff.take_request()) is :ok(job) {
    tasks.cancel_when(
      () => finish(job),
      () => _ = wake_worker.wait_until(forever, () => Handoff.has_request()),
    )
  }
}

fn finish(job: Job) {
  var report = job.report
  while not report.is_finished() {
    report = cores.compute(() => Frozen.of(report.value.continued())) else return
    Handoff.deliver(Job { version: job.version, report })
  }
}
