import system { FakeDisk }
import ./disk { write }
import ./drafts { fenced, slow_draft, slow_message, slow_rule }
import ./watch { SourcesWatch, Watch }

with Handoff = Tray.new(Notify.new(), Notify.new()),
  SourcesWatch = Watch.new(Notify.new()),
  Fs, Disk, FileInfo, FileControl = FakeDisk.new()

test "a result that arrives after the text has changed is dropped" {
  var document = Document.new(slow_draft)
  exchange(edit document)
  job = Handoff.take_request() else panic("nothing was requested")
  _ = document.handle(:key(:enter, :plain))
  exchange(edit document)
  finish(job)
  exchange(edit document)
  expect document.report.verdicts() == [:checking]

  finish(Handoff.take_request() else panic("nothing was requested"))
  exchange(edit document)
  expect document.report.verdicts() == [:passed]
}

test "a result that arrives after a source has changed is dropped" {
  write("s", slow_rule)
  var document = Document.new(
    fenced("valid a", slow_message)
      + fenced("abnf", "a = <a, see [S]>")
      + fenced("sources", "[S] s")
  )

  document.read_sources("draft.md")
  exchange(edit document)
  job = Handoff.take_request() else panic("nothing was requested")
  write("s", "{slow_rule} / undefined")
  finish(job)
  SourcesWatch.note_change()
  for _ in 0..2 {
    watch.follow_sources(edit document, "draft.md")
    exchange(edit document)
    expect document.report.verdicts() == [:unchecked]
  }

  document.adopt(job.report)
  expect document.report.verdicts() == [:unchecked]
}
