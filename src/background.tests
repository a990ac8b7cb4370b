import ./drafts { fenced }

with Handoff = Tray.new(Notify.new(), Notify.new())

test "a result that arrives after the text has changed is dropped" {
  var document = Document.new(fenced("valid a", "x".repeat(150)) + fenced("abnf", `a = a a / "x"`))
  exchange(edit document)
  job = Handoff.take_request() else panic("nothing was requested")
  _ = document.handle(:key(:enter, :plain))
  exchange(edit document)
  finish(job)
  exchange(edit document)
  expect document.report.verdicts() == [:checking]

  finish(Handoff.take_request() else panic("nothing was requested"))
  exchange(edit document)
  expect document.report.verdicts() == [:passed]
}
