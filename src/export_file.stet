// Writes the export beside the draft, and puts the outcome into words.
import io
import ./draft { Place, Problem }
import ./export { StillChecking }
import ./files { Clash, Paths }
import ./report { Report }
import ./shelf

// `error_at` is what to mend, if it's an error in the draft that's in the way.
pub data Refusal { message: Text, error_at: Place? }

pub fn write(report: Report, paths: Paths) fails Refusal {
  {
    text = export.markdown(report)
    listed = shelf.listed_files(paths.draft, report.outline.listing.all_paths, report.shelf.value)
    files.export(paths, text, listed)
  } catch e {
    reason = match e {
      Problem(problem) => "mend the error on line {problem.place.line + 1} first."
      StillChecking(_) => "some examples are still being checked. Try again soon."
      Clash(clash) => "{paths.export.display()} {clash.words}."
      io.Error(error) => "{error.unquoted()}"
    }

    error_at: Place? = if e is Problem(problem) { problem.place } else { none }
    fail Refusal { message: "Not exported: {reason}", error_at }
  }
}

pub fn success_message(report: Report, paths: Paths) -> Text {
  doubtful = report.verdicts().count(verdict => verdict is not :passed)
  remark = if doubtful > 0 {
    ", with {doubtful.with_noun("example", "examples")} marked as failing or unchecked"
  } else {
    ""
  }

  "Exported to {paths.export.display()}{remark}."
}
