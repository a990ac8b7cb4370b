// Chooses what the details are about, and where the keys for the next and previous problem go.
import ./draft { Place, Problem }
import ./explain
import ./report { Report }

// An example is given by its index in the outline.
pub type Subject = example(Size) | problem(Problem)

// Returns each problem, and each example that fails or is unchecked, in the draft's order.
fn troubles(report: Report) -> List<Subject> {
  var found: List<Subject> = report.outline.problems.map(problem => :problem(problem))
  for index, verdict in report.verdicts() {
    // A malformed example is already among the problems.
    if verdict is :failed | :unchecked and report.progress[index] is not :malformed {
      found.push(:example(index))
    }
  }

  found.sort_by(subject => first_line(report, subject))
  found
}

fn first_line(report: Report, subject: Subject) -> Size {
  match subject {
    :example(index) => report.outline.entries[index].example.block.first_line
    :problem(problem) => problem.place.line
  }
}

// Returns the place that needs mending.
pub fn place_of(report: Report, subject: Subject) -> Place {
  match subject {
    :example(index) =>
      explain.stop_place(report, index) else report.outline.entries[index].example.block.start()
    :problem(problem) => problem.place
  }
}

// What's at the cursor comes first. Otherwise it's the most pressing trouble, so that someone who's
// changing a rule sees what that does to an example far away.
pub fn subject_at(report: Report, line: Size) -> Subject? {
  if report.outline.entry_at(line) is some(index) { return :example(index) }
  if report.outline.problem_at(line) is some(problem) { return :problem(problem) }
  troubles(report)
    .min_by(subject => (rank(report, subject), (first_line(report, subject) - line).abs()))
}

fn rank(report: Report, subject: Subject) -> Int {
  match subject {
    :problem(problem) => if problem.severity is :error { 0 } else { 3 }
    :example(index) => if report.verdict(index) is :failed { 1 } else { 2 }
  }
}

// These two go round at the ends of the draft.
pub fn next_trouble(report: Report, line: Size) -> Place? {
  places = troubles(report).map(subject => place_of(report, subject))
  places.first_where(place => place.line > line) else places.first()
}

pub fn previous_trouble(report: Report, line: Size) -> Place? {
  places = troubles(report).map(subject => place_of(report, subject))
  places.last_where(place => place.line < line) else places.last()
}
