// The verdict on each example in one version of a draft and its sources.
//
// A check of an ambiguous rule can take very long. So each gets a few steps at first, and more on
// each later attempt, and the quick ones never wait for the slow ones.
import ./answer { Answer, is_checkable, is_match, is_right }
import ./compile
import ./example { Question }
import ./grammar { Grammar }
import ./library { own }
import ./outline { Entry, Outline }
import ./shelf { Shelf }
import ./written

// A million steps take some 20 ms. The last attempt ends before memory runs out.
table Attempt | max_steps: Size | next: Attempt? {
  first       | 1 << 18         | :second
  second      | 1 << 21         | :third
  third       | 1 << 24         | :last
  last        | 1 << 27         | none
}

// After this many steps, no more attempts are started until the next call.
const steps_per_key = 1 << 19
const steps_per_round = 1 << 22

pub type Progress = malformed | waiting(Attempt) | answered(Answer)

pub type Verdict = passed | failed | unchecked | checking

// `progress` has an item for each of the outline's entries.
pub type Report {
  pub readonly text: Frozen<Text>,
  pub readonly shelf: Frozen<Shelf>,
  pub readonly outline: Frozen<Outline>,
  pub readonly progress: List<Progress>,
}
  // Nothing that's kept from an earlier version is out of date.
  claim identical(@outline.value, outline.read(@text.value, @shelf.value))
  claim are_right(@outline.grammar, @outline.entries, @progress)

spec fn are_right(grammar: Grammar, entries: [Entry], progress: [Progress]) -> Bool {
  progress.size == entries.size and every index, entry in entries {
    if entry.question is some(question) {
      fits(grammar, question, progress[index])
    } else {
      progress[index] is :malformed
    }
  }
}

spec fn fits(grammar: Grammar, question: Question, progress: Progress) -> Bool {
  match progress {
    :malformed => false
    :waiting(_) => true
    :answered(answer) => is_right(grammar, question, answer)
  }
}

// Reads the text, and checks as much as there's time for between two keys. If the grammar is the
// same as in the earlier report, its answers are kept.
pub fn Report.new(
  text: Str,
  earlier: read Report? = none,
  shelf: Frozen<Shelf> = Frozen.of(Shelf {}),
) -> Report {
  claim result.text.value == text and identical(result.shelf, shelf)
  claim terminates

  current = outline.read(text, shelf.value)
  var known = Map<Question, Progress>()
  if earlier is some(report) and report.outline.grammar == current.grammar {
    for index, entry in report.outline.entries {
      invariant every question, each in known { fits(current.grammar, question, each) }

      if entry.question is some(question) { known[question] = report.progress[index] }
    }
  }

  progress = current.entries.map(entry => starting_point(entry, known))
  var report = Report { text: Frozen.of(copy text), shelf, outline: Frozen.of(current), progress }
  report.check(:first, steps_per_key)
  report
}

fn starting_point(entry: Entry, known: Map<Question, Progress>) -> Progress {
  question = entry.question else return :malformed
  known.get(question) else :waiting(:first)
}

pub fn Report.is_finished(self) -> Bool { not @progress.any(each => each is :waiting(_)) }

// The most attempts that the examples could still need.
spec fn attempts_left(progress: [Progress]) -> Int {
  progress.sum(each => if each is :waiting(attempt) { Attempt.all.size - Int(attempt) } else { 0 })
}

// Does some more checking, which may take seconds.
pub fn Report.continued(take self) -> Report {
  claim result.text == old @text and identical(result.shelf, old @shelf)

  // Each call gets further, so no example is left checking forever.
  claim (old self).is_finished()
    or 0 <= attempts_left(result.progress) < attempts_left(old @progress)
  claim terminates

  if Attempt.all.first_where(attempt => @progress.has(:waiting(attempt))) is some(attempt) {
    @check(attempt, steps_per_round)
  }

  self
}

fn Report.check(edit self, attempt: Attempt, budget: Size) {
  claim @text == old @text and identical(@shelf, old @shelf)
  claim if budget > 0 and (old @progress).has(:waiting(attempt)) {
    attempts_left(@progress) < attempts_left(old @progress)
  }

  claim terminates

  var spent = 0
  for index in 0..@progress.size {
    invariant attempts_left(@progress) < attempts_left(old @progress)
      or (@progress == old @progress
        and spent == 0
        and not @progress[..index].has(:waiting(attempt)))

    if spent >= budget { break }
    if @progress[index] != :waiting(attempt) { continue }
    question = @outline.entries[index].question else panic("a malformed example doesn't wait")
    (found, steps) = answer.find(@outline.grammar, question, attempt.max_steps)
    spent += steps
    @progress[index] = if found is :out_of_steps and attempt.next is some(next) {
      :waiting(next)
    } else {
      :answered(found)
    }
  }
}

pub fn Report.verdict(self, index: Size) -> Verdict {
  require index < @progress.size

  // An example passes or fails only if all that it relies on is defined. It passes if it's labeled
  // valid and the whole of it matches its rule as that's written, or if it's labeled invalid and it
  // doesn't.
  claim if result is :passed | :failed {
    entry = @outline.entries[index]
    rule = entry.example.rule()
    entry.question is some(question)
      and not written.relies_on_undefined(@outline.library, own, rule)
      and (result is :passed)
        == (written.matches(@outline.library, own, rule, question.message)
          == (entry.example.label is :valid))
  }

  // One that could be checked is left unchecked only if the parser gave up.
  claim if result is :unchecked and @outline.entries[index].question is some(question) {
    written.relies_on_undefined(@outline.library, own, question.rule)
      or @progress[index] is :answered(:out_of_steps)
  }

  claim (result is :checking) == (@progress[index] is :waiting(_))

  proof as_written(@outline.value, index)
  is_valid = @outline.entries[index].example.label is :valid
  match @progress[index] {
    :waiting(_) => :checking
    :answered(:matches) => if is_valid { :passed } else { :failed }
    :answered(:stops(_)) => if is_valid { :failed } else { :passed }
    :answered(:relies_on(_) | :out_of_steps) | :malformed => :unchecked
  }
}

proof fn as_written(outline: Outline, index: Size) {
  require index < outline.entries.size
  claim if outline.entries[index].question is some(question) {
    is_checkable(outline.grammar, question)
        != written.relies_on_undefined(outline.library, own, question.rule)
      and is_match(outline.grammar, question)
        == written.matches(outline.library, own, question.rule, question.message)
  }

  if outline.entries[index].question is some(question) {
    compile.gaps_as_written(outline.library, outline.grammar, own, question.rule)
    compile.matches_as_written(
      outline.library, outline.grammar, own, question.rule, question.message,
    )
  }
}

pub fn Report.verdicts(self) -> List<Verdict> {
  List.filled_by(@progress.size, index => @verdict(index))
}
