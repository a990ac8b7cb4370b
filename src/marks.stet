// How verdicts and problems look. Each has a sign and a word, so none depends on color.
import extra/tui { Color }
import ./draft { Severity }
import ./report { Verdict }

pub data Mark { sign: Str, word: Str, color: Color }

pub table of_verdict(verdict: Verdict) -> Mark {
  :passed    => Mark { sign: "✓", word: "passing", color: :green }
  :failed    => Mark { sign: "✗", word: "failing", color: :red }
  :unchecked => Mark { sign: "?", word: "unchecked", color: :yellow }
  :checking  => Mark { sign: "…", word: "checking", color: :blue }
}

pub table of_severity(severity: Severity) -> Mark {
  :error   => Mark { sign: "!", word: "error", color: :red }
  :warning => Mark { sign: "!", word: "warning", color: :yellow }
}
