// Answers whether a message matches a named rule, unless that relies on something undefined.
import ./earley { Stop }
import ./example { Question }
import ./gaps
import ./grammar { Gap, Grammar }
import ./meaning

pub type Answer = matches | stops(Stop) | relies_on(List<Gap>) | out_of_steps

pub spec fn is_checkable(grammar: Grammar, question: Question) -> Bool {
  grammar.roots.get(question.key) is some(root) and not meaning.relies_on_gap(grammar.nodes, root)
}

pub spec fn is_match(grammar: Grammar, question: Question) -> Bool {
  grammar.roots.get(question.key) is some(root)
    and meaning.matches(grammar.nodes, root, question.message)
}

pub spec fn is_right(grammar: Grammar, question: Question, answer: Answer) -> Bool {
  match answer {
    :matches => is_checkable(grammar, question) and is_match(grammar, question)
    :stops(stop) => is_checkable(grammar, question)
      and not is_match(grammar, question)
      and earley.is_exact(grammar.nodes, grammar.roots[question.key], question.message, stop)
    :relies_on(_) => not is_checkable(grammar, question)
    :out_of_steps => is_checkable(grammar, question)
  }
}

// Returns the answer, and the steps that it took.
pub fn find(grammar: Grammar, question: Question, max_steps: Size) -> (Answer, Int) {
  claim is_right(grammar, question, result.0)
  claim terminates

  root = grammar.roots.get(question.key) else return (:relies_on([:undefined(question.rule)]), 1)
  (found, visits) = gaps.reached_from(grammar.nodes, root)
  if not found.is_empty() { return (:relies_on(found), visits) }

  (outcome, steps) = earley.recognize(grammar.nodes, root, question.message, max_steps)
  answer: Answer = match outcome {
    :matched => :matches
    :stopped(stop) => :stops(stop)
    :out_of_steps => :out_of_steps
  }

  (answer, visits + steps)
}
