part of proved

// Whether the cited fields are sufficient, each is a real cause, and all the advice works.
spec fn is_right(case: Case, decide: pure fn(Case) -> Answer<Int> uses nothing) -> Bool {
  answer = decide(case)
  suffices(answer.cited, case, decide)
    and (every name in answer.cited { is_cause(name, case, decide) })
    and every suggestion in answer.advice { keeps_its_promise(suggestion, case, decide) }
}

spec fn keeps_its_promise(
  suggestion: Advice<Int>,
  case: Case,
  decide: pure fn(Case) -> Answer<Int> uses nothing,
) -> Bool {
  (any other: Case {
    follows(other, case, suggestion.changes) and other.is_valid()
  })
    and every other: Case {
      if follows(other, case, suggestion.changes) and other.is_valid() {
        decide(other).decision == suggestion.promise
      }
    }
}
