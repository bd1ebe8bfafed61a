// Tests whether the reasons that a decision function gives really account for its decisions.

pub module

import ./answers
import ./cases
import ./explanations { is_fair, refutes, suffices }
import ./fields
import ./reports
import ./search

pub type Budget = search.Budget

// What the tester supplies.
pub type Value = fields.Value
pub type Field = fields.Field
pub type SetupError = fields.SetupError
pub type Space = cases.Space
pub type Case = cases.Case
pub type Answer<D: Owned> = answers.Answer<D>
pub type Options = search.Options

// What comes back.
pub type Report<D: Owned> = reports.Report<D>
pub type Findings<D: Owned> = explanations.Findings<D>
pub type Sufficiency<D: Owned> = explanations.Sufficiency<D>
pub type Reason<D: Owned> = explanations.Reason<D>
pub type Role<D: Owned> = explanations.Role<D>
pub type Counterexample<D: Owned> = explanations.Counterexample<D>

// Tests the explanation that decide gives for one case. decide can't use ports, since nothing could
// be proven about a function that may answer the same case in two ways.
pub fn check<D: Key + Copy + Owned>(
  case: Case,
  decide: pure fn(Case) -> Answer<D> uses nothing,
  options: Options = Options {},
) -> Report<D> {
  spec cited = decide(case).cited

  claim if result.explanation.sufficiency is :insufficient(found) {
    refutes(found, case, cited, decide)
  }

  claim every found in result.explanation.counterexamples { refutes(found, case, cited, decide) }
  claim if result.explanation.sufficiency is :proven(_) { suffices(cited, case, decide) }
  claim if result.explanation.improved is some(names) { suffices(names, case, decide) }
  claim every reason in result.explanation.reasons {
    is_fair(reason, case, cited + result.explanation.omitted, decide)
  }

  answer = decide(case)
  explanation = explanations.examine(case, answer.cited, decide, options)
  Report { case, answer, explanation }
}
