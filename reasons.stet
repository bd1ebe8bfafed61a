// Tests whether the reasons that a decision function gives really account for its decisions.

pub module

import ./advice
import ./answers
import ./audits { keeps_its_own, miss_alike, survey_all }
import ./cases
import ./checking { report_from_survey }
import ./counterexamples
import ./explanations
import ./fields
import ./reports
import ./search
import ./surveys { is_true_survey, survey }
import ./thresholds

pub type Budget = search.Budget

// What the tester supplies.
pub type Value = fields.Value
pub type Field = fields.Field
pub type SetupError = fields.SetupError
pub type Space = cases.Space
pub type Case = cases.Case
pub type Answer<D: Owned> = answers.Answer<D>
pub type Advice<D: Owned> = answers.Advice<D>
pub type Change = answers.Change
pub type Target = fields.Target
pub type Options = search.Options

// What comes back.
pub type Report<D: Owned> = reports.Report<D>
pub type Audit<D: Owned> = reports.Audit<D>
pub type Verdict = reports.Verdict
pub type BandedField<D: Owned> = surveys.BandedField<D>
pub type Coverage<D: Owned> = surveys.Coverage<D>
pub type MissedThreshold<D: Owned> = thresholds.MissedThreshold<D>
pub type Decided<D: Owned> = thresholds.Decided<D>
pub type Findings<D: Owned> = explanations.Findings<D>
pub type Sufficiency<D: Owned> = explanations.Sufficiency<D>
pub type Reason<D: Owned> = explanations.Reason<D>
pub type Role<D: Owned> = explanations.Role<D>
pub type Counterexample<D: Owned> = counterexamples.Counterexample<D>
pub type FollowedAdvice<D: Owned> = advice.FollowedAdvice<D>
pub type AdviceResult<D: Owned> = advice.AdviceResult<D>
pub type Obstacle = advice.Obstacle

// Tests the explanation and the advice that decide gives for one case. decide can't use ports,
// since nothing could be proven about a function that may answer the same case in two ways.
pub fn check<D: Key + Copy + Owned>(
  case: Case,
  decide: pure fn(Case) -> Answer<D> uses nothing,
  options: Options = Options {},
) -> Report<D> {
  spec surveyed = survey(case, decide, options)

  // All that report_from_survey claims is true of the result.
  claim is_true_survey(surveyed, case, decide(case).advice, decide, options)
  claim identical(result, report_from_survey(case, surveyed, decide, options))

  refuse_if_invalid(case)
  report_from_survey(case, survey(case, decide, options), decide, options)
}

// Checks each of the cases. A threshold that's missed for one counts for all of the same space.
pub fn check_all<D: Key + Copy + Owned>(
  cases: [Case],
  decide: pure fn(Case) -> Answer<D> uses nothing,
  options: Options = Options {},
) -> Audit<D> {
  spec all_surveyed = survey_all(cases, decide, options)

  claim result.reports.size == cases.size
  claim every at, case in cases {
    is_true_survey(all_surveyed[at], case, decide(case).advice, decide, options)
      and identical(result.reports[at], report_from_survey(case, all_surveyed[at], decide, options))
  }

  // No case loses a missed threshold that it finds by itself, and it counts for all of its space.
  claim every at, case in cases {
    keeps_its_own(all_surveyed[at], survey(case, decide, options))
  }

  claim every i, one in cases {
    every j, other in cases {
      if identical(one.layout, other.layout) { miss_alike(all_surveyed[i], all_surveyed[j]) }
    }
  }

  for case in cases { refuse_if_invalid(case) }
  settled = survey_all(cases, decide, options)
  Audit {
    reports: List.filled_by(
      cases.size,
      at => report_from_survey(cases[at], settled[at], decide, options),
    ),
  }
}

// Space.case only makes valid cases, but a space's rule is also shown the others. A `require` on
// check would give every caller a slow-guard warning that they can't act on.
fn refuse_if_invalid(case: Case) {
  claim case.is_valid()

  if not case.is_valid() { panic("the case to check isn't valid by its space's rule") }
}
