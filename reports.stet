// What was found out about a case.

import ./advice { FollowedAdvice }
import ./answers { Answer }
import ./cases { Case }
import ./explanations { Findings }
import ./surveys { BandedField }
import ./wording { audit_text, report_text }

pub data Report<D: Owned> {
  case: Case,
  answer: Answer<D>,
  // One for each banded field, in the space's order.
  banded: List<BandedField<D>> = [],
  explanation: Findings<D>,
  advice: List<FollowedAdvice<D>>,
}

pub Report<D: Owned + Shown> is Shown {
  fn text(self) -> Text { report_text(self) }
}

// The reports on several cases, in their order.
pub data Audit<D: Owned> { reports: List<Report<D>> }

pub Audit<D: Owned + Shown> is Shown {
  fn text(self) -> Text { audit_text(self) }
}

// A fault makes it failed. Otherwise a question that the budget left open makes it unconfirmed.
pub type Verdict = passed | unconfirmed | failed

pub fn Report.verdict(self) -> Verdict {
  claim (result == :passed)
    == (@explanation.sufficiency is :proven(_)
      and (every reason in @explanation.reasons { reason.role is :needed(_) | :redundant })
      and every followed in @advice { followed.result is :works(_) })
  claim (result == :failed)
    == (@explanation.sufficiency is :insufficient(_)
      or (any reason in @explanation.reasons { reason.role is :irrelevant | :unknown_field })
      or any followed in @advice { followed.result is :broken(_) | :impossible(_) })

  var verdicts: List<Verdict> = [
    match @explanation.sufficiency {
      :proven(_) => :passed
      :unconfirmed(_) => :unconfirmed
      :insufficient(_) => :failed
    },
  ]

  for reason in @explanation.reasons {
    verdicts.push(match reason.role {
      :needed(_) | :redundant => :passed
      :droppable | :unconfirmed => :unconfirmed
      :irrelevant | :unknown_field => :failed
    })
  }

  for followed in @advice {
    verdicts.push(match followed.result {
      :works(_) => :passed
      :unconfirmed => :unconfirmed
      :broken(_) | :impossible(_) => :failed
    })
  }

  worst(verdicts)
}

// The worst of the reports' verdicts. With no cases, nothing has been confirmed.
pub fn Audit.verdict(self) -> Verdict {
  claim (result == :passed)
    == (not @reports.is_empty() and every report in @reports { report.verdict() == :passed })
  claim (result == :failed) == any report in @reports { report.verdict() == :failed }

  if @reports.is_empty() { :unconfirmed } else { worst(@reports.map(report => report.verdict())) }
}

fn worst(verdicts: [Verdict]) -> Verdict {
  if verdicts.has(:failed) {
    :failed
  } else if verdicts.has(:unconfirmed) {
    :unconfirmed
  } else {
    :passed
  }
}
