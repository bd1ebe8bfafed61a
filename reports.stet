// What was found out about a case.

import ./advice { FollowedAdvice }
import ./answers { Answer }
import ./cases { Case }
import ./explanations { Findings }

pub data Report<D: Owned> {
  case: Case,
  answer: Answer<D>,
  explanation: Findings<D>,
  advice: List<FollowedAdvice<D>>,
}
