// What was found out about a case.

import ./answers { Answer }
import ./cases { Case }
import ./explanations { Findings }

pub data Report<D: Owned> { case: Case, answer: Answer<D>, explanation: Findings<D> }
