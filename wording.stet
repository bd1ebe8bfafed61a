// Puts reports into words.

import ./advice { FollowedAdvice }
import ./answers { Change }
import ./cases { Case }
import ./counterexamples { Counterexample }
import ./explanations { Findings, Reason }
import ./reports { Audit, Report, Verdict }
import ./surveys { BandedField }
import ./thresholds { Decided }

const over_budget = "over max_variations"

// Gives the reports that didn't pass, any missed thresholds, and then the totals.
internal fn audit_text<D: Owned + Shown>(audit: Audit<D>) -> Text {
  var paragraphs = List<Text>()
  for report in audit.reports {
    if report.verdict() != :passed { paragraphs.push(report_text(report)) }
  }

  missed = missed_lines(audit)
  if not missed.is_empty() { paragraphs.push(missed.join("\n")) }

  totals = Verdict.all.map(
    verdict => "{audit.reports.count(report => report.verdict() == verdict)} {verdict.name}"
  )
  paragraphs.push("{audit.reports.size.with_noun("case", "cases")}: {totals.join(", ")}")
  paragraphs.join("\n\n")
}

// The first missed threshold for each field name, in the order met.
fn missed_lines<D: Owned + Shown>(audit: Audit<D>) -> List<Text> {
  var lines = Map<Text, Text>()
  for report in audit.reports {
    for banded in report.banded {
      if banded.coverage is :missed(_) and not lines.has(banded.field) {
        lines[banded.field] = banded_line(banded, report.case)
      }
    }
  }

  lines.values()
}

internal fn report_text<D: Owned + Shown>(report: Report<D>) -> Text {
  var lines: List<Text> = [
    "{report.verdict().name.upper_ascii()}: {report.case}",
    "decision: {report.answer.decision}, citing {names_text(report.answer.cited)}",
  ]

  for banded in report.banded { lines.push(banded_line(banded, report.case)) }
  lines.append(findings_lines(report.explanation))
  for followed in report.advice { lines.push(advice_line(followed)) }
  lines.join("\n  ")
}

fn banded_line<D: Owned + Shown>(banded: BandedField<D>, case: Case) -> Text {
  match banded.coverage {
    :tried_at(numbers) => "{banded.field} tried at: {numbers.map(number => "{number}").join(", ")}"
    :missed(missed) => {
      lower = decided_text(missed.lower, banded.field)
      higher = decided_text(missed.higher, banded.field)
      others = case.layout.fields
        .map(field => field.name)
        .filter(name => name != banded.field and missed.lower.case.get(name) != case.get(name))
      ending: Text = if others.is_empty() {
        ""
      } else {
        ", with {values_text(missed.lower.case, others)}"
      }

      "missed threshold: {banded.field} = {lower}, and {higher}{ending}"
    }
  }
}

fn decided_text<D: Owned + Shown>(decided: Decided<D>, field: Str) -> Text {
  "{decided.case.number(field)} gives {decided.decision}"
}

fn findings_lines<D: Owned + Shown>(findings: Findings<D>) -> List<Text> {
  var lines: List<Text> = match findings.sufficiency {
    :proven(checked) => ["sufficient: proven over {variations_text(checked)}"]
    :unconfirmed(checked) => [
      "sufficiency unconfirmed: {over_budget}, and no counterexample in {variations_text(checked)}",
    ]
    :insufficient(_) =>
      findings.counterexamples.map(found => "insufficient: {counterexample_text(found)}")
  }

  for reason in findings.reasons { lines.push(reason_line(reason)) }
  if findings.improved is some(names) {
    kind = if findings.omitted.is_empty() { "smaller" } else { "repaired" }
    lines.push("{kind} explanation: {names_text(names)}")
  }

  lines
}

fn reason_line<D: Owned + Shown>(reason: Reason<D>) -> Text {
  role: Text = match reason.role {
    :needed(found) => "needed, since {counterexample_text(found)}"
    :redundant => "a real cause, though others are enough without it"
    :irrelevant => "irrelevant"
    :droppable => "can be dropped, and may be irrelevant ({over_budget})"
    :unconfirmed => "unconfirmed ({over_budget})"
    :unknown_field => "there's no such field"
  }

  "reason {reason.field}: {role}"
}

fn advice_line<D: Owned + Shown>(followed: FollowedAdvice<D>) -> Text {
  outcome: Text = match followed.result {
    :works(_) => "works"
    :broken(found) => "broken, since {counterexample_text(found)}"
    :impossible(:unknown_field(name)) => "impossible, since there's no field called {name}"
    :impossible(:no_allowed_value(name)) => "impossible, since no allowed value of {name} meets it"
    :impossible(:no_valid_case) => "impossible, since no valid case follows it"
    :unconfirmed => "unconfirmed ({over_budget})"
  }

  "advice to get {followed.advice.promise} by {changes_text(followed.advice.changes.map(change_text))}: {outcome}"
}

fn change_text(change: Change) -> Text {
  match change.to {
    :exactly(value) => "{change.field} = {value}"
    :at_least(bound) => "{change.field} >= {bound}"
    :at_most(bound) => "{change.field} <= {bound}"
  }
}

fn counterexample_text<D: Owned + Shown>(found: Counterexample<D>) -> Text {
  "{values_text(found.case, found.changed)} gives {found.decision}"
}

fn values_text(case: Case, changed: [Text]) -> Text {
  changes_text(
    changed.map(name => "{name} = {case.get(name) else panic("a changed field isn't in its case")}")
  )
}

fn changes_text(changes: [Text]) -> Text {
  if changes.is_empty() { "no change" } else { changes.join(" and ") }
}

fn names_text(names: [Text]) -> Text {
  if names.is_empty() { "nothing" } else { names.join(", ") }
}

fn variations_text(count: Int) -> Text { count.with_noun("valid variation", "valid variations") }
