part of cases

internal proof fn restoring(trial: Case, case: Case) {
  require trial.stands_for(case)
  claim identical(trial.restored(), case)
}

// A case of the full space has a stand-in, if each of its values is among the trial values.
internal proof fn has_stand_in(case: Case, trial: Case) {
  require trial.layout.full is some(full) and identical(full, case.layout)
  require every at, field in trial.layout.fields {
    field.allows(case.layout.fields[at].value(case.picks[at]))
  }

  claim any other: Case {
    identical(other.layout, trial.layout) and other.stands_for(case)
  }

  spec picks = range_list(0, case.picks.size).map(at => {
    trial.layout.fields[at].pick(case.layout.fields[at].value(case.picks[at])) else 0
  })

  spec other = Case { layout: trial.layout, picks }
  prove other.stands_for(case)
}
