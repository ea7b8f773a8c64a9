// Adds phones' reports to the tallies.
part of state

// One phone's randomized answers, which exist only until they've been added to a tally.
pub data Report { version: Version, flip: Flip, answers: List<Bool> }

// `mismatched` means that the version has a different number of questions, and has reports. Until
// it has any it can still be corrected, so such a report is `unpublished`.
pub type Outcome = counted | unpublished | mismatched

pub spec fn State.outcome_for(self, report: Report) -> Outcome {
  published = @versions.row(report.version) else return :unpublished
  if published.questions.size == report.answers.size { return :counted }
  if published.tallies.is_empty() { :unpublished } else { :mismatched }
}

// Each of a batch's outcomes is what it would have been before the batch, except that a report may
// be mismatched because the batch itself has its version's first report.
pub spec fn State.has_outcomes(
  self,
  before: State,
  reports: [Report],
  outcomes: [Outcome],
) -> Bool {
  outcomes.size == reports.size and every i, report in reports {
    outcomes[i] == before.outcome_for(report)
      or (outcomes[i] is :mismatched and @outcome_for(report) is :mismatched)
  }
}

fn State.count(edit self, report: Report) -> Outcome {
  claim result == (old self).outcome_for(report)
  claim if result is :counted {
    (old @versions).row(report.version) is some(was)
      and @versions.row(report.version) is some(now)
      and now.is_one_report_after(was, report.flip, report.answers)
      and @versions.differs_only_at(old @versions, report.version)
  } else {
    identical(self, old self)
  }

  (question_count, has_reports) = @versions.read(
    report.version,
    row => (row.questions.size, row.has_reports()),
  ) else return :unpublished
  if report.answers.size != question_count {
    return if has_reports { :mismatched } else { :unpublished }
  }

  _ = @versions.update(report.version, row => row.count(report.flip, report.answers))
  :counted
}

// Counts each report in turn, and returns their outcomes in the same order.
pub fn State.count_all(edit self, reports: [Report]) -> List<Outcome> {
  claim @has_outcomes(old self, reports, result)
  claim @is_exactly_after(old self, reports)
  claim @keeps_answers_of(old self)
  claim identical(@hidden, old @hidden)

  // No season ends or grows but the open one, which has whatever the ended ones don't.
  claim identical(@ended, old @ended) and @open_name == old @open_name
  claim @keeps_ended_seasons_of(old self)

  // A phone forgets a mismatched report, so that's only said once no correction could make it fit.
  claim every i, report in reports { result[i] is not :mismatched or @can_never_fit(report) }

  var outcomes = List<Outcome>()
  for done, report in reports {
    invariant @has_outcomes(old self, reports[..done], outcomes)
    invariant @is_exactly_after(old self, reports[..done])
    invariant @keeps_answers_of(old self)

    outcomes.push(@count(report))
  }

  outcomes
}

spec fn State.can_never_fit(self, report: Report) -> Bool {
  every questions: Questions {
    questions.size != report.answers.size or not @may_publish(report.version, questions)
  }
}

spec fn State.keeps_answers_of(self, before: State) -> Bool {
  @versions.has_same_origin(before.versions) and every version: Version {
    match before.versions.row(version) {
      some(was) => @versions.row(version) is some(now) and now.keeps_answers_of(was)
      none => @versions.row(version) is none
    }
  }
}

// Whether each tally has grown by just those of `reports` that belong in it.
pub spec fn State.is_exactly_after(self, before: State, reports: [Report]) -> Bool {
  every version: Version {
    every flip: Flip {
      @reports_in(version, flip)
          == before.reports_in(version, flip)
            + reports.count(report => before.belongs(report, version, flip))
        and every position: Size {
          @yeses_in(version, flip, position)
            == before.yeses_in(version, flip, position) + reports.count(
              report => before.belongs(report, version, flip)
                and report.answers.get(position) == true
            )
        }
    }
  }
}

spec fn State.belongs(self, report: Report, version: Version, flip: Flip) -> Bool {
  report.version == version and report.flip == flip and @outcome_for(report) is :counted
}

spec fn State.reports_in(self, version: Version, flip: Flip) -> Int {
  @versions.row(version)?.tallies.get(flip)?.reports else 0
}

spec fn State.yeses_in(self, version: Version, flip: Flip, position: Size) -> Int {
  @versions.row(version)?.tallies.get(flip)?.yeses.get(position) else 0
}
