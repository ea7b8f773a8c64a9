// Sets the questions that a version of the guide asks.
part of state

const max_different_questions = 2_000

pub table PublishRefusal | message: Str {
  has_reports            | "that version has reports, so its questions can't change"
  too_many_versions      | "there's no room for another version"
  too_many_questions     | "there's no room for so many different questions"
}

// Adds a version, or corrects one that has no reports yet. Repeating it does no harm.
pub fn State.publish(edit self, version: Version, take questions: Questions) fails PublishRefusal {
  claim succeeds == (old self).may_publish(version, old questions)
  claim if succeeds { @versions.row(version)?.questions == old questions }
  claim if fails { identical(self, old self) }
  claim @versions.differs_only_at(old @versions, version)
  claim identical(@hidden, old @hidden)
  claim @keeps_ended_seasons_of(old self)
  claim if (old @versions).row(version) is some(was) and was.has_reports() {
    identical(self, old self)
  }

  if @versions.get(version) is some(published) {
    if published.questions == questions { return }
    if published.has_reports() { fail :has_reports }
  } else if @versions.size() >= max_versions {
    fail :too_many_versions
  }

  if @questions_with(version, questions).size > max_different_questions { fail :too_many_questions }
  @versions.put(version, Questionnaire(questions))
}

// The limits are written out as README.md gives them, so that a slip in a constant is noticed.
spec fn State.may_publish(self, version: Version, questions: Questions) -> Bool {
  questions_fit = @questions_with(version, questions).size <= 2_000
  match @versions.row(version) {
    some(was) => was.questions == questions or (was.tallies.is_empty() and questions_fit)
    none => @versions.size() < 200 and questions_fit
  }
}

// Returns the questions that any version would ask, if `version` asked `questions`.
fn State.questions_with(self, version: Version, questions: Questions) -> Set<Question> {
  claim every asked: Question {
    result.has(asked)
      == (questions.has(asked)
        or any other: Version { other != version and @is_asked_by(other, asked) })
  }

  var different = Set<Question>.of(questions)
  for row in @versions.all() {
    invariant every asked: Question {
      different.has(asked)
        == (questions.has(asked) or any other: Version {
          other != version and not _rest.rows_left().has(other) and @is_asked_by(other, asked)
        })
    }

    if row.key() != version { different.extend(row.value().questions) }
  }

  different
}

spec fn State.is_asked_by(self, version: Version, asked: Question) -> Bool {
  @versions.row(version) is some(published) and published.questions.has(asked)
}
