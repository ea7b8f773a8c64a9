// Hides questions from the tables, and shows them again.
part of state

const max_hidden = 2_000

pub table HideRefusal | message: Str {
  unknown_question    | "no version asks that question"
  too_many_hidden     | "there's no room for another hidden question"
}

// Hides a question, or shows it again. Asking for what's already so changes nothing.
pub fn State.set_hidden(edit self, asked: Question, is_hidden: Bool) fails HideRefusal {
  claim succeeds == (old self).may_set_hidden(asked, is_hidden)
  claim if succeeds { @hidden.has(asked) == is_hidden }
  claim if fails or (old @hidden).has(asked) == is_hidden { identical(self, old self) }
  claim every other: Question {
    other == asked or @hidden.has(other) == (old @hidden).has(other)
  }

  // No answer is lost, since nothing else changes.
  claim identical(self, State { ..old self, hidden: @hidden })
  claim @keeps_ended_seasons_of(old self)

  // A hidden question can be shown even if a correction has taken it out of every version.
  if @hidden.has(asked) {
    if not is_hidden { @hidden.swap_remove(asked) }
    return
  }

  if not @is_published(asked) { fail :unknown_question }
  if not is_hidden { return }
  if @hidden.size >= max_hidden { fail :too_many_hidden }
  @hidden.add(asked)
}

// The limit is written out as README.md gives it.
spec fn State.may_set_hidden(self, asked: Question, is_hidden: Bool) -> Bool {
  @hidden.has(asked)
    or ((any version: Version { @is_asked_by(version, asked) })
      and (not is_hidden or @hidden.size < 2_000))
}

fn State.is_published(self, asked: Question) -> Bool {
  claim result == any version: Version { @is_asked_by(version, asked) }

  for row in @versions.all() {
    if row.value().questions.has(asked) {
      prove @is_asked_by(row.key(), asked)
      return true
    }
  }

  false
}

// Returns the questions to leave out of one season's tables, or with none out of those for all
// seasons together. An ended season's tables never change, so nothing is hidden from them.
pub fn State.hidden_from(self, season: Name?) -> Set<Question> {
  if season is some(name) and @ended.has(name) { Set() } else { @hidden }
}
