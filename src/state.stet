// All that's stored, and the rules that every change to it has to follow.
import server/saved_state
import server/store
import ./question { Question }
import ./questionnaire { Questionnaire, Questions, Version }

const max_versions = 200
const max_different_questions = 2_000

pub type State {
  pub readonly versions: store.Table<Version, Questionnaire> = store.Table(max_rows: max_versions),
}

pub State is store.Tables

pub const database = saved_state.Database<State>.new()

pub State is saved_state.Stored {
  fn rules(_before: State, _after: State, edit _tx: saved_state.Tx) {}
}

pub table PublishRefusal | message: Str {
  too_many_versions      | "there's no room for another version"
  too_many_questions     | "there's no room for so many different questions"
}

pub fn State.publish(edit self, version: Version, take questions: Questions) fails PublishRefusal {
  if not @versions.has(version) and @versions.size() >= max_versions { fail :too_many_versions }

  var different = Set<Question>.of(questions)
  for row in @versions.all() {
    if row.key() != version { different.extend(row.value().questions) }
  }

  if different.size > max_different_questions { fail :too_many_questions }
  @versions.put(version, Questionnaire(questions))
}
