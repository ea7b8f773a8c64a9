// All that's stored, and the rules that every change to it has to follow.
part state/publishing, state/counting, state/seasons

import server/saved_state
import server/store
import ./question { Name, Question }
import ./questionnaire { Questionnaire, Questions, Version }
import ./tally { Flip, Tallies, count_at }

const max_versions = 200
const max_hidden = 2_000

// `versions` has the tallies of all seasons together, and `ended` has each ended season's part of
// them. The rest is the open season's, so counting a report needn't know about seasons.
// Nor need it know what's `hidden`, which only decides the rows of a table.
pub type State {
  pub readonly versions: store.Table<Version, Questionnaire> = store.Table(max_rows: max_versions),
  pub readonly ended: store.Table<Name, Season> = store.Table(),
  pub readonly open_name: Name = "first",
  pub readonly hidden: Set<Question> = Set(),
}

pub State is store.Tables

pub const database = saved_state.Database<State>.new()

// The store's journal has each earlier value of a tally, and the difference between two of those
// can be one visitor's answers. So call this after counting, to leave only the latest.
// Returns whether it could.
pub fn erase_history() -> Bool {
  claim result == (saved_state.Database.erase_removed_data returned _)

  database.erase_removed_data() catch e {
    Log.line("can't erase the earlier tallies yet: {e}")
    return false
  }

  true
}

// If `erase_history` fails, the store goes on trying by itself.
pub const store_options = saved_state.Options { erase_within: 1m }

pub State is saved_state.Stored {
  fn rules(before: State, after: State, edit tx: saved_state.Tx) {
    only_counts = after.versions.all_changes(before.versions, (_, earlier, later) => {
      was = earlier else return true
      not was.has_reports() or (later is some(now) and now.follows(was))
    })

    kept = tx.keeps_rule("a version with reports keeps its questions and its counts", only_counts)
    proved require kept

    untouched = after.ended.all_old_rows(before.ended, _ => false)
    kept_ended = tx.keeps_rule("an ended season never changes", untouched)
    proved require kept_ended

    large_enough = after.ended.all_changes(before.ended, (_, _, later) => {
      added = later else return true
      added.reports() >= 100  // README.md promises this, whatever the constant says.
    })

    kept_size = tx.keeps_rule("no season ends with only a few reports", large_enough)
    proved require kept_size
  }
}

// Whether all that an ended season's tallies and tables are made from is as it was. Every change
// claims this, and `ended_season_reads_the_same` shows that it's enough.
spec fn State.keeps_ended_seasons_of(self, before: State) -> Bool {
  every name: Name {
    before.ended.row(name) is none or identical(@ended.row(name), before.ended.row(name))
  }
    and every version: Version {
      if before.versions.row(version) is some(was) and was.has_reports() {
        @versions.row(version)?.questions == was.questions
      }
    }
}

pub table HideRefusal | message: Str {
  unknown_question    | "no version asks that question"
  too_many_hidden     | "there's no room for another hidden question"
}

// Hides a question, or shows it again. Asking for what's already so changes nothing.
pub fn State.set_hidden(edit self, asked: Question, is_hidden: Bool) fails HideRefusal {
  claim succeeds == (old self).may_set_hidden(asked, is_hidden)
  claim if succeeds { @hidden.has(asked) == is_hidden }
  claim if fails or (old @hidden).has(asked) == is_hidden { identical(self, old self) }
  claim every other: Question {
    other == asked or @hidden.has(other) == (old @hidden).has(other)
  }

  // No answer is lost, since nothing else changes.
  claim identical(self, State { ..old self, hidden: @hidden })
  claim @keeps_ended_seasons_of(old self)

  // A hidden question can be shown even if a correction has taken it out of every version.
  if @hidden.has(asked) {
    if not is_hidden { @hidden.swap_remove(asked) }
    return
  }

  if not @is_published(asked) { fail :unknown_question }
  if not is_hidden { return }
  if @hidden.size >= max_hidden { fail :too_many_hidden }
  @hidden.add(asked)
}

// The limit is written out as README.md gives it.
spec fn State.may_set_hidden(self, asked: Question, is_hidden: Bool) -> Bool {
  @hidden.has(asked)
    or ((any version: Version { @is_asked_by(version, asked) })
      and (not is_hidden or @hidden.size < 2_000))
}

fn State.is_published(self, asked: Question) -> Bool {
  claim result == any version: Version { @is_asked_by(version, asked) }

  for row in @versions.all() {
    if row.value().questions.has(asked) {
      prove @is_asked_by(row.key(), asked)
      return true
    }
  }

  false
}

// Returns the questions to leave out of one season's tables, or with none out of those for all
// seasons together. An ended season's tables never change, so nothing is hidden from them.
pub fn State.hidden_from(self, season: Name?) -> Set<Question> {
  if season is some(name) and @ended.has(name) { Set() } else { @hidden }
}
