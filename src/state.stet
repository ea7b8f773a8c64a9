// All that's stored, and the rules that every change to it has to follow. Each kind of change has
// its own part.
part state/publishing, state/counting, state/seasons, state/hiding, state/erasing

import server/saved_state
import server/store
import ./question { Name, Question }
import ./questionnaire { Questionnaire, Questions, Version }
import ./tally { Flip, Tallies, count_at }

const max_versions = 200

// `versions` has the tallies of all seasons together, and `ended` has each ended season's part of
// them. The rest is the open season's, so counting a report needn't know about seasons.
// Nor need it know what's `hidden`, which only decides the rows of a table.
pub type State {
  pub readonly versions: store.Table<Version, Questionnaire> = store.Table(max_rows: max_versions),
  pub readonly ended: store.Table<Name, Season> = store.Table(),
  pub readonly open_name: Name = "first",
  pub readonly hidden: Set<Question> = Set(),
}

pub State is store.Tables

pub const database = saved_state.Database<State>.new()

pub State is saved_state.Stored {
  fn rules(before: State, after: State, edit tx: saved_state.Tx) {
    only_counts = after.versions.all_changes(before.versions, (_, earlier, later) => {
      was = earlier else return true
      not was.has_reports() or (later is some(now) and now.follows(was))
    })

    kept = tx.keeps_rule("a version with reports keeps its questions and its counts", only_counts)
    proved require kept

    untouched = after.ended.all_old_rows(before.ended, _ => false)
    kept_ended = tx.keeps_rule("an ended season never changes", untouched)
    proved require kept_ended

    large_enough = after.ended.all_changes(before.ended, (_, _, later) => {
      added = later else return true
      added.reports() >= 100  // README.md promises this, whatever the constant says.
    })

    kept_size = tx.keeps_rule("no season ends with only a few reports", large_enough)
    proved require kept_size
  }
}

// Whether all that an ended season's tallies and tables are made from is as it was. Every change
// claims this, and `ended_season_reads_the_same` shows that it's enough.
spec fn State.keeps_ended_seasons_of(self, before: State) -> Bool {
  every name: Name {
    before.ended.row(name) is none or identical(@ended.row(name), before.ended.row(name))
  }
    and every version: Version {
      if before.versions.row(version) is some(was) and was.has_reports() {
        @versions.row(version)?.questions == was.questions
      }
    }
}
