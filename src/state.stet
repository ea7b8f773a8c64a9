// All that's stored, and the rules that every change to it has to follow.
part state/publishing, state/counting

import server/saved_state
import server/store
import ./question { Name, Question }
import ./questionnaire { Questionnaire, Questions, Version }
import ./season { Season, max_seasons, min_reports }
import ./tally { Flip, Tallies, count_at }

const max_versions = 200
const max_hidden = 2_000

// `versions` has the tallies of all seasons together, and `ended` has each ended season's part of
// them. The rest is the open season's, so counting a report needn't know about seasons.
// Nor need it know what's `hidden`, which only decides the rows of a table.
pub type State {
  pub readonly versions: store.Table<Version, Questionnaire> = store.Table(max_rows: max_versions),
  pub readonly ended: store.Table<Name, Season> = store.Table(),
  pub readonly open_name: Name = "first",
  pub readonly hidden: Set<Question> = Set(),
}

pub State is store.Tables

pub const database = saved_state.Database<State>.new()

// The store's journal has each earlier value of a tally, and the difference between two of those
// can be one visitor's answers. So call this after counting, to leave only the latest.
// Returns whether it could.
pub fn erase_history() -> Bool {
  claim result == (saved_state.Database.erase_removed_data returned _)

  database.erase_removed_data() catch e {
    Log.line("can't erase the earlier tallies yet: {e}")
    return false
  }

  true
}

// If `erase_history` fails, the store goes on trying by itself.
pub const store_options = saved_state.Options { erase_within: 1m }

pub State is saved_state.Stored {
  fn rules(before: State, after: State, edit tx: saved_state.Tx) {
    only_counts = after.versions.all_changes(before.versions, (_, earlier, later) => {
      was = earlier else return true
      not was.has_reports() or (later is some(now) and now.follows(was))
    })

    kept = tx.keeps_rule("a version with reports keeps its questions and its counts", only_counts)
    proved require kept

    untouched = after.ended.all_old_rows(before.ended, _ => false)
    kept_ended = tx.keeps_rule("an ended season never changes", untouched)
    proved require kept_ended

    large_enough = after.ended.all_changes(before.ended, (_, _, later) => {
      added = later else return true
      added.reports() >= 100  // README.md promises this, whatever the constant says.
    })

    kept_size = tx.keeps_rule("no season ends with only a few reports", large_enough)
    proved require kept_size
  }
}

// Whether all that an ended season's tallies and tables are made from is as it was. Every change
// claims this, and `ended_season_reads_the_same` shows that it's enough.
spec fn State.keeps_ended_seasons_of(self, before: State) -> Bool {
  every name: Name {
    before.ended.row(name) is none or identical(@ended.row(name), before.ended.row(name))
  }
    and every version: Version {
      if before.versions.row(version) is some(was) and was.has_reports() {
        @versions.row(version)?.questions == was.questions
      }
    }
}

pub table BeginRefusal | message: Str {
  has_ended            | "that season has ended"
  too_few_reports      | "the open season needs 100 reports before it can end"
  too_many_seasons     | "there's no room for another season"
}

// Ends the open season and opens another, or just renames one that has no reports. Repeating it
// does no harm.
pub fn State.begin(edit self, take name: Name) fails BeginRefusal {
  spec ending = (old self).open_season()
  spec ends = succeeds and old name != old @open_name and ending.reports() > 0
  claim succeeds == (old self).may_begin(old name, ending.reports())
  claim if succeeds { @open_name == old name } else { identical(self, old self) }
  claim identical(@versions, old @versions) and identical(@hidden, old @hidden)
  claim @keeps_ended_seasons_of(old self)

  // The season that ends keeps just the reports that it had, and no other is affected.
  claim if ends {
    (old @ended).row(old @open_name) is none
      and identical(@ended.row(old @open_name), some(ending))
      and @ended.differs_only_at(old @ended, old @open_name)
  } else {
    identical(@ended, old @ended)
  }

  // The ended seasons then have every report, so the new one begins with none.
  claim if ends {
    every version: Version {
      @versions.row(version) is none or @is_rest_of(version, Map())
    }
  }

  if name == @open_name { return }
  if @ended.has(name) { fail :has_ended }

  open = @open_season()
  reports = open.reports()
  if reports > 0 {
    if reports < min_reports { fail :too_few_reports }
    if @ended.size() + 1 >= max_seasons { fail :too_many_seasons }
    @ended.insert(@open_name, open)
  }

  @open_name = name
}

// The limits are written out as README.md gives them. `reports` is the open season's number.
spec fn State.may_begin(self, name: Name, reports: Int) -> Bool {
  if name == @open_name { return true }
  @ended.row(name) is none and (reports <= 0 or (reports >= 100 and @ended.size() + 2 <= 120))
}

// Returns the open season as it stands.
pub fn State.open_season(self) -> Season {
  claim result.position == @ended.size()
  claim every version: Version {
    if @versions.row(version) is none {
      not result.tallies.has(version)
    } else {
      @is_rest_of(version, result.tallies_of(version))
    }
  }

  var tallies = Map<Version, Tallies>()
  published = @versions.all().keys()
  for done, version in published {
    invariant every other: Version {
      if published[..done].has(other) {
        @is_rest_of(other, tallies.get(other) else Map())
      } else {
        not tallies.has(other)
      }
    }

    left = @open_tallies(version)
    if not left.is_empty() { tallies[version] = left }
  }

  Season { position: @ended.size(), tallies }
}

// Returns what's left of a version's tallies once each ended season has had its part.
fn State.open_tallies(self, version: Version) -> Tallies {
  claim @is_rest_of(version, result)

  var left = @versions.read(version, published => published.tallies) else Map()
  for done, name in @ended.all().keys() {
    invariant every flip: Flip {
      every position: Size? {
        count_at(left, flip, position)
            + @ended.entries()[..done].sum(row => row.1.count_at(version, flip, position))
          == @whole_count(version, flip, position)
      }
    }

    // `get` would copy the whole season.
    part = @ended.read(name, ended => ended.tallies_of(version)) else panic("it was just listed")
    tally.subtract(edit left, part)
  }

  left
}

// Whether `rest` and the ended seasons add up to each of a version's counts.
spec fn State.is_rest_of(self, version: Version, rest: Tallies) -> Bool {
  every flip: Flip {
    every position: Size? {
      count_at(rest, flip, position) + @ended_count(version, flip, position)
        == @whole_count(version, flip, position)
    }
  }
}

spec fn State.whole_count(self, version: Version, flip: Flip, position: Size?) -> Int {
  published = @versions.row(version) else return 0
  count_at(published.tallies, flip, position)
}

spec fn State.ended_count(self, version: Version, flip: Flip, position: Size?) -> Int {
  @ended.entries().sum(row => row.1.count_at(version, flip, position))
}

pub fn State.has_season(self, name: Name) -> Bool { name == @open_name or @ended.has(name) }

// Returns a version's tallies in one season.
pub fn State.tallies_in(self, name: Name, version: Version) -> Tallies {
  require @has_season(name)

  claim match @ended.row(name) {
    some(ended) => identical(result, ended.tallies_of(version))
    none => @is_rest_of(version, result)
  }

  @ended.read(name, ended => ended.tallies_of(version)) else @open_tallies(version)
}

// Returns the versions that a season's tables are made from, each with just that season's reports.
// An ended season has only those that have reports in it, so that publishing can't change it.
pub fn State.versions_in(self, name: Name) -> List<Questionnaire> {
  require @has_season(name)

  claim match @ended.row(name) {
    some(ended) => result.size == ended.tallies.size
      and every i, entry in ended.tallies.entry_list() {
        @versions.row(entry.key) is some(published)
          and published.has_reports()
          and result[i].questions == published.questions
          and identical(result[i].tallies, entry.value)
      }
    none => result.size == @versions.size() and every i, row in @versions.entries() {
      result[i].questions == row.1.questions and @is_rest_of(row.0, result[i].tallies)
    }
  }

  if @ended.get(name) is some(ended) {
    return ended.tallies.map((version, part) => {
      published = @versions.get(version) else panic("a version with reports is never removed")
      if not published.has_reports() { panic("a version never loses its reports") }
      published.with_only(part)
    })
  }

  @versions.all()
    .to_list()
    .map(((version, published)) => published.with_only(@open_tallies(version)))
}

pub table HideRefusal | message: Str {
  unknown_question    | "no version asks that question"
  too_many_hidden     | "there's no room for another hidden question"
}

// Hides a question, or shows it again. Asking for what's already so changes nothing.
pub fn State.set_hidden(edit self, asked: Question, is_hidden: Bool) fails HideRefusal {
  claim succeeds == (old self).may_set_hidden(asked, is_hidden)
  claim if succeeds { @hidden.has(asked) == is_hidden }
  claim if fails or (old @hidden).has(asked) == is_hidden { identical(self, old self) }
  claim every other: Question {
    other == asked or @hidden.has(other) == (old @hidden).has(other)
  }

  // No answer is lost, since nothing else changes.
  claim identical(self, State { ..old self, hidden: @hidden })
  claim @keeps_ended_seasons_of(old self)

  // A hidden question can be shown even if a correction has taken it out of every version.
  if @hidden.has(asked) {
    if not is_hidden { @hidden.swap_remove(asked) }
    return
  }

  if not @is_published(asked) { fail :unknown_question }
  if not is_hidden { return }
  if @hidden.size >= max_hidden { fail :too_many_hidden }
  @hidden.add(asked)
}

// The limit is written out as README.md gives it.
spec fn State.may_set_hidden(self, asked: Question, is_hidden: Bool) -> Bool {
  @hidden.has(asked)
    or ((any version: Version { @is_asked_by(version, asked) })
      and (not is_hidden or @hidden.size < 2_000))
}

fn State.is_published(self, asked: Question) -> Bool {
  claim result == any version: Version { @is_asked_by(version, asked) }

  for row in @versions.all() {
    if row.value().questions.has(asked) {
      prove @is_asked_by(row.key(), asked)
      return true
    }
  }

  false
}

// Returns the questions to leave out of one season's tables, or with none out of those for all
// seasons together. An ended season's tables never change, so nothing is hidden from them.
pub fn State.hidden_from(self, season: Name?) -> Set<Question> {
  if season is some(name) and @ended.has(name) { Set() } else { @hidden }
}

// Rangers read the same of an ended season after any change. Nothing calls this, and it's here to
// be proved.
pub fn ended_season_reads_the_same(
  before: State,
  after: State,
  name: Name,
  version: Version,
) -> ProofOnly<Bool> fails nothing {
  proved require after.keeps_ended_seasons_of(before) and before.ended.row(name) is not none

  claim result

  earlier = (before.tallies_in(name, version), before.versions_in(name), before.hidden_from(name))
  later = (after.tallies_in(name, version), after.versions_in(name), after.hidden_from(name))
  proof_only(identical(later, earlier))
}
