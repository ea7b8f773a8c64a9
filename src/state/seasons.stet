// Splits the tallies into seasons, of which one is open and the rest have ended for good.
part of state

const max_seasons = 120  // This includes the open one.

// A smaller season would set a few visitors apart for good.
const min_reports = 100

// A season's part of the tallies. `position` is the number of seasons before it, and `tallies` has
// the versions with reports in it.
pub data Season { position: Size, tallies: Map<Version, Tallies> }

pub Season is store.Row, Equal

pub fn Season.reports(self) -> Int {
  @tallies.map((_, tallies) => tally.total_reports(tallies)).sum()
}

pub fn Season.tallies_of(self, version: Version) -> Tallies { @tallies.get(version) else Map() }

spec fn Season.count_at(self, version: Version, flip: Flip, position: Size?) -> Int {
  tallies = @tallies.get(version) else return 0
  tally.count_at(tallies, flip, position)
}

// ## Beginning a season

pub table BeginRefusal | message: Str {
  has_ended            | "that season has ended"
  too_few_reports      | "the open season needs 100 reports before it can end"
  too_many_seasons     | "there's no room for another season"
}

// Ends the open season and opens another, or just renames one that has no reports. Repeating it
// does no harm.
pub fn State.begin(edit self, take name: Name) fails BeginRefusal {
  spec ending = (old self).open_season()
  spec ends = succeeds and old name != old @open_name and ending.reports() > 0
  claim succeeds == (old self).may_begin(old name, ending.reports())
  claim if succeeds { @open_name == old name } else { identical(self, old self) }
  claim identical(@versions, old @versions) and identical(@hidden, old @hidden)
  claim @keeps_ended_seasons_of(old self)

  // The season that ends keeps just the reports that it had, and no other is affected.
  claim if ends {
    (old @ended).row(old @open_name) is none
      and identical(@ended.row(old @open_name), some(ending))
      and @ended.differs_only_at(old @ended, old @open_name)
  } else {
    identical(@ended, old @ended)
  }

  // The ended seasons then have every report, so the new one begins with none.
  claim if ends {
    every version: Version {
      @versions.row(version) is none or @is_rest_of(version, Map())
    }
  }

  if name == @open_name { return }
  if @ended.has(name) { fail :has_ended }

  open = @open_season()
  reports = open.reports()
  if reports > 0 {
    if reports < min_reports { fail :too_few_reports }
    if @ended.size() + 1 >= max_seasons { fail :too_many_seasons }
    @ended.insert(@open_name, open)
  }

  @open_name = name
}

// The limits are written out as README.md gives them. `reports` is the open season's number.
spec fn State.may_begin(self, name: Name, reports: Int) -> Bool {
  if name == @open_name { return true }
  @ended.row(name) is none and (reports <= 0 or (reports >= 100 and @ended.size() + 2 <= 120))
}

// ## Reading a season

// Returns the open season as it stands.
pub fn State.open_season(self) -> Season {
  claim result.position == @ended.size()
  claim every version: Version {
    if @versions.row(version) is none {
      not result.tallies.has(version)
    } else {
      @is_rest_of(version, result.tallies_of(version))
    }
  }

  var tallies = Map<Version, Tallies>()
  published = @versions.all().keys()
  for done, version in published {
    invariant every other: Version {
      if published[..done].has(other) {
        @is_rest_of(other, tallies.get(other) else Map())
      } else {
        not tallies.has(other)
      }
    }

    left = @open_tallies(version)
    if not left.is_empty() { tallies[version] = left }
  }

  Season { position: @ended.size(), tallies }
}

// Returns what's left of a version's tallies once each ended season has had its part.
fn State.open_tallies(self, version: Version) -> Tallies {
  claim @is_rest_of(version, result)

  var left = @versions.read(version, published => published.tallies) else Map()
  for done, name in @ended.all().keys() {
    invariant every flip: Flip {
      every position: Size? {
        count_at(left, flip, position)
            + @ended.entries()[..done].sum(row => row.1.count_at(version, flip, position))
          == @whole_count(version, flip, position)
      }
    }

    // `get` would copy the whole season.
    part = @ended.read(name, ended => ended.tallies_of(version)) else panic("it was just listed")
    tally.subtract(edit left, part)
  }

  left
}

// Whether `rest` and the ended seasons add up to each of a version's counts.
spec fn State.is_rest_of(self, version: Version, rest: Tallies) -> Bool {
  every flip: Flip {
    every position: Size? {
      count_at(rest, flip, position) + @ended_count(version, flip, position)
        == @whole_count(version, flip, position)
    }
  }
}

spec fn State.whole_count(self, version: Version, flip: Flip, position: Size?) -> Int {
  published = @versions.row(version) else return 0
  count_at(published.tallies, flip, position)
}

spec fn State.ended_count(self, version: Version, flip: Flip, position: Size?) -> Int {
  @ended.entries().sum(row => row.1.count_at(version, flip, position))
}

pub fn State.has_season(self, name: Name) -> Bool { name == @open_name or @ended.has(name) }

// Returns a version's tallies in one season.
pub fn State.tallies_in(self, name: Name, version: Version) -> Tallies {
  require @has_season(name)

  claim match @ended.row(name) {
    some(ended) => identical(result, ended.tallies_of(version))
    none => @is_rest_of(version, result)
  }

  @ended.read(name, ended => ended.tallies_of(version)) else @open_tallies(version)
}

// Returns the versions that a season's tables are made from, each with just that season's reports.
// An ended season has only those that have reports in it, so that publishing can't change it.
pub fn State.versions_in(self, name: Name) -> List<Questionnaire> {
  require @has_season(name)

  claim match @ended.row(name) {
    some(ended) => result.size == ended.tallies.size
      and every i, entry in ended.tallies.entry_list() {
        @versions.row(entry.key) is some(published)
          and published.has_reports()
          and result[i].questions == published.questions
          and identical(result[i].tallies, entry.value)
      }
    none => result.size == @versions.size() and every i, row in @versions.entries() {
      result[i].questions == row.1.questions and @is_rest_of(row.0, result[i].tallies)
    }
  }

  if @ended.get(name) is some(ended) {
    return ended.tallies.map((version, part) => {
      published = @versions.get(version) else panic("a version with reports is never removed")
      if not published.has_reports() { panic("a version never loses its reports") }
      published.with_only(part)
    })
  }

  @versions.all()
    .to_list()
    .map(((version, published)) => published.with_only(@open_tallies(version)))
}

// Rangers read the same of an ended season after any change. Nothing calls this, and it's here to
// be proved.
pub fn ended_season_reads_the_same(
  before: State,
  after: State,
  name: Name,
  version: Version,
) -> ProofOnly<Bool> fails nothing {
  proved require after.keeps_ended_seasons_of(before) and before.ended.row(name) is not none

  claim result

  earlier = (before.tallies_in(name, version), before.versions_in(name), before.hidden_from(name))
  later = (after.tallies_in(name, version), after.versions_in(name), after.hidden_from(name))
  proof_only(identical(later, earlier))
}
