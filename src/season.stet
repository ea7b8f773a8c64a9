// A season's part of the tallies.
import server/store
import ./questionnaire { Version }
import ./tally { Flip, Tallies }

pub const max_seasons = 120  // This includes the open one.

// A smaller season would set a few visitors apart for good.
pub const min_reports = 100

// `position` is the number of seasons before it. `tallies` has the versions with reports in it.
pub data Season { position: Size, tallies: Map<Version, Tallies> }

pub Season is store.Row, Equal

pub fn Season.reports(self) -> Int {
  @tallies.map((_, tallies) => tally.total_reports(tallies)).sum()
}

pub fn Season.tallies_of(self, version: Version) -> Tallies { @tallies.get(version) else Map() }

pub spec fn Season.count_at(self, version: Version, flip: Flip, position: Size?) -> Int {
  tallies = @tallies.get(version) else return 0
  tally.count_at(tallies, flip, position)
}
