// Corrects the tallies for the noise that phones added, and says how uncertain the result is.
//
// If u of n visitors used a trail, and each answer is flipped with probability p, then the expected
// number of yeses is u(1 - p) + (n - u)p. So u is estimated by (yeses - np) / (1 - 2p).
import ./question { Question }
import ./questionnaire { Questionnaire }
import ./tally { Flip }

// Corrected counts are in millionths of a visitor.
const visitor = 1_000_000

// The most that may be risked of any range in a list missing its true share.
const risk = 0.05

// A share of visitors, in tenths of a percent.
pub type Share = Int where 0 <= it <= 1_000

pub data Estimate { low: Share, share: Share, high: Share, reports: Int } where low <= share <= high

// What the tallies say about one question. `users` is the corrected number of yeses, which noise
// can take below zero or above `reports`. `spread` adds up the square of how far each report could
// move `users`, and is in millionths too.
data Evidence { reports: Size = 0, users: i128 = 0, spread: i128 = 0 }

spec fn corrected_users(flip: Flip, reports: Int, yeses: Int) -> Int {
  (100 * yeses - flip * reports) * visitor / (100 - 2 * flip)
}

// Whatever the flip probability, the yeses that it's expected to give lead back to the truth.
pub proof fn correction_undoes_flipping(flip: Flip, users: Size, others: Size, yeses: Size) {
  require 100 * yeses == users * (100 - flip) + others * flip

  claim corrected_users(flip, users + others, yeses) == users * visitor
}

// The number of reports that answered a question, from the guides of one version.
spec fn reports_about(asked: Question, version: Questionnaire) -> Int {
  if not version.questions.has(asked) { return 0 }
  version.tallies.entry_list().sum(entry => entry.value.reports)
}

spec fn users_of(asked: Question, version: Questionnaire) -> Int {
  position = version.questions.find(asked) else return 0
  version.tallies.entry_list().sum(entry => {
    corrected_users(entry.key, entry.value.reports, entry.value.yeses.get(position) else 0)
  })
}

// Changing one answer moves a corrected count by 1 / (1 - 2p). This is its square, rounded up.
spec fn squared_reach(flip: Flip) -> Int {
  (100 * 100 * visitor).ceil_div((100 - 2 * flip) * (100 - 2 * flip))
}

// The spread doesn't understate how far a report can move the count.
pub proof fn reach_covers_an_answer(flip: Flip) {
  spec reach = corrected_users(flip, 1, 1) - corrected_users(flip, 1, 0)
  claim reach * reach <= squared_reach(flip) * visitor by { cases flip }
}

spec fn spread_of(asked: Question, version: Questionnaire) -> Int {
  if not version.questions.has(asked) { return 0 }
  version.tallies.entry_list().sum(entry => entry.value.reports * squared_reach(entry.key))
}

// Each tally is corrected by itself, and then they're added, so that every visitor has the same
// weight. Favoring the less noisy tallies would give narrower ranges, but wrong ones if visitors
// who flip more, or have another version, go to different places.
fn gather(asked: Question, versions: [Questionnaire]) -> Evidence {
  claim result.reports == versions.sum(version => reports_about(asked, version))
  claim result.users == versions.sum(version => users_of(asked, version))
  claim result.spread == versions.sum(version => spread_of(asked, version))

  var evidence = Evidence {}
  for version in versions { evidence.add_version(asked, version) }
  evidence
}

fn Evidence.add_version(edit self, asked: Question, version: Questionnaire) {
  claim @reports == old @reports + reports_about(asked, version)
  claim @users == old @users + users_of(asked, version)
  claim @spread == old @spread + spread_of(asked, version)
  claim if not version.questions.has(asked) { identical(self, old self) }

  position = version.questions.find(asked) else return
  for flip, counts in version.tallies { @add_tally(flip, counts.reports, counts.yeses[position]) }
}

fn Evidence.add_tally(edit self, flip: Flip, reports: Size, yeses: Size) {
  claim @spread == old @spread + reports * squared_reach(flip)

  signal = 100 - 2 * flip  // This is 1 - 2p, as a percentage.
  @reports += reports
  @users += (i128(yeses) * 100 - i128(reports) * flip) * visitor / signal
  @spread += i128(reports) * (10_000 * visitor).ceil_div(signal * signal)
}

// Estimates the share of visitors who used a trail or a page, among those whose guide asked about
// it. Returns none if none of them has reported. It's to be one of `list_size` estimates that are
// read together, and the more of those there are, the wider each range has to be.
pub fn of(asked: Question, versions: [Questionnaire], list_size: Size) -> Estimate? {
  require list_size > 0

  claim (result?.reports else 0) == versions.sum(version => reports_about(asked, version))

  gather(asked, versions).estimate(list_size)
}

fn Evidence.estimate(self, list_size: Size) -> Estimate? {
  if @reports == 0 { return none }

  // The true share is from 0 to 100%, so this clamp can only bring an estimate closer to it.
  tenths = F64(@users) / F64(visitor) / F64(@reports) * 1_000.0
  share = tenths.clamp(0.0, 1_000.0)

  // This is Hoeffding's bound, which holds for any number of reports and any mix of tallies. It
  // covers both the flips and the chance of which visitors happened to report.
  margin = ((2.0 * F64(list_size) / risk).ln() * F64(@spread) / F64(visitor) / 2.0).sqrt()
    / F64(@reports) * 1_000.0
  Estimate {
    low: (share - margin).floor().to_int_clamped(0, 1_000),
    share: share.round().to_int_clamped(0, 1_000),
    high: (share + margin).ceil().to_int_clamped(0, 1_000),
    reports: @reports,
  }
}
