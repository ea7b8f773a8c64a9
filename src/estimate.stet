// Corrects the tallies for the noise that phones added, and says how uncertain the result is.
//
// If u of n visitors used a trail, and each answer is flipped with probability p, then the expected
// number of yeses is u(1 - p) + (n - u)p. So u is estimated by (yeses - np) / (1 - 2p).
//
// A question's share is the mean of its tallies' corrected shares, in which each report weighs
// (1 - 2p)^2. That assumes that visitors who flip more go to the same places as the rest.
import ./question { Question }
import ./questionnaire { Questionnaire }
import ./tally { Flip }

// What a report would weigh if nothing were flipped. This makes every weight a whole number.
pub const full_weight = 100 * 100

// The most that may be risked of any range in a list missing its true share.
const risk = 0.05

// A share of visitors, in tenths of a percent.
pub type Share = Int where 0 <= it <= 1_000

pub fn percent(share: Share) -> Text { "{share / 10}.{share % 10}%" }

expect percent(0) == "0.0%" and percent(305) == "30.5%" and percent(1_000) == "100.0%"

pub data Estimate { low: Share, share: Share, high: Share, reports: Int } where low <= share <= high

// What the tallies say about one question. `weight` is that of all its reports, and `users` is the
// weight of those who used it, once corrected. Noise can take that below zero or above `weight`.
pub data Evidence { reports: Size = 0, weight: i128 = 0, users: i128 = 0 }

spec fn report_weight(flip: Flip) -> Int { (100 - 2 * flip) * (100 - 2 * flip) }

// This is a tally's corrected count times its reports' weight, which cancels the division.
spec fn weighted_users(flip: Flip, reports: Int, yeses: Int) -> Int {
  (100 * yeses - flip * reports) * (100 - 2 * flip)
}

// Whatever the flip probability, the yeses that it's expected to give lead back to the truth.
pub proof fn correction_undoes_flipping(flip: Flip, users: Size, others: Size, yeses: Size) {
  require 100 * yeses == users * (100 - flip) + others * flip

  claim weighted_users(flip, users + others, yeses) == users * report_weight(flip)
}

// Hoeffding's bound adds up the square of how far each answer could move `users`. The reports'
// weight doesn't understate that.
pub proof fn weight_covers_an_answer(flip: Flip) {
  spec reach = weighted_users(flip, 1, 1) - weighted_users(flip, 1, 0)
  claim reach * reach <= report_weight(flip) * full_weight
}

// The number of reports that answered a question, from the guides of one version.
spec fn reports_about(asked: Question, version: Questionnaire) -> Int {
  if not version.questions.has(asked) { return 0 }
  version.tallies.entry_list().sum(entry => entry.value.reports)
}

spec fn users_of(asked: Question, version: Questionnaire) -> Int {
  position = version.questions.find(asked) else return 0
  version.tallies.entry_list().sum(entry => {
    weighted_users(entry.key, entry.value.reports, entry.value.yeses.get(position) else 0)
  })
}

spec fn weight_of(asked: Question, version: Questionnaire) -> Int {
  if not version.questions.has(asked) { return 0 }
  version.tallies.entry_list().sum(entry => entry.value.reports * report_weight(entry.key))
}

pub fn gather(asked: Question, versions: [Questionnaire]) -> Evidence {
  claim result.reports == versions.sum(version => reports_about(asked, version))
  claim result.users == versions.sum(version => users_of(asked, version))
  claim result.weight == versions.sum(version => weight_of(asked, version))

  var evidence = Evidence {}
  for version in versions { evidence.add_version(asked, version) }
  evidence
}

fn Evidence.add_version(edit self, asked: Question, version: Questionnaire) {
  claim @reports == old @reports + reports_about(asked, version)
  claim @users == old @users + users_of(asked, version)
  claim @weight == old @weight + weight_of(asked, version)
  claim if not version.questions.has(asked) { identical(self, old self) }

  position = version.questions.find(asked) else return
  for flip, counts in version.tallies { @add_tally(flip, counts.reports, counts.yeses[position]) }
}

pub fn Evidence.add_tally(edit self, flip: Flip, reports: Size, yeses: Size) {
  claim @weight == old @weight + reports * report_weight(flip)

  signal = 100 - 2 * flip  // This is 1 - 2p, as a percentage.
  @reports += reports
  @users += (i128(yeses) * 100 - i128(reports) * flip) * signal
  @weight += i128(reports) * (signal * signal)
}

// Estimates the share of visitors who used a trail or a page, among those whose guide asked about
// it. Returns none if none of them has reported. It's to be one of `list_size` estimates that are
// read together, and the more of those there are, the wider each range has to be.
pub fn of(asked: Question, versions: [Questionnaire], list_size: Size) -> Estimate? {
  require list_size > 0

  spec reports = versions.sum(version => reports_about(asked, version))
  spec users = versions.sum(version => users_of(asked, version))
  spec weight = versions.sum(version => weight_of(asked, version))
  claim (result is none) == (reports == 0)
  claim if result is some(found) { found.follows_from(reports, users, weight, list_size) }
  claim if result is some(found) {
    found.share == own_share(asked, versions) and found.reports == own_reports(asked, versions)
  }

  gather(asked, versions).estimate(list_size)
}

// A question's number of reports and its share don't depend on what else is in the list.
pub spec fn own_reports(asked: Question, versions: [Questionnaire]) -> Int {
  versions.sum(version => reports_about(asked, version))
}

pub spec fn own_share(asked: Question, versions: [Questionnaire]) -> Int {
  users = versions.sum(version => users_of(asked, version))
  rounded_share(users, versions.sum(version => weight_of(asked, version)))
}

spec fn rounded_share(users: Int, weight: Int) -> Int {
  if weight <= 0 { 0 } else { (1_000 * min(max(users, 0), weight) + weight / 2) / weight }
}

// The share is the weighted mean, to the nearest tenth of a percent. Each end of the range is
// the first share that's too far from it to be likely, or else 0 or 100%.
spec fn Estimate.follows_from(
  self,
  reports: Int,
  users: Int,
  weight: Int,
  list_size: Size,
) -> Bool {
  // Each share here is a fraction of `whole`, so that a tenth of a percent is `weight`.
  whole = 1_000 * weight
  center = 1_000 * min(max(users, 0), weight)
  margin = Margin { weight, exponent: caution(list_size) }
  @reports == reports
    and -weight <= 2 * (@share * weight - center) <= weight
    and (@low == 0 or margin.is_at_most(center - @low * weight, whole))
    and (@high == 1_000 or margin.is_at_most(@high * weight - center, whole))
    and every share in @low + 1..=@share { not margin.is_at_most(center - share * weight, whole) }
    and every share in @share..@high { not margin.is_at_most(share * weight - center, whole) }
}

// This is Hoeffding's bound, which holds for any number of reports and any mix of tallies. It
// covers both the flips and the chance of which visitors happened to report. If they weigh W, the
// chance that the share is off by m in one direction is at most exp(-2 * W * m^2). The margin is
// the m that makes this exp(-exponent), where `exponent` is in millionths.
spec data Margin { weight: Int, exponent: Int }

// Whether the margin, before any rounding, is no more than `part / whole`.
spec fn Margin.is_at_most(self, part: Int, whole: Int) -> Bool {
  part >= 0 and 2 * @weight * part * part * 1_000_000 >= @exponent * full_weight * whole * whole
}

// A further report never increases a question's margin. The exponent comes from the list's length,
// which no report changes. Nothing calls this, and it's here to be proved.
pub fn never_widens(
  asked: Question,
  versions: [Questionnaire],
  exponent: Int,
  at: Size,
  flip: Flip,
  answers: [Bool],
) -> ProofOnly<Bool> fails nothing {
  require at < versions.size, answers.size == versions[at].questions.size

  claim result

  var later = copy versions
  later[at].count(flip, answers)
  prove weight_of(asked, later[at]) >= weight_of(asked, versions[at])

  spec before = Margin { weight: versions.sum(version => weight_of(asked, version)), exponent }
  spec after = Margin { weight: later.sum(version => weight_of(asked, version)), exponent }
  proof_only(
    every part: Int {
      every whole: Int {
        not before.is_at_most(part, whole) or after.is_at_most(part, whole)
      }
    }
  )
}

// Returns the exponent, in millionths, that shares the risk among both ends of every range.
pub fn caution(list_size: Size) -> Int {
  ((2.0 * F64(list_size) / risk).ln() * 1e6).ceil().to_int() else panic("the list isn't empty")
}

pub fn Evidence.estimate(self, list_size: Size) -> Estimate? {
  claim (result is none) == (@reports == 0)
  claim if result is some(found) { found.follows_from(@reports, @users, @weight, list_size) }
  claim if result is some(found) { found.share == rounded_share(@users, @weight) }

  if @reports == 0 { return none }

  // The true share is from 0 to 100%, so this clamp can only bring an estimate closer to it.
  center = 1_000 * @users.clamp(0, @weight)
  tenth = @weight  // This is 0.1%, in the same units as `center`.
  share = Share((center + tenth / 2) / tenth)

  limit = @weight * full_weight * caution(list_size)
  var low = share, high = share
  while low > 0 and not is_too_far(center - tenth * low, limit) {
    invariant every nearer in low + 1..=share { not is_unlikely(center - nearer * tenth, limit) }

    low -= 1
  }

  while high < 1_000 and not is_too_far(tenth * high - center, limit) {
    invariant every nearer in share..high { not is_unlikely(nearer * tenth - center, limit) }

    high += 1
  }

  Estimate { low, share, high, reports: @reports }
}

// This is `Margin.is_at_most` with the weight canceled from both sides, so that its numbers fit.
spec fn is_unlikely(error: Int, limit: Int) -> Bool { error >= 0 and 2 * error * error >= limit }

fn is_too_far(error: i128, limit: i128) -> Bool {
  claim result == is_unlikely(error, limit)

  if error < 0 { return false }
  twice_squared = error.checked_mul(2 * error) else return true
  twice_squared >= limit
}
