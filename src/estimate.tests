import random
import ./questionnaire { Questions }
import ./textbook { Group, evidence_from, plain_share }

const rim = Question { kind: :trail, name: "rim" }
const falls = Question { kind: :trail, name: "falls" }

// Returns a version that asks only about the rim. Each tally is a flip, its reports and its yeses.
fn rim_version(tallies: [(Flip, Int, Int)]) -> Questionnaire {
  var version = Questionnaire([rim])
  for (flip, reports, yeses) in tallies {
    for i in 0..reports { version.count(flip, [i < yeses]) }
  }

  version
}

test "a tally is corrected, and given Hoeffding's range" {
  // The share is (0.4 - 0.25) / 0.5, and the margin is sqrt(ln(40) / 2000) / 0.5 = 8.59%.
  versions = [rim_version([(25, 1_000, 400)])]
  expect of(rim, versions, 1) == Estimate { low: 214, share: 300, high: 386, reports: 1_000 }

  // In a list of 20, the margin is sqrt(ln(800) / 2000) / 0.5 = 11.56%.
  expect of(rim, versions, 20) == Estimate { low: 184, share: 300, high: 416, reports: 1_000 }
}

test "each tally is corrected and weighted with its own flip probability" {
  // These are what 300 users and 100 others are expected to send, and they weigh 192 and 4.
  // Correcting their total with the mean flip probability would give 92.3%.
  expect of(rim, [rim_version([(10, 300, 270), (40, 100, 40)])], 1)?.share == 980
  expect of(rim, [rim_version([(10, 300, 270)]), rim_version([(40, 100, 40)])], 1)?.share == 980
}

test "each tally narrows the range with its own flip probability" {
  // The margin is sqrt(ln(40) / 2 / (3000 * 0.8^2 + 1000 * 0.2^2)) = 3.07%. With the mean flip
  // probability it would be 3.30%.
  bold = (Flip(10), 3_000, 1_500)
  shy = (Flip(40), 1_000, 500)
  expected = Estimate { low: 469, share: 500, high: 531, reports: 4_000 }
  expect of(rim, [rim_version([bold, shy])], 1) == expected
  expect of(rim, [rim_version([shy]), rim_version([bold])], 1) == expected
}

test "a question is followed by its name, and a guide without it has no effect" {
  var newer = Questionnaire([falls, rim])
  for i in 0..100 { newer.count(25, [i < 75, i < 25]) }

  older = rim_version([(25, 900, 675)])
  expect of(falls, [older, newer], 1) == of(falls, [newer], 1)
  expect of(falls, [older, newer], 1) is some(Estimate { share: 1_000, reports: 100, .. })
  expect of(rim, [older, newer], 1) is some(Estimate { share: 900, reports: 1_000, .. })
  expect of(falls, [older, Questionnaire([falls])], 1) is none
  expect of(Question { kind: :page, name: "rim" }, [older, newer], 1) is none
}

test "an estimate that falls outside 0 to 100% is brought inside, and keeps its margin" {
  expect of(rim, [rim_version([(25, 1_000, 0)])], 1)
    == Estimate { low: 0, share: 0, high: 86, reports: 1_000 }
  expect of(rim, [rim_version([(25, 1_000, 1_000)])], 1)
    == Estimate { low: 914, share: 1_000, high: 1_000, reports: 1_000 }
}

test "one report rules nothing out" (flip: Flip, is_yes: Bool) {
  versions = [rim_version([(flip, 1, if is_yes { 1 } else { 0 })])]
  expect of(rim, versions, 1) is some(Estimate { low: 0, high: 1_000, .. })
}

// The two groups of visitors differ in how they flip. Where they also differ in where they go, the
// truth that's estimated leans towards those who flip less.
test "in simulated surveys, the estimates center on the truth and 19 ranges in 20 hold it" {
  group_size = each(3, 30, 300)
  (bold_share, shy_share) = each((0, 0), (500, 500), (900, 100), (20, 980), (1_000, 1_000))
  truth = F64(64 * bold_share + 9 * shy_share) / 73.0  // They weigh 0.8^2 and 0.3^2.
  var rng = random.new(1), misses = 0, total = 0
  for _ in 0..200 {
    var version = Questionnaire([rim])
    for (flip, share) in [(10, bold_share), (35, shy_share)] {
      for _ in 0..group_size {
        version.count(Flip(flip), [(rng.below(1_000) < share) != (rng.below(100) < flip)])
      }
    }

    estimate = of(rim, [version], 1) else panic("there are reports")
    if not (F64(estimate.low) <= truth <= F64(estimate.high)) { misses += 1 }
    total += estimate.share
  }

  expect misses <= 10
  if group_size == 300 and 0.0 < truth < 1_000.0 {
    expect (F64(total) / 200.0 - truth).abs() <= 10.0
  }
}

test "the caution keeps a list's risk just within 1 in 20, at every length that a list can have" {
  for list_size in 1..=2_000 {
    total_risk = 2.0 * F64(list_size) * (-F64(caution(list_size)) / 1e6).exp()
    expect 0.049_999 <= total_risk <= 0.05
  }
}

// Rounding the logarithm moves a value by far less than `slack`, in tenths of a percent.
test "an estimate is the textbook's, rounded" (groups: List<Group>, others: u8) {
  found = evidence_from(groups).estimate(Int(others) + 1) else {
    expect groups.all(group => group.yeses == 0 and group.noes == 0)
    return
  }

  (uncut, weight) = plain_share(groups)
  share = uncut.clamp(0.0, 1.0) * 1_000.0
  margin = ((2.0 * (F64(others) + 1.0) / 0.05).ln() / (2.0 * weight)).sqrt() * 1_000.0
  slack = 0.01
  expect (F64(found.share) - share).abs() <= 0.5 + slack
  expect -slack <= max(share - margin, 0.0) - F64(found.low) <= 1.0 + slack
  expect -slack <= F64(found.high) - min(share + margin, 1_000.0) <= 1.0 + slack
}

// At least one end of a range is the whole margin away, unless both are cut off.
fn longer_side(found: Estimate) -> Int { max(found.share - found.low, found.high - found.share) }

// A side that isn't cut off is rounded by less than 0.15%, so it can seem to grow by 0.1%.
test "further reports never widen a range" (groups: List<Group>, further: Group, others: u8) {
  before = evidence_from(groups).estimate(Int(others) + 1) else return
  after =
    evidence_from(groups + [further]).estimate(Int(others) + 1) else panic("there are reports")
  if before.low > 0 or before.high < 1_000 { expect longer_side(after) <= longer_side(before) + 1 }
}

// A report says 1 - 2p of what a true answer would, and 1 / n is the most that a true answer could
// move the share of n others. Those at flip 10 are worth 0.64n true answers.
test "reports move a share no further than they have a say" (
  yeses: u16,
  noes: u16,
  further: Group,
) {
  bold = Group { flip: 10, yeses, noes }
  before = evidence_from([bold]).estimate(1) else return
  after = evidence_from([bold, further]).estimate(1) else panic("there are reports")
  say = F64(after.reports - before.reports) * (1.0 - F64(further.flip) / 50.0)
  expect F64((after.share - before.share).abs())
    <= 1_000.0 * say / (0.64 * F64(before.reports)) + 1.0
}

test "the most reports that a tally can hold still give an estimate" {
  var evidence = Evidence {}
  evidence.add_tally(each(10, 49), 1 << 56, 1 << 55)
  expect evidence.estimate(2_000) == Estimate { low: 499, share: 500, high: 501, reports: 1 << 56 }
}
