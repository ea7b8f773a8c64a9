import random
import ./questionnaire { Questions }

const rim = Question { kind: :trail, name: "rim" }
const falls = Question { kind: :trail, name: "falls" }

// Returns a version that asks only about the rim. Each tally is a flip, its reports and its yeses.
fn rim_version(tallies: [(Flip, Int, Int)]) -> Questionnaire {
  var version = Questionnaire([rim])
  for (flip, reports, yeses) in tallies {
    for i in 0..reports { version.count(flip, [i < yeses]) }
  }

  version
}

test "a tally is corrected, and given Hoeffding's range" {
  // The share is (0.4 - 0.25) / 0.5, and the margin is sqrt(ln(40) / 2000) / 0.5 = 8.59%.
  versions = [rim_version([(25, 1_000, 400)])]
  expect of(rim, versions, 1) == Estimate { low: 214, share: 300, high: 386, reports: 1_000 }

  // In a list of 20, the margin is sqrt(ln(800) / 2000) / 0.5 = 11.56%.
  expect of(rim, versions, 20) == Estimate { low: 184, share: 300, high: 416, reports: 1_000 }
}

test "each tally is corrected with its own flip probability, and weighted by its reports" {
  // These are what 300 users and 100 others are expected to send. Correcting their total with the
  // mean flip probability would give 92.3%.
  expect of(rim, [rim_version([(10, 300, 270), (40, 100, 40)])], 1)?.share == 750
  expect of(rim, [rim_version([(10, 300, 270)]), rim_version([(40, 100, 40)])], 1)?.share == 750
}

test "each tally widens the range with its own flip probability" {
  // The margin is sqrt(ln(40) / 2 * (3000 / 0.8^2 + 1000 / 0.2^2)) / 4000 = 5.85%. With the mean
  // flip probability it would be 3.30%.
  bold = (Flip(10), 3_000, 1_500)
  shy = (Flip(40), 1_000, 500)
  expected = Estimate { low: 441, share: 500, high: 559, reports: 4_000 }
  expect of(rim, [rim_version([bold, shy])], 1) == expected
  expect of(rim, [rim_version([shy]), rim_version([bold])], 1) == expected
}

test "a question is followed by its name, and a guide without it has no effect" {
  var newer = Questionnaire([falls, rim])
  for i in 0..100 { newer.count(25, [i < 75, i < 25]) }

  older = rim_version([(25, 900, 675)])
  expect of(falls, [older, newer], 1) == of(falls, [newer], 1)
  expect of(falls, [older, newer], 1) is some(Estimate { share: 1_000, reports: 100, .. })
  expect of(rim, [older, newer], 1) is some(Estimate { share: 900, reports: 1_000, .. })
  expect of(falls, [older, Questionnaire([falls])], 1) is none
  expect of(Question { kind: :page, name: "rim" }, [older, newer], 1) is none
}

test "an estimate that falls outside 0 to 100% is brought inside, and keeps its margin" {
  expect of(rim, [rim_version([(25, 1_000, 0)])], 1)
    == Estimate { low: 0, share: 0, high: 86, reports: 1_000 }
  expect of(rim, [rim_version([(25, 1_000, 1_000)])], 1)
    == Estimate { low: 914, share: 1_000, high: 1_000, reports: 1_000 }
}

test "one report rules nothing out" (flip: Flip, is_yes: Bool) {
  versions = [rim_version([(flip, 1, if is_yes { 1 } else { 0 })])]
  expect of(rim, versions, 1) is some(Estimate { low: 0, high: 1_000, .. })
}

// The two groups of visitors differ both in how they flip and in where they go.
test "in simulated surveys, the estimates center on the truth and 19 ranges in 20 hold it" {
  group_size = each(3, 30, 300)
  (bold_share, shy_share) = each((0, 0), (500, 500), (900, 100), (20, 980), (1_000, 1_000))
  truth = (bold_share + shy_share) / 2
  var rng = random.new(1), misses = 0, total = 0
  for _ in 0..200 {
    var version = Questionnaire([rim])
    for (flip, share) in [(10, bold_share), (35, shy_share)] {
      for _ in 0..group_size {
        version.count(Flip(flip), [(rng.below(1_000) < share) != (rng.below(100) < flip)])
      }
    }

    estimate = of(rim, [version], 1) else panic("there are reports")
    if not (estimate.low <= truth <= estimate.high) { misses += 1 }
    total += estimate.share
  }

  expect misses <= 10
  if group_size == 300 and truth == 500 { expect (total / 200 - truth).abs() <= 10 }
}
