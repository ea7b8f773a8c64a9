import random
import ./tally { Flip }
import ./textbook { Group, evidence_from, plain_share }

fn tallied(flip: Flip, reports: Size, yeses: Size) -> Evidence {
  var evidence = Evidence {}
  evidence.add_tally(flip, reports, yeses)
  evidence
}

test "a change's margin allows for both seasons' weights, and for the list's length" {
  // The margin is sqrt(ln(200) * (1 / 1920 + 1 / 500) / 2) = 8.17 points.
  (spring, summer) = (tallied(10, 3_000, 1_740), tallied(25, 2_000, 900))
  expect between(spring, summer, 5) == Change { low: -282, points: -200, high: -118 }
  expect between(summer, spring, 5) == Change { low: 118, points: 200, high: 282 }
  expect between(spring, Evidence {}, 5) is none and between(Evidence {}, summer, 5) is none
}

test "a change is taken before the shares are cut off, and then kept within 100 points" {
  expect between(tallied(25, 100, 20), tallied(25, 100, 30), 1)
    == Change { low: -185, points: 200, high: 585 }

  // These shares are -50% and 150%, and the margin is 38.41 points.
  (nobody, everybody) = (tallied(25, 100, 0), tallied(25, 100, 100))
  expect between(nobody, everybody, 1) == Change { low: 615, points: 1_000, high: 1_000 }
  expect between(everybody, nobody, 1) == Change { low: -1_000, points: -1_000, high: -615 }
}

test "a change of exactly half a tenth is rounded away from zero" {
  even = tallied(25, 4_000, 2_000)
  expect between(even, tallied(25, 4_000, 2_001), 1)?.points == 1
  expect between(even, tallied(25, 4_000, 1_999), 1)?.points == -1
  expect between(even, tallied(25, 4_002, 2_002), 1)?.points == 0
}

test "a range that touches zero is too close to call" {
  expect call_for(Change { low: 0, points: 50, high: 100 }) == :too_close
  expect call_for(Change { low: -100, points: -50, high: 0 }) == :too_close
  expect call_for(Change { low: 1, points: 50, high: 100 }) == :up
  expect call_for(Change { low: -100, points: -50, high: -1 }) == :down
}

test "one report in each season rules nothing out" (first: Flip, second: Flip, rises: Bool) {
  (a, b) = (tallied(first, 1, 0), tallied(second, 1, 1))
  expect call_for(if rises { between(a, b, 1) } else { between(b, a, 1) }) == :too_close
}

test "the most reports that a tally can hold still give a change" {
  expect between(tallied(25, 1 << 56, 1 << 55), tallied(25, 1 << 56, 1 << 54), 2_000)
    == Change { low: -501, points: -500, high: -499 }
}

// Rounding the logarithm moves a value by far less than `slack`, in tenths of a point.
test "a change is the textbook's, rounded" (a: List<Group>, b: List<Group>, others: u8) {
  (share_a, weight_a) = plain_share(a)
  (share_b, weight_b) = plain_share(b)
  found = between(evidence_from(a), evidence_from(b), Int(others) + 1) else {
    expect weight_a == 0.0 or weight_b == 0.0
    return
  }

  points = (share_b - share_a).clamp(-1.0, 1.0) * 1_000.0
  exponent = (2.0 * (F64(others) + 1.0) / 0.05).ln()
  margin = (exponent * (1.0 / weight_a + 1.0 / weight_b) / 2.0).sqrt() * 1_000.0
  slack = 0.01
  expect (F64(found.points) - points).abs() <= 0.5 + slack
  expect -slack <= max(points - margin, -1_000.0) - F64(found.low) <= 1.0 + slack
  expect -slack <= F64(found.high) - min(points + margin, 1_000.0) <= 1.0 + slack
}

fn simulated(edit rng: random.Rng, flip: Flip, reports: Size, share: Int) -> Evidence {
  var yeses: Size = 0
  for _ in 0..reports {
    if (rng.below(1_000) < share) != (rng.below(100) < flip) { yeses += 1 }
  }

  tallied(flip, reports, yeses)
}

test "in simulated seasons, 19 ranges in 20 hold the true change" {
  reports = each(3, 100, 1_000)
  (earlier, later) = each((0, 0), (500, 500), (600, 450), (0, 1_000))
  var rng = random.new(1), misses = 0
  for _ in 0..200 {
    before = simulated(edit rng, 10, Size(reports), earlier)
    after = simulated(edit rng, 35, Size(reports), later)
    found = between(before, after, 1) else panic("there are reports")
    if not (found.low <= later - earlier <= found.high) { misses += 1 }
  }

  expect misses <= 10
}
