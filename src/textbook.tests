// README.md's formula for a share, in floats, which the tests of estimates and of changes compare
// with. `plain_share` shares nothing with the code that it checks.
import ./estimate { Evidence }
import ./tally { Flip }

// The answers to one question, from visitors who flip alike.
pub data Group { flip: Flip, yeses: u32, noes: u32 }

// Returns the share, which isn't cut off at 0 or 1, and the reports' total weight.
pub fn plain_share(groups: [Group]) -> (F64, F64) {
  var total_weight = 0.0, weighted_shares = 0.0
  for group in groups {
    p = F64(group.flip) / 100.0
    n = F64(group.yeses) + F64(group.noes)
    if n == 0.0 { continue }
    share = (F64(group.yeses) / n - p) / (1.0 - 2.0 * p)
    weight = n * (1.0 - 2.0 * p).powi(2)
    total_weight += weight
    weighted_shares += weight * share
  }

  (weighted_shares / total_weight, total_weight)
}

// Gives the same answers to the real code.
pub fn evidence_from(groups: [Group]) -> Evidence {
  var evidence = Evidence {}
  for group in groups {
    evidence.add_tally(group.flip, Int(group.yeses) + group.noes, group.yeses)
  }

  evidence
}
