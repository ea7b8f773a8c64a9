fn State.counts(self, version: Version, flip: Flip) -> Text {
  counts = @versions.get(version)?.tallies.get(flip) else return "none"
  "{counts.yeses} of {counts.reports}"
}

test "reports are grouped by version and by flip probability" {
  var state = State {}
  state.publish(1, numbered_trails(0, 2))
  state.publish(2, numbered_trails(0, 2))
  expect state.count(Report { version: 1, flip: 25, answers: [true, false] }) == :counted
  expect state.count(Report { version: 1, flip: 25, answers: [true, true] }) == :counted
  expect state.count(Report { version: 1, flip: 10, answers: [false, false] }) == :counted
  expect state.count(Report { version: 2, flip: 25, answers: [false, true] }) == :counted
  expect state.count(Report { version: 2, flip: 10, answers: [true] }) == :mismatched
  expect state.count(Report { version: 3, flip: 25, answers: [true] }) == :unpublished

  expect state.counts(1, 25) == "[2, 1] of 2"
  expect state.counts(1, 10) == "[0, 0] of 1"
  expect state.counts(2, 25) == "[0, 1] of 1"
  expect state.counts(2, 10) == "none"
}

test "a batch's outcomes are in its order, and a refused report doesn't affect the others" {
  var state = State {}
  state.publish(1, numbered_trails(0, 2))
  outcomes = state.count_all([
    Report { version: 1, flip: 25, answers: [true] },
    Report { version: 1, flip: 25, answers: [true, false] },
    Report { version: 2, flip: 25, answers: [true, true] },
    Report { version: 1, flip: 25, answers: [true, false] },
    Report { version: 1, flip: 25, answers: [true] },
  ])

  expect outcomes == [:unpublished, :counted, :unpublished, :counted, :mismatched]
  expect state.counts(1, 25) == "[2, 0] of 2"
}

test "a version's questions are fixed by its first report" {
  var state = State {}
  state.publish(1, numbered_trails(0, 1))
  state.publish(1, numbered_trails(5, 1))
  expect state.count(Report { version: 1, flip: 25, answers: [true] }) == :counted

  expect state.publish(1, numbered_trails(0, 1)) fails :has_reports
  state.publish(1, numbered_trails(5, 1))
  expect state.counts(1, 25) == "[1] of 1"
}
