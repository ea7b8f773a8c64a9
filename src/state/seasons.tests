fn State.count_yeses(edit self, reports: Size) {
  for _ in 0..reports {
    expect @count(Report { version: 1, flip: 25, answers: [true] }) == :counted
  }
}

test "there's room for 120 seasons, and the last can be renamed until it has a report" {
  var state = state_with(numbered_trails(0, 1), [])
  for number in 2..=120 {
    state.count_yeses(100)
    state.begin(Name("s{number}"))
  }

  state.begin("last")
  state.count_yeses(100)
  expect state.begin("one-more") fails :too_many_seasons
  state.begin("last")
  expect state.ended.size() == 119 and state.open_season().reports() == 100
}

test "a season's 100 reports may be of any versions and flip probabilities" {
  var state = state_with(numbered_trails(0, 1), [(10, false)])
  state.publish(2, numbered_trails(0, 1))
  state.count_yeses(98)
  expect state.begin("next") fails :too_few_reports

  expect state.count(Report { version: 2, flip: 49, answers: [true] }) == :counted
  state.begin("next")
  expect state.ended.get("first")?.reports() == 100 and state.open_season().tallies.is_empty()
}

test "the store refuses a change that alters an ended season, or ends a small one" {
  var before = state_with(numbered_trails(0, 1), [])
  before.count_yeses(99)
  var small = copy before
  small.ended.put("first", before.open_season())
  expect breaks_rule(before, small)

  before.count_yeses(1)
  var after = copy before
  after.begin("next")
  expect not breaks_rule(before, after)
  expect breaks_rule(after, before)

  before.count_yeses(1)
  before.begin("next")
  expect breaks_rule(after, before)
}
