fn numbered_trails(first: Int, count: Size) -> Questions {
  Questions(List.filled_by(count, i => Question { kind: :trail, name: "t{first + i}" }))
}

fn breaks_rule(before: State, after: State) -> Bool {
  var tx = saved_state.fake_tx("", Moment.epoch())
  saved_state.run_rules(before, after, edit tx)
  tx.broken_rule is not none
}

fn state_with(questions: Questions, reports: [(Flip, Bool)]) -> State {
  var state = State {}
  state.publish(1, questions)
  for (flip, answer) in reports {
    _ = state.count(Report { version: 1, flip, answers: [answer] })
  }

  state
}

test "the store refuses a change that loses a count, or gives it another meaning" {
  asked = numbered_trails(0, 1)
  before = state_with(asked, [(25, true)])
  expect not breaks_rule(before, state_with(asked, [(25, true), (25, false), (10, true)]))

  expect breaks_rule(before, State {})
  expect breaks_rule(before, state_with(asked, [(10, true)]))
  expect breaks_rule(before, state_with(asked, [(25, false), (25, false)]))
  expect breaks_rule(before, state_with(numbered_trails(1, 1), [(25, true)]))
}
