fn numbered_trails(first: Int, count: Size) -> Questions {
  Questions(List.filled_by(count, i => Question { kind: :trail, name: "t{first + i}" }))
}

fn breaks_rule(before: State, after: State) -> Bool {
  var tx = saved_state.fake_tx("", Moment.epoch())
  saved_state.run_rules(before, after, edit tx)
  tx.broken_rule is not none
}

fn state_with(questions: Questions, reports: [(Flip, Bool)]) -> State {
  var state = State {}
  state.publish(1, questions)
  for (flip, answer) in reports {
    _ = state.count(Report { version: 1, flip, answers: [answer] })
  }

  state
}

test "the store refuses a change that loses a count, or gives it another meaning" {
  asked = numbered_trails(0, 1)
  before = state_with(asked, [(25, true)])
  expect not breaks_rule(before, state_with(asked, [(25, true), (25, false), (10, true)]))

  expect breaks_rule(before, State {})
  expect breaks_rule(before, state_with(asked, [(10, true)]))
  expect breaks_rule(before, state_with(asked, [(25, false), (25, false)]))
  expect breaks_rule(before, state_with(numbered_trails(1, 1), [(25, true)]))
}

test "there's room for 2,000 hidden questions, whether or not a version still asks them" {
  var state = State {}
  for round in 0..4 {
    questions = numbered_trails(500 * round, 500)
    state.publish(1, questions)
    for asked in questions { state.set_hidden(asked, true) }
  }

  (dropped, extra) = (numbered_trails(0, 1)[0], numbered_trails(2_000, 1)[0])
  state.publish(2, Questions([extra]))
  expect state.set_hidden(extra, true) fails :too_many_hidden
  state.set_hidden(extra, false)
  state.set_hidden(dropped, true)
  expect state.hidden.size == 2_000 and not state.hidden.has(extra)

  state.set_hidden(dropped, false)
  expect state.set_hidden(dropped, each(false, true)) fails :unknown_question
  state.set_hidden(extra, true)
  expect state.hidden.size == 2_000 and state.hidden.has(extra)
}

test "a hidden question still counts towards the 2,000 that versions can ask" {
  var state = State {}
  for version in 0..4 {
    state.publish(Version(version), numbered_trails(500 * version, 500))
  }

  state.set_hidden(numbered_trails(0, 1)[0], true)
  expect state.publish(4, numbered_trails(2_000, 1)) fails :too_many_questions
}
