test "there's room for 2,000 hidden questions, whether or not a version still asks them" {
  var state = State {}
  for round in 0..4 {
    questions = numbered_trails(500 * round, 500)
    state.publish(1, questions)
    for asked in questions { state.set_hidden(asked, true) }
  }

  (dropped, extra) = (numbered_trails(0, 1)[0], numbered_trails(2_000, 1)[0])
  state.publish(2, Questions([extra]))
  expect state.set_hidden(extra, true) fails :too_many_hidden
  state.set_hidden(extra, false)
  state.set_hidden(dropped, true)
  expect state.hidden.size == 2_000 and not state.hidden.has(extra)

  state.set_hidden(dropped, false)
  expect state.set_hidden(dropped, each(false, true)) fails :unknown_question
  state.set_hidden(extra, true)
  expect state.hidden.size == 2_000 and state.hidden.has(extra)
}

test "a hidden question still counts towards the 2,000 that versions can ask" {
  var state = State {}
  for version in 0..4 {
    state.publish(Version(version), numbered_trails(500 * version, 500))
  }

  state.set_hidden(numbered_trails(0, 1)[0], true)
  expect state.publish(4, numbered_trails(2_000, 1)) fails :too_many_questions
}
