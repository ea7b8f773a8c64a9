test "a full store refuses a new version, and still lets one be corrected" {
  var state = State {}
  for version in 0..200 { state.publish(Version(version), numbered_trails(0, 1)) }

  expect state.publish(200, numbered_trails(0, 1)) fails :too_many_versions
  state.publish(199, numbered_trails(0, 2))
  expect state.versions.get(199)?.questions == numbered_trails(0, 2)
}

test "a question takes room once, however many versions ask it" {
  var state = State {}
  for version in 0..4 {
    state.publish(Version(version), numbered_trails(500 * version, 500))
  }

  expect state.publish(4, numbered_trails(1_999, 2)) fails :too_many_questions
  state.publish(3, numbered_trails(1_501, 500))
  state.publish(4, numbered_trails(250, 500))
}
