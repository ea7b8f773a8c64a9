// These tests run the real main on a simulated network, disk and clock.
import server/scenarios { power_loss, set_disk_fault, start, write_bytes }

with scenarios

const token = "0123456789abcdef0123456789abcdef"

fn with_server(scenario: fn()) {
  scenarios.run(
    main,
    settings: ["RANGER_TOKENS=ann:{token}", "--rangers", "127.0.0.1:8090"],
    scenario,
  )
}

// Sends lines on a new connection, and returns the reply without its last newline.
fn converse(lines: Str) -> Text {
  connection = "ranger-{Random.below(1 << 60)}"
  reply = write_bytes(connection, "{lines}\n", 10s).bytes().utf8_lossy()
  scenarios.close(connection)
  reply.trim_end()
}

// Signs in as a ranger, and returns the reply to a command.
fn ask(command: Str) -> Text { converse("login {token}\n{command}").trim_prefix("ok 0\n") }

// ## Signing in

test "nothing is read or published without a ranger's token" {
  with_server(() => {
    expect converse("versions") == "error begin with login TOKEN"
    expect converse("login\npublish 1 trail:rim") == "error begin with login TOKEN"
    expect converse("login {token}0\npublish 1 trail:rim") == "error wrong token"
    expect converse("login {token}\r\n\r\nversions\r") == "ok 0\nok 0"
  })
}

// ## Questionnaires

test "published versions are listed in order, and survive a power failure" {
  with_server(() => {
    expect ask("versions") == "ok 0"
    expect ask("publish 10 trail:rim page:rim") == "ok 0"
    expect ask("publish 9 trail:rim") == "ok 0"

    power_loss()
    start([])
    expect ask("versions") == "ok 2\n9 trail:rim\n10 trail:rim page:rim"
  })
}

test "a questionnaire that's badly written is refused with the reason" {
  with_server(() => {
    expect ask("publish 1") == "error write publish VERSION QUESTION..."
    expect ask("publish 4294967296 trail:rim") == "error a version is a number from 0 to 4294967295"
    expect ask("publish 1 rim").starts_with("error a question is trail:NAME or page:NAME")
    expect ask("publish 1 trail:rim trail:rim")
      == "error a version has at most 500 questions, and none twice"
    expect ask("publish 1 {List.filled_by(501, i => "page:{i}").join(" ")}")
      == "error a version has at most 500 questions, and none twice"
    expect ask("versions") == "ok 0"
  })
}

test "a questionnaire that can't be saved isn't confirmed" {
  with_server(() => {
    set_disk_fault(:full)
    expect ask("publish 1 trail:rim") == "error it may not have been saved, so publish it again"
    expect ask("versions") == "ok 0"
  })
}

test "a line that isn't a command closes the connection, and the lines after it aren't run" {
  with_server(() => {
    expect ask("hello\npublish 1 trail:rim") == "error unknown command"
    expect ask("x".repeat(40_000)) == "error the line is too long"
    expect ask("versions") == "ok 0"
  })
}
