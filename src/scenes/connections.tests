// How a ranger signs in, and what closes the connection.
import server/scenarios { write_bytes }
import ./helpers { ask, converse, token, with_server, with_survey }

with scenarios

// ## Signing in

test "nothing is read or published without a ranger's token" {
  with_server(() => {
    expect converse("versions") == "error begin with login TOKEN"
    expect converse("login\npublish 1 trail:rim") == "error begin with login TOKEN"
    expect converse("login {token}0\npublish 1 trail:rim") == "error wrong token"
    expect converse("login {token}\r\n\r\nversions\r") == "ok 0\nok 0"
  })
}

// ## Closing

test "a line that isn't a command closes the connection, and the lines after it aren't run" {
  with_server(() => {
    expect ask("hello\npublish 1 trail:rim") == "error unknown command"
    expect ask("x".repeat(40_000)) == "error the line is too long"
    expect ask("versions") == "ok 0"
  })
}

test "quit closes the connection with no reply, whatever spaces are around it" {
  with_server(() => {
    line = each("quit", "  quit \r", "\tquit\t")
    reply = write_bytes("ranger", "login {token}\n{line}\nversions\n", 1s)
    expect reply.bytes() == "ok 0\n" and reply.is_closed()
  })
}

test "words after versions or quit are refused, and the connection stays open" {
  with_server(() => {
    expect ask("publish 1 trail:rim") == "ok 0"
    reply = write_bytes("ranger", "login {token}\nversions 1\nquit now\nversions\n", 1s)
    expect reply.bytes().utf8_lossy() == """
      ok 0
      error write versions by itself
      error write quit by itself
      ok 1
      1 trail:rim

      """

    last = write_bytes("ranger", "{each("version", "login {token}")}\nversions\n", 1s)
    expect last.bytes() == "error unknown command\n" and last.is_closed()
  })
}

// These are the commands in README.md that can follow `login`.
type Verb =
  | publish
  | versions
  | begin
  | seasons
  | tallies
  | usage
  | compare
  | hide
  | show
  | hidden
  | quit

table Argument | word: Str {
  number       | "1"
  kind         | "trails"
  season       | "first"
  question     | "trail:rim"
  junk         | "?"
}

type Arguments = List<Argument> where it.size <= 4

test "whatever follows a command's name, only quit by itself closes the connection" (
  arguments: Arguments,
) {
  set_time_limit(120s)
  with_survey(() => {
    for verb in Verb.all {
      line = "{verb.name} {arguments.map(argument => argument.word).join(" ")}"
      reply = write_bytes(verb.name, "login {token}\n{line}\n", 1s)
      expect reply.is_closed() == (verb is :quit and arguments.is_empty())
    }
  })
}
