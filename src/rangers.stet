// Handles a ranger's TCP connection. Each line is a command, and the reply is "ok N" followed by N
// lines, or else "error" and the reason.
import net
import server/auth_throttle
import server/config
import server/listener
import ./commands
import ./question { max_name_size }
import ./questionnaire { max_questions }

const max_login_size = 1_024

// This has room for the longest `publish`.
const max_line_size = 64 + max_questions * (max_name_size + 8)

pub const options: listener.Options = listener.Options {
  idle_timeout: 10m,
  request_read_timeout: 30s,
  shutdown_timeout: 4s,
}

pub fn handle_connection(edit connection: listener.Connection, tokens: config.Tokens) {
  claim before respond(_) { sign_in(_, _) returned true }
  claim never uses commands.run except [respond]

  if not sign_in(edit connection, tokens) { return }
  loop {
    connection.mark_idle()
    line = connection.read_line(max_line_size).utf8_lossy()
    if line.is_blank() { continue }
    match respond(line) {
      :send(text) => connection.send(text)
      :hang_up => return

      // The client may be speaking another protocol, so its later lines mustn't run as commands.
      :not_a_command => return connection.send("error unknown command\n")
    }
  }
}

// Reads the first line, and returns whether it's "login" and a ranger's token.
fn sign_in(edit connection: listener.Connection, tokens: config.Tokens) -> Bool {
  claim if succeeds {
    result == (auth_throttle.verify_token_text(_, _, tokens) returned :valid(_))
  }

  line = connection.read_line(max_login_size).utf8_lossy()
  ["login", token] = line.words().list()[..] else {
    connection.send("error begin with login TOKEN\n")
    return false
  }

  outcome = auth_throttle.verify_token_text(connection.socket, token, tokens)
  connection.send(match outcome {
    :valid(_) => "ok 0\n"
    :invalid => "error wrong token\n"
    :try_later => "error too many wrong tokens, so try later\n"
  })

  outcome is :valid(_)
}

type Response = send(Text) | hang_up | not_a_command

fn respond(line: Str) -> Response {
  reply = {
    command = commands.parse(line.words().list()) else return :not_a_command
    commands.run(command)
  } catch refusal {
    return :send("error {refusal.message}\n")
  }

  match reply {
    :lines(lines) => :send(ok_reply(lines))
    :hang_up => :hang_up
  }
}

fn ok_reply(lines: [Text]) -> Text {
  var reply = "ok {lines.size}\n"
  for text in lines { reply.add("{text}\n") }
  reply
}

pub fn send_goodbye(socket: net.Conn, reason: listener.EndReason) {
  match reason {
    :full => _ = Net.write(socket, "error the server is full\n")
    :too_long => _ = Net.write(socket, "error the line is too long\n")
    :draining | :idle | :stopped(_) | :closed | :aborted => {}
  }
}
