// Handles a ranger's TCP connection. Each line is a command, and the reply is "ok N" followed by N
// lines, or else "error" and the reason.
import net
import server/listener
import ./commands
import ./question { max_name_size }
import ./questionnaire { max_questions }

// This has room for the longest `publish`.
const max_line_size = 64 + max_questions * (max_name_size + 8)

pub const options: listener.Options = listener.Options {
  idle_timeout: 10m,
  request_read_timeout: 30s,
  shutdown_timeout: 4s,
}

pub fn handle_connection(edit connection: listener.Connection) {
  loop {
    connection.mark_idle()
    line = connection.read_line(max_line_size).utf8_lossy()
    if line.is_blank() { continue }

    // The client may be speaking another protocol, so its later lines mustn't run as commands.
    reply = respond(line) else return connection.send("error unknown command\n")
    connection.send(reply)
  }
}

// Returns none if the line isn't a command.
fn respond(line: Str) -> Text? {
  lines = commands.run(try commands.parse(line.words().list())) catch refusal {
    return "error {refusal.message}\n"
  }

  var reply = "ok {lines.size}\n"
  for text in lines { reply.add("{text}\n") }
  reply
}

pub fn send_goodbye(socket: net.Conn, reason: listener.EndReason) {
  match reason {
    :full => _ = Net.write(socket, "error the server is full\n")
    :too_long => _ = Net.write(socket, "error the line is too long\n")
    :draining | :idle | :stopped(_) | :closed | :aborted => {}
  }
}
