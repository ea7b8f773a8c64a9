// What the scenes share. A scene runs the real main on a simulated network, disk and clock.
import net
import tasks
import server/scenarios { udp_connect_to, wait, write_bytes }
import ../main

// ## Starting the server

pub const token = "0123456789abcdef0123456789abcdef"

pub fn with_server(scenario: fn()) {
  scenarios.run(
    main.main,
    settings: [
      "RANGER_TOKENS=ann:{token}",
      "--phones",
      "127.0.0.1:8091",
      "--rangers",
      "127.0.0.1:8090",
    ],
    scenario,
  )
}

// Starts the server with a version 1 that has two questions.
pub fn with_survey(scenario: fn()) {
  with_server(() => {
    expect ask("publish 1 trail:rim page:bears") == "ok 0"
    scenario()
  })
}

// ## Rangers

// Sends lines on a new connection, and returns the reply without its last newline.
pub fn converse(lines: Str) -> Text {
  connection = "ranger-{Random.below(1 << 60)}"
  reply = write_bytes(connection, "{lines}\n", 10s).bytes().utf8_lossy()
  scenarios.close(connection)
  reply.trim_end()
}

// Signs in as a ranger, and returns the reply to a command.
pub fn ask(command: Str) -> Text { converse("login {token}\n{command}").trim_prefix("ok 0\n") }

// Checks that a command is refused with this reason, that its connection stays open, and that the
// seasons are as they were.
pub fn expect_refusal(command: Str, reason: Str) {
  seasons = ask("seasons")
  expect ask("{command}\nseasons") == "error {reason}\n{seasons}"
}

// Returns the rows of a table, without its headings or their padding.
pub fn rows_of(command: Str) -> List<Text> {
  ask(command).lines()[2..].map(line => line.words().list().join(" "))
}

// Returns both of a season's usage tables, just as a ranger reads them.
pub fn usage_tables_of(season: Str) -> Text { ask("usage trails {season}\nusage pages {season}") }

// ## Phones

// Sends a datagram from the named phone, and returns the reply, which is empty if there was none.
pub fn transmit(phone: Str, datagram: [u8]) -> Text {
  udp_connect_to(phone, 8091)
  write_bytes(phone, datagram, 15s).bytes().utf8_lossy().trim_end()
}

pub fn get_ticket(phone: Str = "phone") -> Text {
  transmit(phone, "hello".pad_end(48)).strip_prefix("ticket ") else panic("there was no ticket")
}

// Sends a report, such as "1 25 yn", and returns its verdict.
pub fn send_report(ticket: Str, report: Str, phone: Str = "phone") -> Text {
  transmit(phone, "report {ticket} {report}\n").trim_prefix("{ticket} ")
}

pub fn submit(report: Str, phone: Str = "phone") -> Text {
  send_report(get_ticket(phone), report, phone)
}

// Returns another ticket of the same run and period, as if it had been issued with that number.
pub fn renumbered(ticket: Str, number: Int) -> Text { "{ticket[..24]}{u64(number).hex(16)}" }

// Sends datagrams at 100 a millisecond, and doesn't wait for their replies.
pub fn flood(datagrams: [Text]) {
  :ok(socket) = Udp.connect("127.0.0.1", 8091) else panic("the server is listening")
  for burst in datagrams.chunks(100) {
    for datagram in burst { expect Udp.write(socket, datagram) is :sent }
    _ = tasks.sleep(1ms)
  }
}

// Sends `count` reports, of which `yeses` say yes to each question, and waits until they're saved.
pub fn send_crowd(version: Int, flip: Int, count: Size, yeses: [Int]) {
  issued = get_ticket()
  first = Random.below(1 << 60)
  flood(List.filled_by(count, i => {
    answers = yeses.map(total => if i < total { "y" } else { "n" }).join("")
    "report {renumbered(issued, first + i)} {version} {flip} {answers}"
  }))

  wait(1s)
}
