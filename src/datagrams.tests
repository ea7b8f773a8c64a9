const ticket = Ticket { run: 0xfedc_ba98_7654_3210, period: 1, number: 2 }
const word = "fedcba9876543210000000010000000000000002"

expect hello_reply(ticket) == "ticket {word}\n"
expect report_reply(ticket, :counted) == "{word} counted\n"

expect parse("report {word} 3 25 yny\n")
  == :report(ticket, Report { version: 3, flip: 25, answers: [true, false, true] })

expect parse("report {word} 3 {each(0..10)} y") == :bad_report(ticket, :reliable)

expect parse("report {word} 3 {each("50", "100", "-25", "0.25")} y")
  == :bad_report(ticket, :invalid)

expect parse("report {word} {each("4294967296 25 y", "v3 25 y", "3 25 y?n")}")
  == :bad_report(ticket, :invalid)

expect parse(each("", "report", "report {word} 3 25", "report {word}00 3 25 y")) is none

expect parse(each("hello", "report {word} 3 25 y").pad_end(1_200)) is not none
expect parse(each("hello", "report {word} 3 25 y").pad_end(1_201)) is none

test "any report reads back" (sent: Ticket, report: Report) {
  answers = report.answers.map(is_yes => if is_yes { "y" } else { "n" }).join("")
  datagram = "report {ticket_text(sent)} {report.version} {report.flip} {answers}"
  is_request = not report.answers.is_empty() and datagram.size <= 1_200
  expect parse(datagram) == if is_request { :report(sent, report) } else { none }
}

test "no reply is longer than the shortest request that gets it" (sent: Ticket, verdict: Verdict) {
  size = hello_reply(sent).size
  expect parse("hello".pad_end(size)) == :hello
  expect parse("hello".pad_end(size - 1)) is none
  expect report_reply(sent, verdict).size <= "report {word} 1 1 y".size
}

test "two servers can't be set to answer each other" (sent: Ticket, verdict: Verdict) {
  expect parse(hello_reply(sent)) is none
  expect parse(report_reply(sent, verdict)) is none
}
