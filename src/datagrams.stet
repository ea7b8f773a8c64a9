// What phones send, and what they're sent back. README.md describes both.
//
// A sender's address can be forged, so no reply is longer than its request, and anything that isn't
// a request gets none.
must only panic explicitly

import codec
import ./questionnaire
import ./state { Report }
import ./tally { Flip, min_flip }
import ./tickets { Ticket, Verdict }

const max_size = 1_200

const ticket_size = 40
const min_hello_size = "ticket \n".size + ticket_size

pub type Request = hello | report(Ticket, Report) | bad_report(Ticket, Verdict)

pub fn parse(datagram: [u8]) -> Request? {
  claim if result is some(:bad_report(_, verdict)) { verdict is :reliable | :invalid }

  if datagram.size > max_size { return none }
  match (try datagram.utf8()).words().list() {
    ["hello", ..] if datagram.size >= min_hello_size => :hello
    ["report", ticket_word, version, flip, answers] => {
      ticket = try parse_ticket(ticket_word)
      report = parse_report(version, flip, answers) catch verdict {
        return :bad_report(ticket, verdict)
      }

      :report(ticket, report)
    }
    else => none
  }
}

fn parse_ticket(word: [u8]) -> Ticket? {
  if word.size != ticket_size { return none }
  bytes = try codec.from_hex(word)
  Ticket { run: try bytes.be64(0), period: try bytes.be32(8), number: try bytes.be64(12) }
}

fn parse_report(version: Str, flip: Str, answers: Str) -> Report fails Verdict {
  percent = flip.parse_digits(10) else fail :invalid
  if percent < min_flip { fail :reliable }
  if not answers.bytes.all(answer => answer is 'y' | 'n') { fail :invalid }
  Report {
    version: questionnaire.parse_version(version) else fail :invalid,
    flip: Flip.of(percent) else fail :invalid,
    answers: answers.bytes.map(answer => answer == 'y'),
  }
}

fn ticket_text(ticket: Ticket) -> Text {
  codec.hex(concat([ticket.run.be_bytes(), ticket.period.be_bytes(), ticket.number.be_bytes()]))
}

pub fn hello_reply(ticket: Ticket) -> Text { "ticket {ticket_text(ticket)}\n" }

pub fn report_reply(ticket: Ticket, verdict: Verdict) -> Text {
  "{ticket_text(ticket)} {verdict.name}\n"
}
