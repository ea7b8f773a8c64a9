// The whole server, against a plain list of reports.
import server/scenarios { power_loss, set_disk_fault, start, wait }
import ./helpers { ask, get_ticket, send_report, with_survey }

with scenarios

pub data Visit { is_bold: Bool, first: Bool, second: Bool? }

type Step =
  | send(Visit)
  | send_to_full_disk(Visit)
  | repeat(u8)
  | publish(has_two: Bool)
  | idle
  | crash

type Steps = List<Step> where it.size <= 12

// `periods` counts those that have begun since its ticket's, and a crash counts as two.
data Sent { ticket: Text, visit: Visit, verdict: Text, periods: Int = 0 }

pub fn Visit.flip(self) -> Int {
  if @is_bold { 10 } else { 49 }
}

pub fn Visit.answers(self) -> List<Bool> {
  if @second is some(second) { [@first, second] } else { [@first] }
}

fn Visit.report(self) -> Text {
  "1 {@flip()} {@answers().map(is_yes => if is_yes { "y" } else { "n" }).join("")}"
}

// Returns what `tallies 1` should say, if these visits were counted.
pub fn tallies_of(visits: [Visit]) -> Text {
  var lines = List<Text>()
  for flip in [10, 49] {
    group = visits.filter(visit => visit.flip() == flip).map(visit => visit.answers())
    question_count = group.first()?.size else continue
    yeses = List.filled_by(question_count, i => "{group.count(answers => answers[i])}")
    lines.push("\nflip {flip} reports {group.size} yeses {yeses.join(" ")}")
  }

  "ok {lines.size}{lines.join("")}"
}

test "the tallies are always those of the confirmed reports" (steps: Steps) {
  set_time_limit(120s)
  with_survey(() => {
    var sent = List<Sent>(), counted = List<Visit>(), question_count = 2
    for step in steps {
      match step {
        :send(visit) | :send_to_full_disk(visit) => {
          fits = visit.answers().size == question_count
          is_full = fits and step is :send_to_full_disk(_)
          misfit = if counted.is_empty() { "unpublished" } else { "mismatched" }
          verdict = if is_full { "unsaved" } else if fits { "counted" } else { misfit }
          ticket = get_ticket()
          if is_full { set_disk_fault(:full) }
          expect send_report(ticket, visit.report()) == verdict
          if is_full { set_disk_fault(:ok) }
          if verdict == "counted" { counted.push(visit) }
          sent.push(Sent { ticket, visit, verdict })
        }
        :repeat(choice) => if not sent.is_empty() {
          earlier = sent[choice % sent.size]
          expect send_report(earlier.ticket, earlier.visit.report())
            == if earlier.periods < 2 { earlier.verdict } else { "unsure" }
        }
        :publish(has_two) => {
          wanted = if has_two { 2 } else { 1 }
          reply =
            ask(if has_two { "publish 1 trail:rim page:bears" } else { "publish 1 trail:rim" })
          expect (reply == "ok 0") == (counted.is_empty() or wanted == question_count)
          if reply == "ok 0" { question_count = wanted }
        }
        :idle => {
          wait(5m)
          _ = get_ticket()  // A period begins only when a datagram comes.
          for edit earlier in sent { earlier.periods += 1 }
        }
        :crash => {
          power_loss()
          start([])
          for edit earlier in sent { earlier.periods += 2 }
        }
      }

      expect ask("tallies 1") == tallies_of(counted)
    }
  })
}
