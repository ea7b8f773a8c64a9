test "a ticket's verdict is remembered through the next period, and then it's unsure" {
  start = Clock.monotonic()
  var tickets = Tickets(7, start)
  used = tickets.issue(1)
  late = tickets.issue(2)
  unused = tickets.issue(3)
  tickets.record(used, :counted)

  tickets.advance(start + 5m)
  tickets.advance(start + 10m - 1ms)
  expect tickets.verdict(used) == :counted
  expect tickets.verdict(tickets.issue(1)) is none
  tickets.record(late, :mismatched)
  expect tickets.verdict(late) == :mismatched
  expect tickets.verdict(unused) is none

  tickets.advance(start + 10m)
  expect tickets.verdict(each(used, late, unused)) == :unsure
}

test "a ticket from another run, or from a period that hasn't begun, isn't accepted" {
  tickets = Tickets(7, Clock.monotonic())
  expect tickets.verdict(Ticket { run: 8, period: 0, number: 1 }) == :unsure
  expect tickets.verdict(Ticket { run: 7, period: 1, number: 1 }) == :unsure
}

test "a flood shortens the periods, and new tickets still work" {
  now = Clock.monotonic()
  var tickets = Tickets(7, now)
  for number in 0..100 {
    tickets.advance(now, limit: 5)
    tickets.record(tickets.issue(u64(number)), :counted)
    expect tickets.current.size + tickets.previous.size <= 11
  }
}

test "a ticket that's issued at the end of a flood is still good once the flood has stopped" {
  now = Clock.monotonic()
  var tickets = Tickets(7, now)
  for number in 0..10 { tickets.record(tickets.issue(u64(number)), :invalid) }

  honest = tickets.issue(99)
  tickets.advance(now + 200ms, limit: 10)
  tickets.advance(now + 400ms, limit: 10)
  expect tickets.verdict(honest) is none
}

test "a flood is reported once, and only if its period ends early" {
  start = Clock.monotonic()
  var tickets = Tickets(7, start)
  for number in 0..10 { tickets.record(tickets.issue(u64(number)), :invalid) }

  (elapsed, is_early) = each((0s, true), (5m - 1ms, true), (5m, false))
  expect not tickets.advance(start, limit: 11)
  expect tickets.advance(start + elapsed, limit: 10) == is_early
  expect not tickets.advance(start + elapsed, limit: 10)
}

// Anyone who has seen a ticket can make up others, for its period or the one before.
type Step = use_new | use_earlier | pass_minutes(Minutes) | issue
type Minutes = Int where 0 <= it <= 6

data Held { ticket: Ticket, issued_at: MonotonicTime, used_before: Int }

test "a ticket lasts for five minutes or a flood's worth of reports, and few are remembered" (
  steps: List<Step>,
) {
  limit = 3
  var now = Clock.monotonic(), tickets = Tickets(7, now), held = List<Held>(), used = 0
  for number, step in steps {
    tickets.advance(now, limit)
    for phone in held {
      if now - phone.issued_at < 5m and used - phone.used_before < limit {
        expect tickets.verdict(phone.ticket) is none
      }
    }

    ticket = tickets.issue(u64(number))
    match step {
      :pass_minutes(minutes) => now += 1m * minutes
      :issue => held.push(Held { ticket, issued_at: now, used_before: used })
      :use_new | :use_earlier => {
        period = if step is :use_earlier and ticket.period > 0 {
          ticket.period - 1
        } else {
          ticket.period
        }

        tickets.record(Ticket { ..ticket, period }, :invalid)
        used += 1
      }
    }

    expect tickets.current.size + tickets.previous.size <= 2 * limit
  }
}
