// Keeps a report from being counted twice, however often its datagram arrives, without storing
// anything about it.
//
// A phone asks for a ticket, and sends it with every copy of one report. What became of each used
// ticket is remembered in memory, for the period that issued it and the next. A ticket from an
// earlier period, or from before a restart, might have been used, so it's never accepted.

pub const period_length = 5m

// This many reports end a period early, so that a flood can't fill the memory.
pub const max_per_period = 1_000_000

// `run` is drawn at random when the server starts, and `number` for each ticket.
pub data Ticket { run: u64, period: u32, number: u64 }

// What became of a report. Any verdict but the first two means that it wasn't counted.
pub type Verdict =
  | counted
  | unsure       // It may or may not have been counted.
  | unsaved      // The store couldn't take it.
  | unpublished  // Its version isn't known, or has another number of questions and no reports yet.
  | mismatched   // Its version has another number of questions, and has reports.
  | reliable     // Its answers weren't flipped often enough to be deniable.
  | invalid

pub type Tickets {
  run: u64,
  period: u32 = 0,
  period_began: MonotonicTime,
  used_in_period: Size = 0,  // how many tickets have been used since then, of either period
  current: Map<u64, Verdict> = Map(),
  previous: Map<u64, Verdict> = Map(),
}
  // A used ticket never becomes usable again, and its verdict is only ever kept or forgotten.
  claim every method { @run == old @run and @period >= old @period }
  claim every method {
    every ticket: Ticket {
      if (ticket.run != @run or ticket.period <= old @period)
          and (old self).verdict(ticket) is some(was) {
        @verdict(ticket) == was or @verdict(ticket) == :unsure
      }
    }
  }

pub fn Tickets.new(run: u64, now: MonotonicTime) -> Tickets {
  claim result.run == run and result.used_in_period == 0
  claim every ticket: Ticket { ticket.run == run or result.verdict(ticket) == :unsure }

  Tickets { run, period_began: now }
}

pub fn Tickets.issue(self, number: u64) -> Ticket {
  // A new ticket is good, unless its number has already been used in this period.
  claim (@verdict(result) is none) == not @current.has(number)
  claim result.period == @period and result.number == number

  Ticket { run: @run, period: @period, number }
}

// Returns none if the ticket is still good for a report.
pub fn Tickets.verdict(self, ticket: Ticket) -> Verdict? {
  if ticket.run != @run { return :unsure }
  match Int(@period) - ticket.period {
    0 => @current.get(ticket.number)
    1 => @previous.get(ticket.number)
    else => :unsure
  }
}

// Whether the ticket is refused from now on. One from a period that's still to come isn't.
pub spec fn Tickets.is_spent(self, ticket: Ticket) -> Bool {
  @verdict(ticket) is not none and (ticket.run != @run or ticket.period <= @period)
}

pub fn Tickets.record(edit self, ticket: Ticket, verdict: Verdict) {
  require @verdict(ticket) is none

  claim @verdict(ticket) == verdict and ticket.period <= @period
  claim @used_in_period == old @used_in_period + 1 and @period_began == old @period_began
  claim every other: Ticket {
    other == ticket or @verdict(other) == (old self).verdict(other)
  }

  edit verdicts = if ticket.period == @period { @current } else { @previous }
  verdicts[ticket.number] = verdict
  @used_in_period += 1
}

// Whether the period that was open in `before` has ended, with less than five minutes gone.
pub spec fn Tickets.has_cut_short(self, before: Tickets) -> Bool {
  @period != before.period and @period_began - before.period_began < 5m
}

// Begins a new period if it's time to. Returns whether a flood has ended the last one early.
pub fn Tickets.advance(
  edit self,
  now: MonotonicTime,
  limit: Size = max_per_period,
) -> ignorable Bool {
  claim result == @has_cut_short(old self)

  // A ticket lasts through the next period, which is five minutes long unless it has a flood
  // of its own.
  claim every ticket: Ticket {
    ticket.period != old @period or @verdict(ticket) == (old self).verdict(ticket)
  }

  claim if now - old @period_began < 5m and old @used_in_period < limit {
    identical(self, old self)
  }

  claim @period_began == if @period == old @period { old @period_began } else { now }
  claim @used_in_period == if @period == old @period { old @used_in_period } else { 0 }

  is_early = now - @period_began < period_length
  if is_early and @used_in_period < limit { return false }
  @previous = replace(edit @current, Map())
  @period += 1
  @period_began = now
  @used_in_period = 0
  is_early
}
