// Collects reports over UDP, and saves them in batches. The store is given nothing but the reports.
//
// A value is wiped only once it's dropped. So this code drops a datagram as soon as it's handled,
// and holds an address only while it waits for its reply or is the latest sender's. The runtime
// makes copies of its own, which the scrubber overwrites.
import error
import net
import tasks
import server/rules
import server/saved_state
import ./datagrams
import ./scrubber { Scrubber }
import ./state { Outcome, Report, State, database, erase_history }
import ./tickets { Ticket, Tickets, Verdict }

// A batch is saved after this long, or once it has had this many datagrams.
const gather_time = 200ms
const max_batch_size = 10_000

const save_timeout = 10s

// UDP gives a datagram's length in 16 bits, so none is longer than this.
const max_udp_size = 65_535

data Datagram { sender: net.Peer, bytes: List<u8> }
data Waiting { sender: net.Peer, report: Report }

// Each of `batch` is in a box, since a map's own memory is only wiped when the whole map is freed.
// `submitted` has the ticket of each report that has ever been passed to `save`.
type Collector {
  socket: read net.Socket,
  tickets: Tickets,
  batch: Map<Ticket, Box<Waiting>> = Map(),
  scrubber: Scrubber = Scrubber(),
  submitted: ProofOnly<List<Ticket>> = proof_only([]),
}
  // No ticket's report is counted twice.
  claim @submitted.all_distinct(ticket => ticket)
  claim every ticket in @submitted { @tickets.is_spent(ticket) }
  claim every ticket, _ in @batch { @tickets.verdict(ticket) is none }

// Serves phones until it's canceled, or the socket fails.
pub fn collect(socket: net.Socket) {
  // Nothing that can store is given a sender or a ticket, and our own logging isn't given a report.
  claim never uses saved_state.Store except [save, erase_history]
  claim never uses Log except [give_up, warn_of_flood, erase_history, saved_state.Database.change]
  claim never uses Stdout
  claim never uses files except [saved_state.Store]

  // Visitors' answers can't pile up on the disk. A batch is saved only once all that came before
  // it has been erased, whether that was in this run or an earlier one.
  claim before save(_) { is_history_erased() }

  claim never uses Tickets.advance except [Collector.handle_next]
  claim never uses save except [Collector.finish_batch]
  claim never uses datagrams.report_reply except [Collector.tell]
  claim before Tickets.new(run, _) { last random_u64 returned run and not Tickets.new called }

  var collector = Collector { socket, tickets: Tickets(random_u64(), Clock.monotonic()) }
  while collector.handle_next(begins_batch: true) {
    invariant collector.batch.is_empty()

    tasks.limit_waits(gather_time, () => {
      for _ in 1..max_batch_size {
        if not collector.handle_next(begins_batch: false) { return }
      }
    })

    // Saving may take seconds, so scrub before it and after. Keep both calls in this function.
    collector.scrubber.overwrite_addresses(socket)

    // A shutdown doesn't lose the reports that have arrived.
    tasks.uncanceled(save_timeout, () => collector.finish_batch())
    collector.scrubber.overwrite_addresses(socket)
  }
}

spec fn is_history_erased() -> Bool {
  saved_state.Database.erase_removed_data returned _ and after save(_) returned verdicts {
    not (verdicts.has(:counted) or verdicts.has(:unsure))
      or saved_state.Database.erase_removed_data returned _
  }
}

fn random_u64() -> u64 {
  claim any Random.bytes(_) returned bytes { bytes.be64(0) == result }

  Random.bytes(8).be64(0) else panic("there are eight bytes")
}

// Even a datagram that's too long is received, so that its sender takes the last one's place.
fn receive(socket: net.Socket) -> Datagram? {
  var bytes = List<u8>()
  :ok(_, sender) = Udp.receive(socket, edit bytes, max_udp_size) else return none
  Datagram { sender, bytes }
}

// A phone that gets no reply asks again, so one that can't be sent needs no handling.
fn Collector.reply(self, sender: net.Peer, text: Str) { _ = Udp.reply(@socket, sender, text) }

fn Collector.tell(self, sender: net.Peer, ticket: Ticket, verdict: Verdict) {
  // A phone is only ever told what's on record for its ticket.
  proved require @tickets.verdict(ticket) == verdict

  @reply(sender, datagrams.report_reply(ticket, verdict))
}

// Waits for a datagram and handles it. Returns false if none came.
fn Collector.handle_next(edit self, begins_batch: Bool) -> Bool {
  proved require @batch.is_empty() or not begins_batch

  claim result or identical(@batch, old @batch)

  // Whatever cuts tickets' lives short, the log gets one line about it, and otherwise none.
  claim Log.line.calls.size == if @tickets.has_cut_short(old @tickets) { 1 } else { 0 }

  datagram = receive(@socket) else return false
  @scrubber.note_sender(datagram.sender)

  // This comes between batches, so that no ticket expires while its report is waiting.
  if begins_batch and @tickets.advance(Clock.monotonic()) { warn_of_flood() }

  @handle(datagram)
  true
}

fn warn_of_flood() {
  Log.line("a flood of reports ended a ticket period early, so slow phones may be losing reports")
}

fn Collector.handle(edit self, datagram: Datagram) {
  // A report joins the batch just when its ticket is good, and no copy of it is there already.
  claim match datagrams.parse(datagram.bytes) {
    some(:report(ticket, report)) if (old self).is_unused(ticket) => @batch.get(ticket)
        == Box.of(Waiting { sender: datagram.sender, report })
      and every other: Ticket {
        other == ticket or @batch.get(other) == (old @batch).get(other)
      }
    else => identical(@batch, old @batch)
  }

  // Only saving a batch can confirm a report.
  claim every ticket: Ticket {
    (@tickets.verdict(ticket) == :counted) == ((old @tickets).verdict(ticket) == :counted)
  }

  claim before Collector.reply(_, receiver, _) { receiver == datagram.sender }

  sender = datagram.sender
  match datagrams.parse(datagram.bytes) else return {
    :hello => @reply(sender, datagrams.hello_reply(@tickets.issue(random_u64())))
    :report(ticket, _) | :bad_report(ticket, _) if @tickets.verdict(ticket) is some(verdict) =>
      @tell(sender, ticket, verdict)

    // The first copy's reply is on its way.
    :report(ticket, _) | :bad_report(ticket, _) if @batch.has(ticket) => {}
    :report(ticket, report) => @batch[ticket] = Box.of(Waiting { sender, report })
    :bad_report(ticket, verdict) => @settle(ticket, sender, verdict)
  }
}

spec fn Collector.is_unused(self, ticket: Ticket) -> Bool {
  @tickets.verdict(ticket) is none and not @batch.has(ticket)
}

fn Collector.settle(edit self, ticket: Ticket, sender: net.Peer, verdict: Verdict) {
  proved require @is_unused(ticket)

  @tickets.record(ticket, verdict)
  @tell(sender, ticket, verdict)
}

fn Collector.finish_batch(edit self) {
  spec waited = (old @batch).entry_list()
  claim @batch.is_empty() and @submitted == old @submitted + (old @batch).keys()
  claim save.calls.size <= 1
  claim before save(reports) { reports == waited.map(entry => entry.value.report) }

  // Each ticket gets the verdict of its own report, which is sent to its own phone.
  claim if save called {
    any save(_) returned verdicts {
      every i, entry in waited { @tickets.verdict(entry.key) == verdicts.get(i) }
    }
  } else {
    every entry in waited { @tickets.verdict(entry.key) == :unsaved }
  }

  claim before Collector.tell(_, receiver, ticket, verdict) {
    (old @batch).get(ticket)?.sender == receiver
      and (verdict != :counted or after save(_) returned _ { erase_history called })
  }

  // A batch is saved just when what came before it has been erased.
  claim waited.is_empty() or save called or erase_history returned false
  claim before save(_) {
    saved_state.Database.erase_removed_data returned _ and not save called
  }

  claim if succeeds { Collector.tell.calls.size == waited.size }

  if @batch.is_empty() { return }
  var batch = replace(edit @batch, Map())
  batch_tickets = batch.keys()

  // This has nothing to rewrite unless the last erasing failed, or a ranger has since published,
  // begun a season, or hidden or shown a question.
  verdicts = if erase_history() {
    save(batch.map((_, waiting) => waiting.report))
  } else {
    List.filled(batch.size, Verdict.unsaved)
  }

  if verdicts.any(verdict => verdict is :counted | :unsure) { _ = erase_history() }
  for i, ticket in batch_tickets {
    invariant every j in 0..i { @tickets.verdict(waited[j].key) == verdicts.get(j) }

    // Each phone is forgotten as it's told, since the others' replies may have to wait.
    waiting = batch.swap_remove(ticket) else panic("it was just listed")
    @settle(ticket, waiting.sender, verdicts[i])
  }

  @submitted = proof_only(@submitted + batch_tickets)
}

// Counts the reports in one change, and returns their verdicts once that's on disk.
fn save(reports: [Report]) -> List<Verdict> {
  claim result.size == reports.size
  claim saved_state.Database.change.calls.size <= 1

  // If the change was saved, each verdict is its own report's outcome.
  claim every saved_state.Database<State>.change<List<Outcome>>(_, _) returned outcomes {
    result.size == outcomes.size and every i, verdict in result { verdict.name == outcomes[i].name }
  }

  // Otherwise they're all the failure's.
  claim saved_state.Database.change returned _ or any give_up(_) returned given {
    every verdict in result { verdict == given }
  }

  outcomes = database.change(rules.no_caller(), (state, _) => {
    claim state.is_exactly_after(old state, reports)
    claim state.has_outcomes(old state, reports, result)

    state.count_all(reports)
  }) catch e {
    return List.filled(reports.size, give_up(e))
  }

  outcomes.map(outcome => match outcome {
    :counted => :counted
    :unpublished => :unpublished
    :mismatched => :mismatched
  })
}

// Logs why a batch wasn't saved, and returns the verdict for all of its reports.
fn give_up(failure: error.Error) -> Verdict {
  // A phone that's told `unsaved` sends its report again, so that mustn't have been counted.
  claim result is :unsaved | :unsure
  claim (result is :unsaved) == failure.had_no_effect()

  Log.line("can't save the tallies: {failure}")
  if failure.had_no_effect() { :unsaved } else { :unsure }
}
