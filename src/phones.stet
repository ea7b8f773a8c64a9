// Collects reports over UDP, and saves them in batches. A sender's address is held only until it
// has its reply, and the store is given nothing but the reports.
import net
import tasks
import server/rules
import server/saved_state
import ./datagrams
import ./state { Report, database, erase_history }
import ./tickets { Ticket, Tickets, Verdict }

// A batch is saved after this long, or once it has had this many datagrams.
const gather_time = 200ms
const max_batch_size = 10_000

const save_timeout = 10s

data Datagram { sender: net.Peer, bytes: List<u8> }
data Waiting { sender: net.Peer, report: Report }

type Collector { socket: read net.Socket, tickets: Tickets, batch: Map<Ticket, Waiting> = Map() }

// Serves phones until it's canceled, or the socket fails.
pub fn collect(socket: net.Socket) {
  // Only these two can store or log anything, and neither is given a sender or a ticket.
  claim never uses saved_state.Store except [save, erase_history]
  claim never uses Log except [save, erase_history]
  claim never uses Stdout
  claim never uses files except [saved_state.Store]

  var collector = Collector { socket, tickets: Tickets(random_u64(), Clock.monotonic()) }
  while receive(socket) is some(first) {
    // This comes between batches, so that no ticket expires while its report is waiting.
    collector.tickets.advance(Clock.monotonic())

    collector.handle(first)
    tasks.limit_waits(gather_time, () => {
      for _ in 1..max_batch_size { collector.handle(receive(socket) else return) }
    })

    // A shutdown doesn't lose the reports that have arrived.
    tasks.uncanceled(save_timeout, () => collector.finish_batch())
  }
}

fn random_u64() -> u64 { Random.bytes(8).be64(0) else panic("there are eight bytes") }

fn receive(socket: net.Socket) -> Datagram? {
  var bytes = List<u8>()
  :ok(_, sender) = Udp.receive(socket, edit bytes, datagrams.max_size) else return none
  Datagram { sender, bytes }
}

// A phone that gets no reply asks again, so one that can't be sent needs no handling.
fn Collector.reply(self, sender: net.Peer, text: Str) { _ = Udp.reply(@socket, sender, text) }

fn Collector.handle(edit self, datagram: Datagram) {
  sender = datagram.sender
  match datagrams.parse(datagram.bytes) else return {
    :hello => @reply(sender, datagrams.hello_reply(@tickets.issue(random_u64())))
    :report(ticket, _) | :bad_report(ticket, _) if @tickets.verdict(ticket) is some(verdict) =>
      @reply(sender, datagrams.report_reply(ticket, verdict))

    // The first copy's reply is on its way.
    :report(ticket, _) | :bad_report(ticket, _) if @batch.has(ticket) => {}
    :report(ticket, report) => @batch[ticket] = Waiting { sender, report }
    :bad_report(ticket, verdict) => @settle(ticket, sender, verdict)
  }
}

fn Collector.settle(edit self, ticket: Ticket, sender: net.Peer, verdict: Verdict) {
  @tickets.record(ticket, verdict)
  @reply(sender, datagrams.report_reply(ticket, verdict))
}

fn Collector.finish_batch(edit self) {
  if @batch.is_empty() { return }
  batch = replace(edit @batch, Map())
  verdicts = save(batch.map((_, waiting) => waiting.report))
  if verdicts.any(verdict => verdict is :counted | :unsure) { erase_history() }
  for i, entry in batch.entry_list() { @settle(entry.key, entry.value.sender, verdicts[i]) }
}

// Counts the reports in one change, and returns their verdicts once that's on disk.
fn save(reports: [Report]) -> List<Verdict> {
  outcomes = database.change(rules.no_caller(), (state, _) => state.count_all(reports)) catch e {
    Log.line("can't save the tallies: {e}")
    return List.filled(reports.size, if e.had_no_effect() { :unsaved } else { :unsure })
  }

  outcomes.map(outcome => match outcome {
    :counted => :counted
    :unpublished => :unpublished
    :mismatched => :mismatched
  })
}
