// RANGER_TOKENS=NAME:TOKEN,... trail-survey --phones HOST:PORT --rangers HOST:PORT [--data DIR]
//
// Estimates which trails and guide pages are used, from answers that phones have randomized.

// Otherwise a visitor's address and answers would stay in freed memory, as would earlier tallies.
must wipe memory

import addr
import cli
import net
import serving
import system
import tasks
import server/config
import server/listener
import server/saved_state
import ./commands
import ./phones
import ./rangers
import ./state { database, erase_history, store_options }

// Reports are counted only by the collector, and nothing changes the store but it and a ranger's
// `commands.Edit`.
claim never uses state.State.count_all except [phones.collect]

claim never uses saved_state.Database.change except [phones.save, commands.save]

// Commands come only from a ranger's connection, which has to sign in first.
claim never uses commands.run except [rangers.handle_connection]

// A UDP socket that's on every address makes the runtime remember its senders, so none is opened.
claim before Udp.listen(host, _) { is_one_address(host) }

spec fn is_one_address(host: Str) -> Bool {
  address = addr.parse_spec(host) else return host == "localhost"
  address is not (:v4(0) | :v6(0, 0) | :v6(0, 0xffff_0000_0000))  // The last is ::ffff:0.0.0.0.
}

data Options is cli.Cli {
  phones: net.Address,   // the exact address where phones send reports, by UDP
  rangers: net.Address,  // where rangers connect, by TCP
  data: cli.File?,       // the folder that holds the tallies (data by default)
}

fn read_options() -> Options {
  // Options are refused for their phones' host only if it isn't one address.
  claim every cli.read<Options>(_, _, _, _, _) returned given {
    succeeds == is_one_address(given.phones.host)
  }

  options = cli.read<Options>("trail-survey") catch e {
    // The library's own message would suggest an empty host.
    fail if e.reason is :bad_address and e.name.unquoted() == "--phones" {
      inexact_phones()
    } else {
      e
    }
  }

  if not is_exact(options.phones.host) { fail inexact_phones() }
  options
}

// A host that can't be read is refused too, since the runtime takes even "0" for every address.
fn is_exact(host: Str) -> Bool {
  address = addr.parse(host) else return host == "localhost"
  address.unmapped().bytes().any(byte => byte != 0)
}

fn inexact_phones() -> cli.Error {
  cli.invalid(
    "trail-survey",
    "--phones needs an exact address, such as 192.0.2.1:7001, because on every address the server would remember senders' addresses",
  )
}

data SocketFailed {}

SocketFailed is Shown {
  fn text(self) -> LogLine { "the phones' socket failed" }
}

fn serve_rangers(address: net.Address, tokens: config.Tokens) {
  has_listened = listener.serve(
    address.host,
    address.port,
    rangers.options,
    port => Console.line("listening for rangers on {address.line_with_port(port)}"),
    connection => rangers.handle_connection(edit connection, tokens),
    rangers.send_goodbye,
  )
  if not has_listened { tasks.quit(1) }
}

// Returns once the rangers' listener has shut down, and the last batch of reports has been saved.
fn serve(options: Options, tokens: config.Tokens) {
  _ = erase_history()  // The last run may have been killed before it could.

  _serving = serving.begin()
  socket = net.listen_udp(options.phones.host, options.phones.port)
  Console.line("listening for phones on {options.phones}")
  tasks.cancel_when(
    () => {
      phones.collect(socket)
      if not tasks.is_canceled() { fail SocketFailed {} }
    },
    () => serve_rangers(options.rangers, tokens),
  )
}

fn main() {
  system.private_file_modes()
  options = read_options()
  tokens = config.tokens_from_env("RANGER_TOKENS")
  data: Path = options.data?.path() else "data"
  with saved_state.Store = database.open_in(data, store_options) {
    database.upkeep().run(() => serve(options, tokens))
  }
}
