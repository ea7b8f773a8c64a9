// RANGER_TOKENS=NAME:TOKEN,... trail-survey --rangers HOST:PORT [--data DIR]
//
// Estimates which trails and guide pages are used, from answers that phones have randomized.
import cli
import net
import system
import tasks
import server/config
import server/listener
import server/saved_state
import ./rangers
import ./state { database }

data Options is cli.Cli {
  rangers: net.Address,  // where rangers connect, by TCP
  data: cli.File?,       // the folder that holds the tallies (data by default)
}

fn serve_rangers(address: net.Address, tokens: config.Tokens) {
  has_listened = listener.serve(
    address.host,
    address.port,
    rangers.options,
    port => Console.line("listening for rangers on {address.line_with_port(port)}"),
    connection => rangers.handle_connection(edit connection, tokens),
    rangers.send_goodbye,
  )
  if not has_listened { tasks.quit(1) }
}

fn main() {
  system.private_file_modes()
  options = cli.read<Options>("trail-survey")
  tokens = config.tokens_from_env("RANGER_TOKENS")
  data: Path = options.data?.path() else "data"
  with saved_state.Store = database.open_in(data) {
    database.upkeep().run(() => serve_rangers(options.rangers, tokens))
  }
}
