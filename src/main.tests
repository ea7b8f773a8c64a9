// Which addresses the server will start with. The other tests of the whole server are in scenes/.
import server/scenarios
import ./scenes/helpers { ask, submit, token }

with scenarios

// Checks that the server refuses this `--phones`, before it listens or touches its data folder.
fn expect_no_start(phones: Str) {
  scenarios.run(main, autostart: false, settings: ["RANGER_TOKENS=ann:{token}"], () => {
    server = scenarios.start_command("--phones '{phones}' --rangers 127.0.0.1:8090")
    expect server.wait_for_exit(10s) == 2
    expect server.stdout() == ""
    expect server.stderr().contains("needs an exact address")
    expect server.stderr().contains("remember senders' addresses")
    expect scenarios.read_file_bytes("data/state.0") is none
  })
}

test "the server won't listen for phones on every address" {
  expect_no_start(each("0.0.0.0:8091", ":8091", "[::]:8091"))
}

// The runtime takes the first six for every address, and other programs take the rest so.
test "every address is refused however it's written" {
  host = each(
    "0",
    "[::0]",
    "[0:0:0:0:0:0:0:0]",
    "[::0.0.0.0]",
    "[::ffff:0.0.0.0]",
    "[::FFFF:0:0]",
    "::",
    "[::%1]",
    "0.0",
    "00.0.0.0",
    "0x0",
    "*",
  )
  expect_no_start("{host}:8091")
}

test "phones can be given an exact address, and rangers every address" {
  phones = each("127.0.0.1:8091", "localhost:8091")
  rangers = each("0.0.0.0:8090", ":8090")
  settings = ["RANGER_TOKENS=ann:{token}", "--phones", phones, "--rangers", rangers]
  scenarios.run(main, settings: settings, () => {
    expect ask("publish 1 trail:rim") == "ok 0"
    expect submit("1 25 y") == "counted"
  })
}
