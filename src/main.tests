// These tests run the real main on a simulated network, disk and clock.
import server/scenarios { power_loss, set_disk_fault, start, wait }
import ./scenes/helpers {
  ask, get_ticket, rows_of, send_crowd, send_report, submit, token, usage_tables_of, with_server,
  with_survey,
}

with scenarios

// ## Starting

// Checks that the server refuses this `--phones`, before it listens or touches its data folder.
fn expect_no_start(phones: Str) {
  scenarios.run(main, autostart: false, settings: ["RANGER_TOKENS=ann:{token}"], () => {
    server = scenarios.start_command("--phones '{phones}' --rangers 127.0.0.1:8090")
    expect server.wait_for_exit(10s) == 2
    expect server.stdout() == ""
    expect server.stderr().contains("needs an exact address")
    expect server.stderr().contains("remember senders' addresses")
    expect scenarios.read_file_bytes("data/state.0") is none
  })
}

test "the server won't listen for phones on every address" {
  expect_no_start(each("0.0.0.0:8091", ":8091", "[::]:8091"))
}

// The runtime takes the first six for every address, and other programs take the rest so.
test "every address is refused however it's written" {
  host = each(
    "0",
    "[::0]",
    "[0:0:0:0:0:0:0:0]",
    "[::0.0.0.0]",
    "[::ffff:0.0.0.0]",
    "[::FFFF:0:0]",
    "::",
    "[::%1]",
    "0.0",
    "00.0.0.0",
    "0x0",
    "*",
  )
  expect_no_start("{host}:8091")
}

test "phones can be given an exact address, and rangers every address" {
  phones = each("127.0.0.1:8091", "localhost:8091")
  rangers = each("0.0.0.0:8090", ":8090")
  settings = ["RANGER_TOKENS=ann:{token}", "--phones", phones, "--rangers", rangers]
  scenarios.run(main, settings: settings, () => {
    expect ask("publish 1 trail:rim") == "ok 0"
    expect submit("1 25 y") == "counted"
  })
}

// ## The whole server, against a plain list of reports

data Visit { is_bold: Bool, first: Bool, second: Bool? }

type Step =
  | send(Visit)
  | send_to_full_disk(Visit)
  | repeat(u8)
  | publish(has_two: Bool)
  | idle
  | crash

type Steps = List<Step> where it.size <= 12

// `periods` counts those that have begun since its ticket's, and a crash counts as two.
data Sent { ticket: Text, visit: Visit, verdict: Text, periods: Int = 0 }

fn Visit.flip(self) -> Int {
  if @is_bold { 10 } else { 49 }
}

fn Visit.answers(self) -> List<Bool> {
  if @second is some(second) { [@first, second] } else { [@first] }
}

fn Visit.report(self) -> Text {
  "1 {@flip()} {@answers().map(is_yes => if is_yes { "y" } else { "n" }).join("")}"
}

// Returns what `tallies 1` should say, if these visits were counted.
fn tallies_of(visits: [Visit]) -> Text {
  var lines = List<Text>()
  for flip in [10, 49] {
    group = visits.filter(visit => visit.flip() == flip).map(visit => visit.answers())
    question_count = group.first()?.size else continue
    yeses = List.filled_by(question_count, i => "{group.count(answers => answers[i])}")
    lines.push("\nflip {flip} reports {group.size} yeses {yeses.join(" ")}")
  }

  "ok {lines.size}{lines.join("")}"
}

test "the tallies are always those of the confirmed reports" (steps: Steps) {
  set_time_limit(120s)
  with_survey(() => {
    var sent = List<Sent>(), counted = List<Visit>(), question_count = 2
    for step in steps {
      match step {
        :send(visit) | :send_to_full_disk(visit) => {
          fits = visit.answers().size == question_count
          is_full = fits and step is :send_to_full_disk(_)
          misfit = if counted.is_empty() { "unpublished" } else { "mismatched" }
          verdict = if is_full { "unsaved" } else if fits { "counted" } else { misfit }
          ticket = get_ticket()
          if is_full { set_disk_fault(:full) }
          expect send_report(ticket, visit.report()) == verdict
          if is_full { set_disk_fault(:ok) }
          if verdict == "counted" { counted.push(visit) }
          sent.push(Sent { ticket, visit, verdict })
        }
        :repeat(choice) => if not sent.is_empty() {
          earlier = sent[choice % sent.size]
          expect send_report(earlier.ticket, earlier.visit.report())
            == if earlier.periods < 2 { earlier.verdict } else { "unsure" }
        }
        :publish(has_two) => {
          wanted = if has_two { 2 } else { 1 }
          reply =
            ask(if has_two { "publish 1 trail:rim page:bears" } else { "publish 1 trail:rim" })
          expect (reply == "ok 0") == (counted.is_empty() or wanted == question_count)
          if reply == "ok 0" { question_count = wanted }
        }
        :idle => {
          wait(5m)
          _ = get_ticket()  // A period begins only when a datagram comes.
          for edit earlier in sent { earlier.periods += 1 }
        }
        :crash => {
          power_loss()
          start([])
          for edit earlier in sent { earlier.periods += 2 }
        }
      }

      expect ask("tallies 1") == tallies_of(counted)
    }
  })
}

// ## Seasons, against a plain list of reports for each

type SeasonName = first | spring | fall

// A crowd's visitors all send the same report.
table Crowd     | visitors: Size {
  one           | 1
  nearly_enough | 99
  enough        | 100
}

type SeasonStep =
  | send(is_bold: Bool, first: Bool, second: Bool, crowd: Crowd)
  | begin(SeasonName)
  | fill_and_begin(is_bold: Bool, first: Bool, second: Bool)
  | publish(version: u8)
  | crash

type SeasonSteps = List<SeasonStep> where it.size <= 10

// `tables` is what rangers read of it just after it ended.
data PlainSeason { name: Text, visits: List<Visit> = [], tables: Text? = none }

fn send_plainly(edit seasons: List<PlainSeason>, visit: Visit, count: Size) {
  yeses = visit.answers().map(is_yes => if is_yes { Int(count) } else { 0 })
  send_crowd(1, visit.flip(), count, yeses)
  seasons[seasons.size - 1].visits.grow_by(count, visit)
}

fn begin_plainly(edit seasons: List<PlainSeason>, name: Str) {
  open = seasons.size - 1
  reports = seasons[open].visits.size
  reply = ask("begin {name}")
  is_repeat = seasons[open].name == name
  is_free = seasons.all(season => season.name != name)
  expect (reply == "ok 0") == (is_repeat or (is_free and not (1 <= reports <= 99)))
  if reply != "ok 0" or is_repeat { return }

  if reports == 0 {
    seasons[open].name = name
  } else {
    seasons[open].tables = usage_tables_of(seasons[open].name)
    seasons.push(PlainSeason { name })
  }
}

test "each season has its own reports, and an ended one's tables stay as they were" (
  steps: SeasonSteps,
) {
  set_time_limit(120s)
  with_survey(() => {
    var seasons: List<PlainSeason> = [PlainSeason { name: "first" }]
    for step in steps {
      match step {
        :send(is_bold, first, second, crowd) => {
          send_plainly(edit seasons, Visit { is_bold, first, second }, crowd.visitors)
        }
        :begin(name) => begin_plainly(edit seasons, name.name)
        :fill_and_begin(is_bold, first, second) => {
          send_plainly(edit seasons, Visit { is_bold, first, second }, 100)
          begin_plainly(edit seasons, "s{seasons.size}")
        }
        :publish(version) => {
          expect ask("publish {Int(version) + 2} trail:rim page:p{version} trail:t{version}")
            == "ok 0"
        }
        :crash => {
          power_loss()
          start([])
        }
      }
    }

    var listed = "ok {seasons.size}"
    for season in seasons {
      status = if season.tables is none { "open" } else { "ended" }
      listed.add("\n{season.name} reports {season.visits.size} {status}")
      expect ask("tallies 1 {season.name}") == tallies_of(season.visits)
      if season.tables is some(tables) { expect usage_tables_of(season.name) == tables }
    }

    expect ask("seasons") == listed
    expect ask("tallies 1") == tallies_of(seasons.flat_map(season => season.visits))
  })
}

// ## Hiding, against a server that never hides anything

// These are in the order that `hidden` lists them.
table Topic | word: Str {
  bears     | "page:bears"
  cave      | "trail:cave"
  falls     | "trail:falls"
  rim       | "trail:rim"
}

type HidingStep =
  | hide(Topic)
  | show(Topic)
  | send(yeses: [u8; 3])
  | publish(Topic)
  | end_season
  | crash

type HidingSteps = List<HidingStep> where it.size <= 10

// Version 1 asks about all but the cave, and version 2, which gets no reports, about `extra`.
data PlainHiding { hidden: Set<Topic> = Set(), extra: Topic? = none, ended: Int = 0 }

fn PlainHiding.take_step(edit self, step: HidingStep) {
  match step {
    :hide(topic) | :show(topic) => {
      verb = if step is :hide(_) { "hide" } else { "show" }
      is_known = topic != :cave or @extra == topic or @hidden.has(topic)
      expect (ask("{verb} {topic.word}") == "ok 0") == is_known
      if is_known and verb == "hide" { @hidden.add(topic) } else { @hidden.swap_remove(topic) }
    }
    :send(yeses) => send_crowd(1, 25, 20, yeses.map(count => Int(count) % 21))
    :publish(topic) => {
      expect ask("publish 2 {topic.word}") == "ok 0"
      @extra = topic
    }
    :end_season => {
      send_crowd(1, 10, 100, [80, 50, 20 + @ended])
      @ended += 1
      expect ask("begin s{@ended}") == "ok 0"
    }
    :crash => {
      power_loss()
      start([])
    }
  }

  words = Topic.all.filter(topic => @hidden.has(topic)).map(topic => "\n{topic.word}")
  expect ask("hidden") == "ok {words.size}{words.join("")}"
}

// `is_final` means that it's only of ended seasons.
data ReadTable { command: Text, is_final: Bool, rows: List<Text> }

fn ReadTable.new(command: Str, is_final: Bool) -> ReadTable {
  ReadTable { command, is_final, rows: rows_of(command) }
}

// Returns the cells that don't depend on the other rows, which begin with the name.
fn ReadTable.own_cells(self) -> List<Text> {
  columns = if @command.starts_with("usage") { [1, 2, 5][..] } else { [0, 1, 2, 3][..] }
  @rows.map(row => columns.map(column => Text(row.words().list()[column])).join(" "))
}

fn PlainHiding.read_tables(self) -> List<ReadTable> {
  var tables = List<ReadTable>()
  for kind in ["trails", "pages"] {
    tables.push(ReadTable("usage {kind}", is_final: false))
    for season in 0..=@ended {
      is_final = season < @ended
      tables.push(ReadTable("usage {kind} s{season}", is_final))
      if season > 0 {
        tables.push(ReadTable("compare {kind} s0 s{season}", is_final))
      }
    }
  }

  tables
}

fn after_steps(steps: [HidingStep], scenario: fn(PlainHiding)) {
  with_server(() => {
    expect ask("begin s0\npublish 1 trail:rim page:bears trail:falls") == "ok 0\nok 0"
    var model = PlainHiding {}
    for step in steps { model.take_step(step) }
    scenario(model)
  })
}

test "hiding only takes rows out, and once all are shown it's as if none had been hidden" (
  steps: HidingSteps,
) {
  set_time_limit(120s)
  var never_hidden = List<ReadTable>()
  after_steps(steps.filter(step => step is not (:hide(_) | :show(_))), model => {
    never_hidden = model.read_tables()
  })

  after_steps(steps, model => {
    for i, shown in model.read_tables() {
      whole = never_hidden[i]
      if shown.is_final {
        expect shown == whole
      } else {
        expect shown.own_cells() == whole.own_cells()
          .filter(row => { not model.hidden.any(topic => row.starts_with(topic.name)) })
      }
    }

    for topic in model.hidden { expect ask("show {topic.word}") == "ok 0" }
    expect model.read_tables() == never_hidden
  })
}
