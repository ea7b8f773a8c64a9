// Hiding, against a server that never hides anything.
import server/scenarios { power_loss, start }
import ./helpers { ask, rows_of, send_crowd, with_server }

with scenarios

// These are in the order that `hidden` lists them.
table Topic | word: Str {
  bears     | "page:bears"
  cave      | "trail:cave"
  falls     | "trail:falls"
  rim       | "trail:rim"
}

type HidingStep =
  | hide(Topic)
  | show(Topic)
  | send(yeses: [u8; 3])
  | publish(Topic)
  | end_season
  | crash

type HidingSteps = List<HidingStep> where it.size <= 10

// Version 1 asks about all but the cave, and version 2, which gets no reports, about `extra`.
data PlainHiding { hidden: Set<Topic> = Set(), extra: Topic? = none, ended: Int = 0 }

fn PlainHiding.take_step(edit self, step: HidingStep) {
  match step {
    :hide(topic) | :show(topic) => {
      verb = if step is :hide(_) { "hide" } else { "show" }
      is_known = topic != :cave or @extra == topic or @hidden.has(topic)
      expect (ask("{verb} {topic.word}") == "ok 0") == is_known
      if is_known and verb == "hide" { @hidden.add(topic) } else { @hidden.swap_remove(topic) }
    }
    :send(yeses) => send_crowd(1, 25, 20, yeses.map(count => Int(count) % 21))
    :publish(topic) => {
      expect ask("publish 2 {topic.word}") == "ok 0"
      @extra = topic
    }
    :end_season => {
      send_crowd(1, 10, 100, [80, 50, 20 + @ended])
      @ended += 1
      expect ask("begin s{@ended}") == "ok 0"
    }
    :crash => {
      power_loss()
      start([])
    }
  }

  words = Topic.all.filter(topic => @hidden.has(topic)).map(topic => "\n{topic.word}")
  expect ask("hidden") == "ok {words.size}{words.join("")}"
}

// `is_final` means that it's only of ended seasons.
data ReadTable { command: Text, is_final: Bool, rows: List<Text> }

fn ReadTable.new(command: Str, is_final: Bool) -> ReadTable {
  ReadTable { command, is_final, rows: rows_of(command) }
}

// Returns the cells that don't depend on the other rows, which begin with the name.
fn ReadTable.own_cells(self) -> List<Text> {
  columns = if @command.starts_with("usage") { [1, 2, 5][..] } else { [0, 1, 2, 3][..] }
  @rows.map(row => columns.map(column => Text(row.words().list()[column])).join(" "))
}

fn PlainHiding.read_tables(self) -> List<ReadTable> {
  var tables = List<ReadTable>()
  for kind in ["trails", "pages"] {
    tables.push(ReadTable("usage {kind}", is_final: false))
    for season in 0..=@ended {
      is_final = season < @ended
      tables.push(ReadTable("usage {kind} s{season}", is_final))
      if season > 0 {
        tables.push(ReadTable("compare {kind} s0 s{season}", is_final))
      }
    }
  }

  tables
}

fn after_steps(steps: [HidingStep], scenario: fn(PlainHiding)) {
  with_server(() => {
    expect ask("begin s0\npublish 1 trail:rim page:bears trail:falls") == "ok 0\nok 0"
    var model = PlainHiding {}
    for step in steps { model.take_step(step) }
    scenario(model)
  })
}

test "hiding only takes rows out, and once all are shown it's as if none had been hidden" (
  steps: HidingSteps,
) {
  set_time_limit(120s)
  var never_hidden = List<ReadTable>()
  after_steps(steps.filter(step => step is not (:hide(_) | :show(_))), model => {
    never_hidden = model.read_tables()
  })

  after_steps(steps, model => {
    for i, shown in model.read_tables() {
      whole = never_hidden[i]
      if shown.is_final {
        expect shown == whole
      } else {
        expect shown.own_cells() == whole.own_cells()
          .filter(row => { not model.hidden.any(topic => row.starts_with(topic.name)) })
      }
    }

    for topic in model.hidden { expect ask("show {topic.word}") == "ok 0" }
    expect model.read_tables() == never_hidden
  })
}
