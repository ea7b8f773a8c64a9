// Seasons, against a plain list of reports for each.
import server/scenarios { power_loss, start }
import ./helpers { ask, send_crowd, usage_tables_of, with_survey }
import ./reports_model { Visit, tallies_of }

with scenarios

type SeasonName = first | spring | fall

// A crowd's visitors all send the same report.
table Crowd     | visitors: Size {
  one           | 1
  nearly_enough | 99
  enough        | 100
}

type SeasonStep =
  | send(is_bold: Bool, first: Bool, second: Bool, crowd: Crowd)
  | begin(SeasonName)
  | fill_and_begin(is_bold: Bool, first: Bool, second: Bool)
  | publish(version: u8)
  | crash

type SeasonSteps = List<SeasonStep> where it.size <= 10

// `tables` is what rangers read of it just after it ended.
data PlainSeason { name: Text, visits: List<Visit> = [], tables: Text? = none }

fn send_plainly(edit seasons: List<PlainSeason>, visit: Visit, count: Size) {
  yeses = visit.answers().map(is_yes => if is_yes { Int(count) } else { 0 })
  send_crowd(1, visit.flip(), count, yeses)
  seasons[seasons.size - 1].visits.grow_by(count, visit)
}

fn begin_plainly(edit seasons: List<PlainSeason>, name: Str) {
  open = seasons.size - 1
  reports = seasons[open].visits.size
  reply = ask("begin {name}")
  is_repeat = seasons[open].name == name
  is_free = seasons.all(season => season.name != name)
  expect (reply == "ok 0") == (is_repeat or (is_free and not (1 <= reports <= 99)))
  if reply != "ok 0" or is_repeat { return }

  if reports == 0 {
    seasons[open].name = name
  } else {
    seasons[open].tables = usage_tables_of(seasons[open].name)
    seasons.push(PlainSeason { name })
  }
}

test "each season has its own reports, and an ended one's tables stay as they were" (
  steps: SeasonSteps,
) {
  set_time_limit(120s)
  with_survey(() => {
    var seasons: List<PlainSeason> = [PlainSeason { name: "first" }]
    for step in steps {
      match step {
        :send(is_bold, first, second, crowd) => {
          send_plainly(edit seasons, Visit { is_bold, first, second }, crowd.visitors)
        }
        :begin(name) => begin_plainly(edit seasons, name.name)
        :fill_and_begin(is_bold, first, second) => {
          send_plainly(edit seasons, Visit { is_bold, first, second }, 100)
          begin_plainly(edit seasons, "s{seasons.size}")
        }
        :publish(version) => {
          expect ask("publish {Int(version) + 2} trail:rim page:p{version} trail:t{version}")
            == "ok 0"
        }
        :crash => {
          power_loss()
          start([])
        }
      }
    }

    var listed = "ok {seasons.size}"
    for season in seasons {
      status = if season.tables is none { "open" } else { "ended" }
      listed.add("\n{season.name} reports {season.visits.size} {status}")
      expect ask("tallies 1 {season.name}") == tallies_of(season.visits)
      if season.tables is some(tables) { expect usage_tables_of(season.name) == tables }
    }

    expect ask("seasons") == listed
    expect ask("tallies 1") == tallies_of(seasons.flat_map(season => season.visits))
  })
}
