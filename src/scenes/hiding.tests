// Hiding a question from the tables, and showing it again.
import tasks
import server/scenarios { kill, power_loss, set_disk_fault, start, wait }
import ./helpers {
  ask, converse, get_ticket, rows_of, send_crowd, send_report, submit, token, usage_tables_of,
  with_server, with_survey,
}

with scenarios

test "hidden questions are listed pages first and then by name, and survive a power failure" {
  with_server(() => {
    expect ask("hidden") == "ok 0"
    words = ["trail:rim-2", "page:wolves", "trail:rim", "trail:cave", "page:rim", "trail:10"]
    expect ask("publish 1 {words.join(" ")}") == "ok 0"
    for word in words[..] + words { expect ask("hide {word}") == "ok 0" }
    expect ask("show trail:cave\nshow trail:cave") == "ok 0\nok 0"

    power_loss()
    start([])
    expect ask("hidden") == "ok 5\npage:rim\npage:wolves\ntrail:10\ntrail:rim\ntrail:rim-2"
  })
}

test "a question that can't be hidden or shown is refused with the reason, and nothing changes" {
  with_survey(() => {
    expect ask("hide page:bears") == "ok 0"
    verb = each("hide", "show")
    badly_written = "a question is trail:NAME or page:NAME, with 1 to 64 of a-z, 0-9 and -"
    for (command, reason) in [
      ("{verb} trail:ri", "no version asks that question"),
      ("{verb} page:rim", "no version asks that question"),
      ("{verb} rim", badly_written),
      ("{verb} trail:Rim", badly_written),
      (verb, "write {verb} QUESTION"),
      ("{verb} trail:rim page:bears", "write {verb} QUESTION"),
      ("hidden trails", "write hidden by itself"),
    ] {
      expect ask("{command}\nhidden") == "error {reason}\nok 1\npage:bears"
    }
  })
}

test "hiding or showing that can't be saved isn't confirmed" {
  with_survey(() => {
    expect ask("hide page:bears") == "ok 0"
    set_disk_fault(:full)
    expect ask("hide trail:rim") == "error it may not have been saved, so hide it again"
    expect ask("show page:bears") == "error it may not have been saved, so show it again"
    expect ask("hidden") == "ok 1\npage:bears"
  })
}

// Starts the server with four trails and a page, of which the mill has closed.
fn with_closed_mill(scenario: fn()) {
  with_server(() => {
    expect ask("hidden") == "ok 0"
    expect ask("publish 1 trail:rim trail:mill trail:falls trail:lake page:bears") == "ok 0"
    send_crowd(1, 10, 3_000, [1_740, 1_140, 1_020, 900, 1_500])
    rows = rows_of("usage trails")
    expect rows.size == 4 and rows[2] == "3 falls 30.0% 26.3% 33.7% 3000 2,4"
    expect ask("hide trail:mill\nhide trail:mill") == "ok 0\nok 0"
    scenario()
  })
}

test "a hidden trail has no row, and the places and ranges come from the rows that are left" {
  with_closed_mill(() => {
    expect rows_of(each("usage trails", "usage trails first")) == [
      "1 rim 60.0% 56.4% 63.6% 3000 none",
      "2 falls 30.0% 26.4% 33.6% 3000 3",
      "3 lake 25.0% 21.4% 28.6% 3000 2",
    ]
  })
}

test "a table with every question hidden has only its headings" {
  with_closed_mill(() => {
    expect ask("hide page:bears") == "ok 0"
    expect ask("usage pages")
      == "ok 1\nplace  page  used by  low  high  reports  too close to call with"

    expect ask("begin next") == "ok 0"
    expect ask("compare pages first next") == "ok 1\npage  before  after  change  low  high  call"
  })
}

test "a slip in hiding or showing is refused, and leaves what's hidden as it was" {
  with_closed_mill(() => {
    expect ask("hide page:bears") == "ok 0"
    for command in [
      "hide trail:mil",
      "show trail:mil",
      "hide page:rim",
      "hide rim",
      "hide",
      "hide trail:rim trail:lake",
      "hidden trails",
    ] {
      replies = ask("{command}\nshow trail:rim").lines()
      expect replies[0].starts_with("error ") and replies[1..] == ["ok 0"]
    }

    expect ask("hidden") == "ok 2\npage:bears\ntrail:mill"
  })
}

test "a trail and a page with the same name are hidden separately" {
  with_server(() => {
    expect ask("publish 1 trail:rim page:rim\nhide page:rim") == "ok 0\nok 0"
    expect rows_of("usage trails") == ["- rim - - - 0 -"] and rows_of("usage pages").is_empty()
  })
}

test "answers about a hidden question are counted, and are all there when it's shown" {
  with_closed_mill(() => {
    expect ask("hide page:bears") == "ok 0"
    send_crowd(1, 10, 999, [580, 100, 340, 300, 500])
    expect submit("1 10 nnnnn") == "counted"

    kill()
    start([])
    expect ask("hidden") == "ok 2\npage:bears\ntrail:mill"
    expect ask("versions") == "ok 1\n1 trail:rim trail:mill trail:falls trail:lake page:bears"
    expect ask("tallies 1") == "ok 1\nflip 10 reports 4000 yeses 2320 1240 1360 1200 2000"
    expect rows_of("usage trails") == [
      "1 rim 60.0% 56.9% 63.1% 4000 none",
      "2 falls 30.0% 26.9% 33.1% 4000 3",
      "3 lake 25.0% 21.9% 28.1% 4000 2",
    ]

    expect ask("show trail:mill\nshow page:bears\nhidden") == "ok 0\nok 0\nok 0"
    expect rows_of("usage trails") == [
      "1 rim 60.0% 56.8% 63.2% 4000 none",
      "2 falls 30.0% 26.8% 33.2% 4000 3-4",
      "3 mill 26.3% 23.1% 29.4% 4000 2,4",
      "4 lake 25.0% 21.8% 28.2% 4000 2-3",
    ]
    expect rows_of("usage pages") == ["1 bears 50.0% 47.3% 52.7% 4000 none"]
  })
}

// Goes on from `with_closed_mill` to a summer with a cave, in which nothing is hidden.
fn with_cave(scenario: fn()) {
  with_closed_mill(() => {
    send_crowd(1, 10, 1_000, [580, 100, 340, 300, 500])
    expect ask("show trail:mill\nbegin summer\npublish 2 trail:rim trail:cave")
      == "ok 0\nok 0\nok 0"
    send_crowd(2, 10, 2_000, [840, 520])
    scenario()
  })
}

const summer_without_cave: List<Text> = [
  "1 rim 40.0% 35.5% 44.5% 2000 none",
  "- falls - - - 0 -",
  "- lake - - - 0 -",
  "- mill - - - 0 -",
]

test "a hidden question has no row in a comparison with the open season" {
  with_cave(() => {
    all = rows_of("compare trails first summer")
    expect all.size == 5 and all[0] == "cave - 20.0% - - - unknown"
    expect all[4] == "rim 60.0% 40.0% -20.0 -25.6 -14.4 down"

    expect ask("hide trail:cave") == "ok 0"
    expect rows_of("compare trails first summer")
      == all[1..4] + ["rim 60.0% 40.0% -20.0 -25.5 -14.5 down"]
    expect rows_of("usage trails summer") == summer_without_cave

    // The ended season's own table still has the mill.
    expect ask("hide trail:mill") == "ok 0"
    compared = rows_of(each("compare trails first summer", "compare trails summer first"))
    expect compared.map(row => Text(row.cut(' ').0)) == ["falls", "lake", "rim"]
  })
}

test "a question stays hidden whatever is published, and can be shown once no version asks it" {
  with_cave(() => {
    for command in [
      "hide trail:cave",
      "publish 3 trail:cave trail:pond",
      "hide trail:pond",
      "publish 3 trail:cave",
    ] {
      expect ask(command) == "ok 0"
    }

    if each(false, true) {
      expect ask("publish 4 trail:pond\npublish 4 trail:rim") == "ok 0\nok 0"
    }

    expect rows_of("usage trails summer") == summer_without_cave
    expect ask("hidden") == "ok 2\ntrail:cave\ntrail:pond"
    expect ask("show trail:pond\nhidden") == "ok 0\nok 1\ntrail:cave"
  })
}

test "a hidden trail is back in its season's table once that ends, and stays out of the whole" {
  with_server(() => {
    expect ask("publish 1 trail:rim trail:mill") == "ok 0"
    send_crowd(1, 10, 3_000, [1_740, 1_140])
    expect ask("hide trail:mill") == "ok 0"
    expect rows_of("usage trails first") == ["1 rim 60.0% 56.9% 63.1% 3000 none"]

    expect ask("begin summer") == "ok 0"
    expect rows_of("usage trails first")
      == ["1 rim 60.0% 56.6% 63.4% 3000 none", "2 mill 35.0% 31.6% 38.4% 3000 none"]
    expect rows_of("usage trails") == ["1 rim 60.0% 56.9% 63.1% 3000 none"]
    expect ask("hidden") == "ok 1\ntrail:mill"
  })
}

test "hiding and showing never change a table that's only of ended seasons" {
  with_cave(() => {
    first = usage_tables_of("first")
    expect ask("hide trail:cave\nbegin autumn") == "ok 0\nok 0"
    expect rows_of("usage trails summer")
      == ["1 rim 40.0% 35.8% 44.2% 2000 none", "2 cave 20.0% 15.8% 24.2% 2000 none"]
    expect rows_of("compare trails first summer").size == 5

    reading = "usage trails summer\ncompare trails first summer\ncompare pages summer first"
    before = ask(reading)
    for command in ["hide trail:mill", "hide page:bears", "hide trail:rim", "show trail:cave"] {
      expect ask(command) == "ok 0"
      expect usage_tables_of("first") == first and ask(reading) == before
    }
  })
}

test "rangers who hide and show at once, as a report is counted, each get what they asked for" {
  with_survey(() => {
    expect ask("publish 2 trail:cave trail:lake\nhide trail:lake") == "ok 0\nok 0"
    ticket = get_ticket()
    wait(1s)
    commands = ["hide trail:rim", "hide trail:rim", "hide trail:cave", "show trail:lake"]
    (verdict, replies) = simulate(
      only: [],
      () => tasks.all(
        () => send_report(ticket, "1 25 yn"),
        () => {
          _ = tasks.sleep(200ms)  // The batch is saved now.
          tasks.map(commands, command => ask(command))
        },
      ),
    )

    expect verdict == "counted" and replies.all(reply => reply == "ok 0")
    expect ask("hidden") == "ok 2\ntrail:cave\ntrail:rim"
    expect ask("tallies 1") == "ok 1\nflip 25 reports 1 yeses 1 0"
  })
}

test "whatever fails, hiding or showing that was confirmed stays, and no answer is lost" {
  with_survey(() => {
    expect submit("1 25 yn") == "counted"
    is_hiding = each(true, false)
    if not is_hiding { expect ask("hide trail:rim") == "ok 0" }

    // A ranger who isn't sure that it was saved asks again.
    command = if is_hiding { "hide trail:rim" } else { "show trail:rim" }
    replies = simulate(() => converse("login {token}\n{command}\n{command}"))

    power_loss()
    start([])
    listed = ask("hidden")
    expect listed == "ok 1\ntrail:rim" or listed == "ok 0"
    is_confirmed = replies.lines().count(line => line == "ok 0") > 1  // The first is for the login.
    if is_confirmed { expect (listed != "ok 0") == is_hiding }
    expect ask("tallies 1") == "ok 1\nflip 25 reports 1 yeses 1 0"
  })
}
