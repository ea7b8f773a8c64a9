// Beginning seasons, reading each by itself, and comparing two.
import tasks
import server/scenarios { kill, power_loss, set_disk_fault, start, wait }
import ./helpers {
  ask, expect_refusal, get_ticket, rows_of, send_crowd, send_report, submit, with_server,
  with_survey,
}

with scenarios

// Starts the server with a spring that has ended, and a summer that has no reports.
fn with_spring(scenario: fn()) {
  with_server(() => {
    expect ask("seasons") == "ok 1\nfirst reports 0 open"
    expect ask("begin spring") == "ok 0"
    expect ask("seasons") == "ok 1\nspring reports 0 open"
    expect ask("publish 1 trail:rim trail:falls trail:lake trail:mill") == "ok 0"
    send_crowd(1, 10, 3_000, [1_740, 1_020, 780, 540])
    expect ask("begin summer") == "ok 0"
    scenario()
  })
}

test "a season is begun once, a refusal changes nothing, and both survive a power failure" {
  with_spring(() => {
    expect ask("begin summer\nbegin spring\nbegin Autumn\nbegin\nbegin a b\nseasons a\nseasons")
      == """
        ok 0
        error that season has ended
        error a season's name is 1 to 64 of a-z, 0-9 and -
        error write begin NAME
        error write begin NAME
        error write seasons by itself
        ok 2
        spring reports 3000 ended
        summer reports 0 open
        """

    power_loss()
    start([])
    expect ask("seasons") == "ok 2\nspring reports 3000 ended\nsummer reports 0 open"
  })
}

test "a season can't end until it has 100 reports, and seasons are listed oldest first" {
  with_spring(() => {
    for count in [1, 98] {
      send_crowd(1, 25, Size(count), [0, 0, 0, 0])
      expect ask("begin autumn") == "error the open season needs 100 reports before it can end"
      expect ask("begin summer") == "ok 0"
    }

    expect submit("1 25 nnnn") == "counted"
    expect ask("begin autumn") == "ok 0"
    send_crowd(1, 25, 101, [0, 0, 0, 0])
    expect ask("begin first") == "ok 0"
    expect ask("seasons") == """
      ok 4
      spring reports 3000 ended
      summer reports 100 ended
      autumn reports 101 ended
      first reports 0 open
      """
  })
}

test "a season's name can be corrected until its first report" {
  with_server(() => {
    expect ask("publish 1 trail:rim") == "ok 0"
    send_crowd(1, 25, 100, [50])
    expect ask("begin sumer") == "ok 0"
    expect_refusal("begin first", "that season has ended")
    expect ask("begin summer\nbegin sumer") == "ok 0\nok 0"

    expect submit("1 25 y") == "counted"
    expect_refusal("begin summer", "the open season needs 100 reports before it can end")
    expect ask("seasons") == "ok 2\nfirst reports 100 ended\nsumer reports 1 open"
  })
}

test "a season that can't be saved isn't confirmed" {
  with_spring(() => {
    send_crowd(1, 25, 100, [0, 0, 0, 0])
    set_disk_fault(:full)
    expect ask("begin autumn") == "error it may not have been saved, so begin it again"
    expect ask("seasons") == "ok 2\nspring reports 3000 ended\nsummer reports 100 open"
  })
}

fn expect_spring_usage() {
  expect rows_of("usage trails spring") == [
    "1 rim 60.0% 56.3% 63.7% 3000 none",
    "2 falls 30.0% 26.3% 33.7% 3000 none",
    "3 lake 20.0% 16.3% 23.7% 3000 none",
    "4 mill 10.0% 6.3% 13.7% 3000 none",
  ]
}

test "a new season has no reports, and its versions are still fixed by the last one's" {
  with_spring(() => {
    expect ask("tallies 1 summer") == "ok 0"
    expect ask("publish 1 trail:rim")
      == "error that version has reports, so its questions can't change"
    expect submit("1 10 yn") == "mismatched"
    expect rows_of("usage trails summer")
      == ["falls", "lake", "mill", "rim"].map(name => "- {name} - - - 0 -")
    expect_spring_usage()
  })
}

test "a copy of an ended season's report is confirmed, and isn't counted in the next" {
  with_spring(() => {
    send_crowd(1, 25, 99, [0, 0, 0, 0])
    ticket = get_ticket()
    expect send_report(ticket, "1 25 ynnn") == "counted"
    expect ask("begin autumn") == "ok 0"
    expect send_report(ticket, "1 25 ynnn") == "counted"
    expect ask("tallies 1 summer") == "ok 1\nflip 25 reports 100 yeses 1 0 0 0"
    expect ask("tallies 1 autumn") == "ok 0"
  })
}

// Goes on from `with_spring` to a summer whose new guide has the cave, and not the mill.
fn with_summer(scenario: fn()) {
  with_spring(() => {
    expect ask("publish 2 trail:cave trail:rim trail:falls trail:lake") == "ok 0"
    send_crowd(2, 25, 2_000, [700, 900, 820, 850])
    scenario()
  })
}

test "a season is read from its own reports, and with none named they're read together" {
  with_summer(() => {
    expect rows_of("usage trails summer") == [
      "1 rim 40.0% 32.7% 47.3% 2000 2-3",
      "2 lake 35.0% 27.7% 42.3% 2000 1,3",
      "3 falls 32.0% 24.7% 39.3% 2000 1-2,4",
      "4 cave 20.0% 12.7% 27.3% 2000 3",
      "- mill - - - 0 -",
    ]
    expect_spring_usage()
    expect rows_of("usage trails")[0] == "1 rim 55.9% 52.5% 59.2% 5000 none"
    expect ask("tallies 2 spring") == "ok 0"

    expect ask("publish 3 page:bears") == "ok 0"
    expect rows_of("usage pages summer") == ["- bears - - - 0 -"]
    expect rows_of("usage pages spring").is_empty()

    // Once the summer has ended, its table leaves out what it has no reports about.
    expect ask("begin autumn") == "ok 0"
    expect rows_of("usage pages summer").is_empty()
    expect rows_of("usage trails summer").size == 4
    expect rows_of("usage trails summer")[0] == "1 rim 40.0% 32.8% 47.2% 2000 2-3"
  })
}

test "seasons' tallies add up to the whole, and are the same once they've ended, and after a kill" {
  with_summer(() => {
    send_crowd(1, 10, 1_000, [500, 340, 420, 180])
    if each(false, true) {
      expect ask("begin autumn") == "ok 0"
      kill()
      start([])
      expect ask("seasons")
        == "ok 3\nspring reports 3000 ended\nsummer reports 3000 ended\nautumn reports 0 open"
    }

    expect ask("tallies 1 spring") == "ok 1\nflip 10 reports 3000 yeses 1740 1020 780 540"
    expect ask("tallies 1 summer") == "ok 1\nflip 10 reports 1000 yeses 500 340 420 180"
    expect ask("tallies 1") == "ok 1\nflip 10 reports 4000 yeses 2240 1360 1200 720"
    expect rows_of("compare trails spring summer")[3..]
      == ["mill 10.0% 10.0% 0.0 -7.5 +7.5 too-close", "rim 60.0% 45.6% -14.4 -20.5 -8.3 down"]
    expect_spring_usage()
  })
}

test "a season that can't be read is refused with the reason" {
  with_spring(() => {
    for command in ["usage trails", "usage pages", "tallies 1"] {
      expect_refusal("{command} winter", "there's no such season")
      expect_refusal("{command} first", "there's no such season")
      expect_refusal("{command} Spring", "a season's name is 1 to 64 of a-z, 0-9 and -")
      expect_refusal("{command} spring summer", "name one season, or none")
    }

    expect_refusal("tallies 2 spring", "there's no such version")
    expect_refusal("tallies", "write tallies VERSION")
    expect_refusal("usage spring", "write usage trails, or usage pages")
  })
}

test "a version is checked before its season, and has no tallies in one that ended before it" {
  with_server(() => {
    expect ask("publish 1 trail:rim") == "ok 0"
    send_crowd(1, 25, 100, [50])
    expect ask("begin next\npublish 2 page:bears") == "ok 0\nok 0"
    expect ask("tallies 2 first") == "ok 0"
    expect_refusal("tallies 3 winter", "there's no such version")
    expect_refusal("tallies x winter y", "a version is a number from 0 to 4294967295")
    expect_refusal("compare trails winter winter", "there's no such season")
  })
}

test "rangers read what changed between two seasons, in either order" {
  with_summer(() => {
    expect ask("compare trails spring summer") == """
      ok 6
      trail  before  after  change    low   high  call
      cave        -  20.0%       -      -      -  unknown
      falls   30.0%  32.0%    +2.0   -6.2  +10.2  too-close
      lake    20.0%  35.0%   +15.0   +6.8  +23.2  up
      mill    10.0%      -       -      -      -  unknown
      rim     60.0%  40.0%   -20.0  -28.2  -11.8  down
      """
    expect rows_of("compare trails summer spring")[4] == "rim 40.0% 60.0% +20.0 +11.8 +28.2 up"
    expect ask("compare pages spring summer")
      == "ok 1\npage  before  after  change  low  high  call"
  })
}

test "a question that neither season has reports about is compared only while one is open" {
  with_summer(() => {
    expect ask("publish 3 page:rim") == "ok 0"
    expect rows_of("compare pages spring summer") == ["rim - - - - - unknown"]
    expect ask("begin autumn") == "ok 0"
    expect rows_of("compare pages spring summer").is_empty()
    expect rows_of("compare trails autumn summer")[3..]
      == ["mill - - - - - unknown", "rim - 40.0% - - - unknown"]
  })
}

test "a change is taken from the shares before they're cut off" {
  with_server(() => {
    expect ask("publish 1 trail:rim") == "ok 0"
    send_crowd(1, 25, 99, [20])
    expect ask("begin next") == "error the open season needs 100 reports before it can end"
    expect submit("1 25 n") == "counted"
    expect ask("begin next") == "ok 0"
    send_crowd(1, 25, 100, [30])
    expect rows_of("compare trails first next") == ["rim 0.0% 10.0% +20.0 -18.5 +58.5 too-close"]
  })
}

// Half use the cave in both seasons, but in the summer those who do flip more. README.md warns of
// this.
test "a comparison leans towards the visitors who flip less" {
  with_server(() => {
    expect ask("publish 1 trail:cave") == "ok 0"
    send_crowd(1, 10, 3_000, [1_500])
    expect ask("begin summer") == "ok 0"
    send_crowd(1, 10, 1_500, [150])
    send_crowd(1, 40, 1_500, [900])
    expect rows_of("compare trails first summer") == ["cave 50.0% 5.9% -44.1 -49.4 -38.8 down"]
  })
}

test "a comparison that can't be made is refused with the reason" {
  with_spring(() => {
    expect_refusal("compare trails spring spring", "name two different seasons")
    expect_refusal("compare trails winter spring", "there's no such season")
    expect_refusal("compare pages spring winter", "there's no such season")
    expect_refusal("compare pages spring Summer", "a season's name is 1 to 64 of a-z, 0-9 and -")
    for words in ["", "trails spring", "spring summer", "roads spring summer", "trails a b c"] {
      expect_refusal("compare {words}", "write compare trails A B, or compare pages A B")
    }
  })
}

// Starts the server with a season named first that has just enough reports to end.
fn with_full_season(scenario: fn()) {
  with_survey(() => {
    send_crowd(1, 25, 100, [0, 0])
    scenario()
  })
}

const all_noes = "ok 1\nflip 25 reports 100 yeses 0 0"

test "a report that's waiting as a season ends is counted in the next" {
  with_full_season(() => {
    ticket = get_ticket()
    wait(1s)
    (verdict, reply) = tasks.all(
      () => send_report(ticket, "1 25 yn"),
      () => {
        _ = tasks.sleep(50ms)
        ask("begin next")
      },
    )

    expect verdict == "counted" and reply == "ok 0"
    expect ask("tallies 1 first") == all_noes
    expect ask("tallies 1 next") == "ok 1\nflip 25 reports 1 yeses 1 0"
  })
}

test "two rangers who begin the same season at once end only one" {
  with_full_season(() => {
    replies = simulate(only: [], () => tasks.map_index(2, _ => ask("begin next")))
    expect replies == ["ok 0", "ok 0"]
    expect ask("seasons") == "ok 2\nfirst reports 100 ended\nnext reports 0 open"
  })
}

test "whatever fails as a season ends, each report is in one season, and what was confirmed stays" {
  set_time_limit(120s)
  with_full_season(() => {
    ticket = get_ticket()
    delay = each(0ms, 200ms)
    wait(1s)
    (verdict, replies) = simulate(
      () => tasks.all(
        () => send_report(ticket, "1 25 yn"),
        () => {
          _ = tasks.sleep(delay)
          ask("begin next\ntallies 1 first")
        },
      )
    )

    power_loss()
    start([])
    first = ask("tallies 1 first")
    next = ask("tallies 1 next")
    with_report = "ok 1\nflip 25 reports 101 yeses 1 0"
    is_in_next = next == "ok 1\nflip 25 reports 1 yeses 1 0"
    expect first == all_noes or (first == with_report and not is_in_next)
    expect is_in_next or next == "ok 0" or next == "error there's no such season"

    was_counted = first == with_report or is_in_next
    expect ask("tallies 1") == if was_counted { with_report } else { all_noes }
    if verdict == "counted" { expect was_counted }
    if verdict == "unsaved" { expect not was_counted }
    if replies.strip_prefix("ok 0\n") is some(shown) {
      expect next.starts_with("ok") and first.starts_with(shown)
    }
  })
}
