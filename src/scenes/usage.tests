// The tables of how much each trail and page is used.
import server/scenarios { start }
import ./helpers { ask, rows_of, send_crowd, submit, with_server }

with scenarios

test "rangers read corrected shares, their ranges, and which places are too close to call" {
  with_server(() => {
    expect ask("publish 1 trail:rim trail:falls page:bears") == "ok 0"
    expect ask("publish 2 trail:cave trail:falls trail:rim") == "ok 0"
    expect ask("publish 3 trail:marsh") == "ok 0"

    // These are the expected answers if all use the rim and the cave, none the falls, and half the
    // page about bears.
    for (report, count) in [
      ("1 10 yny", 20),
      ("1 10 ynn", 16),
      ("1 10 nyn", 4),
      ("2 25 yny", 15),
      ("2 25 nyn", 5),
    ] {
      for _ in 0..count { expect submit(report) == "counted" }
    }

    expect ask("usage trails") == """
      ok 5
      place  trail  used by    low    high  reports  too close to call with
          1  cave    100.0%  28.7%  100.0%       20  2-3
          2  rim     100.0%  71.2%  100.0%       60  1
          3  falls     0.0%   0.0%   28.8%       60  1
          -  marsh        -      -       -        0  -
      """
    expect ask("usage pages") == """
      ok 2
      place  page   used by    low   high  reports  too close to call with
          1  bears    50.0%  23.1%  76.9%       40  none
      """
    expect ask("usage") == "error write usage trails, or usage pages"
  })
}

// Starts the server with 3,000 reports at flip 10, which put the rim well ahead of the falls.
fn with_clear_lead(scenario: fn()) {
  with_server(() => {
    expect ask("publish 1 trail:rim trail:falls") == "ok 0"
    send_crowd(1, 10, 3_000, [1_740, 1_020])
    expect rows_of("usage trails")
      == ["1 rim 60.0% 56.6% 63.4% 3000 none", "2 falls 30.0% 26.6% 33.4% 3000 none"]
    scenario()
  })
}

test "a few honest reports that say almost nothing don't widen the ranges" {
  with_clear_lead(() => {
    send_crowd(1, 49, 50, [25, 25])
    expect rows_of("usage trails")
      == ["1 rim 60.0% 56.6% 63.4% 3050 none", "2 falls 30.0% 26.6% 33.4% 3050 none"]
  })
}

test "a few noisy reports that all agree don't reverse a ranking, before or after a restart" {
  with_clear_lead(() => {
    send_crowd(1, 49, 100, [0, 100])
    if each(false, true) { start([]) }
    expect rows_of("usage trails")
      == ["1 rim 59.9% 56.5% 63.4% 3100 none", "2 falls 30.1% 26.6% 33.5% 3100 none"]
    expect ask("tallies 1")
      == "ok 2\nflip 10 reports 3000 yeses 1740 1020\nflip 49 reports 100 yeses 0 100"
  })
}

test "a question is weighted over the versions that asked it" {
  with_clear_lead(() => {
    expect ask("publish 2 trail:cave trail:rim") == "ok 0"
    send_crowd(2, 25, 2_000, [700, 900])
    expect rows_of("usage trails") == [
      "1 rim 55.9% 52.7% 59.1% 5000 none",
      "2 falls 30.0% 26.4% 33.6% 3000 3",
      "3 cave 20.0% 13.0% 27.0% 2000 2",
    ]
  })
}

test "noisy reports by themselves rule nothing out" {
  with_server(() => {
    expect ask("publish 1 trail:rim trail:falls") == "ok 0"
    send_crowd(1, 49, 100, [50, 49])
    expect rows_of("usage trails")
      == ["1 rim 50.0% 0.0% 100.0% 100 2", "2 falls 0.0% 0.0% 100.0% 100 1"]
  })
}
