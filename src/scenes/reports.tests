// What becomes of a phone's report, through repeats, races and faults.
import tasks
import server/scenarios { checkpoint, kill, power_loss, send_sigterm, set_disk_fault, start, wait }
import ./helpers {
  ask, flood, get_ticket, renumbered, send_report, submit, transmit, with_server, with_survey,
}

with scenarios

test "confirmed reports are tallied by flip probability, and survive a power failure" {
  with_survey(() => {
    for report in ["1 25 yn", "1 10 ny", "1 25 yy"] { expect submit(report) == "counted" }

    power_loss()
    start([])
    expect ask("tallies 1") == "ok 2\nflip 10 reports 1 yeses 0 1\nflip 25 reports 2 yeses 2 1"
    expect ask("tallies 2") == "error there's no such version"
    expect ask("publish 1 page:bears trail:rim")
      == "error that version has reports, so its questions can't change"
  })
}

test "a report that can't be used is refused with the reason, and junk gets no reply" {
  with_survey(() => {
    expect submit("1 25 nn") == "counted"
    expect submit("2 25 yn") == "unpublished"
    expect submit("1 25 y") == "mismatched"
    expect submit("1 25 ynn") == "mismatched"
    expect submit("1 0 yn") == "reliable"
    expect submit("1 50 yn") == "invalid"
    expect transmit("stranger", "hello") == ""
    expect transmit("stranger", [0xff, 0]) == ""
    expect transmit("stranger", "hello".pad_end(1_201)) == ""
    expect ask("tallies 1") == "ok 1\nflip 25 reports 1 yeses 0 0"
  })
}

test "a report of over 1,200 bytes gets no reply, and doesn't use up its ticket" {
  with_server(() => {
    expect ask("publish 1 trail:rim") == "ok 0"
    ticket = get_ticket()
    report = "report {ticket} 1 25 y"
    expect transmit("phone", report.pad_end(1_201)) == ""
    expect transmit("phone", report.pad_end(1_200)) == "{ticket} counted"
  })
}

test "a repeat isn't counted, whether it comes at once, after a restart or much later" {
  with_survey(() => {
    first = get_ticket()
    expect send_report(first, "1 25 yn") == "counted"
    expect send_report(first, "1 25 yn", phone: "same phone, new address") == "counted"

    kill()
    start([])
    expect send_report(first, "1 25 yn") == "unsure"

    second = get_ticket()
    for verdict in ["counted", "counted", "unsure"] {
      expect send_report(second, "1 25 yn") == verdict
      wait(5m)
    }

    expect ask("tallies 1") == "ok 1\nflip 25 reports 2 yeses 2 0"
  })
}

test "a refusal is final for its ticket, so the report can safely be sent with another" {
  with_survey(() => {
    early = get_ticket()
    expect send_report(early, "2 25 y") == "unpublished"
    expect ask("publish 2 trail:rim") == "ok 0"
    expect send_report(early, "2 25 y") == "unpublished"

    set_disk_fault(:full)
    unlucky = get_ticket()
    expect send_report(unlucky, "2 25 y") == "unsaved"
    set_disk_fault(:ok)
    expect send_report(unlucky, "2 25 y") == "unsaved"

    expect submit("2 25 y") == "counted"
    expect ask("tallies 2") == "ok 1\nflip 25 reports 1 yeses 1"
  })
}

test "a ticket keeps its first verdict, whatever report it's sent with next" {
  with_server(() => {
    expect ask("publish 1 trail:rim") == "ok 0"
    refused = get_ticket()
    for report in ["1 9 y", "1 25 y"] { expect send_report(refused, report) == "reliable" }

    counted = get_ticket()
    for report in ["1 25 y", "1 0 n", "1 30 n"] { expect send_report(counted, report) == "counted" }
    expect ask("tallies 1") == "ok 1\nflip 25 reports 1 yeses 1"
  })
}

test "a report outlasts a slip in publishing, and is mismatched only once the questions are fixed" {
  with_server(() => {
    expect ask("publish 2 trail:rim trail:falls") == "ok 0"
    early = get_ticket()
    expect send_report(early, "2 25 yny") == "unpublished"
    expect ask("tallies 2") == "ok 0"

    expect ask("publish 2 trail:rim trail:falls trail:cave") == "ok 0"
    expect send_report(early, "2 25 yny") == "unpublished"
    expect submit("2 25 yny") == "counted"
    expect ask("tallies 2") == "ok 1\nflip 25 reports 1 yeses 1 0 1"

    expect submit("2 25 yn") == "mismatched"
    expect submit("2 30 yn") == "mismatched"
    expect ask("publish 3 trail:rim") == "ok 0"
    expect submit("3 25 yn") == "unpublished"
    expect submit("3 9 yn") == "reliable"
  })
}

test "phones that report at once each get their own verdict, and copies count once" {
  with_survey(() => {
    expect submit("1 25 nn") == "counted"
    reports = ["1 25 yn", "9 25 yn", "1 25 yy", "1 25 y"]
    tickets = reports.map(_ => get_ticket())
    verdicts = simulate(only: [], () => tasks.map_index(8, i => {
      send_report(tickets[i % 4], reports[i % 4], phone: "phone-{i}")
    }))

    for i, expected in ["counted", "unpublished", "counted", "mismatched"] {
      expect [verdicts[i], verdicts[i + 4]].filter(verdict => verdict != "").has(expected)
      expect send_report(tickets[i], reports[i]) == expected
    }

    expect ask("tallies 1") == "ok 1\nflip 25 reports 3 yeses 2 1"
  })
}

test "a full batch is saved early, and the reports on both sides of its end each count once" {
  with_survey(() => {
    issued = get_ticket()
    wait(1s)
    reports = ["1 25 yn", "9 25 yn", "1 25 y"]
    verdicts = ["counted", "unpublished", "mismatched"]

    // The flood and the first three phones make 10,000 datagrams. The last phone's is a copy.
    numbers = [9_997, 9_998, 9_999, 10_000, 10_001, 10_002, 9_999]
    began = Clock.monotonic()
    flood(List.filled_by(9_997, i => "report {renumbered(issued, i)} {reports[i % 3]}"))
    waits = tasks.map_index(numbers.size, i => {
      _ = tasks.sleep(1ms * i)
      number = numbers[i]
      verdict = send_report(renumbered(issued, number), reports[number % 3], phone: "phone-{i}")
      expect verdict == verdicts[number % 3]
      Clock.monotonic() - began
    })

    expect waits.map(waited => waited < 200ms) == [true, true, true, false, false, false, true]
    for number in [0, 1, 2, 9_994, 9_995, 9_996] {
      expect send_report(renumbered(issued, number), "1 25 yy") == verdicts[number % 3]
    }

    expect ask("tallies 1") == "ok 1\nflip 25 reports 3335 yeses 3335 0"
  })
}

test "a report that's waiting as its ticket's last period ends is confirmed, and counts once" {
  with_survey(() => {
    ticket = get_ticket()
    wait(5m)
    period_ends = Clock.monotonic() + 5m
    _ = get_ticket()  // This begins the ticket's second period.
    set_disk_fault(:slow(1s))

    // A copy and another phone's hello come after the end, as the batch is gathered or is saved.
    (delay, expected_for_copy) = each((150ms, ""), (500ms, "unsure"))
    wait(period_ends - 100ms - Clock.monotonic())
    (verdict, copy_verdict, next_ticket) = tasks.all(
      () => send_report(ticket, "1 25 yn"),
      () => {
        _ = tasks.sleep(delay)
        send_report(ticket, "1 25 yn", phone: "same phone, new address")
      },
      () => {
        _ = tasks.sleep(delay)
        get_ticket("other phone")
      },
    )

    expect verdict == "counted" and copy_verdict == expected_for_copy
    expect send_report(ticket, "1 25 yn") == "unsure"
    expect send_report(next_ticket, "1 25 ny") == "counted"
    expect ask("tallies 1") == "ok 1\nflip 25 reports 2 yeses 1 1"
  })
}

// test/flood.py has the periods that end early, which take too many reports for a scene.
test "a period that runs its full time logs nothing" {
  with_survey(() => {
    since = checkpoint()
    for _ in 0..10 { expect submit("1 25 yn") == "counted" }
    wait(6m)
    expect get_ticket()[16..24] == "00000001"  // That's its period.
    expect since.log_lines().is_empty()
  })
}

test "a correction that races with the first report never changes what the report meant" {
  with_survey(() => {
    ticket = get_ticket()
    delay = each(0ms, 100ms, 200ms, 300ms)
    wait(1s)
    (verdict, reply) = simulate(
      only: [],
      () => tasks.all(
        () => send_report(ticket, "1 25 yn"),
        () => {
          wait(delay)
          ask("publish 1 trail:rim")
        },
      ),
    )

    if reply == "ok 0" {
      expect verdict == "unpublished" and ask("tallies 1") == "ok 0"
    } else {
      expect verdict == "counted" and ask("versions") == "ok 1\n1 trail:rim page:bears"
    }
  })
}

test "whatever fails, a phone isn't told to forget a report that a correction then makes fit" {
  with_survey(() => {
    (fitting, short) = (get_ticket(), get_ticket())
    delay = each(0ms, 100ms, 300ms)
    wait(1s)
    (_, verdict) = simulate(
      () => tasks.all(
        () => {
          _ = tasks.sleep(delay)
          send_report(fitting, "1 25 yn", phone: "other phone")
        },
        () => {
          _ = tasks.sleep(50ms)
          send_report(short, "1 25 y")
        },
      )
    )

    power_loss()
    start([])
    if verdict == "mismatched" {
      expect ask("publish 1 trail:rim")
        == "error that version has reports, so its questions can't change"
    }
  })
}

test "a shutdown saves and confirms the reports that have arrived" {
  with_survey(() => {
    ticket = get_ticket()
    wait(1s)
    since = checkpoint()
    (verdict, _) = tasks.all(
      () => send_report(ticket, "1 25 yn"),
      () => {
        wait(50ms)
        send_sigterm()
      },
    )

    expect verdict == "counted" and since.exit_codes() == [0]
    start([])
    expect ask("tallies 1") == "ok 1\nflip 25 reports 1 yeses 1 0"
  })
}

test "whatever fails, a report that's sent twice counts at most once, as its verdicts say" {
  with_survey(() => {
    expect submit("1 25 ny") == "counted"
    ticket = get_ticket()
    first = simulate(() => send_report(ticket, "1 25 yn"))
    verdicts = [first, send_report(ticket, "1 25 yn")]

    tallies = ask("tallies 1")
    was_counted = tallies == "ok 1\nflip 25 reports 2 yeses 1 1"
    expect was_counted or tallies == "ok 1\nflip 25 reports 1 yeses 0 1"
    if verdicts.has("counted") { expect was_counted }
    if verdicts.has("unsaved") { expect not was_counted }
  })
}
