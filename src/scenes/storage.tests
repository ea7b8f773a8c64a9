// What's left in the store's files, and what's erased from them.
import server/scenarios { checkpoint, kill, set_disk_fault, start, wait }
import ./helpers { ask, get_ticket, send_report, submit, with_survey }

with scenarios

// Counts the copies of version 1's row in the store's files, by a question that's saved with it.
fn copies_of_tallies() -> Int {
  expect scenarios.count_files_containing("bears") == 1
  ["data/state.0", "data/state.1"].sum(path => {
    (scenarios.read_file_bytes(path) else panic("the store has two files")).utf8_lossy()
      .count("bears")
  })
}

test "once a report is confirmed, the disk has no earlier tally to subtract from the latest" {
  with_survey(() => {
    for report in ["1 25 yn", "1 25 yy", "1 25 nn"] {
      expect submit(report) == "counted"
      expect copies_of_tallies() == 1
    }
  })
}

test "while earlier tallies can't be erased, phones are told to try later" {
  with_survey(() => {
    expect submit("1 25 nn") == "counted"

    // One sync is enough to save a change, and erasing takes more.
    set_disk_fault(:error_after(1))
    expect submit("1 25 yn") == "counted"
    for _ in 0..3 {
      set_disk_fault(:error_after(1))
      expect submit("1 25 yy") == "unsaved"
    }

    expect ask("tallies 1") == "ok 1\nflip 25 reports 2 yeses 1 0"

    set_disk_fault(:ok)
    if each(false, true) {
      kill()
      start([])
      expect copies_of_tallies() == 1
    }

    expect submit("1 25 yy") == "counted"
    expect copies_of_tallies() == 1
  })
}

test "a disk that's too slow to finish erasing in time still takes reports" {
  with_survey(() => {
    expect submit("1 25 nn") == "counted"
    set_disk_fault(:slow(2s))
    for _ in 0..2 {
      ticket = get_ticket()
      _ = send_report(ticket, "1 25 yn")  // Its reply may be too late to be sent.
      wait(30s)
      expect send_report(ticket, "1 25 yn") == "counted"
    }
  })
}

test "whatever fails, earlier tallies are erased within a minute" {
  with_survey(() => {
    expect submit("1 25 ny") == "counted"
    ticket = get_ticket()
    _ = simulate(() => send_report(ticket, "1 25 yn"))
    wait(1m)
    expect copies_of_tallies() == 1
  })
}

test "a ranger's change that can't be saved is named in the log" {
  with_survey(() => {
    expect ask("hide page:bears") == "ok 0"
    set_disk_fault(:full)
    (command, logged) = each(
      ("publish 2 trail:rim", "can't publish version 2: "),
      ("begin summer", "can't begin season summer: "),
      ("hide trail:rim", "can't hide trail:rim: "),
      ("show page:bears", "can't show page:bears: "),
    )
    since = checkpoint()
    expect ask(command).starts_with("error it may not have been saved")
    expect since.log_lines().count(line => line.starts_with(logged)) == 1
  })
}

test "different answers with the same totals leave the same rows, and no trace of their senders" {
  with_survey(() => {
    since = checkpoint()
    for report in each(["1 25 yn", "1 25 ny"], ["1 25 nn", "1 25 yy"]) {
      ticket = get_ticket(phone: report)
      expect send_report(ticket, report, phone: report) == "counted"
      expect scenarios.count_writes_containing(ticket) == 0
    }

    // The tables whose names begin with "kit_" are the store's own. The open season has just a
    // name, and the list of hidden questions is empty.
    rows = scenarios.stored_rows().filter(row => not row.table.starts_with("kit_"))
    questions = `[{"name":"rim","kind":"trail"},{"name":"bears","kind":"page"}]`
    tallies = `{"25":{"yeses":[1,1],"reports":2}}`
    expect rows.map(row => row.value)
      == [`"first"`, "[]", "\{\"questions\":{questions},\"tallies\":{tallies}}"]
    expect scenarios.count_writes_containing("127.0.0.1") == 0
    expect since.log_lines().is_empty()
  })
}
