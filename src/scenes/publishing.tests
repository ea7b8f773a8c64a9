// Publishing the questions of a version of the guide.
import server/scenarios { power_loss, set_disk_fault, start }
import ./helpers { ask, submit, with_server }

with scenarios

test "published versions are listed in order, and survive a power failure" {
  with_server(() => {
    expect ask("versions") == "ok 0"
    expect ask("publish 10 trail:rim page:rim") == "ok 0"
    expect ask("publish 9 trail:rim") == "ok 0"

    power_loss()
    start([])
    expect ask("versions") == "ok 2\n9 trail:rim\n10 trail:rim page:rim"
  })
}

test "the least and the greatest version can be used, and leading zeros make no difference" {
  with_server(() => {
    for words in ["4294967295 page:0", "0 trail:rim", "007 trail:rim"] {
      expect ask("publish {words}") == "ok 0"
    }

    expect ask("versions") == "ok 3\n0 trail:rim\n7 trail:rim\n4294967295 page:0"
    for report in ["4294967295 49 y", "0 10 n", "07 025 y"] { expect submit(report) == "counted" }
    expect ask("tallies 7") == "ok 1\nflip 25 reports 1 yeses 1"
  })
}

test "a questionnaire that's badly written is refused with the reason" {
  with_server(() => {
    expect ask("publish 1") == "error write publish VERSION QUESTION..."
    expect ask("publish 4294967296 trail:rim") == "error a version is a number from 0 to 4294967295"
    expect ask("publish 1 rim").starts_with("error a question is trail:NAME or page:NAME")
    expect ask("publish 1 trail:rim trail:rim")
      == "error a version has at most 500 questions, and none twice"
    expect ask("publish 1 {List.filled_by(501, i => "page:{i}").join(" ")}")
      == "error a version has at most 500 questions, and none twice"
    expect ask("versions") == "ok 0"
  })
}

test "a questionnaire that can't be saved isn't confirmed" {
  with_server(() => {
    set_disk_fault(:full)
    expect ask("publish 1 trail:rim") == "error it may not have been saved, so publish it again"
    expect ask("versions") == "ok 0"
  })
}
