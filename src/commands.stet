// What a ranger can ask for, and the replies. README.md describes them.
import cores
import error
import server/rules
import ./comparison
import ./comparison_table
import ./question { Kind, Name, Question }
import ./questionnaire { Questionnaire, Questions, Version, max_questions }
import ./ranking
import ./state { BeginRefusal, HideRefusal, PublishRefusal, State, database }
import ./tally { Tallies }
import ./usage_table

// Why a command wasn't carried out, in words for the ranger.
pub data Refusal { message: Text }

// What a ranger can change in the store.
pub type Edit =
  | publish(version: Version, questions: Questions)
  | begin(Name)
  | hide(Question)
  | show(Question)

// A command that names no season reads all of them together.
pub type Command =
  | save(Edit)
  | versions
  | seasons
  | tallies(version: Version, season: Name?)
  | usage(kind: Kind, season: Name?)
  | compare(kind: Kind, before: Name, after: Name)
  | hidden
  | quit

pub type Reply = lines(List<Text>) | hang_up

// Returns none if the first word doesn't name a command.
pub fn parse(words: [Str]) -> Command? fails Refusal {
  match words {
    ["publish", version, _, ..] =>
      :save(:publish(parse_version(version), parse_questions(words[2..])))
    ["publish", ..] => fail Refusal { message: "write publish VERSION QUESTION..." }
    ["versions"] => :versions
    ["versions", ..] => fail Refusal { message: "write versions by itself" }
    ["begin", name] => :save(:begin(parse_season(name)))
    ["begin", ..] => fail Refusal { message: "write begin NAME" }
    ["seasons"] => :seasons
    ["seasons", ..] => fail Refusal { message: "write seasons by itself" }
    ["tallies", version, ..] => :tallies(parse_version(version), parse_any_season(words[2..]))
    ["tallies"] => fail Refusal { message: "write tallies VERSION" }
    ["usage", "trails", ..] => :usage(:trail, parse_any_season(words[2..]))
    ["usage", "pages", ..] => :usage(:page, parse_any_season(words[2..]))
    ["usage", ..] => fail Refusal { message: "write usage trails, or usage pages" }
    ["compare", "trails", a, b] => :compare(:trail, parse_season(a), parse_season(b))
    ["compare", "pages", a, b] => :compare(:page, parse_season(a), parse_season(b))
    ["compare", ..] => fail Refusal { message: "write compare trails A B, or compare pages A B" }
    ["hide", word] => :save(:hide(parse_question(word)))
    ["hide", ..] => fail Refusal { message: "write hide QUESTION" }
    ["show", word] => :save(:show(parse_question(word)))
    ["show", ..] => fail Refusal { message: "write show QUESTION" }
    ["hidden"] => :hidden
    ["hidden", ..] => fail Refusal { message: "write hidden by itself" }
    ["quit"] => :quit
    ["quit", ..] => fail Refusal { message: "write quit by itself" }
    else => none
  }
}

fn parse_version(word: Str) -> Version fails Refusal {
  questionnaire.parse_version(word)
    else fail Refusal { message: "a version is a number from 0 to {Version.max_value()}" }
}

fn parse_season(word: Str) -> Name fails Refusal {
  Name.of(word) else fail Refusal {
    message: "a season's name is 1 to {question.max_name_size} of a-z, 0-9 and -",
  }
}

fn parse_any_season(words: [Str]) -> Name? fails Refusal {
  match words {
    [] => none
    [name] => parse_season(name)
    else => fail Refusal { message: "name one season, or none" }
  }
}

fn parse_question(word: Str) -> Question fails Refusal {
  question.parse(word) else fail Refusal {
    message: "a question is trail:NAME or page:NAME, with 1 to {question.max_name_size} of a-z, 0-9 and -",
  }
}

fn parse_questions(words: [Str]) -> Questions fails Refusal {
  Questions.of(words.map(word => parse_question(word)))
    else fail Refusal { message: "a version has at most {max_questions} questions, and none twice" }
}

pub fn run(command: Command) -> Reply fails Refusal {
  lines: List<Text> = match command {
    :save(wanted) => {
      save(wanted)
      []
    }
    :versions => database.state().versions.all().map(row => {
      "{row.key()} {row.value().questions.map(asked => asked.word()).join(" ")}"
    })
    :seasons => work_out(saved => season_lines(saved))
    :usage(kind, season) => work_out(saved => usage_in(saved, kind, season))
    :compare(kind, a, b) => work_out(saved => comparison_in(saved, kind, a, b))
    :tallies(version, season) => tally_lines(find_tallies(database.state(), version, season))

    // As words, pages sort before trails.
    :hidden => database.state().hidden.map(asked => asked.word()).sorted()
    :quit => return :hang_up
  }

  :lines(lines)
}

// With many questions, versions and seasons a reply takes a while, and phones shouldn't have to
// wait for it.
inline fn work_out(reply: pure fn(State) -> List<Text> fails Refusal) -> List<Text> fails Refusal {
  saved = database.state()
  cores.compute(() => reply(saved))
    else fail Refusal { message: "the server is busy, so try later" }
}

fn season_lines(saved: State) -> List<Text> {
  ended = saved.ended.all().map(row => {
    row.read(season => (season.position, "{row.key()} reports {season.reports()} ended"))
  })

  open = "{saved.open_name} reports {saved.open_season().reports()} open"
  ended.sorted_by(line => line.0).map(line => line.1) + [open]
}

fn check_season(saved: State, name: Name) fails Refusal {
  if not saved.has_season(name) { fail Refusal { message: "there's no such season" } }
}

fn usage_in(saved: State, kind: Kind, season: Name?) -> List<Text> fails Refusal {
  // The table is of the kind that was asked for. It takes in the season that was named, or else
  // every version once.
  claim before ranking.of(ranked_kind, versions, _) {
    ranked_kind == kind and match season {
      some(name) => identical(versions, saved.versions_in(name))
      none => identical(versions, saved.versions.entries().map(row => row.1))
    }
  }

  // It leaves out just what's hidden, or nothing if its season has ended.
  claim before ranking.of(_, _, left_out) {
    every asked: Question {
      left_out.has(asked)
        == (saved.hidden.has(asked) and not (season is some(name) and saved.ended.has(name)))
    }
  }

  claim before usage_table.lines(shown_kind, shown) {
    shown_kind == kind and last ranking.of returned ranked and identical(shown, ranked)
  }

  claim if succeeds { usage_table.lines returned result }
  claim succeeds == (season is none or (season is some(name) and saved.has_season(name)))

  chosen = if season is some(name) {
    check_season(saved, name)
    saved.versions_in(name)
  } else {
    saved.versions.all().values()
  }

  usage_table.lines(kind, ranking.of(kind, chosen, saved.hidden_from(season)))
}

fn comparison_in(saved: State, kind: Kind, a: Name, b: Name) -> List<Text> fails Refusal {
  // The table is of the kind that was asked for, and goes from the first season to the second.
  claim before comparison.of(compared_kind, earlier, later, _) {
    compared_kind == kind
      and identical(earlier, saved.versions_in(a))
      and identical(later, saved.versions_in(b))
  }

  // It leaves out just what's hidden, or nothing if both seasons have ended.
  claim before comparison.of(_, _, _, left_out) {
    every asked: Question {
      left_out.has(asked)
        == (saved.hidden.has(asked) and not (saved.ended.has(a) and saved.ended.has(b)))
    }
  }

  claim before comparison_table.lines(shown_kind, shown) {
    shown_kind == kind and last comparison.of returned compared and identical(shown, compared)
  }

  claim if succeeds { comparison_table.lines returned result }
  claim succeeds == (a != b and saved.has_season(a) and saved.has_season(b))

  check_season(saved, a)
  check_season(saved, b)
  if a == b { fail Refusal { message: "name two different seasons" } }
  hidden = saved.hidden_from(a).union(saved.hidden_from(b))
  compared = comparison.of(kind, saved.versions_in(a), saved.versions_in(b), hidden)
  comparison_table.lines(kind, compared)
}

fn find_tallies(saved: State, version: Version, season: Name?) -> Tallies fails Refusal {
  published = saved.versions.get(version) else fail Refusal { message: "there's no such version" }
  name = season else return published.tallies
  check_season(saved, name)
  saved.tallies_in(name, version)
}

fn tally_lines(tallies: Tallies) -> List<Text> {
  tallies.entry_list().sorted_by(entry => entry.key).map(entry => {
    counts = entry.value
    yeses = counts.yeses.map(count => "{count}").join(" ")
    "flip {entry.key} reports {counts.reports} yeses {yeses}"
  })
}

fn save(wanted: Edit) fails Refusal {
  database.change(rules.no_caller(), (state, _) => apply(edit state, wanted)) catch e {
    message: Text = match e {
      PublishRefusal(refusal) => refusal.message
      BeginRefusal(refusal) => refusal.message
      HideRefusal(refusal) => refusal.message
      error.Error(failure) => {
        (verb, action) = wanted.description()
        Log.line("can't {action}: {failure}")
        "it may not have been saved, so {verb} it again"
      }
    }

    fail Refusal { message }
  }
}

fn apply(edit state: State, wanted: Edit) {
  match wanted {
    :publish(version, questions) => state.publish(version, questions)
    :begin(name) => state.begin(name)
    :hide(asked) => state.set_hidden(asked, is_hidden: true)
    :show(asked) => state.set_hidden(asked, is_hidden: false)
  }
}

// Returns the command's first word, and what the log calls the whole change.
fn Edit.description(self) -> (Text, LogLine) {
  match self {
    :publish(version, _) => ("publish", "publish version {version}")
    :begin(name) => ("begin", "begin season {name}")
    :hide(asked) => ("hide", "hide {asked.word()}")
    :show(asked) => ("show", "show {asked.word()}")
  }
}
