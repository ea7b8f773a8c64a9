// Compares two seasons' trails or pages, each with itself.
import ./change { Call, Change }
import ./estimate { Share, gather, own_reports, own_share }
import ./listing { is_asked, is_listed, names_listed }
import ./question { Kind, Name, Question }
import ./questionnaire { Questionnaire }

// A share is none if its season has no reports about the question, and then so is the change.
pub data Row { name: Name, before: Share?, after: Share?, change: Change?, call: Call }

// `before` and `after` are the versions that the two seasons' tables are made from.
pub fn of(
  kind: Kind,
  before: [Questionnaire],
  after: [Questionnaire],
  hidden: Set<Question>,
) -> List<Row> {
  // Each question that either season asks and that isn't hidden is listed once, and nothing else
  // is.
  claim every name: Name {
    result.count(row => row.name == name)
      == if is_listed(Question { kind, name }, before, hidden)
          or is_listed(Question { kind, name }, after, hidden) {
            1
          } else {
            0
          }
  }

  // Each has its own row, with a range that allows for the list's length.
  claim every row in result {
    row == row_for(Question { kind, name: row.name }, before, after, result.size)
  }

  // What's hidden has no say in another question's shares.
  claim every row in result {
    is_own_share(row.before, Question { kind, name: row.name }, before)
      and is_own_share(row.after, Question { kind, name: row.name }, after)
  }

  names = names_listed(kind, before + after, hidden)
  names.map(name => row_for(Question { kind, name }, before, after, names.size))
}

spec fn is_own_share(shown: Share?, asked: Question, versions: [Questionnaire]) -> Bool {
  share = shown else return own_reports(asked, versions) == 0
  own_reports(asked, versions) != 0 and share == own_share(asked, versions)
}

fn row_for(
  asked: Question,
  before: [Questionnaire],
  after: [Questionnaire],
  list_size: Size,
) -> Row {
  require list_size > 0

  claim result.name == asked.name
  claim result.before == estimate.of(asked, before, list_size)?.share
  claim result.after == estimate.of(asked, after, list_size)?.share
  claim result.change == change.between(gather(asked, before), gather(asked, after), list_size)
  claim result.call == change.call_for(result.change)

  // Nothing is said to have changed unless both seasons asked, and have reports.
  claim (result.call is :unknown) == (result.before is none or result.after is none)
  claim is_asked(asked, before) and is_asked(asked, after) or result.call is :unknown

  earlier = gather(asked, before)
  later = gather(asked, after)
  moved = change.between(earlier, later, list_size)
  Row {
    name: asked.name,
    before: earlier.estimate(list_size)?.share,
    after: later.estimate(list_size)?.share,
    change: moved,
    call: change.call_for(moved),
  }
}
