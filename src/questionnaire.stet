// The questions that one version of the guide asks, and the tallies of their answers.
import server/store
import ./question { Question }
import ./tally { Flip, Tallies, Tally }

pub const max_questions = 500  // A report then fits in a datagram that no network has to split.

pub type Version = u32

// A report gives its answers in the order of these questions.
pub type Questions = List<Question> where 1 <= it.size <= max_questions and has_no_repeats(it)

fn has_no_repeats(questions: [Question]) -> Bool { Set.of(questions).size == questions.size }

pub type Questionnaire {
  pub readonly questions: Questions,
  pub readonly tallies: Map<Flip, Tally> = Map(),
}
  // No tally has a count for a question that wasn't asked.
  claim every _, counts in @tallies { counts.yeses.size == @questions.size }

pub Questionnaire is store.Row, Equal

pub fn Questionnaire.new(take questions: Questions) -> Questionnaire { Questionnaire { questions } }

pub fn Questionnaire.has_reports(self) -> Bool { not @tallies.is_empty() }

// Whether this is `before` with one more report, in the tally for `flip` and in no other.
pub spec fn Questionnaire.is_one_report_after(
  self,
  before: Questionnaire,
  flip: Flip,
  answers: [Bool],
) -> Bool {
  @questions == before.questions
    and @tallies.get(flip) is some(counts)
    and match before.tallies.get(flip) {
      some(earlier) => counts.is_one_report_after(earlier, answers)
      none => counts.is_just(answers)
    }
    and every other: Flip {
      other == flip or @tallies.get(other) == before.tallies.get(other)
    }
}

pub fn Questionnaire.count(edit self, flip: Flip, answers: [Bool]) {
  require answers.size == @questions.size

  claim @is_one_report_after(old self, flip, answers)
  claim @keeps_answers_of(old self)

  @tallies.get_or_insert_by(flip, () => Tally(answers.size)).add(answers)
}

// Whether this asks the same questions as `before`, and has all of its answers in the same tallies.
pub spec fn Questionnaire.keeps_answers_of(self, before: Questionnaire) -> Bool {
  @questions == before.questions and every flip, earlier in before.tallies {
    @tallies.get(flip) is some(counts) and counts.keeps_answers_of(earlier)
  }
}

// Returns whether counting more reports could have turned `before` into this.
pub fn Questionnaire.follows(self, before: Questionnaire) -> Bool {
  claim result == @keeps_answers_of(before)

  @questions == before.questions
    and before.tallies.all((flip, earlier) => @tallies.get(flip)?.follows(earlier) else false)
}

// Returns the same questions with only a part of their reports, such as one season's.
pub fn Questionnaire.with_only(self, take part: Tallies) -> Questionnaire {
  require part.all((flip, counts) => @tallies.get(flip)?.follows(counts) else false)

  Questionnaire { questions: @questions, tallies: part }
}

pub fn parse_version(word: Str) -> Version? { Version.of(try word.parse_digits(10)) }

// A stored row can't show which of two visitors said yes to a question, since it's just the same if
// they trade their answers to it. Nothing calls this, and it's here to be proved.
pub fn forgets_who_answered(
  row: Questionnaire,
  flip: Flip,
  first: [Bool],
  second: [Bool],
  position: Size,
) -> ProofOnly<Bool> fails nothing {
  require first.size == row.questions.size, second.size == first.size, position < first.size

  claim result

  proof maps_go_by_entries()
  var first_traded = copy first, second_traded = copy second
  first_traded[position] = second[position]
  second_traded[position] = first[position]

  var actual = copy row, traded = copy row
  actual.count(flip, first)
  actual.count(flip, second)
  traded.count(flip, first_traded)
  traded.count(flip, second_traded)
  prove actual.tallies[flip].reports == traded.tallies[flip].reports
  prove every i in 0..first.size {
    actual.tallies[flip].yeses[i] == traded.tallies[flip].yeses[i]
  }

  proof_only(identical(actual, traded))
}
