// The running totals for the reports that share a version and a flip probability.
import server/store

pub const min_flip = 10

// The percent chance with which a phone flipped each answer. Below this range an answer could be
// relied on, and at 50 it would say nothing at all.
pub type Flip = Int where min_flip <= it <= 49

claim every flip: Flip { flip >= 10 }  // README.md promises this, whatever the constant says.

// `yeses` has a count for each question, of the reports that said yes to it.
pub type Tally { pub readonly reports: Size = 0, pub readonly yeses: List<Size> }
  claim every count in @yeses { count <= @reports }

pub Tally is store.Row, Equal

pub fn Tally.new(question_count: Size) -> Tally {
  claim result.reports == 0 and result.yeses.size == question_count
  claim every count in result.yeses { count == 0 }

  Tally { yeses: List.filled(question_count, 0) }
}

pub spec fn Tally.is_just(self, answers: [Bool]) -> Bool {
  @reports == 1 and @yeses.size == answers.size and every i, is_yes in answers {
    @yeses[i] == if is_yes { 1 } else { 0 }
  }
}

pub spec fn Tally.is_one_report_after(self, before: Tally, answers: [Bool]) -> Bool {
  @reports == before.reports + 1
    and @yeses.size == answers.size
    and before.yeses.size == answers.size
    and every i, is_yes in answers {
      @yeses[i] == before.yeses[i] + if is_yes { 1 } else { 0 }
    }
}

pub fn Tally.add(edit self, answers: [Bool]) {
  require answers.size == @yeses.size

  claim @is_one_report_after(old self, answers)

  @reports += 1
  for i, is_yes in answers {
    if is_yes { @yeses[i] += 1 }
  }
}

// Whether this has at least as many yeses as `before`, and as many noes, for each question.
pub spec fn Tally.keeps_answers_of(self, before: Tally) -> Bool {
  @yeses.size == before.yeses.size and every i, count in @yeses {
    count >= before.yeses[i] and @reports - count >= before.reports - before.yeses[i]
  }
}

// Returns whether counting more reports could have turned `before` into this.
pub fn Tally.follows(self, before: Tally) -> Bool {
  claim result == @keeps_answers_of(before)

  if @yeses.size != before.yeses.size { return false }
  for i, count in @yeses {
    if not (0 <= count - before.yeses[i] <= @reports - before.reports) { return false }
  }

  true
}

// Takes out reports that were counted in this tally.
// allow(slow-guard): it goes through the same counts anyway.
fn Tally.subtract(edit self, part: Tally) {
  require @follows(part)

  claim @reports == old @reports - part.reports
  claim @yeses.size == (old @yeses).size and @yeses.size == part.yeses.size
  claim every i, count in @yeses { count == (old @yeses)[i] - part.yeses[i] }

  @yeses = List.filled_by(@yeses.size, i => Size(@yeses[i] - part.yeses[i]))
  @reports -= part.reports
}

// One version's tallies. A flip probability that has no reports has no tally.
pub type Tallies = Map<Flip, Tally>

pub fn total_reports(tallies: Tallies) -> Int { tallies.map((_, counts) => counts.reports).sum() }

// A tally's number of yeses to the question at `position`, or with none its number of reports.
pub spec fn count_at(tallies: Tallies, flip: Flip, position: Size?) -> Int {
  counts = tallies.get(flip) else return 0
  at = position else return counts.reports
  counts.yeses.get(at) else 0
}

// Takes out reports that were counted in these tallies.
pub fn subtract(edit tallies: Tallies, part: Tallies) {
  claim every flip: Flip {
    every position: Size? {
      count_at(tallies, flip, position)
        == count_at(old tallies, flip, position) - count_at(part, flip, position)
    }
  }

  for flip, counts in part {
    invariant every other: Flip {
      every position: Size? {
        count_at(tallies, other, position)
          == count_at(old tallies, other, position)
            - if _rest.has(other) { 0 } else { count_at(part, other, position) }
      }
    }

    tallies[flip].subtract(counts)
    if tallies[flip].reports == 0 { tallies.swap_remove(flip) }
  }
}
