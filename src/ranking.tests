import random
import ./questionnaire { Questions }

fn entry(name: Name, low: Share, share: Share, high: Share) -> Entry {
  Entry { name, estimate: Estimate { low, share, high, reports: 1 } }
}

fn summary(places: [Place]) -> Text {
  places.map(place => "{place.entry.name} {place.too_close}").join(", ")
}

test "ranges that touch are too close to call, and being close isn't passed along" {
  entries = [
    entry("c", 100, 150, 200),
    entry("a", 300, 350, 400),
    entry("b", 200, 250, 300),
    entry("d", 0, 50, 99),
  ]
  expect summary(rank(entries)) == "a [1], b [0, 2], c [1], d []"
}

test "a wide range is too close to places that aren't next to it" {
  entries = [entry("a", 0, 900, 1_000), entry("b", 500, 510, 520), entry("c", 10, 20, 30)]
  expect summary(rank(entries)) == "a [1, 2], b [0], c [0]"
}

test "only one kind is ranked, ties go by name, and a question with no reports has no place" {
  asked =
    ["trail:rim", "page:rim", "trail:falls", "trail:cave"].filter_map(word => question.parse(word))
  var older = Questionnaire(Questions(copy asked[..3]))
  older.count(25, [true, false, true])

  ranking = of(:trail, [older, Questionnaire(Questions(asked))], Set())
  expect summary(ranking.places) == "falls [1], rim [0]"
  expect ranking.unreported == ["cave"]
  expect of(:trail, [], Set()) == Ranking { places: [], unreported: [] }
}

// Among 40 trails there are 780 pairs, so ranges that were each right 19 times in 20 would find a
// winner in most of these surveys.
test "when many trails are used equally, 19 surveys in 20 call none of them" {
  asked = Questions(List.filled_by(40, i => Question { kind: :trail, name: "t{i}" }))
  var rng = random.new(1), surveys_with_a_call = 0
  for _ in 0..40 {
    var version = Questionnaire(asked)
    for _ in 0..400 { version.count(25, asked.map(_ => rng.below(2) == 0)) }
    if of(:trail, [version], Set()).places.any(place => place.too_close.size < 39) {
      surveys_with_a_call += 1
    }
  }

  expect surveys_with_a_call <= 2
}
