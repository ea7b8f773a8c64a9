// Lays a ranking out for a ranger to read.
import unicode
import ./estimate { percent }
import ./question { Kind }
import ./ranking { Ranking }

// Returns a line of headings, and then a line for each trail or page.
pub fn lines(kind: Kind, ranked: Ranking) -> List<Text> {
  var rows: List<List<Text>> = [
    ["place", kind.name, "used by", "low", "high", "reports", "too close to call with"],
  ]
  for position, place in ranked.places {
    found = place.entry.estimate
    rows.push([
      "{position + 1}",
      place.entry.name,
      percent(found.share),
      percent(found.low),
      percent(found.high),
      "{found.reports}",
      place_list(place.too_close),
    ])
  }

  for name in ranked.unreported { rows.push(["-", name, "-", "-", "-", "0", "-"]) }

  formatted = unicode.format_table(rows, [:right, :left, :right, :right, :right, :right, :left])
  formatted.lines().map(line => Text(line))
}

// Writes rising positions as places, which start from 1, with neighbors joined into runs.
fn place_list(positions: [Int]) -> Text {
  if positions.is_empty() { return "none" }
  runs_of(positions)
    .map(run => if run.first == run.last {
      "{run.first + 1}"
    } else {
      "{run.first + 1}-{run.last + 1}"
    })
    .join(",")
}

data Run { first: Int, last: Int }

fn runs_of(positions: [Int]) -> List<Run> {
  // No place that's too close to call is left out, and no other is taken in.
  claim every position: Int { positions.has(position) == is_in_a_run(position, result) }

  var runs = List<Run>()
  for position in positions {
    invariant every run in runs { run.first <= run.last }

    if edit runs.last() is some(run) and run.last + 1 == position {
      run.last = position
    } else {
      runs.push(Run { first: position, last: position })
    }
  }

  runs
}

spec fn is_in_a_run(position: Int, runs: [Run]) -> Bool {
  any run in runs { run.first <= position <= run.last }
}

expect place_list([]) == "none"
expect place_list([0, 1, 2, 4, 6, 7]) == "1-3,5,7-8"
