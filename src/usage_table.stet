// Lays a ranking out for a ranger to read.
import unicode
import ./estimate { Share }
import ./question { Kind }
import ./ranking { Ranking }

// Returns a line of headings, and then a line for each trail or page.
pub fn lines(kind: Kind, ranked: Ranking) -> List<Text> {
  var rows: List<List<Text>> = [
    ["place", kind.name, "used by", "low", "high", "reports", "too close to call with"],
  ]
  for position, place in ranked.places {
    found = place.entry.estimate
    rows.push([
      "{position + 1}",
      place.entry.name,
      percent(found.share),
      percent(found.low),
      percent(found.high),
      "{found.reports}",
      place_list(place.too_close),
    ])
  }

  for name in ranked.unreported { rows.push(["-", name, "-", "-", "-", "0", "-"]) }

  formatted = unicode.format_table(rows, [:right, :left, :right, :right, :right, :right, :left])
  formatted.lines().map(line => Text(line))
}

fn percent(share: Share) -> Text { "{share / 10}.{share % 10}%" }

expect percent(0) == "0.0%" and percent(305) == "30.5%" and percent(1_000) == "100.0%"

// Writes rising positions as places, which start from 1, with neighbors joined into runs.
fn place_list(positions: [Int]) -> Text {
  if positions.is_empty() { return "none" }
  var runs = List<Text>(), start = 0
  for i, position in positions {
    if positions.get(i + 1) == position + 1 { continue }
    runs.push(if i == start { "{position + 1}" } else { "{positions[start] + 1}-{position + 1}" })
    start = i + 1
  }

  runs.join(",")
}

expect place_list([]) == "none"
expect place_list([0, 1, 2, 4, 6, 7]) == "1-3,5,7-8"
