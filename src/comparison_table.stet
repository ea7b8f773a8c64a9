// Lays a comparison out for a ranger to read.
import unicode
import ./change { Points }
import ./comparison { Row }
import ./estimate { percent }
import ./question { Kind }

// Returns a line of headings, and then a line for each trail or page.
pub fn lines(kind: Kind, compared: [Row]) -> List<Text> {
  var rows: List<List<Text>> = [[kind.name, "before", "after", "change", "low", "high", "call"]]
  for row in compared {
    rows.push([
      row.name,
      row.before.map(share => percent(share)) else "-",
      row.after.map(share => percent(share)) else "-",
      row.change.map(moved => signed(moved.points)) else "-",
      row.change.map(moved => signed(moved.low)) else "-",
      row.change.map(moved => signed(moved.high)) else "-",
      row.call.word,
    ])
  }

  formatted = unicode.format_table(rows, [:left, :right, :right, :right, :right, :right, :left])
  formatted.lines().map(line => Text(line))
}

fn signed(points: Points) -> Text {
  sign = if points > 0 { "+" } else if points < 0 { "-" } else { "" }
  "{sign}{points.abs() / 10}.{points.abs() % 10}"
}

expect signed(20) == "+2.0" and signed(-200) == "-20.0" and signed(-1) == "-0.1"
expect signed(0) == "0.0"

test "every change reads back" {
  for points in -1_000..=1_000 { expect signed(points).to_float() == F64(points) / 10.0 }
}
