import ./estimate { Estimate, Share }
import ./question { Name }
import ./ranking { Entry, Place }

// These read a table as a ranger would, and share nothing with the code that writes it.
fn read_share(word: Str) -> Share {
  percentage = word.strip_suffix("%")?.to_float() else panic("{word} isn't a percentage")
  Share((percentage * 10.0).round().to_int() else panic("it's a small number"))
}

fn read_number(word: Str) -> Int { word.to_int() else panic("{word} isn't a number") }

fn read_positions(word: Str) -> List<Int> {
  var positions = List<Int>()
  if word == "none" { return positions }
  for run in word.split(',') {
    (first, last) = run.cut('-')
    for place in read_number(first)..=read_number(last else first) { positions.push(place - 1) }
  }

  positions
}

test "every share reads back" {
  for share in 0..=1_000 { expect read_share(percent(share)) == share }
}

// `is_close` says, for each position, whether it's too close to call.
data Row { shares: [Share; 3], reports: Size, is_close: List<Bool> }

test "a ranger can read the whole ranking back from the table" (rows: List<Row>, extra: u8) {
  places = List.filled_by(rows.size, i => {
    row = rows[i]
    shares = row.shares.sorted()
    estimate = Estimate { low: shares[0], share: shares[1], high: shares[2], reports: row.reports }
    Place {
      entry: Entry { name: Name("t{i}"), estimate },
      too_close: List.filled_by(row.is_close.size, j => Int(j)).filter(j => row.is_close[j]),
    }
  })

  unreported = List.filled_by(extra % 3, i => Name("new-{i}"))
  shown = lines(:trail, Ranking { places, unreported })
  expect shown.size == 1 + places.size + unreported.size

  for i, place in places {
    [number, name, share, low, high, reports, too_close] =
      shown[i + 1].words().list()[..] else panic("a row has seven cells")

    expect read_number(number) == i + 1 and name == place.entry.name
    expect read_positions(too_close) == place.too_close
    expect place.entry.estimate == Estimate {
      low: read_share(low),
      share: read_share(share),
      high: read_share(high),
      reports: read_number(reports),
    }
  }

  for i, name in unreported {
    expect shown[1 + places.size + i].words().list().join(" ") == "- {name} - - - 0 -"
  }
}
