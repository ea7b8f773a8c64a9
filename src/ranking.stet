// Puts trails or pages in order of use, and says which places are too close to call.
import ./estimate { Estimate, Share, own_reports, own_share }
import ./listing { is_listed, names_listed }
import ./question { Kind, Name, Question }
import ./questionnaire { Questionnaire }

pub data Entry { name: Name, estimate: Estimate }

// `too_close` has the positions in the ranking that this entry can't be told apart from.
pub data Place { entry: Entry, too_close: List<Int> }

// `unreported` has the names that were asked about, but only by versions with no reports.
pub data Ranking { places: List<Place>, unreported: List<Name> }

pub fn of(kind: Kind, versions: [Questionnaire], hidden: Set<Question>) -> Ranking {
  // Each question of this kind that isn't hidden is listed once, and nothing else is.
  claim every name: Name {
    result.places.count(place => place.entry.name == name) + result.unreported.count_of(name)
      == if is_listed(Question { kind, name }, versions, hidden) { 1 } else { 0 }
  }

  // Each has its own estimate, from every version, with a range that allows for the list's length.
  spec list_size = result.places.size + result.unreported.size
  claim every place in result.places {
    estimate.of(Question { kind, name: place.entry.name }, versions, list_size)
      == place.entry.estimate
  }

  claim every name in result.unreported {
    estimate.of(Question { kind, name }, versions, list_size) is none
  }

  // What's hidden has no say in another question's share or its number of reports.
  claim every place in result.places {
    place.entry.estimate.share == own_share(Question { kind, name: place.entry.name }, versions)
      and place.entry.estimate.reports
        == own_reports(Question { kind, name: place.entry.name }, versions)
  }

  claim every name in result.unreported { own_reports(Question { kind, name }, versions) == 0 }

  claim is_in_order(result.places)
  claim every_call_is_right(result.places) and makes_every_call(result.places)

  names = names_listed(kind, versions, hidden)
  var entries = List<Entry>(), unreported = List<Name>()
  for done, name in names {
    invariant entries.size + unreported.size == done
    invariant every other: Name {
      entries.count(entry => entry.name == other) + unreported.count_of(other)
        == names[..done].count_of(other)
    }

    invariant every entry in entries {
      estimate.of(Question { kind, name: entry.name }, versions, names.size) == entry.estimate
    }

    match estimate.of(Question { kind, name }, versions, names.size) {
      some(found) => entries.push(Entry { name, estimate: found })
      none => unreported.push(name)
    }
  }

  Ranking { places: rank(entries), unreported }
}

// Entries with the same share stay in the order that they were given.
fn rank(entries: [Entry]) -> List<Place> {
  claim is_permutation(result.map(place => place.entry), entries)
  claim every name: Name {
    result.count(place => place.entry.name == name) == entries.count(entry => entry.name == name)
  }

  claim is_in_order(result)
  claim every_call_is_right(result)
  claim makes_every_call(result)

  ordered = entries.sorted_by(entry => -entry.estimate.share)
  List.filled_by(ordered.size, i => Place {
    entry: ordered[i],
    too_close: too_close_to(i, ordered),
  })
}

fn too_close_to(position: Size, entries: [Entry]) -> List<Int> {
  require position < entries.size

  claim every j: Int {
    result.has(j)
      == (0 <= j < entries.size
        and j != position
        and overlap(entries[position].estimate, entries[j].estimate))
  }

  own = entries[position].estimate
  var positions = List<Int>()
  for j, other in entries {
    is_apart = own.low > other.estimate.high or other.estimate.low > own.high
    if j != position and not is_apart { positions.push(j) }
  }

  positions
}

spec fn is_in_order(places: [Place]) -> Bool {
  every i in 1..places.size {
    places[i - 1].entry.estimate.share >= places[i].entry.estimate.share
  }
}

// If the true shares are in their ranges, then every call that's made is right.
spec fn every_call_is_right(places: [Place]) -> Bool {
  every i, upper in places {
    every j in i + 1..places.size {
      upper.too_close.has(j) and places[j].too_close.has(i)
        or is_surely_ahead(upper.entry.estimate, places[j].entry.estimate)
    }
  }
}

// Every call that the ranges allow is made.
spec fn makes_every_call(places: [Place]) -> Bool {
  every i, place in places {
    every j in place.too_close {
      0 <= j < places.size and j != i and overlap(place.entry.estimate, places[j].entry.estimate)
    }
  }
}

spec fn overlap(a: Estimate, b: Estimate) -> Bool { max(a.low, b.low) <= min(a.high, b.high) }

spec fn is_surely_ahead(a: Estimate, b: Estimate) -> Bool {
  every true_a in a.low..=a.high {
    every true_b in b.low..=b.high { true_a > true_b }
  }
}
