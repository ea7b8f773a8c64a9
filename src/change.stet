// Works out how far a question's share moved between two seasons, and whether that can be called.
//
// A change is a fraction of the product of two weights, and testing it against its margin squares
// that. A busy park's would outgrow an i128, so they're big integers.
import big { Integer }
import ./estimate { Evidence, caution, full_weight }

// A difference between two shares, in tenths of a percentage point.
pub type Points = Int where -1_000 <= it <= 1_000

pub data Change { low: Points, points: Points, high: Points } where low <= points <= high

// Returns none unless both seasons have reports. It's to be one of `list_size` changes that are
// read together.
pub fn between(before: Evidence, after: Evidence, list_size: Size) -> Change? {
  require before.reports == 0 or before.weight > 0
  require after.reports == 0 or after.weight > 0

  claim (result is none) == (before.reports == 0 or after.reports == 0)
  claim if result is some(found) { found.follows_from(before, after, list_size) }

  // No rounding or cutting off leads to a call. The share itself has moved by a whole margin.
  spec moved = 1_000 * unrounded(before, after)
  spec least = margin_limit(before, after, list_size)
  claim if call_for(result) is :up { covers_margin(moved, least) }
  claim if call_for(result) is :down { covers_margin(-moved, least) }

  if before.reports == 0 or after.reports == 0 { return none }
  before_weight = Integer.from_i128(before.weight)
  after_weight = Integer.from_i128(after.weight)
  tenth = before_weight.mul(after_weight)  // This is 0.1 points, in the same units as `center`.
  difference = Integer.from_i128(after.users)
    .mul(before_weight)
    .sub(Integer.from_i128(before.users).mul(after_weight))

  // The true change is within 100 points, so this can only bring an estimate closer to it.
  center = clamp_within(difference, tenth).mul_int(1_000)
  total_weight = before_weight.add(after_weight)
  limit = tenth.mul(total_weight).mul_int(full_weight).mul_int(caution(list_size))
  prove limit.value() == margin_limit(before, after, list_size)
  proof more_covers_margin(center.value(), moved, least)
  range_around(center, tenth, limit)
}

spec fn Change.follows_from(self, before: Evidence, after: Evidence, list_size: Size) -> Bool {
  tenth = before.weight * after.weight
  center = 1_000 * min(max(unrounded(before, after), -tenth), tenth)
  @is_around(center, tenth, margin_limit(before, after, list_size))
}

// The change is rounded to the nearest tenth of a point, with halves away from zero. Each end of
// the range is the first tenth that's a whole margin away from `center`, or else 100 points.
spec fn Change.is_around(self, center: Int, tenth: Int, limit: Int) -> Bool {
  big.is_rounded_quotient(@points, center, tenth, :half_up)
    and (@low == -1_000 or covers_margin(center - @low * tenth, limit))
    and (@high == 1_000 or covers_margin(@high * tenth - center, limit))
    and not covers_margin(center - (@low + 1) * tenth, limit)
    and not covers_margin((@high - 1) * tenth - center, limit)
}

// The later share less the earlier, neither cut off, as a fraction of the product of their weights.
spec fn unrounded(before: Evidence, after: Evidence) -> Int {
  after.users * before.weight - before.users * after.weight
}

// The margin is the square root of exponent * (1 / Wa + 1 / Wb) / 2, and `caution` is the exponent
// in millionths. This is twice its square, in units where 0.1 points is the product of the weights.
spec fn margin_limit(before: Evidence, after: Evidence, list_size: Size) -> Int {
  before.weight * after.weight * (before.weight + after.weight) * full_weight * caution(list_size)
}

spec fn covers_margin(distance: Int, limit: Int) -> Bool {
  distance >= 0 and 2 * distance * distance >= limit
}

proof fn more_covers_margin(distance: Int, more: Int, limit: Int) {
  claim if covers_margin(distance, limit) and distance <= more { covers_margin(more, limit) }
}

fn range_around(center: Integer, tenth: Integer, limit: Integer) -> Change {
  proved require tenth.value() > 0

  claim result.is_around(center.value(), tenth.value(), limit.value())
  claim if result.low > 0 {
    center.value() > 0 and covers_margin(center.value(), limit.value())
  }

  claim if result.high < 0 {
    center.value() < 0 and covers_margin(-center.value(), limit.value())
  }

  nearest = center.div_rounded(tenth, :half_up)?.to_int() else panic("it's within 100 points")
  points = Points(nearest)
  Change {
    low: low_end(center, points, tenth, limit),
    points,
    high: -low_end(center.neg(), -points, tenth, limit),
  }
}

fn clamp_within(number: Integer, bound: Integer) -> Integer {
  proved require bound.value() >= 0

  claim result.value() == min(max(number.value(), -bound.value()), bound.value())

  if number.compare(bound) > 0 { return bound }
  if number.compare(bound.neg()) < 0 { bound.neg() } else { number }
}

// Returns the highest change that's too far below `center` to be likely, or else -100 points.
fn low_end(center: Integer, points: Points, tenth: Integer, limit: Integer) -> Points {
  proved require center.value() < (points + 1) * tenth.value()

  claim result <= points
  claim result == -1_000 or covers_margin(center.value() - result * tenth.value(), limit.value())
  claim not covers_margin(center.value() - (result + 1) * tenth.value(), limit.value())

  // The answer is from `low` up to just below `likely`, and each step halves that.
  var low = Points(-1_000), likely = points + 1
  while likely - low > 1 {
    invariant low < likely <= points + 1

    middle = Points(low + (likely - low) / 2)
    if is_too_far(center.sub(tenth.mul_int(middle)), limit) {
      low = middle
    } else {
      likely = middle
    }
  }

  low
}

fn is_too_far(error: Integer, limit: Integer) -> Bool {
  claim result == covers_margin(error.value(), limit.value())

  error.sign() >= 0 and error.mul(error).mul_int(2).compare(limit) >= 0
}

pub table Call | word: Str {
  up           | "up"
  down         | "down"
  too_close    | "too-close"
  unknown      | "unknown"
}

pub fn call_for(change: Change?) -> Call {
  claim (result is :unknown) == (change is none)

  // A call is made just when it's right wherever in the range the true change is.
  claim if change is some(found) {
    (result is :up) == (every truth in found.low..=found.high { truth > 0 })
      and (result is :down) == (every truth in found.low..=found.high { truth < 0 })
  }

  found = change else return :unknown
  if found.low > 0 { :up } else if found.high < 0 { :down } else { :too_close }
}
