// A temperature, or a difference of two, and how far gauge error could move it.
import ./units { Degrees }

// This has room for any two temperatures and their errors, and keeps a run's sums from overflowing.
pub type Amount = Degrees where -4000 <= it <= 4000

// `value` takes the gauges at their word. The truth is between `low` and `high`, which are the
// worst cases. A bound is none if finding it would mean extrapolating a table.
pub data Estimate { value: Amount, low: Amount?, high: Amount? }

pub spec fn Estimate.allows(self, actual: Degrees) -> Bool {
  (@low else actual) <= actual <= (@high else actual)
}

pub fn around(value: Degrees, error: Degrees) -> Estimate {
  Estimate { value, low: value - error, high: value + error }
}

pub fn Estimate.minus(self, other: Estimate) -> Estimate {
  Estimate {
    value: @value - other.value,
    low: difference(@low, other.high),
    high: difference(@high, other.low),
  }
}

pub fn Estimate.width(self) -> Degrees? { difference(@high, @low) }

// Whether this is more than `gap` above the other, beyond gauge error.
pub fn Estimate.is_above(self, other: Estimate, gap: Degrees) -> Bool {
  difference(@low, other.high) is some(least) and least > gap
}

// Returns the mean of their values, with bounds that take in all of theirs.
pub fn covering(estimates: [Estimate]) -> Estimate {
  require not estimates.is_empty()
  claim result.covers(estimates)

  lows = estimates.filter_map(each => each.low)
  highs = estimates.filter_map(each => each.high)
  Estimate {
    value: estimates.sum(each => each.value).div(estimates.size, :half_up),
    low: if lows.size == estimates.size { lows.min() } else { none },
    high: if highs.size == estimates.size { highs.max() } else { none },
  }
}

pub spec fn Estimate.covers(self, parts: [Estimate]) -> Bool {
  is_rounded_mean(@value.units, parts.sum(part => part.value.units), parts.size)
    and match @low {
      some(least) => every part in parts { part.low is some(low) and least <= low }
        and any part in parts { part.low == least }
      none => any part in parts { part.low is none }
    }
    and match @high {
      some(greatest) => every part in parts { part.high is some(high) and high <= greatest }
        and any part in parts { part.high == greatest }
      none => any part in parts { part.high is none }
    }
}

// It's the nearest whole number, and an exact half goes away from zero.
spec fn is_rounded_mean(mean: Int, total: Int, count: Int) -> Bool {
  excess = 2 * (mean * count - total)
  if total >= 0 { -count < excess <= count } else { -count <= excess < count }
}

fn difference(a: Degrees?, b: Degrees?) -> Degrees? { (try a) - (try b) }

expect around(50, 1).minus(around(40, 0.5)) == around(10, 1.5)

expect around(50, 1).minus(Estimate { value: 40, low: 39, high: none })
  == Estimate { value: 10, low: none, high: 12 }

expect Estimate { value: 40, low: 39, high: 42 }.width() == 3

expect covering([around(10, 1), around(20.01, 12)])
  == Estimate { value: 15.01, low: 8.01, high: 32.01 }

expect covering([around(0, 1), around(-0.01, 1)]).value == -0.01
expect covering([around(0, 1), around(0, 1), around(0.01, 1)]).value == 0

expect covering([around(50, 1), Estimate { value: 40, low: 39, high: none }])
  == Estimate { value: 45, low: 39, high: none }
