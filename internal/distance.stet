// Rounds an exact length to a distance that someone would say.

// Lengths are exact to the millimeter, so adding them up loses nothing.
pub type Meters = Decimal(3)

pub type Units = metric | imperial

// An amount of 0 means that the length is less than half of the unit.
pub type Distance = meters(Int) | tenths_of_km(Int) | feet(Int) | tenths_of_mile(Int)

// These are in tenths of a millimeter, in which a foot is a whole number too.
const meter = 10_000
const foot = 3_048

// From this many meters or feet, a length would round to 1,000, so it's given in the larger unit.
const large_from = 995

pub fn round(length: Meters, units: Units) -> Distance {
  require length >= 0
  claim is_nearest(result, length)
  claim (result is :meters(_) | :tenths_of_km(_)) == (units == :metric)

  exact = i128(length.units) * 10
  match units {
    :metric if exact < large_from * meter => :meters(round_small(exact, meter))
    :metric => :tenths_of_km(nearest_count(exact, 100 * meter))
    :imperial if exact < large_from * foot => :feet(round_small(exact, foot))
    :imperial => :tenths_of_mile(nearest_count(exact, 528 * foot))
  }
}

fn round_small(exact: i128, unit: Int) -> Int {
  step = if exact < 20 * unit { 1 } else if exact < 100 * unit { 5 } else { 10 }
  nearest_count(exact, step * unit) * step
}

// A half rounds up.
fn nearest_count(exact: i128, step: Int) -> Int { Int((exact + step / 2) / step) }

// Says that a distance is a round number, and within half a step of the length. The larger
// unit is only for a length that would round to 1,000 of the smaller.
pub spec fn is_nearest(distance: Distance, length: Meters) -> Bool {
  micrometers = length.units * 1_000
  match distance {
    :meters(n) => is_nearest_small(n, 1_000_000, micrometers)
    :feet(n) => is_nearest_small(n, 304_800, micrometers)
    :tenths_of_km(n) =>
      micrometers >= 995_000_000 and (n * 100_000_000 - micrometers).abs() <= 50_000_000
    :tenths_of_mile(n) =>
      micrometers >= 995 * 304_800 and (n * 160_934_400 - micrometers).abs() <= 80_467_200
  }
}

spec fn is_nearest_small(n: Int, unit: Int, exact: Int) -> Bool {
  twice_the_error = 2 * (n * unit - exact).abs()
  if exact < 20 * unit { return twice_the_error <= unit }
  if exact < 100 * unit { return n % 5 == 0 and twice_the_error <= 5 * unit }
  n % 10 == 0 and n < 1_000 and twice_the_error <= 10 * unit
}
