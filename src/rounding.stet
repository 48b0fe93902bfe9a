// Rounds subtotals so that they still add up, by the largest remainder method.
import ./money { Money }

pub data Subtotal { category: Text, exact: Money }

// `rounded` is a count of units, such as thousands.
pub data Share { subtotal: Subtotal, rounded: i128 }

// Returns the nearest count of units. A half goes away from zero.
pub fn nearest(exact: i128, unit: i128) -> i128 {
  require unit >= 1
  claim -unit <= 2 * (result * unit - exact) <= unit

  exact.div_round(unit, :half_up) else panic("the unit is positive")
}

// Rounds every subtotal down, and then rounds up as many as it takes to reach `target`. They go by
// turn, then those that lost the most first, and in a tie, the category that sorts first. So a pin
// gives way only if `target` can't be reached otherwise. The result is in order of category, so it
// doesn't depend on the order of the records.
pub fn share_out(
  take subtotals: List<Subtotal>,
  unit: i128,
  target: i128,
  pins: Set<Text>,
) -> List<Share> {
  require unit >= 1
  proved require -unit < target * unit - subtotals.sum(each => each.exact) < unit
  claim result.sum(share => share.rounded) == target
  claim every share in result { -unit < share.rounded * unit - share.subtotal.exact < unit }
  claim is_permutation(result.map(share => share.subtotal), old subtotals)

  subtotals.sort_by(each => (each.turn(unit, pins), -each.exact.floor_mod(unit), each.category[..]))

  var shortfall = target
  for at, subtotal in subtotals {
    invariant shortfall == target - floor_sum(subtotals[..at], unit)

    // The exact sum lies between the sum of them all rounded down, and of them all rounded up.
    invariant (target - shortfall) * unit <= subtotals[..at].sum(each => each.exact)
    invariant subtotals[..at].sum(each => each.exact)
      <= (target - shortfall + inexact_count(subtotals[..at], unit)) * unit

    shortfall -= subtotal.exact.floor_div(unit)
  }

  var shares = List<Share>()
  for at, subtotal in subtotals {
    // Enough subtotals are left that can be rounded up.
    invariant 0 <= shortfall <= inexact_count(subtotals[at..], unit)
    invariant shares.sum(share => share.rounded) + shortfall + floor_sum(subtotals[at..], unit)
      == target
    invariant shares.map(share => share.subtotal) == subtotals[..at]

    var rounded = subtotal.exact.floor_div(unit)
    if shortfall > 0 and subtotal.exact.floor_mod(unit) > 0 {
      rounded += 1
      shortfall -= 1
    }

    shares.push(Share { subtotal, rounded })
  }

  shares.sort_by(share => share.subtotal.category[..])
  shares
}

// A subtotal that's pinned to the unit above it is the first to be rounded up, and one that's
// pinned to the unit below is the last.
fn Subtotal.turn(self, unit: i128, pins: Set<Text>) -> Int {
  require unit >= 1

  if not pins.has(@category) { return 2 }
  if nearest(@exact, unit) > @exact.floor_div(unit) { 1 } else { 3 }
}

spec fn floor_sum(subtotals: [Subtotal], unit: i128) -> Int {
  if unit < 1 { 0 } else { subtotals.sum(each => each.exact.floor_div(unit)) }
}

spec fn inexact_count(subtotals: [Subtotal], unit: i128) -> Int {
  if unit < 1 { 0 } else { subtotals.count(each => each.exact.floor_mod(unit) > 0) }
}
