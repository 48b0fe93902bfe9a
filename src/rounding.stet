// Rounds subtotals so that they still add up, by the largest remainder method.
import ./money { Money }

pub data Subtotal { category: Text, exact: Money }

// `rounded` is a count of units, such as thousands.
pub data Share { subtotal: Subtotal, rounded: i128 }

// The order in which subtotals are rounded up. One that's pinned to the unit above it is the first,
// and one that's pinned to the unit below is the last.
table Turn    | rank: Int {
  pinned_up   | 1
  unpinned    | 2
  pinned_down | 3
}

// Returns the nearest count of units. A half goes away from zero.
pub fn nearest(exact: i128, unit: i128) -> i128 {
  require unit >= 1
  claim is_nearest(result, exact, unit)

  exact.div_round(unit, :half_up) else panic("the unit is positive")
}

// Rounds every subtotal down, and then rounds up as many as it takes to reach `target`. They go by
// turn, then those that lost the most first, and in a tie, the category that sorts first. So a pin
// gives way only if `target` can't be reached otherwise. The result is in order of category, so it
// doesn't depend on the order of the records.
pub fn share_out(
  take subtotals: List<Subtotal>,
  unit: i128,
  target: i128,
  pins: Set<Text>,
) -> List<Share> {
  require unit >= 1
  proved require -unit < target * unit - subtotals.sum(each => each.exact) < unit
  claim result.sum(share => share.rounded) == target
  claim every share in result { -unit < share.rounded * unit - share.subtotal.exact < unit }
  claim is_permutation(result.map(share => share.subtotal), old subtotals)
  claim keeps_pins(result, unit, pins)

  subtotals.sort_by(
    each => (each.turn(unit, pins).rank, -each.exact.floor_mod(unit), each.category[..])
  )
  prove every later in 0..subtotals.size {
    every earlier in 0..later {
      turn_of(subtotals[earlier], unit, pins).rank <= turn_of(subtotals[later], unit, pins).rank
    }
  }

  var shortfall = target
  for at, subtotal in subtotals {
    invariant shortfall == target - floor_sum(subtotals[..at], unit)

    // The exact sum lies between the sum of them all rounded down, and of them all rounded up.
    invariant (target - shortfall) * unit <= subtotals[..at].sum(each => each.exact)
    invariant subtotals[..at].sum(each => each.exact)
      <= (target - shortfall + inexact_count(subtotals[..at], unit)) * unit

    shortfall -= subtotal.exact.floor_div(unit)
  }

  var shares = List<Share>()
  for at, subtotal in subtotals {
    // Enough subtotals are left that can be rounded up.
    invariant 0 <= shortfall <= inexact_count(subtotals[at..], unit)
    invariant shares.sum(share => share.rounded) + shortfall + floor_sum(subtotals[at..], unit)
      == target
    invariant shares.map(share => share.subtotal) == subtotals[..at]

    // Once one has been rounded down, none is rounded up.
    invariant shortfall == 0 or every share in shares { share.moved(unit) >= 0 }
    invariant every later in 0..shares.size {
      every earlier in 0..later {
        shares[earlier].moved(unit) >= 0 or shares[later].moved(unit) <= 0
      }
    }

    var rounded = subtotal.exact.floor_div(unit)
    if shortfall > 0 and subtotal.exact.floor_mod(unit) > 0 {
      rounded += 1
      shortfall -= 1
    }

    shares.push(Share { subtotal, rounded })
  }

  proof turns_keep_pins(shares, unit, pins)
  shares.sort_by(share => share.subtotal.category[..])
  shares
}

fn Subtotal.turn(self, unit: i128, pins: Set<Text>) -> Turn {
  require unit >= 1
  claim result == turn_of(self, unit, pins)

  if not pins.has(@category) { return :unpinned }
  if nearest(@exact, unit) > @exact.floor_div(unit) { :pinned_up } else { :pinned_down }
}

// No count of units is nearer to `exact`, and if one is as near, this is the further from zero.
pub spec fn is_nearest(count: Int, exact: Int, unit: Int) -> Bool {
  twice_moved = 2 * (count * unit - exact)
  if exact >= 0 { -unit < twice_moved <= unit } else { -unit <= twice_moved < unit }
}

// A pinned share is above its nearest unit only if no share could go up in its place, and below it
// only if none could go down.
pub spec fn keeps_pins(shares: [Share], unit: Int, pins: Set<Text>) -> Bool {
  every share in shares {
    every other in shares {
      not (pins.has(share.subtotal.category)
        and not share.is_at_nearest(unit)
        and share.moved(unit).sign() == -other.moved(unit).sign()
        and not (pins.has(other.subtotal.category) and other.is_at_nearest(unit)))
    }
  }
}

// No pin gives way needlessly. This is put without the rule for who takes up the rounding: if any
// counts that add up to the same would keep every pin, then so do these shares.
pub proof fn pins_are_kept_if_they_can_be(
  shares: [Share],
  counts: [Int],
  unit: Int,
  pins: Set<Text>,
) {
  require keeps_pins(shares, unit, pins)
  require every share in shares { -unit < share.moved(unit) < unit }
  require counts.size == shares.size and counts.sum() == shares.sum(share => share.rounded)
  require every at, share in shares {
    -unit < counts[at] * unit - share.subtotal.exact < unit
      and (not pins.has(share.subtotal.category)
        or is_nearest(counts[at], share.subtotal.exact, unit))
  }

  claim every share in shares {
    not pins.has(share.subtotal.category) or share.is_at_nearest(unit)
  }

  differences_cancel(shares, counts)
}

proof fn differences_cancel(shares: [Share], counts: [Int]) {
  require counts.size == shares.size

  spec excess = shares.sum(share => share.rounded) - counts.sum()
  spec none_below = every at, share in shares { share.rounded >= counts[at] }
  spec none_above = every at, share in shares { share.rounded <= counts[at] }
  claim if none_below { excess >= 0 and (excess > 0 or none_above) }
  claim if none_above { excess <= 0 and (excess < 0 or none_below) }

  if not shares.is_empty() {
    differences_cancel(shares[..shares.size - 1], counts[..counts.size - 1])
  }
}

spec fn Share.moved(self, unit: Int) -> Int { @rounded * unit - @subtotal.exact }

spec fn Share.is_at_nearest(self, unit: Int) -> Bool { is_nearest(@rounded, @subtotal.exact, unit) }

spec fn turn_of(subtotal: Subtotal, unit: i128, pins: Set<Text>) -> Turn {
  opaque
  if unit < 1 or not pins.has(subtotal.category) { return :unpinned }
  if is_nearest(subtotal.exact.floor_div(unit), subtotal.exact, unit) {
    :pinned_down
  } else {
    :pinned_up
  }
}

proof fn turns_keep_pins(shares: [Share], unit: i128, pins: Set<Text>) {
  require every share in shares { -unit < share.moved(unit) < unit }
  require every later in 0..shares.size {
    every earlier in 0..later {
      turn_of(shares[earlier].subtotal, unit, pins).rank
          <= turn_of(shares[later].subtotal, unit, pins).rank
        and (shares[earlier].moved(unit) >= 0 or shares[later].moved(unit) <= 0)
    }
  }

  claim keeps_pins(shares, unit, pins)

  prove every share in shares {
    turn_of(share.subtotal, unit, pins)
      == if not pins.has(share.subtotal.category) {
        Turn.unpinned
      } else if share.is_at_nearest(unit) == (share.moved(unit) > 0) {
        Turn.pinned_up
      } else {
        Turn.pinned_down
      }
  }
}

spec fn floor_sum(subtotals: [Subtotal], unit: i128) -> Int {
  if unit < 1 { 0 } else { subtotals.sum(each => each.exact.floor_div(unit)) }
}

spec fn inexact_count(subtotals: [Subtotal], unit: i128) -> Int {
  if unit < 1 { 0 } else { subtotals.count(each => each.exact.floor_mod(unit) > 0) }
}
