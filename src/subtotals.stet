// Adds up amounts by category, and rounds the results to thousands.
import ./money { Money }
import ./number { Places }
import ./refusal { Refusal }
import ./rounding { Share, Subtotal }

const max_categories = 50_000

pub data Posting { category: Text, amount: Money }

pub type Subtotals {
  pub readonly by_category: Map<Text, Money> = Map(),
  pub readonly total: Money = 0,
}
  claim @total == @by_category.values().sum()

// A category that has had no amount has a subtotal of 0.
pub spec fn Subtotals.under(self, category: Str) -> Int { @by_category.get(category) else 0 }

// Each amount has gone to the total and to its own category, and no category is lost or made up.
pub spec fn Subtotals.is_sum_of(self, before: Subtotals, postings: [Posting]) -> Bool {
  @total == before.total + postings.sum(each => each.amount) and every category: Text {
    @under(category)
        == before.under(category)
          + postings.sum(each => if each.category == category { each.amount } else { 0 })
      and @by_category.has(category)
        == (before.by_category.has(category) or postings.any(each => each.category == category))
  }
}

pub fn Subtotals.new() -> Subtotals {
  claim result.by_category.is_empty() and result.total == 0

  Subtotals {}
}

pub fn Subtotals.add(edit self, category: Str, amount: Money) fails Refusal {
  // An amount is refused only at the limits that README.md gives.
  claim succeeds
    == (((old @by_category).size < 50_000 or (old @by_category).has(category))
      and ((old self).under(category) + amount).abs() < pow10(34)
      and (old @total + amount).abs() < pow10(34))

  claim if succeeds { @total == old @total + amount }
  claim if succeeds {
    @by_category.get(category) == ((old @by_category).get(category) else 0) + amount
  }

  claim every other: Text {
    other == category or @by_category.get(other) == (old @by_category).get(other)
  }

  if not @by_category.has(category) { check_category_count(@by_category.size + 1) }
  subtotal = money.add(@by_category.get(category) else 0, amount)
  @total = money.add(@total, amount)
  @by_category[category] = subtotal
}

// True if the two together are within the limits that README.md gives.
pub spec fn Subtotals.has_room_for(self, more: Subtotals) -> Bool {
  added = more.by_category.keys().count(category => not @by_category.has(category))
  @by_category.size + added <= 50_000
    and (@total + more.total).abs() < pow10(34)
    and every category: Text { (@under(category) + more.under(category)).abs() < pow10(34) }
}

pub fn Subtotals.add_all(edit self, more: Subtotals) fails Refusal {
  claim succeeds == (old self).has_room_for(more)
  claim if succeeds { @total == old @total + more.total }

  // Each subtotal goes to its own category, and no category is lost or made up.
  claim if succeeds {
    every category: Text {
      @under(category) == (old self).under(category) + more.under(category)
        and @by_category.has(category)
          == ((old @by_category).has(category) or more.by_category.has(category))
    }
  }

  // Only the results are held to the limits, since a few subtotals may outweigh the total.
  subtotals = more.listed()
  added = subtotals.count(each => not @by_category.has(each.category))
  check_category_count(@by_category.size + added)
  total = money.add(@total, more.total)
  for at, subtotal in subtotals {
    invariant every each in subtotals[..at] {
      (@under(each.category) + each.exact).abs() < pow10(34)
    }

    _ = money.add(@by_category.get(subtotal.category) else 0, subtotal.exact)
  }

  for at, subtotal in subtotals {
    invariant @by_category.values().sum() == old @total + subtotals[..at].sum(each => each.exact)
    invariant every category: Text {
      is_done = subtotals[..at].any(each => each.category == category)
      (@by_category.get(category) else 0)
          == (old self).under(category) + (if is_done { more.under(category) } else { 0 })
        and @by_category.has(category) == ((old @by_category).has(category) or is_done)
    }

    @by_category[subtotal.category] = (@by_category.get(subtotal.category) else 0) + subtotal.exact
  }

  @total = total
}

fn check_category_count(count: Int) fails Refusal {
  if count > max_categories {
    fail Refusal { reason: "more than {max_categories} categories" }
  }
}

// The rounded figures count thousands.
pub data Summary { shares: List<Share>, rounded_total: i128 }

// `places` is how many decimal places the amounts have, and `pins` has the pinned categories.
pub fn Subtotals.in_thousands(self, places: Places, pins: Set<Text>) -> Summary {
  spec thousand = 1000 * pow10(places)

  // The rounded total is the nearest thousand, whatever is pinned, and the subtotals add up to it.
  claim rounding.is_nearest(result.rounded_total, @total, thousand)
  claim result.shares.sum(share => share.rounded) == result.rounded_total

  // Each subtotal moves by less than a thousand.
  claim every share in result.shares {
    -thousand < share.rounded * thousand - share.subtotal.exact < thousand
  }

  // A pin that can be kept is at its own nearest thousand.
  claim rounding.keeps_pins(result.shares, thousand, pins)

  // Each category is there once, with its own subtotal.
  claim is_permutation(result.shares.map(share => share.subtotal), @listed())

  unit = 1000 * number.power_of_ten(places)
  rounded_total = rounding.nearest(@total, unit)
  Summary { shares: rounding.share_out(@listed(), unit, rounded_total, pins), rounded_total }
}

fn Subtotals.listed(self) -> List<Subtotal> {
  claim result.sum(each => each.exact) == @total
  claim result.map(each => each.category) == @by_category.keys()
  claim every each in result { @by_category.get(each.category) == each.exact }

  @by_category.entry_list().map(entry => Subtotal { category: entry.key, exact: entry.value })
}
