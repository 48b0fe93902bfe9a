// Rounds to thousands, with the categories in the order given. `pinned` has positions in `amounts`.
fn thousands(amounts: [Money], pinned: [Int] = []) -> List<i128> {
  subtotals =
    List.filled_by(amounts.size, i => Subtotal { category: i.zero_pad(6), exact: amounts[i] })
  pins = Set.of(pinned.map(i => i.zero_pad(6)))
  shares = share_out(subtotals.reversed(), 1000, nearest(amounts.sum(), 1000), pins)
  shares.map(share => share.rounded)
}

expect nearest(1499, 1000) == 1
expect nearest(2500, 1000) == 3
expect nearest(-2500, 1000) == -3

expect thousands([]) == []
expect thousands([1400, 1450, 1300]) == [1, 2, 1]
expect thousands([1600, 1550, 1700]) == [2, 1, 2]
expect thousands([-1400, -1450, -1300]) == [-1, -2, -1]
expect thousands([2000, 0, 400, 400, 400]) == [2, 0, 1, 0, 0]
expect thousands([500, -500]) == [1, -1]

test "no other way to add up moves the subtotals less" (small: List<i16>) {
  amounts = small.map(amount => Money(amount))
  rounded = thousands(amounts)
  expect rounded.sum() == nearest(amounts.sum(), 1000)

  // Otherwise, passing a thousand from one subtotal to another would bring the two closer.
  moves = List.filled_by(amounts.size, i => rounded[i] * 1000 - amounts[i])
  expect moves.all(one => one.abs() < 1000 and moves.all(other => one - other <= 1000))
}

expect thousands([1450, 1400, 1300], pinned: [0]) == [1, 2, 1]
expect thousands([1600, 1550, 1700], pinned: [1]) == [1, 2, 2]
expect thousands([500, -500, 500, -500], pinned: [1, 2]) == [1, -1, 1, -1]

test "when the pins can't all be kept, those nearest to halfway give way" {
  expect thousands([1400, 1450, 1300], pinned: [0, 1, 2]) == [1, 2, 1]
  expect thousands([1600, 1550, 1700], pinned: [0, 1, 2]) == [2, 1, 2]
  expect thousands([400, 400, 400], pinned: [0, 1, 2]) == [1, 0, 0]
  expect thousands([600, 600, 600], pinned: [0, 1, 2]) == [1, 1, 0]
}

test "a pin gives way before another subtotal moves by a thousand or more" {
  expect thousands([1450, 1400, 2000], pinned: [0, 1]) == [2, 1, 2]
  expect thousands([500, 500, 500, 500, 100], pinned: [0, 1, 2, 3]) == [1, 1, 0, 0, 0]

  // With one pin, only halves can do it.
  expect thousands([500, -1000], pinned: [0]) == [0, -1]
  expect thousands([-500, 1000], pinned: [0]) == [0, 1]
}

// These are coarse, so that there are many halves, ties and whole thousands.
type Hundreds = Int where -25 <= it <= 25
type Drawn = List<(Hundreds, Bool)> where it.size <= 6

test "no other way to add up keeps more pins" (drawn: Drawn) {
  amounts = drawn.map(((hundreds, _)) => Money(100 * hundreds))
  pinned = List.filled_by(drawn.size, i => i).filter(i => drawn[i].1)
  ways = ways_to_add_up(amounts)
  rounded = thousands(amounts, pinned)
  expect ways.has(rounded)
  expect ways.all(way => pins_kept(way, amounts, pinned) <= pins_kept(rounded, amounts, pinned))
}

// Every rounding that adds up to the total's, and moves each amount by less than a thousand.
fn ways_to_add_up(amounts: [Money]) -> List<List<i128>> {
  var ways: List<List<i128>> = [[]]
  for amount in amounts {
    near = List.filled_by(7, i => i128(i - 3)).filter(count => (count * 1000 - amount).abs() < 1000)
    ways = ways.flat_map(way => near.map(count => way + [count]))
  }

  ways.filter(way => way.sum() == nearest(amounts.sum(), 1000))
}

fn pins_kept(rounded: [i128], amounts: [Money], pinned: [Int]) -> Int {
  pinned.count(i => rounded[i] == nearest(amounts[i], 1000))
}
