// Rounds to thousands, with the categories in the order given.
fn thousands(amounts: [Money]) -> List<i128> {
  subtotals =
    List.filled_by(amounts.size, i => Subtotal { category: i.zero_pad(6), exact: amounts[i] })
  share_out(subtotals.reversed(), 1000, nearest(amounts.sum(), 1000)).map(share => share.rounded)
}

expect nearest(1499, 1000) == 1
expect nearest(2500, 1000) == 3
expect nearest(-2500, 1000) == -3

expect thousands([]) == []
expect thousands([1400, 1450, 1300]) == [1, 2, 1]
expect thousands([1600, 1550, 1700]) == [2, 1, 2]
expect thousands([-1400, -1450, -1300]) == [-1, -2, -1]
expect thousands([2000, 0, 400, 400, 400]) == [2, 0, 1, 0, 0]
expect thousands([500, -500]) == [1, -1]

test "no other way to add up moves the subtotals less" (small: List<i16>) {
  amounts = small.map(amount => Money(amount))
  rounded = thousands(amounts)
  expect rounded.sum() == nearest(amounts.sum(), 1000)

  // Otherwise, passing a thousand from one subtotal to another would bring the two closer.
  moves = List.filled_by(amounts.size, i => rounded[i] * 1000 - amounts[i])
  expect moves.all(one => one.abs() < 1000 and moves.all(other => one - other <= 1000))
}
