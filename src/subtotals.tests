test "a thousand is a thousand whole units, whatever the decimal places" {
  places: Places = each(0, 2, 27)
  var sums = Subtotals.new()
  for category in ["b", "a", "b"] { sums.add(category, money.scale(1_300, 0, places)) }

  summary = sums.in_thousands(places, Set())
  expect summary.rounded_total == 4
  expect summary.shares.map(share => "{share.subtotal.category}={share.rounded}") == ["a=1", "b=3"]
}

test "a category over the limit is refused" {
  var sums = Subtotals.new()
  for i in 0..max_categories { sums.add("{i}", 1) }
  sums.add("0", 1)
  expect sums.add("one more", 1) fails Refusal { reason: "more than 50000 categories", .. }
}

test "the limit on categories holds across batches" {
  var all = Subtotals.new(), batch = Subtotals.new()
  for i in 1..max_categories { all.add("{i}", 1) }
  for category in ["1", "new"] { batch.add(category, 1) }
  all.add_all(batch)
  expect all.by_category.size == 50_000 and all.total == 50_001

  batch.add("one more", 1)
  expect all.add_all(batch) fails Refusal { reason: "more than 50000 categories", .. }
}

test "the limit on a subtotal, and on the total, holds across batches" {
  half = Money(5 * number.power_of_ten(33))
  (first, second) = each((half, -half), (half / 2, half / 2))
  var all = Subtotals.new(), batch = Subtotals.new()
  batch.add("a", first)
  batch.add("b", second)
  all.add_all(batch)
  expect all.add_all(batch) fails Refusal { reason: "a sum has more than 34 digits", .. }
}
