test "a thousand is a thousand whole units, whatever the decimal places" {
  places: Places = each(0, 2, 27)
  var sums = Subtotals.new()
  for category in ["b", "a", "b"] { sums.add(category, money.scale(1_300, 0, places)) }

  summary = sums.in_thousands(places)
  expect summary.rounded_total == 4
  expect summary.shares.map(share => "{share.subtotal.category}={share.rounded}") == ["a=1", "b=3"]
}

test "a category over the limit is refused" {
  var sums = Subtotals.new()
  for i in 0..max_categories { sums.add("{i}", 1) }
  sums.add("0", 1)
  expect sums.add("one more", 1) fails Refusal { reason: "more than 50000 categories" }
}
