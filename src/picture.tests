fn numeric(digits: Digits, places: Places, is_signed: Bool) -> Picture {
  :number(Format { usage: :packed, digits, places, is_signed })
}

expect parse("XX(3)X", :zoned) == :text(5)
expect parse("S9(7)V99", :packed) == numeric(9, 2, true)
expect parse("999", :packed) == numeric(3, 0, false)
expect parse("V9(31)", :packed) == numeric(31, 31, false)
expect parse("S9(7)V99", :packed).size() == 5
expect parse("S9(8)V99", :packed).size() == 6
expect parse("S9(8)V99", :zoned).size() == 10
expect parse("X", :packed) fails _
expect parse("XX", :binary) fails _
expect parse("S9(17)V99", :binary) fails _

test "a binary number takes 2, 4 or 8 bytes, counting its decimal places" {
  (word, size) =
    each(("9", 2), ("S99V99", 2), ("9(4)V9", 4), ("9(9)", 4), ("9(10)", 8), ("V9(18)", 8))
  expect parse(word, :binary).size() == size
}

test "a picture that isn't understood is refused" {
  word = each("", "S", "V", "SX", "X9", "9X", "9V9V9", "9.99", "9P", "9(0)", "9(3", "9()", "9(32)")
  expect parse(word, :zoned) fails _
}
