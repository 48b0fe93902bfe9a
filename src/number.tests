fn packed(digits: Digits, is_signed: Bool = true) -> Format {
  Format { usage: :packed, digits, places: 0, is_signed }
}

fn zoned(digits: Digits) -> Format { Format { usage: :zoned, digits, places: 0, is_signed: true } }

expect packed(5).decode([0x12, 0x34, 0x5c]) == 12345
expect packed(5).decode([0x12, 0x34, 0x5d]) == -12345
expect packed(4).decode([0x01, 0x23, 0x4f]) == 1234
expect packed(1).decode([0x0d]) == 0
expect zoned(3).decode([0xf1, 0xf2, 0xd3]) == -123

expect packed(3).decode([0x1a, 0x3c]) fails :bad_digit
expect packed(4).decode([0x11, 0x23, 0x4c]) fails :bad_digit
expect packed(3, is_signed: false).decode([0x12, 0x3d]) fails :bad_sign
expect zoned(2).decode([0xc1, 0xf2]) fails :bad_digit

test "a field that was never filled in isn't zero" {
  blank: u8 = each(0x00, 0x40, 0xff)
  format = each(packed(1), packed(4), packed(5), zoned(1), zoned(3))
  expect format.decode(List.filled(format.size(), blank)) fails _
}

test "31 digits are exact" {
  nines = "9".repeat(31)
  expect show(packed(31).decode(List.filled(15, u8(0x99)) + [0x9d]), 0) == "-{nines}"
  expect show(zoned(31).decode(List.filled(31, u8(0xf9))), 31) == "0.{nines}"
}

fn binary(digits: Digits, is_signed: Bool = true) -> Format {
  Format { usage: :binary, digits, places: 0, is_signed }
}

expect binary(4).decode([0x00, 0x00]) == 0
expect binary(4).decode([0xff, 0xce]) == -50
expect binary(4, is_signed: false).decode([0xff, 0xce]) fails :too_many_digits
expect binary(18, is_signed: false).decode(List.filled(8, u8(0xff))) fails :too_many_digits
expect binary(18).decode([0x80, 0, 0, 0, 0, 0, 0, 0]) fails :too_many_digits

test "a binary number holds just the digits of its picture" {
  format = binary(each(1..=max_binary_digits))
  sign = each(1, -1)
  most = sign * (10.pow(format.digits) - 1)
  expect format.decode(u64.wrap(most).be_bytes()[8 - format.size()..]) == most
  expect format.decode(u64.wrap(most + sign).be_bytes()[8 - format.size()..]) fails :too_many_digits
}

expect show(0, 2) == "0.00"
expect show(-5, 2) == "-0.05"
expect show(123400, 2) == "1234.00"

test "what is shown reads back as the same number" (units: Int, places: Places) {
  (whole, fraction) = show(units, places).cut('.')
  expect (fraction else "").size == places
  expect i128.parse("{whole}{fraction else ""}") == units
}
