import ./helpers { posting_layouts, report_on }

fn packed(digits: Digits, is_signed: Bool = true) -> Format {
  Format { usage: :packed, digits, places: 0, is_signed }
}

fn zoned(digits: Digits) -> Format { Format { usage: :zoned, digits, places: 0, is_signed: true } }

expect packed(5).decode([0x12, 0x34, 0x5c]) == 12345
expect packed(5).decode([0x12, 0x34, 0x5d]) == -12345
expect packed(4).decode([0x01, 0x23, 0x4f]) == 1234
expect packed(1).decode([0x0d]) == 0
expect zoned(3).decode([0xf1, 0xf2, 0xd3]) == -123

expect packed(3).decode([0x1a, 0x3c]) fails :bad_digit
expect packed(4).decode([0x11, 0x23, 0x4c]) fails :bad_digit
expect packed(3, is_signed: false).decode([0x12, 0x3d]) fails :bad_sign
expect zoned(2).decode([0xc1, 0xf2]) fails :bad_digit

test "a field that was never filled in isn't zero" {
  blank: u8 = each(0x00, 0x40, 0xff)
  format = each(packed(1), packed(4), packed(5), zoned(1), zoned(3))
  expect format.decode(List.filled(format.size(), blank)) fails _
}

test "31 digits are exact" {
  nines = "9".repeat(31)
  expect show(packed(31).decode(List.filled(15, u8(0x99)) + [0x9d]), 0) == "-{nines}"
  expect show(zoned(31).decode(List.filled(31, u8(0xf9))), 31) == "0.{nines}"
}

fn binary(digits: Digits, is_signed: Bool = true) -> Format {
  Format { usage: :binary, digits, places: 0, is_signed }
}

expect binary(4).decode([0x00, 0x00]) == 0
expect binary(4).decode([0xff, 0xce]) == -50
expect binary(4, is_signed: false).decode([0xff, 0xce]) fails :too_many_digits
expect binary(18, is_signed: false).decode(List.filled(8, u8(0xff))) fails :too_many_digits
expect binary(18).decode([0x80, 0, 0, 0, 0, 0, 0, 0]) fails :too_many_digits

test "a binary number holds just the digits of its picture" {
  format = binary(each(1..=max_binary_digits))
  sign = each(1, -1)
  most = sign * (10.pow(format.digits) - 1)
  expect format.decode(u64.wrap(most).be_bytes()[8 - format.size()..]) == most
  expect format.decode(u64.wrap(most + sign).be_bytes()[8 - format.size()..]) fails :too_many_digits
}

expect show(0, 2) == "0.00"
expect show(-5, 2) == "-0.05"
expect show(123400, 2) == "1234.00"

test "what is shown reads back as the same number" (units: Int, places: Places) {
  (whole, fraction) = show(units, places).cut('.')
  expect (fraction else "").size == places
  expect i128.parse("{whole}{fraction else ""}") == units
}

// Returns the report on 1000.00 under the first kind, 2000.00 under the second, and their trailer.
fn report_on_kinds(picture: Str, first: Str, second: Str, count: Str = "F0F0F0F2") -> List<Text> {
  hex = "C4 {first} 000100000C C4 {second} 000200000C E3 {count} 000300000C"
  report_on(posting_layouts(picture), hex)
}

test "a letter at the end of a zoned number without S is a bad sign" {
  kind = each("F1F2F3C1", "F1F0F0E0", "F1F2F3A1")
  expect report_on_kinds("9(4)", kind, "F1F2F3F1") == [
    "BAD 1 posting kind: bad sign in X'{kind}'",
    "RECORD 2 posting kind=1231 amount=2000.00",
    "RECORD 3 control records=2 total=3000.00",
    "BATCH 1 REJECTED unreadable bad_records=1",
    "EXTRACT REJECTED records=3 bad_records=1 batches=1 rejected_batches=1",
  ]
}

test "a zoned number with S, and any packed one, may have a positive sign" {
  (picture, first, second) =
    each(("S9(4)", "F1F2F3C1", "F1F2F3F1"), ("9(7) PACKED", "0001231C", "0001231F"))
  report = report_on_kinds(picture, first, second)
  expect report.has("SUBTOTAL batch=all category=1231 exact=3000.00 thousands=3")
  expect report.last() == "EXTRACT CONFIRMED records=3 bad_records=0 batches=1 rejected_batches=0"
}

expect report_on_kinds("S9(4)", "F1F2F3C1", "F1F2F3F1", count: "F0F0F0C2")[2..4]
  == ["BAD 3 control records: bad sign in X'F0F0F0C2'", "BATCH 1 REJECTED unreadable bad_records=1"]
