// Reads the mainframe's numbers exactly, and writes them for people.

pub const max_digits = 31         // the most that a mainframe's decimal instructions handle
pub const max_binary_digits = 18  // the most that always fit in 8 bytes
const max_exponent = 38           // of the largest power of ten that fits in an i128

pub type Digits = Int where 1 <= it <= max_digits
pub type Places = Int where 0 <= it <= max_digits

// A packed number has two digits in a byte, and its sign in the last half byte. A zoned one has a
// digit in the low half of each byte. Its high halves are F, apart from the last, which is the
// sign. A binary one is big-endian, and in two's complement if it's signed.
pub type Usage = packed | zoned | binary

// `places` of the digits come after a decimal point that isn't stored.
pub data Format { usage: Usage, digits: Digits, places: Places, is_signed: Bool }

pub fn Format.size(self) -> Size {
  match @usage {
    :packed => @digits / 2 + 1
    :zoned => @digits
    :binary => if @digits <= 4 { 2 } else if @digits <= 9 { 4 } else { 8 }
  }
}

pub type Flaw = bad_digit | bad_sign | too_many_digits

// Returns the number as a count of its last decimal place, so 12.34 is 1234.
pub fn Format.decode(self, bytes: [u8]) -> i128 fails Flaw {
  require bytes.size == @size()

  // A bad digit is never read as anything, and a good number is never refused.
  claim succeeds == @is_valid(bytes)
  claim if succeeds { result == @value_of(bytes) }
  claim if succeeds { result.abs() < pow10(@digits) <= pow10(max_digits) } by {
    fits_its_picture(self, bytes)
  }

  // No letter is read as a digit. Without S, a zoned number has only EBCDIC's characters 0 to 9.
  claim if @usage is :zoned and not @is_signed {
    succeeds == every byte in bytes { 0xf0 <= byte <= 0xf9 }
  }

  claim never panics

  last = bytes[bytes.size - 1]
  (magnitude, sign) = match @usage {
    :packed => {
      // An even number of digits leaves a spare half byte in front.
      if @digits % 2 == 0 and bytes[0] >> 4 != 0 { fail Flaw.bad_digit }
      (packed_magnitude(bytes), last & 0xf)
    }
    :zoned => (zoned_magnitude(bytes), last >> 4)
    :binary => {
      value = binary_value(bytes, @is_signed)
      if value.abs() >= power_of_ten(@digits) { fail Flaw.too_many_digits }
      return value
    }
  }

  match sign {
    0xf => magnitude
    // A zoned number's sign can't be told from a letter, so it may have one only with S.
    0xa | 0xc | 0xe if @is_signed or @usage is :packed => magnitude
    0xb | 0xd if @is_signed => -magnitude
    else => fail Flaw.bad_sign
  }
}

fn packed_magnitude(bytes: [u8]) -> i128 fails Flaw {
  require 1 <= bytes.size <= 16
  claim never panics
  claim succeeds == every i in 0..2 * bytes.size - 1 { digit_at(:packed, bytes, i) <= 9 }
  claim if succeeds { result == leading_value(:packed, bytes, 2 * bytes.size - 1) }

  var value: i128 = 0
  for at in 0..2 * bytes.size - 1 {
    invariant 0 <= value < pow10(at)

    proof pow10_grows(at, max_digits)

    digit = if at % 2 == 0 { bytes[at / 2] >> 4 } else { bytes[at / 2] & 0xf }
    if digit > 9 { fail Flaw.bad_digit }
    value = value * 10 + digit
  }

  value
}

fn zoned_magnitude(bytes: [u8]) -> i128 fails Flaw {
  require bytes.size <= max_digits
  claim never panics
  claim succeeds == every i in 0..bytes.size { is_zoned_digit(bytes, i) }
  claim if succeeds { result == leading_value(:zoned, bytes, bytes.size) }

  var value: i128 = 0
  for at, byte in bytes {
    // This is why the next digit can't overflow.
    invariant 0 <= value < pow10(at)

    digit = byte & 0xf
    if digit > 9 or (byte >> 4 != 0xf and at < bytes.size - 1) { fail Flaw.bad_digit }
    value = value * 10 + digit
  }

  value
}

fn binary_value(bytes: [u8], is_signed: Bool) -> i128 {
  require bytes.size is 2 | 4 | 8
  claim never panics
  claim result == binary_value_of(bytes, is_signed)

  var value: i128 = if is_signed and bytes[0] >= 0x80 { -1 } else { 0 }
  for byte in bytes { value = value * 256 + byte }
  value
}

pub fn power_of_ten(exponent: Int) -> i128 {
  require 0 <= exponent <= max_exponent
  claim result == pow10(exponent)
  claim never panics

  var power: i128 = 1
  for done in 0..exponent {
    invariant power == pow10(done)

    power *= 10
  }

  power
}

// Writes a count of the last decimal place with its point, so 5 with two places is "0.05".
pub fn show(units: i128, places: Places) -> Text {
  require units > i128.min_value()
  claim result == written(units, places)

  if places == 0 { return "{units}" }
  digits = "{units.abs()}".pad_start(places + 1, '0')
  proof pads_to_a_whole_digit(units.abs(), places)
  proof digits_are_one_byte_each(units.abs())

  // The padded digits are those of the whole part, and then every decimal place.
  prove digits == decimal(units.abs() / pow10(places)) + last_digits(units.abs(), places)
  point = digits.size - places
  "{if units < 0 { "-" } else { "" }}{digits[..point]}.{digits[point..]}"
}

// What the bytes mean, for claims.

pub spec fn Format.is_valid(self, bytes: [u8]) -> Bool {
  opaque
  if @usage is :binary {
    return binary_value_of(bytes, @is_signed).abs() < pow10(@digits)
  }

  has_good_digits(self, bytes) and has_good_sign(self, bytes)
}

pub spec fn Format.value_of(self, bytes: [u8]) -> Int {
  opaque
  if @usage is :binary { return binary_value_of(bytes, @is_signed) }
  magnitude = leading_value(@usage, bytes, digit_count(@usage, bytes))
  if sign_of(@usage, bytes) is 0xb | 0xd { -magnitude } else { magnitude }
}

// In two's complement, the upper half of the values stand for the negative ones.
spec fn binary_value_of(bytes: [u8], is_signed: Bool) -> Int {
  unsigned = big_endian(bytes)
  values = pow2(8 * bytes.size)
  if is_signed and 2 * unsigned >= values { unsigned - values } else { unsigned }
}

spec fn big_endian(bytes: [u8]) -> Int {
  last = bytes.last() else return 0
  256 * big_endian(bytes[..bytes.size - 1]) + last
}

spec fn digit_count(usage: Usage, bytes: [u8]) -> Int {
  if usage is :packed { 2 * bytes.size - 1 } else { bytes.size }
}

spec fn digit_at(usage: Usage, bytes: [u8], i: Int) -> Int {
  byte = Int(bytes.get(if usage is :packed { i / 2 } else { i }) else 0)
  if usage is :packed and i % 2 == 0 { byte / 16 } else { byte % 16 }
}

// The number that the first `count` digits spell.
spec fn leading_value(usage: Usage, bytes: [u8], count: Int) -> Int {
  if count <= 0 { return 0 }
  10 * leading_value(usage, bytes, count - 1) + digit_at(usage, bytes, count - 1)
}

spec fn sign_of(usage: Usage, bytes: [u8]) -> Int {
  last = Int(bytes.last() else 0)
  if usage is :packed { last % 16 } else { last / 16 }
}

spec fn is_zoned_digit(bytes: [u8], i: Int) -> Bool {
  digit_at(:zoned, bytes, i) <= 9 and (i == bytes.size - 1 or (bytes.get(i) else 0) >= 0xf0)
}

spec fn has_good_digits(format: Format, bytes: [u8]) -> Bool {
  count = digit_count(format.usage, bytes)
  if format.usage is :zoned {
    return every i in 0..count { is_zoned_digit(bytes, i) }
  }

  fits = count == format.digits or digit_at(:packed, bytes, 0) == 0
  fits and every i in 0..count { digit_at(:packed, bytes, i) <= 9 }
}

spec fn has_good_sign(format: Format, bytes: [u8]) -> Bool {
  sign = sign_of(format.usage, bytes)
  if format.usage is :zoned and not format.is_signed { return sign == 0xf }
  sign >= 0xa and (format.is_signed or sign is not 0xb | 0xd)
}

proof fn fits_its_picture(format: Format, bytes: [u8]) {
  claim if bytes.size == format.size() and format.is_valid(bytes) {
    format.value_of(bytes).abs() < pow10(format.digits)
  }

  count = digit_count(format.usage, bytes)
  has_few_digits(format.usage, bytes, count)
}

proof fn has_few_digits(usage: Usage, bytes: [u8], count: Int) {
  claim if every i in 0..count { digit_at(usage, bytes, i) <= 9 } {
    0
      <= leading_value(usage, bytes, count)
      < pow10(if digit_at(usage, bytes, 0) == 0 { count - 1 } else { count })
  }
}

// The sign, the whole part, and then the point and every decimal place, if there are any.
pub spec fn written(units: Int, places: Int) -> [u8] {
  opaque
  sign = if units < 0 { "-" } else { "" }
  whole = decimal(units.abs() / pow10(places))
  if places <= 0 { sign + whole } else { sign + whole + "." + last_digits(units.abs(), places) }
}

spec fn last_digits(number: Int, count: Int) -> [u8] {
  claim result.size == max(count, 0)

  if count <= 0 {
    []
  } else {
    last_digits(number / 10, count - 1) + decimal(number.floor_mod(10))
  }
}

proof fn pads_to_a_whole_digit(number: Int, places: Int) {
  require number >= 0 and places >= 0
  decreases places
  claim repeated_byte('0', max(places + 1 - decimal(number).size, 0)) + decimal(number)
    == decimal(number / pow10(places)) + last_digits(number, places)

  if places > 0 {
    pads_to_a_whole_digit(number / 10, places - 1)
    prove number / 10 / pow10(places - 1) == number / pow10(places)
  }
}

proof fn digits_are_one_byte_each(number: Int) {
  require number >= 0
  claim decimal(number).char_count() == decimal(number).size

  if number >= 10 { digits_are_one_byte_each(number / 10) }
}
