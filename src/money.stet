// Amounts of money. Within an extract, they're all counted in the same smallest decimal place.
import ./number { Places, power_of_ten }
import ./refusal { Refusal }

// This is three more digits than any field has, and leaves an i128 room for the rounding.
pub const max_digits = 34
const largest: i128 = 9_999_999_999_999_999_999_999_999_999_999_999

pub type Money = i128 where -largest <= it <= largest

// Converts a field's value to the extract's number of places, which loses nothing.
pub fn scale(value: i128, from: Places, to: Places) -> Money {
  require from <= to
  proved require value.abs() < pow10(max_digits - (to - from))
  claim result == value * pow10(to - from)
  claim never panics

  proof pow10_of_sum(max_digits - (to - from), to - from)
  value * power_of_ten(to - from)
}

pub fn add(a: Money, b: Money) -> Money fails Refusal {
  claim succeeds == (-largest <= a + b <= largest)
  claim if succeeds { result == a + b }

  Money.of(a + b) else fail Refusal { reason: "a sum has more than {max_digits} digits" }
}
