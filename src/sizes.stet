// The lengths and repeats in commands and in copybooks, which all have to fit in a record.
import ./refusal { Refusal }

pub const max_record_length = 32_760  // the longest fixed-width record on z/OS

// `what` names the number in the refusal.
pub fn parse_size(word: Str, what: Str) -> Size fails Refusal {
  if word.parse_digits(10) is some(number) and 1 <= number <= max_record_length { return number }
  fail Refusal { reason: "{what} must be a number from 1 to {max_record_length}" }
}
