// Why the server won't go on with a client. It sends the reason and closes the connection.
// `line` is the one at fault, if that isn't the last that was read.
pub data Refusal { reason: Text, line: Int? = none }

// Lists what would have been accepted, as in "A, B or C".
pub fn one_of(words: [Str]) -> Text {
  require not words.is_empty()

  last = words.size - 1
  if last == 0 { words[0] } else { "{words[..last].join(", ")} or {words[last]}" }
}

const max_name_size = 30  // as in COBOL

// Reads a whole number from 1 to `most`. `what` names it in the refusal.
pub fn parse_size(word: Str, most: Int, what: Str) -> Size fails Refusal {
  if word.parse_digits(10) is some(number) and 1 <= number <= most { return number }
  fail Refusal { reason: "{what} must be a number from 1 to {most}" }
}

pub fn check_name(name: Str) fails Refusal {
  is_plain = name.bytes.all(byte => byte.is_letter() or byte.is_digit() or byte is '-' | '_')
  if not is_plain or name.size > max_name_size {
    fail Refusal { reason: "a name has at most {max_name_size} letters, digits, - and _" }
  }
}
