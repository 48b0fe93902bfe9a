// A COBOL picture, such as X(8) or S9(7)V99, which says what a field holds.
import ./number { Digits, Format, Places, Usage, max_binary_digits, max_digits }
import ./refusal { Refusal }
import ./sizes { parse_size }

pub type Picture = text(size: Size) | number(Format)

pub fn Picture.size(self) -> Size {
  match self {
    :text(size) => size
    :number(format) => format.size()
  }
}

pub fn parse(word: Str, usage: Usage) -> Picture fails Refusal {
  (letters, after_letters) = count_run(word, "X")
  if letters > 0 and after_letters.is_empty() {
    if usage is :packed { fail Refusal { reason: "text can't be PACKED" } }
    if usage is :binary { fail Refusal { reason: "text can't be BINARY" } }
    return :text(letters)
  }

  (whole, after_whole) = count_run(word.trim_prefix("S"), "9")
  (places, rest) = count_run(after_whole.trim_prefix("V"), "9")
  if not rest.is_empty() { fail malformed() }
  digits = Digits.of(whole + places)
    else fail Refusal { reason: "a number must have from 1 to {max_digits} digits" }
  if usage is :binary and digits > max_binary_digits {
    fail Refusal { reason: "a binary number has at most {max_binary_digits} digits" }
  }

  :number(Format { usage, digits, places, is_signed: word.starts_with("S") })
}

// Counts the symbols at the start of `text`, where 9(3) stands for 999, and returns what follows.
fn count_run(text: Str, symbol: Str) -> (Size, Str) fails Refusal {
  var count: Size = 0, rest = text
  while rest.strip_prefix(symbol) is some(after) {
    if after.strip_prefix("(") is some(inside) {
      (word, after_times) = inside.cut(')')
      rest = after_times else fail malformed()
      count += parse_size(word, "a picture's repeat")
    } else {
      rest = after
      count += 1
    }
  }

  (count, rest)
}

fn malformed() -> Refusal {
  Refusal { reason: "expected a picture such as X(8) or S9(7)V99" }
}
