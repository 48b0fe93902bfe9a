// The categories whose subtotals are to be rounded to their own nearest thousand.
import ./refusal { Refusal }

const max_lines = 100

// Each category is written as a SUBTOTAL line shows it.
pub type Pins { pub readonly categories: Set<Text> = Set(), lines: Size = 0 }

pub fn Pins.new() -> Pins { Pins {} }

pub fn Pins.add(edit self, category: Str) fails Refusal {
  if category.strip_prefix(`"`)?.strip_suffix(`"`) is some(text) {
    check_text(text)
  } else {
    check_number(category)
  }

  if @lines >= max_lines { fail Refusal { reason: "more than {max_lines} PIN lines" } }
  @lines += 1
  @categories.add(category)
}

// `text` is what's between the quotes.
fn check_text(text: [u8]) fails Refusal {
  var at = 0
  while at < text.size {
    at += match text[at..] {
      ['\\', '"' | '\\', ..] => 2
      ['\\', 'x', high, low, ..] if is_hex_digit(high) and is_hex_digit(low) => 4
      ['"' | '\\', ..] => fail Refusal {
        reason: `PIN takes one category, in which a " or \ must be part of \", \\,`
          + ` or \x and two hex digits`,
      }
      else => 1
    }
  }

  if text.ends_with(" ") {
    fail Refusal { reason: "PIN's text can't have a space just before its closing quote" }
  }
}

fn check_number(text: Str) fails Refusal {
  (whole, fraction) = text.trim_prefix("-").cut('.')
  if not is_digits(whole) or (fraction is some(digits) and not is_digits(digits)) {
    fail Refusal { reason: "PIN needs a category in double quotes, or a number" }
  }

  if whole.size > 1 and whole.starts_with("0") {
    fail Refusal { reason: "PIN's number can't have a needless leading zero" }
  }
}

fn is_digits(text: Str) -> Bool {
  not text.is_empty() and text.bytes.all(byte => byte.is_digit())
}

fn is_hex_digit(byte: u8) -> Bool { byte.to_digit(16) is not none }
