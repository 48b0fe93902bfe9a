// The categories whose subtotals are to be rounded to their own nearest thousand.
import ./refusal { Refusal }

const max_lines = 100

// Each category is written as a SUBTOTAL line shows it.
pub type Pins { pub readonly categories: Set<Text> = Set(), lines: Size = 0 }

pub fn Pins.new() -> Pins { Pins {} }

pub fn Pins.add(edit self, category: Str) fails Refusal {
  if not is_quoted(category) and not is_number(category) {
    fail Refusal { reason: "PIN needs a category in double quotes, or a number" }
  }

  if @lines >= max_lines { fail Refusal { reason: "more than {max_lines} PIN lines" } }
  @lines += 1
  @categories.add(category)
}

fn is_quoted(text: Str) -> Bool { text.strip_prefix(`"`)?.strip_suffix(`"`) is not none }

fn is_number(text: Str) -> Bool {
  (whole, fraction) = text.trim_prefix("-").cut('.')
  is_digits(whole) and (fraction is not some(digits) or is_digits(digits))
}

fn is_digits(text: Str) -> Bool {
  not text.is_empty() and text.bytes.all(byte => byte.is_digit())
}
