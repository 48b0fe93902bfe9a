// The names of layouts, fields and groups, in commands and in copybooks.
import ./refusal { Refusal }

const max_name_size = 30  // as in COBOL

pub fn check_name(name: Str) fails Refusal {
  is_plain = name.bytes.all(byte => byte.is_letter() or byte.is_digit() or byte is '-' | '_')
  if not is_plain or name.size > max_name_size {
    fail Refusal { reason: "a name has at most {max_name_size} letters, digits, - and _" }
  }
}
