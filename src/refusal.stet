// Why the server won't go on with a client. It sends the reason and closes the connection.
// `line` is the one at fault, if that isn't the last that was read.
pub data Refusal { reason: Text, line: Int? = none }

// Lists what would have been accepted, as in "A, B or C".
pub fn one_of(words: [Str]) -> Text {
  require not words.is_empty()

  last = words.size - 1
  if last == 0 { words[0] } else { "{words[..last].join(", ")} or {words[last]}" }
}
