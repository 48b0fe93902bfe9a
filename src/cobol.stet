// Cuts COBOL's fixed-format lines into words, and gathers those into entries.
import ./names { cobol_key }
import ./refusal { Refusal }

// Columns 1 to 6 are for sequence numbers, and those past 72 are for a label.
const indicator_column = 7
const last_column = 72

// A quoted literal is one word, with its quotes.
pub data Word { text: Text, line: Int }

// What a word is compared by.
pub fn Word.key(self) -> Text { cobol_key(@text) }

pub fn Word.refusal(self, problem: Str) -> Refusal {
  Refusal { reason: "{@shown()}: {problem}", line: @line }
}

pub fn Word.not_understood(self) -> Refusal {
  Refusal { reason: "{@shown()} isn't understood", line: @line }
}

// Escapes any character that could break an ERROR's line.
fn Word.shown(self) -> Text { @text.char_list().map(char => printable(char)).join("") }

// `pending` has the words of an entry that hasn't reached its period.
pub data Scanner { pending: List<Word> = [] }

// Returns the entries that end on this line, without their periods. None is empty.
pub fn Scanner.add_line(edit self, text: Str, line: Int) -> List<List<Word>> fails Refusal {
  var entries = List<List<Word>>()
  for word in split_words(code_in(text)) {
    // A comma or a semicolon before a space is only there for the reader.
    bare = if word.bytes.last() is some('.' | ',' | ';') { word[..word.size - 1] } else { word[..] }
    if not bare.is_empty() { @pending.push(Word { text: bare, line }) }
    if word.ends_with(".") {
      if @pending.is_empty() { fail Refusal { reason: "a period ends no entry" } }
      entries.push(replace(edit @pending, []))
    }
  }

  entries
}

// Returns columns 8 to 72, or nothing if the line is a comment.
fn code_in(line: Str) -> Str fails Refusal {
  margin = line.first_chars(indicator_column)
  indicator = margin.char_list().get(indicator_column - 1) else ' '
  code = if indicator is '*' | '/' { "" } else { line.first_chars(last_column)[margin.size..] }

  // There's no telling which column a tab leads to.
  if margin.has('\t') or code.has('\t') { fail Refusal { reason: "a tab isn't understood" } }
  if indicator is not ' ' | '*' | '/' {
    fail Refusal { reason: "{printable(indicator)} in column {indicator_column} isn't understood" }
  }

  code
}

// Splits at the spaces that are outside quotes. A doubled quote just closes and opens them again.
fn split_words(code: Str) -> List<Text> fails Refusal {
  var words = List<Text>(), word = "", quote: Char? = none
  for char in code.chars {
    if char == ' ' and quote is none {
      if not word.is_empty() { words.push(replace(edit word, "")) }
      continue
    }

    word.push_char(char)
    if quote == char { quote = none } else if quote is none and char is '\'' | '"' { quote = char }
  }

  if quote is not none {
    fail Refusal { reason: "a quote isn't closed by column {last_column}" }
  }

  if not word.is_empty() { words.push(word) }
  words
}

fn printable(char: Char) -> Text {
  if char.is_unsafe_to_print() { "U+{Int(char).hex(4).upper_ascii()}" } else { "{char}" }
}
