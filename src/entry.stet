// Reads the clauses of one COBOL entry. Every word has to be understood, even in what's ignored, or
// a missing period or an unknown clause could move the fields that follow.
import ./cobol { Word }
import ./names { check_name }
import ./number { Usage }
import ./refusal { Refusal }
import ./sizes { parse_size }

pub const record_level = 1
const deepest_level = 49
const condition_level = 88

// Filler has no `name`. The picture stays a word, since a group may yet give it its usage.
pub data Entry {
  line: Int,
  level: Int,
  name: Text?,
  picture: Word? = none,
  usage: Usage? = none,
  occurs: Occurs? = none,
  redefines: Word? = none,
}

pub fn Entry.refusal(self, problem: Str) -> Refusal {
  Refusal { reason: "{@name else "FILLER"} {problem}", line: @line }
}

pub data Occurs { times: Size, depending: Depending? }

// `counter` names the field that says how many of a table's items are in use.
pub data Depending { least: Size, counter: Word }

// Besides the usages, these begin a clause, so none is a name. Most of them are refused.
const keywords: Set<Text> = Set.of(
  """
    PIC PICTURE USAGE OCCURS DEPENDING REDEFINES VALUE VALUES INDEXED FILLER
    ASCENDING DESCENDING BASED BLANK DYNAMIC EXTERNAL GLOBAL GROUP-USAGE JUST JUSTIFIED RENAMES
    SIGN LEADING TRAILING SEPARATE SYNC SYNCHRONIZED SYNCHRONISED TYPEDEF VOLATILE
    BINARY-CHAR BINARY-SHORT BINARY-LONG BINARY-DOUBLE FLOAT-SHORT FLOAT-LONG FLOAT-EXTENDED
    DISPLAY-1 NATIONAL UTF-8 INDEX OBJECT POINTER POINTER-32 FUNCTION-POINTER PROCEDURE-POINTER
    """.words()
    .map(word => copy word)
)

const figurative_constants: List<Text> = """
  ZERO ZEROS ZEROES SPACE SPACES HIGH-VALUE HIGH-VALUES LOW-VALUE LOW-VALUES QUOTE QUOTES NULL NULLS
  """.words()
  .map(word => copy word)

// Returns none for a level 88, which takes up no room.
pub fn parse(words: [Word]) -> Entry? fails Refusal {
  level = parse_level(words[0])
  var clauses = Clauses { words, at: 1 }
  name = if clauses.skip(["FILLER"]) { none } else { clauses.optional_name()?.text }
  if level == condition_level {
    clauses.skip_condition()
    return none
  }

  var entry = Entry { line: words[0].line, level, name }
  while not clauses.is_done() { clauses.add_next(edit entry) }
  entry
}

pub fn parse_level(word: Word) -> Int fails Refusal {
  if word.text.size <= 2
      and word.text.parse_digits(10) is some(level)
      and (record_level <= level <= deepest_level or level == condition_level) {
    return level
  }

  fail word.refusal("expected a level from 01 to {deepest_level}, or {condition_level}")
}

// An entry's words, of which those before `at` have been read.
type Clauses { words: [Word], at: Size }

fn Clauses.add_next(edit self, edit entry: Entry) fails Refusal {
  word = @next()
  match word.key() {
    "PIC" | "PICTURE" => {
      _ = @skip(["IS"])
      set_once(edit entry.picture, @next(), word)
    }
    "USAGE" => {
      _ = @skip(["IS"])
      set_once(edit entry.usage, parse_usage(@next()), word)
    }
    "OCCURS" => set_once(edit entry.occurs, @occurs(), word)
    "REDEFINES" => set_once(edit entry.redefines, @name(), word)
    "VALUE" | "VALUES" => {
      _ = @skip(["IS", "ARE"])
      @skip_literal()
    }
    "INDEXED" => {
      _ = @skip(["BY"])
      if @is_at_phrase() { fail @next().not_understood() }
      _ = @name()
      while not @is_at_phrase() and @optional_name() is not none {}
    }
    else => set_once(edit entry.usage, parse_usage(word), word)
  }
}

fn set_once<T>(edit clause: T?, take value: T, word: Word) fails Refusal {
  if clause is not none { fail word.refusal("the entry already has such a clause") }
  clause = value
}

fn Clauses.occurs(edit self) -> Occurs fails Refusal {
  first = @next()
  has_range = @skip(["TO"])
  last = if has_range { @next() } else { copy first }
  times = parse_size(last.text, "a group's repeat") catch e { fail last.refusal(e.reason) }

  _ = @skip(["TIMES"])
  if @skip(["DEPENDING"]) != has_range {
    fail last.refusal("expected OCCURS n, or OCCURS m TO n DEPENDING ON name")
  }

  if not has_range { return Occurs { times, depending: none } }
  _ = @skip(["ON"])
  if first.text.parse_digits(10) is some(least) and least <= times {
    return Occurs { times, depending: Depending { least, counter: @name() } }
  }

  fail first.refusal("a table's least count must be a number from 0 to {times}")
}

fn Clauses.skip_condition(edit self) fails Refusal {
  if not @skip(["VALUE", "VALUES"]) { fail @next().not_understood() }
  while not @is_done() {
    if not @skip(["IS", "ARE", "THRU", "THROUGH", "WHEN", "SET", "TO", "FALSE"]) { @skip_literal() }
  }
}

fn Clauses.skip_literal(edit self) fails Refusal {
  _ = @skip(["ALL"])
  word = @next()
  is_quoted = word.text.ends_with("'") or word.text.ends_with("\"")
  is_number = word.text.bytes.all(byte => byte.is_digit() or byte is '+' | '-' | '.' | ',')
  if not (is_quoted or is_number or figurative_constants.has(word.key())) {
    fail word.not_understood()
  }
}

fn Clauses.name(edit self) -> Word fails Refusal {
  @optional_name() else fail @next().refusal("expected a name")
}

fn Clauses.optional_name(edit self) -> Word? fails Refusal {
  word = try @words.get(@at)
  if is_keyword(word.key()) or not word.text.bytes.any(byte => byte.is_letter()) { return none }
  check_name(word.text) catch e { fail word.refusal(e.reason) }
  @next()
}

// True at a statement or clause that isn't understood, but whose words could pass for a list of
// indexes. They aren't keywords, since an item may have a name such as DATE.
fn Clauses.is_at_phrase(self) -> Bool {
  match @words[@at..].first_items(2).map(word => word.key()) {
    ["COPY" | "REPLACE" | "EJECT" | "SKIP1" | "SKIP2" | "SKIP3", ..] => true
    ["DATE", "FORMAT"] | ["EXEC", "SQL"] => true
    else => false
  }
}

// Passes over the next word if it's one of these, and says whether it was.
fn Clauses.skip(edit self, keys: [Str]) -> Bool {
  is_found = @words.get(@at) is some(word) and keys.has(word.key())
  if is_found { @at += 1 }
  is_found
}

fn Clauses.next(edit self) -> Word fails Refusal {
  if @is_done() { fail @words[@at - 1].refusal("the entry ends too soon") }
  @at += 1
  @words[@at - 1]
}

fn Clauses.is_done(self) -> Bool { @at == @words.size }

fn parse_usage(word: Word) -> Usage fails Refusal {
  usage_named(word.key()) else fail word.not_understood()
}

table usage_named(key: Str) -> Usage? {
  "DISPLAY" => :zoned
  "COMP-3" or "COMPUTATIONAL-3" or "PACKED-DECIMAL" => :packed
  "COMP" or "COMPUTATIONAL" or "COMP-4" or "COMPUTATIONAL-4" or "BINARY" => :binary
  else      => none
}

// COMP-5 and COMP-X are usages, though not ones that are accepted, but COMP-CODE is a name.
fn is_keyword(key: Str) -> Bool {
  if key.cut('-') is ("COMP" | "COMPUTATIONAL", some(kind))
      and (kind is "N" | "X" or kind.size == 1 and kind[0].is_digit()) {
    return true
  }

  keywords.has(key) or usage_named(key) is not none
}
