import server/scenarios
import ./helpers { reply_about }

// Reads words that have spaces between them, as if each were on a line of its own.
fn entry_of(text: Str) -> Entry? {
  var words = List<Word>()
  for word in text.words() { words.push(Word { text: word, line: words.size + 1 }) }
  parse(words)
}

fn entry_refusal(text: Str) -> Text {
  _ = entry_of(text) catch e { return "{e.line else 0} {e.reason}" }
  "accepted"
}

test "clauses come in any order, with or without their optional words" {
  clauses = each(
    "PIC 99 COMP-3 OCCURS 0 TO 2 DEPENDING n REDEFINES b",
    "redefines b occurs 0 to 2 times depending on n indexed by i j usage is comp-3 picture is 99",
    "VALUE IS ZERO OCCURS 0 TO 2 DEPENDING n INDEXED i PICTURE 99 USAGE COMP-3 REDEFINES b",
  )

  expect entry_of("5 Amt {clauses}") is some(Entry {
    line: 1,
    level: 5,
    name: some("Amt"),
    picture: some(Word { text: "99", .. }),
    usage: some(:packed),
    occurs: some(Occurs {
      times: 2,
      depending: some(Depending { least: 0, counter: Word { text: "n", .. } }),
    }),
    redefines: some(Word { text: "b", .. }),
  })
}

test "each spelling of a usage is understood, and isn't taken for a name" {
  (words, usage): (Str, Usage) = each(
    ("DISPLAY", :zoned),
    ("COMP-3 COMPUTATIONAL-3 PACKED-DECIMAL", :packed),
    ("COMP COMPUTATIONAL COMP-4 COMPUTATIONAL-4 BINARY", :binary),
  )

  for word in words.words() {
    expect entry_of("05 {word}") == Entry { line: 1, level: 5, name: none, usage }
  }
}

expect entry_of("49 filler") == Entry { line: 1, level: 49, name: none }
expect entry_of("01 COMP-CODE") == Entry { line: 1, level: 1, name: "COMP-CODE" }
expect entry_of("88 A VALUES ARE 'A' THRU \"F\" -1.5 ALL X'00' LOW-VALUES WHEN FALSE 0") is none

test "an unknown clause is refused on its own line, wherever it could hide" {
  before = each("05", "05 A PIC 9", "05 A USAGE", "05 A VALUE", "05 A INDEXED BY I", "88 A VALUE 1")
  word = each("SYNC", "sign", "LEADING", "COMP-5", "COMPUTATIONAL-1", "COMP-X", "POINTER", "JUST")
  expect entry_refusal("{before} {word} PIC 9")
    == "{before.words().count() + 1} {word} isn't understood"
}

// Returns why the entry is refused, or else the clauses that it has.
fn outcome_of(text: Str) -> Text {
  found = entry_of(text) catch e { return e.reason }
  "{found?.usage else :zoned} {found?.picture?.text else ""} {found?.redefines?.text else ""}"
}

test "whatever follows INDEXED BY is read or refused just as it is without it" {
  indexes = each("INDEXED BY I", "INDEXED I J", "INDEXED BY COPY-IX DATE")
  clause = each("PIC X", "COMP-3", "USAGE BINARY", "REDEFINES B", "VALUE 1")
  unknown = each(
    "",
    "COPY MORE",
    "copy more of lib suppress",
    "COPY 'MORE' REPLACING ==A== BY ==B==",
    "REPLACE OFF",
    "REPLACE ==A== BY ==B==",
    "EJECT",
    "SKIP1",
    "SKIP2",
    "skip3",
    "EXEC SQL INCLUDE MORE END-EXEC",
    "DATE FORMAT YYXXXX",
    "date format is yyxxxx",
    "BLANK WHEN ZERO",
    "SIGN IS LEADING",
    "ASCENDING KEY IS K",
    "JUSTIFIED RIGHT",
  )

  rest = each("{unknown} {clause}", "{clause} {unknown}")
  expect outcome_of("05 A OCCURS 2 {indexes} {rest}") == outcome_of("05 A OCCURS 2 {rest}")
}

fn reply_about_indexes(first: Str, next_line: Str) -> List<Text> {
  reply_about("05 A PIC X OCCURS 2 INDEXED BY {first} | {next_line}", "C4C1C2")
}

test "a statement isn't taken for the name of an index" with scenarios {
  line = each("COPY MORE.", "EJECT.")
  expect reply_about_indexes(each("I", ""), line)
    == ["ERROR line 6: {line.trim_suffix(".").cut(' ').0} isn't understood"]
}

test "a table may have several indexes" with scenarios {
  expect reply_about_indexes("I", "J COPY-IX.").first_items(2)
    == ["READY", `RECORD 1 a A=[{A="A"} {A="B"}]`]
}

test "an item may be named by a word that would begin a statement" {
  name = each("COPY", "REPLACE", "EJECT", "SKIP1", "DATE", "FORMAT", "EXEC")
  expect entry_of("05 {name} PIC X")?.name == name
}

test "DATE and FORMAT are names for indexes, unless they come together" {
  expect entry_refusal("05 A INDEXED BY {each("DATE", "I DATE J", "FORMAT DATE")}") == "accepted"
}

test "an entry that lacks its period doesn't swallow the next" {
  first = each("05 A", "05 A PIC X", "05 A VALUE 1", "05 A OCCURS 2 INDEXED BY I", "88 A VALUE 1")
  expect entry_refusal("{first} 05 {each("B", "FILLER", "")} PIC X").ends_with("isn't understood")
}

test "a malformed entry is refused, with the word at fault" {
  (text, start) = each(
    ("66 A RENAMES B", "1 66: expected a level from 01 to 49, or 88"),
    ("77 A PIC X", "1 77: expected a level"),
    ("50 A", "1 50: expected a level"),
    ("00 A", "1 00: expected a level"),
    ("COPY A", "1 COPY: expected a level"),
    ("05 :TAG:-A", "2 :TAG:-A: a name has at most 30"),
    ("05 A PIC", "3 PIC: the entry ends too soon"),
    ("05 A PIC X PIC XX", "5 PIC: the entry already has such a clause"),
    ("05 A COMP COMP-3", "4 COMP-3: the entry already has such a clause"),
    ("05 A REDEFINES FILLER", "4 FILLER: expected a name"),
    ("05 A OCCURS 0", "4 0: a group's repeat must be a number from 1 to 32760"),
    ("05 A OCCURS 1 TO 2", "6 2: expected OCCURS n, or OCCURS m TO n DEPENDING ON name"),
    ("05 A OCCURS 2 DEPENDING ON N", "4 2: expected OCCURS n, or"),
    (
      "05 A OCCURS 3 TO 2 DEPENDING ON N",
      "4 3: a table's least count must be a number from 0 to 2",
    ),
    ("05 A OCCURS 1 TO 2 DEPENDING ON N OF B", "10 OF isn't understood"),
    ("05 A OCCURS 2 ASCENDING KEY B", "5 ASCENDING isn't understood"),
  )

  expect entry_refusal(text).starts_with(start)
}
