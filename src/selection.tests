import ./helpers { define, from_copybook, from_hex, refusal_of, report_on }
import ./record

// Returns the fields that are shown for the record A123.
fn shown(entries: Str, commands: Str = "") -> Text {
  report_on(from_copybook(entries, "CODE A IN t; {commands}"), "C1F1F2F3")[0]
    .trim_prefix("RECORD 1 a ")
}

expect shown("05 G. | 10 One PIC 9. | 10 PIC X. | 05 two PIC X.") == `One=1 two="3"`
expect shown("05 A PIC 9.", "SKIP 1; SKIP 1") == "A=1"
expect shown("05 A PIC 9 OCCURS 3.") == `A=[{A=1} {A=2} {A=3}]`
expect shown("05 OCCURS 1. | 10 G OCCURS 3. | 15 A PIC 9.") == `FILLER=[{G=[{A=1} {A=2} {A=3}]}]`
expect shown("05 OCCURS 2. | 10 PIC 9. | 05 A PIC 9.") == "A=3"
expect shown("05 G OCCURS 2. | 10 PIC 9. | 05 A PIC 9.") == `G=[{} {}] A=3`
expect shown("05 A PIC 99. | 05 B REDEFINES A PIC X. | 05 C PIC 9.") == "A=12 C=3"

const redefined = """
  05 A. | 10 A1 PIC 9. | 10 A2 PIC 9. | 10 A3 REDEFINES A2 PIC X.
  | 05 REDEFINES A. | 10 B1 PIC X. | 10 B2 PIC 9. | 10 B3 REDEFINES B2 PIC X.
  | 05 C REDEFINES A PIC X. | 05 Z PIC 9. | 05 Y REDEFINES Z PIC X.
  """

test "USE picks every redefinition around its item, and moves nothing else" {
  (commands, fields) = each(
    ("", "A1=1 A2=2 Z=3"),
    ("USE a3", `A1=1 A3="2" Z=3`),
    ("USE B1; USE B2; USE B1", `B1="1" B2=2 Z=3`),
    ("USE B3", `B1="1" B3="2" Z=3`),
    ("USE Y; USE B1; USE B3", `B1="1" B3="2" Y="3"`),
    ("USE C", `C="1" Z=3`),
  )

  expect shown(redefined, commands) == fields
}

expect shown("05 G OCCURS 1. | 10 A PIC XXX. | 10 B REDEFINES A PIC 9 OCCURS 2.", "USE B")
  == `G=[{B=[{B=1} {B=2}]}]`

test "two that compete for the same bytes are refused, in either order" {
  (one, other) = each(("B1", "C"), ("A3", "C"), ("A3", "B3"), ("B2", "B3"))
  (first, second) = each((one, other), (other, one))
  expect refusal_of(from_copybook(redefined, "USE {first}; USE {second}"))
    == "{second} and {first} compete for the same bytes"
}

test "a USE that would change nothing is refused" {
  name = each("R", "A", "A2", "Z")
  expect refusal_of(from_copybook(redefined, "USE {name}"))
    == "{name} isn't a redefinition, or in one"
}

const varying = "05 A PIC 9 OCCURS 0 TO 1 DEPENDING ON n."

expect shown("05 G. | 10 N PIC 9. | 05 PIC X. | {varying}") == `N=1 A=[{A=3}]`
expect shown("05 M PIC XX. | 05 N REDEFINES M PIC 9. | {varying}", "USE N") == `N=1 A=[{A=3}]`
expect shown("05 PIC X. | 05 N PIC 9. | {varying}") == "BAD 1 a N: 2 isn't from 0 to 1"

test "a table's counter is a whole number that's read before it" {
  (before, start) = each(
    ("05 M PIC 99.", "the name n is unknown"),
    ("05 N PIC 99. | 05 G REDEFINES N. | 10 N PIC 9.", "the name n is ambiguous"),
    ("05 N PIC XX.", "the counter n must be"),
    ("05 N PIC 9V9.", "the counter n must be"),
    ("05 N PIC 9 OCCURS 2.", "the counter n must be"),
    ("05 N. | 10 M PIC 99.", "the counter n must be"),
    ("05 M PIC XX. | 05 N REDEFINES M PIC 99.", "the counter n must be"),
  )

  expect refusal_of(from_copybook("{before} | {varying}", "CODE A IN T")).starts_with(start)
}

expect refusal_of(from_copybook("05 N PIC 9. | {varying}", "CODE 1 IN N"))
  .starts_with("the counter n must be")

test "a command that can't be carried out is refused, on its own line" {
  entries =
    "05 G. | 10 N PIC 9. | 10 M PIC X OCCURS 2. | 05 H REDEFINES G. | 10 B PIC 9. | 10 H PIC 9."
  (commands, refusal) = each(
    ("FIELD x X", "expected CODE code IN field"),
    ("CODE A", "expected CODE code IN field"),
    ("MARK N TOTAL", "a role is AMOUNT, CATEGORY, COUNT, SUM or BATCHES"),
    ("MARK Z AMOUNT", "the name Z is unknown"),
    ("MARK FILLER AMOUNT", "the name FILLER is unknown"),
    ("MARK h AMOUNT", "the name h is ambiguous"),
    ("MARK N AMOUNT; MARK n CATEGORY", "n already has a CODE or a MARK"),
    ("CODE A IN T; MARK T CATEGORY", "T already has a CODE or a MARK"),
    ("CODE A IN T; MARK B AMOUNT", "line 14: B isn't a field that a reads"),
    ("CODE A IN T; MARK G CATEGORY", "line 14: G isn't a field that a reads"),
    ("CODE A IN B", "line 13: B isn't a field that a reads"),
    ("CODE AA IN T", "line 13: T has 1 bytes, but the code has 2"),
    ("CODE A IN M", "line 13: CODE can't be in a group"),
    ("CODE A IN T; CODE 1 IN N", "line 14: a already has a code"),
    ("MARK N SUM; CODE A IN T", "line 13: SUM belongs in a TRAILER or FILE-TRAILER layout"),
    ("MARK M AMOUNT; CODE A IN T", "line 13: AMOUNT must be a number"),
    ("MARK N AMOUNT", "a has no CODE"),
    ("CODE A IN T; SKIP 1", "a is longer than 4 bytes"),
  )

  expect refusal_of(from_copybook(entries, commands)).starts_with(refusal)
}

test "only a table limits a category's reach" {
  (occurs, category) = each(("", "1"), ("OCCURS 1", `""`))
  entries = "05 G {occurs}. | 10 K PIC 9. | 10 A PIC 9. | 05 H. | 10 B PIC 9."
  commands = from_copybook(entries, "CODE A IN T; MARK K CATEGORY; MARK A AMOUNT; MARK B AMOUNT")
  reading = record.read(define(commands).by_code.values()[0], 0, from_hex("C1F1F2F3"))
  expect reading.postings.map(posting => copy posting.category) == ["1", category]
}

test "tables nest 7 deep, and other groups don't count" {
  depth = each(7, 8)
  groups = List.filled_by(47, at => "{at + 2} G{at} {if at < depth { "OCCURS 1" } else { "" }}.")
  expect refusal_of(from_copybook("{groups.join("|")} | 49 N PIC 999.", "CODE A IN T"))
    == if depth == 7 { "accepted" } else { "groups nest at most 7 deep" }
}

expect refusal_of("LENGTH 1; LAYOUT a OTHER FROM R") == "the name R is unknown"

expect refusal_of(from_copybook("05 N PIC 999.", "CODE A IN T; MARK N SUM", "TRAILER"))
  == "a trailer needs a COUNT field and a SUM field"

expect refusal_of(from_copybook("05 PIC XXX. | 05 N PIC 9.", "CODE A IN N"))
  == "line 9: a is longer than 4 bytes"
