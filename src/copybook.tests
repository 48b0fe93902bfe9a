import ./helpers { cobol_lines }

fn add_copybook(edit books: Copybooks, lines: Str) {
  books.begin()
  for at, line in cobol_lines(lines) { books.add_line(line, at + 1) }
  books.add_line("END-COPYBOOK", 0)
}

// Returns the size of the record R, or else the line at fault and why.
fn outcome(lines: Str) -> Text {
  var books = Copybooks.new()
  {
    add_copybook(edit books, lines)
    "{books.find("r").root.size} bytes"
  } catch e {
    "{e.line else 0} {e.reason}"
  }
}

const varying = "T OCCURS 0 TO 3 DEPENDING N PIC X."

test "a record has the size that COBOL gives it" {
  (lines, size) = each(
    ("01 R PIC X(7).", 7),
    ("01 Q PIC X. | 01 R. | 05 A PIC X. | 88 B VALUE 'B'. | 05 PIC s9(3)v9. | 01 S PIC X.", 5),
    ("01 R COMP-3. | 05 G. | 10 A PIC 9(5). | 10 B PIC 9 COMP-3. | 05 C PIC 99.", 6),
    ("01 R. | 05 G COMP. | 10 A PIC 9. | 05 C PIC 9.", 3),
    ("01 R. | 05 G OCCURS 2. | 10 A PIC XX OCCURS 3. | 10 B PIC X.", 14),
    ("01 R. | 05 G OCCURS 2. | 20 A PIC X. | 10 B PIC X. | 03 C PIC X.", 5),
    ("01 R. | 05 A PIC XXX. | 05 B REDEFINES a PIC XX. | 05 C REDEFINES B PIC X. | 05 PIC X.", 4),
    ("01 R. | 05 A PIC X OCCURS 3. | 05 B REDEFINES A PIC X. | 05 C REDEFINES A PIC XXX.", 3),
    ("01 Q PIC XXX. | 01 R REDEFINES Q PIC XX.", 2),
    ("01 R. | 05 {varying} | 05 G. | 10 FILLER PIC X OCCURS 2.", 5),
    ("01 R. | 05 G. | 10 {varying} | 05 H REDEFINES G PIC XX.", 3),
  )

  expect outcome(lines) == "{size} bytes"
}

test "a record that COBOL wouldn't take is refused, on the line at fault" {
  (lines, start) = each(
    ("05 A PIC X.", "1 A isn't under a level 01"),
    ("01 R OCCURS 2 PIC X.", "1 R is a record, so it can't have OCCURS"),
    ("01 R PIC X. | 05 A PIC X.", "1 R has a PIC, so it can't be a group"),
    ("01 R. | 05 COMP. | 05 A PIC X.", "2 FILLER has no PIC, and no fields"),
    ("01 R. | 05 A | PIC ZZ9.99 | VALUE 0.", "3 ZZ9.99: expected a picture such as"),
    ("01 R COMP. | 05 G. | 10 A PIC 9 DISPLAY.", "3 A contradicts its group's usage"),
    ("01 R COMP. | 05 PIC X.", "2 X: text can't be BINARY"),
    ("01 R. | 05 A PIC X(16381) OCCURS 2.", "2 A is longer than 32760 bytes"),
    ("01 R. | 05 A PIC X", "2 X: the entry has no period"),
    ("01 R PIC X. | LAYOUT a DETAIL", "2 LAYOUT: expected a level"),
    ("01 R. | 05 A PIC X. | 05 B REDEFINES A PIC XX.", "3 B has 2 bytes, but redefines A, which"),
    ("01 R. | 05 A PIC XX. | 05 B REDEFINES A PIC X. | 05 C REDEFINES B PIC XX.", "4 C has 2"),
    ("01 Q PIC X. | 01 R REDEFINES Q PIC X(2).", "2 R has 2 bytes"),
    ("01 R. | 05 A PIC X. | 05 B PIC X. | 05 C REDEFINES A PIC X.", "4 A: REDEFINES must name"),
    ("01 R. | 05 G. | 10 A PIC X. | 05 C REDEFINES A PIC X.", "4 A: REDEFINES must name"),
    ("01 R. | 05 G. | 10 C REDEFINES G PIC X.", "3 G: REDEFINES must name"),
    ("01 R. | 05 G OCCURS 2. | 10 H. | 15 {varying}", "4 N: a DEPENDING ON table can't be inside"),
    ("01 Q PIC X.", "0 the name r is unknown"),
    ("01 R PIC X. | 01 r PIC X.", "0 the name r is ambiguous"),
  )

  expect outcome(lines).starts_with(start)
}

test "only filler may follow a table that varies, however either is nested" {
  before = each<Text>(
    "05 {varying}",
    "05 OCCURS 0 TO 3 DEPENDING N PIC X. | 05 PIC X.",
    "05 G. | 10 H. | 15 {varying}",
    "05 G PIC XXX. | 05 REDEFINES G. | 10 {varying}",
  )

  after = each(
    "05 A PIC X.",
    "05 FILLER. | 10 PIC X. | 10 A PIC X.",
    "05 A OCCURS 2. | 10 PIC X.",
    "05 F. | 10 PIC X. | 05 A REDEFINES F PIC X.",
  )

  expect outcome("01 R. | {before} | {after}").contains("follows a DEPENDING ON table")
}

test "a copybook keeps the records before it, but can't add to them" {
  var books = Copybooks.new()
  add_copybook(edit books, "01 Q. | 05 A PIC XX.")
  add_copybook(edit books, "01 R. | 05 A PIC X.")
  expect books.find("Q").root.size == 2
  expect add_copybook(edit books, each("05 B PIC X.", "01 S REDEFINES R PIC X.")) fails _
}
