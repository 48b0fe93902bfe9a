import server/scenarios
import ./helpers { cobol_lines, converse, file_layouts, refusal_of }

// Returns why a four-byte layout with this after its code is refused.
fn refusal_in_layout(body: Str) -> Text {
  refusal_of("LENGTH 4; LAYOUT a DETAIL; CODE A; {body}; END")
}

expect refusal_of("LAYOUT a DETAIL") == "expected LENGTH first"
expect refusal_of("LENGTH 32761") == "the length must be a number from 1 to 32760"
expect refusal_of("LENGTH 1") == "there are no layouts"
expect refusal_of("LENGTH 1; LAYOUT a DETAIL; SKIP 1; END") == "a has no CODE"
expect refusal_of("LENGTH 1; LAYOUT a DETAIL; CODE €").starts_with("a code is 1 to 32 bytes")
expect refusal_of("LENGTH 1; LAYOUT a DETAIL; CODE X''").starts_with("a code is 1 to 32 bytes")

expect refusal_in_layout("FIELD x 9(5) PACKED") == "accepted"
expect refusal_in_layout("FIELD x 9(5)") == "a is longer than 4 bytes"
expect refusal_in_layout("FIELD x 99") == "a covers 3 of the record's 4 bytes"
expect refusal_in_layout("FIELD x 9; FIELD x 99") == "the name x is used twice"
expect refusal_in_layout("FIELD x=1 999") == "a name has at most 30 letters, digits, - and _"

expect refusal_in_layout("FIELD x 999 COMP")
  == "expected [PACKED or BINARY] [AMOUNT, CATEGORY, COUNT, SUM or BATCHES] after the picture"

expect refusal_in_layout("FIELD x 9 PACKED BINARY").starts_with("expected [PACKED or BINARY]")
expect refusal_in_layout("FIELD n 9 BINARY; GROUP g 1 USING n; SKIP 1; END") == "accepted"
expect refusal_in_layout("CODE B") == "a already has a code"

test "a code picks just one layout" {
  (second, reason) = each(
    ("LAYOUT a DETAIL", "there is already a layout named a"),
    ("LAYOUT b DETAIL; CODE X'C1'", "a has that code"),
    ("LAYOUT b DETAIL; SKIP 1; CODE B", "every layout's code must have the same place and size"),
    ("LAYOUT b DETAIL; CODE BB", "every layout's code must have the same place and size"),
  )

  expect refusal_in_layout("SKIP 3; END; {second}") == reason
}

expect refusal_in_layout("FIELD n 9; GROUP g 2 USING n; FIELD n X; END") == "accepted"
expect refusal_in_layout("GROUP g 2; FIELD x XX; END") == "a is longer than 4 bytes"
expect refusal_in_layout("GROUP g 0") == "a group's repeat must be a number from 1 to 32760"
expect refusal_in_layout("GROUP g 3; END") == "the group g is empty"
expect refusal_in_layout("GROUP g 1; ".repeat(8)) == "groups nest at most 7 deep"
expect refusal_of("LENGTH 1; LAYOUT a DETAIL; GROUP g 1; CODE A") == "CODE can't be in a group"

test "a group's counter is a whole number beside it" {
  before = each("FIELD m 9", "FIELD n X", "FIELD n V9", "FIELD n 9; GROUP outer 1")
  expect refusal_in_layout("{before}; GROUP g 2 USING n").starts_with("USING must name")
}

expect refusal_in_layout("FIELD x XXX AMOUNT") == "AMOUNT must be a number"
expect refusal_in_layout("FIELD x 999 SUM") == "SUM belongs in a TRAILER or FILE-TRAILER layout"

expect refusal_of("LENGTH 99; LAYOUT a DETAIL; FIELD x 9(31) AMOUNT; FIELD y V9(4) AMOUNT")
  == "amounts and sums span more than 34 digits together"

test "a trailer states one count and one sum" {
  (body, reason) = each(
    ("FIELD n 99 COUNT", "a trailer needs a COUNT field and a SUM field"),
    ("FIELD s 99 SUM", "a trailer needs a COUNT field and a SUM field"),
    ("FIELD n 9V9 COUNT", "COUNT must be a whole number"),
    ("FIELD s 9 SUM; FIELD t 9 SUM", "a trailer has one SUM, outside any group"),
    ("GROUP g 2; FIELD n 9 COUNT", "a trailer has one COUNT, outside any group"),
  )

  expect refusal_of("LENGTH 3; LAYOUT t TRAILER; CODE T; {body}; END") == reason
}

test "a file trailer states at least one figure, and each at most once" {
  role = each("BATCHES", "COUNT", "SUM")
  (body, reason): (Text, Text) = each(
    ("FIELD n 999 {role}", "accepted"),
    ("FIELD s 9 SUM; FIELD b 9 BATCHES; FIELD n 9 COUNT", "accepted"),
    ("FIELD n 999", "a file trailer needs a BATCHES, COUNT or SUM field"),
    ("FIELD n XXX {role}", "{role} must be a number"),
    (
      "FIELD n 99V9 {role}",
      if role == "SUM" { "accepted" } else { "{role} must be a whole number" },
    ),
    ("FIELD m 9 {role}; FIELD n 99 {role}", "a trailer has one {role}, outside any group"),
    ("GROUP g 1; FIELD n 999 {role}; END", "a trailer has one {role}, outside any group"),
  )

  expect refusal_of("LENGTH 4; LAYOUT z FILE-TRAILER; CODE Z; {body}; END") == reason
}

expect refusal_in_layout("FIELD x X CATEGORY; FIELD y X CATEGORY") == "x is already the CATEGORY"
expect refusal_in_layout("FIELD x X(65) CATEGORY") == "a CATEGORY has at most 64 bytes"

test "a category that covers no amount is refused at its layout's END" with scenarios {
  item = each(
    "GROUP key 1; FIELD kind X CATEGORY; END; FIELD amount 9(4) AMOUNT; SKIP 2",
    "FIELD kind X CATEGORY; GROUP entry 1; FIELD sub XX CATEGORY; FIELD amount 9(4) AMOUNT; END",
  )

  expect converse(file_layouts(item), "") == "ERROR line 9: the CATEGORY kind covers no AMOUNT\n"
}

test "the first category that covers no amount is named, however deep it is" {
  (body, name) = each(
    ("FIELD x X CATEGORY; GROUP g 2; FIELD y X CATEGORY; END", "x"),
    ("GROUP g 2; FIELD y X CATEGORY; END; FIELD x X CATEGORY", "y"),
    ("FIELD x X CATEGORY; FIELD n 9 AMOUNT; GROUP g 1; FIELD y X CATEGORY; END", "y"),
    ("GROUP g 1; FIELD x X CATEGORY; END; GROUP h 2; FIELD n 9 AMOUNT; END", "x"),
  )

  expect refusal_in_layout(body) == "the CATEGORY {name} covers no AMOUNT"
}

test "a category may follow amounts that are deeper, and an amount may have none" {
  body = each(
    "GROUP g 1; GROUP h 2; FIELD n 9 AMOUNT; END; END; FIELD x X CATEGORY",
    "FIELD m 9 AMOUNT; GROUP g 1; FIELD x X CATEGORY; FIELD n 9 AMOUNT; END",
  )

  expect refusal_in_layout(body) == "accepted"
}

test "a command that isn't understood is refused, and never passed over" {
  (commands, start) = each(
    ("FIELD x X", "expected LAYOUT name kind [FROM record], COPYBOOK, PIN category or START"),
    ("LAYOUT a FOOTER", "a layout's kind is HEADER, DETAIL, TRAILER, FILE-TRAILER or OTHER"),
    ("LAYOUT a DETAIL; FEILD x 9 AMOUNT", "expected CODE code"),
    ("LAYOUT a DETAIL; CODE A; FIELD n 9; GROUP g 2 USES n", "expected USING field"),
  )

  expect refusal_of("LENGTH 4; {commands}").starts_with(start)
}

// Only a detail's amounts are added up, and only a trailer's figures are checked.
test "a role is refused in a layout where it would do nothing" {
  kind = each("HEADER", "DETAIL", "TRAILER", "FILE-TRAILER", "OTHER")
  (role, home) = each(
    ("AMOUNT", "DETAIL"),
    ("CATEGORY", "DETAIL"),
    ("COUNT", "TRAILER or FILE-TRAILER"),
    ("SUM", "TRAILER or FILE-TRAILER"),
    ("BATCHES", "FILE-TRAILER"),
  )

  is_allowed = home.words().has(kind)
  reason = refusal_of("LENGTH 4; LAYOUT a {kind}; FIELD x 9 {role}; FIELD y X(9)")
  expect reason
    == if is_allowed { "a is longer than 4 bytes" } else { "{role} belongs in a {home} layout" }
}

test "amounts and sums may span just 34 digits, in either order" {
  places = each(3, 4)
  amount = "LAYOUT a DETAIL; CODE A; FIELD x 9(31) AMOUNT; END"
  kind = each("TRAILER", "FILE-TRAILER")
  sum = "LAYOUT t {kind}; CODE T; FIELD n 9({31 - places}) COUNT; FIELD s V9({places}) SUM; END"
  reason = refusal_of(each("LENGTH 32; {amount}; {sum}", "LENGTH 32; {sum}; {amount}"))
  expect reason
    == if places == 3 { "accepted" } else { "amounts and sums span more than 34 digits together" }
}

test "a role's refusal names just the kinds of layout that take it" {
  role = each(Role.all).word
  kinds = Kind.all.map(kind => copy kind.word)
  reasons = kinds.map(kind => refusal_of("LENGTH 1; LAYOUT a {kind}; FIELD x 9 {role}", ending: ""))
  refusal =
    reasons.first_where(reason => reason != "accepted") else panic("no role goes everywhere")
  for at, kind in kinds {
    expect refusal.words().has(kind) == (reasons[at] == "accepted")
  }
}

test "an unknown command's refusal names just the commands that are understood there" {
  cobol = cobol_lines("01 R PIC X.")[0]
  before = each<Text>("", "LAYOUT a OTHER", "COPYBOOK;{cobol}; END-COPYBOOK; LAYOUT a OTHER FROM R")
  commands = """
    LENGTH 1, COPYBOOK, LAYOUT b OTHER, PIN 1, START, CODE A, CODE A IN R, FIELD x X, GROUP g 1,
    SKIP 1, MARK R AMOUNT, USE R, END, DATA 1, HEX 00, FINISH
    """.split(',')
    .map(command => copy command.trim())

  refusal = refusal_of("LENGTH 1; {before}; UNKNOWN", ending: "")
  understood =
    commands.filter(command => refusal_of("LENGTH 1; {before}; {command}", ending: "") != refusal)
  for word in commands.map(command => copy command.cut(' ').0) {
    is_named = refusal.replace(",", "").words().has(word)
    expect is_named == understood.any(command => command.cut(' ').0 == word)
  }
}

const both_forms = """
  LENGTH 4
  COPYBOOK
         01 R.
            05 T PIC X.
            05 G OCCURS 1.
               10 E OCCURS 1.
                  15 A PIC 9.
            05 H OCCURS 1.
               10 E OCCURS 2.
                  15 B PIC 9.
  END-COPYBOOK
  LAYOUT p OTHER FROM R
    CODE A IN T
  END
  LAYOUT q OTHER
    CODE B
    FIELD a 9
    FIELD A 9
    FIELD FILLER 9
  END
  """

test "a name may repeat in another table, or in another case if it's typed" with scenarios {
  expect converse(both_forms, "C1F1F2F3 C2F1F2F3").lines()[..3]
    == ["READY", `RECORD 1 p G=[{E=[{A=1}]}] H=[{E=[{B=2} {B=3}]}]`, "RECORD 2 q a=1 A=2 FILLER=3"]
}

test "each form of layout keeps to its own rule for names, and its own commands" with scenarios {
  (part, by, error) = each(
    ("15 B", "15 a", "14: p would read two fields named a"),
    ("FIELD A 9", "FIELD FILLER 9", "19: the name FILLER is used twice"),
    (
      "FIELD a 9",
      "MARK A AMOUNT",
      "17: expected CODE code, FIELD name picture, GROUP name times, SKIP size or END",
    ),
    (
      "CODE A IN T",
      "FIELD a 9",
      "13: expected CODE code IN field, MARK field role, USE item, SKIP size or END",
    ),
  )

  expect converse(both_forms.replace(part, by), "C1F1F2F3 C2F1F2F3") == "ERROR line {error}\n"
}
