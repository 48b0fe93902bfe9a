import server/scenarios
import ./helpers { from_copybook, refusal_of, reply_about }

test "no two fields that are read share a name, in any case or group" {
  second = each("05 n PIC 99.", "05 n PIC 9 OCCURS 2.", "05 G OCCURS 2. | 10 n PIC 9.")
  expect refusal_of(from_copybook("05 H OCCURS 1. | 10 N PIC 9. | {second}", "CODE A IN T"))
    == "a would read two fields named n"
}

expect refusal_of(from_copybook("05 N PIC 9. | 05 n OCCURS 2. | 10 M PIC 9.", "CODE A IN T"))
  == "the name N is used twice"

test "two tables can't share a name, unless another table keeps them apart" {
  occurs = each("", "OCCURS 1")
  entries = "05 G. | 10 E OCCURS 1. | 15 A PIC 9. | 05 H {occurs}. | 10 E OCCURS 2. | 15 B PIC 9."
  expect refusal_of(from_copybook(entries, "CODE A IN T"))
    == if occurs.is_empty() { "the name E is used twice" } else { "accepted" }
}

fn reply_about_tables(first: Str, second: Str, field: Str = "B") -> List<Text> {
  reply_about(
    "05 {first} OCCURS 2. | 10 A PIC X. | 05 {second} OCCURS 2. | 10 {field} PIC X.",
    "C4C1C2C3C4",
  )
}

test "tables that are FILLER or unnamed are each shown as FILLER" with scenarios {
  expect reply_about_tables(each("FILLER", ""), each("FILLER", "filler", "")).first_items(2)
    == ["READY", `RECORD 1 a FILLER=[{A="A"} {A="B"}] FILLER=[{B="C"} {B="D"}]`]
}

test "a real name can't repeat, for a table or for a field in one" with scenarios {
  expect reply_about_tables("E", "E") == ["ERROR line 12: the name E is used twice"]
  expect reply_about_tables("FILLER", "FILLER", field: "A")
    == ["ERROR line 12: a would read two fields named A"]
}

test "a typed name is free in any other block, and taken in its own even after a group" {
  (body, refusal) = each(
    ("GROUP g 1; FIELD x X; END; GROUP h 1; FIELD x X; END; FIELD x X", "accepted"),
    ("GROUP g 1; GROUP g 1; FIELD g X; END; FIELD x X; END; FIELD x X", "accepted"),
    ("FIELD x X; GROUP g 1; FIELD y X; END; FIELD x X", "the name x is used twice"),
    ("GROUP g 1; FIELD x X; GROUP h 1; SKIP 1; END; FIELD x X; END", "the name x is used twice"),
  )

  expect refusal_of("LENGTH 4; LAYOUT a OTHER; CODE A; {body}; END") == refusal
}
