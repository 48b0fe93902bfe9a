import ./helpers { define }

fn reason_for(commands: Str) -> Text {
  _ = define(commands) catch e { return e.reason }
  "accepted"
}

// Returns why a four-byte layout with this after its code is refused.
fn reason_in_layout(body: Str) -> Text { reason_for("LENGTH 4; LAYOUT a; CODE A; {body}; END") }

expect reason_for("LAYOUT a") == "expected LENGTH first"
expect reason_for("LENGTH 32761") == "the length must be a number from 1 to 32760"
expect reason_for("LENGTH 1") == "there are no layouts"
expect reason_for("LENGTH 1; LAYOUT a; SKIP 1; END") == "a has no CODE"
expect reason_for("LENGTH 1; LAYOUT a; CODE €").starts_with("a code is 1 to 32 bytes")
expect reason_for("LENGTH 1; LAYOUT a; CODE X''").starts_with("a code is 1 to 32 bytes")

expect reason_in_layout("FIELD x 9(5) PACKED") == "accepted"
expect reason_in_layout("FIELD x 9(5)") == "a is longer than 4 bytes"
expect reason_in_layout("FIELD x 99") == "a covers 3 of the record's 4 bytes"
expect reason_in_layout("FIELD x 9; FIELD x 99") == "the name x is used twice"
expect reason_in_layout("FIELD x=1 999") == "a name has at most 30 letters, digits, - and _"
expect reason_in_layout("FIELD x 999 COMP").starts_with("expected PACKED")
expect reason_in_layout("CODE B") == "a already has a code"

test "a code picks just one layout" {
  (second, reason) = each(
    ("LAYOUT a", "there is already a layout named a"),
    ("LAYOUT b; CODE X'C1'", "a has that code"),
    ("LAYOUT b; SKIP 1; CODE B", "every layout's code must have the same place and size"),
    ("LAYOUT b; CODE BB", "every layout's code must have the same place and size"),
  )

  expect reason_in_layout("SKIP 3; END; {second}") == reason
}

expect reason_in_layout("FIELD n 9; GROUP g 2 USING n; FIELD n X; END") == "accepted"
expect reason_in_layout("GROUP g 2; FIELD x XX; END") == "a is longer than 4 bytes"
expect reason_in_layout("GROUP g 0") == "a group's repeat must be a number from 1 to 32760"
expect reason_in_layout("GROUP g 3; END") == "the group g is empty"
expect reason_in_layout("GROUP g 1; ".repeat(8)) == "groups nest at most 7 deep"
expect reason_for("LENGTH 1; LAYOUT a; GROUP g 1; CODE A") == "CODE can't be in a group"

test "a group's counter is a whole number beside it" {
  before = each("FIELD m 9", "FIELD n X", "FIELD n V9", "FIELD n 9; GROUP outer 1")
  expect reason_in_layout("{before}; GROUP g 2 USING n").starts_with("USING must name")
}
