import ./helpers { define, report_on, report_on_pieces }

const two_layouts = """
  LENGTH 6;
  LAYOUT name DETAIL; SKIP 1; CODE N; FIELD who X(4); END;
  LAYOUT rate DETAIL; FIELD band 9; CODE X'01'; FIELD percent S9V9(4) PACKED; SKIP 1; END
  """

test "the type code picks the layout" {
  expect report_on(two_layouts, "00D5C1959540 F70101250D00")[..2]
    == [`RECORD 1 name who="Ann"`, "RECORD 2 rate band=7 percent=-0.1250"]
}

test "a bad record is reported in its place, and the next is still read" {
  expect report_on(two_layouts, "F7010A250D00 F70101250000 F7E9F0F0F0F0 00D5C1404040 00D5")[..5]
    == [
      "BAD 1 rate percent: bad digit in X'0A250D'",
      "BAD 2 rate percent: bad sign in X'012500'",
      "BAD 3 unknown type code X'E9'",
      `RECORD 4 name who="A"`,
      "BAD 5 cut short at 2 of 6 bytes",
    ]
}

test "every record gets a line, however the bytes are split" (pieces: List<List<u8>>) {
  layouts = define(two_layouts)
  bytes = pieces.join([])
  report = report_on_pieces(layouts, pieces)
  expect report == report_on_pieces(layouts, [bytes])

  numbers = report
    .filter(line => line.starts_with("RECORD") or line.starts_with("BAD"))
    .filter_map(line => line.words().get(1)?.to_int())
  expect numbers == List.filled_by(bytes.size.ceil_div(6), i => i + 1)
}
