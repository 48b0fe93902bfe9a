import ./ebcdic
import ./helpers { all_figures, define, file_layouts, mixed_layouts, report_on, report_on_pieces }

// Each word of `records` is padded to a record, and `last` has the file trailer's fields.
fn file_report(records: Str, last: Str = all_figures) -> List<Text> {
  pieces = records.words().map(word => ebcdic.encode(word.pad_end(8)) else panic("it's EBCDIC"))
  report_on_pieces(define(file_layouts(last: last)), pieces)
}

test "a file trailer, good or bad, rejects a batch that's open, and is in none itself" {
  (last, line) = each(
    ("Z1101400", "RECORD 2 last batches=1 n=1 total=1400"),
    ("Z11", "BAD 2 last total: bad digit in X'4040404040'"),
  )

  report = file_report("DA1400 {last}")
  expect report[1..3] == ["BATCH 1 REJECTED no-trailer count=1 sum=1400", line]
  expect report.count(each => each.starts_with("BATCH")) == 1
}

test "a whole file is confirmed" {
  expect file_report("DA1400 T11400 DB2700 T12700 Z2204100 P").last_items(7) == [
    "RECORD 5 last batches=2 n=2 total=4100",
    "RECORD 6 pad",
    "FILE CONFIRMED batches=2 count=2 sum=4100",
    `SUBTOTAL batch=all category="A" exact=1400 thousands=1`,
    `SUBTOTAL batch=all category="B" exact=2700 thousands=3`,
    "TOTAL batch=all exact=4100 thousands=4",
    "EXTRACT CONFIRMED records=6 bad_records=0 batches=2 rejected_batches=0",
  ]
}

test "a file that's cut off between two batches is rejected" {
  expect file_report("DA1400 T11400").last_items(3) == [
    "TOTAL batch=1 exact=1400 thousands=1",
    "FILE REJECTED no-trailer",
    "EXTRACT REJECTED records=2 bad_records=0 batches=1 rejected_batches=0",
  ]
}

test "a file that has a batch twice is rejected" {
  expect file_report("DA1400 T11400 DA1400 T11400 DB2700 T12700 Z2204100").last_items(3) == [
    "RECORD 7 last batches=2 n=2 total=4100",
    "FILE REJECTED mismatch batches=3 count=3 sum=5500"
      + " trailer_batches=2 trailer_count=2 trailer_sum=4100",
    "EXTRACT REJECTED records=7 bad_records=0 batches=3 rejected_batches=0",
  ]
}

expect file_report("DA1400 T11400 Z0140001", "FIELD total 9(5)V99 SUM")
  .has("FILE REJECTED mismatch batches=1 count=1 sum=1400.00 trailer_sum=1400.01")

test "a file that's there twice is rejected" {
  expect file_report("DA1400 T11400 Z1101400 DA1400 T11400 Z1101400").last_items(3) == [
    "RECORD 6 last batches=1 n=1 total=1400",
    "FILE REJECTED misplaced-trailer",
    "EXTRACT REJECTED records=6 bad_records=0 batches=2 rejected_batches=0",
  ]
}

test "a file with a rejected batch or a bad record is unchecked" {
  expect file_report("DA1400 Z1101400").last_items(4) == [
    "BATCH 1 REJECTED no-trailer count=1 sum=1400",
    "RECORD 2 last batches=1 n=1 total=1400",
    "FILE REJECTED unchecked",
    "EXTRACT REJECTED records=2 bad_records=0 batches=1 rejected_batches=1",
  ]

  expect file_report("DA1400 T11400 Z11").last_items(3) == [
    "BAD 3 last total: bad digit in X'4040404040'",
    "FILE REJECTED unchecked",
    "EXTRACT REJECTED records=3 bad_records=1 batches=1 rejected_batches=0",
  ]
}

test "a file trailer confirms a day with no business" {
  expect file_report("Z0000000") == [
    "RECORD 1 last batches=0 n=0 total=0",
    "FILE CONFIRMED batches=0 count=0 sum=0",
    "TOTAL batch=all exact=0 thousands=0",
    "EXTRACT CONFIRMED records=1 bad_records=0 batches=0 rejected_batches=0",
  ]
}

test "a file gets the first reason that applies" {
  (records, reason) = each(
    ("", "no-trailer"),
    ("DA14 P", "no-trailer"),
    ("Z0000000 Z0000000", "misplaced-trailer"),
    ("Z11 P Z0000000", "misplaced-trailer"),
    ("Z1101400 DA1400 T11400", "misplaced-trailer"),
    ("Z0000000 X", "misplaced-trailer"),
    ("DA1400 T11401 Z9999999", "unchecked"),
    // Each of these has a ninth byte, which is a record that's cut short.
    ("P-------Z", "no-trailer"),
    ("Z0000000P", "misplaced-trailer"),
  )

  expect file_report(records).last_items(2)[0] == "FILE REJECTED {reason}"
}

test "a file ends in just one record, of any of its file trailer layouts" {
  layouts = """
    {mixed_layouts}
    LAYOUT short FILE-TRAILER; CODE Y; FIELD batches 999 BATCHES; END
    LAYOUT long FILE-TRAILER; CODE Z; FIELD count 9 COUNT; FIELD sum S99 SUM; END
    """

  (last, line) = each(
    ("E8F0F0F1", "FILE CONFIRMED batches=1 count=1 sum=1"),
    ("E9F1F0F1", "FILE CONFIRMED batches=1 count=1 sum=1"),
    ("E8F0F0F1 E9F1F0F1", "FILE REJECTED misplaced-trailer"),
  )

  expect report_on(layouts, "C4C140F1 E3F1F0F1 {last}").has(line)
}
