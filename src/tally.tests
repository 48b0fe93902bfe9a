import server/scenarios
import ./helpers { converse, define, mixed_layouts, report_on, report_on_pieces }

// The trailer's sum has one more decimal place than an amount.
const batched = """
  LENGTH 4;
  LAYOUT file OTHER; CODE F; FIELD day 999; END;
  LAYOUT head HEADER; CODE H; FIELD day 999; END;
  LAYOUT item DETAIL; CODE D; FIELD amount S9(4)V9 PACKED AMOUNT; END;
  LAYOUT foot TRAILER; CODE T; FIELD count 9 PACKED COUNT; FIELD sum S9V99 PACKED SUM; END
  """

const file = "C6F0F0F1"
const head = "C8F0F0F1"
const plus_2 = "C400020C"
const minus_3 = "C400030D"

fn lines_of(word: Str, records: [Str]) -> List<Text> {
  report_on(batched, records.join(" ")).filter(line => line.starts_with(word))
}

fn verdicts(records: [Str]) -> List<Text> { lines_of("BATCH", records) }

expect verdicts([head, plus_2, file, minus_3, "E32C100D"])
  == ["BATCH 1 CONFIRMED count=2 sum=-1.00"]

expect verdicts(["E30C000D"]) == ["BATCH 1 CONFIRMED count=0 sum=0.00"]

test "a count or a sum that is off by the least amount is rejected" {
  (trailer, stated) = each(
    ("E32C200C", "trailer_count=2 trailer_sum=2.00"),
    ("E31C201C", "trailer_count=1 trailer_sum=2.01"),
    ("E31C200D", "trailer_count=1 trailer_sum=-2.00"),
  )

  expect verdicts([plus_2, trailer]) == ["BATCH 1 REJECTED mismatch count=1 sum=2.00 {stated}"]
}

test "a bad record rejects its own batch, even if the rest matches the trailer" {
  bad = each("C4000A0C", "C4404040", "E9000000", "C8F0F040")
  expect verdicts([bad, plus_2, each("E31C200C", "E32C200C"), plus_2, "E31C200C"])
    == ["BATCH 1 REJECTED unreadable bad_records=1", "BATCH 2 CONFIRMED count=1 sum=2.00"]
}

expect verdicts(["E30C000F", "E30C0000", "E30C000C"]) == [
  "BATCH 1 CONFIRMED count=0 sum=0.00",
  "BATCH 2 REJECTED unreadable bad_records=1",
  "BATCH 3 CONFIRMED count=0 sum=0.00",
]

expect verdicts([head, plus_2, head, plus_2, "E31C200C", minus_3]) == [
  "BATCH 1 REJECTED no-trailer count=1 sum=2.00",
  "BATCH 2 CONFIRMED count=1 sum=2.00",
  "BATCH 3 REJECTED no-trailer count=1 sum=-3.00",
]

expect verdicts(["E9000000", head, plus_2, "E31C200C"])
  == ["BATCH 1 REJECTED unreadable bad_records=1", "BATCH 2 CONFIRMED count=1 sum=2.00"]

test "a bad header ends one batch and spoils the next" with scenarios {
  expect converse(mixed_layouts, "C4C140F1 C8404040 C4C140F2 E3F1F0F2") == """
    READY
    RECORD 1 named kind="A" n=1
    BATCH 1 REJECTED no-trailer count=1 sum=1
    BAD 2 head day: bad digit in X'404040'
    RECORD 3 named kind="A" n=2
    RECORD 4 foot count=1 sum=2
    BATCH 2 REJECTED unreadable bad_records=1
    EXTRACT REJECTED records=4 bad_records=1 batches=2 rejected_batches=2

    """
}

fn is_confirmed(records: [Str]) -> Bool { lines_of("EXTRACT CONFIRMED", records).size == 1 }

test "an extract is confirmed only if it has batches and nothing is wrong" {
  expect is_confirmed([file, head, plus_2, "E31C200C", file])
  expect not is_confirmed([])
  expect not is_confirmed([file])
  expect not is_confirmed([plus_2, "E31C200C", each(head, "C6404040", "C4", "E31C000C")])
}

const categorized = """
  LENGTH 7;
  LAYOUT item DETAIL; CODE D; FIELD kind XX CATEGORY; FIELD amount S9(5)V99 PACKED AMOUNT; END;
  LAYOUT foot TRAILER; CODE T; FIELD count 99 COUNT; FIELD sum S9(5)V99 PACKED SUM; END
  """

// Its subtotals are C 1,300.00, A 1,400.00 and B 1,400.01.
const three_categories = "C4C3400130000C C4C1400200000C C4C2400140001C C4C1400060000D"

fn totals(hex: Str) -> List<Text> {
  report_on(categorized, hex).filter(line => line.contains("TOTAL"))
}

test "only a confirmed batch gets subtotals" {
  expect totals("{three_categories} E3F0F40410001C {three_categories} E3F0F40410000C") == [
    `SUBTOTAL batch=1 category="A" exact=1400.00 thousands=1`,
    `SUBTOTAL batch=1 category="B" exact=1400.01 thousands=2`,
    `SUBTOTAL batch=1 category="C" exact=1300.00 thousands=1`,
    "TOTAL batch=1 exact=4100.01 thousands=4",
  ]
}

test "the extract's subtotals are rounded from exact amounts, and not from each batch's thousands" {
  one_batch = "{three_categories} E3F0F40410001C"
  expect totals("{one_batch} {one_batch}").filter(line => line.contains("batch=all")) == [
    `SUBTOTAL batch=all category="A" exact=2800.00 thousands=3`,
    `SUBTOTAL batch=all category="B" exact=2800.02 thousands=3`,
    `SUBTOTAL batch=all category="C" exact=2600.00 thousands=2`,
    "TOTAL batch=all exact=8200.02 thousands=8",
  ]
}

// Each of the three fields is the finest in some cases, and is defined first in others.
test "amounts and sums are compared by value, whatever their decimal places" {
  (fee, tax, sum) = (each(0..3), each(0..3), each(0..3))
  detail = "LAYOUT item DETAIL; CODE D; FIELD fee {five_digits(fee)} AMOUNT;"
    + "FIELD tax {five_digits(tax)} AMOUNT; END"
  trailer =
    "LAYOUT foot TRAILER; CODE T; FIELD count 9(5) COUNT;" + "FIELD sum {five_digits(sum)} SUM; END"
  layouts = define(each("LENGTH 11; {detail}; {trailer}", "LENGTH 11; {trailer}; {detail}"))

  // The amounts come to 3, so a trailer that says 30 or 300 has the right digits but is wrong.
  stated = each(3, 30, 300)
  records = "D{whole(1, fee)}{whole(2, tax)}T00001{whole(stated, sum)}"
  report = report_on_pieces(layouts, [ebcdic.encode(records) else panic("digits are EBCDIC")])

  fraction = ["", ".0", ".00"][max(fee, max(tax, sum))]
  figures = "count=1 sum=3{fraction}"
  expect report[2]
    == if stated == 3 {
      "BATCH 1 CONFIRMED {figures}"
    } else {
      "BATCH 1 REJECTED mismatch {figures} trailer_count=1 trailer_sum={stated}{fraction}"
    }
}

fn five_digits(places: Int) -> Text { "9({5 - places})V{"9".repeat(places)}" }

// Returns the digits of a whole number in such a field.
fn whole(value: Int, places: Int) -> Text { (value * 10.pow(places)).zero_pad(5) }

test "each of a record's amounts reaches its own category, in its batch and in the extract" {
  layouts = """
    LENGTH 7;
    LAYOUT item DETAIL; CODE D; GROUP entry 3; FIELD kind X CATEGORY; FIELD n 9 AMOUNT; END; END;
    LAYOUT foot TRAILER; CODE T; FIELD count 999 COUNT; FIELD sum 999 SUM; END
    """

  report = report_on(layouts, "C4 C1F1 C2F2 C1F4 E3F0F0F1F0F0F7 C4 C3F1 C2F3 C3F5 E3F0F0F1F0F0F9")
  expect report.filter(line => line.starts_with("SUBTOTAL")) == [
    `SUBTOTAL batch=1 category="A" exact=5 thousands=0`,
    `SUBTOTAL batch=1 category="B" exact=2 thousands=0`,
    `SUBTOTAL batch=2 category="B" exact=3 thousands=0`,
    `SUBTOTAL batch=2 category="C" exact=6 thousands=0`,
    `SUBTOTAL batch=all category="A" exact=5 thousands=0`,
    `SUBTOTAL batch=all category="B" exact=5 thousands=0`,
    `SUBTOTAL batch=all category="C" exact=6 thousands=0`,
  ]
}

test "text and numbers are different categories, but blank and none are the same" {
  expect report_on(mixed_layouts, "C4F1F2F1 D5F1F2F2 C44040F3 D74040F4 D74040D0 E3F5F1F0")[4..11]
    == [
      "RECORD 5 plain n=0",
      "RECORD 6 foot count=5 sum=10",
      "BATCH 1 CONFIRMED count=5 sum=10",
      `SUBTOTAL batch=1 category="" exact=7 thousands=0`,
      `SUBTOTAL batch=1 category="12" exact=1 thousands=0`,
      `SUBTOTAL batch=1 category=12 exact=2 thousands=0`,
      "TOTAL batch=1 exact=10 thousands=0",
    ]
}

// One amount has 34 digits at these decimal places, and no running sum ever has more.
test "an extract is confirmed even if its first two subtotals together pass 34 digits" {
  layouts = """
    LENGTH 18;
    LAYOUT item DETAIL; CODE D; FIELD kind X CATEGORY; FIELD amount S9(31) PACKED AMOUNT; END;
    LAYOUT foot TRAILER; CODE T; FIELD count 9 COUNT; FIELD sum S9(28)V999 PACKED SUM; END
    """

  (zero, large) = ("0".repeat(31), "6".repeat(31))
  details = "C4C1{zero}C C4C2{zero}C C4C1{large}C C4C3{large}D C4C2{large}C C4C4{large}D"
  expect report_on(layouts, "{details} E3F6{zero}C").last()
    == "EXTRACT CONFIRMED records=7 bad_records=0 batches=1 rejected_batches=0"
}
