// Whole conversations that pin categories, with the real main.
import codec
import server/scenarios
import ./ebcdic
import ./helpers { converse, posting_layouts, reply_to }
import ./number

fn report(pins: Str, hex: Str, opening: Str = posting_layouts()) -> Text {
  converse("{opening}\n{pins}", hex)
}

// Returns the hex of a posting for each category and whole amount, and of a trailer that matches.
fn batch(postings: [(Str, Int)]) -> Text {
  details = postings.map(((kind, amount)) => record("D{kind.pad_end(4)}", amount))
  details.join("") + record("T{postings.size.zero_pad(4)}", postings.sum(each => each.1))
}

fn record(text: Str, amount: Int) -> Text {
  sign = if amount < 0 { "D" } else { "C" }
  codec.hex(ebcdic.encode(text) else panic("it's EBCDIC")) + "{amount.abs().zero_pad(7)}00{sign}"
}

// Returns the thousands of a batch's subtotals, and then of its total.
fn thousands(reply: Str, scope: Str = "1") -> List<Int> {
  reply.lines()
    .filter(line => line.contains("TOTAL batch={scope} "))
    .filter_map(line => line.cut_last('=').1?.to_int())
}

const cash_fees_rent =
  "C4 C3C1E2C8 000145000C C4 C6C5C5E2 000140000C C4 D9C5D5E3 000130000C E3 F0F0F0F3 000415000C"

test "cash stays put, however often it's pinned and however the line is spaced" with scenarios {
  pins = each(`PIN "CASH"`, "PIN \"CASH\"\n".repeat(each(2, 100)), "  PIN \t \"CASH\"  \r")
  expect report(pins, cash_fees_rent) == """
    READY
    RECORD 1 posting kind="CASH" amount=1450.00
    RECORD 2 posting kind="FEES" amount=1400.00
    RECORD 3 posting kind="RENT" amount=1300.00
    RECORD 4 control records=3 total=4150.00
    BATCH 1 CONFIRMED count=3 sum=4150.00
    SUBTOTAL batch=1 category="CASH" exact=1450.00 thousands=1
    SUBTOTAL batch=1 category="FEES" exact=1400.00 thousands=2
    SUBTOTAL batch=1 category="RENT" exact=1300.00 thousands=1
    TOTAL batch=1 exact=4150.00 thousands=4
    SUBTOTAL batch=all category="CASH" exact=1450.00 thousands=1
    SUBTOTAL batch=all category="FEES" exact=1400.00 thousands=2
    SUBTOTAL batch=all category="RENT" exact=1300.00 thousands=1
    TOTAL batch=all exact=4150.00 thousands=4
    EXTRACT CONFIRMED records=4 bad_records=0 batches=1 rejected_batches=0

    """
}

test "a pinned half goes away from zero" with scenarios {
  above = batch([("CASH", 2500), ("FEES", 1700), ("RENT", 1800)])
  below = batch([("CASH", -2500), ("FEES", 1300), ("RENT", 1200)])
  reply = report(`PIN "CASH"`, above + below)
  expect thousands(reply, "1") == [3, 1, 2, 6]
  expect thousands(reply, "2") == [-3, 2, 1, 0]
}

test "the spaces inside a pin count, and the others' tie goes to the first" with scenarios {
  (second, expected) = each((`"A  B"`, [1, 1, 2, 1, 5]), (`"A B"`, [2, 1, 1, 1, 5]))
  hex = batch([("A  B", 1420), ("CASH", 1450), ("FEES", 1300), ("RENT", 1300)])
  expect thousands(report("PIN \"CASH\"\nPIN {second}", hex)) == expected
}

test "a pin holds in each batch, and in the whole extract" with scenarios {
  second = batch([("CASH", 100), ("FEES", 200), ("RENT", 450)])
  reply = report(`PIN "CASH"`, cash_fees_rent + second)
  expect thousands(reply, "2") == [0, 0, 1, 1]
  expect thousands(reply, "all") == [2, 1, 2, 5]
}

test "a pin for a category that doesn't occur does nothing" with scenarios {
  plain = report("", cash_fees_rent)
  expect thousands(plain) == [2, 1, 1, 4]
  expect report("PIN \"GOLD\"\nPIN \"cash\"", cash_fees_rent) == plain
}

test "a number is pinned just as it's shown" with scenarios {
  (picture, pin, expected) = each(
    ("9(4)", "100", [1, 2, 1, 4]),
    ("9(4)", `"100"`, [2, 1, 1, 4]),
    ("99V99", "1.00", [1, 2, 1, 4]),
    ("99V99", "1", [2, 1, 1, 4]),
  )

  hex = batch([("0100", 1450), ("0200", 1400), ("0300", 1300)])
  expect thousands(report("PIN {pin}", hex, posting_layouts(picture))) == expected
}

test "a negative number can be pinned" with scenarios {
  hex = batch([("010}", 1450), ("0200", 1400), ("0300", 1300)])
  expect thousands(report("PIN -100", hex, posting_layouts("S9(4)"))) == [1, 2, 1, 4]
}

test "a category that's blank, or is shown with escapes, can be pinned" with scenarios {
  (kind, pin) = each(("", `""`), (`A"\`, `"A\"\\"`), ("A\t", `"A\x05"`), (" #é", `" #é"`))
  hex = batch([(kind, 1450), ("FEES", 1400), ("RENT", 1300)])
  expect thousands(report("PIN {pin}", hex)) == [1, 2, 1, 4]
}

test "the subtotals add up even if every one is pinned" with scenarios {
  reply = report("PIN \"CASH\"\nPIN \"FEES\"\nPIN \"RENT\"", cash_fees_rent)
  expect thousands(reply) == [2, 1, 1, 4]
}

test "a pin may come before a layout, or between two" with scenarios {
  next = each("LAYOUT posting", "LAYOUT control")
  opening = posting_layouts().replace(next, "PIN \"CASH\"\n{next}")
  expect thousands(report("", cash_fees_rent, opening)) == [1, 2, 1, 4]
}

test "a pin that's neither in double quotes nor a number is refused" with scenarios {
  category = each("", "CASH", `"`, `"CASH`, `CASH"`, `"CASH" # a`, "-", "1.", ".5", "1.2.3", "1 2")
  expect report("PIN {category}".trim(), cash_fees_rent)
    == "ERROR line 12: PIN needs a category in double quotes, or a number\n"
}

test "a pin with a stray quote or backslash is refused" with scenarios {
  category =
    each(`"CASH", "FEES"`, `"CASH" "FEES"`, `"CASH" # see "x"`, `"A\B"`, `"CASH\"`, `"\x0"`)
  expect report("PIN {category}", cash_fees_rent)
    == `ERROR line 12: PIN takes one category, in which a " or \ must be part of \", \\,`
      + " or \\x and two hex digits\n"
}

test "a pin that ends in a space is refused" with scenarios {
  expect report("PIN {each(`"CASH "`, `" "`)}", cash_fees_rent)
    == "ERROR line 12: PIN's text can't have a space just before its closing quote\n"
}

test "a pin with a needless leading zero is refused" with scenarios {
  expect report("PIN {each("0100", "-01.5", "00")}", cash_fees_rent)
    == "ERROR line 12: PIN's number can't have a needless leading zero\n"
}

test "any other pin is accepted, and does nothing unless it matches" with scenarios {
  matching = `"A\"\\\x00"`
  pin = each(matching, `""`, `" A"`, `"GOLD"`, `"\xff"`, `"\xC1"`, "0", "-0", "100", "-0.50")
  hex = cash_fees_rent.replace("C3C1E2C8", "C17FE000")
  expect thousands(report("PIN {pin}", hex))
    == if pin == matching { [1, 2, 1, 4] } else { [2, 1, 1, 4] }
}

test "a pin over the limit is refused, even if it repeats another" with scenarios {
  expect report("PIN \"CASH\"\n".repeat(101), cash_fees_rent)
    == "ERROR line 112: more than 100 PIN lines\n"
}

test "a misspelled PIN is told of the command" with scenarios {
  expect report(`PINN "CASH"`, cash_fees_rent)
    == "ERROR line 12: expected LAYOUT name kind [FROM record], COPYBOOK, PIN category or START\n"
}

test "a pin that's out of place is refused" with scenarios {
  (before, start) = each(
    ("", "ERROR line 1: expected LENGTH first"),
    ("LENGTH 1\nLAYOUT a OTHER\n", "ERROR line 3: expected CODE code"),
    ("LENGTH 1\nCOPYBOOK\n", "ERROR line 3: A in column 7"),
    ("{posting_layouts()}\nSTART\n", "READY\nERROR line 13: expected DATA, HEX or FINISH"),
  )

  expect reply_to("{before}PIN \"CASH\"\n").starts_with(start)
}

fn is_accepted(category: Str) -> Bool {
  var pins = Pins.new()
  pins.add(category) catch _ { return false }
  true
}

// Returns every text of at most `most` of these characters.
fn texts_of(characters: Str, most: Int) -> List<Text> {
  if most == 0 { return [""] }
  [""] + texts_of(characters, most - 1)
    .flat_map(text => characters.char_list().map(last => "{text}{last}"))
}

test "text is accepted as a pin exactly when some field is shown that way" {
  fields = texts_of("\"\\ x0G\0", 5).map(text => ebcdic.encode(text) else panic("it's EBCDIC"))
  shown = Set.of(fields.map(field => ebcdic.quoted(field)))
  pins = texts_of(`"\ x0G`, 5).map(text => "\"{text}\"")
  expect pins.filter(pin => is_accepted(pin) != shown.has(pin)) == []
}

test "a number is accepted as a pin exactly when one is shown that way, or it's a negative zero" {
  var allowed = Set<Text>.of(["-0", "-0.0", "-0.00"])
  for places in 0..=3 {
    for units in -11_111..=11_111 { allowed.add(number.show(units, places)) }
  }

  expect texts_of("-.01", 5).filter(pin => is_accepted(pin) != allowed.has(pin)) == []
}

test "any two bytes of text are accepted as a pin, as they're shown" {
  for pair in 0..=0xffff { expect is_accepted(ebcdic.quoted(u16(pair).be_bytes())) }
}

type Units = Int where -999_999_998 <= it <= 999_999_998
type Decimals = Int where 0 <= it <= 9
type Category = text([u8; 4]) | number(Units, Decimals)

test "any category, copied from its SUBTOTAL line, is the one that's pinned" (category: Category)
    with scenarios {
  (picture, bytes): (Text, [u8; 4]) = match category {
    :text(raw) => ("X(4)", raw)
    :number(units, places) =>
      ("S{"9".repeat(9 - places)}V{"9".repeat(places)} BINARY", u32.wrap(units).be_bytes())
  }

  other = [bytes[0], bytes[1], bytes[2], bytes[3] ^ 1]
  hex = "C4 {codec.hex(bytes)} 000145000C C4 {codec.hex(other)} 000140000C E3 F0F0F0F2 000285000C"
  opening = posting_layouts(picture)
  plain = report("", hex, opening)
  line =
    plain.lines().first_where(each => each.contains(" exact=1450.00 ")) else panic("it's confirmed")
  shown = line.trim_prefix("SUBTOTAL batch=1 category=").trim_suffix(" exact=1450.00 thousands=2")
  expect report("PIN {shown}", hex, opening).contains("={shown} exact=1450.00 thousands=1\n")
}
