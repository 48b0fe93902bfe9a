import ./helpers { define, from_hex }

const nested = """
  LENGTH 9; LAYOUT a DETAIL; CODE A; FIELD used S9 PACKED;
  GROUP day 2 USING used; FIELD tag X; GROUP hour 2; FIELD n S9 PACKED; END; END;
  FIELD last X; END
  """

fn read_nested(hex: Str) -> Text {
  read(define(nested).by_code.values()[0], 0, from_hex(hex)).shown
}

expect read_nested("C1 2C D41C2C E33D4C E9")
  == `used=2 day=[{tag="M" hour=[{n=1} {n=2}]} {tag="T" hour=[{n=-3} {n=4}]}] last="Z"`

test "items that aren't in use keep their room, and may hold anything" {
  expect read_nested("C1 1C D41C2C 404040 E9")
    == `used=1 day=[{tag="M" hour=[{n=1} {n=2}]}] last="Z"`
  expect read_nested("C1 0C 000000 404040 E9") == `used=0 day=[] last="Z"`
}

expect read_nested("C1 2C D41C2C E33DFC E9") fails BadField { path: "day[2].hour[2].n", .. }
expect read_nested("C1 3C D41C2C E33D4C E9") fails BadField { problem: "3 isn't from 0 to 2", .. }
expect read_nested("C1 1D D41C2C E33D4C E9") fails BadField { problem: "-1 isn't from 0 to 2", .. }

test "an amount takes the nearest category, even one that comes after it" {
  layouts = define("""
    LENGTH 10; LAYOUT a DETAIL; CODE A; FIELD fee 9 AMOUNT;
    GROUP part 2; GROUP day 2; FIELD n V9 AMOUNT; END; FIELD kind X CATEGORY; END;
    GROUP tax 1; FIELD n 9 AMOUNT; END; FIELD branch 9 CATEGORY; END
    """)

  reading = read(layouts.by_code.values()[0], 1, from_hex("C1 F1 F2F3D7 F4F540 F6 F9"))
  expect reading.postings.map(posting => "{posting.category}={posting.amount}")
    == ["9=10", `"P"=2`, `"P"=3`, `""=4`, `""=5`, "9=60"]
}
