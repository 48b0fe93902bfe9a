// Whole conversations about copybooks, mostly a general ledger's, with the real main.
import server/scenarios
import ./helpers { reply_to }

const general_ledger = """
  LENGTH 16
  COPYBOOK
  000100* GENERAL LEDGER EXTRACT. DON'T EDIT.
  000200 01  GL-REC.                                                      GLREC002
  000300     05  REC-TYPE            PIC X.
  000400         88  IS-POSTING      VALUE 'D' 'E'.
  000500     05  REC-BODY            PIC X(15).
  000600     05  POSTING REDEFINES REC-BODY.
  000700         10  ACCOUNT.
  000800             15  BRANCH      PIC 9(4) COMP.
  000900             15  Kind        pic x(4) value 'A. B'.
  001000         10  AMT             PICTURE IS S9(7)V99
  001100                             USAGE IS COMPUTATIONAL-3.
  001200     05  FILLER REDEFINES REC-BODY.
  001300         10  TOTALS          COMP.
  001400             15  ITEMS       PIC 9(5).
  001500             15  NET         PIC S9(13)V99.
  001600 01  SPLIT-REC.
  001700     05  REC-TYPE            PIC X.
  001800     05  USED                BINARY PIC S9(4).
  001900     05  PART OCCURS 1 TO 2 TIMES DEPENDING ON USED INDEXED BY PX.GLREC019
  002000         10  KIND            PIC X(4).
  002100         10  AMT             PIC S9(4) COMP-4.
  END-COPYBOOK
  LAYOUT posting DETAIL FROM GL-REC
    CODE D IN REC-TYPE
    MARK KIND CATEGORY
    MARK AMT AMOUNT
    USE POSTING
  END
  LAYOUT split DETAIL FROM SPLIT-REC
    CODE S IN REC-TYPE
    MARK KIND CATEGORY
    MARK amt AMOUNT
    SKIP 1
  END
  LAYOUT control TRAILER FROM GL-REC
    CODE T IN REC-TYPE
    USE TOTALS
    MARK ITEMS COUNT
    MARK NET SUM
  END
  LAYOUT note OTHER FROM GL-REC
    CODE N IN REC-TYPE
  END
  START
  """

const whole_batch: List<Text> = [
  "D5 D1C1D5",
  "C4 04D2 C6C5C5E2 000145025C",
  "E2 0002 D3D6C1D5 0578 C6C5C5E2 FFCE",
  "E3 00000002 00000000000445D9",
]

const whole_report = """
  READY
  RECORD 1 note REC-BODY="JAN"
  RECORD 2 posting BRANCH=1234 Kind="FEES" AMT=1450.25
  RECORD 3 split USED=2 PART=[\{KIND="LOAN" AMT=1400} \{KIND="FEES" AMT=-50}]
  RECORD 4 control ITEMS=2 NET=2800.25
  BATCH 1 CONFIRMED count=2 sum=2800.25
  SUBTOTAL batch=1 category="FEES" exact=1400.25 thousands=2
  SUBTOTAL batch=1 category="LOAN" exact=1400.00 thousands=1
  TOTAL batch=1 exact=2800.25 thousands=3
  SUBTOTAL batch=all category="FEES" exact=1400.25 thousands=2
  SUBTOTAL batch=all category="LOAN" exact=1400.00 thousands=1
  TOTAL batch=all exact=2800.25 thousands=3
  EXTRACT CONFIRMED records=4 bad_records=0 batches=1 rejected_batches=0
  """

// Returns the whole reply. Each record is padded with spaces.
fn ledger_reply(layouts: Str, records: [Text] = whole_batch) -> List<Text> {
  hex = records.map(record => "HEX {record} {"40".repeat(16 - record.replace(" ", "").size / 2)}\n")
  reply_to("{layouts}\n{hex.join("")}FINISH\n").lines().map(line => copy line)
}

// Replaces the first `part`, which has to be there.
fn changed(layouts: Str, part: Str, by: Str) -> Text {
  require layouts.contains(part)

  layouts.replace_first(part, by)
}

// Replaces the lines from `first` to `last`, counting from 1.
fn with_lines(first: Int, last: Int, by: Str) -> Text {
  lines = general_ledger.lines()
  "{lines[..first - 1].join("\n")}\n{by}\n{lines[last..].join("\n")}"
}

test "a whole batch is read by a copybook" with scenarios {
  expect ledger_reply(general_ledger).join("\n") == whole_report
}

test "both forms of layout may be in one extract" with scenarios {
  typed = """
    LAYOUT control TRAILER
      CODE T
      FIELD ITEMS 9(5) BINARY COUNT
      FIELD NET S9(13)V99 BINARY SUM
      SKIP 3
    END
    """

  expect ledger_reply(with_lines(37, 42, typed)).join("\n") == whole_report
}

test "a binary number is bad just past its picture, and a counter just past its table"
    with scenarios {
  (record, line) = each(
    ("C4 270F C6C5C5E2 000000001D", `RECORD 1 posting BRANCH=9999 Kind="FEES" AMT=-0.01`),
    ("C4 2710 C6C5C5E2 000000001D", `BAD 1 posting BRANCH: too many digits in X'2710'`),
    ("C4 FFFF C6C5C5E2 000000001D", `BAD 1 posting BRANCH: too many digits in X'FFFF'`),
    ("E2 0001 D3D6C1D5 D8F1", `RECORD 1 split USED=1 PART=[{KIND="LOAN" AMT=-9999}]`),
    ("E2 0001 D3D6C1D5 8000", `BAD 1 split PART[1].AMT: too many digits in X'8000'`),
    ("E3 00000000 FFFFFFFFFFFFFFFF", `RECORD 1 control ITEMS=0 NET=-0.01`),
    ("E3 00000000", `BAD 1 control NET: too many digits in X'4040404040404040'`),
    ("E2 0000", `BAD 1 split USED: 0 isn't from 1 to 2`),
    ("E2 0003", `BAD 1 split USED: 3 isn't from 1 to 2`),
  )

  expect ledger_reply(general_ledger, [record])[1] == line
}

test "a repeated field is a group of its own name, and filler isn't read" with scenarios {
  entries = """
    001800     05  PIC S9(4) COMP.
    001900     05  AMT PIC S999 OCCURS 3 PACKED-DECIMAL.
    002000     05  FILLER PIC 9(6).
    """

  layouts = changed(with_lines(20, 23, entries), "  MARK KIND CATEGORY\n  MARK amt", "  MARK amt")
  expect ledger_reply(layouts, ["E2 FFFF 001C 020D 300C"])[1..3] == [
    `RECORD 1 split AMT=[{AMT=1} {AMT=-20} {AMT=300}]`,
    "BATCH 1 REJECTED no-trailer count=1 sum=281.00",
  ]
}

test "COBOL that isn't understood, and a layout that breaks a rule, get one ERROR" with scenarios {
  (part, by, error) = each(
    ("9(4) COMP.", "9(4) COMP SYNC.", "10: SYNC isn't understood"),
    ("S9(7)V99", "S9(7)V99 SYNC", "12: SYNC isn't understood"),
    ("USAGE IS COMPUTATIONAL-3", "SIGN LEADING SEPARATE", "13: SIGN isn't understood"),
    ("001100 ", "001100-", "13: - in column 7 isn't understood"),
    ("S9(13)V99", "S9(17)V99", "17: S9(17)V99: a binary number has at most 18 digits"),
    ("USE POSTING", "USE POSTING\nUSE TOTALS", "30: TOTALS and POSTING compete for the same bytes"),
    ("  USE POSTING\n", "", "27: KIND isn't a field that posting reads"),
    ("  SKIP 1\n", "", "35: split covers 15 of the record's 16 bytes"),
    ("  MARK AMT AMOUNT\n", "", "29: the CATEGORY Kind covers no AMOUNT"),
  )

  expect ledger_reply(changed(general_ledger, part, by)) == ["ERROR line {error}"]
}

test "a redefinition can't be longer than its original" with scenarios {
  expect ledger_reply(changed(changed(general_ledger, "x(4)", "X(8)"), "S9(7)V99", "S9(9)V99"))
    == ["ERROR line 8: POSTING has 16 bytes, but redefines REC-BODY, which has 15"]
}

test "filler may follow a table that varies, but a field may not" with scenarios {
  name = each("TAIL", "FILLER")
  layouts = changed(with_lines(24, 23, "002200     05  {name} PIC X."), "  SKIP 1\n", "")
  expect ledger_reply(layouts).join("\n")
    == if name == "FILLER" {
      whole_report
    } else {
      "ERROR line 24: TAIL follows a DEPENDING ON table, where only filler may be"
    }
}

test "in a copybook, a line that begins with # is COBOL" with scenarios {
  expect reply_to("""
    LENGTH 3
    COPYBOOK
    #00100 01 R.\r

    #00200    05 T PIC X. 05 A PIC 9.
      END-COPYBOOK\r
    LAYOUT a OTHER FROM R
      # a comment
      CODE A IN T
      SKIP 1
    END
    START
    HEX C1F7F8

    """)
    == "READY\nRECORD 1 a A=7\n"
}
