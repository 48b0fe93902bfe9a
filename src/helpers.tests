// What the tests share. In their commands, a semicolon may stand for the end of a line.
import server/scenarios { write_bytes }
import ./definition { Definition }
import ./extract { Extract }
import ./layout { Layouts }
import ./main
import ./talk

pub fn define(commands: Str) -> Layouts {
  apply_all("{commands};START") else panic("START ends a definition")
}

// Returns "accepted", or why the commands are refused. The line comes first if it's an earlier one.
pub fn refusal_of(commands: Str, ending: Str = "START") -> Text {
  _ = apply_all("{commands};{ending}") catch e {
    return if e.line is some(line) { "line {line}: {e.reason}" } else { e.reason }
  }

  "accepted"
}

fn apply_all(commands: Str) -> Layouts? {
  var definition = Definition.new()
  for at, line in as_lines(commands).lines() {
    if definition.apply(line, at + 1) is some(layouts) { return layouts }
  }

  none
}

fn as_lines(commands: Str) -> Text { commands.replace(";", "\n") }

pub fn from_hex(hex: Str) -> List<u8> { talk.parse_hex(hex.words().list()) }

// Returns the report on an extract that arrives in these pieces.
pub fn report_on_pieces(layouts: Layouts, pieces: [List<u8>]) -> List<Text> {
  var converter = Extract.new(layouts), report = ""
  for piece in pieces {
    var at = 0
    while at < piece.size { at += converter.feed(piece[at..], edit report) }
  }

  converter.finish(edit report)
  report.lines().map(line => copy line)
}

pub fn report_on(commands: Str, hex: Str) -> List<Text> {
  report_on_pieces(define(commands), [from_hex(hex)])
}

// Runs the real main on a simulated network and clock.
pub fn with_server(scenario: fn()) {
  scenarios.run(main.main, settings: ["--listen", "127.0.0.1:8090"], scenario)
}

// Sends bytes on the named connection, and returns what arrives within a second.
pub fn send(connection: Str, bytes: [u8]) -> Text {
  write_bytes(connection, bytes, 1s).bytes().utf8_lossy()
}

// Returns a new server's whole reply.
pub fn reply_to(request: Str) -> Text {
  var reply = ""
  with_server(() => { reply = send("a", request) })
  reply
}

// The same, for a whole conversation about these layouts and records.
pub fn converse(layouts: Str, hex: Str) -> Text {
  reply_to("{layouts}\nSTART\nHEX {hex}\nFINISH\n")
}

// Lays out COBOL that has a bar between its lines, so that each begins at column 8.
pub fn cobol_lines(entries: Str) -> List<Text> {
  entries.split('|').map(line => "       {line.trim()}")
}

// A layout named a, from the record R. That begins with the field T, and has `entries` from line 5.
pub fn from_copybook(entries: Str, commands: Str, kind: Str = "DETAIL", length: Int = 4) -> Text {
  cobol = cobol_lines("01 R. | 05 T PIC X. | {entries}").join(";")
  as_lines(
    "LENGTH {length}; COPYBOOK;{cobol}; END-COPYBOOK; LAYOUT a {kind} FROM r; {commands}; END"
  )
}

// Returns the reply about one record of such a layout, whose code is D.
pub fn reply_about(entries: Str, record: Str) -> List<Text> {
  layouts = from_copybook(entries, "CODE D IN T", length: record.size / 2)
  converse(layouts, record).lines().map(line => copy line)
}

// The 11 lines for postings, each with a kind of this picture, and for their trailer.
pub fn posting_layouts(picture: Str = "X(4)") -> Text {
  """
    LENGTH 10
    LAYOUT posting DETAIL
      CODE D
      FIELD kind {picture} CATEGORY
      FIELD amount S9(7)V99 PACKED AMOUNT
    END
    LAYOUT control TRAILER
      CODE T
      FIELD records 9(4) COUNT
      FIELD total S9(7)V99 PACKED SUM
    END
    """
}

const kind_and_amount = "FIELD kind X CATEGORY; FIELD amount 9(4) AMOUNT; SKIP 2"
pub const all_figures = "FIELD batches 9 BATCHES; FIELD n 9 COUNT; FIELD total 9(5) SUM"

// The layouts of a whole file. `item` is what its detail has after the code, from line 4 on, and
// `last` is what its file trailer has.
pub fn file_layouts(item: Str = kind_and_amount, last: Str = all_figures) -> Text {
  as_lines("""
    LENGTH 8
    LAYOUT item DETAIL; CODE D; {item}; END
    LAYOUT foot TRAILER; CODE T; FIELD n 9 COUNT; FIELD total 9(4) SUM; SKIP 2; END
    LAYOUT last FILE-TRAILER; CODE Z; {last}; END
    LAYOUT pad OTHER; CODE P; SKIP 7; END
    """)
}

// A header, a trailer, and details whose categories are text, a number and none.
pub const mixed_layouts = """
  LENGTH 4
  LAYOUT head HEADER
    CODE H
    FIELD day 999
  END
  LAYOUT named DETAIL
    CODE D
    FIELD kind XX CATEGORY
    FIELD n S9 AMOUNT
  END
  LAYOUT numbered DETAIL
    CODE N
    FIELD kind 99 CATEGORY
    FIELD n S9 AMOUNT
  END
  LAYOUT plain DETAIL
    CODE P
    SKIP 2
    FIELD n S9 AMOUNT
  END
  LAYOUT foot TRAILER
    CODE T
    FIELD count 9 COUNT
    FIELD sum S99 SUM
  END
  """
