// What the tests share. In their commands, a semicolon may stand for the end of a line.
import server/scenarios { write_bytes }
import ./definition { Definition }
import ./extract { Extract }
import ./layout { Layouts }
import ./main
import ./talk

pub fn define(commands: Str) -> Layouts {
  apply_all("{commands};START") else panic("START ends a definition")
}

// Returns "accepted", or why the commands are refused. The line comes first if it's an earlier one.
pub fn refusal_of(commands: Str, ending: Str = "START") -> Text {
  _ = apply_all("{commands};{ending}") catch e {
    return if e.line is some(line) { "line {line}: {e.reason}" } else { e.reason }
  }

  "accepted"
}

fn apply_all(commands: Str) -> Layouts? {
  var definition = Definition.new()
  for at, line in as_lines(commands).lines() {
    if definition.apply(line, at + 1) is some(layouts) { return layouts }
  }

  none
}

fn as_lines(commands: Str) -> Text { commands.replace(";", "\n") }

pub fn from_hex(hex: Str) -> List<u8> { talk.parse_hex(hex.words().list()) }

// Returns the report on an extract that arrives in these pieces.
pub fn report_on_pieces(layouts: Layouts, pieces: [List<u8>]) -> List<Text> {
  var converter = Extract.new(layouts), report = ""
  for piece in pieces {
    var at = 0
    while at < piece.size { at += converter.feed(piece[at..], edit report) }
  }

  converter.finish(edit report)
  report.lines().map(line => copy line)
}

pub fn report_on(commands: Str, hex: Str) -> List<Text> {
  report_on_pieces(define(commands), [from_hex(hex)])
}

// Runs the real main on a simulated network and clock.
pub fn with_server(scenario: fn()) {
  scenarios.run(main.main, settings: ["--listen", "127.0.0.1:8090"], scenario)
}

// Sends bytes on the named connection, and returns what arrives within a second.
pub fn send(connection: Str, bytes: [u8]) -> Text {
  write_bytes(connection, bytes, 1s).bytes().utf8_lossy()
}

// Returns a new server's whole reply.
pub fn reply_to(request: Str) -> Text {
  var reply = ""
  with_server(() => { reply = send("a", request) })
  reply
}

// The same, for a whole conversation about these layouts and records.
pub fn converse(layouts: Str, hex: Str) -> Text {
  reply_to("{layouts}\nSTART\nHEX {hex}\nFINISH\n")
}
