import ./definition { Definition }
import ./extract { Extract }
import ./layout { Layouts }
import ./talk

// Builds layouts from commands that have a semicolon between them.
pub fn define(commands: Str) -> Layouts {
  var draft = Definition.new()
  for at, command in commands.split(';').list() { _ = draft.apply(command, at + 1) }
  draft.apply("START", 0) else panic("START ends a definition")
}

pub fn from_hex(hex: Str) -> List<u8> { talk.parse_hex(hex.words().list()) }

// Returns the report on an extract that arrives in these pieces.
pub fn report_on_pieces(layouts: Layouts, pieces: [List<u8>]) -> List<Text> {
  var converter = Extract.new(layouts), report = ""
  for piece in pieces {
    var at = 0
    while at < piece.size { at += converter.feed(piece[at..], edit report) }
  }

  converter.finish(edit report)
  report.lines().map(line => copy line)
}

pub fn report_on(commands: Str, hex: Str) -> List<Text> {
  report_on_pieces(define(commands), [from_hex(hex)])
}
