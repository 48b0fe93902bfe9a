// Handles one connection, which describes one extract and then pours it in.
import codec
import net
import tasks
import server/listener
import ./definition { Definition }
import ./extract { Extract }
import ./layout { Layouts }
import ./refusal { Refusal }
import ./sending

const max_line_size = 128 << 10  // fits the longest record in hex, with a space after each byte
const piece_size = 64 << 10
const byte_order_mark: [u8] = [0xef, 0xbb, 0xbf]

// A connection that is at every limit at once was measured at about 160 MB. The longest pins
// add 30.
pub const options: listener.Options = listener.Options {
  shutdown_timeout: 4s,
  files_per_connection: 0,
  memory_per_connection: 1 << 20,
  limits: tasks.Limits { cpu: :per_slice(10s), memory: 256 << 20 },
}

// What the server keeps about a conversation: how many lines it has read, so that a refusal can
// name one, and the part of the report that it hasn't sent.
type Session { line_number: Int = 0, report: Text = "" }

pub fn handle_connection(edit connection: listener.Connection) {
  var session = Session {}

  // A refusal closes the connection, since raw bytes may follow that would be taken for commands.
  session.convert(edit connection) catch Refusal(refusal) {
    line = refusal.line else session.line_number
    session.report.add("ERROR line {line}: {refusal.reason}\n")
  }

  session.send_report(edit connection)
}

fn Session.convert(edit self, edit connection: listener.Connection) {
  skip_byte_order_mark(edit connection)
  var extract = Extract.new(@read_layouts(edit connection))
  @report.add("READY\n")
  loop {
    line = @read_command(edit connection)
    match line.words().list() {
      ["DATA", size] => {
        var left = size.parse_digits(10) else fail Refusal { reason: "DATA needs a byte count" }
        while left > 0 {
          bytes = connection.read_some(min(left, piece_size))
          left -= bytes.size
          @pour(edit connection, edit extract, bytes)
        }
      }
      ["HEX", ..] => @pour(edit connection, edit extract, parse_hex(line.words().list()[1..]))
      ["FINISH"] => return extract.finish(edit @report)
      else => fail Refusal { reason: "expected DATA, HEX or FINISH" }
    }
  }
}

// Some editors begin a UTF-8 file with one. This waits for no more bytes than it takes to tell.
fn skip_byte_order_mark(edit connection: listener.Connection) {
  connection.mark_idle()
  for size in 1..=byte_order_mark.size {
    if connection.peek(size) != byte_order_mark[..size] { return }
  }

  connection.skip(byte_order_mark.size)
}

// Each word has to be whole bytes, or a dropped digit would shift those that follow it.
pub fn parse_hex(words: [Str]) -> List<u8> fails Refusal {
  if words.all(word => word.size % 2 == 0) and codec.from_hex(words.join("")) is some(bytes) {
    return bytes
  }

  fail Refusal { reason: "HEX needs two hex digits for each byte" }
}

fn Session.read_layouts(edit self, edit connection: listener.Connection) -> Layouts {
  claim if succeeds { result.are_sound() }

  var definition = Definition.new()
  loop {
    line = @read_line(edit connection)
    if definition.apply(line, @line_number) is some(layouts) { return layouts }
  }
}

// Returns the next line that isn't blank or a comment.
fn Session.read_command(edit self, edit connection: listener.Connection) -> Text {
  @send_report(edit connection)
  loop {
    line = @read_line(edit connection)
    if definition.is_command(line) { return line }
  }
}

fn Session.read_line(edit self, edit connection: listener.Connection) -> Text {
  connection.mark_idle()
  @line_number += 1
  connection.read_line(max_line_size).into_text()
    else fail Refusal { reason: "a command must be UTF-8 text" }
}

fn Session.pour(
  edit self,
  edit connection: listener.Connection,
  edit extract: Extract,
  bytes: [u8],
) {
  proved require extract.is_up_to_date()
  claim if succeeds {
    extract.is_up_to_date() and extract.received == old extract.received + bytes
  }

  var at = 0
  while at < bytes.size {
    at += extract.feed(bytes[at..], edit @report)
    if @report.size >= piece_size { @send_report(edit connection) }
  }

  @send_report(edit connection)
}

fn Session.send_report(edit self, edit connection: listener.Connection) {
  if @report.is_empty() { return }
  sending.send(edit connection, @report)
  @report = ""
}

// The listener calls this whenever a connection ends, unless handle_connection returned normally.
pub fn send_goodbye(socket: net.Conn, reason: listener.EndReason) {
  message = match reason {
    :full => "the server is full"
    :draining => "the server is shutting down"
    :idle => "nothing arrived for too long"
    :too_long => "a line is too long"
    :closed => "the input ended before FINISH"
    :stopped(_) | :aborted => return
  }

  _ = Net.write(socket, "ERROR {message}\n")
}
