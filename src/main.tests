// These tests run the real main on a simulated network and clock.
import net
import tasks
import server/scenarios { checkpoint, send_sigterm, wait, write_bytes }
import ./ebcdic
import ./helpers { file_layouts, mixed_layouts, send, with_server }

const opening = "LENGTH 2\nLAYOUT note OTHER\n  CODE N\n  FIELD text X\nEND\nSTART\n"

test "records may be split across commands, and a last piece is reported" with scenarios {
  with_server(() => {
    expect send("a", opening) == "READY\n"
    expect send("a", concat(["DATA 3\n", [0xd5, 0x0a, 0xd5]])) == "RECORD 1 note text=\"\\x0A\"\n"
    expect send("a", "\n# a comment\nHEX C3 c4\r\n") == "RECORD 2 note text=\"C\"\n"

    reply = write_bytes("a", "FINISH\n", 1s)
    expect reply.bytes() == """
      BAD 3 cut short at 1 of 2 bytes
      BATCH 1 REJECTED unreadable bad_records=1
      EXTRACT REJECTED records=3 bad_records=1 batches=1 rejected_batches=1

      """
    expect reply.is_closed()
  })
}

const in_pieces = "START\nDATA 0\nHEX C4C1\nHEX\nDATA 0\nHEX 40F1 E3F1F0F1\nFINISH\n"

test "an empty piece changes nothing" with scenarios {
  with_server(() => {
    report = send("a", "{mixed_layouts}\nSTART\nHEX C4C140F1 E3F1F0F1\nFINISH\n")
    expect report.ends_with(
      "EXTRACT CONFIRMED records=2 bad_records=0 batches=1 rejected_batches=0\n"
    )
    expect send("b", "{mixed_layouts}\n{in_pieces}") == report
  })
}

test "a line that looks like an HTTP request is turned away only if it's the first" with scenarios {
  request = "{mixed_layouts}\n{in_pieces}"
  with_server(() => {
    expect send("a", "# GL HTTP/1.1\n{request}") == "ERROR the input ended before FINISH\n"
    expect send("b", "# GL\n# GL HTTP/1.1\n{request}") == send("c", request)
  })
}

test "clients that act at once each keep their own layouts and totals" with scenarios {
  with_server(() => {
    reports = simulate(only: [], () => tasks.map_index(3, i => {
      client = "client-{i}"
      _ = send(client, "LENGTH 3\nLAYOUT d{i} DETAIL\nCODE D\nFIELD n 99 AMOUNT\nEND\n")
      _ = send(client, "LAYOUT t TRAILER\nCODE T\nFIELD c 9 COUNT\nFIELD s 9 SUM\nEND\nSTART\n")
      send(client, "HEX C4F0F{i}\n") + send(client, "HEX E3F1F{i}\n")
    }))

    for i, report in reports {
      expect report.starts_with("RECORD 1 d{i} n={i}\n")
      expect report.contains("BATCH 1 CONFIRMED count=1 sum={i}\n")
    }
  })
}

test "a bad command is refused, and closes the connection" with scenarios {
  (command, reason) = each(
    ("DATA -1", "DATA needs a byte count"),
    ("DATA 99999999999999999999", "DATA needs a byte count"),
    ("HEX C1C", "HEX needs two hex digits for each byte"),
    ("LENGTH 2", "expected DATA, HEX or FINISH"),
  )

  with_server(() => {
    expect send("a", opening) == "READY\n"
    reply = write_bytes("a", "{command}\nFINISH\n", 1s)
    expect reply.bytes() == "ERROR line {opening.count("\n") + 1}: {reason}\n"
    expect reply.is_closed()
  })
}

test "bytes past the end of DATA aren't passed over as a comment" with scenarios {
  with_server(() => {
    expect send("a", opening) == "READY\n"
    expect send("a", concat(["DATA 2\n", [0xd5, 0xc1, '#', 0xd5, 0xc2], "\nFINISH\n"]))
      == "RECORD 1 note text=\"A\"\nERROR line 8: a command must be UTF-8 text\n"
  })
}

test "a client that stalls is told so" with scenarios {
  with_server(() => {
    expect send("a", "{opening}DATA 10\n") == "READY\n"
    wait(61s)
    expect send("a", "") == "ERROR nothing arrived for too long\n"
  })
}

test "a shutdown doesn't wait for an idle client" with scenarios {
  with_server(() => {
    expect send("a", opening) == "READY\n"
    since = checkpoint()
    send_sigterm()
    expect since.exit_codes() == [0]
    expect checkpoint().at - since.at < 1000
    expect send("a", "") == "ERROR the server is shutting down\n"
  })
}

// Sends the pieces with a pause before each, and only then reads. Returns all that it was sent.
fn send_then_read(pieces: [Text], pause: Duration) -> Text {
  socket = net.connect("127.0.0.1", scenarios.port)
  for piece in pieces {
    wait(pause)
    socket.add(piece)
  }

  var reply = List<u8>()
  while socket.next() is some(bytes) { reply.extend(bytes) }
  reply.utf8_lossy()
}

test "a client that takes minutes to send, and only then reads, gets its report" with scenarios {
  with_server(() => {
    records = "HEX {"D5C1".repeat(4_000)}\n"
    report = send_then_read([opening] + List.filled(6, records) + ["FINISH\n"], 30s)
    expect report.ends_with("records=24000 bad_records=0 batches=0 rejected_batches=0\n")
  })
}

fn note_lines(count: Int, text: Str) -> Text {
  List.filled_by(count, at => "RECORD {at + 1} note text=\"{text}\"\n").join("")
}

// A client waits for less than a minute, sends some records, and may then read some of the report.
data Turn { pause: Pause, records: RecordCount, reads: Bool }
type Pause = Int where 0 <= it <= 58
type RecordCount = Int where 1 <= it <= 3_000
type Turns = List<Turn> where it.size <= 8

test "a client that is never silent for a minute gets its whole report, at any pace" (
  turns: Turns,
  closes_its_side: Bool,
) with scenarios {
  with_server(() => {
    socket = net.connect("127.0.0.1", scenarios.port)
    socket.add(opening)

    var reply = List<u8>(), records = 0
    for turn in turns {
      wait(1s * turn.pause)
      socket.add(concat(["DATA {2 * turn.records}\n", List.filled(2 * turn.records, u8(0xd5))]))
      records += turn.records
      if turn.reads { reply.extend(socket.next() else []) }
    }

    socket.add("FINISH\n")
    if closes_its_side { Net.shutdown(socket) }
    while socket.next() is some(bytes) { reply.extend(bytes) }

    expect reply.utf8_lossy()
      == "READY\n"
        + note_lines(records, "N")
        + "EXTRACT REJECTED records={records} bad_records=0 batches=0 rejected_batches=0\n"
  })
}

test "a client that neither sends nor reads is disconnected" with scenarios {
  with_server(() => {
    socket = net.connect("127.0.0.1", scenarios.port)
    socket.add("{opening}HEX {"D5C1".repeat(10_000)}\n")
    wait(121s)
    expect socket.add("FINISH\n") fails _
  })
}

test "a shutdown puts no ERROR into the middle of a line that is waiting to be read"
    with scenarios {
  with_server(() => {
    socket = net.connect("127.0.0.1", scenarios.port)
    socket.add("{opening}HEX {"D5C1".repeat(10_000)}\n")
    wait(1s)
    since = checkpoint()
    send_sigterm()
    expect since.exit_codes() == [0]

    var reply = List<u8>()
    while (socket.next() catch _ { none }) is some(bytes) { reply.extend(bytes) }
    expect ("READY\n" + note_lines(10_000, "A")).bytes.starts_with(reply)
  })
}

test "hex with dropped digits is refused, and none of its line is read" with scenarios {
  digits = each("D 5C 1", "C4C1F1F4F0F04040 E 3")
  with_server(() => {
    expect send("a", "{file_layouts()}\nSTART\n") == "READY\n"
    expect send("a", "HEX {digits}\n") == "ERROR line 25: HEX needs two hex digits for each byte\n"
  })
}

type WordSize = Int where 1 <= it <= 4
type WordSizes = List<WordSize> where it.size <= 6

test "a HEX line is read exactly when each of its words is whole bytes" (
  sizes: WordSizes,
  uses_tabs: Bool,
) with scenarios {
  with_server(() => {
    var line = "HEX", digits = 0
    for size in sizes {
      line.push(if uses_tabs { '\t' } else { ' ' })
      line.add("D5C1".repeat(sizes.size)[digits..digits + size])
      digits += size
    }

    expect send("a", opening) == "READY\n"
    expect send("a", "{line}\n")
      == if sizes.all(size => size is 2 | 4) {
        note_lines(digits / 4, "A")
      } else {
        "ERROR line 7: HEX needs two hex digits for each byte\n"
      }
  })
}

const mark: [u8] = [0xef, 0xbb, 0xbf]

test "a byte order mark before the first line leaves the report as it is" with scenarios {
  first = each("", "# The daily extract\n")
  records =
    ebcdic.encode("DA1400  T11400  DB2700  T12700  Z2204100P       ") else panic("it's EBCDIC")
  request = concat([first, file_layouts(), "\nSTART\nDATA 48\n", records, "FINISH\n"])
  with_server(() => {
    report = send("plain", request)
    expect report.contains("\nFILE CONFIRMED batches=2 count=2 sum=4100\n")
    expect send("marked", concat([mark, request])) == report
  })
}

test "one whole mark at the very start is ignored, however it's split" with scenarios {
  request = concat([mark, each("", "\r\n", " "), opening, "DATA 3\n", mark, "STOP\n"])
  cut = each(1..=4)
  with_server(() => {
    reply = send("marked", request[..cut]) + send("marked", request[cut..])
    expect reply == send("plain", request[mark.size..])
    expect reply.starts_with("READY\nBAD 1 unknown type code X'EF'\nERROR line ")
  })
}

test "a mark before any other command is refused" with scenarios {
  lines = "{opening}FINISH".lines().map(line => "{line}\n")
  at = each(0..lines.size)
  with_server(() => {
    reply = send("a", concat([mark, lines[..at].join(""), mark, lines[at..].join("")]))
    expect reply.trim_prefix("READY\n").starts_with("ERROR line {at + 1}: expected ")
  })
}

test "part of a mark is refused without waiting for more" with scenarios {
  request = concat([mark[..each(1, 2)], "\n"])
  with_server(() => {
    expect send("a", request) == "ERROR line 1: a command must be UTF-8 text\n"
  })
}

test "a client that has sent at most a mark is told of a shutdown" with scenarios {
  request = mark[..each(0..=3)]
  with_server(() => {
    expect send("a", request) == ""
    send_sigterm()
    expect send("a", "") == "ERROR the server is shutting down\n"
  })
}
