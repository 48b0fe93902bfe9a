// Cuts one extract's bytes into records, and writes the report on them. Nothing here waits.
import ./ebcdic
import ./layout { Layouts }
import ./record

pub type Extract {
  layouts: Layouts,
  partial: List<u8> = [],  // the start of a record whose end hasn't arrived
  records: Int = 0,
}

pub fn Extract.new(take layouts: Layouts) -> Extract { Extract { layouts } }

// Takes bytes from the front of `bytes`, up to the end of one record, and returns how many it took.
// Stopping there lets the caller send the report before it grows large.
pub fn Extract.feed(edit self, bytes: [u8], edit report: Text) -> Size {
  taken = min(@layouts.length - @partial.size, bytes.size)
  @partial.extend(bytes[..taken])
  if @partial.size == @layouts.length {
    @records += 1
    report.add(describe(@layouts, @records, @partial))
    @partial.clear()
  }

  taken
}

fn describe(layouts: Layouts, position: Int, bytes: [u8]) -> Text {
  code = layouts.code.within(bytes)
  found =
    layouts.by_code.get(code) else return "BAD {position} unknown type code X'{ebcdic.hex(code)}'\n"
  reading = record.read(found, bytes) catch bad {
    return "BAD {position} {found.name} {bad.path}: {bad.problem}\n"
  }

  gap = if reading.shown.is_empty() { "" } else { " " }
  "RECORD {position} {found.name}{gap}{reading.shown}\n"
}

pub fn Extract.finish(take self, edit report: Text) {
  var records = @records
  if not @partial.is_empty() {
    records += 1
    report.add("BAD {records} cut short at {@partial.size} of {@layouts.length} bytes\n")
  }

  report.add("EXTRACT records={records}\n")
}
