// Cuts one extract's bytes into records, and writes the report on them. Nothing here waits.
import ./ebcdic

pub type Extract {
  length: Size,
  partial: List<u8> = [],  // the start of a record whose end hasn't arrived
  records: Int = 0,
}

pub fn Extract.new(length: Size) -> Extract { Extract { length } }

// Takes bytes from the front of `bytes`, up to the end of one record, and returns how many it took.
// Stopping there lets the caller send the report before it grows large.
pub fn Extract.feed(edit self, bytes: [u8], edit report: Text) -> Size {
  taken = min(@length - @partial.size, bytes.size)
  @partial.extend(bytes[..taken])
  if @partial.size == @length {
    @records += 1
    report.add("RECORD {@records} {ebcdic.quoted(@partial)}\n")
    @partial.clear()
  }

  taken
}

pub fn Extract.finish(take self, edit report: Text) {
  var records = @records
  if not @partial.is_empty() {
    records += 1
    report.add("BAD {records} cut short at {@partial.size} of {@length} bytes\n")
  }

  report.add("EXTRACT records={records}\n")
}
