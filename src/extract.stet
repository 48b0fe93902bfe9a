// Cuts one extract's bytes into records, and hands each to the tally. Nothing here waits.
import ./layout { Layouts }
import ./ledger
import ./tally { Tally, gives_verdict, has_added }

pub type Extract {
  layouts: Layouts,
  partial: List<u8> = [],  // the start of a record whose end hasn't arrived
  tally: Tally,
  pub readonly received: ProofOnly<List<u8>> = proof_only([]),
}
  claim @layouts.are_sound() and @tally.places == @layouts.places and @tally.pins == @layouts.pins

// The tally is of just the whole records that were received, however their bytes were split. This
// holds until a call fails.
pub spec fn Extract.is_up_to_date(self) -> Bool {
  done = @received.size - @partial.size
  done >= 0
    and @partial.size < @layouts.length
    and done % @layouts.length == 0
    and @received[done..] == @partial
    and @tally.history == ledger.records(@layouts, @received[..done])
    and @tally.is_right()
}

pub fn Extract.new(take layouts: Layouts) -> Extract {
  proved require layouts.are_sound()
  claim result.is_up_to_date() and result.received.is_empty()

  tally = Tally.new(layouts.places, layouts.pins)
  Extract { layouts, tally }
}

// Takes bytes from the front of `bytes`, up to the end of one record, and returns how many it took.
// Stopping there lets the caller send the report before it grows large.
pub fn Extract.feed(edit self, bytes: [u8], edit report: Text) -> Size {
  proved require @is_up_to_date()
  claim if succeeds { @is_up_to_date() }
  claim if succeeds {
    min(1, bytes.size) <= result <= bytes.size and @received == old @received + bytes[..result]
  }

  // No line is taken back, and a record that these bytes complete gets its own.
  claim if succeeds { (old report).is_prefix_of(report) }
  claim if succeeds and result > 0 and @received.size % @layouts.length == 0 {
    has_added(report, old report, ledger.record_line_start(ledger.records(@layouts, @received)))
  }

  // A batch that ends gets its verdict.
  claim if succeeds {
    gives_verdict(report, old report, (old @tally).split, @tally.split)
  }

  taken = min(@layouts.length - @partial.size, bytes.size)
  @partial.extend(bytes[..taken])
  @received = proof_only(@received + bytes[..taken])
  if @partial.size == @layouts.length {
    @tally.add_record(@layouts, @partial, edit report)
    @partial.clear()
  }

  taken
}

pub fn Extract.finish(edit self, edit report: Text) {
  proved require @is_up_to_date()
  claim if succeeds {
    report.ends_with(ledger.verdict_line(@layouts, ledger.records(@layouts, @received)))
  }

  claim if succeeds and ledger.needs_file_trailer(@layouts) {
    has_added(report, old report, ledger.file_line_start(ledger.records(@layouts, @received)))
  }

  // No line is taken back, and a record that's cut short gets its own.
  claim if succeeds { (old report).is_prefix_of(report) }
  claim if succeeds and @received.size % @layouts.length != 0 {
    has_added(report, old report, ledger.record_line_start(ledger.records(@layouts, @received)))
  }

  // A batch that ends gets its verdict.
  claim if succeeds {
    gives_verdict(report, old report, (old @tally).split, @tally.split)
  }

  // The ledger cuts all of the bytes at once, so it has to be shown where the whole records end,
  // and that what's left is one more record.
  spec done = @received[..@received.size - @partial.size]
  prove @received == done + @partial
  if not @partial.is_empty() {
    proof ledger.one_more_record(@layouts, done, @partial)
    @tally.add_unknown("cut short at {@partial.size} of {@layouts.length} bytes", edit report)
  }

  // The tally's claims are about its history, and the proof is slow unless that's tied to the
  // bytes.
  prove @tally.history == ledger.records(@layouts, @received)
  @tally.finish(@layouts, edit report)
}
