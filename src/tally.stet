// Counts an extract's records, puts them in batches, and decides which lines the report gets.
import ./batch { Batch, Trailer }
import ./contents
import ./ebcdic
import ./layout { Kind, Layouts }
import ./ledger { Batches, DataRecord }
import ./number { Places }
import ./record { Reading }
import ./subtotals { Subtotals }
import ./whole_file { Ending, Totals }
import ./wording { Counts }

// What the records so far have come to.
pub type Tally {
  pub readonly places: Places,
  pub readonly pins: Set<Text>,
  records: Int = 0,
  bad_records: Int = 0,
  details: Int = 0,
  batches: Int = 0,
  rejected_batches: Int = 0,
  open: Batch? = none,
  confirmed: Subtotals = Subtotals.new(),  // over all of the confirmed batches
  ending: Ending = :no_trailer,

  // For claims: the records so far, and the batches that they fall into.
  pub readonly history: ProofOnly<List<DataRecord>> = proof_only([]),
  pub readonly split: ProofOnly<Batches> = proof_only(Batches { ended: [], open: [] }),
}

pub fn Tally.new(places: Places, take pins: Set<Text>) -> Tally { Tally { places, pins } }

// This holds between records. Partway through one, the helpers rely on just its parts.
pub spec fn Tally.is_right(self) -> Bool {
  @has_right_counts()
    and @has_right_batches()
    and @split == ledger.batches(@history)
    and @awaits_trailer()
    and is_ending_of(@ending, ledger.ending(@history))
}

spec fn Tally.has_right_counts(self) -> Bool {
  @records == @history.size
    and @bad_records == ledger.bad_count(@history)
    and @details == ledger.detail_count(@history)
}

spec fn Tally.has_right_batches(self) -> Bool {
  @batches == @split.ended.size
    and @rejected_batches == @split.ended.count(batch => not ledger.balances(batch))
    and (@rejected_batches > 0 or ledger.add_up_to(@split.done(), @confirmed))
    and if @open is some(current) {
      not @split.open.is_empty()
        and current.count == ledger.detail_count(@split.open)
        and current.bad_records == ledger.bad_count(@split.open)
        and ledger.add_up_to(@split.open, current.sums)
    } else {
      @split.open.is_empty()
    }
}

spec fn Tally.awaits_trailer(self) -> Bool { @split.open.last()?.kind != :trailer }

pub fn Tally.add_record(edit self, layouts: Layouts, bytes: [u8], edit report: Text) {
  proved require layouts.are_sound() and @places == layouts.places and bytes.size == layouts.length
  proved require @is_right()
  spec added = ledger.record_of(layouts, bytes)
  claim if succeeds { @is_right() and @history == old @history + [added] }

  // The record gets a line with its number, which says BAD exactly when it is.
  claim if succeeds and added.is_good { has_added(report, old report, "RECORD {@records} ") }
  claim if succeeds and not added.is_good { has_added(report, old report, "BAD {@records} ") }
  claim if succeeds { gives_verdict(report, old report, old @split, @split) }

  code = layouts.code.within(bytes)
  found = layouts.by_code.get(code)
    else return @add_unknown("unknown type code X'{ebcdic.hex(code)}'", edit report)

  reading = record.read(found, @places, bytes) catch bad {
    return @add(found.kind, :bad("{found.name} {bad.path}: {bad.problem}"), edit report)
  }

  @add(found.kind, :good(found.name, reading), edit report)
}

// A record whose kind can't be told may have been a detail, so it counts against a batch.
pub fn Tally.add_unknown(edit self, problem: Str, edit report: Text) {
  proved require @is_right()
  claim if succeeds { @is_right() }
  claim has_added(report, old report, "BAD {@records} ")
  claim @split.ended == old @split.ended

  @add(:detail, :bad(problem), edit report)
}

// What came of reading one record.
type Outcome = good(layout_name: Str, reading: read Reading) | bad(problem: Str)

// Every record takes these steps, whether it's good or bad.
fn Tally.add(edit self, kind: Kind, outcome: Outcome, edit report: Text) {
  proved require @is_right()
  spec added = outcome.as_record(kind)
  claim if succeeds { @is_right() and @history == old @history + [added] }
  claim if succeeds {
    has_added(report, old report, ledger.record_line_start(@history))
  }

  claim if succeeds { gives_verdict(report, old report, old @split, @split) }

  // A bad record adds to no sum, so it can't pass a limit, and always gets its line.
  claim if outcome is :bad(_) { succeeds }

  if kind is :header | :file_trailer { @close_batch(none, edit report) }
  spec before = report
  @count(kind, outcome, edit report)
  spec counted = report
  if kind is :header | :detail | :trailer { @place_in_batch(kind, outcome) }
  if kind is :trailer { @close_batch(outcome.trailer(), edit report) }

  // The claims say only that each line is somewhere in the report, so the prover needs its place.
  prove appears_at(report, ledger.record_line_start(@history), before.size)
  prove if @split.ended.size > old @split.ended.size {
    at = if kind is :trailer { counted.size } else { old report.size }
    appears_at(report, ledger.batch_line_start(@split.ended), at)
  }
}

// Counts the record, and gives it its line.
fn Tally.count(edit self, kind: Kind, outcome: Outcome, edit report: Text) {
  @records += 1
  @history = proof_only(@history + [outcome.as_record(kind)])
  match outcome {
    :good(layout_name, reading) => {
      if kind is :detail { @details += 1 }
      @ending = @ending.after(kind, reading.file_trailer())
      wording.add_record(@records, layout_name, reading.shown, edit report)
    }
    :bad(problem) => {
      @bad_records += 1
      @ending = @ending.after(kind, none)
      wording.add_bad_record(@records, problem, edit report)
    }
  }
}

fn Tally.place_in_batch(edit self, kind: Kind, outcome: Outcome) {
  proved require @has_right_batches()
  spec added = outcome.as_record(kind)
  claim if succeeds {
    @has_right_batches() and @split == (old @split).adding(added)
  }

  spec earlier = @split.open
  @split = proof_only(@split.adding(added))
  edit current = @current_batch()
  spec sums = current.sums

  // The lemma below starts from this, which holds for a new batch as well as an open one.
  prove ledger.add_up_to(earlier, sums)
  match outcome {
    :good(_, reading) => if kind is :detail {
      current.add_detail(reading.postings)

      // The batch adds up postings, but the ledger adds up records. This joins the two.
      proof ledger.one_more_detail(earlier, added, reading.postings, sums, current.sums)
    }
    :bad(_) => current.add_bad_record()
  }

  // Any other record has no amounts, so the sums are still right without the lemma.
  prove ledger.add_up_to(earlier + [added], current.sums)
}

fn Outcome.trailer(self) -> Trailer? {
  if self is :good(_, reading) { reading.trailer() } else { none }
}

spec fn Outcome.as_record(self, kind: Kind) -> DataRecord {
  :good(_, reading) = self else return ledger.bad_record(kind)
  DataRecord { kind, is_good: true, figures: reading.figures }
}

// A batch needs no header. It begins with the first record that belongs in one.
fn Tally.current_batch(edit self) -> edit Batch {
  if @open is none { @open = Batch.new() }
  @open else panic("a batch is open")
}

fn Tally.close_batch(edit self, trailer: Trailer?, edit report: Text) {
  proved require @has_right_batches() and is_trailer_of(trailer, @split.open)
  claim if succeeds { @has_right_batches() and @split == (old @split).closed() }
  claim (old report).is_prefix_of(report)
  claim if succeeds and not (old @split).open.is_empty() {
    appears_at(report, ledger.batch_line_start(@split.ended), old report.size)
  }

  // The report confirms a batch exactly when its records balance.
  spec batch = (old @split).open
  spec word = if ledger.balances(batch) { "CONFIRMED" } else { "REJECTED" }
  claim if batch.is_empty() {
    report == old report
  } else {
    (old report + "BATCH {@batches} {word} ").is_prefix_of(report)
  }

  // Only a batch that balances gets subtotals, and they're those of its own records.
  claim before wording.add_summary(_, sums, places, pins, _) {
    ledger.balances(batch)
      and ledger.add_up_to(batch, sums)
      and places == old @places
      and pins == old @pins
  }

  claim if succeeds {
    wording.add_summary.calls.size == if ledger.balances(batch) { 1 } else { 0 }
  }

  closed = @open.take() else return
  @split = proof_only(@split.closed())
  verdict = closed.verdict(trailer)

  // The code below goes by the verdict, while the claims go by the ledger.
  prove (verdict is :confirmed) == ledger.balances(batch)
  @batches += 1
  if verdict is not :confirmed { @rejected_batches += 1 }

  wording.add_batch(@batches, closed, verdict, @places, edit report)
  if verdict is :confirmed {
    wording.add_summary("batch={@batches}", closed.sums, @places, @pins, edit report)
    @confirmed.add_all(closed.sums)
  }
}

pub fn Tally.finish(edit self, layouts: Layouts, edit report: Text) {
  proved require @is_right()
  claim if succeeds { report.ends_with(ledger.verdict_line(layouts, old @history)) }
  claim (old report).is_prefix_of(report)
  claim if succeeds { gives_verdict(report, old report, old @split, @split) }
  claim if succeeds and ledger.needs_file_trailer(layouts) {
    has_added(report, old report, ledger.file_line_start(old @history))
  }

  // Only a confirmed extract gets subtotals, and they're those of all of its records.
  claim before wording.add_summary(_, sums, places, pins, _) {
    ledger.is_confirmed(layouts, old @history)
      and ledger.add_up_to(old @history, sums)
      and places == old @places
      and pins == old @pins
  }

  claim if succeeds and ledger.is_confirmed(layouts, old @history) { wording.add_summary called }

  @close_batch(none, edit report)
  spec closed = report

  // The confirmed sums were added a batch at a time, but the claims are about all of the records.
  proof ledger.batches_add_up(@history, @confirmed)

  // Both verdicts rest on this, and their proofs are slow without it.
  prove @is_clean() == ledger.is_clean(@history)
  is_confirmed = if layouts.have_file_trailer() {
    @check_file(edit report)
  } else {
    // An extract with no batch at all is more likely a failed transfer than a quiet day.
    @batches > 0 and @is_clean()
  }

  // Both ways to a verdict agree with the ledger, so what follows needn't tell them apart.
  prove is_confirmed == ledger.is_confirmed(layouts, @history)
  if is_confirmed {
    wording.add_summary("batch=all", @confirmed, @places, @pins, edit report)
  }

  spec before = report
  counts = Counts {
    records: @records,
    bad_records: @bad_records,
    batches: @batches,
    rejected_batches: @rejected_batches,
  }

  wording.add_extract(is_confirmed, counts, edit report)

  // As in `add`, the prover needs the place of each line: the EXTRACT line is last, any BATCH line
  // is first, and the FILE line follows that.
  prove report == before + ledger.verdict_line(layouts, @history)
  prove if @split.ended.size > old @split.ended.size {
    appears_at(report, ledger.batch_line_start(@split.ended), old report.size)
  }

  prove if ledger.needs_file_trailer(layouts) {
    appears_at(report, ledger.file_line_start(@history), closed.size)
  }
}

fn Tally.is_clean(self) -> Bool { @rejected_batches == 0 and @bad_records == 0 }

// Writes the FILE line, and returns true if it confirms the file.
fn Tally.check_file(self, edit report: Text) -> Bool {
  proved require @has_right_counts() and is_ending_of(@ending, ledger.ending(@history))
  proved require @batches == ledger.batch_count(@history)
    and @is_clean() == ledger.is_clean(@history)
  proved require not @is_clean() or @confirmed.total == ledger.total(@history)
  claim result == ledger.is_whole(@history)
  claim (old report + ledger.file_line_start(@history)).is_prefix_of(report)

  found = Totals { batches: @batches, count: @details, sum: @confirmed.total }
  verdict = @ending.verdict(@is_clean(), found)
  wording.add_file(found, verdict, @places, edit report)
  verdict is :confirmed
}

// True if `report` carries on from `before`, and what was added has these words in it.
pub spec fn has_added(report: [u8], before: [u8], words: [u8]) -> Bool {
  before.is_prefix_of(report)
    and any at in before.size..report.size { appears_at(report, words, at) }
}

// True if no batch has ended since `earlier`, or one has and the report has gained its verdict.
pub spec fn gives_verdict(report: [u8], before: [u8], earlier: Batches, now: Batches) -> Bool {
  now.ended.size == earlier.ended.size
    or (now.ended.size == earlier.ended.size + 1
      and has_added(report, before, ledger.batch_line_start(now.ended)))
}

// True if `trailer` is what the batch's last record states, or is none if that states nothing.
spec fn is_trailer_of(trailer: Trailer?, batch: [DataRecord]) -> Bool {
  last = batch.last() else return trailer is none
  count = contents.stated(:count, last.figures)
  sum = contents.stated(:sum, last.figures)
  if trailer is some(given) {
    last.kind is :trailer and count == given.count and sum == given.sum
  } else {
    last.kind is not :trailer or count is none or sum is none
  }
}

// True if `ending` sums up these records, which are the first file trailer and what followed it.
spec fn is_ending_of(ending: Ending, records: [DataRecord]) -> Bool {
  match ending {
    :no_trailer => records.is_empty()
    :bad_trailer => records is [only] and not only.is_good
    :trailer(given) => records is [only]
      and given.batches == contents.stated(:batches, only.figures)
      and given.count == contents.stated(:count, only.figures)
      and given.sum == contents.stated(:sum, only.figures)
    :misplaced_trailer => records.size > 1
  }
}
