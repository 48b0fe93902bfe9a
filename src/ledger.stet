// What an extract's bytes come to, by the rules in README.md and NOTES.md. This is only for claims,
// and never runs.
import ./contents { Figure }
import ./layout { Kind, Layouts, Role }
import ./subtotals { Posting, Subtotals }

// One record of the extract. If it isn't good, it has no figures.
pub spec data DataRecord { kind: Kind, is_good: Bool, figures: List<Figure> }

pub spec fn bad_record(kind: Kind) -> DataRecord {
  DataRecord { kind, is_good: false, figures: [] }
}

// A record that's cut short or has an unknown code may have been a detail.
pub spec fn record_of(layouts: Layouts, bytes: [u8]) -> DataRecord {
  opaque
  if bytes.size != layouts.length { return bad_record(:detail) }
  found =
    layouts.by_code.get(contents.bytes_at(layouts.code, bytes)) else return bad_record(:detail)
  if not contents.is_readable(found.body, bytes) { return bad_record(found.kind) }
  DataRecord {
    kind: found.kind,
    is_good: true,
    figures: contents.figures(found.body, bytes, `""`, layouts.places),
  }
}

// All of the records in these bytes. The last may be cut short.
pub spec fn records(layouts: Layouts, bytes: [u8]) -> [DataRecord] {
  if bytes.is_empty() or layouts.length == 0 { return [] }
  last = (bytes.size - 1) / layouts.length * layouts.length
  records(layouts, bytes[..last]) + [record_of(layouts, bytes[last..])]
}

pub proof fn one_more_record(layouts: Layouts, before: [u8], next: [u8]) {
  require 1 <= next.size <= layouts.length and before.size % layouts.length == 0
  claim records(layouts, before + next) == records(layouts, before) + [record_of(layouts, next)]
}

// The batches that have ended, and the records of the one that hasn't.
pub spec data Batches { ended: List<List<DataRecord>>, open: List<DataRecord> }

// A batch ends with its trailer, or just before a header or a file trailer.
pub spec fn batches(all: [DataRecord]) -> Batches {
  last = all.last() else return Batches { ended: [], open: [] }
  before = batches(all[..all.size - 1])
  match last.kind {
    :header => before.closed().adding(last)
    :detail => before.adding(last)
    :trailer => before.adding(last).closed()
    :file_trailer => before.closed()
    :other => before
  }
}

pub spec fn Batches.adding(self, record: DataRecord) -> Batches {
  Batches { ..self, open: @open + [record] }
}

pub spec fn Batches.closed(self) -> Batches {
  if @open.is_empty() { self } else { Batches { ended: @ended + [@open], open: [] } }
}

// True if every record was read, and the last is a trailer that states the others' count and sum.
pub spec fn balances(batch: [DataRecord]) -> Bool {
  bad_count(batch) == 0
    and batch.last() is some(last)
    and last.kind is :trailer
    and contents.stated(:count, last.figures) == detail_count(batch)
    and contents.stated(:sum, last.figures) == total(batch)
}

pub spec fn bad_count(all: [DataRecord]) -> Int { all.count(record => not record.is_good) }

pub spec fn detail_count(all: [DataRecord]) -> Int {
  all.count(record => record.is_good and record.kind is :detail)
}

pub spec fn total(all: [DataRecord]) -> Int {
  all.sum(record => record.amounts().sum(each => each.value))
}

pub spec fn subtotal(all: [DataRecord], category: [u8]) -> Int {
  all.sum(record => record.amounts()
    .sum(each => if each.category == category { each.value } else { 0 }))
}

pub spec fn has_category(all: [DataRecord], category: [u8]) -> Bool {
  all.any(record => record.amounts().any(each => each.category == category))
}

// True if `sums` has just the categories of these records' amounts, each with its exact subtotal.
pub spec fn add_up_to(all: [DataRecord], sums: Subtotals) -> Bool {
  sums.total == total(all) and every category: Text {
    sums.under(category) == subtotal(all, category)
      and sums.by_category.has(category) == has_category(all, category)
  }
}

pub spec fn DataRecord.amounts(self) -> [Figure] {
  if @kind is :detail { contents.amounts(@figures) } else { [] }
}

pub spec fn batch_count(all: [DataRecord]) -> Int { batches(all).closed().ended.size }

// True if every batch balances, and no record is bad.
pub spec fn is_clean(all: [DataRecord]) -> Bool {
  batches(all).closed().ended.all(batch => balances(batch)) and all.all(record => record.is_good)
}

pub spec fn needs_file_trailer(layouts: Layouts) -> Bool {
  any _, each in layouts.by_code { each.kind is :file_trailer }
}

// The first file trailer, and all that follows it apart from `other` records.
pub spec fn ending(all: [DataRecord]) -> [DataRecord] {
  last = all.last() else return []
  before = ending(all[..all.size - 1])
  is_part = if before.is_empty() { last.kind is :file_trailer } else { last.kind is not :other }
  if is_part { before + [last] } else { before }
}

// True if the record states this value, or has no field for it.
pub spec fn DataRecord.agrees(self, role: Role, value: Int) -> Bool {
  contents.stated(role, @figures) is not some(given) or given == value
}

// True if the file is clean, and ends in one file trailer whose figures are all right.
pub spec fn is_whole(all: [DataRecord]) -> Bool {
  is_clean(all)
    and ending(all) is [trailer]
    and trailer.agrees(:batches, batch_count(all))
    and trailer.agrees(:count, detail_count(all))
    and trailer.agrees(:sum, total(all))
}

pub spec fn is_confirmed(layouts: Layouts, all: [DataRecord]) -> Bool {
  if needs_file_trailer(layouts) { is_whole(all) } else { is_clean(all) and batch_count(all) > 0 }
}

// How the line for the last of these records begins.
pub spec fn record_line_start(all: [DataRecord]) -> [u8] {
  if all.last()?.is_good == true { "RECORD {all.size} " } else { "BAD {all.size} " }
}

// How the line for the last of these batches begins.
pub spec fn batch_line_start(ended: [List<DataRecord>]) -> [u8] {
  opaque

  claim not result.is_empty()

  word = if ended.last() is some(batch) and balances(batch) { "CONFIRMED" } else { "REJECTED" }
  "BATCH {ended.size} {word} "
}

// How the line for the file begins.
pub spec fn file_line_start(all: [DataRecord]) -> [u8] {
  opaque

  claim not result.is_empty()

  if ending(all).is_empty() { return "FILE REJECTED no-trailer" }
  if ending(all).size > 1 { return "FILE REJECTED misplaced-trailer" }
  if not is_clean(all) { return "FILE REJECTED unchecked" }
  if is_whole(all) { "FILE CONFIRMED " } else { "FILE REJECTED mismatch " }
}

// The report's last line.
pub spec fn verdict_line(layouts: Layouts, all: [DataRecord]) -> [u8] {
  ended = batches(all).closed().ended
  word = if is_confirmed(layouts, all) { "CONFIRMED" } else { "REJECTED" }
  rejected = ended.count(batch => not balances(batch))
  "EXTRACT {word} records={all.size} bad_records={bad_count(all)}"
    + " batches={ended.size} rejected_batches={rejected}\n"
}

// A wrong extract is never confirmed. This is put without the rules for where batches begin and
// end: the trailers account for every detail and every amount.
pub proof fn trailers_account_for_everything(layouts: Layouts, all: [DataRecord]) {
  claim if is_confirmed(layouts, all) {
    bad_count(all) == 0
      and stated_total(:count, all) == all.count(record => record.kind is :detail)
      and stated_total(:sum, all) == total(all)
  }

  only_the_open_batch_is_unstated(all)
}

// Nor is a file with more or less in it than its file trailer says. This is put without the rules
// for where batches and files end.
pub proof fn only_a_whole_file_is_confirmed(layouts: Layouts, all: [DataRecord]) {
  require needs_file_trailer(layouts) and is_confirmed(layouts, all)
  claim all.count(record => record.kind is :file_trailer) == 1
  claim every at, last in all {
    if last.kind is :file_trailer {
      (every later in at + 1..all.size { all[later].kind is :other })
        and last.is_good
        and last.agrees(:batches, all.count(record => record.kind is :trailer))
        and last.agrees(:count, all.count(record => record.kind is :detail))
        and last.agrees(:sum, total(all))
    }
  }

  every_file_trailer_is_in_the_ending(all)
  each_batch_has_one_trailer(all)
}

proof fn every_file_trailer_is_in_the_ending(all: [DataRecord]) {
  claim if ending(all).size <= 1 {
    all.count(record => record.kind is :file_trailer) == ending(all).size
  }

  claim every at, last in all {
    if last.kind is :file_trailer and ending(all).size <= 1 {
      ending(all) == [last] and every later in at + 1..all.size { all[later].kind is :other }
    }
  }

  if not all.is_empty() { every_file_trailer_is_in_the_ending(all[..all.size - 1]) }
}

proof fn each_batch_has_one_trailer(all: [DataRecord]) {
  spec split = batches(all)
  claim split.open.last()?.kind != :trailer
  claim if split.ended.all(batch => balances(batch)) {
    split.ended.size == all.count(record => record.kind is :trailer)
  }

  if not all.is_empty() { each_batch_has_one_trailer(all[..all.size - 1]) }
}

spec fn stated_total(role: Role, all: [DataRecord]) -> Int {
  all.sum(record => if record.kind is :trailer {
    contents.stated(role, record.figures) else 0
  } else {
    0
  })
}

proof fn only_the_open_batch_is_unstated(all: [DataRecord]) {
  spec split = batches(all)
  claim split.open.last()?.kind != :trailer
  claim if split.ended.all(batch => balances(batch)) {
    stated_total(:count, all) + detail_count(split.open) == detail_count(all)
      and stated_total(:sum, all) + total(split.open) == total(all)
  }

  if not all.is_empty() { only_the_open_batch_is_unstated(all[..all.size - 1]) }
}

spec fn DataRecord.is_in_a_batch(self) -> Bool { @kind is :header | :detail | :trailer }

// The records of the batches that have ended.
pub spec fn Batches.done(self) -> [DataRecord] { @ended.flat_map(batch => batch) }

// No amount falls between two batches, or is in both.
pub proof fn batches_cover(all: [DataRecord]) {
  claim batches(all).done() + batches(all).open == all.filter(record => record.is_in_a_batch())

  if not all.is_empty() { batches_cover(all[..all.size - 1]) }
}

pub proof fn batches_add_up(all: [DataRecord], sums: Subtotals) {
  claim if add_up_to(batches(all).closed().done(), sums) { add_up_to(all, sums) }

  batches_cover(all)
  prove batches(all).closed().done() == all.filter(record => record.is_in_a_batch())
}

pub proof fn one_more_detail(
  all: [DataRecord],
  record: DataRecord,
  postings: [Posting],
  before: Subtotals,
  after: Subtotals,
) {
  require contents.as_figures(postings) == record.amounts()
    and add_up_to(all, before)
    and after.is_sum_of(before, postings)
  claim add_up_to(all + [record], after)
}
