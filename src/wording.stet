// Words the report's lines about records, batches, subtotals, the file and the extract. Each
// function adds to the end of the report.
import ./batch { Batch }
import ./number { Places, show }
import ./rounding { Share }
import ./subtotals { Subtotals }
import ./whole_file { FileTrailer, Totals }

// `fields` has every field's name and value.
pub fn add_record(number: Int, layout_name: Str, fields: Str, edit report: Text) {
  claim (old report + "RECORD {number} ").is_prefix_of(report)

  report.add("RECORD {number} {layout_name}")
  if not fields.is_empty() { report.add(" {fields}") }
  report.push('\n')
}

pub fn add_bad_record(number: Int, problem: Str, edit report: Text) {
  claim (old report + "BAD {number} ").is_prefix_of(report)

  report.add("BAD {number} {problem}\n")
}

pub fn add_batch(
  number: Int,
  closed: Batch,
  verdict: batch.Verdict,
  places: Places,
  edit report: Text,
) {
  spec word = if verdict is :confirmed { "CONFIRMED" } else { "REJECTED" }
  claim (old report + "BATCH {number} {word} ").is_prefix_of(report)

  figures = "count={closed.count} sum={show(closed.sums.total, places)}"
  outcome = match verdict {
    :confirmed => "CONFIRMED {figures}"
    :has_bad_records => "REJECTED unreadable bad_records={closed.bad_records}"
    :has_no_trailer => "REJECTED no-trailer {figures}"
    :differs_from(stated) => {
      stated_sum = show(stated.sum, places)
      "REJECTED mismatch {figures} trailer_count={stated.count} trailer_sum={stated_sum}"
    }
  }

  report.add("BATCH {number} {outcome}\n")
}

pub fn add_summary(
  scope: Str,
  sums: Subtotals,
  places: Places,
  pins: Set<Text>,
  edit report: Text,
) {
  claim (old report).is_prefix_of(report)

  // The figures that are printed are the ones that were proved to add up.
  claim if sums.in_thousands(places, pins) returns rounded {
    report
      == old report
        + rounded.shares.flat_map(share => subtotal_line(scope, share, places))
        + "TOTAL {scope}"
        + figures_text(sums.total, rounded.rounded_total, places)
  }

  summary = sums.in_thousands(places, pins)
  for at, share in summary.shares {
    invariant report
      == old report + summary.shares[..at].flat_map(each => subtotal_line(scope, each, places))

    report.add("SUBTOTAL {scope} category={share.subtotal.category}")
    report.add(" exact={show(share.subtotal.exact, places)} thousands={share.rounded}\n")
  }

  report.add("TOTAL {scope} exact={show(sums.total, places)} thousands={summary.rounded_total}\n")
}

pub fn add_file(found: Totals, verdict: whole_file.Verdict, places: Places, edit report: Text) {
  spec start = match verdict {
    :confirmed => "FILE CONFIRMED "
    :has_no_trailer => "FILE REJECTED no-trailer"
    :has_misplaced_trailer => "FILE REJECTED misplaced-trailer"
    :unchecked => "FILE REJECTED unchecked"
    :differs_from(_) => "FILE REJECTED mismatch "
  }

  claim (old report + start).is_prefix_of(report)

  figures = "batches={found.batches} count={found.count} sum={show(found.sum, places)}"
  report.add(match verdict {
    :confirmed => "FILE CONFIRMED {figures}\n"
    :has_no_trailer => "FILE REJECTED no-trailer\n"
    :has_misplaced_trailer => "FILE REJECTED misplaced-trailer\n"
    :unchecked => "FILE REJECTED unchecked\n"
    :differs_from(stated) => "FILE REJECTED mismatch {figures}{stated_figures(stated, places)}\n"
  })
}

fn stated_figures(stated: FileTrailer, places: Places) -> Text {
  var text = ""
  if stated.batches is some(batches) { text.add(" trailer_batches={batches}") }
  if stated.count is some(count) { text.add(" trailer_count={count}") }
  if stated.sum is some(sum) { text.add(" trailer_sum={show(sum, places)}") }
  text
}

pub data Counts { records: Int, bad_records: Int, batches: Int, rejected_batches: Int }

pub fn add_extract(is_confirmed: Bool, counts: Counts, edit report: Text) {
  outcome = if is_confirmed { "CONFIRMED" } else { "REJECTED" }
  report.add("EXTRACT {outcome} records={counts.records} bad_records={counts.bad_records}")
  report.add(" batches={counts.batches} rejected_batches={counts.rejected_batches}\n")
}

// What the subtotals' lines say, for claims.

spec fn subtotal_line(scope: Str, share: Share, places: Int) -> [u8] {
  "SUBTOTAL {scope} category={share.subtotal.category}"
    + figures_text(share.subtotal.exact, share.rounded, places)
}

spec fn figures_text(exact: Int, thousands: Int, places: Int) -> [u8] {
  " exact=" + number.written(exact, places) + " thousands={thousands}\n"
}
