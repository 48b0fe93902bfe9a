// Keeps a batch's count and sums, and checks them against its trailer.
import ./money { Money }
import ./refusal { Refusal }
import ./subtotals { Posting, Subtotals }

pub data Trailer { count: i128, sum: Money }

pub type Batch {
  pub readonly count: Int = 0,  // its detail records
  pub readonly sums: Subtotals = Subtotals.new(),
  pub readonly bad_records: Size = 0,
}

pub type Verdict = confirmed | has_bad_records | has_no_trailer | differs_from(Trailer)

pub fn Batch.new() -> Batch {
  claim result.count == 0 and result.sums.total == 0 and result.bad_records == 0

  Batch {}
}

pub fn Batch.add_detail(edit self, postings: [Posting]) fails Refusal {
  claim if succeeds {
    @count == old @count + 1 and @sums.is_sum_of(old @sums, postings)
  }

  claim @bad_records == old @bad_records

  @count += 1
  for posting in postings { @sums.add(posting.category, posting.amount) }
}

pub fn Batch.add_bad_record(edit self) {
  claim @bad_records > 0

  @bad_records += 1
}

// `trailer` is none if the batch ended without one that could be read.
pub fn Batch.verdict(self, trailer: Trailer?) -> Verdict {
  claim (result is :confirmed)
    == (@bad_records == 0
      and trailer is some(stated)
      and stated.count == @count
      and stated.sum == @sums.total)

  if @bad_records > 0 { return :has_bad_records }
  stated = trailer else return :has_no_trailer
  if stated.count != @count or stated.sum != @sums.total { return :differs_from(stated) }
  :confirmed
}
