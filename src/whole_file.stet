// Checks a whole file against its file trailer.
import ./layout { Kind }
import ./money { Money }

// A figure is none if the layout has no field for it.
pub data FileTrailer { batches: i128?, count: i128?, sum: Money? }

// What the file really has. `count` is its detail records.
pub data Totals { batches: Int, count: Int, sum: Money }

// Whether the records so far end in a file trailer, leaving `other` records aside.
pub type Ending = no_trailer | bad_trailer | trailer(FileTrailer) | misplaced_trailer

// Moves past one record. `stated` is none if it couldn't be read.
pub fn Ending.after(self, kind: Kind, stated: FileTrailer?) -> Ending {
  if kind is :other { return self }
  if self is not :no_trailer { return :misplaced_trailer }
  if kind is not :file_trailer { return :no_trailer }
  if stated is some(figures) { :trailer(figures) } else { :bad_trailer }
}

pub type Verdict =
  | confirmed
  | has_no_trailer
  | has_misplaced_trailer
  | unchecked
  | differs_from(FileTrailer)

// `is_clean` is true if no record was bad and no batch was rejected.
pub fn Ending.verdict(self, is_clean: Bool, found: Totals) -> Verdict {
  match self {
    :no_trailer => :has_no_trailer
    :misplaced_trailer => :has_misplaced_trailer
    :trailer(stated) if is_clean => if stated.matches(found) {
      :confirmed
    } else {
      :differs_from(stated)
    }
    :trailer(_) | :bad_trailer => :unchecked
  }
}

fn FileTrailer.matches(self, found: Totals) -> Bool {
  (@batches is not some(batches) or batches == found.batches)
    and (@count is not some(count) or count == found.count)
    and (@sum is not some(sum) or sum == found.sum)
}
