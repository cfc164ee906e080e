// The ways that repairing or publishing a table can fail.

import ./tables { Pair }

pub type RepairError =
  | unknown_label(Text)
  | invalid_trust(Text)
  // No valid table has all of these locked values.
  | impossible_locks(List<Pair>)
  // Holds the number of rounds that were tried.
  | not_converged(Int)

pub RepairError is Shown {
  fn text(self) -> Text {
    match self {
      :unknown_label(label) => "the table has no variable labeled {label}"
      :invalid_trust(label) => "the trust in {label} has to be a finite number above 0"
      :impossible_locks(pairs) =>
        "no valid table can keep these locks: {pairs.map(pair => "{pair}").join("; ")}"
      :not_converged(rounds) =>
        "the repair hadn't settled on a valid table after {rounds.with_noun("round", "rounds")}"
    }
  }
}

// Publishing can also fail in any way that a repair can.
pub type PublishError =
  | places_out_of_range(Int)
  // These locked entries have too many decimal places, and a lock is never rounded.
  | locks_do_not_fit(List<Pair>)
  // Holds the places. The locks can hold, and a table may even exist at these places.
  | no_table_found(Int)
  | cutoff_out_of_range(F64)

pub PublishError is Shown {
  fn text(self) -> Text {
    match self {
      :places_out_of_range(places) => "a table is published at 1 to 8 decimal places, not {places}"
      :locks_do_not_fit(pairs) =>
        "these locks have too many decimal places: {pairs.map(pair => "{pair}").join("; ")}"
      :no_table_found(places) =>
        "no valid table was found at {places.with_noun("decimal place", "decimal places")}"
      :cutoff_out_of_range(cutoff) => "a cutoff has to be at least 0 and below 1, not {cutoff}"
    }
  }
}
