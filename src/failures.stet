// The ways that a repair can fail.

import ./tables { Pair }

pub type RepairError =
  | unknown_label(Text)
  | invalid_trust(Text)
  // No valid table has all of these locked values.
  | impossible_locks(List<Pair>)
  // Holds the number of rounds that were tried.
  | not_converged(Int)

pub RepairError is Shown {
  fn text(self) -> Text {
    match self {
      :unknown_label(label) => "the table has no variable labeled {label}"
      :invalid_trust(label) => "the trust in {label} has to be a finite number above 0"
      :impossible_locks(pairs) =>
        "no valid table can keep these locks: {pairs.map(pair => "{pair}").join("; ")}"
      :not_converged(rounds) =>
        "the repair hadn't settled on a valid table after {rounds.with_noun("round", "rounds")}"
    }
  }
}
