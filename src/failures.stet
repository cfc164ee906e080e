// The ways that a repair can fail.

pub type RepairError =
  | unknown_label(Text)
  | invalid_trust(Text)
  // Holds the number of rounds that were tried.
  | not_converged(Int)

pub RepairError is Shown {
  fn text(self) -> Text {
    match self {
      :unknown_label(label) => "the table has no variable labeled {label}"
      :invalid_trust(label) => "the trust in {label} has to be a finite number above 0"
      :not_converged(rounds) =>
        "the repair hadn't settled on a valid table after {rounds.with_noun("round", "rounds")}"
    }
  }
}
