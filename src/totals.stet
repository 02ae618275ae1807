// Compares the sums of the accepted counts with the totals that a county states.
import ./votes { Votes }

pub data Mismatch { time: Moment, accepted: Votes, stated: Votes }

// There's more than one statement if files with the same time disagree.
pub fn compare(time: Moment, accepted: Votes, statements: [Votes]) -> List<Mismatch> {
  // No difference goes unreported, and none is invented.
  claim result.is_empty() == every stated in statements {
    every name: Text { stated.amount(name) == accepted.amount(name) }
  }

  statements
    .filter(stated => not stated.has_same_amounts(accepted))
    .map(stated => Mismatch { time, accepted, stated })
}

pub fn Mismatch.describe(self) -> Text {
  gap = @accepted.minus(@stated)
  parts = gap.candidates().map(candidate => {
    amount = gap.amount(candidate)
    "{amount.abs()} {if amount > 0 { "more" } else { "fewer" }} for {candidate}"
  })

  "the precincts have {parts.join(" and ")} than the county's totals"
}
