// Compares the sums of the accepted counts with the totals that a county states.
import ./doubts
import ./ledger { Ledger }
import ./votes { Votes }

pub data Mismatch {
  time: Moment,
  accepted: Votes,
  stated: Votes,
  suspects: List<Text>,  // where swapped columns would explain it
}

// There's more than one statement if files with the same time disagree.
pub fn compare(time: Moment, counts: Ledger, statements: [Votes]) -> List<Mismatch> {
  // No difference goes unreported, and none is invented.
  claim result.is_empty() == every stated in statements {
    every name: Text { stated.amount(name) == counts.county_total().amount(name) }
  }

  accepted = counts.county_total()
  statements.filter(stated => not stated.has_same_amounts(accepted)).map(stated => {
    Mismatch { time, accepted, stated, suspects: find_suspects(counts, accepted, stated) }
  })
}

fn find_suspects(counts: Ledger, accepted: Votes, stated: Votes) -> List<Text> {
  excess = accepted.minus(stated)
  var suspects = List<Text>()
  for precinct, methods in counts.precincts {
    for method, entry in methods {
      if doubts.swap_behind_excess(entry.votes, excess) is not none {
        suspects.push("{precinct} ({method})")
      }
    }
  }

  suspects.sort()
  if doubts.swap_behind_excess(accepted, excess) is not none { suspects.push("the whole county") }
  suspects
}

pub fn Mismatch.excess(self) -> Votes { @accepted.minus(@stated) }

pub fn Mismatch.describe(self) -> Text {
  excess = @excess()
  parts = excess.candidates().map(candidate => {
    amount = excess.amount(candidate)
    "{amount.abs()} {if amount > 0 { "more" } else { "fewer" }} for {candidate}"
  })

  difference = "the precincts have {parts.join(" and ")} than the county's totals"
  if @suspects.is_empty() { return difference }
  "{difference}: look for swapped columns in {@suspects.join(" or ")}"
}
