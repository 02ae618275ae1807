// Who's ahead in one area, and by how much.
import ./votes { Votes }

pub data Lead {
  leader: Text?,  // none in a tie for first, or if nobody has a vote
  margin: Int,
  total: Int,
}

pub fn Lead.among(candidates: [Text], votes: Votes) -> Lead {
  var ahead: Text? = none, most = 0, next_most = 0, total = 0
  for candidate in candidates {
    amount = votes.amount(candidate)
    total += amount
    if amount > most {
      ahead = candidate
      next_most = most
      most = amount
    } else {
      next_most = max(next_most, amount)
    }
  }

  Lead { leader: if most > next_most { ahead } else { none }, margin: most - next_most, total }
}
