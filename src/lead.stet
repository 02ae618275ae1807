// Who's ahead in one area, and by how much.
import ./votes { Votes }

pub data Lead {
  leader: Text?,  // none in a tie for first, or if nobody has a vote
  margin: Int,
  total: Int,
}

// The candidate has votes, and more of them than every other.
pub spec fn is_ahead(name: Text, candidates: Set<Text>, votes: Votes) -> Bool {
  candidates.has(name)
    and votes.amount(name) > 0
    and every other in candidates { other == name or votes.amount(other) < votes.amount(name) }
}

// No other candidate has more than this, and either one has just this or it's 0.
spec fn is_best_of_rest(amount: Int, name: Text, candidates: Set<Text>, votes: Votes) -> Bool {
  amount >= 0
    and (every other in candidates { other == name or votes.amount(other) <= amount })
    and (amount == 0 or any other in candidates { other != name and votes.amount(other) == amount })
}

pub fn Lead.among(candidates: Set<Text>, votes: Votes) -> Lead {
  claim every name: Text { (result.leader == name) == is_ahead(name, candidates, votes) }
  claim if result.leader is some(name) {
    is_best_of_rest(votes.amount(name) - result.margin, name, candidates, votes)
  } else {
    result.margin == 0
  }

  claim result.total == candidates.keys().sum(name => votes.amount(name))

  var ahead: Text? = none, most = 0, next_most = 0, total = 0
  for candidate in candidates {
    invariant 0 <= next_most <= most
    invariant if ahead is some(name) {
      candidates.has(name) and not _rest.has(name) and votes.amount(name) == most
    } else {
      most == 0
    }

    invariant every other in candidates {
      _rest.has(other) or ahead == other or votes.amount(other) <= next_most
    }

    invariant next_most == 0 or any other in candidates {
      not _rest.has(other) and ahead != other and votes.amount(other) == next_most
    }

    amount = votes.amount(candidate)
    total += amount
    if amount > most {
      ahead = candidate
      next_most = most
      most = amount
    } else {
      next_most = max(next_most, amount)
    }
  }

  Lead { leader: if most > next_most { ahead } else { none }, margin: most - next_most, total }
}
