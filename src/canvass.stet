// Follows one race through the night, and decides which of its counts are accepted.
import ./ledger { Entry, Ledger, Place }
import ./snapshot { Returns, Roster }
import ./votes { Votes }

pub type Canvass {
  pub readonly ledger: Ledger = Ledger.new(),
  pub readonly roster: Roster = Roster {},
}

pub fn Canvass.new() -> Canvass { Canvass {} }

// `returns` has all that the snapshots of this time say about the race.
pub fn Canvass.apply(edit self, time: Moment, returns: Returns) {
  if returns.is_full { @roster = Roster {} }
  @roster.add_all(returns.roster)

  for place, counts in @counts_by_place(returns) {
    // Neither of two different counts with the same time is the newer, so neither is accepted.
    votes = if counts is [only] { only } else { Votes {} }
    @ledger.record(place, Entry { votes, as_of: time })
  }
}

// The different counts that are given for each place. Full returns that leave out a place which has
// reported give it an empty count.
fn Canvass.counts_by_place(self, returns: Returns) -> Map<Place, List<Votes>> {
  var counts = Map<Place, List<Votes>>()
  for count in returns.counts {
    counts.get_or_insert(count.place, []).push_unique(count.votes)
  }

  if not returns.is_full { return counts }

  for precinct, methods in @ledger.precincts {
    for method, _ in methods {
      place = Place { precinct, method }
      if not counts.has(place) { counts[place] = [Votes {}] }
    }
  }

  counts
}
