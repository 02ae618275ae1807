// Takes the night's snapshots in order of their times, and hands each race its returns.
import ./canvass { Canvass }
import ./change { Verdict }
import ./snapshot { Race, Returns, Snapshot }

pub type Audit {
  pub readonly races: Map<Race, Canvass> = Map(),
  pub readonly as_of: Moment? = none,
}
  claim every _, canvass in @races {
    if canvass.books.as_of is some(time) { @as_of is some(latest) and time <= latest }
  }

pub fn Audit.new() -> Audit { Audit {} }

// Snapshots with the same time are applied together, so that their order can't matter.
pub fn Audit.apply(edit self, take snapshots: List<Snapshot>) {
  require not snapshots.is_empty()
  require snapshots.all(snapshot => snapshot.time == snapshots[0].time)
  require if @as_of is some(latest) { latest < snapshots[0].time }

  time = snapshots[0].time
  @as_of = time
  merged = merge_by_race(snapshots)
  for race, returns in merged {
    invariant every other, canvass in @races {
      canvass.books.is_before(time) or (canvass.books.as_of == time and not _rest.has(other))
    }

    @races.get_or_insert(race, Canvass.new()).apply(time, returns)
  }
}

fn merge_by_race(take snapshots: List<Snapshot>) -> Map<Race, Returns> {
  var merged = Map<Race, Returns>()
  for snapshot in take snapshots {
    for returns in take snapshot.returns {
      merged.get_or_insert(returns.race, Returns { race: returns.race, is_full: false })
        .merge(returns)
    }
  }

  merged
}

// The races by contest and then county, which is the order of every table.
pub fn Audit.sorted_races(self) -> List<Race> {
  @races.keys().sorted_by(race => (race.contest[..], race.county[..]))
}

// How many changes got this verdict, all night.
pub fn Audit.count(self, verdict: Verdict) -> Int {
  @races.map((_, canvass) => canvass.rounds.sum(round => round.verdicts.get(verdict) else 0)).sum()
}
