// Takes the night's snapshots in order of their times, and hands each race its returns.
import ./canvass { Canvass }
import ./change { Verdict }
import ./decision { Decision }
import ./orders { Overrides }
import ./rules
import ./snapshot { Fact, Race, Returns, Snapshot }
import ./spelling { Spellings }

pub type Audit {
  pub readonly races: Map<Race, Canvass> = Map(),
  pub readonly as_of: Moment? = none,
  pub readonly spellings: Spellings = Spellings.new(),
  pub record: List<(Decision, Bool)> = [],  // each decision in order, and whether it stands
}
  claim every _, canvass in @races {
    if canvass.books.as_of is some(time) { @as_of is some(latest) and time <= latest }
  }

pub fn Audit.new() -> Audit { Audit {} }

// Snapshots with the same time are applied together, so that their order can't matter.
pub fn Audit.apply(edit self, take snapshots: List<Snapshot>) {
  require not snapshots.is_empty()
  require snapshots.all(snapshot => snapshot.time == snapshots[0].time)
  require if @as_of is some(latest) { latest < snapshots[0].time }

  // Each race takes in what these snapshots say of it, and no other race changes.
  claim every race: Race {
    if merge_by_race(@spellings.respell(old snapshots)).get(race) is some(news) {
      has_taken_in(old @races, @races, race, (old snapshots)[0].time, news)
    } else {
      identical(@races.get(race), (old @races).get(race))
    }
  }

  time = snapshots[0].time
  @as_of = time
  for each_snapshot in snapshots { @spellings.learn(each_snapshot) }
  by_race = merge_by_race(@spellings.respell(snapshots))
  for race, returns in by_race {
    invariant every other: Race {
      if by_race.get(other) is some(news) and not _rest.has(other) {
        has_taken_in(old @races, @races, other, time, news)
      } else {
        identical(@races.get(other), (old @races).get(other))
      }
    }

    invariant every other, canvass in @races {
      canvass.books.is_before(time) or (canvass.books.as_of == time and not _rest.has(other))
    }

    @races.get_or_insert(race, Canvass.new()).apply(time, returns)
  }
}

spec fn has_taken_in(
  was: Map<Race, Canvass>,
  now: Map<Race, Canvass>,
  race: Race,
  time: Moment,
  news: Returns,
) -> Bool {
  now.get(race) is some(canvass)
    and rules.are_kept(
      (was.get(race) else Canvass.new()).books,
      canvass.books,
      time,
      news,
      Overrides {},
    )
}

fn merge_by_race(take snapshots: List<Snapshot>) -> Map<Race, Returns> {
  // Nothing is lost, and nothing is made up or goes to another race.
  claim every race: Race {
    every fact: Fact {
      (result.get(race) is some(whole) and whole.states(fact))
        == any snapshot in old snapshots { any_states(snapshot.returns, race, fact) }
    }
  }

  var merged = Map<Race, Returns>()
  for snapshot in take snapshots { merge_into(edit merged, take snapshot.returns) }

  merged
}

fn merge_into(edit merged: Map<Race, Returns>, take parts: List<Returns>) {
  claim every race: Race {
    every fact: Fact {
      (merged.get(race) is some(whole) and whole.states(fact))
        == (((old merged).get(race) is some(was) and was.states(fact))
          or any_states(old parts, race, fact))
    }
  }

  for at, part in take parts {
    invariant every race: Race {
      every fact: Fact {
        (merged.get(race) is some(whole) and whole.states(fact))
          == (((old merged).get(race) is some(was) and was.states(fact))
            or any_states((old parts)[..at], race, fact))
      }
    }

    merged.get_or_insert(part.race, Returns { race: part.race, is_full: false }).merge(part)
  }
}

spec fn any_states(parts: [Returns], race: Race, fact: Fact) -> Bool {
  any part in parts { part.race == race and part.states(fact) }
}

// Puts in the race as it's judged with an editor's decisions.
pub fn Audit.replace_race(edit self, race: Race, take canvass: Canvass) {
  require if canvass.books.as_of is some(time) { @as_of is some(latest) and time <= latest }

  @races[race] = canvass
}

// The races by contest and then county, which is the order of every table.
pub fn Audit.sorted_races(self) -> List<Race> {
  @races.keys().sorted_by(race => (race.contest[..], race.county[..]))
}

// How many changes got this verdict, all night.
pub fn Audit.count(self, verdict: Verdict) -> Int {
  @races.map((_, canvass) => canvass.rounds.sum(round => round.verdicts.get(verdict) else 0)).sum()
}
