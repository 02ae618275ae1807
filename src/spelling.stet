// Gives each name one spelling, so that the rest of the auditor can compare names as plain text.
import unicode
import ./change { Item }
import ./ledger { Place }
import ./snapshot { Batch, Count, Race, Returns, Roster, Snapshot }
import ./votes { Votes }

// Where a name has one spelling. A precinct's is in its county, and the others are on the desk.
type Scope = contest | county | method | candidate | precinct(county_key: Text)

fn precincts_of(race: Race) -> Scope { :precinct(unicode.name_key(race.county)) }

data Spelling { time: Moment, text: Text }

fn Spelling.outranks(self, other: Spelling) -> Bool {
  @time < other.time or (@time == other.time and @text < other.text)
}

pub type Spellings { by_key: Map<(Scope, Text), Spelling> = Map() }
  claim every key, spelling in @by_key { unicode.name_key(spelling.text) == key.1 }

pub fn Spellings.new() -> Spellings { Spellings {} }

// Takes note of every name that the snapshot has, with or without votes.
pub fn Spellings.learn(edit self, snapshot: Snapshot) {
  time = snapshot.time
  for name in snapshot.empty_counties { @offer(:county, name, time) }
  for returns in snapshot.returns {
    @offer(:contest, returns.race.contest, time)
    @offer(:county, returns.race.county, time)
    precincts = precincts_of(returns.race)
    for name in returns.roster.precincts { @offer(precincts, name, time) }
    for name in returns.roster.methods { @offer(:method, name, time) }
    for name in returns.roster.candidates { @offer(:candidate, name, time) }
  }
}

fn Spellings.offer(edit self, scope: Scope, name: Str, time: Moment) {
  offered = Spelling { time, text: name }
  edit kept = @by_key.get_or_insert((scope, unicode.name_key(name)), offered)
  if offered.outranks(kept) { kept = offered }
}

fn Spellings.spell(self, scope: Scope, name: Str) -> Text {
  // A name never becomes another name.
  claim unicode.name_key(result) == unicode.name_key(name)

  (@by_key.get((scope, unicode.name_key(name))) else panic("its snapshot was learned")).text
}

// All the snapshots of their time have to be learned first, since any of them may win a tie.
pub fn Spellings.respell(self, take snapshots: List<Snapshot>) -> List<Snapshot> {
  var respelled = snapshots
  for edit each_snapshot in respelled {
    for edit returns in each_snapshot.returns { @respell_returns(edit returns) }
  }

  respelled
}

pub fn Spellings.respell_returns(self, edit returns: Returns) {
  returns.race = Race {
    contest: @spell(:contest, returns.race.contest),
    county: @spell(:county, returns.race.county),
  }

  precincts = precincts_of(returns.race)
  roster = Roster {
    precincts: @spell_all(precincts, returns.roster.precincts),
    methods: @spell_all(:method, returns.roster.methods),
    candidates: @spell_all(:candidate, returns.roster.candidates),
  }

  // The roster has every other name in the returns, and usually they're all spelled as before.
  if roster == returns.roster { return }
  returns.roster = roster
  returns.counts = returns.counts.map(count => {
    Count { place: @spell_place(precincts, count.place), votes: @spell_votes(count.votes) }
  })

  returns.batches = returns.batches.map(batch => {
    Batch { ..batch, place: @spell_place(precincts, batch.place), votes: @spell_votes(batch.votes) }
  })

  for edit zeros in returns.cancellations { zeros.place = @spell_place(precincts, zeros.place) }
  returns.totals = returns.totals.map(stated => @spell_votes(stated))
}

fn Spellings.spell_all(self, scope: Scope, names: Set<Text>) -> Set<Text> {
  Set.of(names.map(name => @spell(scope, name)))
}

fn Spellings.spell_place(self, precincts: Scope, place: Place) -> Place {
  Place { precinct: @spell(precincts, place.precinct), method: @spell(:method, place.method) }
}

// No two figures collide, since a file that has two for one candidate is refused.
fn Spellings.spell_votes(self, sent: Votes) -> Votes {
  Votes {
    figures: Map.of_pairs(sent.figures.map((name, figure) => (@spell(:candidate, name), figure))),
  }
}

// Respells the names in a decision, once all the snapshots are learned. A name that none of them
// has keeps the first spelling that's given here.
pub fn Spellings.adopt_names(edit self, edit race: Race, edit item: Item?) {
  race = Race { contest: @adopt(:contest, race.contest), county: @adopt(:county, race.county) }
  if edit item is some(named) {
    named.place = Place {
      precinct: @adopt(precincts_of(race), named.place.precinct),
      method: @adopt(:method, named.place.method),
    }
  }
}

pub fn Spellings.adopt_candidates(edit self, sent: Votes) -> Votes {
  for name, _ in sent.figures { _ = @adopt(:candidate, name) }
  @spell_votes(sent)
}

fn Spellings.adopt(edit self, scope: Scope, name: Str) -> Text {
  given = Spelling { time: Moment.epoch(), text: name }
  @by_key.get_or_insert((scope, unicode.name_key(name)), given).text
}
