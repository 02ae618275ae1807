// What one feed file says, once every value in it has been checked.
import bytes { Bytes }
import time
import unicode
import ./feed { Feed, Unreadable }
import ./ledger { Place }
import ./votes { Votes }

pub data Snapshot {
  time: Moment,
  returns: List<Returns>,
  empty_counties: List<Text> = [],
  file_name: Text = "",  // in received/
}

// One contest in one county.
pub data Race { contest: Text, county: Text }

// All the names that a feed has used in a race, including those with nothing reported yet.
pub data Roster {
  precincts: Set<Text> = Set(),
  methods: Set<Text> = Set(),
  candidates: Set<Text> = Set(),
}

pub spec fn Roster.has_all(self, other: Roster) -> Bool {
  @precincts.has_all(other.precincts)
    and @methods.has_all(other.methods)
    and @candidates.has_all(other.candidates)
}

pub fn Roster.add_all(edit self, other: Roster) {
  claim @has_all(old self)

  @precincts.add_all(other.precincts)
  @methods.add_all(other.methods)
  @candidates.add_all(other.candidates)
}

// Each of these figures would have a row in every table.
pub spec fn Roster.has_rows_for(self, place: Place, votes: Votes) -> Bool {
  every name, _ in votes.figures {
    @precincts.has(place.precinct) and @methods.has(place.method) and @candidates.has(name)
  }
}

pub fn Roster.add_place(edit self, place: Place, votes: Votes) {
  claim @has_rows_for(place, votes) and @has_all(old self)

  @precincts.add(place.precinct)
  @methods.add(place.method)
  for name, _ in votes.figures {
    if not @candidates.has(name) { @candidates.add(name) }
  }
}

// Everything counted at a place so far.
pub data Count { place: Place, votes: Votes } where not votes.is_empty()

// Ballots to add to a place's count. Its id only has to be unique at that place.
pub data Batch { place: Place, id: Text, votes: Votes } where not votes.is_empty()

// A batch that was sent with zeros.
pub data Cancellation { place: Place, id: Text }

// What a snapshot says about one race. Full returns name every place that has reported.
pub data Returns {
  race: Race,
  is_full: Bool,
  roster: Roster = Roster {},
  counts: List<Count> = [],
  batches: List<Batch> = [],
  cancellations: List<Cancellation> = [],
  totals: List<Votes> = [],
}

pub Returns is Bytes

// One of the things that returns can say, for claims.
pub type Fact = full | count(Count) | batch(Batch) | zeros(Cancellation) | totals(Votes)

pub spec fn Returns.states(self, fact: Fact) -> Bool {
  match fact {
    :full => @is_full
    :count(count) => @counts.has(count)
    :batch(batch) => @batches.has(batch)
    :zeros(cancellation) => @cancellations.has(cancellation)
    :totals(stated) => @totals.has(stated)
  }
}

pub fn Returns.merge(edit self, take other: Returns) {
  claim every fact: Fact {
    @states(fact) == ((old self).states(fact) or (old other).states(fact))
  }

  @is_full = @is_full or other.is_full
  @roster.add_all(other.roster)
  @counts.append(take other.counts)
  @batches.append(take other.batches)
  @cancellations.append(take other.cancellations)
  for stated in other.totals { @totals.push_unique(stated) }
}

// A file is taken whole or not at all.
pub fn parse(xml: [u8]) -> Snapshot {
  document = Feed.parse(xml)
  stated_time = time.parse(document.time)
    else fail Unreadable { reason: "its time has to be written like 2026-11-03T21:00:00-05:00" }
  is_full = match document.kind {
    "full" => true
    "partial" => false
    else => fail Unreadable { reason: "its kind has to be full or partial" }
  }

  returns = document.contests.map(contest => read_contest(contest, is_full))
  empty_counties = document.empty_counties.map(name => copy unicode.trim(name))
  Snapshot { time: stated_time, returns, empty_counties }
}

fn read_contest(contest: feed.Contest, is_full: Bool) -> Returns {
  county = read_name(contest.county, "a county")
  race = Race { contest: read_name(contest.name, "a contest"), county }
  var returns = Returns { race, is_full }
  {
    for precinct in contest.precincts { returns.add_precinct(precinct) }
    for figures in contest.totals {
      stated = returns.roster.read_votes(figures)
      if not stated.is_empty() { returns.totals.push(stated) }
    }
  } catch e {
    fail Unreadable { reason: "{county}, {race.contest}: {e.reason}" }
  }

  returns
}

fn Returns.add_precinct(edit self, precinct: feed.Precinct) {
  name = read_name(precinct.name, "a precinct")
  @roster.precincts.add(name)
  {
    for count in precinct.counts { @add_count(name, count) }
    for batch in precinct.batches { @add_batch(name, batch) }
  } catch e {
    fail Unreadable { reason: "{name}: {e.reason}" }
  }
}

fn Returns.add_count(edit self, precinct: Str, count: feed.Count) {
  place = @roster.read_place(precinct, count.method)
  votes = @roster.read_votes(count.figures)
  if is_reported(count.reported, votes) { @counts.push(Count { place, votes }) }
}

fn Returns.add_batch(edit self, precinct: Str, batch: feed.Batch) {
  id = unicode.trim(batch.id)
  if id.is_empty() { fail Unreadable { reason: "a batch has no id" } }
  place = @roster.read_place(precinct, batch.method)
  votes = @roster.read_votes(batch.figures)
  if not votes.is_zero() {
    @batches.push(Batch { place, id, votes })
  } else if not votes.is_empty() {
    @cancellations.push(Cancellation { place, id })
  }
}

// Feeds fill in zeros for places that they're still waiting on. So zeros are only a result if the
// file says that they are.
fn is_reported(attribute: Str, votes: Votes) -> Bool {
  claim if succeeds {
    result == (attribute == "true" or votes.figures.any((_, figure) => figure != 0))
  }

  match attribute {
    "" => not votes.is_zero()
    "true" if votes.is_empty() => fail Unreadable { reason: "a reported count has no figures" }
    "true" => true
    "false" if votes.is_zero() => false
    "false" => fail Unreadable { reason: "a count has votes, but says that it isn't reported" }
    else => fail Unreadable { reason: "reported has to be true or false" }
  }
}

fn Roster.read_place(edit self, precinct: Str, method: Str) -> Place {
  place = Place { precinct, method: read_name(method, "a voting method") }
  @methods.add(place.method)
  place
}

fn Roster.read_votes(edit self, figures: feed.Figures) -> Votes {
  var votes = Votes {}, keys = Set<Text>()
  for index, candidate in figures.candidates {
    name = read_name(candidate, "a candidate")
    if not keys.add(unicode.name_key(name)) { fail Unreadable { reason: "{name} has two figures" } }

    // This range keeps every sum far from overflow.
    figure = u32.of(figures.numbers[index].trim().parse_digits(10) else fail bad_figure(name))
      else fail bad_figure(name)
    votes.figures[name] = figure
    if not @candidates.has(name) { @candidates.add(name) }
  }

  votes
}

fn bad_figure(candidate: Str) -> Unreadable {
  Unreadable { reason: "the votes for {candidate} aren't a whole number from 0 to 4294967295" }
}

fn read_name(text: Str, owner: Str) -> Text {
  name = unicode.trim(text)
  if name.is_empty() { fail Unreadable { reason: "{owner} has no name" } }
  name
}
