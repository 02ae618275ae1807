// Follows one race through the night: its books, its names, and what an editor is told of it.
import ./account { Update }
import ./books { Books }
import ./change { Change, Verdict }
import ./ledger { Place }
import ./settling { lists_no_empty_batch }
import ./snapshot { Returns, Roster }
import ./totals { Mismatch }
import ./votes { Votes }

// How many changes of each kind the snapshots of one time brought.
pub data Round { time: Moment, verdicts: Map<Verdict, Int> = Map() }

// How the published counts stand against the county's stated totals.
pub type Agreement =
  | unchecked  // no totals were stated since the counts last changed
  | agrees
  | differs(List<Mismatch>)  // this lasts until newer totals agree

pub type Canvass {
  pub readonly books: Books = Books.new(),
  pub readonly roster: Roster = Roster {},
  pub readonly rounds: List<Round> = [],
  pub readonly findings: List<Change> = [],      // every change that had an issue, oldest first
  pub readonly mismatches: List<Mismatch> = [],  // oldest first
  pub readonly agreement: Agreement = :unchecked,
  agreed_at: Moment? = none,  // the last time that the totals agreed
}

pub fn Canvass.new() -> Canvass { Canvass {} }

// The contradictions that nothing has replaced yet.
pub fn Canvass.holds(self) -> List<Change> {
  @books.accounts.map((_, account) => account.holds).flatten()
}

pub fn Canvass.is_open(self, hold: Change) -> Bool { hold.is_open(@agreed_at) }

// `returns` has all that the snapshots of this time say about the race.
pub fn Canvass.apply(edit self, time: Moment, returns: Returns) {
  proved require @books.is_before(time)
  claim @books.as_of == time

  updates = @updates_by_place(returns)
  held = updates.keys().filter(place => @books.is_held(place))
  var round = Round { time }
  for change in take @books.settle(time, updates, returns.totals, @agreed_at) {
    round.verdicts.increment(change.verdict)
    if change.issue is not none { @findings.push(change) }
  }

  if returns.is_full { @roster = @names_in_use() }
  @roster.add_all(returns.roster)

  // The end of a hold brings figures back, even if none of them is new.
  has_changed = round.verdicts.any((verdict, _) => verdict is not :unchanged | :repeat)
    or held.any(place => not @books.accounts[place].to_publish().is_empty())
  if has_changed and @agreement is :agrees { @agreement = :unchecked }
  @check_totals(edit round, returns.totals)
  @rounds.push(round)
}

// Full returns start the roster again, but can't drop a name that has votes or is being held.
fn Canvass.names_in_use(self) -> Roster {
  var names = Roster {}
  for place, account in @books.accounts {
    accepted = account.accepted()
    if accepted.is_empty() and not account.is_held() { continue }
    names.precincts.add(place.precinct)
    names.methods.add(place.method)
    names.candidates.extend(accepted.figures.keys())
  }

  names
}

fn Canvass.check_totals(edit self, edit round: Round, statements: [Votes]) {
  if statements.is_empty() { return }
  found = totals.compare(round.time, @books.ledger, statements)
  round.verdicts.get_or_insert(:contradiction, 0) += found.size
  @mismatches.extend(found)
  if found.is_empty() { @agreed_at = round.time }
  @agreement = if found.is_empty() { :agrees } else { :differs(found) }
}

// Full returns that leave out a place which has reported give it an empty count.
fn Canvass.updates_by_place(self, returns: Returns) -> Map<Place, Update> {
  claim every _, update in result { lists_no_empty_batch(update) }

  blank = Update { is_full: returns.is_full }
  var updates = Map<Place, Update>()
  for count in returns.counts {
    updates.get_or_insert(count.place, blank).counts.push_unique(count.votes)
  }

  for batch in returns.batches {
    edit batches = updates.get_or_insert(batch.place, blank).batches
    batches.get_or_insert(batch.id, []).push_unique(batch.votes)
  }

  if not returns.is_full { return updates }
  for place, _ in @books.accounts {
    if not updates.has(place) { updates[place] = Update { ..blank, counts: [Votes {}] } }
  }

  updates
}
