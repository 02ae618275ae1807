// Follows one race through the night, and decides which of its counts are accepted.
import ./account { Account, Update }
import ./change { Change, Verdict }
import ./doubts
import ./ledger { Entry, Ledger, Place }
import ./referee
import ./snapshot { Returns, Roster }
import ./totals { Mismatch }
import ./votes { Votes }

// How many changes of each kind the snapshots of one time brought.
pub data Round { time: Moment, verdicts: Map<Verdict, Int> = Map() }

// How the published counts stand against the county's stated totals.
pub type Agreement =
  | unchecked  // no totals were stated since the counts last changed
  | agrees
  | differs(List<Mismatch>)  // this lasts until newer totals agree

pub type Canvass {
  pub readonly ledger: Ledger = Ledger.new(),
  pub readonly roster: Roster = Roster {},
  pub readonly rounds: List<Round> = [],
  pub readonly findings: List<Change> = [],      // every change that had an issue, oldest first
  pub readonly mismatches: List<Mismatch> = [],  // oldest first
  pub readonly agreement: Agreement = :unchecked,
  agreed_at: Moment? = none,  // the last time that the totals agreed
  accounts: Map<Place, Account> = Map(),
}

pub fn Canvass.new() -> Canvass { Canvass {} }

pub fn Canvass.is_held(self, place: Place) -> Bool {
  @accounts.get(place) is some(account) and account.is_held()
}

// The contradictions that nothing has replaced yet.
pub fn Canvass.holds(self) -> List<Change> {
  @accounts.map((_, account) => account.holds).flatten()
}

// A batch that was left out is no longer urgent once the county's totals agree without it.
pub fn Canvass.is_open(self, hold: Change) -> Bool {
  hold.part is :count or not (@agreed_at is some(time) and time >= hold.time)
}

// `returns` has all that the snapshots of this time say about the race.
pub fn Canvass.apply(edit self, time: Moment, returns: Returns) {
  updates = @updates_by_place(returns)
  for place, _ in updates {
    if not @accounts.has(place) { @accounts[place] = Account.new(place) }
  }

  changes = @changes_with_releases(time, updates, returns.totals) else {
    var proposed = assess(@accounts, time, updates)
    @weigh_against_totals(edit proposed, returns.totals)
    proposed
  }

  places = changes.map(change => change.place)
  held = places.filter(place => @is_held(place))
  var round = Round { time }
  for change in take changes {
    @accounts[change.place].apply(change)
    round.verdicts.increment(change.verdict)
    if change.issue is not none { @findings.push(change) }
  }

  for place in places {
    @ledger.record(place, Entry { votes: @accounts[place].to_publish(), as_of: time })
  }

  if returns.is_full { @roster = @names_in_use() }
  @roster.add_all(returns.roster)

  // The end of a hold brings figures back, even if none of them is new.
  has_changed = round.verdicts.any((verdict, _) => verdict is not :unchanged | :repeat)
    or held.any(place => not @accounts[place].to_publish().is_empty())
  if has_changed and @agreement is :agrees { @agreement = :unchecked }
  @check_totals(edit round, returns.totals)
  @rounds.push(round)
}

fn assess(
  accounts: Map<Place, Account>,
  time: Moment,
  updates: Map<Place, Update>,
) -> List<Change> {
  var changes = List<Change>()
  for place, update in updates { changes.append(accounts[place].assess(time, update)) }
  doubts.mark_swapped_methods(edit changes)
  changes
}

// A release for each hold that's waiting for totals, and then the updates' own changes. It's none
// unless these totals are exactly what would be published after all of those.
fn Canvass.changes_with_releases(
  self,
  time: Moment,
  updates: Map<Place, Update>,
  statements: [Votes],
) -> List<Change>? {
  if statements.is_empty() { return none }
  var releases = List<Change>()
  for place, account in @accounts {
    if account.holds.is_empty() { continue }
    for hold in account.awaiting_totals(updates.get(place) else Update { is_full: false }) {
      if @is_open(hold) { releases.push(hold.release(time)) }
    }
  }

  if releases.is_empty() { return none }

  // Try it all on copies of the accounts that it touches.
  var trial = Map<Place, Account>()
  for place in updates.keys() + releases.map(release => release.place) {
    trial[place] = @accounts[place]
  }

  for release in releases { trial[release.place].apply(release) }
  var changes = assess(trial, time, updates)
  for change in changes { trial[change.place].apply(change) }
  var sums = Votes {}
  for place, account in @accounts { sums.add((trial.get(place) else account).to_publish()) }
  if not statements.all(stated => stated.has_same_amounts(sums)) { return none }

  // A place that's still held is no part of those sums, so they confirm nothing that's resent
  // there.
  for edit change in changes {
    if not trial[change.place].is_held() { continue }
    change.issue = @accounts[change.place].earlier_refutation(change) else continue
    change.refute()
  }

  releases + changes
}

// Full returns start the roster again, but can't drop a name that has votes or is being held.
fn Canvass.names_in_use(self) -> Roster {
  var names = Roster {}
  for place, account in @accounts {
    accepted = account.accepted()
    if accepted.is_empty() and not account.is_held() { continue }
    names.precincts.add(place.precinct)
    names.methods.add(place.method)
    names.candidates.extend(accepted.figures.keys())
  }

  names
}

// Turns the changes that the county's totals rule out into contradictions.
fn Canvass.weigh_against_totals(self, edit changes: [Change], statements: [Votes]) {
  if not changes.any(each_change => each_change.is_proposal() or @is_held(each_change.place)) {
    return
  }

  // Totals that disagree with each other can't decide anything.
  excess = if statements is [stated, ..]
      and statements.all(other => other.has_same_amounts(stated)) {
    some(@sums_after(changes).minus(stated))
  } else {
    none
  }

  if excess is some(amounts) and amounts.is_zero() { return }

  // Sending the same figures again doesn't get them past a hold. Only totals that agree do.
  var resent = List<Int>()
  for index, edit each_change in changes {
    each_change.issue = @accounts[each_change.place].earlier_refutation(each_change) else continue
    resent.push(index)
  }

  if excess is some(amounts) { referee.refute(edit changes, amounts) }
  for index in resent { changes[index].refute() }
}

fn Canvass.sums_after(self, changes: [Change]) -> Votes {
  var sums = Votes {}
  for _, account in @accounts { sums.add(account.accepted()) }
  for each_change in changes {
    if each_change.is_proposal() {
      sums.add(@accounts[each_change.place].effect_of(each_change))
    }
  }

  sums
}

fn Canvass.check_totals(edit self, edit round: Round, statements: [Votes]) {
  if statements.is_empty() { return }
  found = totals.compare(round.time, @ledger, statements)
  round.verdicts.get_or_insert(:contradiction, 0) += found.size
  @mismatches.extend(found)
  if found.is_empty() { @agreed_at = round.time }
  @agreement = if found.is_empty() { :agrees } else { :differs(found) }
}

// Full returns that leave out a place which has reported give it an empty count.
fn Canvass.updates_by_place(self, returns: Returns) -> Map<Place, Update> {
  blank = Update { is_full: returns.is_full }
  var updates = Map<Place, Update>()
  for count in returns.counts {
    updates.get_or_insert(count.place, blank).counts.push_unique(count.votes)
  }

  for batch in returns.batches {
    edit batches = updates.get_or_insert(batch.place, blank).batches
    batches.get_or_insert(batch.id, []).push_unique(batch.votes)
  }

  if not returns.is_full { return updates }
  for place, _ in @accounts {
    if not updates.has(place) { updates[place] = Update { ..blank, counts: [Votes {}] } }
  }

  updates
}
