// Follows one race through the night, and decides which of its counts are accepted.
import ./account { Account, Update }
import ./change { Change, Verdict }
import ./doubts
import ./ledger { Entry, Ledger, Place }
import ./snapshot { Returns, Roster }
import ./totals { Mismatch }
import ./votes { Votes }

// How many changes of each kind the snapshots of one time brought.
pub data Round { time: Moment, verdicts: Map<Verdict, Int> = Map() }

// How the published counts stand against the county's stated totals.
pub type Agreement =
  | unchecked  // no totals were stated since the counts last changed
  | agrees
  | differs(List<Mismatch>)  // this lasts until newer totals agree

pub type Canvass {
  pub readonly ledger: Ledger = Ledger.new(),
  pub readonly roster: Roster = Roster {},
  pub readonly rounds: List<Round> = [],
  pub readonly findings: List<Change> = [],      // every change that had an issue, oldest first
  pub readonly mismatches: List<Mismatch> = [],  // oldest first
  pub readonly agreement: Agreement = :unchecked,
  agreed_at: Moment? = none,  // the last time that the totals agreed
  accounts: Map<Place, Account> = Map(),
}

pub fn Canvass.new() -> Canvass { Canvass {} }

pub fn Canvass.is_held(self, place: Place) -> Bool {
  @accounts.get(place) is some(account) and account.is_held()
}

// The contradictions that nothing has replaced yet.
pub fn Canvass.holds(self) -> List<Change> {
  @accounts.map((_, account) => account.holds).flatten()
}

// A batch that was left out is no longer urgent once the county's totals agree without it.
pub fn Canvass.is_open(self, hold: Change) -> Bool {
  hold.part is :count or not (@agreed_at is some(time) and time >= hold.time)
}

// `returns` has all that the snapshots of this time say about the race.
pub fn Canvass.apply(edit self, time: Moment, returns: Returns) {
  updates = @updates_by_place(returns)
  var changes = List<Change>()
  for place, update in updates {
    changes.append(@accounts.get_or_insert_by(place, () => Account.new(place)).assess(time, update))
  }

  doubts.mark_swapped_methods(edit changes)
  var round = Round { time }
  for change in take changes {
    @accounts[change.place].apply(change)
    round.verdicts.increment(change.verdict)
    if change.issue is not none { @findings.push(change) }
  }

  for place, _ in updates {
    @ledger.record(place, Entry { votes: @accounts[place].to_publish(), as_of: time })
  }

  if returns.is_full {
    // A place that these returns give only a batch may still have votes for other candidates.
    @roster = Roster { candidates: Set.of(@ledger.county_total().candidates()) }
  }

  @roster.add_all(returns.roster)
  @check_totals(edit round, returns.totals)
  @rounds.push(round)
}

fn Canvass.check_totals(edit self, edit round: Round, statements: [Votes]) {
  if statements.is_empty() {
    has_changed = round.verdicts.any((verdict, _) => verdict is not :unchanged | :repeat)
    if has_changed and @agreement is :agrees { @agreement = :unchecked }
    return
  }

  found = totals.compare(round.time, @ledger, statements)
  round.verdicts.get_or_insert(:contradiction, 0) += found.size
  @mismatches.extend(found)
  if found.is_empty() { @agreed_at = round.time }
  @agreement = if found.is_empty() { :agrees } else { :differs(found) }
}

// Full returns that leave out a place which has reported give it an empty count.
fn Canvass.updates_by_place(self, returns: Returns) -> Map<Place, Update> {
  var updates = Map<Place, Update>()
  for count in returns.counts {
    updates.get_or_insert(count.place, Update {}).counts.push_unique(count.votes)
  }

  for batch in returns.batches {
    edit batches = updates.get_or_insert(batch.place, Update {}).batches
    batches.get_or_insert(batch.id, []).push_unique(batch.votes)
  }

  if not returns.is_full { return updates }
  for place, _ in @accounts {
    if not updates.has(place) { updates[place] = Update { counts: [Votes {}] } }
  }

  updates
}
