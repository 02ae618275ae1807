// One place's history, which each snapshot is judged against.
import ./change { Change, Issue, Verdict }
import ./ledger { Place }
import ./votes { Votes }

// All that the snapshots of one time say about one place. More than one count is a conflict.
pub data Update { counts: List<Votes> = [] }

pub type Account {
  place: Place,
  count: Votes = Votes {},                // the last one that was accepted
  pub readonly holds: List<Change> = [],  // the contradictions that nothing has settled yet
}

pub fn Account.new(place: Place) -> Account { Account { place } }

pub fn Account.is_held(self) -> Bool { not @holds.is_empty() }

// A held place has nothing to publish. Falling back on its last good count would let an older
// snapshot replace a newer one.
pub fn Account.to_publish(self) -> Votes {
  if @is_held() { Votes {} } else { @count }
}

pub fn Account.assess(self, time: Moment, update: Update) -> List<Change> {
  update.counts.map(sent => {
    (verdict, issue) = if update.counts.size > 1 {
      (Verdict.contradiction, some(Issue.conflict))
    } else {
      judge_count(@count, sent)
    }

    Change { time, place: @place, before: @count, sent, verdict, issue }
  })
}

fn judge_count(before: Votes, sent: Votes) -> (Verdict, Issue?) {
  if sent == before { return (:unchanged, none) }
  if sent.is_empty() { return (:correction, :withdrawn) }
  if sent.fell_from(before) { (:correction, :fell) } else { (:new_count, none) }
}

pub fn Account.apply(edit self, change: Change) {
  @holds.retain(hold => hold.time == change.time)
  if change.verdict.is_accepted { @count = change.sent } else { @holds.push(change) }
}
