// The words that the claims about accounts are written in. None of this is ever run.
import ./account { Account }
import ./books { Books }
import ./change { Change, Part }
import ./ledger { Place }
import ./rules { has_batch, has_count }
import ./update { Update }
import ./votes { Votes }

// What has to be true of an account once it has taken in an update.

// A count that was sent stands alone, unless it's held. No batch that was sent has older figures.
pub spec fn has_newest(now: Account, update: Update) -> Bool {
  opaque
  has_sent_count(now, update) and every id, versions in update.batches {
    if now.added.get(id) is some(batch) { is_among(batch, versions) }
  }
}

pub spec fn has_sent_count(now: Account, update: Update) -> Bool {
  every sent in update.counts {
    now.added.is_empty() and (now.is_held() or now.count == sent)
  }
}

// After a full snapshot, every part of what's published is from that snapshot.
pub spec fn has_nothing_older(now: Account, update: Update) -> Bool {
  opaque
  now.is_held()
    or ((now.count.is_empty() or not update.counts.is_empty())
      and every id, _ in now.added { update.batches.has(id) or update.kept.has(id) })
}

// Each batch that was sent is on record. One that came with a count is part of it.
pub spec fn has_on_record(now: Account, update: Update) -> Bool {
  opaque
  every id, versions in update.batches {
    if not has_withdrawal(update.counts) and not has_withdrawal(versions) {
      is_on_record(now, update, id)
    }
  }
}

pub spec fn is_on_record(now: Account, update: Update, id: Text) -> Bool {
  now.history.has(id) and if update.counts.is_empty() { now.knows(id) } else { now.covered.has(id) }
}

pub spec fn has_withdrawal(versions: [Votes]) -> Bool {
  any sent in versions { sent.is_withdrawal() }
}

pub spec fn is_settled(now: Account, update: Update) -> Bool {
  has_newest(now, update)
    and has_on_record(now, update)
    and if update.is_full { has_nothing_older(now, update) }
}

// How it has to stand against what it was.

pub spec fn follows(was: Account, now: Account, update: Update) -> Bool {
  opaque
  remembers(was, now, update)
    and (if not update.replaces_count() { keeps_the_rest(was, now, update) })
    and if is_all_repeats(was, update) {
      every name: Text { now.amount(name) == was.amount(name) }
    }
}

// Until a count is withdrawn it keeps its batches, and a new count takes in all that were ever
// sent.
pub spec fn remembers(was: Account, now: Account, update: Update) -> Bool {
  now.keeps_history_of(was) and every id: Text {
    if update.counts.is_empty() {
      if was.covered.has(id) and not update.is_full { now.covered.has(id) }
    } else if was.has_had(id) and not has_withdrawal(update.counts) {
      now.covered.has(id)
    }
  }
}

pub spec fn keeps_the_rest(was: Account, now: Account, update: Update) -> Bool {
  identical(now.count, was.count) and now.is_held() == was.is_held() and every id: Text {
    update.batches.has(id) or identical(now.added.get(id), was.added.get(id))
  }
}

pub spec fn is_all_repeats(was: Account, update: Update) -> Bool {
  not update.replaces_count() and every id, versions in update.batches {
    was.covered.has(id)
      or (versions.size == 1 and not versions[0].is_withdrawal() and was.has_added(id, versions[0]))
  }
}

// What has to be true of the changes that take it there, whatever the totals make of them.

pub spec fn is_among(votes: Votes, versions: [Votes]) -> Bool {
  any version in versions { identical(version, votes) }
}

pub spec fn lists_no_empty_batch(update: Update) -> Bool {
  every _, versions in update.batches { not versions.is_empty() }
}

// The change has the update's own figures, or withdraws what a full snapshot leaves out.
pub spec fn allows(update: Update, change: Change) -> Bool {
  change.has_reason() and match change.part {
    :count if update.counts.is_empty() => update.is_full
    :count => is_among(change.sent, update.counts)
      and (update.counts.size == 1 or change.verdict is :contradiction)
    :batch(id) => (update.counts.is_empty() or not change.is_proposal())
      and if update.batches.get(id) is some(versions) {
        is_among(change.sent, versions)
      } else {
        update.is_full and change.sent.is_withdrawal()
      }
  }
}

// A batch that's on record isn't taken for a new one, nor a new one for an old one.
pub spec fn heeds_record(was: Account, update: Update, change: Change) -> Bool {
  :batch(id) = change.part else return true
  if was.added.has(id) and is_all_repeats(was, update) { return change.verdict is :repeat }
  update.counts.is_empty() or was.has_had(id) or change.verdict is :unchanged
}

// Before the totals have their say, only a conflict makes a count a contradiction.
pub spec fn is_conflict_if_any(update: Update, change: Change) -> Bool {
  if change.part is :count {
    (change.verdict is :contradiction) == (update.counts.size > 1) and change.verdict is not :repeat
  }
}

// The update has a say on this part.
pub spec fn calls_for(was: Account, update: Update, part: Part) -> Bool {
  match part {
    :count => update.replaces_count()
    :batch(id) => update.batches.has(id)
      or (update.is_full
        and update.counts.is_empty()
        and was.has_since_count(id)
        and not update.kept.has(id))
  }
}

pub spec fn mentions(changes: [Change], place: Place, part: Part) -> Bool {
  any change in changes { change.place == place and change.part == part }
}

// There's a change for all that the updates say, and for nothing else.
pub spec fn answer(
  changes: [Change],
  accounts: Map<Place, Account>,
  updates: Map<Place, Update>,
) -> Bool {
  opaque
  (every change in changes {
    accounts.get(change.place) is some(was)
      and updates.get(change.place) is some(update)
      and allows(update, change)
      and heeds_record(was, update, change)
  })
    and every place, update in updates {
      accounts.get(place) is some(was) and every part: Part {
        if calls_for(was, update, part) { mentions(changes, place, part) }
      }
    }
}

// A change may be doubted or held back, but its figures are never touched.
pub spec fn only_verdict_differs(change: Change, earlier: Change) -> Bool {
  change.place == earlier.place
    and change.part == earlier.part
    and change.time == earlier.time
    and identical(change.sent, earlier.sent)
    and identical(change.before, earlier.before)
    and (change.issue is not none or identical(change, earlier))
    and (change.verdict == earlier.verdict
      or (change.verdict is :correction and earlier.is_proposal())
      or (change.verdict is :contradiction and (earlier.is_proposal() or earlier.part is :count)))
}

pub spec fn only_verdicts_differ(changes: [Change], earlier: [Change]) -> Bool {
  changes.size == earlier.size
    and every at in 0..changes.size { only_verdict_differs(changes[at], earlier[at]) }
}

pub proof fn new_verdicts_still_answer(
  changes: [Change],
  earlier: [Change],
  accounts: Map<Place, Account>,
  updates: Map<Place, Update>,
) {
  require only_verdicts_differ(changes, earlier), answer(earlier, accounts, updates)
  claim answer(changes, accounts, updates)
}

// Each count that had been ruled out at this place is held again.
pub spec fn all_heed_ruled_out(changes: [Change], place: Place, was: Account) -> Bool {
  every change in changes {
    if change.place == place { heeds_ruled_out(was, change) }
  }
}

pub spec fn keeps_ruled_out_if_heeded(
  changes: [Change],
  before: Map<Place, Account>,
  after: Map<Place, Account>,
) -> Bool {
  every place, was in before {
    if all_heed_ruled_out(changes, place, was) {
      after.get(place) is some(now) and now.keeps_ruled_out(was)
    }
  }
}

pub spec fn heeds_ruled_out(was: Account, change: Change) -> Bool {
  if change.part is :count and was.has_ruled_out(change.sent) { change.verdict is :contradiction }
}

pub proof fn still_keeps_ruled_out(was: Account, before: Account, after: Account, change: Change) {
  require after.keeps_ruled_out_except(before, change)
  claim if before.keeps_ruled_out(was) and heeds_ruled_out(was, change) {
    after.keeps_ruled_out(was)
  }
}

// How far an account has got, partway through the changes.

pub spec fn has_taken_count(was: Account, now: Account, update: Update) -> Bool {
  now.place == was.place
    and update.replaces_count()
    and has_sent_count(now, update)
    and remembers(was, now, update)
    and if update.counts.is_empty() {
      (now.is_held() or now.count.is_empty()) and every id: Text {
        if now.has_since_count(id) { was.has_since_count(id) }
      }
    }
}

pub spec fn has_taken_batches(
  was: Account,
  now: Account,
  update: Update,
  place: Place,
  done: [Change],
) -> Bool {
  opaque
  now.place == was.place
    and identical(now.count, was.count)
    and now.is_held() == was.is_held()
    and (if not update.counts.is_empty() { now.added.is_empty() })
    and (every id, _ in was.covered { now.covered.has(id) })
    and now.keeps_history_of(was)
    and (if is_all_repeats(was, update) { has_same_batches(was, now) })
    and every id: Text {
      if mentions(done, place, :batch(id)) {
        has_taken_batch(now, update, id)
      } else {
        identical(now.added.get(id), was.added.get(id))
      }
    }
}

pub spec fn has_same_batches(was: Account, now: Account) -> Bool {
  (every name: Text { now.in_batches(name) == was.in_batches(name) }) and every id: Text {
    every name: Text { now.in_batch(id, name) == was.in_batch(id, name) }
  }
}

pub spec fn has_taken_batch(now: Account, update: Update, id: Text) -> Bool {
  versions = update.batches.get(id) else return not now.added.has(id)
  (if now.added.get(id) is some(batch) { is_among(batch, versions) })
    and if not has_withdrawal(update.counts) and not has_withdrawal(versions) {
      is_on_record(now, update, id)
    }
}

// Whether the account is held goes by the verdict on one of its counts.
pub spec fn is_held_by(now: Account, place: Place, changes: [Change]) -> Bool {
  any change in changes {
    change.place == place
      and change.part is :count
      and now.is_held() == (change.verdict is :contradiction)
  }
}

// Where the counts leave an account.
pub spec fn is_counted(was: Account, counted: Account, update: Update) -> Bool {
  if update.replaces_count() {
    has_taken_count(was, counted, update)
  } else {
    identical(counted, was)
  }
}

pub proof fn takes_batch(
  was: Account,
  counted: Account,
  before: Account,
  after: Account,
  update: Update,
  changes: [Change],
  at: Size,
  id: Text,
) {
  require at < changes.size, changes[at].part == :batch(id)
  require allows(update, changes[at]), heeds_record(was, update, changes[at])
  require is_counted(was, counted, update), after.is_after_batch(before, id, changes[at])
  require has_taken_batches(counted, before, update, changes[at].place, changes[..at])
  claim has_taken_batches(counted, after, update, changes[at].place, changes[..at + 1])

  spec change = changes[at]
  prove every part: Part {
    mentions(changes[..at + 1], change.place, part)
      == (mentions(changes[..at], change.place, part) or part == change.part)
  }

  prove has_taken_batch(after, update, id)
  prove every other: Text {
    if other != id and has_taken_batch(before, update, other) {
      has_taken_batch(after, update, other)
    }
  }

  prove if is_all_repeats(counted, update) { has_same_batches(counted, after) }
}

pub proof fn skips_change(
  counted: Account,
  now: Account,
  update: Update,
  place: Place,
  changes: [Change],
  at: Size,
) {
  require at < changes.size, changes[at].place != place or changes[at].part is :count
  require has_taken_batches(counted, now, update, place, changes[..at])
  claim has_taken_batches(counted, now, update, place, changes[..at + 1])
}

pub proof fn settles(
  was: Account,
  counted: Account,
  now: Account,
  update: Update,
  place: Place,
  changes: [Change],
) {
  require every part: Part {
    if calls_for(was, update, part) { mentions(changes, place, part) }
  }

  require every change in changes {
    if change.place == place { allows(update, change) }
  }

  require is_counted(was, counted, update), has_taken_batches(counted, now, update, place, changes)
  claim now.place == was.place and is_settled(now, update) and follows(was, now, update)

  prove every id, _ in update.batches { calls_for(was, update, :batch(id)) }
}
