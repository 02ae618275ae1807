// Gives a verdict on each count and batch in an update, before the totals have their say. None of
// this changes the account.
part of account

pub fn Account.assess(self, time: Moment, update: Update) -> List<Change> {
  proved require lists_no_empty_batch(update)
  claim every change in result {
    change.place == @place and allows(update, change) and heeds_record(self, update, change)
  }

  claim every change in result { is_conflict_if_any(update, change) }
  claim every part: Part {
    if calls_for(self, update, part) { mentions(result, @place, part) }
  }

  if update.is_full_without_count() {
    return @withdrawals(time, update) + @listed_in(update).assess_sent(time, update)
  }

  @assess_sent(time, update)
}

// Where a full snapshot has batches but no count, those batches are all there is.
fn Account.withdrawals(self, time: Moment, update: Update) -> List<Change> {
  proved require update.is_full_without_count()
  claim every change in result { change.place == @place and allows(update, change) }
  claim every change in result { is_conflict_if_any(update, change) }
  claim mentions(result, @place, :count)
  claim every id: Text {
    if @has_since_count(id) and not update.spares(id) { mentions(result, @place, :batch(id)) }
  }

  (verdict, issue) = @judge_count(@count, Votes.withdrawal(), update)
  withdrawal = Change {
    time,
    place: @place,
    part: :count,
    before: @count,
    sent: Votes.withdrawal(),
    verdict,
    issue,
  }

  var changes: List<Change> = [withdrawal]
  var standing = @since_count()
  for hold in @holds {
    // A withdrawal that's held needn't be proposed again.
    if hold.change.part is :batch(id)
        and @keeps_batch_off_map(hold)
        and not hold.is_on_withdrawal() {
      standing[id] = hold.change.before
    }
  }

  for id, before in standing {
    if update.spares(id) { continue }
    changes.push(Change {
      ..withdrawal,
      part: :batch(id),
      before,
      verdict: :correction,
      issue: :batch_withdrawn,
    })
  }

  changes
}

// The batches that would be left if the count were withdrawn.
fn Account.since_count(self) -> Map<Text, Votes> {
  claim every id: Text { result.has(id) == @has_since_count(id) }

  var batches = copy @added
  for id, batch in @sent_again { batches[id] = batch }
  batches
}

// What's left of the account after those withdrawals.
fn Account.listed_in(self, update: Update) -> Account {
  added = @since_count().filter((id, _) => update.spares(id))
  Account { place: @place, added, holds: @holds.filter(hold => @keeps_batch_off_map(hold)) }
}

fn Account.assess_sent(self, time: Moment, update: Update) -> List<Change> {
  proved require lists_no_empty_batch(update)
  claim every change in result {
    change.place == @place and allows(update, change) and heeds_record(self, update, change)
  }

  claim every change in result { is_conflict_if_any(update, change) }
  claim if not update.counts.is_empty() { mentions(result, @place, :count) }
  claim every id, _ in update.batches { mentions(result, @place, :batch(id)) }

  var changes = List<Change>()
  for sent in update.counts {
    before = @last_accepted()
    (verdict, issue) = @judge_count(before, sent, update)
    changes.push(Change { time, place: @place, part: :count, before, sent, verdict, issue })
  }

  for id, versions in update.batches {
    before = @batch_state(id, comes_with_count: not update.counts.is_empty()).figures()

    // A count may cover several versions, and the one that's remembered mustn't depend on the
    // files' order.
    for sent in versions.sorted_by(version => version.describe()) {
      (verdict, issue) = @judge_batch(id, sent, update)
      changes.push(Change { time, place: @place, part: :batch(id), before, sent, verdict, issue })
    }
  }

  changes
}

fn Account.judge_count(self, before: Votes, sent: Votes, update: Update) -> (Verdict, Issue?) {
  claim (result.0 is :contradiction) == (update.counts.size > 1) and result.0 is not :repeat
  claim result.0 is :unchanged | :new_count or result.1 is not none

  // No figure falls unremarked.
  claim every name: Text {
    if before.figures.has(name) and sent.amount(name) < before.amount(name) {
      result.0 is :correction | :contradiction and result.1 is not none
    }
  }

  if update.counts.size > 1 { return (:contradiction, :conflict) }
  if sent == before { return (:unchanged, none) }
  if sent.is_withdrawal() { return (:correction, :withdrawn) }
  if not sent.fell_from(before) {
    return (:new_count, if @was_added(sent.minus(before), update) { :same_increase } else { none })
  }

  match doubts.swap_behind_fall(before, sent) {
    some((first, second)) => (:correction, :swapped_candidates(first, second))
    none => (:correction, :fell)
  }
}

fn Account.judge_batch(self, id: Str, sent: Votes, update: Update) -> (Verdict, Issue?) {
  // An id that has been counted is never taken for new votes.
  claim if @added.has(id) or @covered.has(id) { result.0 is not :new_count }
  claim if not update.counts.is_empty() { result.0 is not :new_count | :correction }
  claim result.0 is :unchanged | :new_count or result.1 is not none

  comes_with_count = not update.counts.is_empty()
  state = @batch_state(id, comes_with_count)
  if not comes_with_count {
    is_in_conflict = update.batches[id].size > 1
    if is_in_conflict and state is not :in_count(_) { return (:contradiction, :conflict) }
    if sent.is_withdrawal() { return @judge_zeros(id, state) }
  }

  // A full snapshot has to list every batch again.
  as_before: (Verdict, Issue?) = if update.is_full {
    (:unchanged, none)
  } else {
    (:repeat, :batch_resent)
  }

  match state {
    :in_count(earlier) if earlier.is_empty() or earlier.has_same_amounts(sent) => as_before
    :in_count(_) => (:contradiction, :batch_revised_late)
    :added(earlier) if earlier.has_same_amounts(sent) => as_before
    :held(earlier) if earlier.has_same_amounts(sent) => (:new_count, none)
    :added(_) | :held(_) => (:correction, :batch_revised)
    :new if comes_with_count => (:unchanged, none)
    :new if @was_added(sent, update) or has_twin(update, id, sent) => (:new_count, :same_increase)
    :new => (:new_count, none)
  }
}

fn Account.judge_zeros(self, id: Str, state: BatchState) -> (Verdict, Issue?) {
  match state {
    :in_count(_) => (:contradiction, :batch_cancelled_late)
    :added(_) => (:correction, :batch_cancelled)
    :held(_) if @heeds_zeros(id) => (:correction, :batch_cancelled)

    // It was never accepted, or a release at this time has withdrawn it.
    :held(_) | :new => (:unchanged, none)
  }
}

// Zeros are ignored for a batch that's unknown, or that has been taken back and is in no count.
pub fn Account.heeds_zeros(self, id: Str) -> Bool {
  @covered.has(id)
    or @added.has(id)
    or @holds.any(
      hold => hold.is_on_batch(id) and not hold.is_on_withdrawal() and not hold.is_taken_back
    )
}

fn Account.was_added(self, increase: Votes, update: Update) -> Bool {
  @increases.any(earlier => doubts.is_same_increase(increase, earlier))
    or @covered.any((_, earlier) => doubts.is_same_increase(increase, earlier))
    or @added.any(
      (id, earlier) => doubts.is_same_increase(increase, earlier) and not update.cancels(id)
    )
}

// Whether another batch with this one's time, and an id that sorts first, has the same votes.
fn has_twin(update: Update, id: Str, sent: Votes) -> Bool {
  update.batches.any((other, versions) => {
    other < id and versions.any(version => doubts.is_same_increase(sent, version))
  })
}

// What a proposed change would add to the accepted figures.
pub fn Account.effect_of(self, change: Change, update: Update) -> Votes {
  var effect = change.sent.minus(change.before)
  effect.add(match change.part {
    // These stay when the count is withdrawn by itself.
    :count if update.counts.is_empty() => votes.sum(@sent_again.values())

    // `before` has the batches that are held, which the accepted figures don't.
    :count => votes.sum(@held_batches().values())
    :batch(id) => @held_batch(id) else Votes {}
  })

  effect
}
