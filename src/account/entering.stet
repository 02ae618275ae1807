// Enters a change in the account, once its verdict is final.
part of account

pub fn Account.apply_count(edit self, change: Change, update: Update) {
  proved require change.place == @place and change.has_reason() and change.part is :count
  claim @is_held() == (change.verdict is :contradiction)
  claim @keeps_ruled_out_except(old self, change)
  claim if update.counts.is_empty() {
    (@is_held() or @count.is_empty()) and every id: Text {
      if @has_since_count(id) { (old self).has_since_count(id) }
    }
  } else {
    @added.is_empty() and (@is_held() or @count == change.sent)
  }

  claim if not update.counts.is_empty() and not change.sent.is_withdrawal() {
    every id: Text {
      if (old self).has_had(id) { @covered.has(id) }
    }
  }

  if update.counts.is_empty() {
    @withdraw_count(change, update.kept)
  } else {
    @replace_count(change)
  }

  @update_ruled_out(change)
  if change.verdict is :contradiction { @holds.push(Hold { change }) }
}

fn Account.replace_count(edit self, change: Change) {
  if change.verdict is :new_count { @increases.push(change.sent.minus(change.before)) }
  is_held_withdrawal = change.verdict is :contradiction and change.sent.is_withdrawal()
  @shares = if is_held_withdrawal { @shares_if_withdrawn(change.time) } else { none }
  @count = if change.verdict is :contradiction { change.before } else { change.sent }

  // Even a held count covers the batches, since whichever count ends the hold includes them.
  cover_batches(edit @covered, replace(edit @added, Map()), @holds)
  if not change.sent.is_withdrawal() { cover_withdrawn(edit @covered, @history) }
  @sent_again.clear()
  @counted_at = change.time

  // Only the other versions in a conflict stay held.
  @holds.retain(hold => hold.change.time == change.time and change.verdict is :contradiction)
  if change.verdict != :contradiction and change.sent.is_withdrawal() { @forget_count() }
}

fn cover_batches(edit covered: Map<Text, Votes>, take added: Map<Text, Votes>, holds: [Hold]) {
  claim every id: Text {
    if (old covered).has(id) or (old added).has(id) { covered.has(id) }
  }

  for id, batch in take added { covered[id] = batch }

  // There's no telling which version of a held batch the count has.
  for hold in holds {
    if hold.change.part is :batch(id) and not covered.has(id) { covered[id] = Votes {} }
  }
}

// A count includes the batches that were withdrawn too.
fn cover_withdrawn(edit covered: Map<Text, Votes>, history: Map<Text, Votes>) {
  claim every id: Text {
    covered.has(id) == ((old covered).has(id) or history.has(id))
  }

  for id, last in history {
    if not covered.has(id) { covered[id] = last }
  }
}

// The holds on the batches that an editor keeps outlast it.
fn Account.withdraw_count(edit self, change: Change, kept: Set<Text>) {
  @holds.retain(hold => not hold.is_on_count())
  take_back(edit @holds, hold => not (hold.change.part is :batch(id) and kept.has(id)))
  if change.verdict != :contradiction { @forget_count() }
}

// An empty count includes nothing, so whatever it included may be sent again before the next one.
fn Account.forget_count(edit self) {
  @count = Votes {}
  @shares = none
  for id, batch in replace(edit @covered, Map()) {
    if not batch.is_empty() { @history[id] = batch }
  }

  @increases.clear()
  for id, batch in replace(edit @sent_again, Map()) { @added[id] = batch }
}

pub fn Account.apply_batch(edit self, id: Text, change: Change) {
  proved require change.place == @place and change.has_reason() and change.part == :batch(id)
  claim @is_after_batch(old self, id, change)
  claim @keeps_ruled_out_except(old self, change)

  @note_batch(id)
  if change.takes_off_map() and @added.get(id) is some(batch) { @history[id] = batch }

  if change.verdict is :unchanged and change.sent.is_withdrawal() {
    take_back(edit @holds, hold => hold.change.part == change.part and not hold.is_on_withdrawal())
  } else {
    @holds.retain(hold => hold.change.part != change.part or hold.change.time == change.time)
  }

  if @covered.has(id) {
    if @counted_at == change.time { @covered[id] = change.sent }  // This count has this version.
    if @is_withdrawal_held() { record_batch(edit @sent_again, id, change) }
  } else if change.verdict is :unchanged | :repeat
      and not @added.has(id)
      and not change.sent.is_withdrawal() {
    @covered[id] = change.sent  // The count that came with it includes it.
  } else {
    record_batch(edit @added, id, change)
  }

  @update_ruled_out(change)
  if change.verdict is :contradiction { @holds.push(Hold { change }) }
}

// Even a repeat replaces the older version, which may have a 0 where it has no figure.
fn record_batch(edit batches: Map<Text, Votes>, id: Str, change: Change) {
  if change.takes_off_map() { batches.swap_remove(id) } else { batches[id] = change.sent }
}

// A batch that the totals ruled out stays on the list to check, but is never released.
fn take_back(edit holds: List<Hold>, is_gone: fn(Hold) -> Bool) {
  holds.retain(hold => hold.change.is_ruled_out or not is_gone(hold))
  for edit hold in holds {
    if is_gone(hold) { hold.is_taken_back = true }
  }
}

// Accepts what was held. The batches that came after a held count stay.
pub fn Account.release(edit self, change: Change) {
  proved require change.place == @place and change.has_reason()

  if change.part is :batch(id) { return @apply_batch(id, change) }
  if not change.sent.fell_from(change.before) { @increases.push(change.sent.minus(change.before)) }
  @holds.retain(hold => not hold.is_on_count())
  @update_ruled_out(change)
  if change.sent.is_withdrawal() { @forget_count() } else { @count = change.sent }
}
