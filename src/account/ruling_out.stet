// Remembers the figures that totals ruled out, and finds the holds that later totals could release.
part of account

// Figures that the totals ruled out for a count or a batch.
pub data RuledOut { part: Part, figures: Votes }

// Adding or dropping a 0 doesn't make them other figures.
fn RuledOut.is_on(self, part: Part, sent: Votes) -> Bool {
  @part == part and @figures.has_same_amounts(sent) and not sent.is_withdrawal()
}

// The issue for which the county's totals have already ruled out these very figures.
pub fn Account.why_ruled_out(self, change: Change) -> Issue? {
  claim if result is not none { change.is_proposal() or change.part is :count }
  claim if change.part is :count and change.verdict is not :contradiction | :repeat {
    (result is not none) == @has_ruled_out(change.sent)
  }

  if not change.takes_figures() { return none }
  if not change.sent.is_withdrawal()
      and not @ruled_out.any(each => each.is_on(change.part, change.sent)) {
    return none
  }

  held = @holds.first_where(hold => {
    hold.change.is_ruled_out
      and hold.change.part == change.part
      and hold.change.sent.is_like(change.sent)
  })

  if held is some(hold) { return hold.change.issue }
  if change.sent.is_withdrawal() { none } else { :ruled_out_before }
}

// Figures that were ruled out only get onto the map by totals that agree or by an editor's accept,
// and are then no longer ruled out.
fn Account.update_ruled_out(edit self, change: Change) {
  proved require if change.part is :count and change.takes_figures() { not @is_held() }
  claim if change.is_ruled_out and change.part is :count and not change.sent.is_withdrawal() {
    @has_ruled_out(change.sent)
  }

  claim identical(self, Account { ..old self, ruled_out: @ruled_out })
  claim @keeps_ruled_out_except(old self, change)

  is_on_record = @ruled_out.any(each => each.is_on(change.part, change.sent))
  if change.is_ruled_out {
    if not is_on_record and not change.sent.is_withdrawal() {
      @ruled_out.push(RuledOut { part: change.part, figures: change.sent })
    }
  } else if is_on_record and change.takes_figures() {
    @ruled_out.retain(each => not each.is_on(change.part, change.sent))
  }
}

// The holds that totals could release, if they came with this update.
pub fn Account.awaiting_totals(self, update: Update) -> List<Hold> {
  // Only what the totals ruled out is released, and never over a newer count or a rejection.
  claim every hold in result {
    hold.change.is_ruled_out and not hold.is_rejected and update.counts.is_empty()
  }

  claim result.is_empty() or @awaits_totals()

  // A count that they ruled out is put up whenever it's still the newest, unless it's rejected.
  claim every hold in @holds {
    if hold.is_on_count() and not update.replaces_count() {
      (any other in result { identical(other, hold) }) or any other in @holds {
        other.is_on_count() and (other.is_rejected or not other.change.is_ruled_out)
      }
    }
  }

  // A place that has to stay held is no part of the sums, so totals can't confirm its batches.
  if @holds.any(hold => hold.is_on_count() and not hold.awaits_totals()) { return [] }
  if not update.counts.is_empty() { return [] }
  @holds.filter(hold => hold.awaits_totals() and not @is_overtaken(hold, update))
}

// Whether a newer snapshot has had its own say on that part.
fn Account.is_overtaken(self, hold: Hold, update: Update) -> Bool {
  :batch(id) = hold.change.part else return update.is_full
  if hold.is_on_withdrawal() { return update.batches.has(id) and not update.cancels(id) }
  update.batches.has(id) or (update.is_full and not update.kept.has(id)) or hold.is_taken_back
}
