// What an editor's decisions need of an account.
part of account

// How to enter a change that an editor accepts, or none if no decision can publish it.
pub fn Account.verdict_if_accepted(self, change: Change, update: Update) -> Verdict? {
  :batch(id) = change.part else {
    if update.counts.size > 1 { return none }
    return if change.sent.fell_from(change.before) { :correction } else { :new_count }
  }

  is_in_earlier_count = @covered.has(id) and not update.is_full_without_count()
  if is_in_earlier_count { return none }
  if update.batches.get(id) is some(versions) and versions.size > 1 { return none }

  // The count that comes with it has its votes.
  if not update.counts.is_empty() {
    return if change.verdict is :contradiction { :unchanged } else { none }
  }

  if change.verdict is :contradiction { :correction } else { change.verdict }
}

// Ends any hold on a batch's withdrawal, or its share in one, and returns its last figures.
pub fn Account.accept_withdrawal(edit self, id: Text) -> Votes? {
  claim identical(self, Account { ..old self, shares: @shares, holds: @holds })
  claim @is_held() == (old self).is_held()
  claim if @awaits_totals() { (old self).awaits_totals() }

  if edit @shares is some(shares) and shares.swap_remove(id) is some(share) { return share.before }
  before = copy (try @holds.first_where(hold => {
    hold.is_on_batch(id) and hold.is_on_withdrawal() and @keeps_batch_off_map(hold)
  })).change.before

  @holds.retain(hold => not hold.is_on_batch(id))
  before
}

// Totals never release a hold on what an editor has rejected since.
pub fn Account.note_rejections(edit self, part: Part, rejections: [Rejection]) {
  claim identical(self, Account { ..old self, holds: @holds, shares: @shares })
  claim @is_held() == (old self).is_held()
  claim every hold in @holds {
    if hold.awaits_totals() {
      (any earlier in old @holds { identical(earlier, hold) })
        and not (hold.change.part == part
          and any each in rejections { each.sent == hold.change.sent })
    }
  }

  for edit hold in @holds {
    if hold.change.part == part and rejections.any(each => hold.change.sent.is_like(each.sent)) {
      hold.is_rejected = true
    }
  }

  :batch(id) = part else return
  edit shares = @shares else return
  if rejections.any(each => each.sent.is_withdrawal()) and edit shares.get(id) is some(share) {
    share.is_rejected = true
  }
}

// Has a batch that's part of the count stay if the count is now withdrawn.
pub fn Account.keep_batch(edit self, id: Text) {
  if @shares is not none { return }  // There was no count.
  if @covered.get(id) is some(batch) and not batch.is_empty() and not @sent_again.has(id) {
    @sent_again[id] = batch
  }
}

// Whether a full snapshot that spares just these batches would find nothing to withdraw.
pub fn Account.has_nothing_but(self, ids: Set<Text>) -> Bool {
  @count.is_empty()
    and @added.all((id, _) => ids.has(id))
    and @holds.all(hold => hold.change.part is :batch(id) and (ids.has(id) or hold.is_taken_back))
}
