// A full snapshot that has nothing for a place withdraws it as one count, even if it had only
// batches. While that's held, each batch has a share in the hold, so that it can come back alone.
part of account

// One batch's share in a held withdrawal of batches alone.
data Share {
  time: Moment,
  before: Votes,
  issue: Issue = :batch_withdrawn,
  is_rejected: Bool = false,
}

// It's none if the place has had a count since its last withdrawal, even a held one.
fn Account.shares_if_withdrawn(self, time: Moment) -> Map<Text, Share>? {
  if @shares is none and not @count.is_empty() { return none }
  var shares = @shares else Map<Text, Share>()
  for id, before in @back_from_shares() { shares[id] = Share { time, before } }
  for id, before in @added { shares[id] = Share { time, before } }
  for hold in @holds {
    if hold.change.part is :batch(id) and @keeps_batch_off_map(hold) {
      // A withdrawal that's already held goes on as it was.
      shares[id] = if hold.is_on_withdrawal() and hold.change.issue is some(issue) {
        Share {
          time: hold.change.time,
          before: hold.change.before,
          issue,
          is_rejected: hold.is_rejected,
        }
      } else {
        Share { time, before: hold.change.before }
      }
    }
  }

  shares
}

// The batches with a share that have been sent again, with their last accepted figures.
fn Account.back_from_shares(self) -> Map<Text, Votes> {
  shares = @shares else return Map()
  @sent_again.filter(
    (id, batch) => shares.get(id) is some(share) and share.before.has_same_amounts(batch)
  )
}

// Turns a held withdrawal of batches alone into a hold on each, for a full snapshot without a count
// to be judged against.
pub fn Account.hold_by_batch(edit self) {
  claim (old self).is_held() or identical(self, old self)
  claim @keeps_ruled_out(old self)
  claim if @awaits_totals() { (old self).awaits_totals() }

  shares = copy @shares else return
  whole = copy @holds.first_where(hold => hold.is_on_count()) else return
  @sent_again = @back_from_shares()
  @forget_count()
  @holds.retain(hold => not hold.is_on_count())
  for id, share in shares {
    if @added.has(id) { continue }
    change = Change {
      ..whole.change,
      time: share.time,
      part: :batch(id),
      before: share.before,
      issue: share.issue,
    }

    @holds.push(Hold { change, is_rejected: whole.is_rejected or share.is_rejected })
  }
}
