// What claims say of one account. None of this is ever run.
part of account

pub spec fn Account.is_new(self) -> Bool {
  @count.is_empty()
    and @added.is_empty()
    and @covered.is_empty()
    and @sent_again.is_empty()
    and @history.is_empty()
    and @holds.is_empty()
    and @ruled_out.is_empty()
}

pub spec fn Account.keeps_history_of(self, was: Account) -> Bool {
  every id, _ in was.history { @history.has(id) }
}

pub spec fn Account.has_had(self, id: Text) -> Bool {
  @history.has(id) or @covered.has(id) or @added.has(id)
}

pub spec fn Account.has_since_count(self, id: Text) -> Bool {
  @added.has(id) or @sent_again.has(id)
}

// The batch is counted, or held.
pub spec fn Account.knows(self, id: Text) -> Bool {
  @added.has(id) or @covered.has(id) or any hold in @holds { hold.is_on_batch(id) }
}

pub spec fn Account.awaits_totals(self) -> Bool {
  any hold in @holds { hold.change.is_ruled_out and not hold.is_rejected }
}

// The totals have ruled out a count with these amounts. A withdrawal is only ruled out while it's
// held.
pub spec fn Account.has_ruled_out(self, sent: Votes) -> Bool {
  opaque
  if sent.is_withdrawal() {
    any hold in @holds {
      hold.change.is_ruled_out and hold.is_on_count() and hold.is_on_withdrawal()
    }
  } else {
    any earlier in @ruled_out {
      earlier.part is :count
        and every name: Text { earlier.figures.amount(name) == sent.amount(name) }
    }
  }
}

pub spec fn Account.keeps_ruled_out(self, was: Account) -> Bool {
  opaque
  every sent: Votes {
    if not sent.is_withdrawal() and was.has_ruled_out(sent) { @has_ruled_out(sent) }
  }
}

// Each count that was ruled out still is, unless this change accepted those figures.
pub spec fn Account.keeps_ruled_out_except(self, was: Account, change: Change) -> Bool {
  opaque
  every earlier in was.ruled_out {
    earlier.part is not :count
      or (any kept in @ruled_out { identical(kept, earlier) })
      or (change.verdict is not :contradiction and earlier.is_on(change.part, change.sent))
  }
}

pub spec fn Account.in_batch(self, id: Text, name: Text) -> Int {
  if @added.get(id) is some(batch) { batch.amount(name) } else { 0 }
}

pub spec fn Account.in_batches(self, name: Text) -> Int {
  @added.values().sum(batch => batch.amount(name))
}

pub spec fn Account.has_added(self, id: Text, votes: Votes) -> Bool {
  @added.has(id) and every name: Text { @in_batch(id, name) == votes.amount(name) }
}

// What ought to be published for a candidate: the count, and one version of each batch since.
pub spec fn Account.amount(self, name: Text) -> Int {
  if @is_held() { return 0 }
  @count.amount(name) + @in_batches(name)
}

pub spec fn Account.has_figure(self, name: Text) -> Bool {
  not @is_held()
    and (@count.figures.has(name) or any _, batch in @added { batch.figures.has(name) })
}

pub spec fn Account.is_shown_as(self, votes: Votes) -> Bool {
  opaque
  every name: Text {
    votes.amount(name) == @amount(name) and votes.figures.has(name) == @has_figure(name)
  }
}

pub spec fn Account.is_after_batch(self, was: Account, id: Text, change: Change) -> Bool {
  @place == was.place
    and identical(@count, was.count)
    and @is_held() == was.is_held()
    and (every other: Text {
      other == id
        or (identical(@added.get(other), was.added.get(other))
          and @knows(other) == was.knows(other))
    })
    and (every other, _ in was.covered { @covered.has(other) })
    and (if @added.get(id) is some(batch) {
      identical(batch, change.sent)
        and not batch.is_empty()
        and (change.is_proposal() or was.added.has(id))
    } else if change.verdict is :repeat {
      not was.added.has(id) or change.sent.is_withdrawal()
    })
    and (change.sent.is_withdrawal() or (@knows(id) and @history.has(id)))
    and @keeps_history_of(was)
    and (if change.verdict is :unchanged and not was.added.has(id) {
      @covered.has(id) or change.sent.is_withdrawal()
    })
    and every name: Text {
      @in_batches(name) - @in_batch(id, name) == was.in_batches(name) - was.in_batch(id, name)
    }
}
