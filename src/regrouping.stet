// Carries what's proved of each place's update back to the returns that it was drawn from. None of
// this is ever run.
import ./account { Account }
import ./books { Books }
import ./ledger { Place }
import ./orders { Overrides }
import ./rules { has_batch, has_count }
import ./settling {
  has_newest, has_nothing_older, has_on_record, is_all_repeats, is_settled, has_withdrawal,
  lists_no_empty_batch,
}
import ./snapshot { Batch, Cancellation, Count, Returns }
import ./update { Update }
import ./votes { Votes }

// The updates have all that the returns say, place by place. They have nothing else, but for the
// withdrawal that full returns give to a place that they leave out. Zeros that are ignored are
// left out.
pub spec fn regroups(updates: Map<Place, Update>, news: Returns) -> Bool {
  has_counts(updates, news.counts)
    and has_batches(updates, news.batches)
    and are_from(updates, news)
}

pub spec fn has_counts(updates: Map<Place, Update>, counts: [Count]) -> Bool {
  every count in counts {
    updates.get(count.place) is some(update) and update.counts.has(count.votes)
  }
}

pub spec fn has_batches(updates: Map<Place, Update>, batches: [Batch]) -> Bool {
  every batch in batches {
    updates.get(batch.place) is some(update) and update.batches.has(batch.id)
  }
}

pub spec fn are_from(updates: Map<Place, Update>, news: Returns) -> Bool {
  every place, update in updates { comes_from(update, news, place) }
}

pub spec fn comes_from(update: Update, news: Returns, place: Place) -> Bool {
  was_sent(update, news, place)
    or (news.is_full
      and update.is_full
      and update.batches.is_empty()
      and update.counts.size == 1
      and update.counts[0].is_withdrawal())
}

pub spec fn was_sent(update: Update, news: Returns, place: Place) -> Bool {
  update.is_full == news.is_full
    and are_distinct(update.counts)
    and (every sent in update.counts { has_count(news, place, sent) })
    and every id, versions in update.batches {
      not versions.is_empty()
        and are_distinct(versions)
        and (is_cancelled(versions, news, place, id)
          or every sent in versions { has_batch(news, place, id, sent) })
    }
}

pub spec fn is_cancelled(versions: [Votes], news: Returns, place: Place, id: Text) -> Bool {
  versions.size == 1
    and versions[0].is_withdrawal()
    and not news.is_full
    and rules.has_zeros(news, place, id)
    and every batch in news.batches { batch.place != place or batch.id != id }
}

// Zeros for a batch that was added are only left out where a count takes it in.
pub spec fn has_cancellations(
  updates: Map<Place, Update>,
  was: Books,
  all: [Cancellation],
) -> Bool {
  every zeros in all {
    if rules.was_added(was, zeros) {
      updates.get(zeros.place) is some(update)
        and (update.batches.has(zeros.id) or not update.counts.is_empty())
    }
  }
}

// Only what an editor keeps is kept, and a place that's left untouched has just its own news.
pub spec fn heeds_overrides(
  updates: Map<Place, Update>,
  news: Returns,
  overrides: Overrides,
) -> Bool {
  every place, update in updates {
    (every id in update.kept { overrides.keeps(place, id) })
      and not (overrides.untouched.has(place) and rules.says_nothing_at(news, place))
  }
}

pub spec fn are_distinct(versions: [Votes]) -> Bool {
  versions.size < 2 or versions[0] != versions[1]
}

pub proof fn reflects_returns(
  now: Books,
  time: Moment,
  updates: Map<Place, Update>,
  news: Returns,
  overrides: Overrides,
) {
  require regroups(updates, news), now.has_settled(time, updates)
  require heeds_overrides(updates, news, overrides)
  require every place, _ in now.accounts {
    if news.is_full and not overrides.untouched.has(place) { updates.has(place) }
  }

  claim rules.shows_newest_counts(now, time, news)
  claim rules.counts_newest_batches(now, news)
  claim rules.has_no_older_vote(now, news, overrides)
  claim rules.has_batches_on_record(now, news)

  prove every batch in news.batches {
    now.accounts[batch.place].knows(batch.id)
      and now.accounts[batch.place].history.has(batch.id)
      and if rules.counts_at(news, batch.place) { now.accounts[batch.place].covered.has(batch.id) }
  } by {
    prove has_on_record(now.accounts[batch.place], updates[batch.place])
    prove not has_withdrawal(updates[batch.place].batches[batch.id])
  }

  prove every count in news.counts { rules.shows_count(now, time, count) } by {
    count_is_shown(
      now.accounts[count.place],
      updates[count.place],
      count.votes,
      now.ledger.votes_at(count.place),
    )
  }

  prove every place, account in now.accounts {
    if news.is_full and not overrides.untouched.has(place) {
      rules.has_only(account, news, place, overrides)
    }
  } by {
    nothing_older_is_left(account, updates[place], news, place, overrides)
  }
}

pub proof fn takes_back_cancelled(
  was: Books,
  now: Books,
  time: Moment,
  updates: Map<Place, Update>,
  news: Returns,
) {
  require regroups(updates, news), now.has_settled(time, updates)
  require news.is_full or has_cancellations(updates, was, news.cancellations)
  claim rules.takes_back_cancelled(was, now, news)

  prove every place, update in updates { has_newest(now.accounts[place], update) }
}

proof fn count_is_shown(now: Account, update: Update, sent: Votes, shown: Votes) {
  require has_newest(now, update), update.counts.has(sent), now.is_shown_as(shown)
  claim every name: Text {
    shown.figure(name) == if now.is_held() { none } else { sent.figure(name) }
  }

  prove now.added.is_empty() and (now.is_held() or now.count == sent)
}

proof fn nothing_older_is_left(
  now: Account,
  update: Update,
  news: Returns,
  place: Place,
  overrides: Overrides,
) {
  require news.is_full, is_settled(now, update), comes_from(update, news, place)
  require every id in update.kept { overrides.keeps(place, id) }
  claim rules.has_only(now, news, place, overrides)
}

proof fn counts_are_regrouped(updates: Map<Place, Update>, news: Returns, place: Place) {
  require regroups(updates, news)
  claim if updates.get(place) is some(update) {
    update.is_full == news.is_full
      and if rules.counts_at(news, place) {
        not update.counts.is_empty() and not has_withdrawal(update.counts)
      } else {
        update.counts.is_empty() or (news.is_full and update.batches.is_empty())
      }
  } else {
    not rules.counts_at(news, place)
  }
}

pub proof fn follows_returns(was: Books, now: Books, updates: Map<Place, Update>, news: Returns) {
  require regroups(updates, news)
  require every place: Place {
    now.follows_at(place, was, updates)
      or (was.awaits_totals(place) and now.ledger.agrees_with(news.totals))
  }

  claim rules.releases_only_by_totals(was, now, news)

  prove every place: Place {
    if now.follows_at(place, was, updates) { rules.only_takes_in(was, now, news, place) }
  } by {
    follows_returns_at(was, now, updates, news, place)
  }
}

proof fn follows_returns_at(
  was: Books,
  now: Books,
  updates: Map<Place, Update>,
  news: Returns,
  place: Place,
) {
  require regroups(updates, news), now.follows_at(place, was, updates)
  claim rules.only_takes_in(was, now, news, place)

  counts_are_regrouped(updates, news, place)
  earlier = was.accounts.get(place) else return
  prove every name: Text { was.ledger.amount_at(place, name) == earlier.amount(name) }
  prove every name: Text {
    now.ledger.amount_at(place, name) == now.accounts[place].amount(name)
  }

  update = updates.get(place) else return
  prove comes_from(update, news, place) and lists_no_empty_batch(update)
  prove every id, versions in update.batches {
    has_batch(news, place, id, versions[0]) or rules.has_zeros(news, place, id)
  }

  prove rules.remembers_batches(earlier, now.accounts[place], news, place)
  prove rules.keeps_the_unmentioned(earlier, now.accounts[place], news, place)
  if not update.replaces_count()
      and (every batch in news.batches {
        if batch.place == place { rules.is_counted_already(earlier, news, batch) }
      })
      and (every zeros in news.cancellations {
        if zeros.place == place { earlier.covered.has(zeros.id) }
      }) {
    prove every id, versions in update.batches {
      if versions.size > 1 { has_batch(news, place, id, versions[1]) }
    }

    prove is_all_repeats(earlier, update)
  }
}

pub proof fn holds_follow_returns(
  was: Books,
  now: Books,
  updates: Map<Place, Update>,
  news: Returns,
  overrides: Overrides,
) {
  require regroups(updates, news)
  require if news.totals.is_empty() {
    books.holds_nothing_new(was.accounts, now.accounts, updates, overrides.accepted)
  }

  require if news.totals.is_empty() {
    books.keeps_ruled_out(was.accounts, now.accounts, overrides.accepted)
  }

  claim rules.holds_nothing_new(was, now, news, overrides)
  claim rules.remembers_ruled_out(was, now, news, overrides)

  prove every count in news.counts {
    update = updates[count.place]
    rules.is_in_conflict(news, count) == (update.counts.size > 1)
      and (update.counts.size > 1
        or was.has_ruled_out(count.place, update.counts[0])
          == was.has_ruled_out(count.place, count.votes))
  } by {
    spec update = updates[count.place]
    prove was_sent(update, news, count.place)
    prove has_count(news, count.place, update.counts[0])
    prove if update.counts.size > 1 { has_count(news, count.place, update.counts[1]) }
    prove if update.counts.size == 1 {
      every name: Text { update.counts[0].amount(name) == count.votes.amount(name) }
    }
  }
}
