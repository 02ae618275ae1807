// The rules of NOTES.md as they're proved: what the returns of one time do to a race's books. None
// of this is ever run. Books has a claim of its own that ties each account to the ledger.
import ./account { Account }
import ./books { Books }
import ./change { Item }
import ./ledger { Place }
import ./orders { Orders, Overrides }
import ./snapshot { Batch, Cancellation, Count, Returns }
import ./votes { Votes }

pub spec fn has_count(news: Returns, place: Place, votes: Votes) -> Bool {
  any count in news.counts { count.place == place and identical(count.votes, votes) }
}

pub spec fn has_batch(news: Returns, place: Place, id: Text, votes: Votes) -> Bool {
  any batch in news.batches {
    batch.place == place and batch.id == id and identical(batch.votes, votes)
  }
}

pub spec fn has_zeros(news: Returns, place: Place, id: Text) -> Bool {
  any zeros in news.cancellations { zeros.place == place and zeros.id == id }
}

// Rule 3. A place shows the very figures of its newest count, or none while it's held.
pub spec fn shows_newest_counts(now: Books, time: Moment, news: Returns) -> Bool {
  opaque
  every count in news.counts { shows_count(now, time, count) }
}

pub spec fn shows_count(now: Books, time: Moment, count: Count) -> Bool {
  now.ledger.entry(count.place) is some(entry) and entry.as_of == time and every name: Text {
    entry.votes.figure(name)
      == if now.is_held(count.place) { none } else { count.votes.figure(name) }
  }
}

// Rule 3. A batch that's counted has the figures of the newest returns that had it.
pub spec fn counts_newest_batches(now: Books, news: Returns) -> Bool {
  opaque
  every batch in news.batches {
    now.accounts.get(batch.place) is some(account)
      and if account.added.get(batch.id) is some(votes) {
        has_batch(news, batch.place, batch.id, votes)
      }
  }
}

pub spec fn was_added(was: Books, zeros: Cancellation) -> Bool {
  was.accounts.get(zeros.place) is some(account) and account.added.has(zeros.id)
}

// A batch that partial returns cancel adds no figure, unless they have votes for it too.
pub spec fn takes_back_cancelled(was: Books, now: Books, news: Returns) -> Bool {
  opaque
  every zeros in news.cancellations {
    if not news.is_full and was_added(was, zeros) {
      now.accounts.get(zeros.place) is some(account)
        and if account.added.get(zeros.id) is some(votes) {
          votes.is_empty() or has_batch(news, zeros.place, zeros.id, votes)
        }
    }
  }
}

// Rule 7. Each count and batch on the map is one that the full returns have for that place, or
// that an editor keeps there.
pub spec fn has_no_older_vote(now: Books, news: Returns, overrides: Overrides) -> Bool {
  opaque
  every place, account in now.accounts {
    if news.is_full and not overrides.untouched.has(place) {
      has_only(account, news, place, overrides)
    }
  }
}

pub spec fn has_only(account: Account, news: Returns, place: Place, overrides: Overrides) -> Bool {
  opaque
  if not account.is_held() {
    (account.count.is_empty()
        or any count in news.counts { count.place == place and account.count == count.votes })
      and every id, votes in account.added {
        has_batch(news, place, id, votes) or overrides.keeps(place, id)
      }
  }
}

pub spec fn counts_at(news: Returns, place: Place) -> Bool {
  any count in news.counts { count.place == place }
}

// Rule 4. A batch that was sent is on record. If a count came with it, it's part of that count.
pub spec fn has_batches_on_record(now: Books, news: Returns) -> Bool {
  opaque
  every batch in news.batches {
    now.accounts.get(batch.place) is some(account)
      and account.knows(batch.id)
      and account.history.has(batch.id)
      and if counts_at(news, batch.place) { account.covered.has(batch.id) }
  }
}

pub spec fn reflects(now: Books, time: Moment, news: Returns, overrides: Overrides) -> Bool {
  shows_newest_counts(now, time, news)
    and counts_newest_batches(now, news)
    and has_no_older_vote(now, news, overrides)
    and has_batches_on_record(now, news)
}

// Rule 4. A batch stays in the history for good, and part of the count through partial returns.
// A new count takes in them all, even those that were withdrawn.
pub spec fn remembers_batches(was: Account, now: Account, news: Returns, place: Place) -> Bool {
  now.keeps_history_of(was) and every id: Text {
    if counts_at(news, place) {
      if was.has_had(id) { now.covered.has(id) }
    } else if was.covered.has(id) and not news.is_full {
      now.covered.has(id)
    }
  }
}

// The batch is part of the count, or was added with these amounts and comes in only one version.
pub spec fn is_counted_already(was: Account, news: Returns, batch: Batch) -> Bool {
  was.covered.has(batch.id)
    or (was.has_added(batch.id, batch.votes) and every other in news.batches {
      if other.place == batch.place and other.id == batch.id { other.votes == batch.votes }
    })
}

// Rule 4. Sending those again doesn't change what's published for the place, and nor do zeros for a
// batch that's part of the count.
pub spec fn ignores_repeats(was: Books, now: Books, news: Returns, place: Place) -> Bool {
  account = was.accounts.get(place) else return true
  if not news.is_full
      and not counts_at(news, place)
      and (every batch in news.batches {
        if batch.place == place { is_counted_already(account, news, batch) }
      })
      and (every zeros in news.cancellations {
        if zeros.place == place { account.covered.has(zeros.id) }
      }) {
    every name: Text {
      now.ledger.amount_at(place, name) == was.ledger.amount_at(place, name)
    }
  }
}

// Partial returns change only what they mention. So a held count stays held, and a held batch out.
pub spec fn keeps_the_unmentioned(was: Account, now: Account, news: Returns, place: Place) -> Bool {
  if not news.is_full and not counts_at(news, place) {
    identical(now.count, was.count) and now.is_held() == was.is_held() and every id: Text {
      identical(now.added.get(id), was.added.get(id))
        or has_zeros(news, place, id)
        or any batch in news.batches { batch.place == place and batch.id == id }
    }
  }
}

pub spec fn only_takes_in(was: Books, now: Books, news: Returns, place: Place) -> Bool {
  opaque
  earlier = was.accounts.get(place) else return true
  now.accounts.get(place) is some(account)
    and remembers_batches(earlier, account, news, place)
    and ignores_repeats(was, now, news, place)
    and keeps_the_unmentioned(earlier, account, news, place)
}

// Rule 8. The one exception to those is a release. That needs a hold that totals made, and new
// totals that are exactly what's then published.
pub spec fn releases_only_by_totals(was: Books, now: Books, news: Returns) -> Bool {
  opaque
  every place: Place {
    only_takes_in(was, now, news, place)
      or (was.awaits_totals(place) and now.ledger.agrees_with(news.totals))
  }
}

pub spec fn accepts_count(overrides: Overrides, place: Place) -> Bool {
  overrides.accepted.has(Item { place, part: :count })
}

pub spec fn is_in_conflict(news: Returns, count: Count) -> Bool {
  any other in news.counts { other.place == count.place and other.votes != count.votes }
}

// Rule 8. Without totals, a count that was ruled out stays held unless an editor accepts it. Any
// other is published, unless it conflicts with one of the same time.
pub spec fn holds_nothing_new(was: Books, now: Books, news: Returns, overrides: Overrides) -> Bool {
  opaque
  every count in news.counts {
    if news.totals.is_empty() {
      now.is_held(count.place)
        == ((was.has_ruled_out(count.place, count.votes)
            and not accepts_count(overrides, count.place))
          or is_in_conflict(news, count))
    }
  }
}

// Rule 8. A count's figures stay ruled out until totals agree or an editor accepts, whatever else
// is sent in the meantime.
pub spec fn remembers_ruled_out(
  was: Books,
  now: Books,
  news: Returns,
  overrides: Overrides,
) -> Bool {
  opaque
  if news.totals.is_empty() {
    every place: Place {
      every sent: Votes {
        if not sent.is_withdrawal()
            and was.has_ruled_out(place, sent)
            and not accepts_count(overrides, place) {
          now.has_ruled_out(place, sent)
        }
      }
    }
  }
}

// All of the above. Without decisions, the overrides are empty.
pub spec fn are_kept(
  was: Books,
  now: Books,
  time: Moment,
  news: Returns,
  overrides: Overrides,
) -> Bool {
  reflects(now, time, news, overrides)
    and takes_back_cancelled(was, now, news)
    and releases_only_by_totals(was, now, news)
    and holds_nothing_new(was, now, news, overrides)
    and remembers_ruled_out(was, now, news, overrides)
}

pub spec fn says_nothing_at(news: Returns, place: Place) -> Bool {
  (every count in news.counts { count.place != place })
    and (every batch in news.batches { batch.place != place })
    and every zeros in news.cancellations { zeros.place != place }
}

// Rule 11. The place has the same figures as of the same time, unless totals release an older hold.
pub spec fn leaves_alone(was: Books, now: Books, news: Returns, place: Place) -> Bool {
  identical(now.ledger.entry(place), was.ledger.entry(place))
    or (was.awaits_totals(place) and now.ledger.agrees_with(news.totals))
}

// Whatever totals could release at this place has been sent again and rejected.
pub spec fn rejects_what_awaits(books: Books, orders: Orders, place: Place) -> Bool {
  account = books.accounts.get(place) else return true
  every hold in account.holds {
    if hold.awaits_totals() { orders.rejects(hold.change.item(), hold.change.sent) }
  }
}
