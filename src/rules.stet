// The rules of NOTES.md as they're proved: what the returns of one time do to a race's books. None
// of this is ever run. Books has a claim of its own that ties each account to the ledger.
import ./account { Account }
import ./books { Books }
import ./ledger { Place }
import ./snapshot { Count, Returns }
import ./votes { Votes }

pub spec fn has_count(news: Returns, place: Place, votes: Votes) -> Bool {
  any count in news.counts { count.place == place and identical(count.votes, votes) }
}

pub spec fn has_batch(news: Returns, place: Place, id: Text, votes: Votes) -> Bool {
  any batch in news.batches {
    batch.place == place and batch.id == id and identical(batch.votes, votes)
  }
}

// Rule 3. A place shows the very figures of its newest count, or none while it's held.
pub spec fn shows_newest_counts(now: Books, time: Moment, news: Returns) -> Bool {
  opaque
  every count in news.counts { shows_count(now, time, count) }
}

pub spec fn shows_count(now: Books, time: Moment, count: Count) -> Bool {
  now.ledger.entry(count.place) is some(entry) and entry.as_of == time and every name: Text {
    entry.votes.figure(name)
      == if now.is_held(count.place) { none } else { count.votes.figure(name) }
  }
}

// Rule 3. A batch that's counted has the figures of the newest returns that had it.
pub spec fn counts_newest_batches(now: Books, news: Returns) -> Bool {
  opaque
  every batch in news.batches {
    now.accounts.get(batch.place) is some(account)
      and if account.added.get(batch.id) is some(votes) {
        has_batch(news, batch.place, batch.id, votes)
      }
  }
}

// Rule 8. Each count and batch on the map is one that the full returns have for that place.
pub spec fn has_no_older_vote(now: Books, news: Returns) -> Bool {
  opaque
  every place, account in now.accounts {
    if news.is_full { has_only(account, news, place) }
  }
}

pub spec fn has_only(account: Account, news: Returns, place: Place) -> Bool {
  opaque
  if not account.is_held() {
    (account.count.is_empty()
        or any count in news.counts { count.place == place and account.count == count.votes })
      and every id, votes in account.added { has_batch(news, place, id, votes) }
  }
}

pub spec fn reflects(now: Books, time: Moment, news: Returns) -> Bool {
  shows_newest_counts(now, time, news)
    and counts_newest_batches(now, news)
    and has_no_older_vote(now, news)
}
