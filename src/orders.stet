// What the decisions that stand say about the returns of one time.
import ./change { Item }
import ./ledger { Place }
import ./rules
import ./snapshot { Batch, Count, Returns }
import ./votes { Votes }

pub data Rejection { sent: Votes, by: Text }

// `ends_conflict` says that it would have been held for the versions that are now rejected.
pub data Acceptance { by: Text, ends_conflict: Bool, is_of_withdrawal: Bool }

pub data Orders {
  rejected: Map<Item, List<Rejection>> = Map(),
  accepted: Map<Item, Acceptance> = Map(),
}

// Where the books have to depart from their usual rules.
pub data Overrides {
  untouched: Set<Place> = Set(),            // full returns withdraw nothing from these places
  kept: Map<Place, Set<Text>> = Map(),      // nor these batches from theirs
  accepted: Map<Item, Acceptance> = Map(),  // these aren't held, whatever the totals say
}

pub spec fn Overrides.keeps(self, place: Place, id: Text) -> Bool {
  @kept.get(place) is some(ids) and ids.has(id)
}

// A sending is only rejected once, by the last editor to do so.
pub fn Orders.reject(edit self, item: Item, sent: Votes, by: Text) {
  edit rejections = @rejected.get_or_insert(item, [])
  rejections.retain(each => each.sent != sent)
  rejections.push(Rejection { sent, by })
}

pub fn Orders.accept(edit self, item: Item, sent: Votes, acceptance: Acceptance) {
  @accepted[item] = acceptance
  edit rejections = @rejected.get(item) else return
  rejections.retain(each => each.sent != sent)
  if rejections.is_empty() { _ = @rejected.swap_remove(item) }
}

pub fn Orders.rejects(self, item: Item, sent: Votes) -> Bool {
  @rejected.get(item) is some(rejections) and rejections.any(each => each.sent == sent)
}

// The place's count is rejected in every version that was sent, or its withdrawal is.
pub spec fn Orders.bars(self, news: Returns, place: Place) -> Bool {
  @bars_among(news.counts, place)
}

spec fn Orders.bars_among(self, counts: [Count], place: Place) -> Bool {
  item = Item { place, part: :count }
  @rejected.has(item) and every count in counts {
    if count.place == place { @rejects(item, count.votes) }
  }
}

pub fn Orders.barred_places(self, news: Returns) -> Set<Place> {
  claim every place: Place { result.has(place) == @bars(news, place) }

  var barred = Set<Place>()
  for item, _ in @rejected {
    invariant every place: Place {
      barred.has(place)
        == (@rejected.has(Item { place, part: :count })
          and not _rest.has(Item { place, part: :count }))
    }

    if item.part is :count { barred.add(item.place) }
  }

  for at, count in news.counts {
    invariant every place: Place { barred.has(place) == @bars_among(news.counts[..at], place) }

    if not @rejects(Item { place: count.place, part: :count }, count.votes) {
      _ = barred.swap_remove(count.place)
    }
  }

  barred
}

spec fn Orders.lets_in_count(self, count: Count) -> Bool {
  not @rejects(Item { place: count.place, part: :count }, count.votes)
}

spec fn Orders.lets_in_batch(self, news: Returns, batch: Batch) -> Bool {
  not @bars(news, batch.place)
    and not @rejects(Item { place: batch.place, part: :batch(batch.id) }, batch.votes)
}

// The returns without what's rejected, and without the batches that come with a rejected count.
pub fn Orders.screen(self, news: Returns) -> Returns {
  claim every place: Place {
    if @bars(news, place) { rules.says_nothing_at(result, place) }
  }

  claim identical(result.totals, news.totals) and result.is_full == news.is_full

  // Rule 6. No figure is made up, and no other is lost.
  claim every count in result.counts { news.counts.has(count) and @lets_in_count(count) }
  claim every batch in result.batches { news.batches.has(batch) and @lets_in_batch(news, batch) }
  claim every count in news.counts {
    if @lets_in_count(count) { result.counts.has(count) }
  }

  claim every batch in news.batches {
    if @lets_in_batch(news, batch) { result.batches.has(batch) }
  }

  barred = @barred_places(news)
  Returns {
    ..news,
    counts: news.counts.filter(count => {
      not @rejects(Item { place: count.place, part: :count }, count.votes)
    }),
    batches: news.batches.filter(batch => {
      not barred.has(batch.place)
        and not @rejects(Item { place: batch.place, part: :batch(batch.id) }, batch.votes)
    }),
    cancellations: news.cancellations.filter(zeros => {
      not barred.has(zeros.place)
        and not @rejected.has(Item { place: zeros.place, part: :batch(zeros.id) })
    }),
  }
}
