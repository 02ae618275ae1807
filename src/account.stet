// One place's history, which each snapshot is judged against. This file has what's on record, and
// each part has one job that's done with it.
part account/judging, account/entering, account/ruling_out, account/shares, account/decisions
part account/terms

import ./change { Change, Issue, Part, Verdict }
import ./doubts
import ./hold { Hold }
import ./ledger { Place }
import ./orders { Rejection }
import ./settling {
  allows, calls_for, heeds_record, is_conflict_if_any, lists_no_empty_batch, mentions,
}
import ./update { Update }
import ./votes { Votes }

pub type Account {
  pub readonly place: Place,
  pub readonly count: Votes = Votes {},          // the last one that was accepted
  pub readonly added: Map<Text, Votes> = Map(),  // the batches that came after that count, by id
  // the batches that are part of it, with no figures for one whose version is unknown
  pub readonly covered: Map<Text, Votes> = Map(),
  // those that came again while its withdrawal is held
  pub readonly sent_again: Map<Text, Votes> = Map(),
  // every batch that was ever sent, with the figures that it had when it last left the map, if any
  pub readonly history: Map<Text, Votes> = Map(),
  increases: List<Votes> = [],  // what each new count added
  counted_at: Moment? = none,   // when a count last came
  pub readonly holds: List<Hold> = [],
  pub readonly ruled_out: List<RuledOut> = [],  // these outlast their holds
  shares: Map<Text, Share>? = none,             // while a withdrawal of batches alone is held
}
  // No batch is both part of the count and added on top of it.
  claim every id, _ in @added { not @covered.has(id) }
  claim every hold in @holds {
    hold.change.place == @place and hold.change.issue is not none
  }
  claim every method { @place == old @place }

  // No withdrawal takes a batch out of the history, nor out of a count that still stands.
  claim every method {
    @keeps_history_of(old self)
      and every id, _ in old @covered { @covered.has(id) or @count.is_empty() }
  }

  // Whatever count the totals are holding back is on record as ruled out.
  claim every hold in @holds {
    if hold.change.is_ruled_out and hold.is_on_count() { @has_ruled_out(hold.change.sent) }
  }

pub fn Account.new(place: Place) -> Account { Account { place } }

// The last accepted count, with the batches since.
pub fn Account.accepted(self) -> Votes {
  claim every name: Text {
    result.amount(name) == @count.amount(name) + @in_batches(name)
  }

  claim every name: Text {
    result.figures.has(name)
      == (@count.figures.has(name) or any _, batch in @added { batch.figures.has(name) })
  }

  var total = copy @count
  for _, batch in @added { total.add(batch) }
  total
}

// Whether the hold has taken an accepted batch off the map.
fn Account.keeps_batch_off_map(self, hold: Hold) -> Bool {
  hold.change.part is :batch(id)
    and not @covered.has(id)
    and not hold.change.before.is_empty()
    and hold.change.issue != :batch_revised_late
    and hold.change.issue != :batch_cancelled_late
}

// The last accepted figures of those batches, by id. What comes next is still judged against them.
fn Account.held_batches(self) -> Map<Text, Votes> {
  var batches = Map<Text, Votes>()
  for hold in @holds {
    if hold.change.part is :batch(id) and @keeps_batch_off_map(hold) {
      batches[id] = hold.change.before
    }
  }

  batches
}

fn Account.held_batch(self, id: Str) -> Votes? {
  hold = try @holds.first_where(each => each.is_on_batch(id) and @keeps_batch_off_map(each))
  hold.change.before
}

fn Account.last_accepted(self) -> Votes {
  var total = @accepted()
  for _, batch in @held_batches() { total.add(batch) }
  total
}

// Where a batch stands when it's sent, with its last accepted figures.
type BatchState =
  | in_count(Votes)  // with no figures if there's no telling which version the count has
  | added(Votes)     // on top of the count
  | held(Votes)      // a hold has taken it off the map
  | new              // there's nothing to compare it with

fn BatchState.figures(self) -> Votes {
  match self {
    :in_count(figures) | :added(figures) | :held(figures) => figures
    :new => Votes {}
  }
}

// A count that comes with the batch includes it, even if it had been withdrawn.
fn Account.batch_state(self, id: Str, comes_with_count: Bool) -> BatchState {
  if @covered.get(id) is some(figures) { return :in_count(figures) }
  if @added.get(id) is some(figures) {
    return if comes_with_count { :in_count(figures) } else { :added(figures) }
  }

  if not comes_with_count { return :held(@held_batch(id) else return :new) }

  // Of a batch that's held, or was never accepted, that count may have any version.
  last = @history.get(id) else return :new
  if last.is_empty() or @holds.any(hold => hold.is_on_batch(id)) { :new } else { :in_count(last) }
}

// The figures that a sending of this part is compared with.
pub fn Account.last_accepted_for(self, part: Part) -> Votes {
  :batch(id) = part else return @last_accepted()
  @batch_state(id, comes_with_count: false).figures()
}

// Records that the batch was sent, so that the next count includes it, whatever became of it.
pub fn Account.note_batch(edit self, id: Text) {
  if not @history.has(id) { @history[id] = Votes {} }
}

pub fn Account.is_held(self) -> Bool { @holds.any(hold => hold.is_on_count()) }

fn Account.is_withdrawal_held(self) -> Bool {
  @holds.any(hold => hold.is_on_count() and hold.is_on_withdrawal())
}

// A held place has nothing to publish. Falling back on its last good count would let an older
// snapshot replace a newer one.
pub fn Account.to_publish(self) -> Votes {
  claim @is_shown_as(result)

  if @is_held() { Votes {} } else { @accepted() }
}
