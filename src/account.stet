// One place's history, which each snapshot is judged against.
part account/terms
part account/judging
part account/entering

import ./change { Change, Issue, Part, Verdict }
import ./doubts
import ./hold { Hold }
import ./ledger { Place }
import ./orders { Rejection }
import ./settling {
  allows, calls_for, heeds_record, is_conflict_if_any, lists_no_empty_batch, mentions,
}
import ./votes { Votes }

// All that the snapshots of one time say about one place. More than one version of the count, or of
// a batch, is a conflict. A batch that's cancelled has one version, which is a withdrawal.
pub data Update {
  is_full: Bool,
  counts: List<Votes> = [],
  batches: Map<Text, List<Votes>> = Map(),
  kept: Set<Text> = Set(),  // the batches that an editor keeps as they are, though they're left out
}

// Whether a full snapshot without a count would let this batch stay.
pub fn Update.spares(self, id: Text) -> Bool { @batches.has(id) or @kept.has(id) }

// Its batches are then all there is. The count is withdrawn by itself, and so is each other batch.
pub fn Update.is_full_without_count(self) -> Bool { @is_full and @counts.is_empty() }

// With another count, or by withdrawing it.
pub fn Update.replaces_count(self) -> Bool { @is_full or not @counts.is_empty() }

fn Update.cancels(self, id: Str) -> Bool {
  @batches.get(id) is some([only]) and only.is_withdrawal()
}

// Figures that the totals ruled out for a count or a batch.
pub data Ruling { part: Part, figures: Votes }

// Adding or dropping a 0 doesn't make them other figures.
fn Ruling.is_on(self, part: Part, sent: Votes) -> Bool {
  @part == part and @figures.has_same_amounts(sent) and not sent.is_withdrawal()
}

// One batch's share in a held withdrawal of batches alone.
data Share {
  time: Moment,
  before: Votes,
  issue: Issue = :batch_withdrawn,
  is_rejected: Bool = false,
}

pub type Account {
  pub readonly place: Place,
  pub readonly count: Votes = Votes {},          // the last one that was accepted
  pub readonly added: Map<Text, Votes> = Map(),  // the batches that came after that count, by id
  // the batches that are part of it, with no figures for one whose version is unknown
  pub readonly covered: Map<Text, Votes> = Map(),
  // those that came again while its withdrawal is held
  pub readonly sent_again: Map<Text, Votes> = Map(),
  // every batch that was ever sent, with the figures that it had when it last left the map, if any
  pub readonly history: Map<Text, Votes> = Map(),
  increases: List<Votes> = [],  // what each new count added
  counted_at: Moment? = none,   // when a count last came
  pub readonly holds: List<Hold> = [],
  pub readonly rulings: List<Ruling> = [],  // these outlast their holds
  shares: Map<Text, Share>? = none,         // while a withdrawal of batches alone is held
}
  // No batch is both part of the count and added on top of it.
  claim every id, _ in @added { not @covered.has(id) }
  claim every hold in @holds {
    hold.change.place == @place and hold.change.issue is not none
  }
  claim every method { @place == old @place }

  // No withdrawal takes a batch out of the history, nor out of a count that still stands.
  claim every method {
    @keeps_history_of(old self)
      and every id, _ in old @covered { @covered.has(id) or @count.is_empty() }
  }

  // Whatever count the totals are holding back is on record as ruled out.
  claim every hold in @holds {
    if hold.change.is_refuted and hold.is_on_count() { @has_ruled_out(hold.change.sent) }
  }

pub fn Account.new(place: Place) -> Account { Account { place } }

// The last accepted count, with the batches since.
pub fn Account.accepted(self) -> Votes {
  claim every name: Text {
    result.amount(name) == @count.amount(name) + @in_batches(name)
  }

  claim every name: Text {
    result.figures.has(name)
      == (@count.figures.has(name) or any _, batch in @added { batch.figures.has(name) })
  }

  var total = copy @count
  for _, batch in @added { total.add(batch) }
  total
}

// Whether the hold has taken an accepted batch off the map.
fn Account.keeps_batch_off_map(self, hold: Hold) -> Bool {
  hold.change.part is :batch(id)
    and not @covered.has(id)
    and not hold.change.before.is_empty()
    and hold.change.issue != :batch_revised_late
    and hold.change.issue != :batch_cancelled_late
}

// The last accepted figures of those batches, by id. What comes next is still judged against them.
fn Account.held_batches(self) -> Map<Text, Votes> {
  var batches = Map<Text, Votes>()
  for hold in @holds {
    if hold.change.part is :batch(id) and @keeps_batch_off_map(hold) {
      batches[id] = hold.change.before
    }
  }

  batches
}

fn Account.held_batch(self, id: Str) -> Votes? {
  (try @holds.first_where(
    hold => hold.is_on_batch(id) and @keeps_batch_off_map(hold)
  )).change.before
}

fn Account.last_accepted(self) -> Votes {
  var total = @accepted()
  for _, batch in @held_batches() { total.add(batch) }
  total
}

// Where a batch stands when it's sent, with its last accepted figures.
type BatchState =
  | in_count(Votes)  // with no figures if there's no telling which version the count has
  | added(Votes)     // on top of the count
  | held(Votes)      // a hold has taken it off the map
  | new              // there's nothing to compare it with

fn BatchState.figures(self) -> Votes {
  match self {
    :in_count(figures) | :added(figures) | :held(figures) => figures
    :new => Votes {}
  }
}

// A count that comes with the batch includes it, even if it had been withdrawn.
fn Account.batch_state(self, id: Str, comes_with_count: Bool) -> BatchState {
  if @covered.get(id) is some(figures) { return :in_count(figures) }
  if @added.get(id) is some(figures) {
    return if comes_with_count { :in_count(figures) } else { :added(figures) }
  }

  if not comes_with_count { return :held(@held_batch(id) else return :new) }

  // Of a batch that's held, or was never accepted, that count may have any version.
  last = @history.get(id) else return :new
  if last.is_empty() or @holds.any(hold => hold.is_on_batch(id)) { :new } else { :in_count(last) }
}

// The figures that a sending of this part is compared with.
pub fn Account.last_accepted_for(self, part: Part) -> Votes {
  :batch(id) = part else return @last_accepted()
  @batch_state(id, comes_with_count: false).figures()
}

// Whether a full snapshot that spares just these batches would find nothing to withdraw.
pub fn Account.has_nothing_but(self, ids: Set<Text>) -> Bool {
  @count.is_empty()
    and @added.all((id, _) => ids.has(id))
    and @holds.all(hold => hold.change.part is :batch(id) and (ids.has(id) or hold.is_taken_back))
}

// Records that the batch was sent, so that the next count includes it, whatever became of it.
pub fn Account.note_batch(edit self, id: Text) {
  if not @history.has(id) { @history[id] = Votes {} }
}

// Totals never release a hold on what an editor has rejected since.
pub fn Account.note_rejections(edit self, part: Part, rejections: [Rejection]) {
  claim identical(self, Account { ..old self, holds: @holds, shares: @shares })
  claim @is_held() == (old self).is_held()
  claim every hold in @holds {
    if hold.awaits_totals() {
      (any earlier in old @holds { identical(earlier, hold) })
        and not (hold.change.part == part
          and any each in rejections { each.sent == hold.change.sent })
    }
  }

  for edit hold in @holds {
    if hold.change.part == part and rejections.any(each => hold.change.sent.is_like(each.sent)) {
      hold.is_rejected = true
    }
  }

  :batch(id) = part else return
  edit shares = @shares else return
  if rejections.any(each => each.sent.is_withdrawal()) and edit shares.get(id) is some(share) {
    share.is_rejected = true
  }
}

// Ends any hold on a batch's withdrawal, or its share in one, and returns its last figures.
pub fn Account.accept_withdrawal(edit self, id: Text) -> Votes? {
  claim identical(self, Account { ..old self, shares: @shares, holds: @holds })
  claim @is_held() == (old self).is_held()
  claim if @awaits_totals() { (old self).awaits_totals() }

  if edit @shares is some(shares) and shares.swap_remove(id) is some(share) { return share.before }
  before = copy (try @holds.first_where(hold => {
    hold.is_on_batch(id) and hold.is_on_withdrawal() and @keeps_batch_off_map(hold)
  })).change.before

  @holds.retain(hold => not hold.is_on_batch(id))
  before
}

// Has a batch that's part of the count stay if the count is now withdrawn.
pub fn Account.keep_batch(edit self, id: Text) {
  if @shares is not none { return }  // There was no count.
  if @covered.get(id) is some(batch) and not batch.is_empty() and not @sent_again.has(id) {
    @sent_again[id] = batch
  }
}

pub fn Account.is_held(self) -> Bool { @holds.any(hold => hold.is_on_count()) }

fn Account.is_withdrawal_held(self) -> Bool {
  @holds.any(hold => hold.is_on_count() and hold.is_on_withdrawal())
}

// A held place has nothing to publish. Falling back on its last good count would let an older
// snapshot replace a newer one.
pub fn Account.to_publish(self) -> Votes {
  claim @is_shown_as(result)

  if @is_held() { Votes {} } else { @accepted() }
}

// How to enter a change that an editor accepts, or none if no decision can publish it.
pub fn Account.verdict_if_accepted(self, change: Change, update: Update) -> Verdict? {
  :batch(id) = change.part else {
    if update.counts.size > 1 { return none }
    return if change.sent.fell_from(change.before) { :correction } else { :new_count }
  }

  is_in_earlier_count = @covered.has(id) and not update.is_full_without_count()
  if is_in_earlier_count { return none }
  if update.batches.get(id) is some(versions) and versions.size > 1 { return none }

  // The count that comes with it has its votes.
  if not update.counts.is_empty() {
    return if change.verdict is :contradiction { :unchanged } else { none }
  }

  if change.verdict is :contradiction { :correction } else { change.verdict }
}

// The issue for which the county's totals have already ruled out these very figures.
pub fn Account.earlier_refutation(self, change: Change) -> Issue? {
  claim if result is not none { change.is_proposal() or change.part is :count }
  claim if change.part is :count and change.verdict is not :contradiction | :repeat {
    (result is not none) == @has_ruled_out(change.sent)
  }

  if not change.takes_figures() { return none }
  if not change.sent.is_withdrawal()
      and not @rulings.any(each => each.is_on(change.part, change.sent)) {
    return none
  }

  held = @holds.first_where(hold => {
    hold.change.is_refuted
      and hold.change.part == change.part
      and hold.change.sent.is_like(change.sent)
  })

  if held is some(hold) { return hold.change.issue }
  if change.sent.is_withdrawal() { none } else { :ruled_out_before }
}

// Figures that were ruled out are only ever accepted with totals that agree, so that lifts the
// ruling.
fn Account.update_rulings(edit self, change: Change) {
  proved require if change.part is :count and change.takes_figures() { not @is_held() }
  claim if change.is_refuted and change.part is :count and not change.sent.is_withdrawal() {
    @has_ruled_out(change.sent)
  }

  claim identical(self, Account { ..old self, rulings: @rulings })
  claim @keeps_rulings_but(old self, change)

  is_on_record = @rulings.any(each => each.is_on(change.part, change.sent))
  if change.is_refuted {
    if not is_on_record and not change.sent.is_withdrawal() {
      @rulings.push(Ruling { part: change.part, figures: change.sent })
    }
  } else if is_on_record and change.takes_figures() {
    @rulings.retain(each => not each.is_on(change.part, change.sent))
  }
}

// The holds that totals could release, if they came with this update.
pub fn Account.awaiting_totals(self, update: Update) -> List<Hold> {
  // Only what the totals ruled out is released, and never over a newer count or a rejection.
  claim every hold in result {
    hold.change.is_refuted and not hold.is_rejected and update.counts.is_empty()
  }

  claim result.is_empty() or @awaits_totals()

  // A count that they ruled out is put up whenever it's still the newest, unless it's rejected.
  claim every hold in @holds {
    if hold.is_on_count() and not update.replaces_count() {
      (any other in result { identical(other, hold) }) or any other in @holds {
        other.is_on_count() and (other.is_rejected or not other.change.is_refuted)
      }
    }
  }

  // A place that has to stay held is no part of the sums, so totals can't confirm its batches.
  if @holds.any(hold => hold.is_on_count() and not hold.awaits_totals()) { return [] }

  if not update.counts.is_empty() { return [] }
  @holds.filter(hold => hold.awaits_totals() and not @is_overtaken(hold, update))
}

// Whether a newer snapshot has had its own say on that part.
fn Account.is_overtaken(self, hold: Hold, update: Update) -> Bool {
  :batch(id) = hold.change.part else return update.is_full
  if hold.is_on_withdrawal() { return update.batches.has(id) and not update.cancels(id) }
  update.batches.has(id) or (update.is_full and not update.kept.has(id)) or hold.is_taken_back
}

// It's none if the place has had a count since its last withdrawal, even a held one.
fn Account.shares_if_withdrawn(self, time: Moment) -> Map<Text, Share>? {
  if @shares is none and not @count.is_empty() { return none }
  var shares = @shares else Map<Text, Share>()
  for id, before in @back_from_shares() { shares[id] = Share { time, before } }
  for id, before in @added { shares[id] = Share { time, before } }
  for hold in @holds {
    if hold.change.part is :batch(id) and @keeps_batch_off_map(hold) {
      // A withdrawal that's already held goes on as it was.
      shares[id] = if hold.is_on_withdrawal() and hold.change.issue is some(issue) {
        Share {
          time: hold.change.time,
          before: hold.change.before,
          issue,
          is_rejected: hold.is_rejected,
        }
      } else {
        Share { time, before: hold.change.before }
      }
    }
  }

  shares
}

// The batches with a share that have been sent again, with their last accepted figures.
fn Account.back_from_shares(self) -> Map<Text, Votes> {
  shares = @shares else return Map()
  @sent_again.filter(
    (id, batch) => shares.get(id) is some(share) and share.before.has_same_amounts(batch)
  )
}

// Turns a held withdrawal of batches alone into a hold on each, for a full snapshot without a count
// to be judged against.
pub fn Account.hold_by_batch(edit self) {
  claim (old self).is_held() or identical(self, old self)
  claim @keeps_rulings_of(old self)
  claim if @awaits_totals() { (old self).awaits_totals() }

  shares = copy @shares else return
  whole = copy @holds.first_where(hold => hold.is_on_count()) else return
  @sent_again = @back_from_shares()
  @forget_count()
  @holds.retain(hold => not hold.is_on_count())
  for id, share in shares {
    if @added.has(id) { continue }
    change = Change {
      ..whole.change,
      time: share.time,
      part: :batch(id),
      before: share.before,
      issue: share.issue,
    }

    @holds.push(Hold { change, is_rejected: whole.is_rejected or share.is_rejected })
  }
}
