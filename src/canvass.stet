// Follows one race through the night: its books, its names, and what an editor is told of it.
import ./account { Account }
import ./books { Books }
import ./change { Change, Issue, Item, Verdict }
import ./dismissals { Dismissals }
import ./hold { Hold }
import ./ledger { Ledger, Place }
import ./orders { Orders, Overrides }
import ./rules
import ./regrouping { has_batches, has_cancellations, has_counts, regroups, was_sent }
import ./snapshot { Returns, Roster }
import ./totals { Mismatch }
import ./update { Update, group_by_place }
import ./votes { Votes }

// How many changes of each kind the snapshots of one time brought.
pub data Round { time: Moment, verdicts: Map<Verdict, Int> = Map() }

// How the published counts stand against the county's stated totals.
pub type Agreement =
  | unchecked  // no totals were stated since the counts last changed
  | agrees
  | differs(List<Mismatch>)  // this lasts until newer totals agree

pub type Canvass {
  pub readonly books: Books = Books.new(),
  pub readonly roster: Roster = Roster {},
  pub readonly rounds: List<Round> = [],
  pub readonly findings: List<Change> = [],          // every change that had an issue, oldest first
  pub readonly mismatches: List<Mismatch> = [],      // oldest first
  pub readonly discards: List<(Moment, Text)> = [],  // and who made each
  pub readonly agreement: Agreement = :unchecked,
  pub dismissed: Dismissals = Dismissals {},
  agreed_at: Moment? = none,  // the last time that the totals agreed
}
  // No vote is in the county's figures without a row for its precinct, method and candidate.
  claim every place: Place { @roster.has_rows_for(place, @books.ledger.votes_at(place)) }

pub fn Canvass.new() -> Canvass { Canvass {} }

pub fn Canvass.holds(self) -> List<Hold> {
  @books.accounts.map((_, account) => account.holds).flatten()
}

pub fn Canvass.is_open(self, hold: Hold) -> Bool { hold.is_open(@agreed_at) }

// Takes in all that the snapshots of this time say about the race, with no decisions.
pub fn Canvass.apply(edit self, time: Moment, news: Returns) {
  proved require @books.is_before(time)
  claim @books.as_of == time and rules.are_kept(old @books, @books, time, news, Overrides {})

  round = @settle(time, news, Overrides {})
  @rounds.push(round)
}

// Settles the books, and returns the round so far.
fn Canvass.settle(edit self, time: Moment, news: Returns, overrides: Overrides) -> Round {
  proved require @books.is_before(time)
  claim @books.as_of == time and rules.are_kept(old @books, @books, time, news, overrides)
  claim every place in overrides.untouched {
    if rules.says_nothing_at(news, place) { rules.leaves_alone(old @books, @books, news, place) }
  }

  updates = @updates_by_place(news, overrides)
  held = updates.keys()
    .filter(place => @books.has_hold(place))
    .map(place => (place, @books.ledger.votes_at(place)))
  var round = Round { time }
  changes = @books.settle(time, updates, news.totals, overrides.accepted, @agreed_at)
  proof regrouping.reflects_returns(@books, time, updates, news, overrides)
  proof regrouping.takes_back_cancelled(old @books, @books, time, updates, news)
  proof regrouping.follows_returns(old @books, @books, updates, news)
  proof regrouping.holds_follow_returns(old @books, @books, updates, news, overrides)
  log(edit round, edit @findings, changes)
  update_roster(edit @roster, @books, news, updates)

  // The end of a hold brings figures back, even if none of them is new.
  has_changed = round.verdicts.any((verdict, _) => verdict is not :unchanged | :repeat)
    or held.any(((place, was)) => @books.ledger.votes_at(place) != was)
  if has_changed and @agreement is :agrees { @agreement = :unchecked }
  @check_totals(edit round, news.totals)
  round
}

// Counts each change in its round, and keeps those that have an issue.
fn log(edit round: Round, edit findings: List<Change>, take changes: List<Change>) {
  for change in take changes {
    // However the books entered it, what an editor accepts is one correction.
    verdict = if change.issue is some(:accepted(_)) { Verdict.correction } else { change.verdict }
    round.verdicts.increment(verdict)
    if change.issue is not none { findings.push(Change { ..change, verdict }) }
  }
}

// Like `apply`, for returns that an editor's decisions have a say on.
pub fn Canvass.apply_as_ordered(edit self, time: Moment, news: Returns, orders: Orders) {
  require @books.is_before(time)

  // Rule 11. A rejected count doesn't reach the map, even in full returns.
  claim every place: Place {
    if orders.bars(news, place) { rules.leaves_alone(old @books, @books, news, place) }
  }

  // Nor does it by way of a release, if that's all that the totals were holding there.
  claim every place: Place {
    if orders.bars(news, place) and rules.rejects_what_awaits(old @books, orders, place) {
      identical(@books.ledger.entry(place), (old @books).ledger.entry(place))
    }
  }

  rejections = @rejections(time, orders)
  @note_rejections(orders)
  heard = orders.screen(news)
  barred = orders.barred_places(news)
  spec noted = @books

  // A batch that an editor sets aside was still sent.
  for batch in news.batches {
    invariant @books.publishes_same_as(noted) and @books.awaits_same_as(noted)

    item = Item { place: batch.place, part: :batch(batch.id) }
    if barred.has(batch.place) or orders.rejected.has(item) {
      @books.note_batch(batch.place, batch.id)
    }
  }

  var overrides = Overrides { untouched: barred, accepted: orders.accepted }
  if heard.is_full { @keep_rejected_batches(edit overrides, heard, orders) }
  var round = @settle(time, heard, overrides)

  // These change no figure, so totals that agreed still do.
  withdrawals = @accept_withdrawals(time, orders)
  log(edit round, edit @findings, rejections + withdrawals)
  @rounds.push(round)
}

// A batch's withdrawal isn't judged by itself if it's held already, or comes with all its place's.
// So this ends the hold on each such that's accepted, and returns a line for the log about it.
fn Canvass.accept_withdrawals(edit self, time: Moment, orders: Orders) -> List<Change> {
  claim @books.publishes_same_as(old @books) and @books.awaits_no_more_than(old @books)

  var lines = List<Change>()
  for item, acceptance in orders.accepted {
    :batch(id) = item.part else continue
    if not acceptance.is_of_withdrawal { continue }
    before = @books.accept_withdrawal(item.place, id) else continue
    lines.push(Change {
      time,
      place: item.place,
      part: item.part,
      before,
      sent: Votes.withdrawal(),
      verdict: :correction,
      issue: :accepted(acceptance.by),
    })
  }

  lines
}

// Sets aside all that the snapshots of this time say about the race, as one contradiction.
pub fn Canvass.discard(edit self, time: Moment, news: Returns, orders: Orders, by: Text) {
  claim identical(@books.ledger, old @books.ledger)

  @note_rejections(orders)
  for batch in news.batches { @books.note_batch(batch.place, batch.id) }
  @rounds.push(Round { time, verdicts: Map.of_pairs([(Verdict.contradiction, 1)]) })
  @discards.push((time, by))
}

fn Canvass.note_rejections(edit self, orders: Orders) {
  claim @books.publishes_same_as(old @books) and @books.awaits_no_more_than(old @books)
  claim every place: Place {
    if rules.rejects_what_awaits(old @books, orders, place) { not @books.awaits_totals(place) }
  }

  for item, rejections in orders.rejected {
    invariant @books.publishes_same_as(old @books) and @books.awaits_no_more_than(old @books)
    invariant every place: Place {
      if rules.rejects_what_awaits(old @books, orders, place)
          and @books.accounts.get(place) is some(account) {
        every hold in account.holds {
          if hold.awaits_totals() {
            orders.rejects(hold.change.item(), hold.change.sent) and _rest.has(hold.change.item())
          }
        }
      }
    }

    @books.note_rejections(item, rejections)
  }
}

// A line for the log about each sending that's rejected.
fn Canvass.rejections(self, time: Moment, orders: Orders) -> List<Change> {
  var lines = List<Change>()
  for item, rejections in orders.rejected {
    (place, part) = (item.place, item.part)
    before = (@books.accounts.get(place) else Account.new(place)).last_accepted_for(part)
    for each in rejections {
      issue = Issue.rejected(each.by)
      lines.push(Change {
        time,
        place,
        part,
        before,
        sent: each.sent,
        verdict: :contradiction,
        issue,
      })
    }
  }

  lines
}

// Full returns with no count for a place would withdraw the batches that were screened out of them.
fn Canvass.keep_rejected_batches(
  edit self,
  edit overrides: Overrides,
  heard: Returns,
  orders: Orders,
) {
  claim @books.publishes_same_as(old @books)
    and @books.awaits_same_as(old @books)
    and overrides.untouched.has_all((old overrides).untouched)

  counted = Set.of(heard.counts.map(count => count.place))
  listed = Set.of(heard.batches.map(batch => Item { place: batch.place, part: :batch(batch.id) }))
  for item, _ in orders.rejected {
    :batch(id) = item.part else continue
    if listed.has(item) or counted.has(item.place) or overrides.untouched.has(item.place) {
      continue
    }

    overrides.kept.get_or_insert(item.place, Set()).add(id)
    @books.keep_batch(item.place, id)
  }

  // Where the returns have no other news, even as_of stays.
  with_batches = Set.of(listed.map(item => item.place))
  for place, ids in overrides.kept {
    if not with_batches.has(place) and @books.accounts[place].has_nothing_but(ids) {
      overrides.untouched.add(place)
    }
  }
}

// Full returns start the roster again, but can't drop a name that has votes or is being held.
fn update_roster(edit roster: Roster, books: Books, news: Returns, updates: Map<Place, Update>) {
  proved require every place: Place {
    updates.has(place)
      or not news.totals.is_empty()
      or roster.has_rows_for(place, books.ledger.votes_at(place))
  }

  claim every place: Place { roster.has_rows_for(place, books.ledger.votes_at(place)) }

  if news.is_full { roster = names_held(books) }
  roster.add_all(news.roster)

  // Totals can release figures at any place.
  if news.is_full or not news.totals.is_empty() {
    add_published(edit roster, books.ledger, books.accounts.keys())
  } else {
    add_published(edit roster, books.ledger, updates.keys())
  }
}

fn names_held(books: Books) -> Roster {
  var names = Roster {}
  for place, account in books.accounts {
    if account.holds.is_empty() { continue }
    names.add_place(place, account.accepted())
    for hold in account.holds {
      if not hold.is_taken_back { names.add_place(place, hold.change.sent) }
    }
  }

  names
}

fn add_published(edit roster: Roster, ledger: Ledger, places: [Place]) {
  claim roster.has_all(old roster)
  claim every place in places { roster.has_rows_for(place, ledger.votes_at(place)) }

  for place in places {
    entry = ledger.entry(place) else continue
    if not entry.votes.is_empty() { roster.add_place(place, entry.votes) }
  }
}

fn Canvass.check_totals(edit self, edit round: Round, statements: [Votes]) {
  if statements.is_empty() { return }
  found = totals.compare(round.time, @books.ledger, statements)
  round.verdicts.get_or_insert(:contradiction, 0) += found.size
  @mismatches.extend(found)
  if found.is_empty() { @agreed_at = round.time }
  @agreement = if found.is_empty() { :agrees } else { :differs(found) }
}

// Full returns that leave out a place which has reported withdraw its count.
fn Canvass.updates_by_place(self, news: Returns, overrides: Overrides) -> Map<Place, Update> {
  claim regroups(result, news)
  claim news.is_full or has_cancellations(result, @books, news.cancellations)
  claim every place, _ in @books.accounts {
    if news.is_full and not overrides.untouched.has(place) { result.has(place) }
  }

  claim regrouping.heeds_overrides(result, news, overrides)

  var updates = group_by_place(news, _ => true)
  if not news.is_full {
    @add_cancellations(edit updates, news)
    return updates
  }

  blank = Update { is_full: true }
  for place, _ in @books.accounts {
    invariant regroups(updates, news)

    if overrides.untouched.has(place) { continue }
    if overrides.kept.get(place) is some(ids) { updates.get_or_insert(place, blank).kept = ids }
    if not updates.has(place) {
      updates[place] = Update { ..blank, counts: [Votes.withdrawal()] }
    }
  }

  updates
}

fn Canvass.add_cancellations(self, edit updates: Map<Place, Update>, news: Returns) {
  proved require not news.is_full and regroups(updates, news)
  claim regroups(updates, news) and has_cancellations(updates, @books, news.cancellations)

  for at, zeros in news.cancellations {
    invariant regroups(updates, news)
      and has_cancellations(updates, @books, news.cancellations[..at])

    account = @books.accounts.get(zeros.place) else continue
    if not account.heeds_zeros(zeros.id) { continue }
    updates.get_or_insert(zeros.place, Update { is_full: false }).cancel(zeros.id)
  }
}
