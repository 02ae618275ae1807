// One race's accounts, and the ledger that's kept in step with them. No figure gets into the ledger
// but through `Books.settle`.
import ./account { Account }
import ./change { Change, Item, Part }
import ./doubts
import ./ledger { Entry, Ledger, Place }
import ./orders { Acceptance, Rejection }
import ./referee
import ./settling {
  answer, only_verdicts_differ, follows, is_settled, lists_no_empty_batch, mentions,
}
import ./update { Update }
import ./votes { Votes }

pub type Books {
  pub readonly accounts: Map<Place, Account> = Map(),
  pub readonly ledger: Ledger = Ledger.new(),
  pub readonly as_of: Moment? = none,
}
  // The ledger has what each account has to publish, and nothing else.
  claim every place, account in @accounts {
    account.place == place and account.is_shown_as(@ledger.votes_at(place))
  }

  claim every place: Place {
    if @ledger.entry(place) is some(entry) {
      @accounts.has(place) and @as_of is some(latest) and entry.as_of <= latest
    }
  }

pub fn Books.new() -> Books { Books {} }

pub fn Books.is_before(self, time: Moment) -> Bool {
  if @as_of is some(latest) { latest < time } else { true }
}

pub fn Books.is_held(self, place: Place) -> Bool {
  @accounts.get(place) is some(account) and account.is_held()
}

// On its count or on a batch.
pub fn Books.has_hold(self, place: Place) -> Bool {
  @accounts.get(place) is some(account) and not account.holds.is_empty()
}

pub spec fn Books.publishes_same_as(self, was: Books) -> Bool {
  identical(@ledger, was.ledger) and @as_of == was.as_of
}

// Totals could release something at just the places where they could before.
pub spec fn Books.awaits_same_as(self, was: Books) -> Bool {
  every place: Place { @awaits_totals(place) == was.awaits_totals(place) }
}

// They could release nothing at any new place.
pub spec fn Books.awaits_no_more_than(self, was: Books) -> Bool {
  every place: Place {
    if @awaits_totals(place) { was.awaits_totals(place) }
  }
}

pub fn Books.note_batch(edit self, place: Place, id: Text) {
  claim @publishes_same_as(old self) and @awaits_same_as(old self) and @accounts.has(place)

  @accounts.get_or_insert(place, Account.new(place)).note_batch(id)
}

pub fn Books.note_rejections(edit self, item: Item, rejections: [Rejection]) {
  claim @publishes_same_as(old self) and @awaits_no_more_than(old self)
  claim every place, account in @accounts {
    (old @accounts).get(place) is some(was) and every hold in account.holds {
      if hold.awaits_totals() {
        (any earlier in was.holds { identical(earlier, hold) })
          and not (hold.change.item() == item
            and any each in rejections { each.sent == hold.change.sent })
      }
    }
  }

  if edit @accounts.get(item.place) is some(account) {
    account.note_rejections(item.part, rejections)
  }
}

pub fn Books.accept_withdrawal(edit self, place: Place, id: Text) -> Votes? {
  claim @publishes_same_as(old self) and @awaits_no_more_than(old self)

  edit account = @accounts.get(place) else return none
  account.accept_withdrawal(id)
}

pub fn Books.keep_batch(edit self, place: Place, id: Text) {
  claim @publishes_same_as(old self) and @awaits_same_as(old self) and @accounts.has(place)

  @accounts.get_or_insert(place, Account.new(place)).keep_batch(id)
}

pub spec fn Books.is_unchanged_at(self, place: Place, was: Books) -> Bool {
  identical(@accounts.get(place), was.accounts.get(place))
    and identical(@ledger.entry(place), was.ledger.entry(place))
}

// Each place has taken in its update, and the ledger has the outcome as of that time.
spec fn are_settled(
  accounts: Map<Place, Account>,
  ledger: Ledger,
  time: Moment,
  updates: Map<Place, Update>,
) -> Bool {
  every place, update in updates {
    accounts.get(place) is some(now)
      and is_settled(now, update)
      and ledger.entry(place) is some(entry)
      and entry.as_of == time
  }
}

pub spec fn Books.has_settled(self, time: Moment, updates: Map<Place, Update>) -> Bool {
  are_settled(@accounts, @ledger, time, updates)
}

// The place has only taken in its own update, if it has one.
pub spec fn Books.follows_at(self, place: Place, was: Books, updates: Map<Place, Update>) -> Bool {
  update = updates.get(place) else return @is_unchanged_at(place, was)
  earlier = was.accounts.get(place) else return true
  @accounts.get(place) is some(now) and follows(earlier, now, update)
}

pub spec fn Books.awaits_totals(self, place: Place) -> Bool {
  @accounts.get(place) is some(account) and account.awaits_totals()
}

pub spec fn Books.has_ruled_out(self, place: Place, sent: Votes) -> Bool {
  @accounts.get(place) is some(account) and account.has_ruled_out(sent)
}

// A count is held just if it conflicts with another, or was ruled out before and isn't accepted.
pub spec fn holds_nothing_new(
  was: Map<Place, Account>,
  now: Map<Place, Account>,
  updates: Map<Place, Update>,
  accepted: Map<Item, Acceptance>,
) -> Bool {
  every place, update in updates {
    if update.counts.first() is some(sent) {
      was_ruled_out = was.get(place) is some(earlier) and earlier.has_ruled_out(sent)
      (now.get(place) is some(account) and account.is_held())
        == (update.counts.size > 1
          or (was_ruled_out and not accepted.has(Item { place, part: :count })))
    }
  }
}

pub spec fn keeps_ruled_out(
  was: Map<Place, Account>,
  now: Map<Place, Account>,
  accepted: Map<Item, Acceptance>,
) -> Bool {
  every place, earlier in was {
    accepted.has(Item { place, part: :count })
      or (now.get(place) is some(account) and account.keeps_ruled_out(earlier))
  }
}

// Takes in all that the snapshots of this time say, and returns what it made of each part.
// `agreed_at` is the last time that the county's totals agreed.
pub fn Books.settle(
  edit self,
  time: Moment,
  updates: Map<Place, Update>,
  statements: [Votes],
  accepted: Map<Item, Acceptance>,
  agreed_at: Moment?,
) -> List<Change> {
  proved require @is_before(time)
  proved require every _, update in updates { lists_no_empty_batch(update) }
  claim @as_of == time and @has_settled(time, updates)

  claim every place: Place {
    @accounts.has(place) == ((old @accounts).has(place) or updates.has(place))
  }

  claim if statements.is_empty() {
    holds_nothing_new(old @accounts, @accounts, updates, accepted)
  }

  claim if statements.is_empty() { keeps_ruled_out(old @accounts, @accounts, accepted) }

  // A release needs a hold that totals made, and totals that then agree exactly.
  claim every place: Place {
    @follows_at(place, old self, updates)
      or ((old self).awaits_totals(place) and @ledger.agrees_with(statements))
  }

  @open_accounts(updates)
  hold_by_batch(edit @accounts, updates)

  // Neither of those gives totals a new place to release anything at.
  prove every place, account in @accounts {
    if account.awaits_totals() { (old self).awaits_totals(place) }
  }

  @as_of = time
  releases = if statements.is_empty() {
    []
  } else {
    releases_in(@accounts, time, updates, agreed_at)
  }

  if not releases.is_empty()
      and try_releases(edit @accounts, edit @ledger, releases, time, updates, statements, accepted)
        is some(changes) {
    return releases + changes
  }

  changes = settle_alone(edit @accounts, time, updates, statements, accepted)
  post(edit @ledger, @accounts, updates.keys(), time)

  // Those places were just posted, and nothing has changed at the others.
  prove every place, account in @accounts { account.is_shown_as(@ledger.votes_at(place)) }

  changes
}

fn Books.open_accounts(edit self, updates: Map<Place, Update>) {
  claim identical(@ledger, old @ledger) and @as_of == old @as_of
  claim every place: Place {
    if updates.has(place) and not (old @accounts).has(place) {
      @accounts.get(place) is some(account) and account.is_new()
    } else {
      identical(@accounts.get(place), (old @accounts).get(place))
    }
  }

  for place, _ in updates {
    if not @accounts.has(place) { @accounts[place] = Account.new(place) }
  }
}

// This can end the hold that blanks a place, so the ledger is out of step until that's posted.
fn hold_by_batch(edit accounts: Map<Place, Account>, updates: Map<Place, Update>) {
  claim every place: Place {
    if updates.get(place) is some(update)
        and update.is_full_without_count()
        and (old accounts).get(place) is some(was) {
      accounts.get(place) is some(now)
        and now.place == was.place
        and now.keeps_history_of(was)
        and now.keeps_ruled_out(was)
        and if now.awaits_totals() { was.awaits_totals() }
    } else {
      identical(accounts.get(place), (old accounts).get(place))
    }
  }

  for place, update in updates {
    if update.is_full_without_count() { accounts[place].hold_by_batch() }
  }
}

// The account at this place has taken in its update, if it has one, and nothing else.
spec fn has_taken_update(
  before: Map<Place, Account>,
  after: Map<Place, Account>,
  updates: Map<Place, Update>,
  place: Place,
) -> Bool {
  update = updates.get(place) else return identical(after.get(place), before.get(place))
  before.get(place) is some(was)
    and after.get(place) is some(now)
    and now.place == was.place
    and is_settled(now, update)
    and follows(was, now, update)
}

// Makes the updates' own changes, and releases nothing.
fn settle_alone(
  edit accounts: Map<Place, Account>,
  time: Moment,
  updates: Map<Place, Update>,
  statements: [Votes],
  accepted: Map<Item, Acceptance>,
) -> List<Change> {
  proved require every place, account in accounts { account.place == place }
  proved require every _, update in updates { lists_no_empty_batch(update) }
  claim every place: Place { has_taken_update(old accounts, accounts, updates, place) }
  claim if statements.is_empty() { holds_nothing_new(old accounts, accounts, updates, accepted) }
  claim if statements.is_empty() { keeps_ruled_out(old accounts, accounts, accepted) }

  var changes = assess(accounts, time, updates)
  weigh_against_totals(accounts, updates, edit changes, statements)
  let_through_accepted(accounts, updates, accepted, edit changes)
  enter(edit accounts, updates, changes)
  changes
}

// A release for each hold that's waiting for totals.
fn releases_in(
  accounts: Map<Place, Account>,
  time: Moment,
  updates: Map<Place, Update>,
  agreed_at: Moment?,
) -> List<Change> {
  proved require every place, account in accounts { account.place == place }
  claim every release in result {
    accounts.get(release.place) is some(account)
      and account.awaits_totals()
      and release.has_reason()
  }

  var releases = List<Change>()
  for place, account in accounts {
    if account.holds.is_empty() { continue }
    for hold in account.awaiting_totals(updates.get(place) else Update { is_full: false }) {
      if hold.is_open(agreed_at) { releases.push(hold.release(time)) }
    }
  }

  releases
}

// Makes the releases, and then the updates' own changes, which it returns. But it does nothing
// unless these totals are exactly what would be published after all of those.
fn try_releases(
  edit accounts: Map<Place, Account>,
  edit ledger: Ledger,
  releases: [Change],
  time: Moment,
  updates: Map<Place, Update>,
  statements: [Votes],
  accepted: Map<Item, Acceptance>,
) -> List<Change>? {
  proved require ledger.is_before(time)
  proved require every place, account in accounts { account.place == place }
  proved require not statements.is_empty() and every release in releases { release.has_reason() }
  proved require every _, update in updates { lists_no_empty_batch(update) }
  claim if result is none {
    identical(accounts, old accounts) and identical(ledger, old ledger)
  } else {
    are_settled(accounts, ledger, time, updates) and ledger.agrees_with(statements)
  }

  claim every place: Place { accounts.has(place) == (old accounts).has(place) }
  claim every place, account in accounts { account.place == place }
  claim if result is not none {
    every place: Place {
      is_released = any release in releases { release.place == place }
      (is_released or has_taken_update(old accounts, accounts, updates, place))
        and if is_released or updates.has(place) {
          is_posted(ledger, accounts, place, time)
        } else {
          identical(ledger.entry(place), (old ledger).entry(place))
        }
    }
  }

  var trial = released_copies(accounts, updates, releases)
  var changes = assess(trial, time, updates)
  spec proposed = changes
  keep_out_of_held_places(trial, updates, edit changes)
  proof settling.new_verdicts_still_answer(changes, proposed, trial, updates)
  let_through_accepted(trial, updates, accepted, edit changes)
  enter(edit trial, updates, changes)

  places = trial.keys()
  sums = total_if_posted(ledger, trial, places)
  if not statements.all(stated => stated.has_same_amounts(sums)) { return none }
  post(edit ledger, trial, places, time)
  put_all(edit accounts, trial)
  changes
}

// Copies the accounts that the updates or the releases touch, and makes the releases in those.
fn released_copies(
  accounts: Map<Place, Account>,
  updates: Map<Place, Update>,
  releases: [Change],
) -> Map<Place, Account> {
  proved require every place, account in accounts { account.place == place }
  proved require every release in releases { release.has_reason() }
  claim every place, _ in updates { result.has(place) }
  claim every release in releases { result.has(release.place) }
  claim every place, account in result {
    accounts.get(place) is some(was)
      and account.place == was.place
      and ((updates.has(place) and identical(account, was))
        or any release in releases { release.place == place })
  }

  var copies = Map<Place, Account>()
  for place, _ in updates { copies[place] = accounts[place] }
  for release in releases {
    if not copies.has(release.place) { copies[release.place] = accounts[release.place] }
    copies[release.place].release(release)
  }

  copies
}

fn put_all(edit accounts: Map<Place, Account>, copies: Map<Place, Account>) {
  claim every place: Place {
    identical(
      accounts.get(place),
      if copies.has(place) { copies.get(place) } else { (old accounts).get(place) },
    )
  }

  for place, account in copies { accounts[place] = account }
}

// A place that stays held is no part of the sums, so totals confirm nothing that's resent there.
fn keep_out_of_held_places(
  accounts: Map<Place, Account>,
  updates: Map<Place, Update>,
  edit changes: [Change],
) {
  claim only_verdicts_differ(changes, old changes)

  for edit change in changes {
    if accounts[change.place].is_held() and not updates[change.place].replaces_count() {
      change.issue = accounts[change.place].why_ruled_out(change) else continue
      change.rule_out()
    }
  }
}

fn assess(
  accounts: Map<Place, Account>,
  time: Moment,
  updates: Map<Place, Update>,
) -> List<Change> {
  proved require every place, account in accounts { account.place == place }
  proved require every _, update in updates { lists_no_empty_batch(update) }
  claim answer(result, accounts, updates)
  claim every change in result {
    updates.get(change.place) is some(update) and settling.is_conflict_if_any(update, change)
  }

  var changes = List<Change>()
  for place, update in updates {
    invariant every change in changes {
      accounts.get(change.place) is some(was)
        and updates.get(change.place) is some(own)
        and settling.allows(own, change)
        and settling.heeds_record(was, own, change)
        and settling.is_conflict_if_any(own, change)
    }

    invariant every done, own in updates {
      _rest.has(done)
        or (accounts.get(done) is some(was) and every part: Part {
          if settling.calls_for(was, own, part) { mentions(changes, done, part) }
        })
    }

    changes.append(accounts[place].assess(time, update))
  }

  spec proposed = changes
  doubts.mark_swapped_methods(edit changes)
  proof settling.new_verdicts_still_answer(changes, proposed, accounts, updates)
  changes
}

// Turns the changes that the county's totals rule out into contradictions.
fn weigh_against_totals(
  accounts: Map<Place, Account>,
  updates: Map<Place, Update>,
  edit changes: [Change],
  statements: [Votes],
) {
  claim only_verdicts_differ(changes, old changes)

  claim every at, was in old changes {
    if statements.is_empty()
        and was.part is :count
        and was.verdict is not :contradiction | :repeat {
      (changes[at].verdict is :contradiction)
        == (accounts.get(was.place) is some(account) and account.has_ruled_out(was.sent))
    }
  }

  if changes.all(each => {
    not each.is_proposal() and accounts[each.place].why_ruled_out(each) is none
  }) {
    return
  }

  // Totals that disagree with each other can't decide anything.
  excess = if statements is [stated, ..]
      and statements.all(other => other.has_same_amounts(stated)) {
    some(sums_after(accounts, updates, changes).minus(stated))
  } else {
    none
  }

  if excess is some(amounts) and amounts.is_zero() { return }

  // Sending the same figures again doesn't get them past a hold. Only totals that agree do.
  var resent = List<Int>()
  for index, edit each_change in changes {
    invariant every at in resent {
      0 <= at < index
        and changes[at].issue is not none
        and ((old changes)[at].is_proposal() or (old changes)[at].part is :count)
    }

    invariant every at, was in old changes {
      if at < index and was.part is :count and was.verdict is not :contradiction | :repeat {
        resent.has(at)
          == (accounts.get(was.place) is some(account) and account.has_ruled_out(was.sent))
      }
    }

    each_change.issue = accounts[each_change.place].why_ruled_out(each_change) else continue
    resent.push(index)
  }

  if excess is some(amounts) { referee.rule_out(edit changes, amounts) }
  spec weighed = changes
  for done, index in resent {
    invariant every at, was in weighed {
      (changes[at].verdict is :contradiction)
        == (was.verdict is :contradiction or resent[..done].has(at))
    }

    changes[index].rule_out()
  }
}

// No figure is touched, and a count is only let through if it's accepted and has no rival.
spec fn is_let_through_if_accepted(
  change: Change,
  was: Change,
  updates: Map<Place, Update>,
  accepted: Map<Item, Acceptance>,
) -> Bool {
  change.place == was.place
    and change.part == was.part
    and identical(change.sent, was.sent)
    and if was.part is :count {
      is_let_through = accepted.has(Item { place: was.place, part: :count })
        and updates.get(was.place) is some(update)
        and update.counts.size <= 1
      (change.verdict is :contradiction) == (was.verdict is :contradiction and not is_let_through)
    }
}

// Lets through what an editor has accepted. The totals have had their say first, so whatever they
// ruled out along with it stays held.
fn let_through_accepted(
  accounts: Map<Place, Account>,
  updates: Map<Place, Update>,
  accepted: Map<Item, Acceptance>,
  edit changes: [Change],
) {
  proved require answer(changes, accounts, updates)
  claim answer(changes, accounts, updates)
  claim changes.size == (old changes).size
  claim every at, was in old changes {
    is_let_through_if_accepted(changes[at], was, updates, accepted)
  }

  if accepted.is_empty() { return }
  for edit change in changes {
    acceptance = accepted.get(change.item()) else continue
    if change.verdict is not :contradiction and not acceptance.ends_conflict { continue }
    change.verdict =
      accounts[change.place].verdict_if_accepted(change, updates[change.place]) else continue
    change.issue = :accepted(acceptance.by)
    change.is_ruled_out = false
  }
}

fn sums_after(
  accounts: Map<Place, Account>,
  updates: Map<Place, Update>,
  changes: [Change],
) -> Votes {
  var sums = Votes {}
  for _, account in accounts { sums.add(account.accepted()) }
  for change in changes {
    if not change.is_proposal() { continue }
    sums.add(accounts[change.place].effect_of(change, updates[change.place]))
  }

  sums
}

// The counts go in first, since a count includes the batches that have its time.
fn enter(edit accounts: Map<Place, Account>, updates: Map<Place, Update>, changes: [Change]) {
  proved require answer(changes, accounts, updates)
  proved require every place, account in accounts { account.place == place }
  claim every place: Place { has_taken_update(old accounts, accounts, updates, place) }
  claim every place, update in updates {
    if update.replaces_count() {
      accounts.get(place) is some(now) and settling.is_held_by(now, place, changes)
    }
  }

  claim settling.keeps_ruled_out_if_heeded(changes, old accounts, accounts)

  spec before = accounts
  for at, change in changes {
    // A count that was ruled out stays so, as long as each sending of it is held.
    invariant settling.keeps_ruled_out_if_heeded(changes, before, accounts)
    invariant every place: Place { accounts.has(place) == before.has(place) }
    invariant every place, was in before {
      accounts.get(place) is some(now)
        and if mentions(changes[..at], place, :count) {
          updates.get(place) is some(update)
            and settling.has_taken_count(was, now, update)
            and settling.is_held_by(now, place, changes)
        } else {
          identical(now, was)
        }
    }

    spec earlier = accounts
    if change.part is :count {
      // Only an update gives rise to a change.
      prove updates.has(change.place)
      accounts[change.place].apply_count(change, updates[change.place])
      spec place = change.place
      proof settling.still_keeps_ruled_out(before[place], earlier[place], accounts[place], change)
    }
  }

  spec counted = accounts
  prove every place, update in updates {
    before.has(place) and settling.is_counted(before[place], counted[place], update)
  } by {
    prove mentions(changes, place, :count) == settling.calls_for(before[place], update, :count)
  }

  for at, change in changes {
    invariant every place: Place { accounts.has(place) == before.has(place) }
    invariant every place, was in counted {
      accounts.get(place) is some(now)
        and if updates.get(place) is some(update) {
          settling.has_taken_batches(was, now, update, place, changes[..at])
        } else {
          identical(now, was)
        }
    }

    spec earlier = accounts
    if change.part is :batch(id) {
      accounts[change.place].apply_batch(id, change)
      spec place = change.place
      proof settling.still_keeps_ruled_out(before[place], earlier[place], accounts[place], change)
      proof settling.takes_batch(
        before[place],
        counted[place],
        earlier[place],
        accounts[place],
        updates[place],
        changes,
        at,
        id,
      )
    }

    prove every place, update in updates {
      if place != change.place or change.part is :count {
        settling.has_taken_batches(
          counted[place],
          accounts[place],
          update,
          place,
          changes[..at + 1],
        )
      }
    } by {
      settling.skips_change(counted[place], accounts[place], update, place, changes, at)
    }
  }

  prove every place, update in updates {
    accounts.get(place) is some(now)
      and now.place == before[place].place
      and is_settled(now, update)
      and follows(before[place], now, update)
  } by {
    settling.settles(before[place], counted[place], accounts[place], update, place, changes)
  }
}

spec fn is_posted(
  ledger: Ledger,
  accounts: Map<Place, Account>,
  place: Place,
  time: Moment,
) -> Bool {
  accounts.get(place) is some(account)
    and ledger.entry(place) is some(entry)
    and entry.as_of == time
    and account.is_shown_as(entry.votes)
}

fn post(edit ledger: Ledger, accounts: Map<Place, Account>, places: [Place], time: Moment) {
  proved require ledger.is_before(time)
  proved require every i in 0..places.size {
    every j in 0..i { places[j] != places[i] }
  }

  claim every place: Place {
    if places.has(place) {
      is_posted(ledger, accounts, place, time)
    } else {
      identical(ledger.entry(place), (old ledger).entry(place))
    }
  }

  claim every name: Text {
    ledger.total(name) == total_with(old ledger, accounts, places, name)
  }

  for at, place in places {
    invariant every other: Place {
      if places[..at].has(other) {
        is_posted(ledger, accounts, other, time)
      } else {
        identical(ledger.entry(other), (old ledger).entry(other))
      }
    }

    invariant every name: Text {
      ledger.total(name) == total_with(old ledger, accounts, places[..at], name)
    }

    prove identical(ledger.entry(place), (old ledger).entry(place))
    ledger.record(place, Entry { votes: accounts[place].to_publish(), as_of: time })
  }
}

spec fn total_with(
  ledger: Ledger,
  accounts: Map<Place, Account>,
  places: [Place],
  name: Text,
) -> Int {
  ledger.total(name) + places.sum(place => {
    (if accounts.get(place) is some(account) { account.amount(name) } else { 0 })
      - ledger.amount_at(place, name)
  })
}

fn total_if_posted(ledger: Ledger, accounts: Map<Place, Account>, places: [Place]) -> Votes {
  claim every name: Text {
    result.amount(name) == total_with(ledger, accounts, places, name)
  }

  var total = ledger.county_total()
  for place in places {
    total.add(accounts[place].to_publish().minus(ledger.votes_at(place)))
  }

  total
}
