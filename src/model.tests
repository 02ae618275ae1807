// A slow model of README.md and NOTES.md, for one race. It shares no code with the auditor.
import ./choices { Choice, Choices, is_same }
import ./nights {
  Figures, KnownRace, Section, Spot, added_up, amounts, batch_ids, candidates, has_full, nothing,
  per_candidate, spots, versions,
}

pub type Kind = unchanged | new_count | correction | contradiction | repeat

pub type Reason =
  | no_reason
  | fell
  | withdrawn
  | swapped(Int, Int)
  | traded(Text)
  | added_before
  | conflict
  | resent
  | zeros
  | zeros_too_late
  | revised
  | revised_late
  | released
  | came_back
  | accepted
  | rejected

// What became of a count, or of a batch if it has an id.
pub data Event {
  minute: Int,
  spot: Spot,
  id: Text = "",
  was: Figures,
  sent: Figures,
  kind: Kind = :correction,
  reason: Reason = :no_reason,
  is_ruled_out: Bool = false,
  is_left_behind: Bool = false,  // a held batch that has since been left out or cancelled
  is_rejected: Bool = false,     // a hold on what has since been sent again and rejected
  held_at: Int? = none,          // for a release
}

type Standing = on_top | in_count | back_again  // the last is in a count whose withdrawal is held

data Lot { spot: Spot, id: Text, standing: Standing, figures: Figures }

pub data Difference { minute: Int, sums: Figures, stated: Figures }

pub data Model {
  race: KnownRace,
  minutes: List<Int> = [],  // at which files named the race
  counts: Map<Spot, Figures> = Map(),
  lots: List<Lot> = [],
  last_taken: Map<(Spot, Text), Figures> = Map(),  // of each batch that was ever accepted
  gains: List<(Spot, [Int; 3])> = [],
  held: List<Event> = [],
  events: List<Event> = [],
  differences: List<Difference> = [],
  checked_at: Int = -1,  // when totals were last stated
  agreed_at: Int = -1,
  changed_at: Int = -1,
  names: Set<Text> = Set(),  // of precincts, methods and candidates alike
  choices: Choices = Choices {},
  rejections: List<Event> = [],
  set_aside: Set<(Spot, Text)> = Set(),  // batches that were sent, but never judged
  // where a withdrawal of batches alone is held, the holds that they'd have had by themselves
  wiped: Map<Spot, List<Event>> = Map(),
}

// What one minute's files say about the race.
data News {
  minute: Int,
  is_full: Bool,
  sections: List<Section>,
  race: KnownRace,
  rejected: List<Event> = [],
  barred: List<(Spot, Text)> = [],  // what's rejected in every version
  quiet: List<Spot> = [],           // where decisions leave nothing to judge
}

fn News.sent(self, spot: Spot, id: Str) -> List<Figures> {
  versions(@sections, @race, @minute, spot, id).filter(sent => {
    not @quiet.has(spot)
      and not @rejected.any(each => (each.spot, each.id, each.sent) == (spot, id, sent))
  })
}

fn News.has_zeros(self, spot: Spot, id: Str) -> Bool {
  nights.has_zeros(@sections, @race, @minute, spot, id)
    and not @quiet.has(spot)
    and not @keeps(spot, id)
}

fn News.keeps(self, spot: Spot, id: Str) -> Bool { @barred.has((spot, copy id)) }

fn News.is_full_at(self, spot: Spot) -> Bool { @is_full and not @quiet.has(spot) }

fn News.has_batches(self, spot: Spot) -> Bool { batch_ids.any(id => @sent(spot, id) != []) }

fn News.has_only_batches(self, spot: Spot) -> Bool {
  @is_full_at(spot)
    and @sent(spot, "") == []
    and (@has_batches(spot) or batch_ids.any(id => @keeps(spot, id)))
}

fn News.totals(self) -> List<Figures> {
  var found = List<Figures>()
  for section in @sections {
    if section.totals != nothing { found.push_unique(section.totals) }
  }

  found
}

fn less(a: Figures, b: Figures) -> [Int; 3] {
  per_candidate(index => amounts(a)[index] - amounts(b)[index])
}

fn plus(a: [Int; 3], b: [Int; 3]) -> [Int; 3] { per_candidate(at => a[at] + b[at]) }

fn has_fallen(was: Figures, sent: Figures) -> Bool { less(sent, was).any(gain => gain < 0) }

fn swapped(figures: Figures, a: Int, b: Int) -> Figures {
  var other = figures
  other.swap(a, b)
  other
}

fn Model.lot(self, spot: Spot, id: Str, standing: Standing) -> Figures? {
  (try @lots.first_where(
    lot => lot.spot == spot and lot.id == id and lot.standing == standing
  )).figures
}

fn Model.figures_of(self, spot: Spot, standing: Standing) -> List<Figures> {
  batch_ids.filter_map(id => @lot(spot, id, standing))
}

fn Model.accepted(self, spot: Spot) -> Figures {
  added_up(@figures_of(spot, :on_top) + [@counts.get(spot) else nothing])
}

// The hold that took this batch off the map.
fn Model.took_off(self, spot: Spot, id: Str) -> Event? {
  if @lot(spot, id, :in_count) is not none { return none }
  copy @held.first_where(hold => {
    hold.spot == spot
      and hold.id == id
      and hold.was != nothing
      and hold.reason is not :revised_late | :zeros_too_late
  })
}

// The last accepted figures of a batch that isn't held, for a count that comes after its
// withdrawal.
fn Model.gone(self, spot: Spot, id: Str) -> Figures? {
  if @held.any(hold => hold.spot == spot and hold.id == id) { return none }
  @last_taken.get((spot, copy id))
}

fn Model.taken_off(self, spot: Spot) -> Figures {
  added_up(batch_ids.filter_map(id => @took_off(spot, id)?.was))
}

pub fn Model.is_held(self, spot: Spot) -> Bool {
  @held.any(hold => hold.spot == spot and hold.id == "")
}

pub fn Model.shown(self, spot: Spot) -> Figures {
  if @is_held(spot) { nothing } else { @accepted(spot) }
}

pub fn Model.sums(self) -> Figures { added_up(spots.map(spot => @shown(spot))) }

pub fn Model.is_open(self, hold: Event) -> Bool { hold.id == "" or @agreed_at < hold.minute }

pub fn model_of(night: [Section], race: KnownRace) -> Model {
  var model = Model { race }
  for sections in night.chunks_by(section => section.minute) { model.read(sections) }
  model
}

// An accept only reaches back if what it names would be held without it.
pub fn model_with(decided: Choices) -> Model {
  var choices = copy decided
  for edit choice in choices.list { choice.reaches_back = false }
  trial = judged_with(choices)
  for edit choice in choices.list {
    named = trial.events.filter(
      each => (each.minute, some(each.spot), each.id) == (choice.minute, choice.spot, choice.id)
    )
    choice.reaches_back = if choice.sent_at < choice.minute {
      not named.any(event => event.held_at is not none)
    } else {
      named.any(event => event.reason == :accepted)
    }
  }

  judged_with(choices)
}

fn judged_with(choices: Choices) -> Model {
  var model = Model { race: :alder_mayor, choices }
  for sections in choices.night.chunks_by(section => section.minute) { model.read(sections) }
  model
}

// Reads all the files of one minute.
pub fn Model.read(edit self, files: [Section]) {
  sections = files.filter(section => section.race == @race)
  minute = (sections.first() else return).minute
  @minutes.push(minute)
  var news = News { minute, is_full: has_full(sections, @race, minute), sections, race: @race }
  if @choices.list != [] { @heed_choices(edit news) }
  if not @choices.discards(minute) { @take_in(news) }
}

fn Model.heed_choices(edit self, edit news: News) {
  minute = news.minute
  note_rejections(edit @held, @choices, minute)
  for _, edit holds in @wiped { note_rejections(edit holds, @choices, minute) }

  for spot in spots {
    is_set_aside = @choices.discards(minute) or @choices.bars(minute, spot, "")
    for id in batch_ids.filter(id => news.sent(spot, id) != []) {
      if is_set_aside or @choices.bars(minute, spot, id) { @set_aside.add((spot, id)) }
    }

    if @choices.discards(minute) { continue }
    for id in batch_ids + [""] {
      if @choices.bars(minute, spot, id) { news.barred.push((spot, id)) }
      for sent in @choices.said(minute, spot, id) {
        if not @choices.rejects(minute, spot, id, sent) { continue }
        was = @last_accepted(spot, id)
        news.rejected.push(Event {
          minute,
          spot,
          id,
          was,
          sent,
          kind: :contradiction,
          reason: :rejected,
        })
      }
    }

    if is_set_aside or (news.has_only_batches(spot) and @keep_batches(news, spot)) {
      news.quiet.push(spot)
    }
  }

  @rejections.extend(news.rejected)
}

fn note_rejections(edit holds: [Event], choices: Choices, minute: Int) {
  for edit hold in holds {
    hold.is_rejected = hold.is_rejected or choices.said(minute, hold.spot, hold.id).any(sent => {
      is_same(sent, hold.sent) and choices.rejects(minute, hold.spot, hold.id, sent)
    })
  }
}

fn Model.last_accepted(self, spot: Spot, id: Str) -> Figures {
  if id == "" { return added_up([@accepted(spot), @taken_off(spot)]) }
  @lot(spot, id, :in_count) else @lot(spot, id, :on_top) else @took_off(spot, id)?.was else nothing
}

// Rejected batches outlast the count. Returns whether the files have nothing else to say here.
fn Model.keep_batches(edit self, news: News, spot: Spot) -> Bool {
  if @wiped.has(spot) { return false }
  for id in batch_ids.filter(id => news.keeps(spot, id) and @lot(spot, id, :back_again) is none) {
    @set_lot(spot, id, :back_again, @lot(spot, id, :in_count) else continue)
  }

  not news.has_batches(spot)
    and (@counts.get(spot) else nothing) == nothing
    and batch_ids.all(id => news.keeps(spot, id) or @lot(spot, id, :on_top) is none)
    and @held.all(hold => {
      hold.spot != spot or (hold.id != "" and (news.keeps(spot, hold.id) or hold.is_left_behind))
    })
}

// What's accepted is a correction, if it would have been held.
fn Model.overruled(self, news: News, events: [Event]) -> List<Event> {
  events.map(event => {
    (minute, spot, id) = (event.minute, event.spot, event.id)
    if not @choices.accepts(minute, spot, id, event.sent) or event.reason == :conflict {
      return event
    }

    is_in_count = @lot(spot, id, :in_count) is not none and not news.has_only_batches(spot)
    comes_with_count = id != "" and news.sent(spot, "") != []
    is_held = event.kind == :contradiction
      or (@choices.ends_conflict(minute, spot, id, event.sent) and not comes_with_count)
    if is_in_count or not is_held { return event }
    Event { ..event, kind: :correction, reason: :accepted, is_ruled_out: false }
  })
}

// Whether a decision has taken this line off the list.
pub fn Model.is_decided(self, event: Event) -> Bool {
  [event.minute, event.held_at else event.minute].any(minute => {
    @choices.covering(:dismiss, minute, event.spot, event.id, event.sent) is not none
      or (event.kind != :contradiction
        and @choices.covering(:accept, minute, event.spot, event.id, event.sent) is not none)
  })
}

pub fn Model.is_dismissed(self, found: Difference) -> Bool {
  gap = less(found.sums, found.stated)
  alike = @differences.filter(each => less(each.sums, each.stated) == gap)
  @choices.list.any(choice => {
    choice.verb == :dismiss
      and choice.spot is none
      and alike.any(each => (each.minute, each.stated) == (choice.minute, choice.figures))
      and @choices.night.all(section => {
        section.minute < choice.minute
          or section.totals == nothing
          or @choices.discards(section.minute)
          or alike.any(each => each.minute == section.minute)
      })
  })
}

fn Model.take_in(edit self, news: News) {
  (held_before, from) = (@held.map(hold => (hold.spot, @shown(hold.spot))), @events.size)
  for spot in spots.filter(spot => news.has_only_batches(spot)) { @hold_each_batch(spot) }
  if @released_by(news) is some(released) {
    self = released
  } else {
    @accept(news, @overruled(news, @weighed(news, @proposed(news))))
  }

  if @events[from..].any(event => event.kind is not :unchanged | :repeat)
      or held_before.any(((spot, was)) => @shown(spot) != was) {
    @changed_at = news.minute
  }

  for stated in news.totals() {
    @checked_at = news.minute
    if amounts(stated) == amounts(@sums()) { continue }
    @differences.push(Difference { minute: news.minute, sums: @sums(), stated })
  }

  if @checked_at == news.minute and not @differences.any(each => each.minute == news.minute) {
    @agreed_at = news.minute
  }

  @update_names(news)
  taken_off = @held.filter(hold => hold.id != "" and @took_off(hold.spot, hold.id) == hold)
  for hold in taken_off + @wiped.values().flatten() {
    (minute, spot, id) = (news.minute, hold.spot, hold.id)
    if hold.sent != nothing or not @choices.accepts(minute, spot, id, nothing) { continue }
    @held.retain(other => other != hold)
    for _, edit holds in @wiped { holds.retain(other => other != hold) }
    @events.push(Event { minute, spot, id, was: hold.was, sent: nothing, reason: :accepted })
  }
}

fn Model.is_back(self, hold: Event) -> Bool {
  @lot(hold.spot, hold.id, :back_again) is some(sent) and amounts(sent) == amounts(hold.was)
}

// What would be held if this withdrawal were of each batch by itself.
fn Model.each_batch_of(self, wipe: Event) -> List<Event> {
  batch_ids.filter_map(id => {
    fresh = Event { ..wipe, id, reason: :withdrawn }
    if @lot(wipe.spot, id, :on_top) is some(was) { return Event { ..fresh, was } }
    if @took_off(wipe.spot, id) is some(hold) {
      return if hold.sent == nothing { hold } else { Event { ..fresh, was: hold.was } }
    }

    hold = try (try @wiped.get(wipe.spot)).first_where(hold => hold.id == id)
    if not @is_back(hold) { return hold }
    Event { ..fresh, was: try @lot(wipe.spot, id, :back_again) }
  })
}

fn Model.hold_each_batch(edit self, spot: Spot) {
  holds = copy @wiped.get(spot) else return
  is_rejected = @held.any(hold => hold.spot == spot and hold.id == "" and hold.is_rejected)
  @held.retain(hold => hold.spot != spot or hold.id != "")
  back = holds.filter(hold => @is_back(hold))
  @lots.retain(
    lot => lot.spot != spot or lot.standing != :back_again or back.any(hold => hold.id == lot.id)
  )
  @withdraw_count(spot)
  for hold in holds.filter(hold => not back.has(hold)) {
    @held.push(Event {
      ..hold,
      is_rejected: is_rejected or hold.is_rejected,
      is_left_behind: false,
    })
  }
}

fn Model.update_names(edit self, news: News) {
  if news.is_full { @names.clear() }
  var in_use = spots
    .filter(spot => @held.any(hold => hold.spot == spot) or @accepted(spot) != nothing)
    .map(spot => (spot, @accepted(spot)))
  in_use.append(@held.filter(hold => not hold.is_left_behind).map(hold => (hold.spot, hold.sent)))
  in_use.append(news.sections.flat_map(each => each.reports).map(each => (each.spot, each.figures)))
  for (spot, _) in in_use { @names.extend([spot.ward, spot.method]) }
  for figures in in_use.map(each => each.1) + news.totals() {
    for index, name in candidates {
      if figures[index] is not none { @names.add(name) }
    }
  }
}

// What the files would do if no totals were stated, and nothing had ever been ruled out.
fn Model.proposed(self, news: News) -> List<Event> {
  var events = List<Event>()
  for spot in spots.filter(spot => not news.quiet.has(spot)) {
    blank = Event { minute: news.minute, spot, was: nothing, sent: nothing }
    var basis = copy self
    if news.has_only_batches(spot) {
      events.push(@judged_count(Event { ..blank, was: @counts.get(spot) else nothing }))
      basis.withdraw_count(spot)
      for id in batch_ids.filter(id => news.sent(spot, id) == [] and not news.keeps(spot, id)) {
        taken = if @took_off(spot, id) is some(hold) and hold.sent != nothing {
          some(hold.was)
        } else {
          none
        }

        was = basis.lot(spot, id, :on_top) else taken else continue
        events.push(Event { ..blank, id, was, reason: :withdrawn })
        basis.set_lot(spot, id, :on_top, nothing)
      }
    } else {
      var counts = news.sent(spot, "")
      if news.is_full and counts == [] { counts = [nothing] }
      for sent in counts {
        event = Event { ..blank, was: added_up([@accepted(spot), @taken_off(spot)]), sent }
        events.push(if counts.size > 1 { conflicting(event) } else { @judged_count(event) })
      }
    }

    for id in batch_ids.filter(id => news.has_zeros(spot, id)) {
      events.push(@judged_zeros(Event { ..blank, id }) else continue)
      basis.set_lot(spot, id, :on_top, nothing)
    }

    for id in batch_ids {
      taken = if news.sent(spot, "") == [] { @took_off(spot, id)?.was } else { @gone(spot, id) }
      was = basis.lot(spot, id, :in_count) else basis.lot(spot, id, :on_top) else taken else nothing
      for sent in news.sent(spot, id).sorted_by(figures => nights.describe(figures)) {
        events.push(basis.judged_batch(Event { ..blank, id, was, sent }, news))
      }
    }
  }

  counts = events.filter(event => event.id == "" and is_proposal(event))
  events.map(event => {
    partner = counts.first_where(other => {
      other.spot.ward == event.spot.ward and (other.was, other.sent) == (event.sent, event.was)
    })

    if not counts.has(event) { return event }
    Event { ..event, kind: :correction, reason: :traded((partner else return event).spot.method) }
  })
}

pub fn is_proposal(event: Event) -> Bool { event.kind is :new_count | :correction }

fn conflicting(event: Event) -> Event { Event { ..event, kind: :contradiction, reason: :conflict } }

fn Model.judged_count(self, event: Event) -> Event {
  (was, sent) = (event.was, event.sent)
  if sent == was { return Event { ..event, kind: :unchanged } }
  if sent == nothing { return Event { ..event, reason: :withdrawn } }
  fallen = less(sent, was).find_where(gain => gain < 0) else return @as_new(event, [])
  partners = [0, 1, 2].filter(other => {
    sent[fallen] is not none
      and sent[other] is not none
      and not has_fallen(was, swapped(sent, fallen, other))
  })

  partner = partners.min_by(other => amounts(sent)[other])
    else return Event { ..event, reason: :fell }
  Event { ..event, reason: :swapped(min(fallen, partner), max(fallen, partner)) }
}

fn Model.judged_batch(self, event: Event, news: News) -> Event {
  (spot, id) = (event.spot, event.id)
  is_in_count = @lot(spot, id, :in_count) is not none or news.sent(spot, "") != []
  if news.sent(spot, id).size > 1 and not is_in_count { return conflicting(event) }
  is_unknown = @lot(spot, id, :in_count) == nothing
  if event.was == nothing and not is_unknown {
    if is_in_count { return Event { ..event, kind: :unchanged } }
    return @as_new(
      event,
      batch_ids.filter(other => other < id).flat_map(other => news.sent(spot, other)),
    )
  }

  if is_unknown or amounts(event.was) == amounts(event.sent) {
    if not is_in_count and @lot(spot, id, :on_top) is none {
      return Event { ..event, kind: :new_count }
    }

    if news.is_full { return Event { ..event, kind: :unchanged } }
    return Event { ..event, kind: :repeat, reason: :resent }
  }

  if is_in_count {
    return Event { ..event, kind: :contradiction, reason: :revised_late }
  }

  Event { ..event, reason: :revised }
}

// It's none if the zeros are ignored.
fn Model.judged_zeros(self, event: Event) -> Event? {
  (spot, id) = (event.spot, event.id)
  if @lot(spot, id, :in_count) is some(was) {
    return Event { ..event, was, kind: :contradiction, reason: :zeros_too_late }
  }

  if @lot(spot, id, :on_top) is some(was) { return Event { ..event, was, reason: :zeros } }
  is_waiting = @held.any(hold => {
    hold.spot == spot and hold.id == id and hold.sent != nothing and not hold.is_left_behind
  })

  if not is_waiting { return none }
  was = @took_off(spot, id)?.was else return Event { ..event, kind: :unchanged }
  Event { ..event, was, reason: :zeros }
}

fn Model.as_new(self, event: Event, alongside: [Figures]) -> Event {
  gain = less(event.sent, event.was)
  batches = @figures_of(event.spot, :on_top) + @figures_of(event.spot, :in_count) + alongside.list()
  is_like = @gains.has((event.spot, gain)) or batches.any(batch => amounts(batch) == gain)
  reason: Reason = if is_like and gain.sum() >= 10 { :added_before } else { :no_reason }
  Event { ..event, kind: :new_count, reason }
}

// How many votes too many the event brings, if what's doubtful about it is a mistake.
fn mistake(event: Event) -> [Int; 3] {
  if not is_proposal(event) { return [0, 0, 0] }
  match event.reason {
    :fell | :withdrawn | :zeros =>
      per_candidate(index => min(less(event.sent, event.was)[index], 0))
    :swapped(a, b) => less(event.sent, swapped(event.sent, a, b))
    :added_before | :revised | :came_back => less(event.sent, event.was)
    else => [0, 0, 0]
  }
}

fn ruled_out(event: Event) -> Event { Event { ..event, kind: :contradiction, is_ruled_out: true } }

// Whether it would put its figures on the map, or keep them there.
fn is_taken(event: Event) -> Bool {
  is_proposal(event) or (event.id, event.kind) == ("", :unchanged)
}

// The hold that has ruled these figures out already, or would if it hadn't ended.
fn Model.hold_on(self, event: Event) -> Event? {
  if not is_taken(event) { return none }
  if @held.first_where(hold => hold.is_ruled_out and is_alike(hold, event)) is some(hold) {
    return hold
  }

  last = try @events.last_where(other => {
    is_alike(other, event) and (other.is_ruled_out or is_taken(other))
  })

  if not last.is_ruled_out or last.sent == nothing { return none }
  Event { ..last, reason: :came_back }
}

fn is_alike(one: Event, other: Event) -> Bool {
  (one.spot, one.id) == (other.spot, other.id)
    and amounts(one.sent) == amounts(other.sent)
    and (one.sent == nothing) == (other.sent == nothing)
}

// How far the sums would be above the totals, if all that's proposed were accepted.
fn Model.excess(self, news: News, events: [Event]) -> [Int; 3]? {
  stated = try news.totals().first()
  if news.totals().any(other => amounts(other) != amounts(stated)) { return none }
  var excess = less(added_up(spots.map(spot => @accepted(spot))), stated)
  for event in events.filter(is_proposal) {
    excess = plus(excess, less(event.sent, event.was))
    more = if event.id != "" {
      @took_off(event.spot, event.id)?.was else nothing
    } else if news.has_only_batches(event.spot) {
      added_up(@figures_of(event.spot, :back_again))
    } else {
      @taken_off(event.spot)
    }

    excess = plus(excess, amounts(more))
  }

  excess
}

// Says which figures the totals hold back.
fn Model.weighed(self, news: News, proposed: [Event]) -> List<Event> {
  excess = @excess(news, proposed)
  if excess == [0, 0, 0] { return proposed.list() }
  events = proposed.map(event => {
    Event { ..event, reason: (@hold_on(event) else return event).reason }
  })

  blamed = if excess is some(votes) { blame(events, votes) } else { [] }
  events.map(event => {
    found = blamed.first_where(other => (other.spot, other.id) == (event.spot, event.id))
    if found is some(other) { return ruled_out(other) }
    if @hold_on(event) is none { event } else { ruled_out(event) }
  })
}

// It's all the doubtful events together, or just one, or one in which only the totals show a swap.
fn blame(events: [Event], excess: [Int; 3]) -> List<Event> {
  doubtful = events.filter(event => mistake(event) != [0, 0, 0])
  var together = [0, 0, 0]
  for event in doubtful { together = plus(together, mistake(event)) }
  if together == excess { return doubtful }
  var suspects = doubtful.filter(event => mistake(event) == excess)
  if suspects == [] {
    for event in events.filter(event => event.kind == :new_count) {
      for (a, b) in [(0, 1), (0, 2), (1, 2)] {
        meant = swapped(event.sent, a, b)
        if less(event.sent, meant) == excess
            and excess[a].abs() >= 10
            and not has_fallen(event.was, meant) {
          suspects.push(Event { ..event, reason: :swapped(a, b) })
        }
      }
    }
  }

  if suspects.size == 1 { suspects } else { [] }
}

// The race after these files, if their totals release what's held.
fn Model.released_by(self, news: News) -> Model? {
  stuck = @held
    .filter(hold => hold.id == "" and (hold.is_rejected or not hold.is_ruled_out))
    .map(hold => hold.spot)
  waiting = @held.filter(hold => {
    is_left_out = if hold.id == "" {
      news.is_full_at(hold.spot)
    } else {
      hold.sent != nothing
        and ((news.is_full_at(hold.spot) and not news.keeps(hold.spot, hold.id))
          or hold.is_left_behind
          or news.has_zeros(hold.spot, hold.id))
    }

    hold.is_ruled_out
      and @is_open(hold)
      and not hold.is_rejected
      and not stuck.has(hold.spot)
      and not is_left_out
      and news.sent(hold.spot, "") == []
      and news.sent(hold.spot, hold.id) == []
      and (news.has_only_batches(hold.spot) or not news.is_full_at(hold.spot))
  })

  if waiting == [] or news.totals() == [] { return none }
  var after = copy self
  for hold in waiting {
    after.held.retain(other => other != hold)
    if hold.id != "" {
      after.put_batch(hold.spot, hold.id, hold.sent)
    } else if hold.sent == nothing {
      after.withdraw_count(hold.spot)
    } else {
      after.counts[hold.spot] = hold.sent
      if not has_fallen(hold.was, hold.sent) {
        after.gains.push((hold.spot, less(hold.sent, hold.was)))
      }
    }

    release = Event { ..hold, kind: :correction, reason: :released, is_ruled_out: false }
    after.events.push(Event { ..release, minute: news.minute, held_at: hold.minute })
  }

  // These totals say nothing of a place that stays held.
  events = after.proposed(news).map(event => {
    if news.is_full or news.sent(event.spot, "") != [] or not stuck.has(event.spot) { return event }

    ruled_out(Event { ..event, reason: (@hold_on(event) else return event).reason })
  })

  after.accept(news, after.overruled(news, events))
  if news.totals().all(stated => amounts(stated) == amounts(after.sums())) { after } else { none }
}

fn Model.accept(edit self, news: News, events: [Event]) {
  for event in events {
    is_held = event.kind == :contradiction
    if event.id != "" and event.sent == nothing and event.kind == :unchanged {
      @held.retain(hold => (hold.spot, hold.id) != (event.spot, event.id) or hold.is_ruled_out)
      for edit hold in @held {
        if (hold.spot, hold.id) == (event.spot, event.id) { hold.is_left_behind = true }
      }
    } else if event.id != "" {
      @held.retain(hold => {
        (hold.spot, hold.id) != (event.spot, event.id) or hold.minute == event.minute
      })

      if news.sent(event.spot, "") == [] {
        @put_batch(event.spot, event.id, if is_held { nothing } else { event.sent })
      } else {
        @set_lot(event.spot, event.id, :in_count, event.sent)
      }
    } else if news.has_only_batches(event.spot) {
      @held.retain(
        hold => hold.spot != event.spot
          or (hold.id != "" and (hold.is_ruled_out or news.keeps(hold.spot, hold.id)))
      )
      for edit hold in @held {
        if hold.spot == event.spot and not news.keeps(hold.spot, hold.id) {
          hold.is_left_behind = true
        }
      }

      if not is_held { @withdraw_count(event.spot) }
    } else {
      @put_count(event)
    }

    if is_held { @held.push(event) }
    @events.push(event)
  }
}

// A count includes every batch so far, even if either of them is held, or the batch was withdrawn.
fn Model.put_count(edit self, event: Event) {
  (spot, is_held) = (event.spot, event.kind == :contradiction)
  if event.kind == :new_count
      or (event.reason == :accepted and not has_fallen(event.was, event.sent)) {
    @gains.push((spot, less(event.sent, event.was)))
  }

  if is_held
      and event.sent == nothing
      and (@wiped.has(spot) or (@counts.get(spot) else nothing) == nothing) {
    @wiped[spot] = @each_batch_of(event)
  } else {
    _ = @wiped.swap_remove(spot)
  }

  @counts[spot] = if is_held { event.was } else { event.sent }
  @lots.retain(lot => lot.spot != spot or lot.standing != :back_again)
  for edit lot in @lots {
    if lot.spot == spot { lot.standing = :in_count }
  }

  for id in batch_ids {
    so_far = if event.sent == nothing { @held } else { @events }
    was_sent = so_far.any(earlier => earlier.spot == spot and earlier.id == id)
      or (event.sent != nothing and @set_aside.has((spot, id)))
    if not was_sent or @lot(spot, id, :in_count) is not none { continue }

    // If it was held, who knows which version?
    @lots.push(Lot { spot, id, standing: :in_count, figures: @gone(spot, id) else nothing })
  }

  @held.retain(hold => hold.spot != spot or hold.minute == event.minute)
  if event.sent == nothing and not is_held { @withdraw_count(spot) }
}

fn Model.withdraw_count(edit self, spot: Spot) {
  @counts[spot] = nothing
  _ = @wiped.swap_remove(spot)
  @gains.retain(gain => gain.0 != spot)
  @lots.retain(lot => lot.spot != spot or lot.standing != :in_count)
  for lot in @lots.filter(lot => lot.spot == spot and lot.standing == :back_again) {
    @set_lot(spot, lot.id, :back_again, nothing)
    @set_lot(spot, lot.id, :on_top, lot.figures)
  }
}

fn Model.put_batch(edit self, spot: Spot, id: Str, figures: Figures) {
  if @lot(spot, id, :in_count) is none {
    @set_lot(spot, id, :on_top, figures)
  } else if @held.any(hold => hold.spot == spot and hold.id == "" and hold.sent == nothing) {
    @set_lot(spot, id, :back_again, figures)
  }
}

fn Model.set_lot(edit self, spot: Spot, id: Str, standing: Standing, figures: Figures) {
  @lots.retain(lot => lot.spot != spot or lot.id != id or lot.standing != standing)
  if figures == nothing { return }
  @lots.push(Lot { spot, id, standing, figures })
  if standing != :back_again { @last_taken[(spot, copy id)] = figures }
}
