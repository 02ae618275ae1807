// What an editor's decisions cover, for the slow model. It shares no code with the auditor.
import ./nights {
  Figures, KnownRace, Section, Spot, amounts, batch_ids, has_full, has_zeros, nothing, versions,
}

pub type Verb = accept | reject | dismiss | discard

// It has no spot if it's about the totals, or is a discard.
pub data Choice {
  verb: Verb,
  minute: Int,
  spot: Spot? = none,
  id: Text = "",
  figures: Figures = nothing,
  sent_at: Int,               // earlier than the minute for a release
  reaches_back: Bool = true,  // false for an accept of what's published anyway
}

// One race's whole night, and decisions that are each on a different count or batch.
pub data Choices { night: List<Section> = [], list: List<Choice> = [] }

const race = KnownRace.alder_mayor

pub fn Choices.discards(self, minute: Int) -> Bool {
  @list.any(choice => choice.verb == :discard and choice.minute == minute)
}

pub fn is_same(one: Figures, other: Figures) -> Bool {
  amounts(one) == amounts(other) and (one == nothing) == (other == nothing)
}

fn Choices.had_votes(self, before: Int, spot: Spot, id: Str) -> Bool {
  minutes_in(0, before).any(minute => versions(@night, race, minute, spot, id) != [])
}

// The versions that were sent at this minute, where `nothing` is a withdrawal.
pub fn Choices.said(self, minute: Int, spot: Spot, id: Str) -> List<Figures> {
  sent = versions(@night, race, minute, spot, id)
  if sent != [] or versions(@night, race, minute, spot, "") != [] { return sent }
  is_full = has_full(@night, race, minute)
  is_withdrawn = if id != "" {
    (is_full or has_zeros(@night, race, minute, spot, id)) and @had_votes(minute, spot, id)
  } else {
    is_full
      and (@had_votes(minute, spot, "")
        or minutes_in(0, minute + 1).any(at => @wipes_batches(at, spot)))
  }

  if is_withdrawn { [nothing] } else { [] }
}

fn Choices.wipes_batches(self, minute: Int, spot: Spot) -> Bool {
  has_full(@night, race, minute)
    and batch_ids.all(id => versions(@night, race, minute, spot, id) == [])
    and batch_ids.any(id => @had_votes(minute, spot, id))
}

// What a decision sees of a minute. It doesn't see a discarded one, unless that's its own.
fn Choices.seen(self, choice: Choice, minute: Int, id: Str) -> List<Figures> {
  if @discards(minute) and minute != choice.sent_at { return [] }
  @said(minute, choice.spot else return [], id)
}

fn Choices.has_new_batch(self, choice: Choice, minute: Int) -> Bool {
  batch_ids.any(id => {
    earlier = minutes_in(0, minute).map(at => @seen(choice, at, id)).filter(sent => sent != [])
    last: List<Figures> = earlier.last() else [nothing]
    now = @seen(choice, minute, id)
    now.size > last.size or now.any(sent => not last.any(other => is_same(sent, other)))
  })
}

// Whether these figures, sent at this minute, repeat those that the choice is about.
fn Choices.repeats(
  self,
  choice: Choice,
  minute: Int,
  spot: Spot,
  id: Str,
  figures: Figures,
) -> Bool {
  if (choice.spot, choice.id) != (some(spot), id) { return false }
  sent = @seen(choice, minute, id)
  if not sent.has(figures) or not is_same(figures, choice.figures) { return false }
  if sent.has(choice.figures) and figures != choice.figures { return false }

  known = @seen(choice, choice.sent_at, id)
  (first, last) = (min(minute, choice.sent_at), max(minute, choice.sent_at))
  minutes_in(first, last + 1).all(at => {
    between = @seen(choice, at, id)
    is_new_conflict = between.size > known.size
      or between.any(version => not known.any(other => is_same(version, other)))
    (between == [] or between.any(version => is_same(version, choice.figures)))
      and (choice.verb == :reject or not is_new_conflict)
      and not (id == "" and at > first and @has_new_batch(choice, at))
  })
}

// The choice with this verb that covers those figures.
pub fn Choices.covering(
  self,
  verb: Verb,
  minute: Int,
  spot: Spot,
  id: Str,
  figures: Figures,
) -> Choice? {
  copy @list.first_where(
    choice => choice.verb == verb and @repeats(choice, minute, spot, id, figures)
  )
}

pub fn Choices.accepts(self, minute: Int, spot: Spot, id: Str, figures: Figures) -> Bool {
  @covering(:accept, minute, spot, id, figures) is some(choice)
    and (minute >= choice.minute or choice.reaches_back)
}

// Whether this is the first time that what's accepted came with other versions.
pub fn Choices.ends_conflict(self, minute: Int, spot: Spot, id: Str, figures: Figures) -> Bool {
  first = minutes_in(0, minute + 1).find_where(at => {
    sent = @said(at, spot, id)
    sent.size > 1 and sent.any(version => @accepts(at, spot, id, version))
  })

  first == minute and @accepts(minute, spot, id, figures)
}

pub fn Choices.rejects(self, minute: Int, spot: Spot, id: Str, figures: Figures) -> Bool {
  if @covering(:reject, minute, spot, id, figures) is not none { return true }
  not @accepts(minute, spot, id, figures) and @list.any(choice => {
    choice.verb == :accept and @seen(choice, choice.sent_at, id).any(other => {
      other != choice.figures
        and choice.minute == choice.sent_at
        and @repeats(Choice { ..choice, verb: :reject, figures: other }, minute, spot, id, figures)
    })
  })
}

// Whether every version of it at this minute is rejected.
pub fn Choices.bars(self, minute: Int, spot: Spot, id: Str) -> Bool {
  if not @list.any(choice => choice.spot == spot and choice.id == id) { return false }
  sent = @said(minute, spot, id)
  sent != [] and sent.all(figures => @rejects(minute, spot, id, figures))
}

fn minutes_in(from: Int, until: Int) -> List<Int> { List.filled_by(until - from, at => from + at) }
