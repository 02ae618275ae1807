// Finds what the rows for one race name, and adds their decisions to that race's.
import ./decision { Decision, Subject }
import ./overruling
import ./requests { Request, refusal }
import ./revising
import ./snapshot { Race }
import ./standing { Standing, reach_of }
import ./timeline { Timeline }
import ./votes { Votes }

// A new decision's number is its row's, counted on from `last_number`.
pub fn hear(
  requests: [Request],
  earlier: [Decision],
  night: Timeline,
  last_number: Int,
  now: Moment,
) -> List<Decision> {
  by_name = earlier.group_by(each => (each.subject.time, each.subject.item))
  var rows = requests.list()
  for edit row in rows {
    if by_name.get((row.time, row.item)) is some(own) and own.any(each => each.is_on_withdrawal()) {
      row.keep_to_withdrawal()
    }
  }

  before = Standing(earlier, night)
  releases = if rows.all(row => not sent_as_named(row, night).is_empty()) {
    List<Subject>()
  } else {
    releases_in(rows[0].race, night, before)
  }

  var heard = List<Decision>()
  for row in rows {
    if row.action is :accept | :reject and row.item is none {
      fail refusal(row.row, "can't {row.action.name} totals, which are never published")
    }

    subject =
      subject_of(row, night, releases, by_name.get((row.time, row.item)) else []) else continue
    files = if row.action is :discard { night.delivery_at(row.time)?.files } else { none }
    rivals = versions_at(row, night).filter(version => version != subject.sent)
    heard.push(Decision {
      number: last_number + row.row,
      action: row.action,
      subject,
      by: row.by,
      note: row.note,
      decided_at: now,
      files: files else Set(),
      rivals: if row.action is :accept { rivals } else { none },
    })
  }

  var decisions = revising.revised(
    earlier, before, heard, night,
  ) catch revising.Disagreement(both) {
    fail refusal(both.later - last_number, "disagrees with row {both.earlier - last_number}")
  }

  after = Standing(decisions, night)
  if late_change(decisions.filter(each => each.number > last_number), night, after)
      is some(number) {
    fail refusal(
      number - last_number,
      "can't accept a change to a batch that an earlier count includes",
    )
  }

  standing = Set.of(after.numbers())
  for edit each in decisions {
    if each.number > last_number and each.is_live() {
      each.is_repeat = not standing.has(each.number)
    }
  }

  decisions
}

// Whether a count includes a batch can depend on the other decisions, so this tries them out.
fn late_change(taken: [Decision], night: Timeline, decided: Standing) -> Int? {
  accepts =
    taken.filter(each => each.action is :accept and each.subject.item?.part is some(:batch(_)))
  if accepts.is_empty() { return none }
  late = overruling.lines_where(overruling.judge(night, decided), line => {
    line.issue is some(:batch_revised_late | :batch_cancelled_late)
  })

  accepts.first_where(each => late.has((each.subject.time, each.subject.item)))?.number
}

// It's none for a row that no longer names one thing, but only repeats what it said before.
fn subject_of(row: Request, night: Timeline, releases: [Subject], earlier: [Decision]) -> Subject? {
  // As a discard, a withdrawal's row may have named the figures that took its place.
  own = earlier.filter(each => {
    names(row, each.subject)
      or (row.is_on_withdrawal and row.action is :undo and each.action is :discard)
  })

  live = own.filter(each => each.is_live() and (each.action == row.action or row.action is :undo))
  if row.action is :undo and live is [only] { return only.subject }
  var found = sent_as_named(row, night)
  if found.is_empty() { found = releases.filter(release => names(row, release)) }
  if found is [only] { return only }

  // The line for a release is gone once it's rejected or discarded, but can be decided again.
  if found.is_empty()
      and own.last_where(each => each.subject.held_at is not none and row.fits(each.subject.sent))
        is some(last)
      and not reach_of(Decision { ..last, action: :reject }, night, Set()).sendings.is_empty() {
    return last.subject
  }

  // A discard needs neither a version nor any totals.
  names_race = row.item is none and row.sent.is_empty() and night.delivery_at(row.time) is not none
  if row.action is :discard and (names_race or not found.is_empty()) {
    return Subject { time: row.time, race: row.race, item: row.item, sent: Votes {} }
  }

  // The withdrawal is gone.
  if row.is_on_withdrawal {
    if row.action is :undo and live.last() is some(last) { return last.subject }
    if own.any(each => each.action == row.action) { return none }
  }

  if live.size == 1 or (row.action is :undo and live.is_empty() and not own.is_empty()) {
    return none
  }

  if found.size > 1 {
    fail refusal(row.row, "names several versions, so sent has to choose one")
  }

  fail refusal(row.row, "names nothing that was sent")
}

fn names(row: Request, subject: Subject) -> Bool {
  row.time == subject.time and row.item == subject.item and row.fits(subject.sent)
}

// All that the row's time has for its count, batch or totals.
fn versions_at(row: Request, night: Timeline) -> List<Votes> {
  item = row.item else return (night.delivery_at(row.time) else return []).news.totals
  (night.sendings(item, time => time != row.time).first() else return []).versions
}

fn sent_as_named(row: Request, night: Timeline) -> List<Subject> {
  versions_at(row, night)
    .filter(sent => row.fits(sent))
    .map(sent => Subject { time: row.time, race: row.race, item: row.item, sent })
}

// These are the only lines of the list whose figures weren't sent at their time.
fn releases_in(race: Race, night: Timeline, decided: Standing) -> List<Subject> {
  overruling.judge(night, decided).findings.filter_map(line => {
    some(Subject {
      time: line.time,
      race,
      item: line.item(),
      sent: line.sent,
      held_at: try line.held_at(),
    })
  })
}
