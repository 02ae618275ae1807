// Finds what the rows for one race name, and adds their decisions to that race's.
import ./decision { Decision, Subject }
import ./overruling
import ./requests { Request, refusal }
import ./snapshot { Race }
import ./standing { Standing }
import ./timeline { Timeline }
import ./votes { Votes }

// A new decision's number is its row's, counted on from `last_number`.
pub fn hear(
  rows: [Request],
  earlier: [Decision],
  night: Timeline,
  last_number: Int,
  now: Moment,
) -> List<Decision> {
  var decisions = earlier.list()
  releases = if rows.all(row => not sent_as_named(row, night).is_empty()) {
    List<Subject>()
  } else {
    releases_in(rows[0].race, night, Standing(earlier, night))
  }

  for row in rows {
    if row.action is :undo { fail refusal(row.row, "has a decision that isn't ready yet") }

    if row.action is :accept | :reject and row.item is none {
      fail refusal(row.row, "can't {row.action.name} totals, which are never published")
    }

    decisions.push(Decision {
      number: last_number + row.row,
      action: row.action,
      subject: subject_of(row, night, releases),
      by: row.by,
      note: row.note,
      decided_at: now,
      files: if row.action is :discard {
        night.delivery_at(row.time)?.files else Set()
      } else {
        Set()
      },
    })
  }

  refuse_late_changes(rows, decisions, night)
  decisions
}

// Whether a count includes a batch can depend on the other decisions, so this tries them out.
fn refuse_late_changes(rows: [Request], decisions: [Decision], night: Timeline) {
  accepts = rows.filter(row => row.action is :accept and row.item?.part is some(:batch(_)))
  if accepts.is_empty() { return }
  late = overruling.lines_where(overruling.judge(night, Standing(decisions, night)), line => {
    line.issue is some(:batch_revised_late | :batch_cancelled_late)
  })

  for row in accepts {
    if late.has((row.time, row.item)) {
      fail refusal(row.row, "can't accept a change to a batch that an earlier count includes")
    }
  }
}

fn subject_of(row: Request, night: Timeline, releases: [Subject]) -> Subject {
  var found = sent_as_named(row, night)
  if found.is_empty() { found = releases.filter(release => names(row, release)) }
  if found is [only] { return only }

  // A discard needs neither a version nor any totals.
  names_race = row.item is none and row.sent.is_empty() and night.delivery_at(row.time) is not none
  if row.action is :discard and (names_race or not found.is_empty()) {
    return Subject { time: row.time, race: row.race, item: row.item, sent: Votes {} }
  }

  if found.size > 1 {
    fail refusal(row.row, "names several versions, so sent has to choose one")
  }

  fail refusal(row.row, "names nothing that was sent")
}

fn names(row: Request, subject: Subject) -> Bool {
  row.time == subject.time and row.item == subject.item and row.fits(subject.sent)
}

fn sent_as_named(row: Request, night: Timeline) -> List<Subject> {
  versions = if row.item is some(item) {
    (night.sendings(item, time => time != row.time).first() else return []).versions
  } else {
    (night.delivery_at(row.time) else return []).news.totals
  }

  versions
    .filter(sent => row.fits(sent))
    .map(sent => Subject { time: row.time, race: row.race, item: row.item, sent })
}

// These are the only lines of the list whose figures weren't sent at their time.
fn releases_in(race: Race, night: Timeline, decided: Standing) -> List<Subject> {
  overruling.judge(night, decided).findings.filter_map(line => {
    some(Subject {
      time: line.time,
      race,
      item: line.item(),
      sent: line.sent,
      held_at: try line.held_at,
    })
  })
}
