// Finds what each row of a file of decisions names, in one race.
import ./decision { Decision, Subject }
import ./rejudging
import ./requests { Request, refusal }
import ./snapshot { Race }
import ./standing { Standing, reach_of }
import ./timeline { Timeline }
import ./votes { Votes }

// A row, and what the desk has for its time and its count, batch or totals.
data Lookup {
  row: read Request,
  versions: List<Votes>,     // all that were sent
  is_on_withdrawal: Bool,    // the row's blank `sent` means that nothing was
  own: List<Decision> = [],  // the earlier decisions that this row could have made
}

// What a row names, and the other versions that were sent at its time.
pub data Named { subject: Subject, rivals: List<Votes> }

// Returns what each row names, or fails with Unreadable. It's none for a row that no longer names
// one thing, but only repeats what it said before.
pub fn find_all(
  rows: [Request],
  earlier: [Decision],
  decided: Standing,
  night: Timeline,
) -> List<Named?> {
  by_name = earlier.group_by(each => (each.subject.time, each.subject.item))
  lookups = rows.map(row => Lookup(row, by_name.get((row.time, row.item)) else [], night))

  // Finding the releases takes judging the whole night, so it's only done if a row needs them.
  releases = if lookups.all(lookup => lookup.versions.any(sent => lookup.fits(sent))) {
    List<Subject>()
  } else {
    releases_in(rows[0].race, night, decided)
  }

  lookups.map(lookup => {
    subject = try lookup.subject(night, releases)
    some(Named { subject, rivals: lookup.versions.filter(version => version != subject.sent) })
  })
}

// `earlier` has the decisions with the row's time and item.
fn Lookup.new(row: Request, earlier: [Decision], night: Timeline) -> Lookup {
  is_on_withdrawal = names_withdrawal(row, earlier)
  var lookup = Lookup { row, versions: versions_at(row, night), is_on_withdrawal }

  // As a discard, a withdrawal's row may have named the figures that took its place.
  lookup.own = earlier.filter(each => {
    lookup.fits(each.subject.sent)
      or (is_on_withdrawal and row.action is :undo and each.action is :discard)
  })

  lookup
}

// A blank `sent` names only a withdrawal if `accepted` is filled in, which is how the list shows
// one, or if that withdrawal has been decided before. A discard is about its whole time anyway.
fn names_withdrawal(row: Request, earlier: [Decision]) -> Bool {
  row.sent.is_empty()
    and row.action is not :discard
    and (row.has_accepted or earlier.any(each => each.is_on_withdrawal()))
}

fn versions_at(row: Request, night: Timeline) -> List<Votes> {
  item = row.item else return (night.delivery_at(row.time) else return []).news.totals
  (night.sendings(item, time => time != row.time).first() else return []).versions
}

// These are the only lines of the list whose figures weren't sent at their time.
fn releases_in(race: Race, night: Timeline, decided: Standing) -> List<Subject> {
  rejudging.judge(night, decided).findings.filter_map(line => {
    held_at = try line.held_at()
    some(Subject { time: line.time, race, item: line.item(), sent: line.sent, held_at })
  })
}

// Whether the row could be about these figures.
fn Lookup.fits(self, sent: Votes) -> Bool {
  if @is_on_withdrawal { sent.is_withdrawal() } else { @row.fits(sent) }
}

fn Lookup.subject(self, night: Timeline, releases: [Subject]) -> Subject? {
  if @row.action is :accept | :reject and @row.item is none {
    fail refusal(@row.number, "can't {@row.action.name} totals, which are never published")
  }

  found = @matches(night, releases)
  if @row.action is :undo and @to_undo(found) is some(subject) { return subject }
  if found is [only] { return only }
  if @was_said_before() { return none }
  if found.is_empty() { fail refusal(@row.number, "names nothing that was sent") }
  fail refusal(@row.number, "names several versions, so sent has to choose one")
}

// All on the desk that the row could name.
fn Lookup.matches(self, night: Timeline, releases: [Subject]) -> List<Subject> {
  var found = @versions.filter(sent => @fits(sent)).map(sent => @subject_with(sent))
  if found.is_empty() { found = @matching_releases(night, releases) }
  if @row.action is not :discard or found.size == 1 { return found }

  // A discard needs neither a version nor any totals.
  names_race =
    @row.item is none and @row.sent.is_empty() and night.delivery_at(@row.time) is not none
  if names_race or found.size > 1 { [@subject_with(Votes {})] } else { [] }
}

fn Lookup.subject_with(self, sent: Votes) -> Subject {
  Subject { time: @row.time, race: @row.race, item: @row.item, sent }
}

fn Lookup.matching_releases(self, night: Timeline, releases: [Subject]) -> List<Subject> {
  listed =
    releases.filter(each => each.time == @row.time and each.item == @row.item and @fits(each.sent))
  if not listed.is_empty() { return listed }

  // The line for a release is gone once it's rejected or discarded, but can be decided again while
  // the sending that was held is on the desk.
  last = @own.last_where(each => each.subject.held_at is not none and @fits(each.subject.sent))
    else return []
  held = reach_of(Decision { ..last, action: :reject }, night, Set()).sendings
  if held.is_empty() { [] } else { [last.subject] }
}

// An undo goes by the row's own live decision, whatever has become of its line. Of several, a
// withdrawal's row takes the last, once it no longer matches one thing.
fn Lookup.to_undo(self, found: [Subject]) -> Subject? {
  live = @own.filter(each => each.is_live())
  if live.size == 1 or (@is_on_withdrawal and found.size != 1) {
    live.last()?.subject
  } else {
    none
  }
}

// Whether the row was taken before its line went, or gained another version.
fn Lookup.was_said_before(self) -> Bool {
  if @row.action is :undo {
    return not @own.is_empty() and not @own.any(each => each.is_live())
  }

  if @is_on_withdrawal { return @own.any(each => each.action == @row.action) }
  @own.count(each => each.action == @row.action and each.is_live()) == 1
}
