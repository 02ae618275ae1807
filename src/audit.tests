// Generated nights, from their XML to the published tables, against the rules in NOTES.md.
import ./change { Verdict }
import ./charts
import ./helpers {
  Cells, audit_of, by_heading, checks_csv, checks_of, in_any_order, log_of, minute_of, tables_of,
}
import ./nights {
  Figures, KnownRace, Report, Section, Spot, added_up, amounts, as_sent, candidates, files_of,
  has_full, night_until, nothing, per_candidate, reports_after, respelled, run, spot_of, spots,
  sums_as_sent, up_to, wards,
}
import ./reports

// A night has files at this many minutes.
type Length = Int where 2 <= it <= 9

// Some rules take several rare steps in a row to reach, so a run of their test has many nights.
type Nights = Int where 10 <= it <= 20

fn rows_of(text: Str, race: KnownRace) -> List<Cells> {
  var rows = by_heading(text)
  rows.retain(row => row["contest"] == race.contest and row["county"] == race.county)
  rows
}

// The "votes" cells of the race's rows that have all these words, added up for each candidate.
fn cell_sums(text: Str, race: KnownRace, words: [Str] = []) -> Figures {
  rows = rows_of(text, race).filter(row => words.all(word => row.any((_, cell) => cell == word)))
  added_up(rows.map(row => {
    var figures = nothing
    figures[candidates.find(row["candidate"]) else panic("who?")] = row["votes"].to_int()
    figures
  }))
}

fn shown(text: Str, race: KnownRace, spot: Spot) -> Figures {
  cell_sums(text, race, [spot.ward, spot.method])
}

fn cells_of(race: KnownRace, spot: Spot) -> Text {
  "{race.contest},{race.county},{spot.ward},{spot.method}"
}

fn has_row(text: Str, cells: Str, kind: Str) -> Bool {
  text.lines().any(row => row.contains(cells) and row.contains(",{kind},"))
}

fn is_within(figures: Figures, limits: Figures) -> Bool {
  [0, 1, 2].all(index => amounts(figures)[index] <= amounts(limits)[index])
}

fn without_totals(night: [Section]) -> List<Section> {
  night.map(section => Section { ..section, totals: nothing })
}

test "without totals, every place shows what its files add up to" (length: Length) {
  night = without_totals(night_until(length))
  text = charts.methods(run(night))
  for race in KnownRace.all {
    for spot in spots {
      expect shown(text, race, spot) == as_sent(night, race, length, spot)
    }
  }
}

test "totals can hold the newest count back, but never put another in its place" (length: Length) {
  night = night_until(length)
  text = charts.methods(run(night))
  for race in KnownRace.all {
    for spot in spots.filter(spot => spot.method == "day") {
      is_held = text.contains("{cells_of(race, spot)},held,")
      expect shown(text, race, spot)
        == if is_held { nothing } else { as_sent(night, race, length, spot) }
    }
  }
}

test "the tables add up, and have a blank wherever nothing was accepted" (length: Length) {
  audit = run(night_until(length))
  (by_method, by_precinct) = (charts.methods(audit), charts.precincts(audit))
  for race in KnownRace.all {
    expect cell_sums(charts.counties(audit), race) == cell_sums(by_precinct, race)
    for ward in wards {
      expect cell_sums(by_precinct, race, [ward]) == cell_sums(by_method, race, [ward])
    }

    expect cell_sums(by_method, race, ["held"]) == nothing
    expect cell_sums(by_method, race, ["not reported"]) == nothing
    expect cell_sums(by_precinct, race, ["not reported"]) == nothing
  }
}

fn everything(audit: Audit) -> List<List<Text>> { in_any_order(tables_of(audit)) }

test "the order of the files changes no row, and nor does a second copy" (length: Length) {
  files = files_of(night_until(length))
  expect everything(audit_of(files)) == everything(audit_of(files.reversed() + files))
}

test "no published figure falls without a line in the log" (length: Length) {
  night = night_until(length)
  for minute in 1..length {
    before = charts.methods(run(up_to(night, minute - 1)))
    audit = run(up_to(night, minute))
    (after, log) = (charts.methods(audit), reports.corrections(audit))
    for race in KnownRace.all {
      for spot in spots {
        (was, now) = (shown(before, race, spot), shown(after, race, spot))
        if was == nothing or (now != nothing and is_within(was, now)) { continue }
        expect log.contains("21:0{minute}:00Z,{cells_of(race, spot)},")
      }
    }
  }
}

test "a figure that ends up lower has a correction, even if it was held on the way" (
  count: Nights,
) {
  set_time_limit(120s)
  race = KnownRace.alder_mayor
  for _ in 0..count {
    var audit = Audit.new(), highest = spots.map(_ => nothing)
    for sections in night_until(10).chunks_by(section => section.minute) {
      audit.apply(files_of(sections).map(xml => snapshot.parse(xml)))
      (text, log) = (charts.methods(audit), reports.corrections(audit))
      checks = checks_csv(audit)
      for index, spot in spots {
        (now, place) = (shown(text, race, spot), cells_of(race, spot))
        if has_row(log, "21:0{sections[0].minute}:00Z,{place},", "correction") {
          highest[index] = now
        } else if not has_row(checks, place, "contradiction") {
          expect is_within(highest[index], now)
          highest[index] = now
        }
      }
    }
  }
}

test "a full file that only says the same again adds nothing" (length: Length) {
  night = night_until(length)
  var file = Section { minute: length, is_full: true, race: :alder_mayor }
  file.reports = reports_after(night, file)
  again = Section { ..file, minute: length + 1 }
  (once, twice) = (run(night + [file]), run(night + [file, again]))
  expect charts.precincts(twice) == charts.precincts(once)

  // A contradiction that's sent again is logged again.
  for verdict in Verdict.all.filter(verdict => verdict is :new_count | :correction | :repeat) {
    expect twice.count(verdict) == once.count(verdict)
  }
}

// The versions of a batch that a count from before this minute can be known to include.
fn known_versions(night: [Section], log: Str, minute: Int, spot: Spot, id: Str) -> List<Text> {
  race = KnownRace.alder_mayor
  var known = List<Text>()
  for earlier in 0..minute {
    sent = nights.versions(night, race, earlier, spot, id).map(nights.describe)
    start = "21:0{earlier}:00Z,{cells_of(race, spot)},{id},"
    if sent != [] and nights.versions(night, race, earlier, spot, "") != [] {
      known = sent
    } else if not has_row(log, start, "contradiction") {
      known.append(sent)
      for row in log.lines().filter(row => row.contains("{start}correction,newer totals")) {
        known.push(row.cut_last(',').1 else panic("it has cells"))
      }
    }
  }

  known
}

test "a batch is only said to differ from a version that its count is known to have" (
  count: Nights,
) {
  set_time_limit(120s)
  for _ in 0..count {
    night = night_until(10).filter(section => section.race == :alder_mayor)
    log = reports.corrections(run(night))
    for row in by_heading(log).filter(row => row["problem"].ends_with("part of a count")) {
      known = known_versions(night, log, minute_of(row["time"]), spot_of(row), row["batch"])
      expect known.has(row["accepted"])
    }
  }
}

test "a full file leaves no older vote on the map that it doesn't have itself" (length: Length) {
  night = night_until(length)
  for last in night.filter(section => section.is_full) {
    text = charts.methods(run(up_to(night, last.minute)))
    own = night.filter(section => section.minute == last.minute)
    for spot in spots {
      expect is_within(shown(text, last.race, spot), as_sent(own, last.race, last.minute, spot))
    }
  }
}

fn map_of(audit: Audit, race: KnownRace) -> List<Figures> {
  text = charts.methods(audit)
  spots.map(spot => shown(text, race, spot))
}

// Totals for a race with no votes still have to name a candidate.
fn stating(minute: Int, race: KnownRace, sums: Figures) -> Section {
  Section { minute, race, totals: added_up([sums, [0, none, none]]) }
}

test "totals that fit all that the files said bring all of it to the map" (is_full: Bool) {
  race = KnownRace.alder_mayor
  var night = without_totals(night_until(3))
  doubtful = Section { ..stating(3, race, sums_as_sent(night, race, 2)), is_full }
  night.push(Section { ..doubtful, reports: reports_after(night, doubtful) })
  next = Section { minute: 4, race }
  night.push(Section { ..next, reports: reports_after(night, next) })

  // The files' sums have two kinds of batch that aren't waiting for totals: one that they've agreed
  // without, and one that was revised while the count that included it still stood.
  waiting = run(night)
  if checks_of(waiting).any(row => row.starts_with("review") and row.contains("totals disagree"))
      or log_of(waiting).any(row => row.starts_with("21:04") and row.contains("part of a count")) {
    return
  }

  audit = run(night + [stating(5, race, sums_as_sent(night, race, 5))])
  expect map_of(audit, race) == spots.map(spot => as_sent(night, race, 5, spot))
}

test "totals alone change the map only if it then agrees with them exactly" (length: Length) {
  (night, race) = (night_until(length), KnownRace.alder_mayor)
  (before, sums) = (map_of(run(night), race), sums_as_sent(night, race, length))
  for totals in [sums, added_up([sums, [1, none, none]]), sums_as_sent(night, race, length - 2)] {
    audit = run(night + [stating(length, race, totals)])
    if map_of(audit, race) == before { continue }
    expect amounts(cell_sums(charts.counties(audit), race)) == amounts(totals)
  }
}

test "the county table says that totals agree only of the figures that they state" (
  length: Length,
  is_full: Bool,
) {
  (night, race) = (night_until(length), KnownRace.alder_mayor)
  figures = cell_sums(charts.counties(run(night)), race)
  var last = Section { minute: length + 1, is_full, race }
  last.reports = reports_after(night, last)
  text = charts.counties(run(night + [stating(length, race, figures), last]))
  expect amounts(cell_sums(text, race)) == amounts(figures)
    or not text.lines().any(row => row.starts_with("Mayor,Alder,") and row.contains(",agree,"))
}

test "a batch that's sent a second time adds nothing to the map" (length: Length, is_full: Bool) {
  (night, race) = (night_until(length), KnownRace.alder_mayor)
  var first = Section { minute: length, is_full, race }
  first.reports = reports_after(night, first)
  again = Section { minute: length + 1, race, reports: first.reports.filter(each => each.id != "") }
  expect map_of(run(night + [first, again]), race).map(amounts)
    == map_of(run(night + [first]), race).map(amounts)
}

test "a batch that was sent before a count is never added on top of that count" (count: Nights) {
  set_time_limit(120s)
  (race, spot) = (KnownRace.alder_mayor, Spot { ward: "north", method: "mail" })
  for _ in 0..count {
    night = night_until(8).filter(section => section.race == race)
    batches = night.flat_map(section => section.reports).filter(report => {
      report.spot == spot and report.id != "" and amounts(report.figures) != [0, 0, 0]
    })

    // No night has figures this large, so they were never ruled out.
    figures: Figures = [9000, 8000, 7000]
    var audit = run(night + [Section { minute: 8, race, reports: [Report { spot, figures }] }])
    for index, report in batches {
      again = Section { minute: 9 + index, race, reports: [report] }
      audit.apply(files_of([again]).map(xml => snapshot.parse(xml)))
      expect shown(charts.methods(audit), race, spot) == figures
    }
  }
}

// What the list to check says that the totals have ruled out, withdrawals aside.
fn ruled_out(audit: Audit, race: KnownRace) -> List<Report> {
  rows = rows_of(checks_csv(audit), race)
    .filter(row => row["problem"].ends_with("totals disagree)") and row["sent"] != "")
  rows.map(row => {
    figures = per_candidate(index => {
      (try row["sent"].cut_text("{candidates[index]} ").1).cut(' ').0.to_int()
    })

    Report { spot: spot_of(row), id: row["batch"], figures, says_reported: true }
  })
}

test "sending ruled-out figures again doesn't get them onto the map" (length: Length) {
  (night, race) = (night_until(length), KnownRace.alder_mayor)
  before = run(night)
  for report in ruled_out(before, race) {
    for figures in [report.figures, respelled(report.figures)] {
      again = Section { minute: length, race, reports: [Report { ..report, figures }] }
      expect map_of(run(night + [again]), race) == map_of(before, race)
    }
  }
}

test "whatever comes between, ruled-out figures aren't accepted without totals" (length: Length) {
  race = KnownRace.alder_mayor
  for _ in 0..5 {
    whole = night_until(length + 3)
    start = up_to(whole, length - 1)
    night = start + without_totals(whole[start.size..])
    before = run(night)
    for report in ruled_out(run(start), race) {
      after = run(night + [Section { minute: length + 3, race, reports: [report] }])
      expect after.count(:new_count) == before.count(:new_count)
      expect after.count(:correction) == before.count(:correction)
      limit = if report.id == "" {
        nothing
      } else {
        shown(charts.methods(before), race, report.spot)
      }

      expect is_within(shown(charts.methods(after), race, report.spot), limit)
    }
  }
}

test "a place is never held without an open problem and a line in the log" (length: Length) {
  audit = run(night_until(length))
  (text, log) = (charts.methods(audit), reports.corrections(audit))
  open = checks_csv(audit).lines().filter_map(row => row.strip_prefix("open,"))
  for race in KnownRace.all {
    for spot in spots.filter(spot => text.contains("{cells_of(race, spot)},held,")) {
      expect open.any(
        row => row.contains("{cells_of(race, spot)},,")
          and log.contains(helpers.without_blanks(row))
      )
    }
  }
}
