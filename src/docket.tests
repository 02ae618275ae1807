// Generated nights on which editors decide whatever they like, against the rules in NOTES.md.
import sim
import ./charts
import ./deciding { Run, as_listed, headings, record_of, run_with }
import ./helpers {
  Cells, at, audit_of, by_heading, checks_csv, checks_of, columns, count, log_of, maps_and_logs_of,
  minute_of, partial, pick, stated, tables_of, without_blanks,
}
import ./model { model_of }
import ./nights {
  Figures, KnownRace, Report, Section, Spot, files_of, night_until, nothing, per_candidate, spot_of,
  totals_for,
}
import ./reports
import ./votes { Votes }

type Length = Int where 2 <= it <= 8

const race = KnownRace.alder_mayor

fn night_of(length: Int) -> List<Section> {
  if Sim.below(4) == 3 { return nights.night_of_batches(length) }
  night_until(length).filter(section => section.race == race)
}

fn lines_on_list(audit: Audit) -> List<Cells> { by_heading(checks_csv(audit)) }

fn standing_in(audit: Audit) -> List<Cells> {
  by_heading(reports.decisions(audit)).filter(row => row["stands"] == "yes")
}

// The cells that name a line of the list or a decision, in the order of `headings`.
fn name_of(line: Cells) -> Text { pick(line, "time,contest,county,precinct,method,batch,sent") }

fn names_on_list(audit: Audit) -> List<Text> { lines_on_list(audit).map(name_of) }

fn send(files: [Text], last: Run, rows: [Text]) -> Run {
  run_with(files, last.decisions, "{headings}\n{rows.join("\n")}")
}

// Files arrive in any order, and after each an editor decides on some lines that the list has had.
fn edited(files: [Text]) -> Run {
  var waiting = files.list(), arrived = List<Text>(), names = List<Text>(), last = run_with([], [])
  while not waiting.is_empty() {
    arrived.push(waiting.remove(Sim.below(waiting.size)))
    names.append(names_on_list(run_with(arrived, last.decisions).audit))
    rows = List.filled_by(if names == [] { 0 } else { Sim.below(3) }, _ => {
      action = sim.one_of(["accept", "accept", "reject", "reject", "dismiss", "discard", "undo"])
      "{action},Jo,{sim.one_of(names)}"
    })

    next = send(arrived, last, rows)
    if next.refusal is not none {
      expect next.decisions.size == last.decisions.size
    } else {
      // Sending the same file again changes nothing.
      again = send(arrived, next, rows)
      expect tables_of(again.audit) == tables_of(next.audit)
      expect record_of(again.audit) == record_of(next.audit)
    }

    last = next
  }

  last
}

test "undoing every decision gives the tables that there would have been" (length: Length) {
  set_time_limit(120s)
  files = files_of(night_of(length))
  last = edited(files)
  undone = send(files, last, standing_in(last.audit).map(row => "undo,Jo,{name_of(row)}"))
  expect undone.refusal == none
  expect record_of(undone.audit).all(row => row.ends_with(" no"))
  expect tables_of(undone.audit) == tables_of(audit_of(files))
}

test "any line of the list leaves it when it's decided" (length: Length) {
  set_time_limit(120s)
  files = files_of(night_of(length))
  last = edited(files)
  for name in names_on_list(last.audit) {
    action = sim.one_of(["accept", "reject", "dismiss", "discard"])
    next = send(files, last, [as_listed("{action},Jo,{name}\n")])
    if next.refusal is some(reason) {
      expect reason.starts_with("row 2 can't {action}")
    } else {
      expect not names_on_list(next.audit).has(name)
    }
  }
}

test "dismissing the whole list empties it, and changes no other table" (length: Length) {
  files = files_of(night_of(length))
  plain = run_with(files, [])
  audit = send(files, plain, names_on_list(plain.audit).map(name => "dismiss,Jo,{name}")).audit
  expect checks_of(audit) == [] and maps_and_logs_of(audit) == maps_and_logs_of(plain.audit)
}

// No generated night has figures this large.
const typo = 90_000

test "rejected figures stay off the map while the county keeps sending them" (length: Length) {
  set_time_limit(120s)
  start = night_of(length)
  var night = copy start
  (spot, id) = (Spot { ward: "north", method: "mail" }, sim.one_of(["", "A"]))
  for minute in length..length + 4 {
    var section = Section { minute, race, is_full: Sim.below(2) == 0 }

    // The rest of the file goes by the start of the night, so that it never copies those figures.
    section.reports = nights.reports_after(start, section).filter(report => {
      report.spot != spot or (id != "" and report.id != "" and report.id != id)
    })

    section.reports.push(Report { spot, id, figures: [typo, 5, none] })
    section.totals = totals_for(night, section)
    night.push(section)
  }

  // It's rejected while just one of those files has come.
  files = files_of(night)
  named = Sim.below(4)
  row = "reject,Jo,{at(length + named)},Mayor,Alder,north,mail,{id}"
  first = send([files[files.size - 4 + named]], run_with([], []), [row])
  expect first.refusal == none
  text = charts.methods(run_with(files, first.decisions).audit)
  expect columns(text, "votes").all(cell => (cell.to_int() else 0) < typo)
}

test "no release is of figures or a withdrawal that were rejected while they were held" (
  length: Length,
) {
  set_time_limit(120s)
  for _ in 0..5 {
    night = night_of(length)
    for hold in model_of(night, race).held.filter(hold => hold.is_ruled_out) {
      (spot, id) = (hold.spot, hold.id)

      // Something different comes between, which leaves the hold as it is.
      other = Report { spot, id: if id == "" { "C" } else { copy id }, figures: [typo, 5, none] }
      var again = Section { minute: length + 1, race, is_full: id == "" and hold.sent == nothing }
      figures: Figures = if hold.sent == nothing { [0, 0, none] } else { hold.sent }
      again.reports = [Report { spot, id, figures, says_reported: hold.sent != nothing }]
      var sent = night + [Section { minute: length, race, reports: [other] }, again]
      row = "{spot.ward},{spot.method},{id}"
      var rows: List<Text> = ["reject,Jo,{at(length + 1)},Mayor,Alder,{row}"]
      if id != "" { rows.push("reject,Jo,{at(length)},Mayor,Alder,{row}") }
      last = send(files_of(sent), run_with([], []), rows)
      if last.refusal is not none { continue }

      // These totals fit a release of all that the county's totals have ruled out.
      books = last.audit.races[Race { contest: "Mayor", county: "Alder" }].books
      var sums = Votes { figures: Map.of_pairs([("Ada", 0)]) }
      for _, account in books.accounts {
        var released = copy account
        for each in account.holds.filter(each => each.change.is_ruled_out) {
          released.release(each.release(at(length + 2)))
        }

        sums.add(released.to_publish())
      }

      totals = per_candidate(index => sums.figure(nights.candidates[index]))
      sent.push(Section { minute: length + sim.one_of([1, 2]), number: 1, race, totals })
      log = by_heading(reports.corrections(run_with(files_of(sent), last.decisions).audit))
      since = log.filter(
        line => pick(line, "precinct,method,batch") == row and minute_of(line["time"]) > length
      )
      expect not since.any(line => line["problem"].contains("newer totals agree"))
    }
  }
}

test "no decision hides different figures that come later" (length: Length) {
  set_time_limit(120s)
  files = files_of(night_of(length))
  last = edited(files)
  (high, low) = (count("north", typo, 5), count("north", typo - 1, 5))
  later = [partial(20, high), partial(21, each(low, low + high)), partial(22, stated(1, typo))]
  checks = checks_of(run_with(files + later.list(), last.decisions).audit)
  expect checks.any(row => row.contains(",21:21,north,mail,"))
  expect checks.any(row => row.starts_with("open,21:22,,"))
}

// A file with new figures for the count or batch that a line names, and with that line's time.
fn other_version(line: Cells) -> Text {
  (minute, spot, id) = (minute_of(line["time"]), spot_of(line), line["batch"])
  files_of([Section { minute, race, reports: [Report { spot, id, figures: [typo, 5, none] }] }])[0]
}

test "no decision rejects a version that arrives after it" (length: Length) {
  set_time_limit(120s)
  files = files_of(night_of(length))
  last = edited(files)
  for row in standing_in(last.audit).filter(row => row["precinct"] != "") {
    repeat = "{row["decision"]},Jo,{name_of(row)}"
    again: List<Text> = if row["sent"] == "" { [] } else { [repeat] }
    log = log_of(send(files + [other_version(row)], last, again).audit)
    expect not log.any(
      line => line.contains("rejected by") and line.ends_with(",Ada {typo} / Ben 5")
    )
  }
}

test "a line of the list only ever decides the figures that it shows" (length: Length) {
  set_time_limit(120s)
  files = files_of(night_of(length))
  last = edited(files)
  list = checks_csv(last.audit).lines().map(line => copy line)
  for line in list[1..] {
    cells = by_heading("{list[0]}\n{line}")[0]
    if cells["precinct"] == "" or cells["accepted"] + cells["sent"] == "" { continue }
    action = sim.one_of(["accept", "reject", "dismiss"])
    all = files + sim.one_of([List<Text>(), [other_version(cells)]])
    next = run_with(all, last.decisions, "{list[0]}\n{without_blanks(line)},{action},Jo,\n")
    expect next.decisions[last.decisions.size..].all(
      each => each.subject.sent.describe() == cells["sent"]
    )
  }
}

test "a row that was taken changes nothing once its time is sent again" (length: Length) {
  set_time_limit(120s)
  files = files_of(night_of(length))
  plain = run_with(files, [])
  for line in lines_on_list(plain.audit).filter(line => line["precinct"] != "") {
    row = "{sim.one_of(["accept", "reject", "dismiss", "discard"])},Jo,{name_of(line)}"
    first = send(files, plain, [row])
    if first.refusal is not none { continue }
    again = send(files + [other_version(line)], first, [row])
    expect again.refusal == none and again.decisions == first.decisions
  }
}

test "a version that arrives after an accept is judged as it is after a dismissal" (
  length: Length,
) {
  set_time_limit(120s)
  night = night_of(length)
  for last in night {
    files = files_of(nights.up_to(night, last.minute))
    plain = run_with(files, [])
    for row in lines_on_list(plain.audit).filter(row => minute_of(row["time"]) == last.minute) {
      sent = nights.versions(night, race, last.minute, spot_of(row), row["batch"])
      if sent.map(nights.describe) != [row["sent"]] { continue }
      name = name_of(row)
      accepted = send(files, plain, ["accept,Jo,{name}"])
      if accepted.refusal is not none { continue }
      all = files + [other_version(row)]
      dismissed = send(files, plain, ["dismiss,Jo,{name}"])
      expect tables_of(run_with(all, accepted.decisions).audit)
        == tables_of(run_with(all, dismissed.decisions).audit)
    }
  }
}

test "whatever is decided, a place shows a count that was sent for it" (length: Length) {
  set_time_limit(120s)
  night = night_of(length)
  rows = by_heading(charts.methods(edited(files_of(night)).audit))
  for ward in nights.wards {
    shown = rows.filter(row => spot_of(row) == Spot { ward, method: "day" } and row["votes"] != "")
    sent = night
      .flat_map(section => section.reports)
      .filter(report => report.spot == Spot { ward, method: "day" })
      .map(report => nights.describe(report.figures))
    expect shown == []
      or sent.has(shown.map(row => "{row["candidate"]} {row["votes"]}").join(" / "))
  }
}

// This goes by the two published tables alone.
fn expect_drawn_from(leaders: Str, source: Str, area_headings: Str) {
  (rows, source_rows) = (by_heading(leaders), by_heading(source))
  areas = source_rows.chunks_by(row => pick(row, area_headings)).map(area => area.list())
  expect columns(leaders, area_headings) == areas.map(area => pick(area[0], area_headings))
  for index, area in areas {
    (leader, lead, total) = (rows[index]["leader"], rows[index]["lead"], rows[index]["total"])
    figures = area.filter_map(row => some((copy row["candidate"], try row["votes"].to_int())))
    if figures == [] {
      expect [leader, lead, total] == ["", "", ""]
      continue
    }

    expect total == "{figures.sum(((_, votes)) => votes)}"
    ahead = figures.filter_map(((name, votes)) => {
      gap = votes - (figures.filter(other => other.0 != name).map(other => other.1).max() else 0)
      if gap > 0 { some("{name} by {gap}") } else { none }
    })

    expect "{leader} by {lead}" == (ahead.first() else " by 0")
  }
}

// What a table's votes come to for each candidate.
fn votes_in(table_text: Str) -> Map<Text, Int> {
  var sums = Map<Text, Int>()
  for row in by_heading(table_text) {
    sums.get_or_insert(row["candidate"], 0) += row["votes"].to_int() else 0
  }

  sums
}

test "whatever is decided, the county's votes are in the other two tables" (length: Length) {
  set_time_limit(120s)
  audit = edited(files_of(night_of(length))).audit
  county = votes_in(charts.counties(audit)).filter((_, votes) => votes > 0)
  for text in [charts.precincts(audit), charts.methods(audit)] {
    expect votes_in(text).filter((_, votes) => votes > 0) == county
  }
}

test "whatever is decided, the leaders' tables agree with the others" (length: Length) {
  set_time_limit(120s)
  audit = edited(files_of(night_of(length))).audit
  county = "contest,county,precincts,precincts_reporting,stated_totals"
  expect_drawn_from(charts.county_leaders(audit), charts.counties(audit), county)
  precinct = "contest,county,precinct,status"
  expect_drawn_from(charts.precinct_leaders(audit), charts.precincts(audit), precinct)
}
