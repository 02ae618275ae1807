// Generated nights, from their XML to the published tables, against a slow model of README.md's
// rules.
import csv
import ./change { Verdict }
import ./charts
import ./helpers { at, audit_of, batch, checks_of, count, full, log_of, partial, stated }
import ./reports

// There are only a few of each, so that reports often collide.
type Minute = Int where 0 <= it <= 5
type Tens = Int where 0 <= it <= 3
type Ward = north | south
type Kind = mail_count | day_count | batch_a | batch_b
type Totals = absent | current | stale

data Report { ward: Ward, kind: Kind, ada: Tens, ben: Tens }
type Reports = List<Report> where it.size <= 4
data File { minute: Minute, is_full: Bool, reports: Reports, totals: Totals }
type Night = List<File> where it.size <= 10

type Pair = (Int, Int)

// The different figures that were sent at this minute. Zeros are only a placeholder.
fn versions(night: [File], minute: Int, ward: Ward, kind: Kind) -> List<Pair> {
  var found = List<Pair>()
  for file in night.filter(file => file.minute == minute) {
    for report in file.reports {
      if report.ward == ward and report.kind == kind and report.ada + report.ben > 0 {
        found.push_unique((report.ada * 10, report.ben * 10))
      }
    }
  }

  found
}

// What the files up to this minute add up to at one place, if no totals are stated.
fn model(night: [File], until: Int, ward: Ward, kind: Kind) -> Pair? {
  batches: List<Kind> = if kind == :mail_count { [:batch_a, :batch_b] } else { [] }
  var counted_at = -1, started_at = 0
  for minute in 0..=until {
    if not versions(night, minute, ward, kind).is_empty() {
      counted_at = minute
    } else if night.any(file => file.minute == minute and file.is_full) {
      // With no count, the batches of this minute are all there is.
      counted_at = -1
      started_at = minute
    }
  }

  var parts = versions(night, counted_at, ward, kind)
  if parts.size > 1 { return none }
  for id in batches {
    var sent_at = List<Int>()
    for minute in started_at..=until {
      if not versions(night, minute, ward, id).is_empty() { sent_at.push(minute) }
    }

    if sent_at.is_empty() or sent_at[0] <= counted_at { continue }
    if versions(night, sent_at[sent_at.size - 1], ward, id) is [only] { parts.push(only) }
  }

  if parts.is_empty() { none } else { (parts.sum(part => part.0), parts.sum(part => part.1)) }
}

const methods: List<(Kind, Text)> = [(:mail_count, "mail"), (:day_count, "day")]

fn model_totals(night: [File], until: Int) -> Pair {
  parts =
    Ward.all.flat_map(ward => methods.filter_map(((kind, _)) => model(night, until, ward, kind)))
  (parts.sum(part => part.0), parts.sum(part => part.1))
}

fn to_xml(night: [File], file: File) -> Text {
  var inside = ""
  for report in file.reports {
    (name, ada, ben) = (report.ward.name, report.ada * 10, report.ben * 10)
    inside.add(match report.kind {
      :mail_count => count(name, ada, ben)
      :day_count => count(name, ada, ben, "day")
      :batch_a => batch("A", ada, ben, name)
      :batch_b => batch("B", ada, ben, name)
    })
  }

  // Totals from a minute ago rule out a fall or a repeat, so they lead to holds.
  if file.totals != :absent {
    until = if file.totals == :stale { file.minute - 1 } else { Int(file.minute) }
    (ada, ben) = model_totals(night, until)
    inside.add(stated(ada, ben))
  }

  if file.is_full { full(file.minute, inside) } else { partial(file.minute, inside) }
}

fn run(night: [File]) -> Audit { audit_of(night.map(file => to_xml(night, file))) }

// The "votes" cells of the rows that have all these words, added up. It's none if all are blank.
fn cell_sum(text: Str, words: [Str]) -> Int? {
  numbers = csv.rows(text, ',')[1..]
    .filter(row => words.all(word => row.any(cell => cell == word)))
    .filter_map(row => row[row.size - 2].to_int())
  if numbers.is_empty() { none } else { numbers.sum() }
}

fn shown(text: Str, ward: Ward, method: Str) -> Pair? {
  (try cell_sum(text, [ward.name, method, "Ada"]), try cell_sum(text, [ward.name, method, "Ben"]))
}

test "without totals, every place shows what the model works out" (generated: Night) {
  night = generated.map(file => File { ..file, totals: :absent })
  text = charts.methods(run(night))
  for ward in Ward.all {
    for (kind, method) in methods {
      expect shown(text, ward, method) == model(night, 5, ward, kind)
    }
  }
}

test "totals can hold the newest count back, but never put another in its place" (night: Night) {
  text = charts.methods(run(night))
  for ward in Ward.all {
    is_held = text.contains("{ward.name},day,held,")
    expect shown(text, ward, "day")
      == if is_held { none } else { model(night, 5, ward, :day_count) }
  }
}

test "the tables add up, and have a blank wherever nothing was accepted" (night: Night) {
  audit = run(night)
  (by_method, by_precinct) = (charts.methods(audit), charts.precincts(audit))
  for candidate in ["Ada", "Ben"] {
    expect cell_sum(charts.counties(audit), [candidate]) == cell_sum(by_precinct, [candidate])
    for ward in Ward.all {
      words = [ward.name, candidate]
      expect cell_sum(by_precinct, words) == cell_sum(by_method, words)
    }
  }

  expect cell_sum(by_method, ["held"]) is none and cell_sum(by_method, ["not reported"]) is none
  expect cell_sum(by_precinct, ["not reported"]) is none
}

fn everything(audit: Audit) -> List<List<Text>> {
  tables = [
    charts.counties(audit),
    charts.precincts(audit),
    charts.methods(audit),
    reports.snapshots(audit),
    reports.corrections(audit),
    reports.Checks(audit, []).to_csv(),
  ]

  tables.map(text => text.lines().map(line => copy line).sorted())
}

test "the order of the files changes no row, and nor does a second copy" (night: Night) {
  expect everything(run(night)) == everything(run(night.reversed() + night))
}

test "no published figure falls without a line in the log" (night: Night) {
  for minute in 1..=5 {
    before = charts.methods(run(night.filter(file => file.minute < minute)))
    audit = run(night.filter(file => file.minute <= minute))
    (after, log) = (charts.methods(audit), reports.corrections(audit))
    for ward in Ward.all {
      for (_, method) in methods {
        was = shown(before, ward, method) else continue
        if shown(after, ward, method) is some(now) and now.0 >= was.0 and now.1 >= was.1 {
          continue
        }

        expect log.contains("21:0{minute}:00Z,Mayor,Alder,{ward.name},{method},")
      }
    }
  }
}

test "a full file that only says the same again adds nothing" (night: Night, listed: Reports) {
  file = File { minute: 4, is_full: true, reports: listed, totals: :absent }
  earlier = night.filter(each_file => each_file.minute < 4)
  (once, twice) = (run(earlier + [file]), run(earlier + [file, File { ..file, minute: 5 }]))
  expect charts.precincts(twice) == charts.precincts(once)

  // A contradiction that's sent again is logged again.
  for verdict in Verdict.all.filter(verdict => verdict is :new_count | :correction | :repeat) {
    expect twice.count(verdict) == once.count(verdict)
  }
}

test "a full file leaves no older vote on the map that it doesn't have itself" (night: Night) {
  for last in night.filter(file => file.is_full) {
    text = charts.methods(run(night.filter(file => file.minute <= last.minute)))
    own = night.filter(file => file.minute == last.minute)
    for ward in Ward.all {
      for (kind, method) in methods {
        on_map = shown(text, ward, method) else continue
        in_file = model(own, last.minute, ward, kind) else (0, 0)
        expect on_map.0 <= in_file.0 and on_map.1 <= in_file.1
      }
    }
  }
}

fn map_of(audit: Audit) -> List<Pair?> {
  text = charts.methods(audit)
  Ward.all.flat_map(ward => methods.map(((_, method)) => shown(text, ward, method)))
}

test "totals that fit all that the files said bring all of it to the map" (
  earlier: Night,
  doubtful: File,
  next: Reports,
) {
  night = earlier.map(file => File { ..file, minute: file.minute / 2, totals: :absent }) + [
    File { ..doubtful, minute: 3, totals: :stale },
    File { minute: 4, is_full: false, reports: next, totals: :absent },
  ]

  // The model counts two kinds of batch that aren't waiting for totals: one that they've agreed
  // without, and one that was revised while the count that included it still stood.
  waiting = run(night)
  if checks_of(waiting).any(row => row.starts_with("review") and row.contains("totals disagree"))
      or log_of(waiting).any(row => row.starts_with("21:04") and row.contains("part of a count")) {
    return
  }

  audit = run(night + [File { minute: 5, is_full: false, reports: [], totals: :current }])
  expect map_of(audit)
    == Ward.all.flat_map(ward => methods.map(((kind, _)) => model(night, 5, ward, kind)))
}

fn county_figures(audit: Audit) -> Pair {
  text = charts.counties(audit)
  (cell_sum(text, ["Ada"]) else 0, cell_sum(text, ["Ben"]) else 0)
}

test "totals alone change the map only if it then agrees with them exactly" (night: Night) {
  files = night.map(file => to_xml(night, file))
  (before, sums) = (map_of(audit_of(files)), model_totals(night, 5))
  for (ada, ben) in [sums, (sums.0 + 1, sums.1), model_totals(night, 3)] {
    audit = audit_of(files + [partial(6, stated(ada, ben))])
    if map_of(audit) == before { continue }
    expect county_figures(audit) == (ada, ben)
  }
}

test "the county table says that totals agree only of the figures that they state" (
  night: Night,
  next: File,
) {
  files = night.map(file => to_xml(night, file))
  figures = county_figures(audit_of(files))
  last = to_xml(night, File { ..next, totals: :absent }).replace("{at(next.minute)}", "{at(7)}")
  audit = audit_of(files + [partial(6, stated(figures.0, figures.1)), last])
  expect county_figures(audit) == figures or not charts.counties(audit).contains(",agree,")
}
