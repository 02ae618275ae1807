// Makes up election nights, in which a county sends its counts and makes the usual mistakes.
import sim
import ./audit { Audit }
import ./helpers { Cells, at, audit_of }

// There are only a few of each, so that reports often collide.
pub table KnownRace | contest: Str | county: Str {
  alder_clerk       | "Clerk"      | "Alder"
  alder_mayor       | "Mayor"      | "Alder"
  birch_mayor       | "Mayor"      | "Birch"
}

pub data Spot { ward: Text, method: Text }

pub fn spot_of(row: Cells) -> Spot { Spot { ward: row["precinct"], method: row["method"] } }

pub const wards: List<Text> = ["north", "south"]

pub const spots: List<Spot> =
  wards.flat_map(ward => ["day", "mail"].map(method => Spot { ward, method }))

pub const batch_ids: List<Text> = ["A", "B", "C"]
pub const candidates: List<Text> = ["Ada", "Ben", "Cy"]

// One for each candidate. It's none for a candidate who's left out.
pub type Figures = [Int?; 3]

pub const nothing: Figures = [none, none, none]

pub fn per_candidate<T>(value: fn(Int) -> T) -> [T; 3] { [value(0), value(1), value(2)] }

pub fn amounts(figures: Figures) -> [Int; 3] { per_candidate(index => figures[index] else 0) }

pub fn added_up(parts: [Figures]) -> Figures {
  per_candidate(index => {
    given = parts.filter_map(part => part[index])
    if given.is_empty() { none } else { some(given.sum()) }
  })
}

// A count, or a batch if it has an id.
pub data Report { spot: Spot, id: Text = "", figures: Figures, says_reported: Bool = false }

// What one file says about one race. The sections with the same minute and number are one file.
pub data Section {
  minute: Int,
  number: Int = 0,
  is_full: Bool = false,
  race: KnownRace,
  reports: List<Report> = [],
  totals: Figures = nothing,
}

// The different figures that were sent at this minute. Zeros are a placeholder unless they say not.
pub fn versions(
  night: [Section],
  race: KnownRace,
  minute: Int,
  spot: Spot,
  id: Str,
) -> List<Figures> {
  var found = List<Figures>()
  for section in night {
    if section.race != race or section.minute != minute { continue }
    for report in section.reports {
      is_real = amounts(report.figures) != [0, 0, 0] or (report.says_reported and id == "")
      if report.spot == spot and report.id == id and is_real { found.push_unique(report.figures) }
    }
  }

  found
}

pub fn has_full(night: [Section], race: KnownRace, minute: Int) -> Bool {
  night.any(section => section.race == race and section.minute == minute and section.is_full)
}

// Whether this minute's files have zeros for the batch, and nothing that outranks them.
pub fn has_zeros(night: [Section], race: KnownRace, minute: Int, spot: Spot, id: Str) -> Bool {
  night.any(section => {
    (section.race, section.minute) == (race, minute) and section.reports.any(report => {
      report.spot == spot and report.id == id and report.figures != nothing
    })
  })
    and versions(night, race, minute, spot, id) == []
    and versions(night, race, minute, spot, "") == []
    and not has_full(night, race, minute)
}

// What the files up to this minute add up to at one place, if no totals are stated.
pub fn as_sent(night: [Section], race: KnownRace, until: Int, spot: Spot) -> Figures {
  var counted_at = -1, started_at = 0
  for minute in 0..=until {
    if not versions(night, race, minute, spot, "").is_empty() {
      counted_at = minute
      started_at = 0  // A count includes even the batches that were withdrawn.
    } else if has_full(night, race, minute) {
      // With no count, the batches of this minute are all there is.
      counted_at = -1
      started_at = minute
    }
  }

  var parts = versions(night, race, counted_at, spot, "")
  if parts.size > 1 { return nothing }
  for id in batch_ids {
    var on_top = List<Figures>(), is_in_count = false
    for minute in started_at..=until {
      sent = versions(night, race, minute, spot, id)
      if sent != [] or has_zeros(night, race, minute, spot, id) { on_top = sent }
      if sent != [] and minute <= counted_at { is_in_count = true }
    }

    if not is_in_count and on_top is [only] { parts.push(only) }
  }

  added_up(parts)
}

pub fn sums_as_sent(night: [Section], race: KnownRace, until: Int) -> Figures {
  added_up(spots.map(spot => as_sent(night, race, until, spot)))
}

// Makes up a night from minute 0 until just before this one. Its choices come from Sim.
pub fn night_until(end: Int) -> List<Section> {
  var night = List<Section>()
  for minute in 0..end {
    for number in 0..(if chance(5) { 2 } else { 1 }) {
      is_full = chance(3)
      for race in KnownRace.all {
        // One race is in most files, so that it has a long history.
        if (race == :alder_mayor) == chance(5) { continue }
        var section = Section { minute, number, is_full, race }
        section.reports = reports_after(night, section)
        section.totals = totals_for(night, section)
        night.push(section)
      }
    }
  }

  night
}

// Makes up a night for one place that reports in batches, which full files often leave out.
pub fn night_of_batches(end: Int) -> List<Section> {
  (race, spot) = (KnownRace.alder_mayor, Spot { ward: "north", method: "mail" })
  var night = List<Section>(), before_wipe = nothing
  for minute in 0..end {
    var section = Section { minute, race, is_full: minute > 0 and not chance(3) }
    is_wipe = section.is_full and chance(2)
    for id in batch_ids.filter(_ => not is_wipe and not chance(3)) {
      sent = night.flat_map(other => other.reports).filter(report => report.id == id)
      fresh = Report { spot, id, figures: [sim.one_of([30, 10, 8]), sim.one_of([10, 30]), none] }
      report = if sent == [] { fresh } else { sim.one_of(sent) }
      section.reports.push(if chance(5) { altered(report, night, section) } else { report })
    }

    sums = sums_as_sent(night, race, minute)
    if sums != nothing { before_wipe = sums }
    section.totals = if is_wipe and not chance(4) {
      before_wipe
    } else {
      totals_for(night, section)
    }

    night.push(section)
  }

  night
}

fn chance(one_in: Int) -> Bool { Sim.below(one_in) == one_in - 1 }

pub fn reports_after(night: [Section], section: Section) -> List<Report> {
  earlier = night
    .filter(other => other.race == section.race)
    .flat_map(other => other.reports)
    .filter(report => report.figures != nothing)
  var reports = List<Report>()
  if section.is_full {
    for spot in spots { reports.append(listing(night, section, spot)) }
  }

  for _ in 0..Sim.below(4) {
    // Going back to one of the last few reports is what makes a repeat, a fall or a conflict.
    report = if earlier.is_empty() or chance(3) {
      fresh_report()
    } else {
      altered(sim.one_of(earlier.last_items(5)), night, section)
    }

    if not chance(8) {
      reports.retain(other => (other.spot, other.id) != (report.spot, report.id))
    }

    reports.push(report)
  }

  if chance(12) { reports.append(traded_methods(night, section)) }
  reports
}

// What a full file has for a place: usually its count, or else some of its batches, or nothing.
fn listing(night: [Section], section: Section, spot: Spot) -> List<Report> {
  count = Report { spot, figures: as_sent(night, section.race, section.minute, spot) }
  batches = night.filter(other => other.race == section.race).flat_map(other => other.reports)
  latest = batch_ids.filter_map(id => {
    copy batches.last_where(report => report.spot == spot and report.id == id)
  })

  match Sim.below(6) {
    0 => []
    1 | 2 if not latest.is_empty() => latest.filter(_ => not chance(3))
    3 => latest + [count]
    else => [count]
  }
}

fn fresh_report() -> Report {
  spot = Spot {
    ward: if chance(3) { "south" } else { "north" },
    method: if chance(4) { "day" } else { "mail" },
  }

  if chance(8) {
    return Report { spot, figures: [0, 0, sim.one_of([none, some(0)])], says_reported: chance(2) }
  }

  // Some are too small for a repeat or a swap to be flagged.
  figures = per_candidate(index => {
    if chance([8, 8, 2][index]) { none } else { some(sim.one_of([10, 20, 30, 5, 0, 4])) }
  })

  id = if spot.method == "mail" and chance(2) { sim.one_of(batch_ids) } else { "" }
  Report { spot, id, figures }
}

fn altered(report: Report, night: [Section], section: Section) -> Report {
  if report.id != "" and chance(5) {
    return Report { ..report, figures: [0, sim.one_of([some(0), none]), none] }
  }

  var figures = report.figures
  match Sim.below(8) {
    0 | 1 => {}
    2 => figures = respelled(figures)
    3 => figures.swap(Sim.below(2), sim.one_of([1, 2]))
    4 => figures[0] = (figures[0] else 0) / 2
    5 if report.spot.method == "mail" => return Report { ..report, id: sim.one_of(batch_ids) }
    else => {
      so_far = as_sent(night, section.race, section.minute, report.spot)
      return Report { spot: report.spot, figures: added_up([so_far, figures]) }
    }
  }

  Report { ..report, figures }
}

// The same amounts, with a 0 for each candidate who was left out, or the other way round.
pub fn respelled(figures: Figures) -> Figures {
  if amounts(figures) == [0, 0, 0] { return figures }
  per_candidate(index => if figures[index] == 0 { none } else { some(figures[index] else 0) })
}

fn traded_methods(night: [Section], section: Section) -> List<Report> {
  [("day", "mail"), ("mail", "day")].map(((method, other)) => {
    figures = as_sent(night, section.race, section.minute, Spot { ward: "north", method: other })
    Report { spot: Spot { ward: "north", method }, figures }
  })
}

// Totals that miss a mistake rule it out, and ones that have it confirm it.
pub fn totals_for(night: [Section], section: Section) -> Figures {
  var meant = copy section
  last = meant.reports.size - 1
  match Sim.below(10) {
    0 | 1 => return nothing
    2 | 3 | 4 => meant = Section { ..meant, is_full: false, reports: [] }
    5 if last >= 0 => meant.reports.truncate(last)
    6 if last >= 0 => meant.reports[last].figures.swap(0, 1)
    else => {}
  }

  sums = sums_as_sent(night.list() + [meant], section.race, section.minute)
  if chance(12) { added_up([sums, [1, none, none]]) } else { sums }
}

fn figures_xml(figures: Figures) -> Text {
  var xml = ""
  for index, name in candidates {
    if figures[index] is some(figure) { xml.add("<votes candidate='{name}'>{figure}</votes>") }
  }

  xml
}

fn report_xml(report: Report) -> Text {
  (method, figures) = (report.spot.method, figures_xml(report.figures))
  mark = if report.says_reported { " reported='true'" } else { "" }
  helpers.precinct(
    report.spot.ward,
    if report.id == "" {
      "<count method='{method}'{mark}>{figures}</count>"
    } else {
      "<batch id='{report.id}' method='{method}'>{figures}</batch>"
    },
  )
}

fn section_xml(section: Section) -> Text {
  inside =
    section.reports.map(report_xml).join("") + "<totals>{figures_xml(section.totals)}</totals>"
  contest = "<contest name='{section.race.contest}'>{inside}</contest>"
  "<county name='{section.race.county}'>{contest}</county>"
}

pub fn files_of(night: [Section]) -> List<Text> {
  night
    .group_by(section => (section.minute, section.number, section.is_full))
    .map((file, sections) => {
      kind = if file.2 { "full" } else { "partial" }
      "<results time='{at(file.0)}' kind='{kind}'>{sections.map(section_xml).join("")}</results>"
    })
}

pub fn run(night: [Section]) -> Audit { audit_of(files_of(night)) }

pub fn up_to(night: [Section], minute: Int) -> List<Section> {
  night.filter(section => section.minute <= minute)
}

// As the correction log writes them.
pub fn describe(figures: Figures) -> Text {
  [0, 1, 2].filter_map(index => some("{candidates[index]} {try figures[index]}")).join(" / ")
}

// For a person who's reading about a failed test.
pub fn summarize(section: Section) -> Text {
  reports = section.reports.map(report => {
    mark = if report.says_reported { " reported" } else { "" }
    "{report.spot.ward} {report.spot.method} {report.id}({describe(report.figures)}{mark})"
  })

  kind = if section.is_full { "full" } else { "partial" }
  "{section.minute} {kind} {section.race}: {reports.join(", ")}; totals {describe(section.totals)}"
}
