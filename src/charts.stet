// The tables that maps and charts are drawn from. Three have a row for each candidate in each area,
// and the leaders' tables have one for each area.
import ./audit { Audit }
import ./canvass { Agreement, Canvass }
import ./lead { Lead, is_ahead }
import ./ledger { Place }
import ./sheet
import ./snapshot { Race }
import ./votes { Votes }

table Status   | label: Str {
  not_reported | "not reported"
  partial      | "partial"
  reported     | "reported"
  held         | "held"
}

table agreement_cell(agreement: Agreement) -> Str {
  :unchecked  => "unchecked"
  :agrees     => "agree"
  :differs(_) => "differ"
}

type Row = List<Text>

const county_columns = "contest,county,precincts,precincts_reporting,stated_totals"
const precinct_columns = "contest,county,precinct,status"
const leader_columns = "leader,lead,lead_percent,total"

pub fn counties(audit: Audit) -> Text {
  write(audit, "{county_columns},candidate,votes,percent", county_rows)
}

pub fn precincts(audit: Audit) -> Text {
  write(audit, "{precinct_columns},candidate,votes,percent", precinct_rows)
}

pub fn methods(audit: Audit) -> Text {
  write(audit, "contest,county,precinct,method,status,as_of,candidate,votes,percent", method_rows)
}

pub fn county_leaders(audit: Audit) -> Text {
  write(audit, "{county_columns},{leader_columns}", county_leader_rows)
}

pub fn precinct_leaders(audit: Audit) -> Text {
  write(audit, "{precinct_columns},{leader_columns}", precinct_leader_rows)
}

fn write(audit: Audit, columns: Str, rows_of: fn(Race, Canvass) -> List<Row>) -> Text {
  var out = sheet.with_header(columns)
  for race in audit.sorted_races() {
    for row in rows_of(race, audit.races[race]) { out.write_row(row) }
  }

  out.take_text()
}

// The row has this many cells. The last three are a candidate, that candidate's figure or a blank,
// and a percentage.
spec fn shows(row: Row, size: Int, votes: Votes) -> Bool {
  row.size == size and size >= 3 and match votes.figures.get(row[size - 3]) {
    some(figure) => row[size - 2] == "{figure}"
    none => row[size - 2] == "" and row[size - 1] == ""
  }
}

spec fn is_for(row: Row, race: Race) -> Bool {
  row.size >= 2 and row[0] == race.contest and row[1] == race.county
}

spec fn starts_with(row: Row, area: Row) -> Bool {
  row.size >= area.size and every cell in 0..area.size { row[cell] == area[cell] }
}

fn county_rows(race: Race, canvass: Canvass) -> List<Row> {
  // Each row has the ledger's figure, and each candidate has one row. So it is in the other two.
  claim every row in result {
    is_for(row, race) and shows(row, 8, canvass.books.ledger.county_total())
  }

  claim every name in canvass.roster.candidates {
    any row in result { row.get(5) == name }
  }

  claim result.size == canvass.roster.candidates.size
  claim every row in result { starts_with(row, county_cells(race, canvass)) }

  area = county_cells(race, canvass)
  area_rows(area, sorted(canvass.roster.candidates), canvass.books.ledger.county_total())
}

fn county_cells(race: Race, canvass: Canvass) -> Row {
  names = canvass.roster.precincts
  reporting = names.count(name => not canvass.books.ledger.precinct_total(name).is_empty())
  stated = agreement_cell(canvass.agreement)
  [race.contest, race.county, "{names.size}", "{reporting}", stated]
}

spec fn has_precinct(rows: [Row], precinct: Text, candidates: Set<Text>) -> Bool {
  every name in candidates {
    any row in rows { row.size == 7 and row[2] == precinct and row[4] == name }
  }
}

fn precinct_rows(race: Race, canvass: Canvass) -> List<Row> {
  spec roster = canvass.roster
  claim every row in result {
    is_for(row, race)
      and row.size == 7
      and shows(row, 7, canvass.books.ledger.precinct_total(row[2]))
  }

  claim every precinct in roster.precincts { has_precinct(result, precinct, roster.candidates) }
  claim result.size == roster.precincts.size * roster.candidates.size
  claim every row in result { starts_with(row, precinct_cells(race, canvass, row[2])) }

  candidates = sorted(canvass.roster.candidates)
  names = sorted(canvass.roster.precincts)
  var rows = List<Row>()
  for at, precinct in names {
    invariant every done in names[..at] { has_precinct(rows, done, roster.candidates) }
    invariant rows.size == at * candidates.size

    area = precinct_cells(race, canvass, precinct)
    more = area_rows(area, candidates, canvass.books.ledger.precinct_total(precinct))
    prove has_precinct(more, precinct, roster.candidates)
    rows.append(more)
  }

  rows
}

fn precinct_cells(race: Race, canvass: Canvass, precinct: Text) -> Row {
  [race.contest, race.county, precinct, precinct_status(canvass, precinct).label]
}

spec fn has_place(rows: [Row], precinct: Text, method: Text, candidates: Set<Text>) -> Bool {
  every name in candidates {
    any row in rows {
      row.size == 9 and row[2] == precinct and row[3] == method and row[6] == name
    }
  }
}

spec fn is_method_row(row: Row, race: Race, canvass: Canvass) -> Bool {
  is_for(row, race)
    and row.size == 9
    and shows(row, 9, canvass.books.ledger.votes_at(Place { precinct: row[2], method: row[3] }))
}

fn method_rows(race: Race, canvass: Canvass) -> List<Row> {
  spec roster = canvass.roster
  claim every row in result { is_method_row(row, race, canvass) }
  claim every precinct in roster.precincts {
    every method in roster.methods { has_place(result, precinct, method, roster.candidates) }
  }

  claim result.size == roster.precincts.size * (roster.methods.size * roster.candidates.size)

  names = sorted(canvass.roster.precincts)
  var rows = List<Row>()
  for at, precinct in names {
    invariant every done in names[..at] {
      every method in roster.methods { has_place(rows, done, method, roster.candidates) }
    }

    rows.append(method_rows_in(race, canvass, precinct))
  }

  rows
}

fn method_rows_in(race: Race, canvass: Canvass, precinct: Text) -> List<Row> {
  spec roster = canvass.roster
  claim every row in result { is_method_row(row, race, canvass) }
  claim every method in roster.methods { has_place(result, precinct, method, roster.candidates) }
  claim result.size == roster.methods.size * roster.candidates.size

  candidates = sorted(canvass.roster.candidates)
  names = sorted(canvass.roster.methods)
  var rows = List<Row>()
  for at, method in names {
    invariant every done in names[..at] { has_place(rows, precinct, done, roster.candidates) }
    invariant rows.size == at * candidates.size

    place = Place { precinct, method }
    (status, as_of) = (place_status(canvass, place).label, as_of_cell(canvass, place))
    area: Row = [race.contest, race.county, precinct, method, status, as_of]
    more = area_rows(area, candidates, canvass.books.ledger.votes_at(place))
    prove has_place(more, precinct, method, roster.candidates)
    rows.append(more)
  }

  rows
}

fn as_of_cell(canvass: Canvass, place: Place) -> Text {
  entry = canvass.books.ledger.entry(place) else return ""
  if entry.votes.is_empty() { "" } else { sheet.time_cell(entry.as_of) }
}

fn place_status(canvass: Canvass, place: Place) -> Status {
  if canvass.books.is_held(place) { return :held }
  if canvass.books.ledger.entry(place) is some(entry) and not entry.votes.is_empty() {
    return :reported
  }

  :not_reported
}

fn precinct_status(canvass: Canvass, precinct: Str) -> Status {
  parts = canvass.roster.methods.map(method => place_status(canvass, Place { precinct, method }))
  if parts.has(:held) { return :held }
  if not parts.has(:reported) { return :not_reported }
  if parts.has(:not_reported) { :partial } else { :reported }
}

fn area_rows(area: Row, candidates: [Text], votes: Votes) -> List<Row> {
  claim result.size == candidates.size
  claim every at, row in result {
    shows(row, area.size + 3, votes)
      and row[area.size] == candidates[at]
      and every cell in 0..area.size { row[cell] == area[cell] }
  }

  total = votes.total()
  candidates.map(candidate => {
    figure = votes.figure(candidate)
    area + [candidate, votes_cell(figure), percent_cell(figure, total)]
  })
}

// The row has the area's cells and four more, which are blank unless some candidate has a figure.
spec fn shows_lead(row: Row, area: Row, candidates: Set<Text>, votes: Votes, lead: Lead) -> Bool {
  at = area.size
  starts_with(row, area)
    and row.size == at + 4
    and if any name in candidates { votes.figures.has(name) } {
      row[at] == (lead.leader else "")
        and row[at + 1] == "{lead.margin}"
        and row[at + 3] == "{lead.total}"
    } else {
      every cell in at..at + 4 { row[cell] == "" }
    }
}

// A race with no candidates has no rows in the county or precinct table, so it has none here.
fn county_leader_rows(race: Race, canvass: Canvass) -> List<Row> {
  spec roster = canvass.roster
  claim result.size == if roster.candidates.is_empty() { 0 } else { 1 }
  claim every row in result {
    total = canvass.books.ledger.county_total()
    lead = Lead.among(roster.candidates, total)
    shows_lead(row, county_cells(race, canvass), roster.candidates, total, lead)
  }

  candidates = canvass.roster.candidates
  if candidates.is_empty() { return [] }
  [leader_row(county_cells(race, canvass), candidates, canvass.books.ledger.county_total())]
}

fn precinct_leader_rows(race: Race, canvass: Canvass) -> List<Row> {
  spec roster = canvass.roster
  claim result.size == if roster.candidates.is_empty() { 0 } else { roster.precincts.size }
  claim every at, row in result {
    precinct = sorted(roster.precincts)[at]
    total = canvass.books.ledger.precinct_total(precinct)
    lead = Lead.among(roster.candidates, total)
    shows_lead(row, precinct_cells(race, canvass, precinct), roster.candidates, total, lead)
  }

  candidates = canvass.roster.candidates
  if candidates.is_empty() { return [] }
  sorted(canvass.roster.precincts).map(precinct => {
    area = precinct_cells(race, canvass, precinct)
    leader_row(area, candidates, canvass.books.ledger.precinct_total(precinct))
  })
}

fn leader_row(area: Row, candidates: Set<Text>, votes: Votes) -> Row {
  claim shows_lead(result, area, candidates, votes, Lead.among(candidates, votes))

  // A map is never colored for someone who's behind, level, or without a vote.
  claim result[area.size] == "" or is_ahead(result[area.size], candidates, votes)

  if candidates.all(candidate => votes.figure(candidate) is none) { return area + ["", "", "", ""] }
  Lead { leader, margin, total } = Lead.among(candidates, votes)
  area + [leader else "", "{margin}", percent_cell(margin, total), "{total}"]
}

fn votes_cell(figure: Int?) -> Text {
  // A missing figure is a blank, and never a 0.
  claim if figure is some(number) { result == "{number}" } else { result == "" }

  "{figure else return ""}"
}

// It's blank where there's no figure, or no votes to take a share of.
fn percent_cell(figure: Int?, total: Int) -> Text {
  hundredths = (figure else return "").mul_div(10_000, total, :half_up) else return ""
  "{hundredths / 100}.{(hundredths % 100).zero_pad(2)}"
}

fn sorted(names: Set<Text>) -> List<Text> {
  claim every name: Text { result.has(name) == names.has(name) }
  claim result.size == names.size

  names.keys().sorted()
}
