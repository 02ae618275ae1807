// The tables that maps and charts are drawn from. Each has one row for each candidate in each area.
import csv
import ./audit { Audit }
import ./canvass { Agreement, Canvass }
import ./ledger { Place }
import ./sheet
import ./votes { Votes }

table Status   | label: Str {
  not_reported | "not reported"
  partial      | "partial"
  reported     | "reported"
  held         | "held"
}

table agreement_cell(agreement: Agreement) -> Str {
  :unchecked  => "unchecked"
  :agrees     => "agree"
  :differs(_) => "differ"
}

pub fn counties(audit: Audit) -> Text {
  var out = sheet.with_header(
    "contest,county,precincts,precincts_reporting,stated_totals,candidate,votes,percent"
  )

  for race in audit.sorted_races() {
    canvass = audit.races[race]
    names = canvass.roster.precincts
    reporting = names.count(name => not canvass.books.ledger.precinct_total(name).is_empty())
    stated = agreement_cell(canvass.agreement)
    area: List<Text> = [race.contest, race.county, "{names.size}", "{reporting}", stated]
    write_rows(
      edit out,
      area,
      sorted(canvass.roster.candidates),
      canvass.books.ledger.county_total(),
    )
  }

  out.take_text()
}

pub fn precincts(audit: Audit) -> Text {
  var out = sheet.with_header("contest,county,precinct,status,candidate,votes,percent")
  for race in audit.sorted_races() {
    canvass = audit.races[race]
    candidates = sorted(canvass.roster.candidates)
    for precinct in sorted(canvass.roster.precincts) {
      status = precinct_status(canvass, precinct)
      area: List<Text> = [race.contest, race.county, precinct, status.label]
      write_rows(edit out, area, candidates, canvass.books.ledger.precinct_total(precinct))
    }
  }

  out.take_text()
}

pub fn methods(audit: Audit) -> Text {
  var out = sheet.with_header("contest,county,precinct,method,status,as_of,candidate,votes,percent")
  for race in audit.sorted_races() {
    canvass = audit.races[race]
    candidates = sorted(canvass.roster.candidates)
    method_names = sorted(canvass.roster.methods)
    for precinct in sorted(canvass.roster.precincts) {
      for method in method_names {
        place = Place { precinct, method }
        status = place_status(canvass, place)
        area: List<Text> = [race.contest, race.county, precinct, method, status.label]
        if canvass.books.ledger.entry(place) is some(entry) and not entry.votes.is_empty() {
          write_rows(edit out, area + [sheet.time_cell(entry.as_of)], candidates, entry.votes)
        } else {
          write_rows(edit out, area + [""], candidates, Votes {})
        }
      }
    }
  }

  out.take_text()
}

fn place_status(canvass: Canvass, place: Place) -> Status {
  if canvass.books.is_held(place) { return :held }
  if canvass.books.ledger.entry(place) is some(entry) and not entry.votes.is_empty() {
    return :reported
  }

  :not_reported
}

fn precinct_status(canvass: Canvass, precinct: Str) -> Status {
  parts = canvass.roster.methods.map(method => place_status(canvass, Place { precinct, method }))
  if parts.has(:held) { return :held }
  if not parts.has(:reported) { return :not_reported }
  if parts.has(:not_reported) { :partial } else { :reported }
}

fn write_rows(edit out: csv.Writer, area: [Text], candidates: [Text], votes: Votes) {
  total = votes.total()
  for candidate in candidates {
    for cell in area { out.write_cell(cell) }
    figure = votes.figure(candidate)
    out.write_cell(candidate)
    out.write_cell(votes_cell(figure))
    out.write_cell(percent_cell(figure, total))
    out.end_row()
  }
}

fn votes_cell(figure: Int?) -> Text {
  // A missing figure is a blank, and never a 0.
  claim if figure is some(number) { result == "{number}" } else { result == "" }

  "{figure else return ""}"
}

// It's blank where there's no figure, or no votes to take a share of.
fn percent_cell(figure: Int?, total: Int) -> Text {
  hundredths = (figure else return "").mul_div(10_000, total, :half_up) else return ""
  "{hundredths / 100}.{(hundredths % 100).zero_pad(2)}"
}

fn sorted(names: Set<Text>) -> List<Text> { names.keys().sorted() }
