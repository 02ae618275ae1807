// What the tests of several modules share.
import csv
import time
import ./audit { Audit }
import ./charts
import ./reports { Checks }
import ./snapshot { Race, Snapshot }
import ./votes { Votes }

// Votes for two candidates, Ada and Ben.
pub fn pair(ada: Int, ben: Int) -> Votes {
  Votes { figures: Map.of_pairs([("Ada", ada), ("Ben", ben)]) }
}

// A time on election night, this many minutes after 21:00 UTC.
pub fn at(minute: Int) -> Moment {
  (time.parse("2020-11-03T21:00:00Z") else panic("that's a time")) + 1m * minute
}

// The inverse of `at`, for a time in a table.
pub fn minute_of(cell: Str) -> Int {
  ((time.parse(cell) else panic("that's a time")) - at(0)).seconds() / 60
}

// The snapshots of each time, oldest first, as a desk replays them. Each is named by its own XML.
pub fn replayed(files: [Text]) -> List<List<Snapshot>> {
  snapshots = files.map(xml => Snapshot { ..snapshot.parse(xml), file_name: xml })
  snapshots.sorted_by(each => each.time).chunks_by(each => each.time).map(group => group.list())
}

// Audits these feed files, which may be in any order.
pub fn audit_of(files: [Text]) -> Audit {
  var audit = Audit.new()
  for snapshots in replayed(files) { audit.apply(snapshots) }
  audit
}

// The tables that maps and charts are drawn from.
pub fn maps_of(audit: Audit) -> List<Text> {
  [
    charts.counties(audit),
    charts.precincts(audit),
    charts.methods(audit),
    charts.county_leaders(audit),
    charts.precinct_leaders(audit),
  ]
}

pub fn maps_and_logs_of(audit: Audit) -> List<Text> {
  maps_of(audit) + [reports.snapshots(audit), reports.corrections(audit)]
}

pub fn checks_csv(audit: Audit) -> Text { Checks(audit, []).to_csv() }

// All that would be published, apart from decisions.csv.
pub fn tables_of(audit: Audit) -> List<Text> { maps_and_logs_of(audit) + [checks_csv(audit)] }

// A row's cells, by their headings.
pub type Cells = Map<Text, Text>

pub fn by_heading(text: Str) -> List<Cells> {
  lines = csv.rows(text, ',')
  lines[1..].map(line => {
    var row = Cells()
    for index, heading in lines[0] { row[heading] = line[index] }
    row
  })
}

// The cells under these headings. Both have commas between them.
pub fn pick(row: Cells, headings: Str) -> Text {
  headings.split(',').map(heading => copy row[heading]).join(",")
}

// Picks them from each row of a table.
pub fn columns(text: Str, headings: Str) -> List<Text> {
  by_heading(text).map(row => pick(row, headings))
}

pub fn in_any_order(tables: [Text]) -> List<List<Text>> {
  tables.map(text => text.lines().map(line => copy line).sorted())
}

// A table's rows without the header, and without the cells that name the usual race.
pub fn rows(text: Str) -> List<Text> {
  text.lines()[1..].map(line => line.replace("Mayor,Alder,", ""))
}

// The correction log and the list to check, in brief.
pub fn log_of(audit: Audit) -> List<Text> { rows(brief(reports.corrections(audit))) }

// These rows also lose the three cells that are left empty for an editor.
pub fn checks_of(audit: Audit) -> List<Text> { rows(brief(checks_csv(audit))).map(without_blanks) }

pub fn without_blanks(row: Text) -> Text {
  row.strip_suffix(",,,") else panic("a line of the list ends with three empty cells")
}

// Cuts each time down to its hour and minute.
pub fn brief(text: Str) -> Text { text.replace("2020-11-03T", "").replace(":00Z", "") }

// What the command prints, on one line and without the time.
pub fn summary_of(audit: Audit) -> Text {
  lines = reports.summary(audit, Checks(audit, [])).lines()
  "{lines[0].cut_text("Z: ").1 else panic("there was a snapshot")} {lines[1]}"
}

pub fn total_of(audit: Audit) -> Votes {
  audit.races[Race { contest: "Mayor", county: "Alder" }].books.ledger.county_total()
}

// The rest write the XML of a feed for one race, Mayor in Alder.
pub fn full(minute: Int, inside: Str) -> Text { file("full", minute, inside) }

pub fn partial(minute: Int, inside: Str) -> Text { file("partial", minute, inside) }

fn file(kind: Str, minute: Int, inside: Str) -> Text {
  """
    <results time="{at(minute)}" kind="{kind}">
      <county name="Alder"><contest name="Mayor">{inside}</contest></county>
    </results>
    """
}

pub fn precinct(name: Str, inside: Str = "") -> Text {
  "<precinct name='{name}'>{inside}</precinct>"
}

pub fn figures(ada: Int, ben: Int) -> Text {
  "<votes candidate='Ada'>{ada}</votes><votes candidate='Ben'>{ben}</votes>"
}

pub fn count(name: Str, ada: Int, ben: Int, method: Str = "mail") -> Text {
  precinct(name, "<count method='{method}'>{figures(ada, ben)}</count>")
}

pub fn stated(ada: Int, ben: Int) -> Text { "<totals>{figures(ada, ben)}</totals>" }

pub fn batch(id: Str, ada: Int, ben: Int, name: Str = "P1") -> Text {
  precinct(name, "<batch id='{id}' method='mail'>{figures(ada, ben)}</batch>")
}

// Adds a third candidate to each count, batch or totals.
pub fn with_cy(xml: Str, cy: Int) -> Text {
  ben = "<votes candidate='Ben'>"
  xml.replace(ben, "<votes candidate='Cy'>{cy}</votes>{ben}")
}

// Ada falls from 60 to 50 at P1, in a file whose totals don't.
pub const held_fall: List<Text> = [
  partial(0, count("P1", 60, 85)),
  partial(10, count("P1", 50, 85) + stated(60, 85)),
]
