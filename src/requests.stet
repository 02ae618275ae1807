// Reads an editor's file of decisions, before anything in it is looked up on the desk.
import csv
import time
import unicode
import ./change { Item }
import ./feed { Unreadable }
import ./ledger { Place }
import ./snapshot { Race }
import ./votes { Votes }

pub type Action = accept | reject | dismiss | discard | undo

// One row that has a decision.
pub data Request {
  number: Int,  // the row's, as in a spreadsheet
  action: Action,
  time: Moment,
  race: Race,
  item: Item?,  // none for the totals, or for the race as a whole
  sent: Text,
  by: Text,
  note: Text,
  has_accepted: Bool = false,  // its `accepted` cell is filled in
}

type Column =
  | time
  | contest
  | county
  | precinct
  | method
  | batch
  | accepted
  | sent
  | decision
  | by
  | note

pub fn refusal(row: Int, problem: Str) -> Unreadable {
  Unreadable { reason: "row {row} {problem}" }
}

// A file is taken whole or not at all.
pub fn parse(file: [u8]) -> List<Request> {
  text = file.utf8() else fail Unreadable { reason: "it isn't UTF-8 text" }
  var reader = csv.reader(text, ','), requests = List<Request>()
  if not next_row(edit reader) { return requests }
  (columns, width) = (find_columns(reader.row, reader.row_number), reader.row.size)
  while next_row(edit reader) {
    // A stray comma would move the decision out of its column, and the row would be skipped.
    if reader.row.size > width and reader.row[width..].any(cell => not cell.is_blank()) {
      fail refusal(reader.row_number, "has more cells than there are headings")
    }

    row = Row { number: reader.row_number, cells: reader.row, columns }
    if not row.cell(:decision).is_empty() { requests.push(row.to_request()) }
  }

  requests
}

fn next_row(edit reader: csv.Reader) -> Bool {
  reader.next() catch e { fail Unreadable { reason: "it isn't valid CSV: {e}" } }
}

fn find_columns(headings: [Text], row: Int) -> Map<Column, Int> {
  var columns = Map<Column, Int>()
  for index, heading in headings {
    column = Column.from_name(unicode.name_key(heading)) else continue
    if columns.has(column) { fail refusal(row, "has two headings for {column.name}") }
    columns[column] = index
  }

  columns
}

data Row { number: Int, cells: [Text], columns: read Map<Column, Int> }

// It's blank if the file has no such column, or the row ends before it.
fn Row.cell(self, column: Column) -> Text {
  written = @cells.get(@columns.get(column) else return "") else return ""
  unicode.trim(csv.unescape_formula(written))
}

fn Row.to_request(self) -> Request {
  action = Action.from_name(unicode.name_key(@cell(:decision)))
    else fail refusal(@number, "has an unknown decision: {@cell(:decision)}")
  by = @cell(:by)
  if by.is_empty() { fail refusal(@number, "has a blank for by") }
  stated_time = time.parse(@cell(:time))
    else fail refusal(@number, "names nothing: its time has to be like 2026-11-03T21:00:00Z")
  Request {
    number: @number,
    action,
    time: stated_time,
    race: Race { contest: @cell(:contest), county: @cell(:county) },
    item: @item(),
    sent: @cell(:sent),
    by,
    note: @cell(:note),
    has_accepted: not @cell(:accepted).is_empty(),
  }
}

fn Row.item(self) -> Item? {
  place = Place { precinct: @cell(:precinct), method: @cell(:method) }
  id = @cell(:batch)
  if place.precinct.is_empty() and place.method.is_empty() and id.is_empty() { return none }
  Item { place, part: if id.is_empty() { :count } else { :batch(id) } }
}

// Whether its `sent` is blank, or has these figures.
pub fn Request.fits(self, figures: Votes) -> Bool {
  @sent.is_empty() or pieces_of(@sent) == pieces_of(figures.describe())
}

// A name may have a slash in it too, but then both descriptions are cut there.
fn pieces_of(description: Str) -> List<Text> {
  description.split('/').map(unicode.name_key).sorted()
}
