// How every CSV file is written.
import csv
import time

// Names come from the feed, so they're escaped for anyone who opens a table in a spreadsheet.
pub fn with_header(columns: Str) -> csv.Writer {
  var sheet = csv.Writer.for_people(',', line_ending: :lf)
  for column in columns.split(',') { sheet.write_cell(column) }
  sheet.end_row()
  sheet
}

pub fn time_cell(moment: Moment) -> Text { "{time.Timestamp.of(moment)}" }
