import ./helpers { at, pair }
import ./sheet

const headings = "time,contest,county,precinct,method,batch,sent,decision,by,note"
const harbor = "2020-11-03T21:10:00Z,Mayor,Alder,Harbor,mail"

fn reason_for(file: [u8]) -> Text {
  _ = parse(file) catch e { return e.reason }
  "taken"
}

test "columns are found by heading, and missing ones are blank" {
  file = each(
    "{headings}\n{harbor},,,reject,Jo,\n",
    "{headings}\n{harbor},,,reject,Jo",
    "\u{feff}{headings}\r\n{harbor},,, Reject , Jo,,,\r\n",
    "By,kind,decision,method,precinct,county,contest, time\n"
      + "Jo,x,reject,mail,Harbor,Alder,Mayor,2020-11-03T16:10:00-05:00\n",
  )

  expect parse(file) == [
    Request {
      number: 2,
      action: :reject,
      time: at(10),
      race: Race { contest: "Mayor", county: "Alder" },
      item: Item { place: Place { precinct: "Harbor", method: "mail" }, part: :count },
      sent: "",
      by: "Jo",
      note: "",
    },
  ]
}

test "rows with no decision are skipped, whatever else they have" {
  expect parse(each("", headings, "{headings}\nsoon,,,,,,, ,,", "time,by\nsoon,Jo")) == []
}

test "a malformed file is refused, and the reason gives the row" {
  start = "{headings}\n{harbor},,,dismiss,Jo,\"two\nlines\"\n\n"
  (row, reason) = each(
    ("{harbor},,,acept,Jo,", "row 4 has an unknown decision: acept"),
    ("{harbor},,,accept, ,", "row 4 has a blank for by"),
    ("{harbor},,,,accept,Jo,why", "row 4 has more cells than there are headings"),
    (",,,,,,,accept,Jo,", "row 4 names nothing: its time has to be like 2026-11-03T21:00:00Z"),
  )

  expect reason_for(start + row) == reason
  expect reason_for(start + "\"").starts_with("it isn't valid CSV")
  expect reason_for("by,decision,BY") == "row 1 has two headings for by"
  expect reason_for([0xff, 0xfe]) == "it isn't UTF-8 text"
}

test "a name comes back from a table as it went in" (name: Text) {
  trimmed = unicode.trim(each(name, "=1+1", "'=1", "-x", "a,@b"))
  if trimmed.is_empty() { return }
  var out = sheet.with_header("time,batch,decision,by")
  out.write_row([sheet.time_cell(at(0))[..], trimmed, "dismiss", "Jo"])
  expect parse(out.take_text())[0].item?.part == :batch(trimmed)
}

test "sent may have its names in any case or order, but not other figures" {
  (sent, fits) = each(
    ("", true),
    ("Ada 60 / Ben 85", true),
    ("BEN 85/ada 60", true),
    ("Ada 60", false),
    ("Ada 85 / Ben 60", false),
  )

  expect parse("{headings}\n{harbor},,{sent},accept,Jo")[0].fits(pair(60, 85)) == fits
}
