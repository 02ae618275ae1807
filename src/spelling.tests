// Which names are the same, and how they're spelled in what's published.
import sim
import ./audit { Audit }
import ./charts
import ./helpers {
  audit_of, batch, by_heading, count, full, log_of, partial, precinct, rows, stated, summary_of,
  tables_of,
}
import ./nights { files_of, night_until, wards }

const nothing_to_check = "To check: 0 open, 0 to review."

test "a count whose place is in other capitals replaces the older one" {
  audit = audit_of([
    partial(10, count("HARBOR", 70, 90, "Mail") + stated(70, 90)),
    partial(0, count("Harbor", 60, 85)),
  ])

  expect rows(charts.counties(audit)) == ["1,1,agree,Ada,70,43.75", "1,1,agree,Ben,90,56.25"]
  expect rows(charts.methods(audit))[0].starts_with("Harbor,mail,")
  expect summary_of(audit)
    == "2 new counts, 0 corrections, 0 contradictions, 0 repeats. {nothing_to_check}"
}

fn renamed(xml: Str, ada: Str, ben: Str = "Ben") -> Text {
  xml.replace("Ada", ada).replace("Ben", ben)
}

test "a race and its candidates are the same in other capitals, or another Unicode form" {
  again =
    renamed(batch("M-1", 60, 85), "PEN\u{303}A", "BEN") + renamed(stated(60, 85), "peña", "ben")
  audit = audit_of([
    partial(0, renamed(batch("M-1", 60, 85), "Peña")),
    partial(10, again).replace("Alder", "ALDER").replace("Mayor", "MAYOR"),
  ])

  expect rows(charts.counties(audit)) == ["1,1,agree,Ben,85,58.62", "1,1,agree,Peña,60,41.38"]
  expect log_of(audit)[0].ends_with(",Ben 85 / Peña 60,Ben 85 / Peña 60")
  expect summary_of(audit)
    == "1 new count, 0 corrections, 0 contradictions, 1 repeat. {nothing_to_check}"
}

test "an accent makes another name, and a capital makes another batch" {
  totals = renamed(stated(60, 90), "Peña")
    .replace("</totals>", "<votes candidate='Pena'>40</votes></totals>")
  audit = audit_of([
    partial(0, renamed(batch("M-1", 60, 85), "Peña")),
    partial(10, renamed(batch("m-1", 40, 5), "Pena") + totals),
  ])

  expect rows(charts.counties(audit))
    == ["1,1,agree,Ben,90,47.37", "1,1,agree,Pena,40,21.05", "1,1,agree,Peña,60,31.58"]
  expect summary_of(audit)
    == "2 new counts, 0 corrections, 0 contradictions, 0 repeats. {nothing_to_check}"
}

test "a spelling is the oldest snapshot's, even if that had no votes for it" {
  audit = audit_of([
    full(0, "").cut_text("<county").0 + "<county name='alder'/><county/></results>",
    full(5, precinct("harbor")),
    full(10, ""),
    full(15, count("Harbor", 60, 85)),
  ])

  expect rows(charts.precincts(audit))[0] == "Mayor,alder,harbor,reported,Ada,60,41.38"
}

// The ways in which a file may write each name of a generated night. Some are shared by names of
// different kinds, and some differ from another name's by only an accent or a letter's width.
table ways_to_write(name: Str) -> List<Text> {
  "Ada"   => ["Peña", "PEÑA", "Pen\u{303}a", "pen\u{303}A"]
  "Ben"   => ["Pena", "PENA", "pena"]
  "Cy"    => ["Strauß", "STRAUSS", "strauss"]
  "Alder" => ["Alder", "ALDER", "alder"]
  "Birch" => ["Ａlder", "ａLDER"]
  "Mayor" => ["Mayor", "MAYOR", "mayor"]
  "Clerk" => ["Οδός", "ΟΔΌΣ", "οδο\u{301}σ"]
  "north" => ["Alder", "ALDER", "aLDER"]
  "south" => ["Việt", "VIE\u{323}\u{302}T", "vie\u{302}\u{323}t"]
  "mail"  => ["mail", "Mail", "MAIL"]
  "day"   => ["mayor", "Mayor"]
  else    => [name]
}

// A precinct has one spelling in its county, and any other name has one on the desk.
fn scope_of(name: Str, county: Str) -> Text {
  if wards.has(name) { county } else { "" }
}

// The text between two of a file's quotes.
data Piece { time: Text, scope: Text, name: Text, written: Text }

fn pieces_of(xml: Str) -> List<Piece> {
  time = xml.split('\'').get(1) else panic("the time comes first")
  var county = "", pieces = List<Piece>()
  for name in xml.split('\'') {
    if name is "Alder" | "Birch" { county = name }
    written = sim.one_of(ways_to_write(name))
    pieces.push(Piece { time, scope: scope_of(name, county), name, written })
  }

  pieces
}

type Length = Int where 1 <= it <= 8

test "a night is published as if each name had always had its first spelling" (length: Length) {
  files = files_of(night_until(length)).map(xml => pieces_of(xml))
  var first = Map<(Text, Text), Text>()
  for piece in files.flatten().sorted_by(piece => (piece.time[..], piece.written[..])) {
    _ = first.get_or_insert((piece.scope, piece.name), piece.written)
  }

  as_written = files.map(pieces => pieces.map(piece => piece.written).join("'"))
  uniform = files.map(pieces => pieces.map(piece => first[(piece.scope, piece.name)]).join("'"))
  (audit, meant) = (audit_of(as_written), audit_of(uniform))
  expect tables_of(audit) == tables_of(meant)

  // Names that differ in any other way stay apart, and so do their spellings.
  plain = audit_of(files.map(pieces => pieces.map(piece => piece.name).join("'")))
  expected = names_in(plain, (name, county) => first[(scope_of(name, county), name)])
  expect names_in(audit, (name, _) => name).sorted() == expected.sorted()
}

// The names in each row of the finest table. `spell` is given each with that row's county.
fn names_in(audit: Audit, spell: fn(Text, Text) -> Text) -> List<List<Text>> {
  headings = ["contest", "county", "precinct", "method", "candidate"]
  by_heading(charts.methods(audit))
    .map(row => headings.map(each => spell(row[each], row["county"])))
}
