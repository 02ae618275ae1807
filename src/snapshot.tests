// These tests call the real Python.
import ./helpers { at, count, figures, full, pair, partial, precinct }

fn refusal(xml: [u8]) -> Text {
  _ = parse(xml) catch e { return e.reason }
  "it was taken"
}

fn mail_count(inside: Str, attributes: Str = "") -> Text {
  full(0, precinct("P1", "<count method='mail' {attributes}>{inside}</count>"))
}

test "a file's counts and names are read" {
  returns = Returns {
    race: Race { contest: "Mayor", county: "Alder" },
    is_full: false,
    roster: Roster {
      precincts: Set.of(["P1", "P2"]),
      methods: Set.of(["mail"]),
      candidates: Set.of(["Ada", "Ben"]),
    },
    counts: [Count { place: Place { precinct: "P1", method: "mail" }, votes: pair(7, 0) }],
  }

  expect parse(partial(5, count(" P1 ", 7, 0) + precinct("P2")))
    == Snapshot { time: at(5), returns: [returns] }
}

test "a time's offset is honored, and a namespace is ignored" {
  expect parse("<results xmlns='urn:feed' kind='full' time='2020-11-03T16:05:00-05:00'/>").time
    == at(5)
}

test "a file's own encoding is honored" {
  (start, some(rest)) = full(0, precinct("Pe?a")).cut('?') else panic("it has a question mark")
  xml = concat(["<?xml version='1.0' encoding='ISO-8859-1'?>", start, [0xf1], rest])
  expect parse(xml).returns[0].roster.precincts.has("Peña")
}

test "zeros are a placeholder, unless the count says that it's reported" {
  expect parse(mail_count(figures(0, 0), each("", "reported='false'"))).returns[0].counts == []
  expect parse(mail_count("")).returns[0].counts == []
  expect parse(mail_count(figures(0, 0), "reported='true'")).returns[0].counts[0].votes
    == pair(0, 0)
}

test "a figure has to be a whole number in range" {
  number = each("", "-1", "+1", "1.5", "1,200", "n/a", "4294967296", "99999999999999999999999")
  expect refusal(mail_count("<votes candidate='Ada'>{number}</votes>"))
    == "Alder, Mayor: P1: the votes for Ada aren't a whole number from 0 to 4294967295"
}

test "a file that's unclear is refused, with the reason" {
  for (xml, reason) in [
    ("<html/>", "it begins with <html>, not <results>"),
    ("<results kind='full' time='2020-11-03T21:00:00'/>", "its time has to be written like"),
    ("<results time='2020-11-03T21:00:00Z'/>", "its kind has to be full or partial"),
    (full(0, "<precinct/>"), "Alder, Mayor: a precinct has no name"),
    (full(0, precinct("P1", "<batch method='mail'/>")), "P1: a batch has no id"),
    (full(0, "<precint name='P1'/>"), "<precint> doesn't belong in <contest>"),
    (mail_count("12"), "<count> has text outside its elements"),
    (mail_count("<votes candidate='Ada'>1<b/>2</votes>"), "<votes> can only hold a number"),
    (mail_count(figures(1, 2) + figures(1, 2)), "P1: Ada has two figures"),
    (mail_count(figures(1, 2), "reported='false'"), "has votes, but says that it isn't reported"),
    (mail_count(figures(1, 2), "reported='yes'"), "reported has to be true or false"),
    (mail_count("", "reported='true'"), "a reported count has no figures"),
  ] {
    expect refusal(xml).contains(reason)
  }
}

test "two figures for one candidate are refused, however they're spelled" {
  twice = figures(1, 2).replace("Ada", "Peña").replace("Ben", each("PEÑA", "Pen\u{303}a"))
  xml = each(
    mail_count(twice),
    full(0, "<totals>{twice}</totals>"),
    full(0, precinct("P1", "<batch id='A' method='mail'>{twice}</batch>")),
  )

  expect refusal(xml).ends_with("has two figures")
}

test "an encoding that Python can't read is refused" {
  xml = "<?xml version='1.0' encoding='{each("runes", "shift_jis", "hex")}'?>{full(0, "")}"
  expect refusal(xml).starts_with("it isn't valid XML")
}

test "entities can't read a file or fill memory" {
  var entities = "<!ENTITY file SYSTEM 'file:///etc/passwd'><!ENTITY e0 'ha'>"
  for level in 1..=12 {
    entities.add("<!ENTITY e{level} '{"&e{level - 1};".repeat(10)}'>")
  }

  xml = "<!DOCTYPE results {each("", "SYSTEM 'results.dtd'")} [{entities}]>{full(0, each("&file;", "&e12;"))}"
  expect refusal(xml).starts_with("it isn't valid XML")
}

const external_dtd = `<!DOCTYPE results SYSTEM "results.dtd">`

test "an entity that the file doesn't define is refused, even if it names a DTD" {
  xml = mail_count("<votes candidate='Pe&ntilde;a'>40</votes>")
  expect refusal("{each("", external_dtd)}\n{xml}")
    .starts_with("it isn't valid XML: undefined entity")
}

fn encoded(xml: Str) -> List<u8> {
  var units = List<u16>()
  units.extend_utf16("\u{feff}<?xml version='1.0' encoding='UTF-16'?>{xml}")
  each(
    copy xml.bytes,
    concat(["\u{feff}<?xml version='1.0' standalone='no'?>", xml]),
    units.flat_map(unit => unit.le_bytes().list()),
    units.flat_map(unit => unit.be_bytes().list()),
  )
}

test "a file is read as it's spelled if it defines each entity that it uses, and else is refused" {
  outside = each("", "SYSTEM 'results.dtd'", "PUBLIC '-//County//Results' 'results.dtd'")
  (before, is_known) = each(
    ("", true),
    ("<!ENTITY % more SYSTEM 'more.ent'>%more;", true),
    ("<!ENTITY % more ''>%more;", true),
    ("%more;", false),
  )

  (definition, is_defined) = each(
    ("<!ENTITY ntilde '&#241;'>", true),
    (`<!ENTITY % letters "<!ENTITY ntilde 'ñ'>">%letters;`, true),
    ("", false),
    ("<!-- <!ENTITY ntilde 'ñ'> --><!ENTITY % ntilde 'ñ'>", false),
  )

  (helper, votes) = each(
    ("", "<votes candidate='Pe&ntilde;a'>40</votes>"),
    ("<!ENTITY name 'Pe&ntilde;a'>", "<votes candidate='&name;'>40</votes>"),
    ("<!ATTLIST votes candidate CDATA 'Pe&ntilde;a'>", "<votes>40</votes>"),
    (`<!ENTITY line "<votes candidate='Pe&ntilde;a'>40</votes>">`, "&line;"),
  )

  xml = encoded("<!DOCTYPE results {outside} [{before}{definition}{helper}]>{mail_count(votes)}")
  if is_known and is_defined {
    expect parse(xml) == parse(mail_count("<votes candidate='Peña'>40</votes>"))
  } else {
    expect refusal(xml).starts_with("it isn't valid XML: undefined entity")
  }
}

test "what only looks like an undefined entity doesn't refuse a file" {
  xml = each("", "<!-- <!DOCTYPE &nope; -->", "<?note &nope;?>") + full(
    0,
    precinct(
      "&#80;e&#xf1;a &amp;nope; &lt;&gt;&quot;&apos; %nope;",
      "<!-- &nope; --><![CDATA[ ]]>",
    ),
  )

  doctype = each("", external_dtd, "<!DOCTYPE results SYSTEM '&nope;' [<!ENTITY unused '&nope;'>]>")
  expect parse(encoded(doctype + xml)).returns[0].roster.precincts
    == Set.of([`Peña &nope; <>"' %nope;`])
}

test "a file that's cut short is never taken" {
  xml = full(0, count("P1", 120, 45))
  for size in 0..xml.size {
    expect refusal(xml.bytes[..size]).starts_with("it isn't valid XML")
  }
}

test "a damaged byte never causes a panic" (position: u16, byte: u8) {
  var xml = copy full(0, count("P1", 120, 45)).bytes
  xml[Int(position) % xml.size] = byte
  _ = refusal(xml)
}
