// These tests run the real main, and the real Python, on a simulated machine.
import server/scenarios {
  CommandResult, check_all_or_nothing, check_concurrent, read_file, run_command, write_file,
}
import sim
import time
import ./deciding { headings, on_count }
import ./helpers { at, batch, columns, count, full, partial, precinct, rows, stated, with_cy }
import ./model { model_of }
import ./nights { KnownRace, files_of, night_until }
import ./tables as modeled

fn with_feed(scene: fn()) {
  older = full(0, count("P1", 10, 30) + count("P2", 5, 5))
  newer = partial(5, count("P1", 45, 45))
  scenarios.run(main, autostart: false, files: [("old.xml", older), ("new.xml", newer)], scene)
}

const both_files: List<Text> = ["2,2,unchecked,Ada,50,50.00", "2,2,unchecked,Ben,50,50.00"]

fn published_text(name: Str) -> Text {
  read_file("desk/published/{name}.csv") else panic("{name} wasn't published")
}

fn published(name: Str) -> List<Text> { rows(published_text(name)) }

// As in "60/90", for Ada and Ben.
fn county_votes() -> Text { columns(published_text("counties"), "votes").join("/") }

// Runs the command with these files, and compares its exit code and what it prints.
fn expect_run(arguments: Str, files: [(Text, Text)], exit_code: Int, lines: [Str]) {
  for (name, contents) in files { write_file(name, contents) }
  outcome = run_command("--desk desk {arguments}")
  expect outcome.exit_code == exit_code
  expect outcome.stdout.replace("As of 2020-11-03T", "").lines() == lines
}

const all_clear = "To check: 0 open, 0 to review."

fn harbor(ada: Int, ben: Int) -> Text { count("Harbor", ada, ben) }

fn on_the_day(ada: Int, ben: Int, name: Str = "Harbor") -> Text {
  count(name, ada, ben, "election day")
}

const hill: Text = count("Hill", 100, 90)

// Files in any order.

test "the newer snapshot stands, however the files arrive" with scenarios {
  runs = each("old.xml new.xml", "new.xml old.xml", "old.xml;new.xml", "new.xml;old.xml;;old.xml")
  with_feed(() => {
    for files in runs.split(';') { expect run_command("--desk desk {files}").exit_code == 0 }
    expect published("counties") == both_files
  })
}

test "a feed may overwrite one file all night" with scenarios {
  with_feed(() => {
    expect run_command("--desk desk old.xml").exit_code == 0
    write_file("old.xml", partial(5, count("P1", 45, 45)))
    expect run_command("--desk desk old.xml").exit_code == 0
    expect published("counties") == both_files
  })
}

type Length = Int where 1 <= it <= 6

test "a generated night ends as the model says, however its files arrive" (length: Length)
    with scenarios {
  set_time_limit(120s)
  night = night_until(length)
  models = KnownRace.all.map(race => model_of(night, race))
  scenarios.run(main, autostart: false, () => {
    var waiting = List<Text>()
    for index, xml in files_of(night) {
      write_file("{index}.xml", xml)
      waiting.push("{index}.xml")
    }

    outcome = run_command("--desk desk {waiting.join(" ")}".trim())
    expect outcome.stdout == modeled.summary(models)
    expect outcome.exit_code == modeled.exit_code(models)
    expect read_file("desk/published/methods.csv").map(text => modeled.body(text))
      == models.flat_map(modeled.method_rows)

    // Another desk gets them one at a time, in any order.
    while not waiting.is_empty() {
      _ = run_command("--desk other {waiting.remove(Sim.below(waiting.size))}")
    }

    expect run_command("--desk other") == outcome
    for name in [
      "counties", "precincts", "methods", "county-leaders", "precinct-leaders", "snapshots",
      "corrections", "checks",
    ] {
      expect read_file("other/published/{name}.csv") == read_file("desk/published/{name}.csv")
    }
  })
}

// Files that are refused.

test "a bad file is refused, and the others are still published" with scenarios {
  with_feed(() => {
    write_file("cut.xml", "<results")
    write_file("future.xml", partial(0, count("P1", 1, 1)).replace("2020", "2920"))
    outcome = run_command("--desk desk old.xml cut.xml future.xml gone.xml new.xml")
    expect outcome.exit_code == 1
    expect outcome.stderr.lines() == [
      "auditor: cut.xml was refused: it isn't valid XML: unclosed token: line 1, column 0",
      "auditor: future.xml was refused: its time, 2920-11-03T21:00:00Z, is in the future",
      "auditor: gone.xml was refused: no such file or folder",
    ]
    expect outcome.stdout.ends_with("To check: 3 open, 0 to review.\n")
    expect published("checks")[2].contains("refused file,gone.xml was refused")
    expect published("counties") == both_files
  })
}

test "a name that would lose a letter is refused, and a file with a DOCTYPE is read"
    with scenarios {
  doctype = "<!DOCTYPE results SYSTEM 'results.dtd'>\n"
  with_feed(() => {
    write_file("good.xml", doctype + partial(0, count("Harbor", 60, 85)))
    write_file(
      "bad.xml",
      doctype + partial(10, count("Hillside", 40, 5).replace("Ada", "Pe&ntilde;a")),
    )
    outcome = run_command("--desk desk good.xml bad.xml")
    expect outcome.exit_code == 1 and outcome.stderr.contains("bad.xml was refused")
    expect outcome.stdout.lines() == [
      "As of 2020-11-03T21:00:00Z: 1 new count, 0 corrections, 0 contradictions, 0 repeats.",
      "To check: 1 open, 0 to review.",
    ]
    expect published("counties") == ["1,1,unchecked,Ada,60,41.38", "1,1,unchecked,Ben,85,58.62"]
  })
}

test "a feed's clock may be ten minutes ahead" with scenarios {
  (lead, exit_code) = each((9m, 0), (11m, 1))
  with_feed(() => {
    write_file("ahead.xml", full(0, "").replace("{at(0)}", time.format(Clock.now() + lead)))
    expect run_command("--desk desk ahead.xml").exit_code == exit_code
  })
}

test "a path that leads through a file is refused like a missing one" with scenarios {
  with_feed(() => {
    outcome = run_command("--desk desk old.xml old.xml/next.xml new.xml")
    expect outcome.stderr == "auditor: old.xml/next.xml was refused: it isn't a folder\n"
    expect outcome.exit_code == 1 and published("counties") == both_files
  })
}

type Depth = Int where 1 <= it <= 3

test "whatever else is named, the good files are published" (depth: Depth) with scenarios {
  names: List<Text> = ["cut.xml", "gone", "folder", ".", "x".repeat(300)]
  path = List.filled_by(depth, _ => sim.one_of(names)).join("/")
  with_feed(() => {
    write_file("cut.xml", "<results")
    write_file("folder/cut.xml", "<results")
    expect run_command("--desk desk old.xml {path} new.xml").exit_code == 1
    expect published("counties") == both_files
  })
}

// The desk.

test "a file that was put in received/ by hand stops the run" with scenarios {
  contents = each("junk", full(9, count("P1", 1, 1)))
  with_feed(() => {
    expect run_command("--desk desk old.xml new.xml").exit_code == 0
    write_file("desk/received/x.xml", contents)
    expect run_command("--desk desk") == CommandResult {
      exit_code: 2,
      stderr: "auditor: received/x.xml was changed or added by hand, so move it out of that folder\n",
    }

    expect published("counties") == both_files
  })
}

test "a file on the desk that's now refused stops the run, with the reason" with scenarios {
  xml = partial(9, count("P1", 1, 1).replace("Ben", "ADA"))
  name = desk.name_for(at(9), xml)
  with_feed(() => {
    write_file("desk/received/{name}", xml)
    expect run_command("--desk desk old.xml") == CommandResult {
      exit_code: 2,
      stderr: "auditor: received/\"{name}\" is now refused, so move it out of that folder: "
        + "\"Alder, Mayor: P1: ADA has two figures\"\n",
    }
  })
}

test "a damaged record of decisions stops the run" with scenarios {
  with_feed(() => {
    write_file("desk/decisions.json", "[")
    outcome = run_command("--desk desk old.xml")
    expect outcome.exit_code == 2 and outcome.stderr.contains("decisions.json was changed by hand")
    expect read_file("desk/decisions.json") == "["
  })
}

test "somebody else's published folder is left alone" with scenarios {
  with_feed(() => {
    write_file("site/published/story.txt", "mine")
    expect run_command("--desk site old.xml").exit_code == 2
    expect read_file("site/published/story.txt") == "mine"
  })
}

// Runs at once, and runs that fail.

test "two runs at once act as if one ran after the other" with scenarios {
  set_time_limit(120s)
  with_feed(() => check_concurrent("--desk desk old.xml", "--desk desk new.xml"))
}

test "whatever fails, the tables are all old or all new" with scenarios {
  set_time_limit(120s)
  with_feed(() => {
    expect run_command("--desk desk old.xml").exit_code == 0

    // The snapshot is kept first, and the next run publishes it if this one can't.
    kept = "desk/received/{desk.name_for(at(5), partial(5, count("P1", 45, 45)))}"
    check_all_or_nothing("--desk desk new.xml", ignored_files: [kept])
  })
}

// Each run stamps its decisions with its own clock, so these two tests compare the summary.
fn with_rejections(scene: fn()) {
  with_feed(() => {
    write_file("p1.csv", "{headings}\n{on_count("reject", 5)}")
    write_file("p2.csv", "{headings}\n{on_count("reject", 0, name: "P2")}")
    expect run_command("--desk desk old.xml new.xml").exit_code == 0
    scene()
  })
}

test "two editors who decide at once are both heard" with scenarios {
  set_time_limit(120s)
  with_rejections(() => {
    check_concurrent("--desk desk --decide p1.csv", "--desk desk --decide p2.csv", ["--desk desk"])
  })
}

test "whatever fails, a file's decisions are all kept or none is" with scenarios {
  set_time_limit(120s)
  with_rejections(() => {
    write_file("both.csv", "{headings}\n{on_count("reject", 5)}{on_count("reject", 0, name: "P2")}")
    check_all_or_nothing("--desk desk --decide both.csv", reads: ["--desk desk"], ignored_files: [
      "desk/decisions.json", "desk/published/decisions.csv",
    ])
  })
}

// What's published and what's held.

test "the exit code is 1 until a contradiction is settled" with scenarios {
  with_feed(() => {
    expect run_command("--desk desk").stdout
      == "No snapshots yet.\nTo check: 0 open, 0 to review.\n"
    write_file("rival.xml", partial(0, count("P1", 11, 30)))
    expect run_command("--desk desk old.xml rival.xml").exit_code == 1
    expect run_command("--desk desk new.xml") == CommandResult {
      stdout: """
        As of 2020-11-03T21:05:00Z: 2 new counts, 0 corrections, 2 contradictions, 0 repeats.
        To check: 0 open, 0 to review.

        """,
    }
  })
}

test "a precinct of zeros has only reported if it says so" with scenarios {
  true_zeros = harbor(0, 0).replace("<count", "<count reported='true'")
  xml = full(0, true_zeros + count("Hill", 0, 0) + precinct("Old Mill"))
  scenarios.run(main, autostart: false, () => {
    expect_run("2100.xml", [("2100.xml", xml.replace("{at(0)}", "2020-11-03T16:00:00-05:00"))], 0, [
      "21:00:00Z: 1 new count, 0 corrections, 0 contradictions, 0 repeats.",
      all_clear,
    ])
    expect county_votes() == "0/0"
    expect published("counties")[0].starts_with("3,1,")
  })
}

test "a swap in a first report is held when the totals show it" with scenarios {
  scenarios.run(main, autostart: false, () => {
    expect_run("2100.xml", [("2100.xml", full(0, hill + harbor(10, 70) + stated(170, 100)))], 1, [
      "21:00:00Z: 1 new count, 0 corrections, 2 contradictions, 0 repeats.",
      "To check: 2 open, 0 to review.",
    ])
    expect county_votes() == "100/90"
  })
}

test "methods that trade counts are published, to review" with scenarios {
  scenarios.run(main, autostart: false, () => {
    expect_run(
      "2100.xml 2110.xml",
      [
        ("2100.xml", full(0, harbor(100, 80) + on_the_day(7, 5))),
        ("2110.xml", full(10, harbor(7, 5) + on_the_day(100, 80) + stated(107, 85))),
      ],
      0,
      [
        "21:10:00Z: 2 new counts, 2 corrections, 0 contradictions, 0 repeats.",
        "To check: 0 open, 2 to review.",
      ],
    )
    expect county_votes() == "107/85"
  })
}

test "totals that catch up don't release a batch that they agreed without" with scenarios {
  scenarios.run(main, autostart: false, () => {
    expect_run(
      "2100.xml 2110.xml 2120.xml",
      [
        ("2100.xml", partial(0, batch("M-1", 10, 5, "Harbor") + stated(10, 5))),
        ("2110.xml", partial(10, batch("M-2", 10, 5, "Harbor") + stated(10, 5))),
        ("2120.xml", partial(20, stated(20, 10))),
      ],
      1,
      [
        "21:20:00Z: 1 new count, 0 corrections, 2 contradictions, 0 repeats.",
        "To check: 1 open, 1 to review.",
      ],
    )
    expect county_votes() == "10/5"
  })
}

test "a precinct that has only batches is back when the county lists them again" with scenarios {
  batches = batch("M-1", 10, 40, "Harbor") + batch("M-2", 20, 20, "Harbor")
  scenarios.run(main, autostart: false, () => {
    expect_run(
      "2100.xml 2110.xml 2120.xml",
      [
        ("2100.xml", full(0, hill + batches + stated(130, 150))),
        ("2110.xml", full(10, hill + stated(130, 150))),
        ("2120.xml", full(20, hill + batches)),
      ],
      1,
      [
        "21:20:00Z: 5 new counts, 0 corrections, 2 contradictions, 0 repeats.",
        "To check: 1 open, 0 to review.",
      ],
    )
    expect county_votes() == "130/150"
  })
}

// Leaders.

test "the county and each precinct have their own leader" with scenarios {
  counts = with_cy(on_the_day(60, 90), 10) + with_cy(on_the_day(70, 30, "Hillside"), 0)
  scenarios.run(main, autostart: false, () => {
    expect_run("2100.xml", [("2100.xml", full(0, counts + with_cy(stated(130, 120), 10)))], 0, [
      "21:00:00Z: 2 new counts, 0 corrections, 0 contradictions, 0 repeats.",
      all_clear,
    ])
    expect published("county-leaders") == ["2,2,agree,Ada,10,3.85,260"]
    expect published("precinct-leaders")
      == ["Harbor,reported,Ben,30,18.75,160", "Hillside,reported,Ada,40,40.00,100"]
  })
}

test "a batch can make a tie" with scenarios {
  scenarios.run(main, autostart: false, () => {
    expect_run(
      "2100.xml 2110.xml",
      [
        ("2100.xml", partial(0, with_cy(on_the_day(30, 25), 5))),
        ("2110.xml", partial(10, with_cy(batch("M-1", 10, 15, "Harbor"), 0))),
      ],
      0,
      ["21:10:00Z: 2 new counts, 0 corrections, 0 contradictions, 0 repeats.", all_clear],
    )
    expect published("county-leaders") == ["1,1,unchecked,,0,0.00,85"]
  })
}

test "a lone candidate leads by every vote, and half a hundredth is rounded up" with scenarios {
  lone =
    precinct("Harbor", "<count method='election day'><votes candidate='Ada'>25</votes></count>")
  (counts, ending) =
    each((lone, "Ada,25,100.00,25"), (with_cy(on_the_day(400, 399), 1), "Ada,1,0.13,800"))
  scenarios.run(main, autostart: false, () => {
    expect_run("2100.xml", [("2100.xml", full(0, counts))], 0, [
      "21:00:00Z: 1 new count, 0 corrections, 0 contradictions, 0 repeats.",
      all_clear,
    ])
    expect published("county-leaders") == ["1,1,unchecked,{ending}"]
  })
}

test "a held count is no part of the lead" with scenarios {
  scenarios.run(main, autostart: false, () => {
    expect_run(
      "2100.xml 2110.xml",
      [
        ("2100.xml", partial(0, on_the_day(50, 40) + harbor(10, 60) + stated(60, 100))),
        ("2110.xml", partial(10, harbor(10, 45) + stated(60, 100))),
      ],
      1,
      [
        "21:10:00Z: 2 new counts, 0 corrections, 2 contradictions, 0 repeats.",
        "To check: 2 open, 0 to review.",
      ],
    )
    expect published("county-leaders") == ["1,1,differ,Ada,10,11.11,90"]
    expect published("precinct-leaders") == ["Harbor,held,Ada,10,11.11,90"]
  })
}

test "a rejected typo is no part of the lead" with scenarios {
  reject = "time,contest,county,precinct,method,decision,by\n"
    + "{at(10)},Mayor,Alder,Harbor,election day,reject,night desk\n"
  scenarios.run(main, autostart: false, () => {
    expect_run(
      "--decide reject.csv 2100.xml 2110.xml",
      [
        ("2100.xml", partial(0, on_the_day(60, 90))),
        ("2110.xml", partial(10, on_the_day(7000, 95))),
        ("reject.csv", reject),
      ],
      0,
      [
        "21:10:00Z: 1 new count, 0 corrections, 1 contradiction, 0 repeats.",
        all_clear,
        "Decisions: 1.",
      ],
    )
    expect published("county-leaders") == ["1,1,unchecked,Ben,30,20.00,150"]
  })
}

// Files of decisions.

const list_headings =
  "state,time,contest,county,precinct,method,batch,kind,problem,accepted,sent,decision,by,note"

// A file of decisions with these lines of the list, each of which has its decision at the end.
fn list_of(lines: [Text]) -> Text {
  "{list_headings}\n{lines.map(line => "{line},night desk,\n").join("")}"
}

// The cells that start a line for review, about a precinct's mail count.
fn to_review(minute: Int, name: Str = "Harbor") -> Text {
  "review,{at(minute)},Mayor,Alder,{name},mail,,correction"
}

const left_out = "a full snapshot no longer has this count"

// The list as an editor would send it back, with the same decision on every line.
fn filled_in(decision: Str) -> Text {
  published_text("checks").replace(",,,\n", ",{decision},night desk,=phoned\n")
}

test "a copy of the list can be filled in, and its decisions stay on the desk" with scenarios {
  with_feed(() => {
    write_file("rival.xml", partial(0, count("P1", 11, 30)))
    expect run_command("--desk desk old.xml rival.xml").exit_code == 1
    expect published("decisions") == []
    write_file("list.csv", filled_in("dismiss"))
    before = Clock.now()
    outcome = run_command("--desk desk --decide list.csv")
    expect outcome.exit_code == 0
    expect outcome.stdout.ends_with("To check: 0 open, 0 to review.\nDecisions: 2.\n")
    expect run_command("--desk desk") == outcome

    record = published_text("decisions")
    said = "time,contest,county,precinct,method,batch,sent,decision,by,note"
    expect record.lines()[0] == "{said},decided_at,stands"
    expect columns(record, "{said},stands").sorted() == [10, 11].map(ada => {
      "2020-11-03T21:00:00Z,Mayor,Alder,P1,mail,,Ada {ada} / Ben 30,dismiss,night desk,'=phoned,yes"
    })

    decided_at = columns(record, "decided_at")[0]
    expect time.parse(decided_at) is some(clock) and before <= clock <= Clock.now()
  })
}

test "one version is chosen, in a file from a spreadsheet" with scenarios {
  choose = "\u{feff}time,contest,county,precinct,method,sent,decision,by\r\n"
    + "{at(0)},Mayor,ALDER,harbor,Mail,Ada 66 / Ben 85,accept,night desk\r\n"
  scenarios.run(main, autostart: false, () => {
    expect_run(
      "--decide choose.csv a.xml b.xml",
      [
        ("a.xml", partial(0, harbor(60, 85))),
        ("b.xml", partial(0, harbor(66, 85))),
        ("choose.csv", choose),
      ],
      0,
      [
        "21:00:00Z: 0 new counts, 1 correction, 1 contradiction, 0 repeats.",
        all_clear,
        "Decisions: 1.",
      ],
    )
    expect county_votes() == "66/85"
  })
}

test "a file of decisions is refused like a snapshot, and the snapshots are still published"
    with scenarios {
  (name, reason) = each(
    ("gone.csv", "no such file or folder"),
    ("typo.csv", "row 2 has an unknown decision: dismis"),
    ("late.csv", "row 3 names nothing that was sent"),
  )

  with_feed(() => {
    write_file("typo.csv", "{headings}\n{on_count("dismis", 0)}")
    write_file("late.csv", "{headings}\n{on_count("dismiss", 0)}{on_count("dismiss", 9)}")
    outcome = run_command("--desk desk --decide {name} old.xml new.xml")
    expect outcome.exit_code == 1 and outcome.stderr == "auditor: {name} was refused: {reason}\n"
    expect outcome.stdout.ends_with("To check: 1 open, 0 to review.\n")
    expect published("counties") == both_files and published("decisions") == []
  })
}

test "a figure that an editor changed refuses the whole file" with scenarios {
  edited = """
    time,contest,county,precinct,method,sent,decision,by
    {at(10)},Mayor,Alder,Harbor,mail,Ada 50 / Ben 85,reject,night desk
    {at(0)},Mayor,Alder,Harbor,mail,Ada 65 / Ben 85,accept,night desk
    """
  scenarios.run(main, autostart: false, () => {
    expect_run(
      "--decide edited.csv 2100.xml 2110.xml",
      [
        ("2100.xml", partial(0, harbor(60, 85))),
        ("2110.xml", partial(10, harbor(50, 85))),
        ("edited.csv", edited),
      ],
      1,
      [
        "21:10:00Z: 1 new count, 1 correction, 0 contradictions, 0 repeats.",
        "To check: 1 open, 1 to review.",
      ],
    )
    expect county_votes() == "50/85"
    expect published("checks")[0].contains("edited.csv was refused: row 3 names nothing")
  })
}

// Accepting and dismissing.

test "a fall is accepted, and its stale totals are dismissed" with scenarios {
  accept = """
    {list_headings}
    open,{at(10)},Mayor,Alder,Harbor,mail,,contradiction,the count fell,Ada 60 / Ben 85,Ada 50 / Ben 85,accept,night desk,"The drop is real, and the totals are stale"
    open,{at(10)},Mayor,Alder,,,,contradiction,,,Ada 60 / Ben 85,,,
    """
  scenarios.run(main, autostart: false, () => {
    expect_run(
      "--decide accept.csv 2100.xml 2110.xml 2120.xml",
      [
        ("2100.xml", partial(0, harbor(60, 85) + stated(60, 85))),
        ("2110.xml", partial(10, harbor(50, 85) + stated(60, 85))),
        ("2120.xml", partial(20, batch("M-1", 10, 5, "Harbor"))),
        ("accept.csv", accept),
      ],
      1,
      [
        "21:20:00Z: 2 new counts, 1 correction, 1 contradiction, 0 repeats.",
        "To check: 1 open, 0 to review.",
        "Decisions: 1.",
      ],
    )
    expect county_votes() == "60/90"
    expect_run(
      "--decide dismiss.csv 2130.xml",
      [
        ("2130.xml", partial(30, stated(70, 90))),
        (
          "dismiss.csv",
          "time,contest,county,decision,by\n{at(10)},Mayor,Alder,dismiss,night desk\n",
        ),
      ],
      0,
      [
        "21:30:00Z: 2 new counts, 1 correction, 2 contradictions, 0 repeats.",
        all_clear,
        "Decisions: 2.",
      ],
    )
    expect county_votes() == "60/90"
  })
}

test "a time that's sent again after an accept is a conflict, and the next file is published"
    with scenarios {
  accept = list_of(["{to_review(10)},the count fell,Ada 60 / Ben 40,Ada 55 / Ben 40,accept"])
  scenarios.run(main, autostart: false, () => {
    expect_run(
      "--decide list.csv 2100.xml 2110.xml",
      [
        ("2100.xml", full(0, harbor(60, 40))),
        ("2110.xml", full(10, harbor(55, 40))),
        ("list.csv", accept),
      ],
      0,
      [
        "21:10:00Z: 1 new count, 1 correction, 0 contradictions, 0 repeats.",
        all_clear,
        "Decisions: 1.",
      ],
    )
    expect county_votes() == "55/40"
    expect_run(
      "--decide list.csv 2110-again.xml",
      [("2110-again.xml", full(10, harbor(55, 140)))],
      1,
      [
        "21:10:00Z: 1 new count, 0 corrections, 2 contradictions, 0 repeats.",
        "To check: 1 open, 0 to review.",
        "Decisions: 1.",
      ],
    )
    expect county_votes() == "/"
    expect published("checks")[0].ends_with(",Ada 55 / Ben 140,,,")
    expect_run("2120.xml", [("2120.xml", full(20, harbor(55, 140)))], 0, [
      "21:20:00Z: 1 new count, 1 correction, 2 contradictions, 0 repeats.",
      "To check: 0 open, 1 to review.",
      "Decisions: 1.",
    ])
    expect county_votes() == "55/140"
  })
}

test "a batch that's still left out stays held, until its withdrawal is accepted" with scenarios {
  (first, second) = (batch("M-1", 10, 40, "Harbor"), batch("M-2", 20, 20, "Harbor"))
  decisions = list_of([
    "open,{at(10)},Mayor,Alder,Harbor,mail,M-2,contradiction,,Ada 20 / Ben 20,,accept",
    "open,{at(10)},Mayor,Alder,,,,contradiction,,Ada 100 / Ben 90,Ada 130 / Ben 150,dismiss",
  ])

  scenarios.run(main, autostart: false, () => {
    expect_run(
      "2100.xml 2110.xml 2120.xml",
      [
        ("2100.xml", full(0, hill + first + second + stated(130, 150))),
        ("2110.xml", full(10, hill + stated(130, 150))),
        ("2120.xml", full(20, hill + first)),
      ],
      1,
      [
        "21:20:00Z: 4 new counts, 0 corrections, 2 contradictions, 0 repeats.",
        "To check: 2 open, 0 to review.",
      ],
    )
    expect county_votes() == "110/130"
    expect_run("--decide list.csv", [("list.csv", decisions)], 0, [
      "21:20:00Z: 4 new counts, 1 correction, 2 contradictions, 0 repeats.",
      all_clear,
      "Decisions: 2.",
    ])
    expect county_votes() == "110/130"
  })
}

test "dismissing a withdrawal's release leaves the typo of its time rejected" with scenarios {
  (first, second) = (batch("M-1", 10, 40, "Harbor"), batch("M-2", 20, 20, "Harbor"))
  line = "review,{at(20)},Mayor,Alder,Harbor,mail,M-2,correction,,Ada 20 / Ben 20"
  tally = "21:20:00Z: 2 new counts, 1 correction, 3 contradictions, 0 repeats."
  scenarios.run(main, autostart: false, () => {
    expect_run(
      "--decide list.csv 2100.xml 2110.xml 2120.xml",
      [
        ("2100.xml", full(0, first + second + stated(30, 60))),
        ("2110.xml", full(10, first + stated(30, 60))),
        ("2120.xml", partial(20, batch("M-2", 200, 20, "Harbor") + stated(10, 40))),
        ("list.csv", list_of(["{line},Ada 200 / Ben 20,reject"])),
      ],
      0,
      [tally, "To check: 0 open, 1 to review.", "Decisions: 1."],
    )
    expect county_votes() == "10/40"
    expect_run("--decide list.csv", [("list.csv", list_of(["{line},,dismiss"]))], 0, [
      tally,
      all_clear,
      "Decisions: 2.",
    ])
    expect county_votes() == "10/40"
  })
}

// Rejecting and discarding.

test "a typo is rejected whenever it's sent, until that's undone" with scenarios {
  reject = "decision,by,time,contest,county,precinct,method\n"
    + "reject,night desk,{at(20)},Mayor,Alder,Harbor,mail\n"
  scenarios.run(main, autostart: false, () => {
    expect_run(
      "--decide reject.csv 2100.xml 2120.xml",
      [
        ("2100.xml", full(0, harbor(60, 85))),
        ("2120.xml", full(20, harbor(700, 90))),
        ("reject.csv", reject),
      ],
      0,
      [
        "21:20:00Z: 1 new count, 0 corrections, 1 contradiction, 0 repeats.",
        all_clear,
        "Decisions: 1.",
      ],
    )
    expect county_votes() == "60/85"
    expect_run(
      "2110.xml 2130.xml 2140.xml",
      [
        ("2110.xml", full(10, harbor(700, 90))),
        ("2130.xml", full(30, harbor(700, 90))),
        ("2140.xml", full(40, harbor(70, 90))),
      ],
      0,
      [
        "21:40:00Z: 2 new counts, 0 corrections, 3 contradictions, 0 repeats.",
        all_clear,
        "Decisions: 1.",
      ],
    )
    expect county_votes() == "70/90"
    expect_run("--decide undo.csv", [("undo.csv", reject.replace("reject", "undo"))], 0, [
      "21:40:00Z: 2 new counts, 1 correction, 0 contradictions, 0 repeats.",
      "To check: 0 open, 1 to review.",
    ])
    expect county_votes() == "70/90"
  })
}

test "a rejected withdrawal doesn't pass to the count that takes its place" with scenarios {
  reject = list_of(["{to_review(10)},{left_out},Ada 60 / Ben 40,,reject"])
  scenarios.run(main, autostart: false, () => {
    expect_run(
      "--decide list.csv 2100.xml 2110.xml",
      [("2100.xml", full(0, harbor(60, 40))), ("2110.xml", full(10, "")), ("list.csv", reject)],
      0,
      [
        "21:10:00Z: 1 new count, 0 corrections, 1 contradiction, 0 repeats.",
        all_clear,
        "Decisions: 1.",
      ],
    )
    expect county_votes() == "60/40"
    expect_run(
      "--decide list.csv 2110-again.xml",
      [("2110-again.xml", full(10, harbor(70, 95)))],
      0,
      ["21:10:00Z: 2 new counts, 0 corrections, 0 contradictions, 0 repeats.", all_clear],
    )
    expect county_votes() == "70/95"
  })
}

test "totals don't release a count that was sent again and rejected" with scenarios {
  fall = "the count fell,Ada 60 / Ben 40,Ada 6 / Ben 40,reject"
  scenarios.run(main, autostart: false, () => {
    expect_run(
      "--decide list.csv 2100.xml 2110.xml 2120.xml",
      [
        ("2100.xml", full(0, harbor(60, 40) + stated(60, 40))),
        ("2110.xml", full(10, harbor(6, 40) + stated(60, 40))),
        ("2120.xml", full(20, harbor(6, 40) + batch("M-1", 1, 1, "Harbor") + stated(6, 40))),
        ("list.csv", list_of(["{to_review(20)},{fall}"])),
      ],
      1,
      [
        "21:20:00Z: 1 new count, 0 corrections, 4 contradictions, 0 repeats.",
        "To check: 2 open, 0 to review.",
        "Decisions: 1.",
      ],
    )
    expect county_votes() == "/"
    expect published("checks")[1].starts_with("open,2020-11-03T21:10:00Z,Harbor,mail,,")
    expect_run("--decide list.csv", [("list.csv", list_of(["{to_review(10)},{fall}"]))], 1, [
      "21:20:00Z: 1 new count, 0 corrections, 3 contradictions, 0 repeats.",
      "To check: 1 open, 0 to review.",
      "Decisions: 2.",
    ])
    expect county_votes() == "60/40"
  })
}

test "totals don't release a withdrawal that was sent again and rejected" with scenarios {
  since = batch("M-1", 1, 2, "Harbor")
  scenarios.run(main, autostart: false, () => {
    expect_run(
      "--decide list.csv 2100.xml 2110.xml 2115.xml 2120.xml",
      [
        ("2100.xml", full(0, hill + harbor(10, 40) + stated(110, 130))),
        ("2110.xml", full(10, hill + stated(110, 130))),
        ("2115.xml", partial(15, since)),
        ("2120.xml", full(20, hill + since + stated(101, 92))),
        ("list.csv", list_of(["{to_review(20)},{left_out},Ada 10 / Ben 40,,reject"])),
      ],
      1,
      [
        "21:20:00Z: 3 new counts, 0 corrections, 4 contradictions, 0 repeats.",
        "To check: 2 open, 0 to review.",
        "Decisions: 1.",
      ],
    )
    expect county_votes() == "100/90"
  })
}

test "a precinct whose only batch is held keeps its rows when its withdrawal is rejected"
    with scenarios {
  reject = list_of([
    "{to_review(20, "Hill")},{left_out},Ada 100 / Ben 90,,reject",
    "{to_review(20)},{left_out},Ada 10 / Ben 40,,reject",
  ])

  scenarios.run(main, autostart: false, () => {
    write_file("2100.xml", partial(0, hill + batch("M-1", 10, 40, "Harbor") + stated(110, 130)))
    write_file("2110.xml", partial(10, batch("M-1", 10, 60, "Harbor") + stated(110, 130)))
    write_file("2120.xml", full(20, ""))
    write_file("list.csv", reject)
    expect run_command("--desk desk --decide list.csv 2100.xml 2110.xml 2120.xml").exit_code == 1
    expect published("precincts")[..2] == ["Harbor,not reported,Ada,,", "Harbor,not reported,Ben,,"]
    expect_run("2130.xml", [("2130.xml", partial(30, stated(110, 150)))], 0, [
      "21:30:00Z: 2 new counts, 1 correction, 4 contradictions, 0 repeats.",
      "To check: 0 open, 1 to review.",
      "Decisions: 2.",
    ])
    expect county_votes() == "110/150"
    expect published("counties")[0].starts_with("2,2,agree,")
    expect published("precinct-leaders")[0] == "Harbor,reported,Ben,50,71.43,70"
  })
}

test "a file that wipes a county is discarded" with scenarios {
  discard = "{list_headings}\nreview,{at(10)},Mayor,Alder,Harbor,mail,,correction,"
    + "a full snapshot no longer has this count,Ada 60 / Ben 85,,discard,night desk,It reset\n"
  scenarios.run(main, autostart: false, () => {
    expect_run(
      "--decide discard.csv 2100.xml 2110.xml 2120.xml",
      [
        ("2100.xml", full(0, harbor(60, 85) + precinct("Old Mill"))),
        ("2110.xml", full(10, "")),
        ("2120.xml", partial(20, batch("M-1", 10, 5, "Harbor"))),
        ("discard.csv", discard),
      ],
      0,
      [
        "21:20:00Z: 2 new counts, 0 corrections, 1 contradiction, 0 repeats.",
        all_clear,
        "Decisions: 1.",
      ],
    )
    expect county_votes() == "70/90"
    expect published("counties")[0].starts_with("2,1,")
  })
}
