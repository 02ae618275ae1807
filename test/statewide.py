#!/usr/bin/env python3
"""Runs the built program on a state of 9,000 precincts, and checks its totals and leaders."""
import csv
import itertools
import os
import random
import subprocess

COUNTIES, PRECINCTS, SNAPSHOTS = 60, 150, 6
METHODS = ["early", "election day", "mail"]
CANDIDATES = ["Ada", "Ben", "Cy", "Di"]

rng = random.Random(1)
counts, totals, files = {}, {}, []


def figures(votes):
    return "".join(f'<votes candidate="{name}">{n}</votes>' for name, n in zip(CANDIDATES, votes))


def county_xml(county):
    total = totals.setdefault(county, [0] * len(CANDIDATES))
    xml = [f'<county name="{county}"><contest name="Governor">']
    for precinct in range(PRECINCTS):
        xml.append(f'<precinct name="P{precinct}">')
        for method in METHODS:
            votes = counts.setdefault((county, precinct, method), [0] * len(CANDIDATES))
            if rng.random() < 0.3:
                for index in range(len(CANDIDATES)):
                    more = rng.randrange(1, 500)
                    votes[index] += more
                    total[index] += more
            xml.append(f'<count method="{method}">{figures(votes)}</count>')
        xml.append("</precinct>")
    return "".join(xml) + f"<totals>{figures(total)}</totals></contest></county>"


for minute in range(SNAPSHOTS):
    files.append(f"{minute}.xml")
    with open(files[-1], "w") as file:
        file.write(f'<results time="2020-11-03T21:{minute:02}:00Z" kind="full">')
        file.writelines(county_xml(f"C{county}") for county in range(COUNTIES))
        file.write("</results>")

subprocess.run([os.environ["PROGRAM"], "--desk", "desk", *reversed(files)], check=True)


def read_rows(table):
    with open(f"desk/published/{table}.csv") as file:
        return list(csv.reader(file))[1:]


def check_leaders(table, source):
    expected = []
    for area, rows in itertools.groupby(read_rows(source), lambda row: row[:-3]):
        ranked = sorted(((int(row[-2]), row[-3]) for row in rows if row[-2]), reverse=True)
        if not ranked:
            expected.append(area + [""] * 4)
            continue
        lead, total = ranked[0][0] - ranked[1][0], sum(votes for votes, _ in ranked)
        whole, hundredths = divmod((lead * 20_000 + total) // (total * 2), 100)
        leader = ranked[0][1] if lead else ""
        expected.append(area + [leader, str(lead), f"{whole}.{hundredths:02}", str(total)])
    assert read_rows(table) == expected, table


def check_tables(totals):
    expected = {
        (county, name): n for county, total in totals.items() for name, n in zip(CANDIDATES, total)
    }
    for table in ["counties", "precincts", "methods"]:
        sums = dict.fromkeys(expected, 0)
        with open(f"desk/published/{table}.csv") as file:
            for row in csv.DictReader(file):
                assert row["votes"] != "0", row
                sums[row["county"], row["candidate"]] += int(row["votes"] or 0)
        assert sums == expected, table
    check_leaders("county-leaders", "counties")
    check_leaders("precinct-leaders", "precincts")


check_tables(totals)

# A file wipes the state, and an editor rejects every line that this puts on the list.
with open("wipe.xml", "w") as file:
    file.write('<results time="2020-11-03T22:00:00Z" kind="full">')
    file.writelines(f'<county name="{name}"><contest name="Governor"/></county>' for name in totals)
    file.write("</results>")
subprocess.run([os.environ["PROGRAM"], "--desk", "desk", "wipe.xml"], check=True)
with open("desk/published/checks.csv") as checks, open("list.csv", "w") as file:
    file.write(checks.read().replace(",,,\n", ",reject,night desk,\n"))
subprocess.run([os.environ["PROGRAM"], "--desk", "desk", "--decide", "list.csv"], check=True)
check_tables(totals)
