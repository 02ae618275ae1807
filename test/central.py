#!/usr/bin/env python3
"""Runs the built program on one place with 10,000 batches, which a file leaves out all at once."""
import csv
import os
import random
import subprocess

rng = random.Random(1)
BATCHES = [(rng.randrange(1, 500), rng.randrange(1, 500)) for _ in range(10_000)]


def figures(ada, ben):
    return f'<votes candidate="Ada">{ada}</votes><votes candidate="Ben">{ben}</votes>'


def sums(batches):
    return [sum(column) for column in zip(*batches)]


def send(minute, listed):
    """Runs a full file with these batches and the totals of them all. Returns the county's votes."""
    batches = "".join(
        f'<batch id="M{index}" method="mail">{figures(*votes)}</batch>'
        for index, votes in enumerate(listed)
    )
    with open("next.xml", "w") as file:
        file.write(f'<results time="2020-11-03T21:{minute:02}:00Z" kind="full">')
        file.write('<county name="Alder"><contest name="Mayor">')
        file.write(f'<precinct name="Central">{batches}</precinct>')
        file.write(f"<totals>{figures(*sums(BATCHES))}</totals></contest></county></results>")
    run = subprocess.run([os.environ["PROGRAM"], "--desk", "desk", "next.xml"])
    assert run.returncode == (0 if listed == BATCHES else 1)
    with open("desk/published/counties.csv") as file:
        return [int(row["votes"]) for row in csv.DictReader(file) if row["votes"]]


for minute, listed in enumerate([BATCHES, [], BATCHES[:5_000], BATCHES]):
    assert send(minute, listed) == sums(listed), minute
