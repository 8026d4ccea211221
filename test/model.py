#!/usr/bin/env python3
"""Compares the built program's report with a slow model of the spec, on random lots and tables."""
import os
import random
import subprocess
from fractions import Fraction
from math import ceil, comb, floor

HALF = Fraction(1, 2)


def chance(sown, counts, rate):
    """The chance of any of these counts of sprouts, at a rate in hundredths of a percent."""
    ways = sum(comb(sown, k) * rate**k * (10000 - rate) ** (sown - k) for k in counts)
    return Fraction(ways, 10000**sown)


def hundredths(cell):
    whole, places = cell.split(".")
    assert len(places) == 2, cell
    return int(whole + places)


def check_bounds(sown, sprouted, level, lower, upper):
    risk = (1 - Fraction(level) / 100) / 2
    as_many, as_few = range(sprouted, sown + 1), range(sprouted + 1)
    if sprouted == 0:
        assert lower == 0
    else:
        assert chance(sown, as_many, lower) <= risk < chance(sown, as_many, lower + 1)
    if sprouted == sown:
        assert upper == 10000
    else:
        assert chance(sown, as_few, upper) <= risk < chance(sown, as_few, upper - 1)


def expected_verdict(trays, table):
    """Returns the verdict's first word, and the gap and the allowance if the table gives one."""
    rates = [Fraction(100 * sprouted, sown) for sown, sprouted in trays]
    average = floor(sum(rates) / len(rates) + HALF)
    gap = max(rates) - min(rates)
    for count, size, low, high, allowed in table:
        if [sown for sown, _ in trays] == [size] * count and low <= average <= high:
            return "RETEST" if gap > allowed else "pass", [ceil(100 * gap), 100 * allowed]
    return "NOT", None


def check_line(line, name, trays, table, level):
    cells = line.split()
    sown, sprouted = map(sum, zip(*trays))
    assert cells[:4] == [name, str(len(trays)), str(sown), str(sprouted)]
    assert hundredths(cells[4]) == floor(Fraction(10000 * sprouted, sown) + HALF)
    check_bounds(sown, sprouted, level, hundredths(cells[5]), hundredths(cells[6]))
    verdict, figures = expected_verdict(trays, table)
    assert cells[9] == verdict
    if figures:
        assert [hundredths(cell) for cell in cells[7:9]] == figures
    return verdict


def random_table():
    return [
        (count, size, low, min(low + 2, 100), random.randrange(30))
        for count in (2, 3, 4)
        for size in (7, 25, 100)
        for low in range(0, 101, 3)
        if random.random() < 0.8
    ]


def random_trays():
    size = random.choice((1, 7, 25, 25, 100))
    rate = random.choice((0, 1, random.random(), random.random(), random.random()))
    sizes = [size + (random.random() < 0.03) for _ in range(random.randint(1, 5))]
    return [(sown, sum(random.random() < rate for _ in range(sown))) for sown in sizes]


def write_csv(path, header, rows):
    with open(path, "w") as file:
        file.writelines([header + "\n"] + [",".join(map(str, row)) + "\n" for row in rows])


random.seed(1)
seen = set()
for level in ("1", "50", "90", "95", "99", "99.999999"):
    table = random_table()
    lots = {f"L{number}": random_trays() for number in range(150)}
    rows = [(name, at, *tray) for name, trays in lots.items() for at, tray in enumerate(trays)]
    random.shuffle(rows)
    write_csv("trays.csv", "lot,tray,sown,sprouted", rows)
    write_csv("table.csv", "trays,seeds_per_tray,rate_from,rate_to,max_gap", table)
    command = [os.environ["PROGRAM"], "trays.csv", "-t", "table.csv", "-c", level]
    run = subprocess.run(command, capture_output=True, text=True)
    assert (run.returncode, run.stderr) == (1, ""), run
    lines = run.stdout.splitlines()[3:-2]
    assert len(lines) == len(lots)
    for line, name in zip(lines, dict.fromkeys(row[0] for row in rows)):
        try:
            seen.add(check_line(line, name, lots[name], table, level))
        except AssertionError:
            print(f"at {level}%, the trays {lots[name]} gave: {line}")
            raise

assert seen == {"pass", "RETEST", "NOT"}
