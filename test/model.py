#!/usr/bin/env python3
"""Compares the built program's report with a slow model of the spec, on random lots and tables."""
import os
import random
import subprocess
from collections import Counter
from fractions import Fraction
from math import ceil, comb, floor

HALF = Fraction(1, 2)


def chance(sown, counts, rate):
    """The chance of any of these counts of sprouts, at a rate in hundredths of a percent."""
    ways = sum(comb(sown, k) * rate**k * (10000 - rate) ** (sown - k) for k in counts)
    return Fraction(ways, 10000**sown)


def hundredths(cell):
    whole, places = cell.split(".")
    assert len(places) == 2, cell
    return int(whole + places)


def check_bounds(sown, sprouted, level, lower, upper):
    risk = (1 - Fraction(level) / 100) / 2
    as_many, as_few = range(sprouted, sown + 1), range(sprouted + 1)
    if sprouted == 0:
        assert lower == 0
    else:
        assert chance(sown, as_many, lower) <= risk < chance(sown, as_many, lower + 1)
    if sprouted == sown:
        assert upper == 10000
    else:
        assert chance(sown, as_few, upper) <= risk < chance(sown, as_few, upper - 1)


def expected_verdict(trays, table):
    """Returns the verdict's words, and the gap and the allowance if the table gives one."""
    if len({sown for sown, _ in trays}) > 1:
        return "NOT COVERED: the trays differ in size", None
    rates = [Fraction(100 * sprouted, sown) for sown, sprouted in trays]
    average = floor(sum(rates) / len(rates) + HALF)
    gap = max(rates) - min(rates)
    for count, size, low, high, cell in table:
        if [sown for sown, _ in trays] == [size] * count and low <= average <= high:
            allowed = Fraction(cell)
            return "RETEST" if gap > allowed else "pass", [ceil(100 * gap), 100 * allowed]
    return f"NOT COVERED: no row for {len(trays)} x {trays[0][0]} seeds at {average}%", None


def check_line(line, name, trays, table, level):
    cells = line.split()
    sown, sprouted = map(sum, zip(*trays))
    assert cells[:4] == [name, str(len(trays)), str(sown), str(sprouted)]
    assert hundredths(cells[4]) == floor(Fraction(10000 * sprouted, sown) + HALF)
    check_bounds(sown, sprouted, level, hundredths(cells[5]), hundredths(cells[6]))
    verdict, figures = expected_verdict(trays, table)
    assert " ".join(cells[9:]) == verdict
    if figures:
        assert [hundredths(cell) for cell in cells[7:9]] == figures
    else:
        assert cells[7:9] == ["-", "-"]
    return cells[9]


def random_allowance():
    # One or two seeds in 7 are 14.2857% and 28.5714%, which fall between two allowances.
    return random.choice((str(random.randrange(30)), "14.28", "14.29", "28.57", "28.58", "7.5"))


def random_table():
    return [
        (count, size, low, min(low + 2, 100), random_allowance())
        for count in (2, 3, 4)
        for size in (7, 25, 100)
        for low in range(0, 101, 3)
        if random.random() < 0.8
    ]


def random_trays():
    size = random.choice((1, 7, 25, 25, 100))
    rate = random.choice((0, 1, random.random(), random.random(), random.random()))
    sizes = [size + (random.random() < 0.03) for _ in range(random.randint(1, 5))]
    return [(sown, sum(random.random() < rate for _ in range(sown))) for sown in sizes]


def write_csv(path, header, rows):
    """Writes the columns in a random order."""
    names = header.split(",")
    order = random.sample(range(len(names)), len(names))
    with open(path, "w") as file:
        file.writelines(",".join(str(row[at]) for at in order) + "\n" for row in [names, *rows])


def check_run(lots, table, level):
    """Checks all that one run prints and its exit code, and returns each lot's verdict."""
    rows = [(name, at, *tray) for name, trays in lots.items() for at, tray in enumerate(trays)]
    random.shuffle(rows)
    random.shuffle(table)
    write_csv("trays.csv", "lot,tray,sown,sprouted", rows)
    write_csv("table.csv", "trays,seeds_per_tray,rate_from,rate_to,max_gap", table)
    command = [os.environ["PROGRAM"], "trays.csv", "-t", "table.csv", "-c", level]
    run = subprocess.run(command, capture_output=True, text=True)
    assert run.stderr == "", run
    title, _, _, *lines, _, summary = run.stdout.splitlines()
    assert title == f"Germination in percent, with exact two-sided {level}% confidence bounds"
    assert len(lines) == len(lots)
    verdicts = {}
    for line, name in zip(lines, dict.fromkeys(row[0] for row in rows)):
        try:
            verdicts[name] = check_line(line, name, lots[name], table, level)
        except AssertionError:
            print(f"at {level}%, the trays {lots[name]} gave: {line}")
            raise

    tally = Counter(verdicts.values())
    assert summary == (
        f"{len(lots)} lots: {tally['pass']} within tolerance, {tally['RETEST']} to retest, "
        f"{tally['NOT']} not covered by the table"
    )
    assert run.returncode == (0 if tally["pass"] == len(lots) else 1), run
    return verdicts


random.seed(1)
for level in ("1", "50", "90", "95", "99", "99.999999"):
    table = random_table()
    lots = {f"L{number}": random_trays() for number in range(150)}
    verdicts = check_run(lots, table, level)
    assert set(verdicts.values()) == {"pass", "RETEST", "NOT"}

    # The lots that passed make a clean run, and one lot of either other kind spoils it.
    passing = {name: lots[name] for name in lots if verdicts[name] == "pass"}
    check_run(passing, table, level)
    for kind in ("RETEST", "NOT"):
        spoiler = next(name for name in lots if verdicts[name] == kind)
        check_run({**passing, spoiler: lots[spoiler]}, table, level)
