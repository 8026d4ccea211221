#!/usr/bin/env python3
"""Compares the built program's report with a slow model of the spec, on random lots and tables.

It repeats the program's rules, constants and words on purpose. Keep it apart from the program, so
that one slip can't change both.
"""
import os
import random
import subprocess
from collections import Counter
from fractions import Fraction
from itertools import combinations
from math import ceil, comb, floor

HALF = Fraction(1, 2)


def chance(sown, counts, rate):
    """The chance of any of these counts of sprouts, at a rate in hundredths of a percent."""
    ways = sum(comb(sown, k) * rate**k * (10000 - rate) ** (sown - k) for k in counts)
    return Fraction(ways, 10000**sown)


def hundredths(cell):
    whole, places = cell.split(".")
    assert len(places) == 2, cell
    return int(whole + places)


def whole_in_hundredths(cell):
    assert cell == str(int(cell)), cell
    return 100 * int(cell)


def check_bounds(sown, sprouted, level, lower, upper, step):
    """Checks that the bounds are the exact ones, rounded outward to `step` hundredths."""
    risk = (1 - Fraction(level) / 100) / 2
    as_many, as_few = range(sprouted, sown + 1), range(sprouted + 1)
    if sprouted == 0:
        assert lower == 0
    else:
        assert chance(sown, as_many, lower) <= risk < chance(sown, as_many, lower + step)
    if sprouted == sown:
        assert upper == 10000
    else:
        assert chance(sown, as_few, upper) <= risk < chance(sown, as_few, upper - step)


def expected_verdict(trays, table):
    """Returns the verdict's words, and the gap and the allowance if the table gives one."""
    if len({sown for sown, _ in trays}) > 1:
        return "NOT COVERED: the trays differ in size", None
    rates = [Fraction(100 * sprouted, sown) for sown, sprouted in trays]
    average = floor(sum(rates) / len(rates) + HALF)
    gap = max(rates) - min(rates)
    for count, size, low, high, cell in table:
        if [sown for sown, _ in trays] == [size] * count and low <= average <= high:
            allowed = Fraction(cell)
            return "RETEST" if gap > allowed else "pass", [ceil(100 * gap), 100 * allowed]
    return f"NOT COVERED: no row for {len(trays)} x {trays[0][0]} seeds at {average}%", None


def pooled(trays):
    return tuple(map(sum, zip(*trays)))


def rate_of(trays):
    sown, sprouted = pooled(trays)
    return Fraction(100 * sprouted, sown)


def expected_result(tests, table, between):
    """Returns the tests that a retested lot's result is about, its words and its gap."""
    numbers = sorted(tests)
    *earlier, latest = numbers
    words = {number: expected_verdict(tests[number], table)[0] for number in numbers}
    if words[latest] == "RETEST":
        return numbers, f"RETEST: the trays of test {latest} disagree", None
    for number in numbers:
        if words[number].startswith("NOT COVERED"):
            return numbers, words[number].replace(":", f": test {number}:"), None
    seeds = pooled(tests[latest])[0]
    if any(pooled(trays)[0] != seeds for trays in tests.values()):
        return numbers, "NOT COVERED: the tests differ in size", None

    def rate(chosen):
        return rate_of([tray for number in chosen for tray in tests[number]])

    def gap(chosen):
        rates = [rate_of(tests[number]) for number in chosen]
        return max(rates) - min(rates)

    def allowed(chosen):
        for count, size, low, high, cell in between:
            if (count, size) == (len(chosen), seeds) and low <= floor(rate(chosen) + HALF) <= high:
                return Fraction(cell)

    def figures(chosen):
        return [ceil(100 * gap(chosen)), 100 * allowed(chosen)]

    for count in range(len(numbers), 1, -1):
        sets = [[*others, latest] for others in combinations(earlier, count - 1)]
        if missing := [floor(rate(each) + HALF) for each in sets if allowed(each) is None]:
            reason = f"no row for {count} tests of {seeds} seeds at {min(missing)}%"
            return numbers, f"NOT COVERED: {reason}", None
        if agreeing := [each for each in sets if gap(each) <= allowed(each)]:
            best = max(agreeing, key=lambda each: (rate(each), each[::-1]))
            return best, "pass", figures(best)
    return numbers, "RETEST: the tests disagree", figures(numbers)


def expected_rows(tests, table, between):
    """Returns the tests that each row of a lot is about, its words and its gap."""
    if len(tests) == 1:
        return [([1], *expected_verdict(tests[1], table))]
    rows = []
    for number in sorted(tests):
        words, figures = expected_verdict(tests[number], table)
        remark = {"pass": "(trays agree)", "RETEST": "(trays disagree)"}.get(words, "(not covered)")
        rows.append(([number], remark, figures))
    return rows + [expected_result(tests, table, between)]


def check_line(line, name, tests, expected, level, has_test_column, whole):
    numbers, verdict, figures = expected
    cells = line.split()
    if has_test_column:
        assert cells.pop(1) == "+".join(map(str, numbers))
    trays = [tray for number in numbers for tray in tests[number]]
    sown, sprouted = pooled(trays)
    assert cells[:4] == [name, str(len(trays)), str(sown), str(sprouted)]
    read, step = (whole_in_hundredths, 100) if whole else (hundredths, 1)
    rate, lower, upper = map(read, cells[4:7])
    assert rate == step * floor(Fraction(10000 * sprouted, step * sown) + HALF)
    check_bounds(sown, sprouted, level, lower, upper, step)
    assert " ".join(cells[9:]) == verdict
    if figures:
        assert [hundredths(cell) for cell in cells[7:9]] == figures
    else:
        assert cells[7:9] == ["-", "-"]
    return cells[9].rstrip(":")


def random_allowance():
    # One or two seeds in 7 are 14.2857% and 28.5714%, which fall between two allowances.
    return random.choice((str(random.randrange(30)), "14.28", "14.29", "28.57", "28.58", "7.5"))


def random_table():
    return [
        (count, size, low, min(low + 2, 100), random_allowance())
        for count in (2, 3, 4)
        for size in (7, 25, 100)
        for low in range(0, 101, 3)
        if random.random() < 0.8
    ]


def random_trays():
    size = random.choice((1, 7, 25, 25, 100))
    rate = random.choice((0, 1, random.random(), random.random(), random.random()))
    sizes = [size + (random.random() < 0.03) for _ in range(random.randint(1, 5))]
    return [(sown, sum(random.random() < rate for _ in range(sown))) for sown in sizes]


def random_between():
    """Small tests have few rates, so that ties are common. Some rates have no row."""
    return [
        (count, 14, low, min(low + 2, 100), random.choice(("0", "7.14", "7.15", "14.28", "14.29")))
        for count in range(2, 10)
        for low in range(0, 101, 3)
        if random.random() < 0.95
    ]


def random_tests():
    rate = random.choice((0, 1, random.random(), random.random(), random.random()))
    tests = {}
    for number in range(1, random.choice((1, 2, 2, 3, 3, 4, 5, 6, 7, 8, 9)) + 1):
        sizes = random.choices(([7, 7], [14], [7, 7, 7], [6, 8], [5]), (85, 12, 1, 1, 1))[0]
        tests[number] = [(sown, sum(random.random() < rate for _ in range(sown))) for sown in sizes]
    return tests


def write_csv(path, header, rows):
    """Writes the columns in a random order."""
    names = header.split(",")
    order = random.sample(range(len(names)), len(names))
    with open(path, "w") as file:
        file.writelines(",".join(str(row[at]) for at in order) + "\n" for row in [names, *rows])


def check_run(lots, table, level, between=None, whole=False):
    """Checks all that one run prints and its exit code, and returns each lot's verdict.

    Without `between`, the trays file has no test column.
    """
    rows = [
        (name, at, *tray, number)
        for name, tests in lots.items()
        for number, trays in tests.items()
        for at, tray in enumerate(trays)
    ]
    random.shuffle(rows)
    random.shuffle(table)
    write_csv("trays.csv", "lot,tray,sown,sprouted" + (",test" if between else ""), rows)
    write_csv("table.csv", "trays,seeds_per_tray,rate_from,rate_to,max_gap", table)
    command = [os.environ["PROGRAM"], "trays.csv", "-t", "table.csv", "-c", level]
    if between:
        write_csv("between.csv", "tests,seeds_per_test,rate_from,rate_to,max_gap", between)
        command += ["--between", "between.csv"]
    if whole:
        command.append("--whole")
    run = subprocess.run(command, capture_output=True, text=True)
    assert run.stderr == "", run
    title, _, _, *lines, _, summary = run.stdout.splitlines()
    unit = "whole percents" if whole else "percent"
    assert title == f"Germination in {unit}, with exact two-sided {level}% confidence bounds"
    expected = [
        (name, row)
        for name in dict.fromkeys(row[0] for row in rows)
        for row in expected_rows(lots[name], table, between)
    ]
    assert len(lines) == len(expected)
    verdicts = {}
    for line, (name, row) in zip(lines, expected):
        try:
            # A lot's last row is its result.
            verdicts[name] = check_line(line, name, lots[name], row, level, bool(between), whole)
        except AssertionError:
            print(f"at {level}%, the tests {lots[name]} gave: {line}")
            raise

    tally = Counter(verdicts.values())
    assert summary == (
        f"{len(lots)} lots: {tally['pass']} within tolerance, {tally['RETEST']} to retest, "
        f"{tally['NOT']} not covered by the table"
    )
    assert run.returncode == (0 if tally["pass"] == len(lots) else 1), run
    return verdicts


def check_runs(lots, table, level, between=None):
    verdicts = check_run(lots, table, level, between)
    assert set(verdicts.values()) == {"pass", "RETEST", "NOT"}
    assert check_run(lots, table, level, between, whole=True) == verdicts

    # The lots that passed make a clean run, and one lot of either other kind spoils it.
    passing = {name: lots[name] for name in lots if verdicts[name] == "pass"}
    check_run(passing, table, level, between)
    check_run(passing, table, level, between, whole=True)
    for kind in ("RETEST", "NOT"):
        spoiler = next(name for name in lots if verdicts[name] == kind)
        check_run({**passing, spoiler: lots[spoiler]}, table, level, between)


random.seed(1)
for level in ("1", "50", "90", "95", "99", "99.999999"):
    table = random_table()
    check_runs({f"L{number}": {1: random_trays()} for number in range(150)}, table, level)

endings = set()
for level in ("50", "95", "99"):
    table = [(1, 14, 0, 100, "0"), (2, 7, 0, 100, "28.58"), (3, 7, 0, 100, "50")]
    between = random_between()
    lots = {f"L{number}": random_tests() for number in range(300)}
    check_runs(lots, table, level, between)
    for tests in lots.values():
        if len(tests) > 1:
            words = expected_result(tests, table, between)[1]
            endings.add("".join(char for char in words if not char.isdigit()))

# The lots reached every way that a result can be worded.
assert len(endings) == 7, endings
