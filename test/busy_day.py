#!/usr/bin/env python3
"""Runs the built program on a very busy day, and checks its statements with exact fractions."""
import json
import os
import random
import subprocess
from fractions import Fraction

OPENING, PREP_PERCENT = 12 * 60, 12
SECTIONS = [f"s{i}" for i in range(8)]
rng = random.Random(7)

# Weights in hundredths. They're odd and many, so the exact shares have very large denominators.
roles = {
    f"r{i}": {"weight": rng.randrange(1, 500), "prep": rng.choice([0, 0, 125, 200]), "all": i < 4}
    for i in range(20)
}


def any_span(first, last, longest):
    start = rng.randrange(first, last)
    return start, start + rng.randrange(1, longest)


def any_person(name):
    start = rng.randrange(6 * 60, 18 * 60)
    end = start + rng.randrange(240, 600)
    return {
        "name": name,
        "role": rng.choice(list(roles)),
        "shift": (start, end),
        "assignments": [(rng.choice(SECTIONS), any_span(start, end, 300)) for _ in range(3)],
        "breaks": [any_span(start, end, 40) for _ in range(2)],
    }


staff = [any_person(f"p{i}") for i in range(150)]
tables = [
    (f"t{i}", rng.choice(SECTIONS), any_span(OPENING, 20 * 60, 300), rng.randrange(50_000))
    for i in range(1000)
]


def clock(minute):
    return f"{minute // 60:02}:{minute % 60:02}"


def times(span, names=("from", "to")):
    return dict(zip(names, map(clock, span)))


def run(shifts_of):
    day = {
        "opening": clock(OPENING),
        "prep_percent": PREP_PERCENT,
        "roles": {
            name: {"weight": r["weight"] / 100, "prep_weight": r["prep"] / 100, "all_sections": r["all"]}
            for name, r in roles.items()
        },
        "sections": SECTIONS,
        "staff": [
            {
                "name": p["name"],
                "shifts": [{"role": p["role"], **times(span)} for span in shifts_of(p["shift"])],
                "assignments": [{"section": s, **times(span)} for s, span in p["assignments"]],
                "breaks": [times(span) for span in p["breaks"]],
            }
            for p in staff
        ],
        "tables": [
            {"name": name, "section": section, "tip": tip / 100, **times(span, ("opened", "closed"))}
            for name, section, span, tip in tables
        ],
    }
    program = [os.environ["PROGRAM"]]
    return subprocess.check_output(program, input=json.dumps(day), text=True, timeout=120)


def within(span, minute):
    return span[0] <= minute < span[1]


def is_working(person, minute):
    return within(person["shift"], minute) and not any(within(b, minute) for b in person["breaks"])


def floor_weight(person, section, minute):
    role = roles[person["role"]]
    is_assigned = any(s == section and within(span, minute) for s, span in person["assignments"])
    return role["weight"] if is_working(person, minute) and (role["all"] or is_assigned) else 0


def divide(coins, points):
    whole = sum(points)
    exact = [Fraction(coins) * each / whole for each in points]
    shares = [int(each) for each in exact]
    for i in sorted(range(len(points)), key=lambda i: shares[i] - exact[i])[: coins - sum(shares)]:
        shares[i] += 1
    return shares


output = run(lambda shift: [shift])
assert output == run(lambda shift: [(shift[0] + 100, shift[1]), (shift[0], shift[0] + 100)])

printed = {}
for statement in output.split("\n\n")[:-1]:
    name, _headings, *lines, _total = statement.split("\n")
    for line in lines:
        table, *_, floor, prep, _share = line.split()
        printed[name, table] = int(floor.replace(".", "")), int(prep.replace(".", ""))

prep_points = [
    roles[p["role"]]["prep"] * sum(is_working(p, minute) for minute in range(OPENING)) for p in staff
]
for index, (table, section, seated, tip) in enumerate(tables):
    shares = [printed.get((p["name"], table), (0, 0)) for p in staff]
    assert sum(map(sum, shares)) == tip, table
    if index % 20 != 0:  # Fractions are slow, so only some tables are worked out in full.
        continue

    points = [Fraction(0)] * len(staff)
    for minute in range(*seated):
        weights = [floor_weight(p, section, minute) for p in staff]
        crew = sum(weights)
        points = [had + Fraction(w, crew) if w else had for had, w in zip(points, weights)]

    for_cooks = (tip * PREP_PERCENT + 50) // 100
    assert shares == list(zip(divide(tip - for_cooks, points), divide(for_cooks, prep_points))), table
