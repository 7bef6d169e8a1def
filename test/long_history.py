#!/usr/bin/env python3
"""Runs the built program, $PROGRAM, on three years of weekly forecasts and daily orders."""
import datetime
import hashlib
import json
import math
import os
import random
import subprocess

PRODUCTS, LEVELS, ASSEMBLIES_PER_LEVEL, COMPONENTS = 200, 3, 333, 10_000
WEEKS = 156
CUT = 7 * WEEKS
FIRST_DATE = datetime.date(2024, 1, 1)  # A Monday.

# A claim may take this many times as long as an empty one, which does little but read the case.
MOST_TIMES_AS_LONG = 40

# Only random() gives the same numbers in every version of Python.
draw = random.Random(8).random


def between(low, high):
    return low + int(draw() * (high - low + 1))


def date(day):
    return (FIRST_DATE + datetime.timedelta(days=day)).isoformat()


def some(prefix, among, count):
    return [
        {"part": f"{prefix}{between(0, among - 1)}", "quantity": between(1, 3)} for _ in range(count)
    ]


def all_parts():
    parts = [
        {"name": f"c{at}", "price": 1, "lead_days": between(7, 180), "pack_size": 70 ** (at % 3)}
        for at in range(COMPONENTS)
    ]
    for level in range(LEVELS):
        for at in range(ASSEMBLIES_PER_LEVEL):
            below = some(f"a{level + 1}-", ASSEMBLIES_PER_LEVEL, 3 if level + 1 < LEVELS else 0)
            terms = {"price": 50, "lead_days": between(2, 20)}
            terms["components"] = some("c", COMPONENTS, 15) + below
            parts.append({"name": f"a{level}-{at}"} | terms)
    for at in range(PRODUCTS):
        terms = {"price": 900, "lead_days": between(2, 14), "by_order": True}
        terms["components"] = some("a0-", ASSEMBLIES_PER_LEVEL, 6)
        parts.append({"name": f"p{at}"} | terms)
    return parts


def history():
    """Each forecast looks a year ahead, all orders were delivered, and the cut is empty."""
    forecasts, orders, delivered = [], [], []
    fridays = [date(7 * week + 4) for week in range(WEEKS + 52)]
    for name in (f"p{at}" for at in range(PRODUCTS)):
        for week in range(WEEKS + 1):
            ahead = fridays[week : week + 52] if week < WEEKS else []
            demand = [{"due": due, "quantity": between(40, 60)} for due in ahead]
            forecasts.append({"product": name, "issued": date(7 * week), "demand": demand})
        own = [
            {"product": name, "placed": date(day - between(7, 30)), "due": date(day)}
            | {"quantity": between(5, 15)}
            for day in range(CUT)
            if day % 7 < 5
        ]
        orders += own
        delivered.append({"part": name, "quantity": sum(order["quantity"] for order in own)})
    return {"cut_on": date(CUT), "forecasts": forecasts, "orders": orders, "delivered": delivered}


def lot(name):
    is_component = name.startswith("c")
    age = int(-90 * math.log(1 - draw())) if is_component else between(0, 20)
    quantity = between(1, 20_000 if is_component else 300)
    return {"part": name, "ordered": date(CUT - age), "quantity": quantity}


def assess(title, case_start, claimed):
    """Returns the answer, and the seconds of processor time that it took."""
    with open("case.json", "w") as file:
        file.write(f'{case_start}, "claimed": {json.dumps(claimed)}}}')
    before = os.times()
    run = subprocess.run([os.environ["PROGRAM"], "--json", "case.json"], capture_output=True)
    after = os.times()
    assert run.returncode == 0, run.stderr
    seconds = sum(after[2:4]) - sum(before[2:4])
    print(f"{title}: {seconds:.1f} s")
    return json.loads(run.stdout), seconds


def main():
    parts = all_parts()
    case_start = json.dumps({"parts": parts} | history())[:-1]
    _, reading = assess("an empty claim", case_start, [])

    deep = next(each for each in parts if each["name"] == "a2-5")["components"][0]["part"]
    daily = [{"part": deep, "ordered": date(CUT - age), "quantity": 900} for age in range(500)]
    every_part = [lot(each["name"]) for each in parts for _ in range(3)]

    # These answers are those of a version that planned every part for every day.
    for title, claimed, payment, digest in [
        ("one component, with a lot on each of 500 days", daily, 68_536, "f9d5cd352cede072"),
        ("three lots of every part", every_part, 154_452_815, "49544770034d587e"),
    ]:
        answer, seconds = assess(title, case_start, claimed)
        found = hashlib.sha256(json.dumps(answer).encode()).hexdigest()[:16]
        assert (answer["payment"], found) == (payment, digest), (answer["payment"], found)
        assert seconds <= MOST_TIMES_AS_LONG * reading, f"{title} is too slow"


main()
