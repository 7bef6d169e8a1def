#!/usr/bin/env python3
"""Runs the built program, $PROGRAM, on a large case and a deep one whose answers are known."""
import datetime
import json
import os
import subprocess
import time

PRODUCTS, BOARDS, COMPONENTS = 200, 1000, 20_000
BOARDS_PER_PRODUCT, COMPONENTS_PER_BOARD = 10, 100
WEEKS, WEEKLY_DEMAND = 52, 10
FIRST_DATE = datetime.date(2026, 1, 5)  # A Monday.


def date(day):
    return (FIRST_DATE + datetime.timedelta(days=day)).isoformat()


def part(name, price, lead_days, components=()):
    components = [{"part": each, "quantity": 1} for each in components]
    return {"name": name, "price": price, "lead_days": lead_days, "components": components}


def assess(title, case):
    with open("case.json", "w") as file:
        json.dump(case, file)
    started = time.monotonic()
    run = subprocess.run([os.environ["PROGRAM"], "--json", "case.json"], capture_output=True)
    print(f"{title}: {time.monotonic() - started:.1f} s")
    assert run.returncode == 0, run.stderr
    return json.loads(run.stdout)


def a_year_of_weekly_forecasts():
    """Each forecast looks a year ahead, and the cut cancels all that isn't yet due."""
    parts = [part(f"c{at}", 1, 7 * (at % 10)) for at in range(COMPONENTS)]
    for at in range(BOARDS):
        inside = [(at * COMPONENTS_PER_BOARD + n) % COMPONENTS for n in range(COMPONENTS_PER_BOARD)]
        parts.append(part(f"b{at}", 200, 7, [f"c{n}" for n in inside]))
    for at in range(PRODUCTS):
        inside = [(at * BOARDS_PER_PRODUCT + n) % BOARDS for n in range(BOARDS_PER_PRODUCT)]
        parts.append(part(f"p{at}", 3000, 7, [f"b{n}" for n in inside]))

    forecasts = []
    for week in range(WEEKS + 1):
        ahead = range(week, week + WEEKS) if week < WEEKS else []
        demand = [{"due": date(7 * due), "quantity": WEEKLY_DEMAND} for due in ahead]
        forecasts += [
            {"product": f"p{at}", "issued": date(7 * week), "demand": demand}
            for at in range(PRODUCTS)
        ]

    # Of each component's lots, the last was ordered on the day of the cut.
    claimed = [
        {"part": f"c{at}", "ordered": date(7 * WEEKS - n * (1 + at % 40)), "quantity": 10_000}
        for at in range(COMPONENTS)
        for n in range(10)
    ]
    delivered = [{"part": f"p{at}", "quantity": WEEKS * WEEKLY_DEMAND} for at in range(PRODUCTS)]
    case = {
        "cut_on": date(7 * WEEKS),
        "parts": parts,
        "forecasts": forecasts,
        "delivered": delivered,
        "claimed": claimed,
    }
    answer = assess("a year of weekly forecasts", case)

    # What had to be ordered covers the week of the cut, the two builds and the part's lead time.
    uses = PRODUCTS * BOARDS_PER_PRODUCT * COMPONENTS_PER_BOARD // COMPONENTS
    expected = {f"c{at}": (3 + at % 10) * WEEKLY_DEMAND * uses for at in range(COMPONENTS)}
    assert {line["part"]: line["payable"] for line in answer["lines"]} == expected
    assert answer["payment"] == sum(expected.values())

    # With weekends closed, and the two weeks after the cut, two more weeks had to be ordered.
    closed = [day for day in range(14 * WEEKS) if day % 7 >= 5 or 0 < day - 7 * WEEKS <= 14]
    shut = assess("the same, with closed days", case | {"closed_days": list(map(date, closed))})
    assert shut["payment"] == answer["payment"] + COMPONENTS * 2 * WEEKLY_DEMAND * uses

    # If vendors never open again, so did all that the last forecast had left.
    closed = range((datetime.date.max - FIRST_DATE).days + 1)
    shut = assess("the same, closed for good", case | {"closed_days": list(map(date, closed))})
    assert shut["payment"] == COMPONENTS * (WEEKS - 1) * WEEKLY_DEMAND * uses

    # Each day on which an order is placed makes a new plan for every part. These come to just what
    # was forecast, and the cut cancels those for its own week, so the answer stands.
    orders = [
        {"product": f"p{at}", "placed": date(7 * week - n), "due": date(7 * week), "quantity": 1}
        | ({"canceled_on": date(7 * WEEKS)} if week == WEEKS else {})
        for at in range(PRODUCTS)
        for week in range(WEEKS + 1)
        for n in range(WEEKLY_DEMAND)
    ]
    by_order = [each | {"by_order": each["name"].startswith("p")} for each in parts]
    ordered = case | {"parts": by_order, "orders": orders}
    assert assess("the same, with orders placed each day", ordered) == answer

    # So does each day on which an assembly is started. The kits that were started each day
    # are dropped just before the cut, and a box then needs a bolt of its own.
    days = 7 * WEEKS
    parts += [part("kit", 1, 400, ["bolt"]), part("box", 1, 0, ["bolt"]), part("bolt", 1, 9)]
    forecasts += [
        {"product": "kit", "issued": date(0), "demand": [{"due": date(400), "quantity": days}]},
        {"product": "kit", "issued": date(days - 2), "demand": []},
        {"product": "box", "issued": date(0), "demand": [{"due": date(days + 8), "quantity": 1}]},
        {"product": "box", "issued": date(days), "demand": []},
    ]
    claimed += [{"part": "kit", "ordered": date(day), "quantity": 1} for day in range(days - 2)]
    claimed += [{"part": "bolt", "ordered": date(days - 1), "quantity": 5}]
    answer = assess("the same, with an assembly started each day", case)
    assert answer["payment"] == sum(expected.values()) + 1
    lines = {line["part"]: line for line in answer["lines"]}
    assert lines["kit"]["rejected"]["not_cut"] == days - 2 and lines["bolt"]["payable"] == 1

    # Each day of an earlier cut makes new plans too. The lots of the last day are judged without
    # the removed stock, and fill the requirement as before, so the payment stands.
    case["removed"] = [
        {"part": each["name"], "quantity": 1, "cut_on": date(at % days)}
        for at, each in enumerate(parts[: COMPONENTS + BOARDS])
    ]
    claimed += [{"part": f"b{at}", "ordered": date(-1), "quantity": 1} for at in range(BOARDS)]
    claimed += [
        {"part": f"c{at}", "ordered": date(-1), "quantity": 12, "built_in": True}
        for at in range(COMPONENTS)
    ]
    answer = assess("the same, with stock removed each day and built-in lots", case)
    assert answer["payment"] == sum(expected.values()) + 1
    in_boards = BOARDS * COMPONENTS_PER_BOARD // COMPONENTS
    shut_in = {line["part"]: line["rejected"]["inside_assemblies"] for line in answer["lines"]}
    assert all(shut_in[name] == 12 - in_boards for name in expected)


def a_long_chain_of_assemblies():
    depth = 100_000
    parts = [part(f"a{at}", 2, 0, [f"a{at + 1}"]) for at in range(depth)] + [part(f"a{depth}", 1, 9)]
    case = {
        "cut_on": date(5),
        "parts": parts,
        "forecasts": [
            {"product": "a0", "issued": date(0), "demand": [{"due": date(9), "quantity": 7}]},
            {"product": "a0", "issued": date(5), "demand": []},
        ],
        "delivered": [],
        "claimed": [{"part": f"a{depth}", "ordered": date(0), "quantity": 10}],
    }
    assert assess("a long chain of assemblies", case)["payment"] == 7

    # Each of these lots looks a different number of days ahead at every level above it. Those from
    # the seventh level down are in time, and seven of them fill the demand.
    case["parts"] = [each | {"lead_days": 1} for each in parts]
    case["claimed"] = [{"part": each["name"], "ordered": date(1), "quantity": 1} for each in parts]
    assert assess("the same, with a lot at each level", case)["payment"] == 14


a_year_of_weekly_forecasts()
a_long_chain_of_assemblies()
