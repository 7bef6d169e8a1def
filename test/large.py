#!/usr/bin/env python3
"""Runs the built program, $PROGRAM, on large cases and deep ones whose answers are known."""
import datetime
import json
import os
import subprocess
import time

PRODUCTS, BOARDS, COMPONENTS = 200, 1000, 20_000
BOARDS_PER_PRODUCT, COMPONENTS_PER_BOARD = 10, 100
WEEKS, WEEKLY_DEMAND = 52, 10
CUT = 7 * WEEKS
FIRST_DATE = datetime.date(2026, 1, 5)  # A Monday.

# One unit of every product takes this many of each component.
USES = PRODUCTS * BOARDS_PER_PRODUCT * COMPONENTS_PER_BOARD // COMPONENTS

# What had to be ordered covers the week of the cut, the two builds and the part's lead time.
PAYABLE = {f"c{at}": (3 + at % 10) * WEEKLY_DEMAND * USES for at in range(COMPONENTS)}
PAYMENT = sum(PAYABLE.values())


def date(day):
    return (FIRST_DATE + datetime.timedelta(days=day)).isoformat()


def part(name, price, lead_days, components=()):
    components = [{"part": each, "quantity": 1} for each in components]
    return {"name": name, "price": price, "lead_days": lead_days, "components": components}


def assess(title, case):
    with open("case.json", "w") as file:
        json.dump(case, file)
    started = time.monotonic()
    run = subprocess.run([os.environ["PROGRAM"], "--json", "case.json"], capture_output=True)
    print(f"{title}: {time.monotonic() - started:.1f} s")
    assert run.returncode == 0, run.stderr
    return json.loads(run.stdout)


def extended(case, **more):
    """Returns a new case, with more items in some of its lists."""
    return case | {field: case.get(field, []) + items for field, items in more.items()}


def weekly_case():
    """Each forecast looks a year ahead, and the cut cancels all that isn't yet due."""
    parts = [part(f"c{at}", 1, 7 * (at % 10)) for at in range(COMPONENTS)]
    for at in range(BOARDS):
        inside = [(at * COMPONENTS_PER_BOARD + n) % COMPONENTS for n in range(COMPONENTS_PER_BOARD)]
        parts.append(part(f"b{at}", 200, 7, [f"c{n}" for n in inside]))
    for at in range(PRODUCTS):
        inside = [(at * BOARDS_PER_PRODUCT + n) % BOARDS for n in range(BOARDS_PER_PRODUCT)]
        parts.append(part(f"p{at}", 3000, 7, [f"b{n}" for n in inside]))

    forecasts = []
    for week in range(WEEKS + 1):
        ahead = range(week, week + WEEKS) if week < WEEKS else []
        demand = [{"due": date(7 * due), "quantity": WEEKLY_DEMAND} for due in ahead]
        forecasts += [
            {"product": f"p{at}", "issued": date(7 * week), "demand": demand}
            for at in range(PRODUCTS)
        ]

    # Of each component's lots, the last was ordered on the day of the cut.
    claimed = [
        {"part": f"c{at}", "ordered": date(CUT - n * (1 + at % 40)), "quantity": 10_000}
        for at in range(COMPONENTS)
        for n in range(10)
    ]
    delivered = [{"part": f"p{at}", "quantity": WEEKS * WEEKLY_DEMAND} for at in range(PRODUCTS)]
    return {
        "cut_on": date(CUT),
        "parts": parts,
        "forecasts": forecasts,
        "delivered": delivered,
        "claimed": claimed,
    }


def with_daily_kits(case):
    """A kit is started each day, and dropped just before the cut. A box then needs its own bolt."""
    kits = [{"part": "kit", "ordered": date(day), "quantity": 1} for day in range(CUT - 2)]
    boxes = [{"due": date(CUT + 8), "quantity": 1}]
    return extended(
        case,
        parts=[part("kit", 1, 400, ["bolt"]), part("box", 1, 0, ["bolt"]), part("bolt", 1, 9)],
        forecasts=[
            {"product": "kit", "issued": date(0), "demand": [{"due": date(400), "quantity": CUT}]},
            {"product": "kit", "issued": date(CUT - 2), "demand": []},
            {"product": "box", "issued": date(0), "demand": boxes},
            {"product": "box", "issued": date(CUT), "demand": []},
        ],
        claimed=kits + [{"part": "bolt", "ordered": date(CUT - 1), "quantity": 5}],
    )


def a_year_of_weekly_forecasts():
    answer = assess("a year of weekly forecasts", weekly_case())
    assert {line["part"]: line["payable"] for line in answer["lines"]} == PAYABLE
    assert answer["payment"] == PAYMENT
    return answer


def a_year_with_closed_days():
    """With weekends closed, and the two weeks after the cut, two more weeks had to be ordered."""
    closed = [date(day) for day in range(2 * CUT) if day % 7 >= 5 or 0 < day - CUT <= 14]
    answer = assess("a year with closed days", extended(weekly_case(), closed_days=closed))
    assert answer["payment"] == PAYMENT + COMPONENTS * 2 * WEEKLY_DEMAND * USES


def a_year_with_vendors_closed_for_good():
    """If vendors never open again, all that the last forecast had left had to be ordered."""
    closed = [date(day) for day in range((datetime.date.max - FIRST_DATE).days + 1)]
    case = extended(weekly_case(), closed_days=closed)
    answer = assess("a year with vendors closed for good", case)
    assert answer["payment"] == COMPONENTS * (WEEKS - 1) * WEEKLY_DEMAND * USES


def a_year_with_orders_placed_each_day(answer_without_orders):
    """Each of those days makes a new plan. The orders come to just what was forecast, and the cut
    cancels those for its own week, so the answer stands."""
    orders = [
        {"product": f"p{at}", "placed": date(7 * week - n), "due": date(7 * week), "quantity": 1}
        | ({"canceled_on": date(CUT)} if week == WEEKS else {})
        for at in range(PRODUCTS)
        for week in range(WEEKS + 1)
        for n in range(WEEKLY_DEMAND)
    ]
    case = weekly_case()
    parts = [each | {"by_order": each["name"].startswith("p")} for each in case["parts"]]
    answer = assess("a year with orders placed each day", case | {"parts": parts, "orders": orders})
    assert answer == answer_without_orders


def a_year_with_an_assembly_started_each_day():
    """Each of those days makes a new plan."""
    answer = assess("a year with an assembly started each day", with_daily_kits(weekly_case()))
    assert answer["payment"] == PAYMENT + 1
    lines = {line["part"]: line for line in answer["lines"]}
    assert lines["kit"]["rejected"]["not_cut"] == CUT - 2 and lines["bolt"]["payable"] == 1


def a_year_with_stock_removed_each_day_and_built_in_lots():
    """Each day of an earlier cut makes new plans. The lots of the last day are judged without the
    removed stock, and fill the requirement as before, so the payment stands."""
    case = with_daily_kits(weekly_case())
    removed = [
        {"part": each["name"], "quantity": 1, "cut_on": date(at % CUT)}
        for at, each in enumerate(case["parts"][: COMPONENTS + BOARDS])
    ]
    boards = [{"part": f"b{at}", "ordered": date(-1), "quantity": 1} for at in range(BOARDS)]
    built_in = [
        {"part": f"c{at}", "ordered": date(-1), "quantity": 12, "built_in": True}
        for at in range(COMPONENTS)
    ]
    case = extended(case, removed=removed, claimed=boards + built_in)
    answer = assess("a year with stock removed each day and built-in lots", case)
    assert answer["payment"] == PAYMENT + 1
    in_boards = BOARDS * COMPONENTS_PER_BOARD // COMPONENTS
    shut_in = {line["part"]: line["rejected"]["inside_assemblies"] for line in answer["lines"]}
    assert all(shut_in[name] == 12 - in_boards for name in PAYABLE)


def chain_case():
    depth = 100_000
    parts = [part(f"a{at}", 2, 0, [f"a{at + 1}"]) for at in range(depth)] + [part(f"a{depth}", 1, 9)]
    return {
        "cut_on": date(5),
        "parts": parts,
        "forecasts": [
            {"product": "a0", "issued": date(0), "demand": [{"due": date(9), "quantity": 7}]},
            {"product": "a0", "issued": date(5), "demand": []},
        ],
        "delivered": [],
        "claimed": [{"part": f"a{depth}", "ordered": date(0), "quantity": 10}],
    }


def a_long_chain_of_assemblies():
    assert assess("a long chain of assemblies", chain_case())["payment"] == 7


def a_long_chain_with_a_lot_at_each_level():
    """Each lot looks a different number of days ahead at every level above it. Those from the
    seventh level down are in time, and seven of them fill the demand."""
    case = chain_case()
    parts = [each | {"lead_days": 1} for each in case["parts"]]
    claimed = [{"part": each["name"], "ordered": date(1), "quantity": 1} for each in parts]
    case = case | {"parts": parts, "claimed": claimed}
    assert assess("a long chain with a lot at each level", case)["payment"] == 14


weekly_answer = a_year_of_weekly_forecasts()
a_year_with_closed_days()
a_year_with_vendors_closed_for_good()
a_year_with_orders_placed_each_day(weekly_answer)
a_year_with_an_assembly_started_each_day()
a_year_with_stock_removed_each_day_and_built_in_lots()
a_long_chain_of_assemblies()
a_long_chain_with_a_lot_at_each_level()
