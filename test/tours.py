#!/usr/bin/env python3
"""Plays random tours through the built program, and compares it with what really happened at the
table, where each unit is sold, given away or damaged one at a time."""
import random
from concurrent.futures import ThreadPoolExecutor
from datetime import datetime
from decimal import Decimal
from fractions import Fraction

from service import PORT, Client, Server, new_tour, stop_on

KINDS = ["apparel", "music", "other"]


def play_night(rng, tour, stop, skus, van):
    path = f"/stops/{stop['id']}"
    paid = dict.fromkeys(KINDS, 0)
    sold = {}
    for sku in skus:
        def count(way, units):
            tour("PATCH", f"{path}/{way}", {"lines": [{"sku_id": sku["id"], "units": units}]})

        def enter(entry_type, **fields):
            tour("POST", f"{path}/entries", {"type": entry_type, "sku_id": sku["id"], **fields})

        table = rng.randint(0, min(van[sku["id"]], 15))
        van[sku["id"]] -= table
        count("count-in", table)
        sold[sku["id"]] = 0
        events = ["sale", "discount", "giveaway", "damage", "addition"]
        for event in rng.choices(events, [12, 1, 1, 1, 1], k=rng.randint(0, 14)):
            if event == "addition":
                if van[sku["id"]] > 0:
                    van[sku["id"]] -= 1
                    table += 1
                    enter(event, units=1)
            elif table > 0:
                table -= 1
                if event in ("giveaway", "damage"):
                    enter(event, units=1)
                    continue
                cents = int(sku["price"] * 100)
                off = rng.randint(1, cents) if event == "discount" else 0
                if off:
                    enter(event, amount=off / 100)
                sold[sku["id"]] += 1
                paid[sku["kind"]] += cents - off
        count("count-out", table)
        van[sku["id"]] += table

    till = sum(paid.values())
    tour("PUT", f"{path}/takings", {"attendance": rng.randint(50, 200), "cash": till / 100, "card": 0})

    # Both copies of the server are asked to settle it at once.
    copies = [Client(tour.token, tour.prefix, port) for port in (PORT, PORT + 1)]
    with ThreadPoolExecutor() as pool:
        replies = dict(pool.map(lambda copy: copy.send("POST", f"{path}/settlement"), copies))
    assert sorted(replies) == [201, 409], replies

    settled = replies[201]
    cut = sum(int(paid[kind] * stop["cut_percent"][kind] / 100) for kind in KINDS)
    assert {line["sku_id"]: line["sold"] for line in settled["lines"]} == sold
    assert (settled["venue_cut"], settled["over_or_short"]) == (Decimal(cut) / 100, 0), settled
    assert {line["sku_id"]: line["units"] for line in tour("GET", "/van")["items"]} == van


def missed(tour, item):
    """The sales that each size is forecast to miss."""
    forecast = tour("GET", f"/items/{item['id']}/forecast")
    return [sum(night["missed"] for night in sku["stops"]) for sku in forecast["skus"]]


def check_terms(item, plan, stops, before, after):
    """Works the plan out again from the sizes' forecasts, before and after its order was placed."""
    pack = item["pack"] or 1
    needs = [(sku["need"] or {"reprint": 0})["reprint"] for sku in plan["skus"]]
    units = [-(-need // pack) * pack for need in needs]
    rates = {n: Fraction(sku["learned"]["sold"], sku["learned"]["attendees"])
             for n, sku in enumerate(before) if sku["learned"] and sku["learned"]["sold"]}
    while sum(units) < (item["min_run"] or 0):
        units[min(rates, key=lambda n: (before[n]["stops"][-1]["left"] + units[n] - needs[n]) / rates[n])] += pack
    assert plan["order"]["lines"] == [{"sku_id": sku["id"], "units": n} for sku, n in zip(item["skus"], units) if n]
    assert plan["cost"] == (item["unit_cost"] and item["unit_cost"] * sum(units))

    saved = {stop["id"]: 0 for stop in stops.values()}
    for sku, was, now in zip(item["skus"], before, after):
        for old, new in zip(was["stops"], now["stops"]):
            saved[old["stop_id"]] += (old["missed"] - new["missed"]) * int(sku["price"] * 100)
    cuts = sum(int(saved[stop["id"]] * stop["cut_percent"][item["kind"]] / 100) for stop in stops.values())
    assert plan["saves"] * 100 == sum(saved.values()) - cuts

    # Deadlines are in days from the doors of day 0. The band leaves a stop a day after its doors.
    needed = next(day for day, stop in stops.items() if saved[stop["id"]])
    deadlines = {
        day: (day if day == needed else day + 1) - stop["transit_days"] - item["print_days"]
        for day, stop in stops.items() if day <= needed and stop["accepts_parcels"]
    }
    last = max(deadlines, key=deadlines.get)
    call = plan["last_call"]
    assert (call["needed_at"], call["stop_id"]) == (stops[needed]["id"], stops[last]["id"])
    assert datetime.fromisoformat(call["order_before"]) == datetime.fromisoformat(stop_on(deadlines[last])["doors_at"])

    if plan["cost"] and plan["cost"] > plan["saves"]:
        assert plan["verdict"] == "not_worth_it"
    else:
        assert plan["verdict"] == ("wait" if deadlines[last] >= (item["notice_days"] or 999) else "reprint")


def follow_plan(tour, items, stops):
    """Returns how many reprints it ordered."""
    ordered = 0
    for item, plan in zip(items, tour("GET", "/reprint-plan")["items"]):
        needs = [sku["need"] or {"short": 0, "missed_anyway": 0} for sku in plan["skus"]]
        assert missed(tour, item) == [need["short"] for need in needs]
        if plan["verdict"] not in ("reprint", "wait", "not_worth_it"):
            continue

        # The band leaves 30 hours into a stop's day, so a parcel may take one day more than that.
        reachable = [
            stop["id"] for day, stop in stops.items()
            if stop["accepts_parcels"] and item["print_days"] + stop["transit_days"] <= day + 1
        ]
        assert plan["order"]["stop_id"] == reachable[0]

        before = tour("GET", f"/items/{item['id']}/forecast")["skus"]
        tour("POST", "/reprints", plan["order"])
        check_terms(item, plan, stops, before, tour("GET", f"/items/{item['id']}/forecast")["skus"])
        assert missed(tour, item) == [need["missed_anyway"] for need in needs]
        ordered += 1

    assert all(plan["order"] is None for plan in tour("GET", "/reprint-plan")["items"])
    return ordered


def draw_terms(rng):
    terms = {
        "pack": rng.randint(1, 24),
        "min_run": rng.randint(1, 200),
        "unit_cost": rng.randint(0, 1000) / 100,
        "notice_days": rng.randint(1, 4),
    }
    return {name: rng.choice([value, value, None]) for name, value in terms.items()}


def play_tour(rng, terms_rng):
    tour = new_tour()
    items = [
        tour("POST", "/items", {
            "name": kind,
            "kind": kind,
            "print_days": rng.randint(0, 8),
            "skus": [{"size": size, "price": rng.randint(1, 4000) / 100} for size in "ML"],
        })
        for kind in KINDS
    ]
    skus = [{**sku, "kind": item["kind"]} for item in items for sku in item["skus"]]
    van = {sku["id"]: rng.randint(0, 60) for sku in skus}
    tour("POST", "/van/changes", {"lines": [{"sku_id": id, "units": n} for id, n in van.items()]})
    stops = {
        day: tour("POST", "/stops", stop_on(
            day,
            expected_attendance=rng.randint(0, 400),
            cut_percent={kind: rng.randint(0, 3000) / 100 for kind in KINDS},
            accepts_parcels=rng.random() < 0.6,
            transit_days=rng.randint(0, 5),
        ))
        for day in [-4, -3, -2, *sorted(rng.sample(range(20), 10))]
    }

    ordered = 0
    for day in (-4, -3, -2):
        play_night(rng, tour, stops[day], skus, van)
        items = [tour("PATCH", f"/items/{item['id']}", draw_terms(terms_rng)) for item in items]
        ordered += follow_plan(tour, items, stops)
    return tour, ordered


with Server(), Server(PORT + 1):
    played = [play_tour(random.Random(seed), random.Random(100 + seed)) for seed in range(8)]
    assert sum(ordered for _, ordered in played) >= 8
    vans = [tour("GET", "/van") for tour, _ in played]

# All of it outlasts a kill.
with Server():
    assert [tour("GET", "/van") for tour, _ in played] == vans
