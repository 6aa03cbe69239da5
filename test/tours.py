#!/usr/bin/env python3
"""Plays random tours through the built program, and compares it with what really happened at the
table, where each unit is sold, given away or damaged one at a time."""
import random
from concurrent.futures import ThreadPoolExecutor
from decimal import Decimal

from service import PORT, Client, Server, new_tour, stop_on

KINDS = ["apparel", "music", "other"]


def play_night(rng, tour, stop, skus, van):
    path = f"/stops/{stop['id']}"
    paid = dict.fromkeys(KINDS, 0)
    sold = {}
    for sku in skus:
        def count(way, units):
            tour("PATCH", f"{path}/{way}", {"lines": [{"sku_id": sku["id"], "units": units}]})

        def enter(entry_type, **fields):
            tour("POST", f"{path}/entries", {"type": entry_type, "sku_id": sku["id"], **fields})

        table = rng.randint(0, min(van[sku["id"]], 15))
        van[sku["id"]] -= table
        count("count-in", table)
        sold[sku["id"]] = 0
        events = ["sale", "discount", "giveaway", "damage", "addition"]
        for event in rng.choices(events, [12, 1, 1, 1, 1], k=rng.randint(0, 14)):
            if event == "addition":
                if van[sku["id"]] > 0:
                    van[sku["id"]] -= 1
                    table += 1
                    enter(event, units=1)
            elif table > 0:
                table -= 1
                if event in ("giveaway", "damage"):
                    enter(event, units=1)
                    continue
                cents = int(sku["price"] * 100)
                off = rng.randint(1, cents) if event == "discount" else 0
                if off:
                    enter(event, amount=off / 100)
                sold[sku["id"]] += 1
                paid[sku["kind"]] += cents - off
        count("count-out", table)
        van[sku["id"]] += table

    till = sum(paid.values())
    tour("PUT", f"{path}/takings", {"attendance": rng.randint(50, 200), "cash": till / 100, "card": 0})

    # Both copies of the server are asked to settle it at once.
    copies = [Client(tour.token, tour.prefix, port) for port in (PORT, PORT + 1)]
    with ThreadPoolExecutor() as pool:
        replies = dict(pool.map(lambda copy: copy.send("POST", f"{path}/settlement"), copies))
    assert sorted(replies) == [201, 409], replies

    settled = replies[201]
    cut = sum(int(paid[kind] * stop["cut_percent"][kind] / 100) for kind in KINDS)
    assert {line["sku_id"]: line["sold"] for line in settled["lines"]} == sold
    assert (settled["venue_cut"], settled["over_or_short"]) == (Decimal(cut) / 100, 0), settled
    assert {line["sku_id"]: line["units"] for line in tour("GET", "/van")["items"]} == van


def missed(tour, item):
    """The sales that each size is forecast to miss."""
    forecast = tour("GET", f"/items/{item['id']}/forecast")
    return [sum(night["missed"] for night in sku["stops"]) for sku in forecast["skus"]]


def follow_plan(tour, items, stops):
    """Returns how many reprints it ordered."""
    ordered = 0
    for item, plan in zip(items, tour("GET", "/reprint-plan")["items"]):
        needs = [sku["need"] or {"short": 0, "missed_anyway": 0} for sku in plan["skus"]]
        assert missed(tour, item) == [need["short"] for need in needs]
        if plan["verdict"] != "reprint":
            continue

        # The band leaves 30 hours into a stop's day, so a parcel may take one day more than that.
        reachable = [
            stop["id"] for day, stop in stops.items()
            if stop["accepts_parcels"] and item["print_days"] + stop["transit_days"] <= day + 1
        ]
        assert plan["order"]["stop_id"] == reachable[0]

        tour("POST", "/reprints", plan["order"])
        assert missed(tour, item) == [need["missed_anyway"] for need in needs]
        ordered += 1

    assert all(plan["order"] is None for plan in tour("GET", "/reprint-plan")["items"])
    return ordered


def play_tour(rng):
    tour = new_tour()
    items = [
        tour("POST", "/items", {
            "name": kind,
            "kind": kind,
            "print_days": rng.randint(0, 8),
            "skus": [{"size": size, "price": rng.randint(1, 4000) / 100} for size in "ML"],
        })
        for kind in KINDS
    ]
    skus = [{**sku, "kind": item["kind"]} for item in items for sku in item["skus"]]
    van = {sku["id"]: rng.randint(0, 60) for sku in skus}
    tour("POST", "/van/changes", {"lines": [{"sku_id": id, "units": n} for id, n in van.items()]})
    stops = {
        day: tour("POST", "/stops", stop_on(
            day,
            expected_attendance=rng.randint(0, 400),
            cut_percent={kind: rng.randint(0, 3000) / 100 for kind in KINDS},
            accepts_parcels=rng.random() < 0.6,
            transit_days=rng.randint(0, 5),
        ))
        for day in [-4, -3, -2, *sorted(rng.sample(range(20), 10))]
    }

    ordered = 0
    for day in (-4, -3, -2):
        play_night(rng, tour, stops[day], skus, van)
        ordered += follow_plan(tour, items, stops)
    return tour, ordered


with Server(), Server(PORT + 1):
    played = [play_tour(random.Random(seed)) for seed in range(8)]
    assert sum(ordered for _, ordered in played) >= 8
    vans = [tour("GET", "/van") for tour, _ in played]

# All of it outlasts a kill.
with Server():
    assert [tour("GET", "/van") for tour, _ in played] == vans
