#!/usr/bin/env python3
"""Takes a tour to its quotas, with the largest numbers allowed, and sends each route its most.
slow/full_tour.py does the same with every night settled and every reprint ordered."""
import time

from service import Server, new_tour, stop_on

SKUS, STOPS, ENTRIES, REPRINTS, VAN_CHANGES = 500, 500, 2000, 1000, 20_000
UNITS, ORDERED, PRICE, CROWD = 100_000, 10_000_000, 1_000_000, 1_000_000
PACK, MIN_RUN = 1000, 10_000


def run(nights, reprints):
    tour = new_tour()
    slowest = {}

    def call(method, path, body=None):
        began = time.monotonic()
        reply = tour(method, path, body)
        route = " ".join([method, *(part for part in path.split("/") if 0 < len(part) < 36)])
        slowest[route] = max(slowest.get(route, 0), time.monotonic() - began)
        return reply

    def check_full(path, body):
        status, reply = tour.send("POST", path, body)
        assert (status, reply["code"]) == (409, "over_quota"), reply

    sizes = [{"size": f"{n:03}" + "\U0001f455" * 97, "price": PRICE} for n in range(SKUS)]
    item = call("POST", "/items", {"name": "Shirt", "kind": "apparel", "print_days": 0, "skus": sizes})
    check_full(f"/items/{item['id']}/skus", {"size": "M", "price": 1})

    def lines(units):
        return {"lines": [{"sku_id": sku["id"], "units": units} for sku in item["skus"]]}

    # This leaves room for one count of every size.
    loads = VAN_CHANGES // SKUS - 1
    for _ in range(loads):
        call("POST", "/van/changes", {**lines(UNITS), "note": "n" * 200})

    deal = {
        "expected_attendance": CROWD,
        "cut_percent": {"apparel": 100, "music": 100, "other": 100},
        "accepts_parcels": True,
        "transit_days": 0,
    }
    stops = [call("POST", "/stops", stop_on(day, **deal))["id"] for day in range(STOPS)]
    check_full("/stops", stop_on(STOPS, **deal))

    # The first night sells all that a sheet can hold, to a crowd of one.
    first = f"/stops/{stops[0]}"
    for n in range(ENTRIES):
        entry = {"type": "addition", "sku_id": item["skus"][n % SKUS]["id"], "units": UNITS}
        call("POST", f"{first}/entries", {**entry, "note": "n" * 200})
    check_full(f"{first}/entries", entry)

    for night, stop in enumerate(stops[:nights]):
        call("PATCH", f"/stops/{stop}/count-in", lines(UNITS if night == 0 else 1 + night))
        call("PATCH", f"/stops/{stop}/count-out", lines(0))
        call("PUT", f"/stops/{stop}/takings", {"attendance": 1, "cash": 10**9, "card": 10**9})
        call("POST", f"/stops/{stop}/settlement")

    sold = SKUS * UNITS + ENTRIES * UNITS
    assert call("GET", f"{first}/settlement")["venue_cut"] == sold * PRICE
    assert len(call("GET", f"{first}/sheet")["entries"]) == ENTRIES

    order = {"item_id": item["id"], "stop_id": stops[-1], **lines(ORDERED)}
    ordered = [call("POST", "/reprints", order)["id"] for _ in range(reprints)]
    if reprints == REPRINTS:
        check_full("/reprints", order)

    forecast = call("GET", f"/items/{item['id']}/forecast")["skus"]
    assert len(forecast) == SKUS and len(forecast[0]["stops"]) == STOPS - nights
    assert forecast[0]["stops"][0]["demand"] == sold // SKUS * CROWD
    planned = call("GET", "/reprint-plan")["items"][0]["order"]
    assert len(planned["lines"]) == SKUS

    # The plan's amounts are exact, though they're far beyond 64 bits. Just one venue takes nothing.
    terms = {"pack": PACK, "min_run": MIN_RUN, "unit_cost": PRICE, "notice_days": 365}
    call("PATCH", f"/items/{item['id']}", terms)
    call("PATCH", f"/stops/{stops[-1]}", {"cut_percent": {"apparel": 0}})
    plan = call("GET", "/reprint-plan")["items"][0]
    assert plan["cost"] == sum(line["units"] for line in plan["order"]["lines"]) * PRICE
    assert plan["saves"] == sum(sku["stops"][-1]["missed"] for sku in forecast) * PRICE > 2**64

    # The plan isn't cut down to what one reprint may have.
    assert planned["lines"][0]["units"] > ORDERED and tour.send("POST", "/reprints", planned)[0] == 400

    for path in ["/items", "/stops", "/van", "/van/changes", "/reprints"]:
        assert call("GET", path)["items"]
    call("PATCH", f"/stops/{stops[-1]}", {"transit_days": 1})
    for reprint in ordered:
        call("POST", f"/reprints/{reprint}/receipt")

    # With the first night open again and in the past, every receipt and other night comes after it.
    call("PATCH", first, stop_on(-2))
    call("DELETE", f"{first}/settlement")
    forecast = call("GET", f"/items/{item['id']}/forecast")["skus"]
    sold_since = sum(1 + night for night in range(1, nights))
    assert forecast[0]["stops"][1]["delivered"] == reprints * ORDERED - sold_since
    assert call("GET", "/reprint-plan")["items"]

    # With all but one of the others open too, each of them is forecast from its counts.
    for stop in stops[2:nights]:
        call("DELETE", f"/stops/{stop}/settlement")
    shows = call("GET", f"/items/{item['id']}/forecast")["skus"][0]["stops"]
    assert [show["demand"] for show in shows[:nights - 1]] == [sold // SKUS, *range(3, nights + 1)]
    assert call("GET", "/reprint-plan")["items"]

    call("DELETE", f"/reprints/{ordered[0]}/receipt")
    listed = loads * UNITS + (reprints - 1) * ORDERED - 2
    assert call("GET", "/van")["items"][0]["units"] == listed

    # A count allows for all of those open nights, and its differences fill the quota.
    expected = listed - sold // SKUS - sum(range(3, nights + 1))
    for difference in (UNITS - expected, 0):
        found = call("POST", "/van/count", {**lines(UNITS), "note": "n" * 200})["lines"]
        assert [line["difference"] for line in found] == [difference] * SKUS
    check_full("/van/changes", lines(1))
    check_full("/van/count", lines(1))

    # That count stands while the first night is changed, cleared, moved and deleted.
    entry_id = call("GET", f"{first}/sheet")["entries"][0]["id"]
    call("DELETE", f"{first}/entries/{entry_id}")
    call("POST", f"{first}/entries", entry)
    call("PATCH", f"{first}/count-in", lines(None))
    call("PATCH", f"{first}/count-in", lines(7))
    call("PATCH", f"{first}/count-out", lines(UNITS))
    call("PATCH", f"/stops/{stops[2]}/count-out", lines(1))
    call("PATCH", f"/stops/{stops[2]}", stop_on(-4))
    call("PATCH", first, stop_on(STOPS))
    assert call("GET", "/reprint-plan")["items"]
    call("DELETE", first)
    found = call("POST", "/van/count", lines(UNITS))["lines"]
    assert [line["difference"] for line in found] == [0] * SKUS

    for route, seconds in slowest.items():
        print(f"{seconds:6.2f} s  {route}")


def top_up():
    """Every size is one short, so the largest minimum is made up a unit at a time among them all."""
    tour = new_tour()
    sizes = [{"size": f"{n}", "price": 1} for n in range(SKUS)]
    shirt = {"name": "Shirt", "kind": "apparel", "print_days": 0, "min_run": MIN_RUN, "skus": sizes}
    one_each = {"lines": [{"sku_id": sku["id"], "units": 1} for sku in tour("POST", "/items", shirt)["skus"]]}
    deal = {
        "expected_attendance": 1,
        "cut_percent": {"apparel": 0, "music": 0, "other": 0},
        "accepts_parcels": True,
        "transit_days": 0,
    }
    first, _ = [f"/stops/{tour('POST', '/stops', stop_on(day, **deal))['id']}" for day in (-2, 0)]
    tour("POST", "/van/changes", one_each)
    tour("PATCH", f"{first}/count-in", one_each)
    tour("PATCH", f"{first}/count-out", {"lines": [{**line, "units": 0} for line in one_each["lines"]]})
    tour("PUT", f"{first}/takings", {"attendance": 1, "cash": SKUS, "card": 0})
    tour("POST", f"{first}/settlement")

    began = time.monotonic()
    order = tour("GET", "/reprint-plan")["items"][0]["order"]
    print(f"{time.monotonic() - began:6.2f} s  GET reprint-plan, with the largest minimum")
    assert [line["units"] for line in order["lines"]] == [MIN_RUN // SKUS] * SKUS
    tour("POST", "/reprints", order)


def surplus(reprints):
    """Every size is one over, and every reprint has two of each."""
    tour = new_tour()
    sizes = [{"size": f"{n}", "price": 1} for n in range(SKUS)]
    item = tour("POST", "/items", {"name": "Shirt", "kind": "apparel", "print_days": 0, "skus": sizes})
    deal = {
        "expected_attendance": 1,
        "cut_percent": {"apparel": 0, "music": 0, "other": 0},
        "accepts_parcels": True,
        "transit_days": 0,
    }
    order = {"item_id": item["id"], "stop_id": tour("POST", "/stops", stop_on(0, **deal))["id"]}
    one_each = [{"sku_id": sku["id"], "units": 1} for sku in item["skus"]]
    for _ in range(reprints):
        tour("POST", "/reprints", {**order, "lines": [{**line, "units": 2} for line in one_each]})

    began = time.monotonic()
    status, reply = tour.send("POST", "/van/count", {"lines": one_each})
    print(f"{time.monotonic() - began:6.2f} s  POST van count, with no reprint received")
    assert (status, reply["code"]) == (409, "reprint_not_received"), reply


if __name__ == "__main__":
    with Server():
        run(nights=3, reprints=50)
        top_up()
        surplus(reprints=50)
