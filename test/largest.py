#!/usr/bin/env python3
"""Takes a tour to its quotas, with the largest numbers allowed, and sends each route its most.
slow/full_tour.py does the same with all nights but one settled and every reprint ordered."""
import time

from service import Server, new_tour, stop_on

SKUS, STOPS, ENTRIES, REPRINTS, VAN_CHANGES = 500, 500, 2000, 1000, 20_000
UNITS, ORDERED, PRICE, CROWD = 100_000, 10_000_000, 1_000_000, 1_000_000
PACK, MIN_RUN = 1000, 10_000

# Loads of every size. This many leave room in the quota for one count of every size.
LOADS = VAN_CHANGES // SKUS - 1

# Of each size, the first night sells a whole count in and its share of the entries.
SOLD_FIRST = UNITS + ENTRIES // SKUS * UNITS


def show_on(day, crowd, cut):
    """A stop that parcels reach at once, whose venue takes that percentage of everything."""
    rates = {"apparel": cut, "music": cut, "other": cut}
    return stop_on(day, expected_attendance=crowd, cut_percent=rates, accepts_parcels=True, transit_days=0)


def shirt_with(sizes, price, **terms):
    skus = [{"size": size, "price": price} for size in sizes]
    return {"name": "Shirt", "kind": "apparel", "print_days": 0, "skus": skus, **terms}


def lines_of(item, units):
    return {"lines": [{"sku_id": sku["id"], "units": units} for sku in item["skus"]]}


class FullTour:
    """A tour with one item. Each step goes on from where the last one left it."""

    def __init__(self, nights, reprints):
        self.nights, self.reprints = nights, reprints
        self.tour, self.slowest = new_tour(), {}

    def call(self, method, path, body=None):
        began = time.monotonic()
        reply = self.tour(method, path, body)
        route = " ".join([method, *(part for part in path.split("/") if 0 < len(part) < 36)])
        self.slowest[route] = max(self.slowest.get(route, 0), time.monotonic() - began)
        return reply

    def check_full(self, path, body):
        status, reply = self.tour.send("POST", path, body)
        assert (status, reply["code"]) == (409, "over_quota"), reply

    def lines(self, units):
        return lines_of(self.item, units)

    def forecast(self):
        return self.call("GET", f"/items/{self.item['id']}/forecast")["skus"]

    def plan(self):
        return self.call("GET", "/reprint-plan")["items"][0]

    def count_van(self, **fields):
        found = self.call("POST", "/van/count", {**self.lines(UNITS), **fields})["lines"]
        return [line["difference"] for line in found]

    def load_van(self):
        sizes = [f"{n:03}" + "\U0001f455" * 97 for n in range(SKUS)]
        self.item = self.call("POST", "/items", shirt_with(sizes, PRICE))
        self.check_full(f"/items/{self.item['id']}/skus", {"size": "M", "price": 1})
        for _ in range(LOADS):
            self.call("POST", "/van/changes", {**self.lines(UNITS), "note": "n" * 200})

    def add_stops(self):
        ids = [self.call("POST", "/stops", show_on(day, CROWD, cut=100))["id"] for day in range(STOPS)]
        self.check_full("/stops", show_on(STOPS, CROWD, cut=100))
        self.stops, self.last_id = [f"/stops/{id}" for id in ids], ids[-1]

    def settle_nights(self):
        """The first night sells all that a sheet can hold, to a crowd of one."""
        first = self.stops[0]
        for n in range(ENTRIES):
            self.entry = {"type": "addition", "sku_id": self.item["skus"][n % SKUS]["id"], "units": UNITS}
            self.call("POST", f"{first}/entries", {**self.entry, "note": "n" * 200})
        self.check_full(f"{first}/entries", self.entry)

        for night, stop in enumerate(self.stops[:self.nights]):
            self.call("PATCH", f"{stop}/count-in", self.lines(UNITS if night == 0 else 1 + night))
            self.call("PATCH", f"{stop}/count-out", self.lines(0))
            self.call("PUT", f"{stop}/takings", {"attendance": 1, "cash": 10**9, "card": 10**9})
            self.call("POST", f"{stop}/settlement")

        assert self.call("GET", f"{first}/settlement")["venue_cut"] == SKUS * SOLD_FIRST * PRICE
        assert len(self.call("GET", f"{first}/sheet")["entries"]) == ENTRIES

    def order_reprints(self):
        order = {"item_id": self.item["id"], "stop_id": self.last_id, **self.lines(ORDERED)}
        self.ordered = [self.call("POST", "/reprints", order)["id"] for _ in range(self.reprints)]
        if self.reprints == REPRINTS:
            self.check_full("/reprints", order)

    def check_plan(self):
        forecast = self.forecast()
        assert len(forecast) == SKUS and len(forecast[0]["stops"]) == STOPS - self.nights
        assert forecast[0]["stops"][0]["demand"] == SOLD_FIRST * CROWD
        planned = self.plan()["order"]
        assert len(planned["lines"]) == SKUS

        # The plan's amounts are exact, though they're far beyond 64 bits. Just one venue takes nothing.
        terms = {"pack": PACK, "min_run": MIN_RUN, "unit_cost": PRICE, "notice_days": 365}
        self.call("PATCH", f"/items/{self.item['id']}", terms)
        self.call("PATCH", self.stops[-1], {"cut_percent": {"apparel": 0}})
        plan = self.plan()
        assert plan["cost"] == sum(line["units"] for line in plan["order"]["lines"]) * PRICE
        assert plan["saves"] == sum(sku["stops"][-1]["missed"] for sku in forecast) * PRICE > 2**64

        # The plan isn't cut down to what one reprint may have.
        assert planned["lines"][0]["units"] > ORDERED
        assert self.tour.send("POST", "/reprints", planned)[0] == 400

    def read_lists(self):
        for path in ["/items", "/stops", "/van", "/van/changes", "/reprints"]:
            assert self.call("GET", path)["items"]

    def receive_reprints(self):
        self.call("PATCH", self.stops[-1], {"transit_days": 1})
        for reprint in self.ordered:
            self.call("POST", f"/reprints/{reprint}/receipt")

    def reopen_first_night(self):
        """It's moved into the past too, so every receipt and other night comes after it."""
        self.call("PATCH", self.stops[0], stop_on(-2))
        self.call("DELETE", f"{self.stops[0]}/settlement")
        sold_since = sum(1 + night for night in range(1, self.nights))
        assert self.forecast()[0]["stops"][1]["delivered"] == self.reprints * ORDERED - sold_since
        assert self.plan()

    def reopen_other_nights(self):
        """Just the second stays settled, and each of the rest is forecast from its counts."""
        for stop in self.stops[2:self.nights]:
            self.call("DELETE", f"{stop}/settlement")
        shows = self.forecast()[0]["stops"][:self.nights - 1]
        assert [show["demand"] for show in shows] == [SOLD_FIRST, *range(3, self.nights + 1)]
        assert self.plan()

    def undo_receipt(self):
        self.call("DELETE", f"/reprints/{self.ordered[0]}/receipt")
        self.listed = LOADS * UNITS + (self.reprints - 1) * ORDERED - 2
        assert self.call("GET", "/van")["items"][0]["units"] == self.listed

    def count_with_nights_open(self):
        """A count allows for all of those nights, and its differences fill the quota."""
        expected = self.listed - SOLD_FIRST - sum(range(3, self.nights + 1))
        for difference in (UNITS - expected, 0):
            assert self.count_van(note="n" * 200) == [difference] * SKUS
        self.check_full("/van/changes", self.lines(1))
        self.check_full("/van/count", self.lines(1))

    def change_earlier_nights(self):
        """That count stands while the first night is changed, cleared, moved and deleted."""
        first, third = self.stops[0], self.stops[2]
        entry_id = self.call("GET", f"{first}/sheet")["entries"][0]["id"]
        self.call("DELETE", f"{first}/entries/{entry_id}")
        self.call("POST", f"{first}/entries", self.entry)
        self.call("PATCH", f"{first}/count-in", self.lines(None))
        self.call("PATCH", f"{first}/count-in", self.lines(7))
        self.call("PATCH", f"{first}/count-out", self.lines(UNITS))
        self.call("PATCH", f"{third}/count-out", self.lines(1))
        self.call("PATCH", third, stop_on(-4))
        self.call("PATCH", first, stop_on(STOPS))
        assert self.plan()
        self.call("DELETE", first)
        assert self.count_van() == [0] * SKUS


def run(nights, reprints):
    """Settles that many nights and orders that many reprints. Prints each route's slowest reply."""
    tour = FullTour(nights, reprints)
    tour.load_van()
    tour.add_stops()
    tour.settle_nights()
    tour.order_reprints()
    tour.check_plan()
    tour.read_lists()
    tour.receive_reprints()
    tour.reopen_first_night()
    tour.reopen_other_nights()
    tour.undo_receipt()
    tour.count_with_nights_open()
    tour.change_earlier_nights()
    for route, seconds in tour.slowest.items():
        print(f"{seconds:6.2f} s  {route}")


def top_up():
    """Every size is one short, so the largest minimum is made up a unit at a time among them all."""
    tour = new_tour()
    item = tour("POST", "/items", shirt_with(map(str, range(SKUS)), price=1, min_run=MIN_RUN))
    first, _ = [f"/stops/{tour('POST', '/stops', show_on(day, crowd=1, cut=0))['id']}" for day in (-2, 0)]
    tour("POST", "/van/changes", lines_of(item, 1))
    tour("PATCH", f"{first}/count-in", lines_of(item, 1))
    tour("PATCH", f"{first}/count-out", lines_of(item, 0))
    tour("PUT", f"{first}/takings", {"attendance": 1, "cash": SKUS, "card": 0})
    tour("POST", f"{first}/settlement")

    began = time.monotonic()
    order = tour("GET", "/reprint-plan")["items"][0]["order"]
    print(f"{time.monotonic() - began:6.2f} s  GET reprint-plan, with the largest minimum")
    assert [line["units"] for line in order["lines"]] == [MIN_RUN // SKUS] * SKUS
    tour("POST", "/reprints", order)


def surplus(reprints):
    """Every size is one over, and every reprint has two of each."""
    tour = new_tour()
    item = tour("POST", "/items", shirt_with(map(str, range(SKUS)), price=1))
    stop = tour("POST", "/stops", show_on(0, crowd=1, cut=0))
    for _ in range(reprints):
        tour("POST", "/reprints", {"item_id": item["id"], "stop_id": stop["id"], **lines_of(item, 2)})

    began = time.monotonic()
    status, reply = tour.send("POST", "/van/count", lines_of(item, 1))
    print(f"{time.monotonic() - began:6.2f} s  POST van count, with no reprint received")
    assert (status, reply["code"]) == (409, "reprint_not_received"), reply


if __name__ == "__main__":
    with Server():
        run(nights=3, reprints=50)
        top_up()
        surplus(reprints=50)
