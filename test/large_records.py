#!/usr/bin/env python3
"""Sends the built server records that are as large as a request can be.

It may refuse them. But whatever it accepts, every dispatcher still has to get their reports.
"""
import concurrent.futures

import city
from city import call, send

# Each list that a dispatcher fills, and the records that its names refer to.
LISTS = {
    "closed_streets": "streets",
    "closed_spans": "spans",
    "dead_sections": "sections",
    "except_spans": "spans",
}

# The shortest name makes the most rows of a request, and the longest makes the most bytes of a row.
NAMES = ["S", "🚎" * 100]


def remove_disruptions():
    for disruption in call("GET", "/disruptions"):
        call("DELETE", f"/disruptions/{disruption['name']}")


def most_in_a_request(name):
    return 1_000_000 // (len(name.encode()) + 3)


def save_largest(path, name, count, body_of):
    """Saves a list of `count` names, halving it until it's accepted, and returns its size."""
    while count > 0 and (status := send("PUT", path, body_of([name] * count))[0]) != 204:
        assert status in (400, 409), (path, status)
        count //= 2
    return count


def check_repeated_section():
    call("PUT", "/sections/S")
    for number in range(5):
        send("PUT", f"/disruptions/{number}", {"dead_sections": ["S"] * 250_000})
    call("GET", "/diversions")
    remove_disruptions()


def check_crowded_route():
    path = [{"span": name} for name in ["7.4-8.4", "8.4-9.4", "9.4-10.4"]]
    path[1]["stops"] = ["S"] * 250_000
    for number in range(3):
        send("PUT", f"/routes/{number}", {"path": path})
    call("POST", "/diversions/preview", city.OUTAGES["one span"])


def check_any_disruptions(field, name):
    """A dispatcher goes on saving the largest disruption that's accepted, until none is."""
    call("PUT", f"/{LISTS[field]}/{name}", city.spans["0.0-1.0"] if LISTS[field] == "spans" else None)
    street = {"closed_streets": ["row0"]} if field == "except_spans" else {}
    saved, count = 0, most_in_a_request(name)
    for number in range(100):
        path = f"/disruptions/{number}{name[2:]}"
        count = save_largest(path, name, count, lambda names: {**street, field: names})
        if count == 0:
            break
        saved += count
        call("GET", "/diversions")

    assert sum(len(disruption[field]) for disruption in call("GET", "/disruptions")) == saved > 0
    call("POST", "/diversions/preview", {**street, field: [name] * most_in_a_request(name)})
    remove_disruptions()


def check_limit_on_disruptions():
    """Each of these closes the whole city. Eight fit, and leave room for 800 more names."""
    everything = {"closed_spans": list(city.spans)}
    with concurrent.futures.ThreadPoolExecutor(12) as pool:
        replies = list(pool.map(lambda n: send("PUT", f"/disruptions/{n}", everything), range(12)))
    assert sorted(status for status, _ in replies) == [204] * 8 + [409] * 4, replies

    # One that's replaced doesn't count against itself, and one that's refused leaves the last.
    for count, status in [(800, 204), (800, 204), (801, 409)]:
        assert send("PUT", "/disruptions/last", {"closed_streets": ["row4"] * count})[0] == status
    assert call("GET", "/disruptions")[-1]["closed_streets"] == ["row4"] * 800
    assert len(call("GET", "/diversions")["cut_off"]) == len(city.vehicles)
    remove_disruptions()


def check_limit_with_exceptions():
    """Each of these closes every street, and leaves every span open. Eight fit, and 400 more names."""
    ordinary = call("GET", "/diversions")
    streets = sorted({span["street"] for span in city.spans.values()})
    nothing = {"closed_streets": streets, "except_spans": list(city.spans)}
    statuses = [send("PUT", f"/disruptions/{number}", nothing)[0] for number in range(9)]
    assert statuses == [204] * 8 + [409]
    assert call("GET", "/diversions") == ordinary

    for count, status in [(399, 204), (400, 409)]:
        last = {"closed_streets": ["row4"], "except_spans": ["8.4-9.4"] * count}
        assert send("PUT", "/disruptions/last", last)[0] == status
    assert call("GET", "/disruptions")[-1]["except_spans"] == ["8.4-9.4"] * 399
    city.check_coverage(call("POST", "/diversions/preview", nothing), last)
    remove_disruptions()


def check_any_routes(name, span_count):
    """An engineer saves routes with as many stops as are accepted, and a closure misses them all."""
    first, *middle, last = [f"{x}.4-{x + 1}.4" for x in range(span_count + 2)]
    call("PUT", f"/spans/{last}", {**city.spans[last], "can_raise_poles": True})

    def route_with(stops):
        path = [{"span": span, "stops": stops[at::span_count]} for at, span in enumerate(middle)]
        return {"path": [{"span": first}, *path, {"span": last}]}

    most = most_in_a_request(name)
    counts = {route: save_largest(f"/routes/{route}", name, most, route_with) for route in "012"}
    call("GET", "/routes")
    report = call("POST", "/diversions/preview", {"closed_spans": middle})
    advised = {entry["route"]: entry["vehicle_types"] for entry in report["routes"]}
    for route, count in counts.items():
        missed = [advice["trip"]["missed_stops"] for advice in advised[route] if "trip" in advice]
        assert count > 0 and len(missed) > 5 and all(stops == [name] * count for stops in missed)


city.RANGES.update({f"{km}km": km * 1_000 for km in range(1, 11)})
with city.recorded_city():
    check_limit_on_disruptions()
    check_limit_with_exceptions()
    for name in NAMES:
        for field in LISTS:
            check_any_disruptions(field, name)
        for span_count in [1, 20]:
            check_any_routes(name, span_count)

    check_repeated_section()
    check_crowded_route()
