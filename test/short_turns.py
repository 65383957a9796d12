#!/usr/bin/env python3
"""Asks the built server for short turns in city.py's city, and drives each of them by the rules.

One of the routes has 1,000 spans, all different, with a stop on each.
"""
import collections
import time

import city

OUTAGES = {"nothing": {}, **city.OUTAGES}


def winding_route():
    """It goes to and fro along the rows, half of which have no wire, and then back the same way."""
    rows = [[(x, y) for x in range(city.SIDE)][:: -1 if y % 2 else 1] for y in range(city.SIDE)]
    there = [place for row in rows for place in row]
    city.route_through([(0, 1), *there[:2]])  # This wires the turn into its first span.
    path = city.route_through((there + there[-2::-1])[:1_001])["path"]
    return {"path": [{**stretch, "stops": [stretch["span"]]} for stretch in path]}


def save_route(name, route):
    city.routes[name] = route
    city.call("PUT", f"/routes/{name}", route)


def check_short_turn(path, range_m, min_rounds, turn, outage):
    """Returns the stops that it serves."""
    legs = turn["legs"] + turn["way_back"]
    left_m = legs[-1]["battery_left_m"]
    city.check_legs(legs + [{**legs[0], "battery_left_m": left_m}], range_m, outage)
    assert legs[0]["poles"] == "up" and all(leg["is_detour"] for leg in turn["way_back"])
    assert turn["round_m"] == sum(city.spans[leg["span"]]["length_m"] for leg in legs)

    used_m = range_m - left_m
    assert turn.get("rounds") == (range_m // used_m if used_m else None)
    assert used_m * min_rounds <= range_m
    gets_home = city.gets_home(legs[0]["span"], range_m - used_m * min_rounds, outage)
    assert turn["depots"] == ["west"] * gets_home

    first, *middle, last = path[turn["from"] : turn["to"] + 1]
    for stretch, leg in [(first, turn["legs"][0]), (last, turn["legs"][-1])]:
        assert stretch["stops"] and stretch["span"] == leg["span"] and not leg["is_detour"]

    # In these routes a span has the same stops each time, so it doesn't matter which time is taken.
    ahead, served = iter(middle), first["stops"] + last["stops"]
    for leg in turn["legs"][1:-1]:
        if not leg["is_detour"]:
            served += next(stretch for stretch in ahead if stretch["span"] == leg["span"])["stops"]
    return served


def check_route(name, title, min_rounds):
    path, outage = city.routes[name]["path"], OUTAGES[title]
    began = time.monotonic()
    report = city.call("POST", f"/short-turns/{name}/preview?min_rounds={min_rounds}", outage)
    seconds = time.monotonic() - began
    assert sorted(advice["vehicle_type"] for advice in report["vehicle_types"]) == sorted(city.RANGES)

    stops = collections.Counter(stop for stretch in path for stop in stretch["stops"])
    for advice in report["vehicle_types"]:
        turns, range_m = advice["short_turns"], city.RANGES[advice["vehicle_type"]]
        assert len(turns) <= 3 and all(a["to"] < b["from"] for a, b in zip(turns, turns[1:]))
        served = [
            stop for turn in turns for stop in check_short_turn(path, range_m, min_rounds, turn, outage)
        ]
        assert collections.Counter(served + advice["missed_stops"]) == stops

        # Each route can be driven whole on an ordinary day, on a large enough battery.
        if range_m // min_rounds == 1_000_000 and not outage:
            assert not advice["missed_stops"] and turns[0]["is_best"]

    turns = [turn for advice in report["vehicle_types"] for turn in advice["short_turns"]]
    found = f"{len(turns)} short turns, {sum(turn['is_best'] for turn in turns)} of them best"
    print(f"{name}, {title}, {min_rounds} rounds: {found} in {seconds:.2f} s", flush=True)
    return turns


def has_live_stop(name, outage):
    served = [stretch["span"] for stretch in city.routes[name]["path"] if stretch["stops"]]
    return any(not city.is_closed(span, outage) and not city.is_dead(span, outage) for span in served)


if __name__ == "__main__":
    winding = winding_route()
    with city.recorded_city():
        save_route("winding", winding)
        for title in OUTAGES:
            for name, min_rounds in [("east4", 1), ("north8", 3), ("longest", 1), ("winding", 1)]:
                turns = check_route(name, title, min_rounds)
                assert bool(turns) == has_live_stop(name, OUTAGES[title])
                assert all(turn["is_best"] for turn in turns)
