#!/usr/bin/env python3
"""Checks reports and short turns in a city of 9,800 spans, 51 routes and 14 vehicle types.

Each report on a wide shutdown has hundreds of hard searches. Every answer has to come within a
request's 30 s. To run it:

    stet build
    DATA=$(mktemp -d) PORT=8080 PROGRAM=tmp/main kit/bin/with-database slow/busy_city.py
"""
import os
import sys

os.environ["SIDE"] = "50"
sys.path.insert(0, os.path.join(os.path.dirname(__file__), "..", "test"))
import city
import short_turns

# Each route goes out along one street and back along another.
for line in range(0, city.SIDE - 2, 2):
    corners = [(at, line) for at in range(city.SIDE)] + [(city.SIDE - 1, line + 1)]
    corners += [(at, line + 2) for at in reversed(range(city.SIDE))] + [(0, line + 1), (0, line)]
    city.routes[f"east{line}"] = city.route_through(corners)
    city.routes[f"north{line}"] = city.route_through([(y, x) for x, y in corners])

winding = short_turns.winding_route()
city.RANGES.update({f"{km}km": km * 1_000 for km in [3, 4, 5, 6, 7, 8, 9, 10, 15, 20]})

with city.recorded_city():
    for title in ["every other section", "half the city"]:
        city.check_outage(title, city.OUTAGES[title], 1_000)

    for name in city.routes:
        short_turns.check_route(name, "every other section", 1)

    short_turns.save_route("winding", winding)
    for name in ["longest", "winding"]:
        for title in short_turns.OUTAGES:
            short_turns.check_route(name, title, 1)
        short_turns.check_route(name, "every other section", 10)
