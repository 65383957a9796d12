#!/usr/bin/env python3
"""Records a grid city in the built server, disrupts it, and drives every proposed trip by the rules.

It also works out for itself which routes are disrupted, which vehicles are cut off, and how little
battery a way out can use.
The city has SIDE x SIDE junctions. The default gives 2,400 spans.
"""
import concurrent.futures
import contextlib
import heapq
import http.client
import json
import math
import os
import random
import subprocess
import threading
import time
import urllib.parse

SIDE = int(os.environ.get("SIDE", 25))
TOKEN = "the admin's token for this script"
RANGES = {"14Tr": 0, "26Tr": 800, "32Tr": 12_000, "limit": 1_000_000}
rng = random.Random(1)
local = threading.local()


def send(method, path, body=None):
    if not hasattr(local, "connection"):
        local.connection = http.client.HTTPConnection("127.0.0.1", int(os.environ["PORT"]))
    sent = None if body is None else json.dumps(body, separators=",:", ensure_ascii=False).encode()
    headers = {"authorization": f"Bearer {TOKEN}", "content-type": "application/json"}
    local.connection.request(method, urllib.parse.quote(path, safe="/?="), sent, headers)
    reply = local.connection.getresponse()
    return reply.status, reply.read()


def call(method, path, body=None):
    status, text = send(method, path, body)
    assert status in (200, 204), (method, path, status, text)
    return json.loads(text) if text else None


def save_all(kind, records):
    with concurrent.futures.ThreadPoolExecutor(4) as pool:
        list(pool.map(lambda name: call("PUT", f"/{kind}/{name}", records[name]), records))


def junction(place):
    return f"{place[0]}.{place[1]}"


def span_name(start, end):
    return f"{junction(start)}-{junction(end)}"


def neighbors(place):
    x, y = place
    around = [(x + 1, y), (x - 1, y), (x, y + 1), (x, y - 1)]
    return [near for near in around if 0 <= min(near) and max(near) < SIDE]


# Every other street is wired, and a power section feeds 5 x 5 blocks.
places = [(x, y) for x in range(SIDE) for y in range(SIDE)]
spans, connections = {}, {}
for start in places:
    for end in neighbors(start):
        kind, number = ("row", start[1]) if start[1] == end[1] else ("column", start[0])
        is_wired = number % 2 == 0
        spans[span_name(start, end)] = {
            "street": f"{kind}{number}",
            "from_junction": junction(start),
            "to_junction": junction(end),
            "length_m": rng.randint(100, 400),
            "section": f"{start[0] // 5}.{start[1] // 5}" if is_wired else None,
            "can_raise_poles": is_wired and rng.random() < 0.2,
        }
        for onward in neighbors(end):
            if onward != start:
                pair = f"{span_name(start, end)}/{span_name(end, onward)}"
                is_straight = onward[0] == start[0] or onward[1] == start[1]
                connections[pair] = {"is_wired": is_straight or rng.random() < 0.6}


def route_through(corners):
    names = [span_name(start, end) for start, end in zip(corners, corners[1:])]
    for first, second in zip(names, names[1:]):
        connections[f"{first}/{second}"] = {"is_wired": True}
    return {"path": [{"span": name, "stops": [name] * (at % 2)} for at, name in enumerate(names)]}


routes = {}
for line in range(0, SIDE, 2):
    routes[f"east{line}"] = route_through([(at, line) for at in range(SIDE)])
    routes[f"north{line}"] = route_through([(line, at) for at in range(SIDE)])

# The longest route that's allowed goes round and round the middle of the city.
low, high = 4, SIDE // 2 * 2 - 4
side = range(high - low)
ring = [(low + at, low) for at in side] + [(high, low + at) for at in side]
ring += [(high - at, high) for at in side] + [(low, high - at) for at in side]
routes["longest"] = route_through([ring[at % len(ring)] for at in range(1_001)])

DEPOT = "0.2"
vehicles = {str(number): rng.choice(list(RANGES)) for number in range(300)}
positions = {name: rng.choice(list(spans)) for name in vehicles}
turns = {name: [] for name in spans}


def is_closed(name, outage):
    is_street_closed = spans[name]["street"] in outage.get("closed_streets", [])
    is_left_open = name in outage.get("except_spans", [])
    return (is_street_closed and not is_left_open) or name in outage.get("closed_spans", [])


def is_dead(name, outage):
    return spans[name]["section"] in outage.get("dead_sections", [])


def gets_home(start, range_m, outage):
    """Searches forward from the vehicle, where the server searches backward from the depot."""
    waiting, seen = [], set()

    def enter(name, used_m, may_be_up):
        if is_closed(name, outage):
            return
        if may_be_up and spans[name]["section"] and not is_dead(name, outage):
            heapq.heappush(waiting, (used_m, name, True))
        if used_m + spans[name]["length_m"] <= range_m:
            heapq.heappush(waiting, (used_m + spans[name]["length_m"], name, False))

    enter(start, 0, True)
    while waiting:
        used_m, name, is_up = heapq.heappop(waiting)
        if spans[name]["to_junction"] == DEPOT:
            return True
        if (name, is_up) not in seen:
            seen.add((name, is_up))
            for onward, is_wired in turns[name]:
                enter(onward, used_m, is_wired if is_up else spans[onward]["can_raise_poles"])
    return False


def loses_way_out(route, outage):
    last = route["path"][-1]["span"]
    return not spans[last]["section"] and least_to_get_out(last, outage) > least_to_get_out(last, {})


def check_coverage(report, outage):
    disrupted = {name for name in spans if is_closed(name, outage) or is_dead(name, outage)}
    touched = [
        name
        for name, route in routes.items()
        if any(at["span"] in disrupted for at in route["path"]) or loses_way_out(route, outage)
    ]
    assert sorted(entry["route"] for entry in report["routes"]) == sorted(touched)
    for entry in report["routes"]:
        assert sorted(advice["vehicle_type"] for advice in entry["vehicle_types"]) == sorted(RANGES)

    stuck = [name for name in vehicles if not gets_home(positions[name], RANGES[vehicles[name]], outage)]
    assert [entry["vehicle"] for entry in report["cut_off"]] == sorted(stuck)


def least_to_get_out(start, outage):
    """The battery that a bus needs from the end of this span, with its poles down."""
    waiting, seen = [(0, start)], set()
    while waiting:
        used_m, name = heapq.heappop(waiting)
        if name in seen:
            continue
        seen.add(name)
        onward = [span for span, _ in turns[name] if not is_closed(span, outage)]
        can_raise = any(spans[span]["can_raise_poles"] and not is_dead(span, outage) for span in onward)
        if can_raise or spans[name]["to_junction"] == DEPOT:
            return used_m
        for span in onward:
            heapq.heappush(waiting, (used_m + spans[span]["length_m"], span))
    return math.inf


def check_way_out(trip, outage):
    *before, last = legs = trip["legs"][-1:] + trip["way_out"]
    is_safe = [leg["poles"] == "up" or spans[leg["span"]]["to_junction"] == DEPOT for leg in legs]
    assert is_safe == [False] * len(before) + [True]
    assert all(leg["is_detour"] for leg in trip["way_out"])
    if before:
        used_m = legs[0]["battery_left_m"] - last["battery_left_m"]
        assert used_m == least_to_get_out(legs[0]["span"], outage)


def check_legs(legs, range_m, outage):
    battery_m, last = range_m, None
    for leg in legs:
        span = spans[leg["span"]]
        assert not is_closed(leg["span"], outage)
        turn = last and connections[f"{last['span']}/{leg['span']}"]
        if leg["poles"] == "up":
            assert span["section"] and span["section"] not in outage.get("dead_sections", [])
            if last:
                assert turn["is_wired"] if last["poles"] == "up" else span["can_raise_poles"]
        else:
            battery_m -= span["length_m"]
        assert leg["battery_left_m"] == battery_m >= 0
        last = leg


def check_trip(route, range_m, trip, outage):
    check_legs(trip["legs"] + trip["way_out"], range_m, outage)
    check_way_out(trip, outage)
    driven = [leg["span"] for leg in trip["legs"]]
    path = [stretch["span"] for stretch in route["path"]]
    assert (driven[0], driven[-1]) == (path[0], path[-1])
    lengths = [sum(spans[name]["length_m"] for name in names) for names in (driven, path)]
    assert trip["added_m"] == lengths[0] - lengths[1]
    for stretch in route["path"]:
        assert stretch["span"] in driven or set(stretch["stops"]) <= set(trip["missed_stops"])


def check_outage(title, outage, stop_worth_m):
    began = time.monotonic()
    report = call("POST", f"/diversions/preview?stop_worth_m={stop_worth_m}", outage)
    seconds = time.monotonic() - began
    check_coverage(report, outage)
    diverted = ways_out = 0
    for entry in report["routes"]:
        for advice in entry["vehicle_types"]:
            assert ("trip" in advice) == (advice["outcome"] != "no_way")
            if "trip" in advice:
                range_m = RANGES[advice["vehicle_type"]]
                check_trip(routes[entry["route"]], range_m, advice["trip"], outage)
                ways_out += bool(advice["trip"]["way_out"])
            diverted += advice["outcome"] == "diverted"
    assert diverted > 0 and report["cut_off"]
    found = f"{diverted} diversions and {ways_out} ways out"
    print(f"{title}, {stop_worth_m} m a stop: {found} in {seconds:.2f} s", flush=True)
    return ways_out


def record_city():
    for pair, connection in connections.items():
        first, second = pair.split("/")
        turns[first].append((second, connection["is_wired"]))

    for kind, field in [("streets", "street"), ("sections", "section"), ("junctions", "to_junction")]:
        save_all(kind, {span[field]: None for span in spans.values() if span[field]})
    save_all("spans", spans)
    save_all("connections", connections)
    save_all("routes", routes)
    save_all("vehicle-types", {name: {"battery_range_m": m} for name, m in RANGES.items()})
    save_all("depots", {"west": {"junction": DEPOT}})
    save_all("vehicles", {name: {"vehicle_type": vehicles[name], "depot": "west"} for name in vehicles})
    save_all("positions", {
        name: {"span": positions[name], "poles": "up", "battery_m": RANGES[vehicles[name]]}
        for name in vehicles
    })


sections = [(x, y) for x in range(SIDE // 5) for y in range(SIDE // 5)]
OUTAGES = {
    "one span": {"closed_spans": ["8.4-9.4"]},
    "one section": {"dead_sections": ["1.0"]},
    "a street and a section": {"closed_streets": ["row4"], "dead_sections": ["0.1"]},
    "parts of two streets": {
        "closed_streets": ["row4", "column8"],
        "except_spans": [span_name((x, 4), (x + 1, 4)) for x in range(SIDE - 1) if x != 12]
        + [span_name((8, y), (8, y + 1)) for y in [0, 1, 2, 3, 4, SIDE - 2]],
    },
    "every other section": {"dead_sections": [f"{x}.{y}" for x, y in sections if (x + y) % 2]},
    "half the city": {"dead_sections": [f"{x}.{y}" for x, y in sections if 0 < x <= SIDE // 10]},
}


def check_unwired_termini():
    """Adds short routes that end on unwired streets, some of which lose only their way out."""
    for x in range(1, SIDE - 1, 2):
        for y in range(0, SIDE - 1, 4):
            path = [span_name((x - 1, y), (x, y)), span_name((x, y), (x, y + 1))]
            routes[f"spur{x}.{y}"] = {"path": [{"span": name} for name in path]}
            call("PUT", f"/routes/spur{x}.{y}", routes[f"spur{x}.{y}"])

    for title, outage in OUTAGES.items():
        check_outage(f"{title}, with unwired termini", outage, 1_000)
    report = call("POST", "/diversions/preview", OUTAGES["every other section"])
    assert any(not entry["disrupted_spans"] for entry in report["routes"])


@contextlib.contextmanager
def running_server():
    server = subprocess.Popen(
        [os.environ["PROGRAM"]], env={**os.environ, "ADMIN_TOKEN": TOKEN}, stdout=subprocess.PIPE
    )
    try:
        assert b"ready" in server.stdout.readline()
        yield
    finally:
        server.terminate()
        server.wait()


@contextlib.contextmanager
def recorded_city():
    with running_server():
        record_city()
        yield


if __name__ == "__main__":
    with recorded_city():
        for stop_worth_m in [1_000, 100_000]:
            assert sum(check_outage(title, outage, stop_worth_m) for title, outage in OUTAGES.items())

        # The hardest search is for a battery that lasts for much of the longest route, but not all.
        RANGES["limit"] = 100_000
        call("PUT", "/vehicle-types/limit", {"battery_range_m": RANGES["limit"]})
        for title in ["every other section", "half the city"]:
            check_outage(f"{title}, on a range of 100 km", OUTAGES[title], 1_000)

        check_unwired_termini()
