#!/usr/bin/env python3
"""Sends the built server records that are as large as a request can be.

It may refuse them. But whatever it accepts, every dispatcher still has to get their reports.
"""
import city
from city import call, send


def check_repeated_section():
    call("PUT", "/sections/S")
    for number in range(5):
        send("PUT", f"/disruptions/{number}", {"dead_sections": ["S"] * 250_000})
    call("GET", "/diversions")
    for disruption in call("GET", "/disruptions"):
        call("DELETE", f"/disruptions/{disruption['name']}")


def check_crowded_route():
    path = [{"span": name} for name in ["7.4-8.4", "8.4-9.4", "9.4-10.4"]]
    path[1]["stops"] = ["S"] * 250_000
    for number in range(3):
        send("PUT", f"/routes/{number}", {"path": path})
    call("POST", "/diversions/preview", city.OUTAGES["one span"])


city.RANGES.update({f"{km}km": km * 1_000 for km in range(1, 11)})
with city.recorded_city():
    check_repeated_section()
    check_crowded_route()
