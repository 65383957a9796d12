#!/usr/bin/env python3
"""Sends the built server what a scene's client can't, and races saves on its real cores.

It finds the routes in the source, so a new one that would drop part of a request fails here.
"""
import concurrent.futures
import contextlib
import http.client
import json
import os
import pathlib
import re

import city
from city import call


def status_of(method, path, headers, body=b""):
    """Sends these header lines and this body exactly as they are."""
    port = int(os.environ["PORT"])
    with contextlib.closing(http.client.HTTPConnection("127.0.0.1", port)) as connection:
        connection.putrequest(method, path)
        for name, value in [("authorization", f"Bearer {city.TOKEN}"), *headers]:
            connection.putheader(name, value)
        connection.endheaders(body)
        return connection.getresponse().status


def close_street(name, headers, times=1):
    body = json.dumps({"closed_streets": ["Husova"] * times}).encode()
    return status_of("PUT", f"/disruptions/{name}", [*headers, ("content-length", len(body))], body)


def routes_in_source():
    files = (pathlib.Path(__file__).parent.parent / "src").rglob("*.stet")
    found = [route for file in files for route in re.findall(r'"([A-Z]+) (/\S*)"', file.read_text("utf-8"))]
    assert len(found) >= 41
    found += [("HEAD", pattern) for method, pattern in found if method == "GET"]
    return [(method, re.sub(r":\w+", "9", pattern)) for method, pattern in found]


def check_unwanted_body(method, path):
    body = b'{"extra":true}'
    in_chunks = b"%x\r\n%s\r\n0\r\n\r\n" % (len(body), body)
    assert status_of(method, path, [("content-length", len(body))], body) == 400, (method, path)
    assert status_of(method, path, [("transfer-encoding", "chunked")], in_chunks) == 400, (method, path)


def check_unwanted_parameter(method, path):
    status, text = city.send(method, f"{path}?extra=1")
    assert status == 400 and (method == "HEAD" or "extra" in json.loads(text)["error"]), (method, path)


def check_odd_conditions():
    assert close_street("works", []) == 204
    before = call("GET", "/disruptions")
    for headers in [
        [("If-Match", "")],
        [("If-None-Match", "")],
        [("If-None-Match", "*"), ("If-None-Match", '"x"')],
        [("If-None-Match", "*"), ("If-Match", "")],
    ]:
        assert close_street("works", headers, times=2) == 400, headers
        assert status_of("DELETE", "/disruptions/works", headers) == 400, headers
    assert call("GET", "/disruptions") == before


def check_race_for(name):
    with concurrent.futures.ThreadPoolExecutor(10) as pool:
        statuses = list(pool.map(lambda n: close_street(name, [("If-None-Match", "*")], n + 1), range(10)))
    assert sorted(statuses) == [204] + [412] * 9, statuses
    listed = {entry["name"]: entry["closed_streets"] for entry in call("GET", "/disruptions")}
    assert listed[name] == ["Husova"] * (statuses.index(204) + 1)


with city.running_server():
    call("PUT", "/streets/Husova")
    for method, path in routes_in_source():
        check_unwanted_body(method, path)
        check_unwanted_parameter(method, path)
    assert status_of("PUT", "/streets/Nova", [("transfer-encoding", "chunked")], b"0\r\n\r\n") == 204

    check_odd_conditions()
    for number in range(20):
        check_race_for(f"fair{number}")
