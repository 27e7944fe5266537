#!/usr/bin/env python3
"""Runs the built server over real sockets, on the longest route with the most stretches."""
import json
import os
import socket
import subprocess
import time
from concurrent.futures import ThreadPoolExecutor

PORT = int(os.environ["PORT"])
LOAD = 1_000_000_000


def ask(line):
    with socket.socket(socket.AF_INET, socket.SOCK_DGRAM) as client:
        client.settimeout(30)
        client.sendto(line.encode(), ("127.0.0.1", PORT))
        return json.loads(client.recv(65536))


def timed(line):
    started = time.monotonic()
    reply = ask(line)
    print(f"{line}: {1000 * (time.monotonic() - started):.1f} ms")
    return reply


def all_pages(kind, start):
    items = []
    while start is not None:
        page = ask(f"{kind} {start}")
        items += page[kind]
        start = page.get("next")
    return items


def drive_twice(caller):
    line = f"caller{caller} 1 drive {20 + 9 * caller} 1000"
    first = ask(line)
    assert first["type"] == "done" and ask(line) == first, first


def check_trip():
    assert timed("status")["route_m"] == 1_000_000
    timed("ann 1 burst 1000000")
    timed("ann 2 drive 200 1")
    with ThreadPoolExecutor(20) as pool:
        list(pool.map(drive_twice, range(20)))
    assert ask("status")["driven_m"] == 20_001

    status = timed("ann 3 drive 60 979999")["status"]
    assert status["driven_m"] == 1_000_000
    assert status["salt_spread_g"] + status["salt_left_g"] == LOAD
    assert status["brine_sprayed_ml"] + status["brine_left_ml"] == LOAD
    assert ask("ann 4 drive 60 1")["reason"] == "past_end"

    stretches = all_pages("stretches", 1)
    assert len(stretches) == 10_000
    assert sum(stretch["salt_g"] for stretch in stretches) == status["salt_spread_g"]

    gaps = all_pages("gaps", 0)
    for verdict in ["undertreated", "skipped"]:
        meters = sum(gap["to_m"] - gap["from_m"] for gap in gaps if gap["verdict"] == verdict)
        assert meters == status[f"{verdict}_m"]

    # At 60 km/h the belt can keep up with the light stretches, but not with the heavy ones.
    for stretch in stretches[210:]:
        is_light = stretch["number"] % 2 == 1
        assert stretch["state"] == ("treated" if is_light else "undertreated"), stretch


# Each byte of this name takes six in JSON, so these pages are the largest that there can be.
route = [
    {"name": "\x01" * 120, "length_m": 100, "width_cm": 730, "salt_g_per_m2": [10, 40][i % 2]}
    for i in range(10_000)
]
with open("route.json", "w") as file:
    json.dump(route, file)

options = f"--port {PORT} --route route.json --salt-g {LOAD} --brine-ml {LOAD}".split()
server = subprocess.Popen([os.environ["PROGRAM"], *options], stdout=subprocess.PIPE)
try:
    assert server.stdout.readline() == b"ready\n"
    check_trip()
    server.terminate()
    assert server.wait(10) == 0
finally:
    server.kill()
