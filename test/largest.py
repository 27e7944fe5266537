#!/usr/bin/env python3
"""Runs the built server over real sockets, on the longest route with the most stretches."""
from concurrent.futures import ThreadPoolExecutor

from harness import ask, ask_timed, serving, stretch

LOAD = 1_000_000_000


def all_pages(kind, start):
    items = []
    while start is not None:
        page = ask(f"{kind} {start}")
        items += page[kind]
        start = page.get("next")
    return items


def drive_twice(caller):
    line = f"caller{caller} 1 drive {20 + 9 * caller} 1000"
    first = ask(line)
    assert first["type"] == "done" and ask(line) == first, first


def check_trip():
    assert ask_timed("status")["route_m"] == 1_000_000
    ask_timed("ann 1 burst 1000000")
    ask_timed("ann 2 drive 200 1")
    with ThreadPoolExecutor(20) as pool:
        list(pool.map(drive_twice, range(20)))
    assert ask("status")["driven_m"] == 20_001

    status = ask_timed("ann 3 drive 60 979999")["status"]
    assert status["driven_m"] == 1_000_000
    assert status["salt_spread_g"] + status["salt_left_g"] == LOAD
    assert status["brine_sprayed_ml"] + status["brine_left_ml"] == LOAD
    assert ask("ann 4 drive 60 1")["reason"] == "past_end"

    stretches = all_pages("stretches", 1)
    assert len(stretches) == 10_000
    assert sum(report["salt_g"] for report in stretches) == status["salt_spread_g"]

    gaps = all_pages("gaps", 0)
    for verdict in ["undertreated", "skipped"]:
        meters = sum(gap["to_m"] - gap["from_m"] for gap in gaps if gap["verdict"] == verdict)
        assert meters == status[f"{verdict}_m"]

    # At 60 km/h the belt can keep up with the light stretches, but not with the heavy ones.
    for report in stretches[210:]:
        is_light = report["number"] % 2 == 1
        assert report["state"] == ("treated" if is_light else "undertreated"), report


# Each byte of this name takes six in JSON, so these pages are the largest that there can be.
route = [stretch(100, 730, [10, 40][i % 2], name="\x01" * 120) for i in range(10_000)]
with serving(route, salt_g=LOAD, brine_ml=LOAD):
    check_trip()
