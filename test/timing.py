#!/usr/bin/env python3
"""Checks that the built server answers within a second, through ten passes of the longest route."""
from harness import ask_timed, serving, stretch

ROUTE_M = 1_000_000
LOAD = 100_000_000


def ask(line):
    return ask_timed(line, limit_s=1)


def check_pass(number):
    for kmh in [1, 200]:
        assert ask(f"forecast {kmh}")["salt_needed_g"] >= 37 * ROUTE_M

    # At 200 km/h the spinner is too narrow for this road, so each pass records every meter.
    status = ask(f"driver {number} drive 200 {ROUTE_M}")["status"]
    assert (status["pass"], status["driven_m"], status["treated_m"]) == (number, ROUTE_M, 0)
    assert status["salt_spread_g"] + status["salt_left_g"] == number * LOAD
    assert status["brine_sprayed_ml"] + status["brine_left_ml"] == number * LOAD

    assert ask("status")["position_m"] == ROUTE_M
    assert ask("stretches")["stretches"][0]["state"] == "undertreated"
    assert ask("gaps")["gaps"][0]["from_m"] == 0
    passes = ask(f"meter {ROUTE_M - 1}")["passes"]
    assert [record["pass"] for record in passes] == list(range(1, number + 1))


def check_trip():
    for number in range(1, 10):
        check_pass(number)
        assert ask(f"guide {number} back 0")["status"]["position_m"] == 0
        assert ask(f"loader {number} refill {LOAD} {LOAD}")["type"] == "done"

    check_pass(10)
    assert ask("guide 10 back 0")["reason"] == "too_many_passes"


def run(stretches, tolerance):
    route = [stretch(ROUTE_M // stretches, 730, [5, 8][i % 2]) for i in range(stretches)]
    with serving(route, salt_g=LOAD, brine_ml=LOAD, tolerance=tolerance):
        assert ask("status")["tolerance_percent"] == tolerance
        check_trip()


# Driving is slowest with the most stretches, and a page is slowest when it has the whole route.
run(10_000, tolerance=0)
run(10_000, tolerance=20)
run(1, tolerance=0)
