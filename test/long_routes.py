#!/usr/bin/env python3
# Routes are the same from month to month, so their detail mustn't multiply the time that the months
# take. This compares the CPU times of airports that all have the same statements.
import json
import os
import resource
import subprocess

GATES, KIOSKS = 100, 50
MONTHS = [f"{year}-{month:02}" for year in range(2020, 2051) for month in range(1, 13)]
PLACES = [f"corridor {number:03}" for number in range(600)]


def airport(routes=1, length=1, frontage=1, has_detour=False):
    # Only the last place of a route is in a frontage, and only as the last place of that.
    walk = PLACES[: length - 1] + ["hall"]
    walks = [{"share": 100 // routes, "via": walk}] * routes
    gate = {"routes": walks, "passengers": {month: 100 for month in MONTHS}}
    if has_detour:
        gate["routes"] = [{"via": ["hall"]}]
        gate["detours"] = [{"from": MONTHS[0], "routes": walks}]

    kiosk = {
        "frontage": PLACES[300 : 299 + frontage] + ["hall"],
        "lease": {
            "minimum": 9000,
            "percent_of_sales": 10,
            "baseline": {"year_starting": MONTHS[0]},
            "relief": {"threshold": 80, "months_to_start": 3, "months_to_stop": 3},
        },
        "accounts": [{"month": month, "sales": 10_000, "paid": 9000} for month in MONTHS[12:]],
    }
    return {
        "places": PLACES + ["hall"],
        "gates": [{"name": str(number), **gate} for number in range(GATES)],
        "kiosks": [{"name": str(number), **kiosk} for number in range(KIOSKS)],
    }


def settle(records):
    before = resource.getrusage(resource.RUSAGE_CHILDREN).ru_utime
    tables = subprocess.check_output([os.environ["PROGRAM"]], input=json.dumps(records).encode())
    return tables, resource.getrusage(resource.RUSAGE_CHILDREN).ru_utime - before


plain_tables, plain_seconds = settle(airport())
too_slow = []
for shape in [
    {"routes": 5, "length": 30, "frontage": 4},
    {"routes": 100},
    {"length": 300},
    {"frontage": 300},
]:
    for has_detour in [False, True]:
        tables, seconds = settle(airport(**shape, has_detour=has_detour))
        assert tables == plain_tables, (shape, has_detour)
        if seconds > 4 * plain_seconds:
            too_slow.append(f"{shape}, {has_detour=}: {seconds / plain_seconds:.0f} times as long")

assert not too_slow, "\n".join(too_slow)
