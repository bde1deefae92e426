#!/usr/bin/env python3
"""Has the built server write to the same vessels at once. No write may fail, or take over 2 seconds."""
import itertools
import random
import time
from concurrent.futures import ThreadPoolExecutor

from server import call, count_deadlocks, run, status_of

CATALOGERS = 8
numbers = itertools.count()


def write(request):
    began = time.monotonic()
    status = status_of(*request)
    assert time.monotonic() - began < 2, request
    return status


def vessel(finds):
    """One with a new name, and a fragment of each find."""
    pieces = [{"find_id": find, "fragments": 1} for find in finds]
    return {"name": f"Vessel {next(numbers)}", "pieces": pieces}


def replace_while_deleting(catalogers, find):
    for _ in range(200):
        path = f"/vessels/{call('POST', '/vessels', vessel([find]))['id']}"
        statuses = list(catalogers.map(write, [("PUT", path, vessel([find])), ("DELETE", path)]))
        assert statuses in ([200, 204], [404, 204]), statuses
    assert call("GET", "/vessels")["items"] == []


def keep_about_three_vessels(find):
    end = time.monotonic() + 20
    while time.monotonic() < end:
        listed = call("GET", f"/vessels?find_id={find}")["items"]
        if len(listed) < 3:
            assert write(("POST", "/vessels", vessel([find]))) == 201
        elif random.random() < 0.7:
            assert write(("PUT", f"/vessels/{random.choice(listed)['id']}", vessel([find]))) in (200, 404)
        else:
            assert write(("DELETE", f"/vessels/{random.choice(listed)['id']}")) in (204, 404)


def check():
    ware = call("POST", "/types", {"name": "Delft", "first_year": 1600, "last_year": 1802})["id"]
    layer = call("POST", "/layers", {"name": "A"})["id"]
    find = call("POST", "/finds", {"layer_id": layer, "type_id": ware, "fragments": 1000})["id"]
    with ThreadPoolExecutor(CATALOGERS) as catalogers:
        replace_while_deleting(catalogers, find)
        list(catalogers.map(keep_about_three_vessels, [find] * CATALOGERS))


run(check)
assert count_deadlocks() == 0
