#!/usr/bin/env python3
"""Has the built server merge two layers into each other at once, while finds are added to both."""
import urllib.error
from concurrent.futures import ThreadPoolExecutor

from server import call, count_deadlocks, run


def post(request):
    """Returns the status, or 200 for any success."""
    try:
        call("POST", *request)
        return 200
    except urllib.error.HTTPError as refusal:
        return refusal.code


def check():
    ware = call("POST", "/types", {"name": "Colonoware"})["id"]
    with ThreadPoolExecutor(4) as catalogers:
        for attempt in range(30):
            pair = [call("POST", "/layers", {"name": f"{side} {attempt}"})["id"] for side in "EW"]
            finds = [("/finds", {"layer_id": id, "type_id": ware, "fragments": 1}) for id in pair]
            assert [post(find) for find in finds] == [200, 200]

            merges = [(f"/layers/{gone}/merge", {"into_id": kept}) for kept, gone in [pair, pair[::-1]]]
            statuses = list(catalogers.map(post, merges + finds))
            assert sorted(statuses[:2]) == [200, 400], statuses
            kept = statuses.index(200)
            assert statuses[2 + kept] == 200 and statuses[3 - kept] in (200, 400), statuses
            dates = call("GET", f"/dates/layers/{pair[kept]}")
            assert dates["fragments"]["total"] == 2 + statuses[2:].count(200)


run(check)
assert count_deadlocks() == 0
