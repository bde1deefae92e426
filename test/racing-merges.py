#!/usr/bin/env python3
"""Has the built server merge two layers into each other at once, while finds are added to both. Then
two copies of it race merges with other changes to relations, since one would have those wait in line."""
from concurrent.futures import ThreadPoolExecutor

from server import call, count_deadlocks, race, run, send, serving


def merge(gone, kept):
    return "POST", f"/layers/{gone}/merge", {"into_id": kept}


def relation(above, below):
    return "POST", "/relations", {"above_id": above, "below_id": below}


def race_on_two_copies(catalogers):
    for attempt in range(90):
        a, b, c, d = (call("POST", "/layers", {"name": f"{name} {attempt}"})["id"] for name in "ABCD")
        assert [send(*relation(a, b)).status, send(*relation(c, d)).status] == [201, 201]

        # The first two would each make a loop with the merge. The merge passes the third on itself.
        other, outcomes = [
            (merge(b, c), [[200, 409], [409, 200]]),
            (relation(b, c), [[200, 409], [409, 201]]),
            (relation(c, a), [[200, 409], [200, 201]]),
        ][attempt % 3]
        statuses = race(catalogers, [(*merge(d, a), 0), (*other, 1)])
        assert statuses in outcomes, (other, statuses)


def check():
    ware = call("POST", "/types", {"name": "Colonoware"})["id"]
    with ThreadPoolExecutor(4) as catalogers:
        for attempt in range(30):
            pair = [call("POST", "/layers", {"name": f"{side} {attempt}"})["id"] for side in "EW"]
            finds = [("POST", "/finds", {"layer_id": id, "type_id": ware, "fragments": 1}) for id in pair]
            assert [send(*find).status for find in finds] == [201, 201]

            merges = [merge(gone, kept) for kept, gone in [pair, pair[::-1]]]
            statuses = race(catalogers, merges + finds)
            assert sorted(statuses[:2]) == [200, 400], statuses
            kept = statuses.index(200)
            assert statuses[2 + kept] == 201 and statuses[3 - kept] in (201, 400), statuses
            dates = call("GET", f"/dates/layers/{pair[kept]}")
            assert dates["fragments"]["total"] == 2 + statuses[2:].count(201)

        with serving(copy=1):
            race_on_two_copies(catalogers)


run(check)
assert count_deadlocks() == 0
