#!/usr/bin/env python3
"""Has eight writers send the largest writes without pause, on a dig that's as large as NOTES.md covers.
No write may fail, deadlock, or take over 2 seconds."""
import itertools
import random
import time
from concurrent.futures import ThreadPoolExecutor

from server import call, count_deadlocks, run, run_sql, send

WRITERS = 8
numbers = itertools.count()

# Each layer lies over the two before it. Each writer has one of 3,000 finds, and a type for just those.
DIG = f"""
    insert into pottery_type (name) select 'Ware ' || n from generate_series(1, {WRITERS} + 1) n;
    insert into layer (name) select 'Layer ' || n from generate_series(1, 4990) n;
    insert into relation (above_id, below_id)
      select n, n - down from generate_series(3, 4990) n, generate_series(1, 2) down;
    insert into find (layer_id, type_id, fragments, intrusive)
      select 300 * writer, writer, 1000, false
      from generate_series(1, {WRITERS}) writer, generate_series(1, 3000) order by writer;
    insert into find (layer_id, type_id, fragments, intrusive)
      select 2500 + n % 2490, {WRITERS} + 1, 1, false from generate_series(1, 75000) n;
    analyze layer, relation, find
    """


def full_layer(writer):
    return call("GET", f"/finds?type_id={writer}&limit=1")["items"][0]["layer_id"]


def merge(writer):
    kept = call("POST", "/layers", {"name": f"Merged {next(numbers)}"})["id"]
    assert send("POST", f"/layers/{full_layer(writer)}/merge", {"into_id": kept}).status == 200


def relate(writer):
    """Adds a relation that's the writer's own, and takes it back."""
    pair = {"above_id": random.randrange(4000, 4990), "below_id": 3000 + writer}
    status, added = send("POST", "/relations", pair)
    assert status == 201 and send("DELETE", f"/relations/{added['id']}").status == 204


def rejoin(writer):
    pieces = [{"find_id": find, "fragments": 1} for find in range(1, 1001)]
    name = random.choice([f"Vessel {writer}"] * 3 + ["Vessel 1"])
    expected = 200 if name == f"Vessel {writer}" else 409
    assert send("PUT", f"/vessels/{writer}", {"name": name, "pieces": pieces}).status == expected


def correct(_writer):
    """Writes to what the first writer's merge is changing: its finds, and a layer that it's related to."""
    layer, neighbor, find = full_layer(1), 301, random.randrange(2990, 3000)
    request, allowed = random.choice([
        (("PATCH", f"/finds/{find}", {"layer_id": random.choice([layer, neighbor])}), (200, 400)),
        (("POST", "/finds", {"layer_id": neighbor, "type_id": WRITERS + 1, "fragments": 1}), (201,)),
        (("PATCH", f"/layers/{layer}", {"name": f"Layer {neighbor}"}), (404, 409)),
        (("DELETE", f"/layers/{neighbor}"), (409,)),
    ])
    assert send(*request).status in allowed, request


def keep_writing(writers, seconds, jobs):
    end = time.monotonic() + seconds

    def keep_at(writer, job):
        while time.monotonic() < end:
            job(writer)

    list(writers.map(keep_at, range(1, WRITERS + 1), jobs))


def check():
    run_sql(DIG)
    for writer in range(1, WRITERS + 1):
        call("POST", "/vessels", {"name": f"Vessel {writer}", "pieces": [{"find_id": 1, "fragments": 1}]})

    jobs = [merge, relate, rejoin, correct]
    with ThreadPoolExecutor(WRITERS) as writers:
        keep_writing(writers, 5, [merge] + [relate] * 7)
        keep_writing(writers, 5, [merge] * 8)
        keep_writing(writers, 5, [rejoin] * 8)
        for _ in range(5):
            keep_writing(writers, 2, [merge] + random.choices(jobs, k=7))

    rows = call("GET", "/tables/type-by-phase")["rows"]
    assert [row["total"] for row in rows[:WRITERS]] == [3000 * 1000] * WRITERS


run(check, alone=True)
assert count_deadlocks() == 0
