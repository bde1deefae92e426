#!/usr/bin/env python3
"""Has the built server write to the same vessels at once. No write may fail, deadlock, or take over
2 seconds. One server has these writes wait in line, so only two show that the database keeps them apart."""
import itertools
import random
import time
from concurrent.futures import ThreadPoolExecutor

from server import call, count_deadlocks, race, run, run_sql, send, serving

CATALOGERS = 8
numbers = itertools.count()

# Without their turns, a PUT and a DELETE deadlock only if the PUT arrives after the DELETE has locked
# the vessel, and before it locks the pieces. That's about one try in 300, so this widens the gap.
PAUSE_EACH_DELETE = """
    create function pause() returns trigger language plpgsql
      as 'begin perform pg_sleep(0.01); return old; end';
    create trigger pause before delete on vessel for each row execute function pause()
    """


def vessel(finds, name=None):
    """One with a fragment of each find, and a new name unless it's given."""
    pieces = [{"find_id": find, "fragments": 1} for find in finds]
    return {"name": name or f"Vessel {next(numbers)}", "pieces": pieces}


def replace_while_deleting(catalogers, find, deleting_copy, tries=200):
    for _ in range(tries):
        path = f"/vessels/{call('POST', '/vessels', vessel([find]))['id']}"
        requests = [("PUT", path, vessel([find])), ("DELETE", path, None, deleting_copy)]
        statuses = race(catalogers, requests)
        assert statuses in ([200, 204], [404, 204]), statuses
    assert call("GET", "/vessels")["items"] == []


def replace_while_another_copy_deletes(catalogers, find):
    with serving(copy=1):
        replace_while_deleting(catalogers, find, deleting_copy=1)
        run_sql(PAUSE_EACH_DELETE)
        replace_while_deleting(catalogers, find, deleting_copy=1, tries=20)
        run_sql("drop trigger pause on vessel")


def keep_about_three_vessels(seconds, finds):
    end = time.monotonic() + seconds
    while time.monotonic() < end:
        listed = call("GET", f"/vessels?find_id={finds[0]}")["items"]
        if len(listed) < 3:
            assert send("POST", "/vessels", vessel(finds)).status == 201
        elif random.random() < 0.7:
            path = f"/vessels/{random.choice(listed)['id']}"
            assert send("PUT", path, vessel(finds)).status in (200, 404)
        else:
            assert send("DELETE", f"/vessels/{random.choice(listed)['id']}").status in (204, 404)


def race_any_writes(catalogers, add_find, other_type):
    """Each round sends some of the writes that can touch two vessels, their names or their finds."""
    for attempt in range(200):
        finds, names = [add_find(), add_find()], [f"Cup {attempt}", f"Jug {attempt}"]
        paths = [f"/vessels/{call('POST', '/vessels', vessel(finds, name))['id']}" for name in names]
        bodies = [vessel(order, name) for order in [finds, finds[::-1]] for name in names + [None]]
        choices = [(("POST", "/vessels", random.choice(bodies)), (201, 400, 409))]
        for path in paths:
            choices += [(("PUT", path, body), (200, 400, 404, 409)) for body in random.sample(bodies, 3)]
            choices += [(("DELETE", path), (204,))]
        for path in [f"/finds/{find}" for find in finds]:
            edit = random.choice([{"fragments": 999}, {"type_id": other_type}])
            choices += [(("PATCH", path, edit), (200, 404, 409)), (("DELETE", path), (204, 409))]

        requests, allowed = zip(*random.sample(choices, CATALOGERS))
        statuses = race(catalogers, requests)
        assert all(status in ones for status, ones in zip(statuses, allowed)), (requests, statuses)


def check():
    ware, other = (call("POST", "/types", {"name": name})["id"] for name in ["Delft", "Creamware"])
    layer = call("POST", "/layers", {"name": "A"})["id"]

    def add_find():
        return call("POST", "/finds", {"layer_id": layer, "type_id": ware, "fragments": 1000})["id"]

    with ThreadPoolExecutor(CATALOGERS) as catalogers:
        replace_while_deleting(catalogers, add_find(), deleting_copy=0)
        replace_while_another_copy_deletes(catalogers, add_find())
        list(catalogers.map(keep_about_three_vessels, [20] * CATALOGERS, [[add_find()]] * CATALOGERS))
        race_any_writes(catalogers, add_find, other)

        most_pieces = [add_find() for _ in range(1000)]
        list(catalogers.map(keep_about_three_vessels, [5] * 3, [most_pieces] * 3))


run(check, alone=True)
assert count_deadlocks() == 0
