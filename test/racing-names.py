#!/usr/bin/env python3
"""Has the built server write names that clash at once. No write may deadlock, or take over 2 seconds."""
import random
import time
from concurrent.futures import ThreadPoolExecutor

from server import call, count_deadlocks, race, run, send

WRITERS = 8

# What a new record of each kind needs beside its name.
KINDS = {"layers": {}, "pits": {}, "phases": {"first_year": 1720, "last_year": 1760}, "types": {}}


def rename(kind, id, name):
    return "PATCH", f"/{kind}/{id}", {"name": name}


def add(kind, name):
    return "POST", f"/{kind}", {"name": name, **KINDS[kind]}


def listed(kind, field):
    return [record[field] for record in call("GET", f"/{kind}")["items"]]


def names_of(kind):
    return listed(kind, "name")


def expect_taken(request):
    answer = send(*request)
    assert answer == (409, {"error": "That name is taken."}), (request, answer)


def trade_two_names(writers, kind):
    began = time.monotonic()
    for _ in range(50):
        list(writers.map(expect_taken, [rename(kind, 1, "B"), rename(kind, 2, "A")]))
    assert time.monotonic() - began < 5, kind
    assert names_of(kind) == ["A", "B", "C"]


def keep_trading(seconds):
    end = time.monotonic() + seconds
    while time.monotonic() < end:
        expect_taken(random.choice([rename("layers", 1, "B"), rename("layers", 2, "A")]))


def pass_three_names_round(writers):
    requests = [rename("layers", 1, "b"), rename("layers", 2, "c"), rename("layers", 3, "a")]
    for _ in range(50):
        list(writers.map(expect_taken, requests))
    assert names_of("layers") == ["A", "B", "C"]


def give_two_layers_one_name(writers):
    for _ in range(50):
        statuses = race(writers, [rename("layers", 1, "D"), rename("layers", 2, "D")])
        assert (statuses, names_of("layers")) in [([200, 409], list("DBC")), ([409, 200], list("ADC"))]
        assert send(*rename("layers", 1, "A")).status == send(*rename("layers", 2, "B")).status == 200


def keep_about_three_of_each(seconds, kinds, names):
    """Draws from every write that gives a name or frees one."""
    end = time.monotonic() + seconds
    while time.monotonic() < end:
        kind, name = random.choice(kinds), random.choice(names)
        ids = listed(kind, "id")
        if len(ids) < 3:
            assert send(*add(kind, name)).status in (201, 409)
            continue

        id, other = random.sample(ids, 2)
        choices = [(rename(kind, id, name), (200, 404, 409))] * 4
        choices += [(add(kind, name), (201, 409)), (("DELETE", f"/{kind}/{id}"), (204, 404))]
        if kind == "layers":
            choices += [(("POST", f"/layers/{id}/merge", {"into_id": other}), (200, 400, 404))]
        request, allowed = random.choice(choices)
        assert send(*request).status in allowed, request


def race_any_names(writers, seconds, kinds, names):
    list(writers.map(lambda _: keep_about_three_of_each(seconds, kinds, names), range(WRITERS)))
    for kind in kinds:
        looks = [name.upper() for name in names_of(kind)]
        assert len(set(looks)) == len(looks), (kind, looks)


def check():
    for kind in KINDS:
        assert [call(*add(kind, name))["id"] for name in "ABC"] == [1, 2, 3]

    with ThreadPoolExecutor(WRITERS) as writers:
        for kind in KINDS:
            trade_two_names(writers, kind)
        list(writers.map(keep_trading, [15] * WRITERS))
        pass_three_names_round(writers)
        give_two_layers_one_name(writers)
        race_any_names(writers, 20, list(KINDS), list("ABCD"))
        for kind in KINDS:
            race_any_names(writers, 2, [kind], ["A", "a", "B", "b", "C", "ß", "SS", "ss"])


run(check, alone=True)
assert count_deadlocks() == 0
