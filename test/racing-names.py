#!/usr/bin/env python3
"""Has the built server give records each other's names at once. No write may take over 2 seconds."""
import random
import time
from concurrent.futures import ThreadPoolExecutor

from server import answer_to, call, count_deadlocks, run

WRITERS = 8
TAKEN = (409, {"error": "That name is taken."})

# What a new record of each kind needs beside its name.
KINDS = {"layers": {}, "pits": {}, "phases": {"first_year": 1720, "last_year": 1760}, "types": {}}


def rename(kind, id, name):
    return "PATCH", f"/{kind}/{id}", {"name": name}


def names_of(kind):
    return [record["name"] for record in call("GET", f"/{kind}")["items"]]


def trade_two_names(writers, kind):
    began = time.monotonic()
    for _ in range(50):
        answers = list(writers.map(answer_to, [rename(kind, 1, "B"), rename(kind, 2, "A")]))
        assert answers == [TAKEN] * 2, answers
    assert time.monotonic() - began < 5, kind
    assert names_of(kind) == ["A", "B", "C"]


def keep_trading(seconds):
    end = time.monotonic() + seconds
    while time.monotonic() < end:
        assert answer_to(random.choice([rename("layers", 1, "B"), rename("layers", 2, "A")])) == TAKEN


def pass_three_names_round(writers):
    requests = [rename("layers", 1, "b"), rename("layers", 2, "c"), rename("layers", 3, "a")]
    for _ in range(50):
        assert list(writers.map(answer_to, requests)) == [TAKEN] * 3
    assert names_of("layers") == ["A", "B", "C"]


def check():
    for kind, fields in KINDS.items():
        assert [call("POST", f"/{kind}", {"name": name, **fields})["id"] for name in "ABC"] == [1, 2, 3]

    with ThreadPoolExecutor(WRITERS) as writers:
        for kind in KINDS:
            trade_two_names(writers, kind)
        list(writers.map(keep_trading, [15] * WRITERS))
        pass_three_names_round(writers)


run(check, alone=True)
assert count_deadlocks() == 0
