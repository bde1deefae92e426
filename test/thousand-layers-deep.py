#!/usr/bin/env python3
"""Runs the built server on a dig that's 1,000 layers deep with many routes down, and then grows it
to 5,000 layers and 10,000 relations. Then it merges some. No request may take over 2 seconds."""
import re
from concurrent.futures import ThreadPoolExecutor

from server import call, every_page, run, run_sql

DEPTH = 1000


def add_layer(name):
    return call("POST", "/layers", {"name": name})["id"]


def relate(pair):
    return call("POST", "/relations", {"above_id": pair[0], "below_id": pair[1]}, or_refused_with=409)


def by_sequence(deposit):
    dated = call("GET", f"/dates/{deposit}")["by_sequence"]
    return dated["earliest_date"], dated["layer_id"]


def race_for_loops(catalogers):
    for attempt in range(20):
        x, y, z = (add_layer(f"{letter} {attempt}") for letter in "XYZ")
        replies = list(catalogers.map(relate, [(x, y), (y, z), (z, x)]))
        assert sum("id" in reply for reply in replies) == 2, replies
    assert len(list(every_page("/relations"))) == 40


def dig_two_wide(catalogers):
    """Returns the layers of each level, from the bottom up."""
    levels = [[add_layer(f"{level}{side}") for side in "ab"] for level in range(DEPTH)]
    pairs = [(a, b) for lower, upper in zip(levels, levels[1:]) for a in upper for b in lower]
    assert all("id" in reply for reply in catalogers.map(relate, pairs))

    (source, neighbor), top = levels[0], levels[-1]
    ware = call("POST", "/types", {"name": "Pearlware", "first_year": 1775, "last_year": 1830})
    call("POST", "/finds", {"layer_id": source, "type_id": ware["id"], "fragments": 1})
    assert [by_sequence(f"layers/{layer}") for layer in top] == [(1775, source)] * 2
    assert by_sequence(f"layers/{neighbor}") == (None, None)

    named = re.findall(r'"(\w+)"', relate((source, top[0]))["error"])
    assert named[:2] == ["0a", "999a"]
    assert [int(name[:-1]) for name in named[1:]] == list(range(999, 980, -1))
    return levels


def grow_to_full_size(catalogers, levels):
    """Adds layers over the top of the dig, and puts all but the bottom one in too early a phase."""
    (source, neighbor), top = levels[0], levels[-1]
    early = call("POST", "/phases", {"name": "Tenancy", "first_year": 1720, "last_year": 1760})["id"]
    late = call("POST", "/phases", {"name": "Quarter", "first_year": 1761, "last_year": 1810})["id"]
    pit = call("POST", "/pits", {"name": "Cellar"})["id"]

    # One request for each of these would take over a minute.
    run_sql(f"""
        insert into layer (name) select 'Spread ' || n from generate_series(2061, 5000) n;
        insert into relation (above_id, below_id)
          select id, below from layer, unnest(array{top}) below where name like 'Spread%';
        insert into find (layer_id, type_id, fragments, intrusive)
          select layer.id, pottery_type.id, 1, true from layer, pottery_type, generate_series(1, 10);
        update layer set pit_id = {pit}, phase_id = case id when {source} then {late} else {early} end
        """)
    shortcuts = [(level[0], source) for level in levels[2:86]]
    assert all("id" in reply for reply in catalogers.map(relate, shortcuts))
    assert len(list(every_page("/relations"))) == 10_000

    layers = list(every_page("/dates/layers"))
    over = [layer["id"] for layer in layers if layer["id"] > neighbor]
    assert len(layers) == 5000 and len(over) == 4938
    dated = {"earliest_date": 1775, "layer_id": source}
    assert [layer["id"] for layer in layers if layer["by_sequence"] == dated] == [source] + over

    flags = call("GET", "/flags")["items"]
    assert [(flag["layer_id"], flag["problem"], flag["below_id"]) for flag in flags] == [
        (layer, problem, source) for layer in over for problem in ["over_later_finds", "over_later_phase"]
    ]
    assert flags == [flag for layer in layers for flag in layer["flags"]]
    for deposit in [f"phases/{early}", f"pits/{pit}"]:
        assert by_sequence(deposit) == (1775, source)
        assert call("GET", f"/dates/{deposit}")["flags"] == flags
    assert "error" in relate((source, over[-1]))


def merge(pair):
    return call("POST", f"/layers/{pair[0]}/merge", {"into_id": pair[1]}, or_refused_with=409)


def merge_at_full_size(catalogers, levels):
    """Makes one layer of each of the top levels. Each of the topmost is in 2,942 relations."""
    source, top = levels[0][0], levels[-1]
    totals = call("GET", "/tables/type-by-phase")["rows"]
    for pair in [(top[0], source), (source, top[0])]:
        named = re.findall(r'"(\w+)"', merge(pair)["error"])
        assert [int(name[:-1]) for name in named] == list(range(999, 979, -1))

    # The first drops all of a layer's relations, and the second passes as many on.
    assert merge(top)["id"] == top[1]
    turf = add_layer("Turf")
    assert merge((top[1], turf))["id"] == turf

    # Neighboring levels share relations, which both of their merges change.
    pairs = levels[-61:-1]
    assert [reply["id"] for reply in catalogers.map(merge, pairs)] == [kept for _, kept in pairs]
    assert len(list(every_page("/relations"))) == 10_000 - 2940 - 3 * 60 - 2
    assert by_sequence(f"layers/{turf}") == (1775, source)
    assert [row["total"] for row in call("GET", "/tables/type-by-phase")["rows"]] == [
        row["total"] for row in totals
    ]


def check():
    with ThreadPoolExecutor(3) as catalogers:
        race_for_loops(catalogers)
        levels = dig_two_wide(catalogers)
        grow_to_full_size(catalogers, levels)
        merge_at_full_size(catalogers, levels)


run(check)
