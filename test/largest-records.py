#!/usr/bin/env python3
"""Runs the built server on the largest records that it takes, and on more layers than one page or
one batch holds, entered by several catalogers at once."""
from concurrent.futures import ThreadPoolExecutor

from server import call, every_page, run

LAYERS = 1000  # as many as one vessel can be spread over
FRAGMENTS = 1_000_000  # the most in one find


def figures(count):
    summary = {"total": count, "dated": count, "mean_date": 9998.5}
    return {**summary, "without_intrusive": summary}


def check():
    longest_name = "".join(chr(0x1F300 + n) for n in range(200))
    ware = call("POST", "/types", {"name": longest_name, "first_year": 9998, "last_year": 9999})
    phase = call("POST", "/phases", {"name": "All", "first_year": -20000, "last_year": 9997})
    pit = call("POST", "/pits", {"name": "Well"})

    def add_layer(number):
        layer = call("POST", "/layers", {"name": f"Layer {number}", "pit_id": pit["id"]})
        call("PUT", f"/layers/{layer['id']}/phase", {"phase_id": phase["id"]})
        find = {"layer_id": layer["id"], "type_id": ware["id"], "fragments": FRAGMENTS}
        return call("POST", "/finds", find)["id"]

    with ThreadPoolExecutor(4) as catalogers:
        finds = list(catalogers.map(add_layer, range(LAYERS)))

    pieces = [{"find_id": find, "fragments": FRAGMENTS} for find in sorted(finds)]
    vessel = call("POST", "/vessels", {"name": longest_name, "pieces": pieces})
    assert vessel["pieces"] == pieces

    total = LAYERS * FRAGMENTS
    for path in [f"/dates/phases/{phase['id']}", f"/dates/pits/{pit['id']}"]:
        dates = call("GET", path)
        assert dates["earliest_date"] == 9998
        assert dates["fragments"] == figures(total)
        assert dates["vessels"] == figures(1)
        assert len(dates["flags"]) == LAYERS

    layers = list(every_page("/dates/layers"))
    assert len({layer["id"] for layer in layers}) == len(layers) == LAYERS
    assert all(layer["vessels"]["total"] == 1 for layer in layers)
    assert call("GET", "/flags")["items"] == [flag for layer in layers for flag in layer["flags"]]
    assert call("GET", "/tables/type-by-phase")["rows"][0]["counts"] == [total, 0]
    assert call("GET", "/tables/type-by-phase?count=vessels")["rows"][0]["counts"] == [1, 0]


run(check)
