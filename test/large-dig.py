#!/usr/bin/env python3
"""Runs the built server on the largest records that it takes, and on more layers than one page or
one batch holds, entered by several catalogers at once."""
import json
import os
import subprocess
import time
import urllib.error
import urllib.request
from concurrent.futures import ThreadPoolExecutor

TOKEN = "the-admin-token-for-this-script"
LAYERS = 1000  # as many as one vessel can be spread over
FRAGMENTS = 1_000_000  # the most in one find


def call(method, path, body=None):
    request = urllib.request.Request(
        os.environ["URL"] + path,
        data=None if body is None else json.dumps(body, ensure_ascii=False).encode(),
        headers={"authorization": f"Bearer {TOKEN}", "content-type": "application/json"},
        method=method,
    )
    with urllib.request.urlopen(request, timeout=60) as reply:
        return json.load(reply)


def wait_for(server):
    for _ in range(600):
        assert server.poll() is None, "the server stopped"
        try:
            return call("GET", "/types")
        except urllib.error.URLError:
            time.sleep(0.1)
    raise TimeoutError("the server didn't start")


def every_page(path):
    page = call("GET", path)
    yield from page["items"]
    while page.get("next"):
        page = call("GET", f"{path}?after={page['next']}")
        yield from page["items"]


def figures(count):
    summary = {"total": count, "dated": count, "mean_date": 9998.5}
    return {**summary, "without_intrusive": summary}


def check():
    longest_name = "".join(chr(0x1F300 + n) for n in range(200))
    ware = call("POST", "/types", {"name": longest_name, "first_year": 9998, "last_year": 9999})
    phase = call("POST", "/phases", {"name": "All", "first_year": -20000, "last_year": 9997})
    pit = call("POST", "/pits", {"name": "Well"})

    def add_layer(number):
        layer = call("POST", "/layers", {"name": f"Layer {number}", "pit_id": pit["id"]})
        call("PUT", f"/layers/{layer['id']}/phase", {"phase_id": phase["id"]})
        find = {"layer_id": layer["id"], "type_id": ware["id"], "fragments": FRAGMENTS}
        return call("POST", "/finds", find)["id"]

    with ThreadPoolExecutor(4) as catalogers:
        finds = list(catalogers.map(add_layer, range(LAYERS)))

    pieces = [{"find_id": find, "fragments": FRAGMENTS} for find in sorted(finds)]
    vessel = call("POST", "/vessels", {"name": longest_name, "pieces": pieces})
    assert vessel["pieces"] == pieces

    total = LAYERS * FRAGMENTS
    for path in [f"/dates/phases/{phase['id']}", f"/dates/pits/{pit['id']}"]:
        dates = call("GET", path)
        assert dates["earliest_date"] == 9998
        assert dates["fragments"] == figures(total)
        assert dates["vessels"] == figures(1)
        assert len(dates["flags"]) == LAYERS

    layers = list(every_page("/dates/layers"))
    assert len({layer["id"] for layer in layers}) == len(layers) == LAYERS
    assert all(layer["vessels"]["total"] == 1 for layer in layers)
    assert call("GET", "/flags")["items"] == [flag for layer in layers for flag in layer["flags"]]
    assert call("GET", "/tables/type-by-phase")["rows"][0]["counts"] == [total, 0]
    assert call("GET", "/tables/type-by-phase?count=vessels")["rows"][0]["counts"] == [1, 0]


with open("server.log", "w") as log:
    server = subprocess.Popen(
        [os.environ["PROGRAM"]], env={**os.environ, "ADMIN_TOKEN": TOKEN}, stderr=log
    )
    try:
        wait_for(server)
        check()
    finally:
        server.terminate()
        server.wait()
