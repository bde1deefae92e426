#!/usr/bin/env python3
"""Runs the built server at the limits of the 2-second rule: 5,000 layers, about 10,000 relations and
100,000 finds, with three reports at once, and a merge that moves 3,000 finds."""
from concurrent.futures import ThreadPoolExecutor

from server import call, run, run_sql

# The layers are five abreast, and each lies over two of the level below. Layer 2,501 has 3,000 finds.
DIG = """
    insert into pottery_type (name, first_year, last_year)
      select 'Ware ' || n, 1600 + 5 * n, 1680 + 5 * n from generate_series(1, 40) n;
    insert into phase (name, first_year, last_year)
      select 'Phase ' || n, 1600 + 10 * n, 1609 + 10 * n from generate_series(1, 20) n;
    insert into pit (name) select 'Pit ' || n from generate_series(1, 200) n;
    insert into layer (name, pit_id, phase_id)
      select 'Layer ' || n, 1 + n / 25, 1 + n / 250 from generate_series(0, 4999) n order by n;
    insert into relation (above_id, below_id)
      select 1 + n, 1 + n / 5 * 5 - 5 + (n + step) % 5
      from generate_series(5, 4999) n, generate_series(0, 1) step;
    insert into find (layer_id, type_id, fragments, intrusive)
      select 2501, 1 + n % 40, 1, false from generate_series(1, 3000) n;
    insert into find (layer_id, type_id, fragments, intrusive)
      select 1 + (2501 + n % 4999) % 5000, 1 + (n + n / 4999) % 40, 1, n % 50 = 0
      from generate_series(1, 97000) n
    """

REPORTS = [
    *(f"/dates/{kind}" for kind in ["layers", "pits", "phases", "layers/5000", "pits/200", "phases/20"]),
    "/flags",
    "/tables/type-by-phase",
    "/tables/type-by-phase?count=vessels",
]


def fragments_in(layer):
    return call("GET", f"/dates/layers/{layer}")["fragments"]["total"]


def check():
    run_sql(DIG)
    with ThreadPoolExecutor(3) as researchers:
        for path in REPORTS:
            alone = call("GET", path)
            assert list(researchers.map(call, ["GET"] * 3, [path] * 3)) == [alone] * 3

    moved, kept = fragments_in(2501), fragments_in(2502)
    assert moved == 3000
    assert call("POST", "/layers/2501/merge", {"into_id": 2502})["id"] == 2502
    assert fragments_in(2502) == moved + kept
    assert call("GET", "/tables/type-by-phase")["total"] == 100_000


run(check, alone=True)
