#!/usr/bin/env python3
"""Times the same steps as large_floors.py, with long lists of codes drawn in other ways."""
import random
import sys

sys.dont_write_bytecode = True
from support import chromium, floors
from support.workday import work_on


def any_floor_is_quick(seed, code_count, truck_count, is_in_order, has_mistakes):
    """Each code has a volume of its own. The lists are left untidied, as a file's may be."""
    draw = random.Random(seed)
    codes = [(code, code) for code in draw.sample(range(100_000), code_count)]
    if is_in_order:
        codes.sort()
    share = code_count // truck_count
    served = [codes[n * share:(n + 1) * share] for n in range(truck_count)]
    volumes = [(it, draw.randint(1, 40)) for it in codes]

    # These labels overlap, and send most of their codes to the wrong truck.
    tables = floors.spare_tables()
    if has_mistakes:
        tables[0] = ("Intake", [(draw.sample(codes, code_count // 5), n) for n in range(1, 6)])

    trucks = [(f"Truck {n}", ranges) for n, ranges in enumerate(served)]
    with chromium.open_tab() as tab:
        totals = work_on(tab, floors.scheme(tables, trucks, volumes))
    assert totals[:2] == [f"{code_count:,} codes", f"{sum(it[1] for it in volumes):,} parcels"]


any_floor_is_quick(1, 41_700, 100, is_in_order=True, has_mistakes=False)
any_floor_is_quick(2, 20_000, 100, is_in_order=False, has_mistakes=True)
any_floor_is_quick(3, 20_000, 8, is_in_order=False, has_mistakes=False)
