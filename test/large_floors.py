#!/usr/bin/env python3
"""Times each step of a day's work, on floors whose trucks list many five-digit codes."""
import sys

sys.dont_write_bytecode = True
from support import chromium, floors
from support.workday import follow, work_on


def floors_of_even_codes_are_quick():
    """Each of 100 trucks serves 200 even codes, so no two can be joined into a range."""
    served = [[(code, code) for code in range(n * 1000, n * 1000 + 400, 2)] for n in range(100)]
    trucks = [(f"Truck {n}", ranges) for n, ranges in enumerate(served)]
    for volumes, unassigned, handlings in [
        ([(floors.areas(0, 999), 500_000)], "400,000", "694,000"),
        ([(codes, 5) for ranges in served for codes in ranges], "0", "294,000"),
    ]:
        with chromium.open_tab() as tab:
            totals = work_on(tab, floors.scheme(floors.spare_tables(), trucks, volumes))
            assert totals[:2] == ["20,000 codes", "100,000 parcels"], totals
            assert totals[6:8] == ["80,000 codes", f"{unassigned} parcels"], totals
            assert totals[9] == f"{handlings} handlings", totals
            assert follow(tab, "00398").startswith("Leaves on the Truck 0 truck.")
            assert follow(tab, "00399").startswith("No bin at")


floors_of_even_codes_are_quick()
