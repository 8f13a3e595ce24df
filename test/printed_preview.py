#!/usr/bin/env python3
"""Prints plans' previews, and reads the sheets."""
import random
import sys

sys.dont_write_bytecode = True
from support import chromium, floors, paper


def check_preview(scheme, expected, behind="Floor", sheet_count=None):
    """With no scheme, it's the example's."""
    with chromium.open_tab() as tab:
        if scheme:
            tab.open_scheme(scheme)
        tab.click(behind)
        tab.click("Plan the floor")
        tab.wait_for(".preview .steps")
        on_screen = tab.texts(".preview :is(p, h3, tr, li)")
        for size in ["Letter", "A4"]:
            sheets = paper.sheets_of(tab.print_to_pdf(size))
            runs = sum(sheets, [])
            for words in [*expected, *on_screen]:
                assert paper.says(runs, words), f"“{words}” isn't whole on {size}"
            assert not any(paper.SPOILED in run for run in runs), "something else is under it"
            assert all(sheets), "a sheet is blank"
            assert sheet_count in (None, len(sheets)), sheets


def the_examples_preview_takes_one_sheet():
    check_preview(None, ["56,000 → 36,580 handlings", "East 10,000 11,800 8,690"], sheet_count=1)


def a_preview_of_thirty_tables_is_whole():
    numbers = range(1, 101)
    check_preview(
        floors.scheme(floors.spare_tables(),
                      [(f"Truck {n}", [floors.areas(n, n)]) for n in numbers],
                      [(floors.areas(n, n), n * n) for n in numbers]),
        ["909,194 handlings", "Table Capacity Now Planned", "Intake 1,000,000 338,350 338,350",
         *(f"1,000,000 0 {load} Table" for load in ["9,255", "650", "204", "30", "0"]),
         "124 bins to relabel"])


def any_preview_is_whole(table_count, behind):
    """Long names, the widest figures and labels of many lines, over any of the page's tabs."""
    draw = random.Random(table_count)

    def name(number):
        return f"{number} " + draw.choice(["Dock", "Northeastern " * 9, "W" * 70]).strip()

    codes = [(code, code) for code in draw.sample(range(100_000), 400)]
    shares = [codes[i::table_count] for i in range(table_count)]
    tables = [(name(i), [(share, None)] * 4) for i, share in enumerate(shares)]
    trucks = [(name(i), share) for i, share in enumerate(shares)]
    volumes = [(it, draw.choice([0, 7, 1_000_000_000])) for it in codes]
    check_preview(floors.scheme(tables, trucks, volumes),
                  [f"{table} 1,000,000" for table, _ in tables], behind)


the_examples_preview_takes_one_sheet()
a_preview_of_thirty_tables_is_whole()
for table_count, behind in [(2, "Bin cards"), (9, "Volumes"), (40, "Every code"), (110, "Workload")]:
    any_preview_is_whole(table_count, behind)
