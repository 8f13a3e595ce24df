#!/usr/bin/env python3
"""Prints plans' previews, and reads the sheets."""
import sys

sys.dont_write_bytecode = True
from support import chromium, floors, paper


def check_preview(scheme, expected=()):
    with chromium.open_tab() as tab:
        tab.open_scheme(scheme)
        tab.click("Plan the floor")
        tab.wait_for(".preview .steps")
        on_screen = tab.texts(".preview :is(p, h3, tr, li)")
        for size in ["Letter", "A4"]:
            runs = sum(paper.sheets_of(tab.print_to_pdf(size)), [])
            for words in [*expected, *on_screen]:
                assert paper.says(runs, words), f"“{words}” isn't whole on {size}"


def the_tickets_preview_is_whole():
    numbers = range(1, 101)
    check_preview(
        floors.scheme(floors.spare_tables(),
                      [(f"Truck {n}", [floors.areas(n, n)]) for n in numbers],
                      [(floors.areas(n, n), n * n) for n in numbers]),
        ["909,194 handlings", "Table Capacity Now Planned", "Intake 1,000,000 338,350 338,350",
         *(f"1,000,000 0 {load} Table" for load in ["9,255", "650", "204", "30", "0"]),
         "124 bins to relabel"])


the_tickets_preview_is_whole()
